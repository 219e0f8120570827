import random
import ../card { Card, CardError }
import ../internal/seal
import ../onerun { Problem, Volume }
import ./helpers { audio, contents, picture, runs_of, unused_blocks }
import ./session { Refused, Session, Step, has_same_takes, random_playback, random_step }
import ./test_card { Fault, TestCard }

with Card = TestCard.new(240)

// Returns a session whose directory takes several segments.
fn busy_session(edit rng: random.Rng) -> Session {
  var session = Session.new(40)
  for _ in 0..100 { session.perform(random_step(edit rng, true)) }
  session
}

// Mounts the card, with the battery dying again at each point of the mount in turn.
fn mount_despite_cuts(seed: Int) -> Volume {
  var calls = 0
  loop {
    Card.fail_after(calls, :flat_battery)
    volume = Volume.mount() catch CardError(_) {
      Card.cycle_power(seed + calls)
      calls += 1
      continue
    }

    Card.stop_failing()
    return volume
  }
}

test "wherever the battery dies, each step is done or undone and every closed take is whole" (
  seed: u32,
) {
  set_time_limit(120s)
  var rng = random.new(seed), session = busy_session(edit rng)
  for round in 0..40 {
    Card.draw_leftover(edit rng, new_odds: 0.5)
    Card.fail_after(rng.below(60), :flat_battery)
    while session.attempt(random_step(edit rng, round % 10 < 8)) {}
    Card.cycle_power(rng.below(1000))
    session.restart(mount_despite_cuts(rng.below(1000)))
  }
}

// Makes one of the card's next few calls fail, more often than not.
fn maybe_fail_soon(edit rng: random.Rng, fault: Fault) {
  Card.stop_failing()
  Card.draw_leftover(edit rng, new_odds: 0.7)
  if rng.chance(0.7) { Card.fail_after(rng.below(15), fault) }
}

// After one glitch, a trim repairs its block at once. So this may fail the rest of its calls too.
fn maybe_stop_repair(edit rng: random.Rng, step: Step) {
  if step is :trim(_, _) and rng.chance(0.5) { Card.fail_after(rng.below(25), :flat_battery) }
}

// Mounts the card, with glitches that may be followed by power cuts.
fn mount_despite_glitches(edit rng: random.Rng) -> Volume {
  loop {
    if rng.chance(0.3) { Card.cycle_power(rng.below(1000)) }
    fault: Fault = if rng.chance(0.7) { :flat_battery } else { :glitch }
    maybe_fail_soon(edit rng, fault)
    volume = Volume.mount() catch CardError(_) { continue }
    Card.stop_failing()
    return volume
  }
}

test "in any mix of glitches, mounts and cuts, a mount finds the last change or a failed one" (
  seed: u32,
) {
  set_time_limit(120s)
  Card.size = 40
  var rng = random.new(seed), session = Session.new(4)
  for _ in 0..2000 {
    step = random_step(edit rng, true)
    if step is :mount or rng.chance(0.3) {
      session.restart(mount_despite_glitches(edit rng))
      continue
    }

    maybe_fail_soon(edit rng, :glitch)
    maybe_stop_repair(edit rng, step)
    session.attempt(step)
  }
}

// Makes one of the card's next calls fail, in any of the ways that it can.
fn fail_within(edit rng: random.Rng, calls: Int, fault: Fault) {
  Card.draw_leftover(edit rng, new_odds: 0.5, old_odds: 0.2)
  Card.fail_after(rng.below(calls), fault)
}

// Garbles one copy of the root, if the other is as good.
fn wear_a_root(edit rng: random.Rng) {
  Card.sync()
  if Card.blocks[0] == Card.blocks[1] { Card.flip_bit(rng.below(2), rng.below(512)) }
}

// Garbles some or all of the directory's blocks that list no run.
fn wear_unused_blocks(edit rng: random.Rng) {
  share = if rng.chance(0.5) { 1.0 } else { 0.3 }
  for block in unused_blocks() {
    if rng.chance(share) { spoil(edit rng, block, rng.below(512)) }
  }
}

test "however the unused parts of the directory wear, a volume agrees with the model" (seed: u32) {
  set_time_limit(120s)
  var rng = random.new(seed), session = Session.new(each(10, 40))
  for round in 0..900 {
    // While the card may have a failed change, two directories are in use.
    if not session.has_failed_change() and rng.chance(0.2) { wear_unused_blocks(edit rng) }
    is_filling = round % 300 < 150
    step = if rng.chance(0.2) {
      random_playback(edit rng)
    } else {
      random_step(edit rng, is_filling)
    }

    if step is :mount and session.has_failed_change() { continue }
    if step is not :mount and rng.chance(0.3) { fail_within(edit rng, 30, :glitch) }
    maybe_stop_repair(edit rng, step)
    session.attempt(step)
    Card.stop_failing()
  }

  expect has_same_takes(edit session.volume, session.model)
}

test "going on after failed mounts and formats, a cut costs only the open takes" (seed: u32) {
  set_time_limit(120s)
  max_files = each(2, 4, 40)
  var rng = random.new(seed), session = Session.new(max_files)
  for _ in 0..150 {
    if rng.chance(0.3) { wear_unused_blocks(edit rng) }

    var may_be_erased = false
    for _ in 0..rng.below(20) {
      Card.stop_failing()
      if rng.chance(0.03) { wear_a_root(edit rng) }
      (before, writes) = (copy session.model, Card.writes)
      if rng.chance(0.3) {
        is_format = rng.chance(0.1)
        may_be_erased = may_be_erased or is_format
        fault: Fault = if rng.chance(0.8) { :flat_battery } else { :glitch }
        fail_within(edit rng, if max_files <= 4 or is_format { 11 } else { 30 }, fault)

        // It may fail part way through trying again.
        if rng.chance(0.3) {
          first = rng.between(4, 14)
          Card.fail_after(first, :glitch)
          Card.also_fail_after(first + rng.between(2, 12), :flat_battery)
        }

        _ = (if is_format {
          Volume.format(rng.between(1, 60))
        } else {
          Volume.mount()
        }) catch CardError(_) {
          if Card.writes > writes { session.may_be_refused = true }
          continue
        }

        // This one succeeded, so the old volume mustn't be used.
        break
      }

      step = if rng.chance(0.2) { random_playback(edit rng) } else { random_step(edit rng, true) }
      if step is :mount { continue }
      if rng.chance(0.5) { fail_within(edit rng, 20, :glitch) }
      if max_files > 2 { maybe_stop_repair(edit rng, step) }
      is_done = session.attempt(step) catch Refused(_) {
        expect Card.writes == writes
        continue
      }

      if is_done and session.model != before {
        may_be_erased = may_be_erased and step is :append(_, _)
      }
    }

    Card.stop_failing()
    if rng.chance(0.8) { Card.cycle_power(rng.below(1000)) }
    var volume = Volume.mount()
    if may_be_erased and runs_of(edit volume).all(run => run.is_gap()) {
      session = Session.new(max_files)
      continue
    }

    session.restart(volume)
  }
}

test "a cut at any point of closing a retake leaves the old take or the new one" {
  // The two takes are in different segments, and closing has to merge the old one's with the next.
  var volume = Volume.format(40)
  for number in 0..21 { volume.save("{number}", audio(number, 600)) }
  for name in ["1", "3"] { volume.remove(name) }
  var retake = volume.record("2"), is_closed = true
  volume.append(edit retake, audio(99, 1500))

  calls = each(0..30)
  Card.leftover = each(:new_bytes, :garbage)
  Card.fail_after(calls, :flat_battery)
  volume.close(retake) catch CardError(_) { is_closed = false }
  expect is_closed or calls < 29
  Card.cycle_power(each(0..4))

  volume = Volume.mount()
  found = contents(edit volume, "2")
  expect found == audio(99, 1500) or (found == audio(2, 600) and not is_closed)
  expect volume.dropped_takes == if found.size == 600 { 1 } else { 0 }
  for number in 0..21 {
    if number is not 1..=3 {
      expect contents(edit volume, "{number}") == audio(number, 600)
    }
  }
}

test "a glitch at any point of growing or closing a recording costs nothing" {
  var volume = Volume.format(40)
  for number in 0..21 { volume.save("{number}", "old") }
  var retake = volume.record("2")
  bytes = audio(1, retake.run().blocks() * 512 + 700)

  Card.fail_after(each(0..40), :glitch)
  volume.append(edit retake, bytes) catch CardError(_) {
    volume.append(edit retake, bytes[retake.size..])
  }

  volume.close(retake) catch CardError(_) {
    expect contents(edit volume, "2") == "old".bytes
    volume.close(retake)
  }

  Card.cycle_power(0)
  volume = Volume.mount()
  expect contents(edit volume, "2") == bytes
}

test "recording on after a failed close can't spoil a take that the card has as closed" {
  var volume = Volume.format(10)
  volume.save("a", "old")
  var retake = volume.record("a")
  volume.append(edit retake, "new")
  Card.leftover = :new_bytes
  Card.fail_after(each(0..8), :glitch)
  expect volume.close(retake) fails CardError { .. }

  volume.append(edit retake, " and more")
  Card.cycle_power(each(0..6))
  volume = Volume.mount()
  expect contents(edit volume, "a") == "old".bytes
}

test "a cut while mounting loses nothing, even if a failed close was only half undone" {
  var volume = Volume.format(10)
  volume.save("a", "old")
  var retake = volume.record("a")
  volume.append(edit retake, "new")

  // The close fails as it writes the second root. Undoing it then fails at the very last sync, so
  // both roots read as the old one, but the first may still have the close on the card.
  Card.fail_after(6, :glitch)
  expect volume.close(retake) fails CardError { .. }
  Card.fail_after(7, :glitch)
  expect volume.discard(retake) fails CardError { .. }

  Card.fail_after(each(0..10), :flat_battery)
  expect Volume.mount() fails CardError { .. }
  Card.cycle_power(each(0..8))
  volume = Volume.mount()
  found = contents(edit volume, "a")
  expect found == "old".bytes or found == "new".bytes
}

test "a cut while formatting leaves the old volume or the new one" {
  var volume = Volume.format(10), is_formatted = true
  volume.save("a", "old")
  Card.leftover = each(:new_bytes, :garbage)
  Card.fail_after(each(0..11), :flat_battery)
  _ = Volume.format(20) catch CardError(_) {
    is_formatted = false
    volume
  }

  Card.cycle_power(each(0..6))
  volume = Volume.mount()
  expect picture(edit volume) == "-:220"
    or (not is_formatted and contents(edit volume, "a") == "old".bytes)
}

test "a cut during a card's first format leaves it formatted, or free to be formatted" {
  Card.leftover = :new_bytes
  Card.fail_after(each(0..11), :flat_battery)
  expect Volume.format(10) fails CardError { .. }
  Card.cycle_power(each(0..12))

  var volume = Volume.mount() catch :not_formatted { Volume.format(10) }
  expect picture(edit volume) == "-:228"
}

test "a card that has takes isn't called blank when both of its roots have been wiped" {
  var volume = Volume.format(10)
  volume.save("a", "precious")
  Card.write(0, [u8(0xff); 1024])
  expect Volume.mount() fails :damaged
}

// Fills a block with zeros, ones or noise, from some byte on.
fn spoil(edit rng: random.Rng, number: Int, from: Size) {
  var block = Card.blocks.get(number) else [u8(0); 512]
  match rng.below(3) {
    0 => block[from..].fill(0)
    1 => block[from..].fill(0xff)
    else => block[from..].copy_from(rng.bytes(512 - from))
  }

  Card.blocks[number] = block
}

test "whatever a new card holds, no series of cuts while formatting makes it damaged" (seed: u32) {
  var rng = random.new(seed)
  for block in 0..8 { spoil(edit rng, block, 0) }
  for _ in 0..20 {
    Card.draw_leftover(edit rng, new_odds: 0.7)
    Card.fail_after(rng.below(14), :flat_battery)
    { _ = Volume.format(rng.between(1, 40)) } catch CardError(_) {}
    Card.cycle_power(rng.below(1000))

    var volume = Volume.mount() catch :not_formatted { continue }
    expect runs_of(edit volume).size == 1
  }
}

test "however its roots are spoiled, a card that has takes is never called blank" (seed: u32) {
  var rng = random.new(seed), session = Session.new(40)
  session.perform(:save(0, 100))
  for _ in 0..each(0, 1, 60) { session.perform(random_step(edit rng, true)) }
  session.perform(:mount)
  for block in [0, 1] { spoil(edit rng, block, rng.below(each(24, 512))) }

  var volume = Volume.mount() catch :damaged { return }
  expect has_same_takes(edit volume, session.model)
}

test "a flipped bit in the directory is harmless or is reported" (seed: u32) {
  set_time_limit(120s)
  var rng = random.new(seed), session = busy_session(edit rng), reported = 0
  session.perform(:mount)
  sound = copy Card.blocks
  for block in 0..36 {
    Card.blocks = sound
    Card.flip_bit(block, rng.below(512))
    var volume = Volume.mount() catch :damaged {
      reported += 1
      continue
    }

    expect has_same_takes(edit volume, session.model)
  }

  expect reported > 0
}

test "a forged directory is refused, or else its runs go on covering the data area" (seed: u32) {
  set_time_limit(120s)
  var rng = random.new(seed)
  _ = busy_session(edit rng)
  sound = copy Card.blocks
  for _ in 0..100 {
    // Changes a byte of the root or of a segment, and gives the block a checksum to match.
    Card.blocks = sound
    number = rng.below(14)
    var block = Card.blocks.get(number) else continue
    block[if rng.chance(0.5) { rng.between(14, 48) } else { rng.between(14, 511) }] =
      u8(rng.below(8))
    _ = seal.apply(edit block, block.load_le16(12), block.load_le64(4))
    Card.blocks[number] = block

    var volume = Volume.mount() catch Problem(_) { continue }
    for _ in 0..10 {
      name = "take{rng.below(42)}"
      {
        if rng.chance(0.5) { volume.remove(name) } else { volume.save(name, "x") }
      } catch Problem(_) {}
    }

    runs = runs_of(edit volume)
    expect runs.last()?.end == 240
    for index in 1..runs.size { expect runs[index].start == runs[index - 1].end }
  }
}
