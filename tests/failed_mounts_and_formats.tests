// A mount or a format fails. The recorder tries again, or goes on with the volume that it had.

import random
import ../card { Card, CardError }
import ../onerun { Problem, Recording, Volume }
import ./helpers { audio, contents, picture, plays_at, runs_of }
import ./mishaps { fail_within, garble_from, garble_unused_blocks, maybe_stop_repair }
import ./session { Refused, Session, random_playback, random_step }
import ./test_card { Fault, TestCard }

// With room for 100 files, the data area is blocks 84 to 2999.
with Card = TestCard.new(3000)

fn volume_with_a_and_b() -> Volume {
  var volume = Volume.format(100)
  volume.save("a", audio(1, 600))
  volume.save("b", audio(2, 600))
  volume
}

fn record_c(edit volume: Volume) -> Recording {
  var recording = volume.record("c")
  volume.append(edit recording, audio(3, 1000))
  recording
}

// A mount gets past a glitch in its writing, so the card has to stop working until it has failed.
fn fail_mount_after(calls: Int) {
  Card.fail_after(calls, :flat_battery)
  expect Volume.mount() fails CardError { .. }
  Card.stop_failing()
}

test "wherever a mount fails and the battery then dies, closing with the old volume is safe" {
  set_time_limit(120s)
  var volume = volume_with_a_and_b(), is_closed = true
  recording = record_c(edit volume)

  // The mount makes 10 calls, and the eighth is the sync after its first write of a root.
  Card.leftover = each(:new_bytes, :garbage)
  fail_mount_after(each(0..10))

  Card.fail_after(each(0..17), :flat_battery)
  volume.close(recording) catch CardError(_) | Problem.stale { is_closed = false }
  Card.cycle_power(each(0..6))

  volume = Volume.mount()
  expect plays_at(edit volume, "a", 84, audio(1, 600))
    and plays_at(edit volume, "b", 86, audio(2, 600))
  expect plays_at(edit volume, "c", 88, audio(3, 1000))
    or (not is_closed and picture(edit volume) == "a:2 b:2 -:2912")
}

test "wherever a format fails and the battery then dies, removing with the old volume is safe" {
  set_time_limit(120s)
  var volume = volume_with_a_and_b()
  Card.leftover = each(:new_bytes, :garbage)
  Card.fail_after(each(0..9), :glitch)
  expect Volume.format(100) fails CardError { .. }

  Card.fail_after(each(0..17), :flat_battery)
  volume.remove("a") catch CardError(_) | Problem.stale {}
  Card.cycle_power(each(0..6))

  volume = Volume.mount()
  found = picture(edit volume)
  expect found is "a:2 b:2 -:2912" | "-:2 b:2 -:2912" | "-:2916"
  expect not found.contains("a:") or plays_at(edit volume, "a", 84, audio(1, 600))
  expect not found.contains("b:") or plays_at(edit volume, "b", 86, audio(2, 600))
}

test "a mount that fails at its first read doesn't stop the old volume from closing its take" {
  var volume = volume_with_a_and_b()
  recording = record_c(edit volume)
  Card.fail_after(1, :glitch)
  expect Volume.mount() fails CardError { .. }

  volume.close(recording)
  expect picture(edit volume) == "a:2 b:2 c:2 -:2910"
  expect plays_at(edit volume, "c", 88, audio(3, 1000))
}

test "a failed change isn't undone once a failed mount has written over the directory before it" {
  set_time_limit(120s)
  var volume = volume_with_a_and_b(), recording = record_c(edit volume)

  // The removal may reach both roots, and the mount then drops c without touching either.
  Card.leftover = :new_bytes
  Card.fail_after(each(0..8), :glitch)
  volume.remove("a") catch CardError(_) {}
  Card.leftover = each(:new_bytes, :garbage)
  fail_mount_after(each(0..10))

  {
    if each(true, false) { volume.close(recording) } else { volume.append(edit recording, "more") }
  } catch :stale {}

  volume = Volume.mount()
  expect plays_at(edit volume, "b", 86, audio(2, 600))
}

test "an old volume is only refused if the failed call wrote, and a new mount then works" {
  var volume = volume_with_a_and_b(), recording = record_c(edit volume)
  var writes = Card.writes
  Card.leftover = each(:new_bytes, :garbage)
  calls = each(0..9)
  if each(true, false) {
    fail_mount_after(calls)
  } else {
    Card.fail_after(calls, :glitch)
    expect Volume.format(50) fails CardError { .. }
  }

  has_written = Card.writes > writes

  writes = Card.writes
  {
    match each("save", "record", "grow", "close", "discard", "remove") {
      "save" => volume.save("d", "new")
      "record" => _ = volume.record("d")
      "grow" => volume.append(edit recording, List.filled(1500 * 512, u8(1)))
      "close" => volume.close(recording)
      "discard" => volume.discard(recording)
      else => volume.remove("a")
    }
  } catch :stale {
    expect has_written and Card.writes == writes
  }

  volume = Volume.mount()
  expect volume.save("e", "new") succeeds
}

test "an old volume whose segments have been reused is stale, and the card isn't damaged" {
  var volume = volume_with_a_and_b(), file = volume.open("a"), piece = [u8(0); 10]
  var recording = record_c(edit volume)
  volume.remove("b")

  // The mount fails at its last sync, and the format once it has written its segment.
  fail_mount_after(9)
  Card.fail_after(each(3, 4), :glitch)
  expect Volume.format(100) fails CardError { .. }

  expect volume.read(edit file, edit piece) fails :stale
  expect volume.append(edit recording, List.filled(1500 * 512, u8(1))) fails :stale
  volume = Volume.mount()
  expect plays_at(edit volume, "a", 84, audio(1, 600))
}

test "an old volume mends roots that are both garbled, unless a format has erased its files" {
  var volume = volume_with_a_and_b()

  // This moves the segment to its other copy.
  if each(true, false) { volume.save("b", audio(2, 600)) }
  for block in [0, 1] { Card.flip_bit(block, 200) }
  expect Volume.mount() fails :damaged

  // A format of a damaged card writes its segment to block 3, with its fifth or sixth call.
  before = Card.blocks[3]
  Card.fail_after(each(0..6), :glitch)
  expect Volume.format(50) fails CardError { .. }
  writes = Card.writes
  volume.save("d", "new") catch :stale {
    expect Card.blocks[3] != before and Card.writes == writes
    return
  }

  volume = Volume.mount()
  expect plays_at(edit volume, "a", 84, audio(1, 600)) and contents(edit volume, "d") == "new".bytes
}

fn transfers() -> (Int, Int, Int) { (Card.reads, Card.writes, Card.syncs) }

test "looking out for a failed mount costs a change two reads at most, and a stream nothing" {
  _ = volume_with_a_and_b()
  var volume = Volume.mount(), piece = [u8(0); 512]

  // One read is of the root, and the other of the segment that the mount had left in the buffer.
  (Card.reads, Card.writes, Card.syncs) = (0, 0, 0)
  var recording = volume.record("c")
  expect transfers() == (2, 3, 3)

  var file = volume.open("a")
  fail_mount_after(each(0..10))
  (Card.reads, Card.writes, Card.syncs) = (0, 0, 0)
  volume.append(edit recording, piece)
  _ = volume.read(edit file, edit piece)
  expect transfers() == (1, 1, 0)
}

test "if two glitches don't fail a mount, it has done its writing and its volume can change" {
  var volume = volume_with_a_and_b()
  _ = record_c(edit volume)
  if each(false, true) { Card.flip_bit(each(0, 1), 200) }
  Card.leftover = each(:new_bytes, :garbage)
  first = each(0..12)
  Card.fail_after(first, :glitch)
  Card.also_fail_after(first + each(1..16), :glitch)
  volume = Volume.mount() catch CardError(_) { return }

  Card.stop_failing()
  expect volume.dropped_takes == 1 and picture(edit volume) == "a:2 b:2 -:2912"
  expect Card.blocks[0] == Card.blocks[1]
  expect volume.save("d", "new") succeeds
}

test "if an outage doesn't fail a mount, it has done its writing and its volume can change" {
  var volume = volume_with_a_and_b()
  _ = record_c(edit volume)
  Card.fail_after(each(0..10), :outage(each(1..10)))
  volume = Volume.mount() catch CardError(_) { return }

  Card.stop_failing()
  expect volume.dropped_takes == 1 and picture(edit volume) == "a:2 b:2 -:2912"
  expect volume.save("d", "new") succeeds
}

test "a cut while mounting loses nothing, even if a failed close was only half undone" {
  Card.size = 240
  var volume = Volume.format(10)
  volume.save("a", "old")
  var retake = volume.record("a")
  volume.append(edit retake, "new")

  // The close fails as it writes the second root. Undoing it then fails at the very last sync, so
  // both roots read as the old one, but the first may still have the close on the card.
  Card.fail_after(6, :glitch)
  expect volume.close(retake) fails CardError { .. }
  Card.fail_after(7, :glitch)
  expect volume.discard(retake) fails CardError { .. }

  Card.fail_after(each(0..10), :flat_battery)
  expect Volume.mount() fails CardError { .. }
  Card.cycle_power(each(0..8))
  volume = Volume.mount()
  found = contents(edit volume, "a")
  expect found == "old".bytes or found == "new".bytes
}

test "a cut while formatting leaves the old volume or the new one" {
  Card.size = 240
  var volume = Volume.format(10), is_formatted = true
  volume.save("a", "old")
  Card.leftover = each(:new_bytes, :garbage)
  Card.fail_after(each(0..11), :flat_battery)
  _ = Volume.format(20) catch CardError(_) {
    is_formatted = false
    volume
  }

  Card.cycle_power(each(0..6))
  volume = Volume.mount()
  expect picture(edit volume) == "-:220"
    or (not is_formatted and contents(edit volume, "a") == "old".bytes)
}

test "a cut during a card's first format leaves it formatted, or free to be formatted" {
  Card.size = 240
  Card.leftover = :new_bytes
  Card.fail_after(each(0..11), :flat_battery)
  expect Volume.format(10) fails CardError { .. }
  Card.cycle_power(each(0..12))

  var volume = Volume.mount() catch :not_formatted { Volume.format(10) }
  expect picture(edit volume) == "-:228"
}

test "whatever a new card holds, no series of cuts while formatting makes it damaged" (seed: u32) {
  Card.size = 240
  var rng = random.new(seed)
  for block in 0..8 { garble_from(edit rng, block, 0) }
  for _ in 0..20 {
    Card.draw_leftover(edit rng, new_odds: 0.7)
    Card.fail_after(rng.below(14), :flat_battery)
    { _ = Volume.format(rng.between(1, 40)) } catch CardError(_) {}
    Card.cycle_power(rng.below(1000))

    var volume = Volume.mount() catch :not_formatted { continue }
    expect runs_of(edit volume).size == 1
  }
}

// Makes one of the card's next few calls fail, more often than not.
fn maybe_fail_soon(edit rng: random.Rng, fault: Fault) {
  Card.stop_failing()
  Card.draw_leftover(edit rng, new_odds: 0.7)
  if rng.chance(0.7) { Card.fail_after(rng.below(15), fault) }
}

// Mounts the card, with glitches that may be followed by power cuts.
fn mount_despite_glitches(edit rng: random.Rng) -> Volume {
  loop {
    if rng.chance(0.3) { Card.cycle_power(rng.below(1000)) }
    fault: Fault = if rng.chance(0.7) { :flat_battery } else { :glitch }
    maybe_fail_soon(edit rng, fault)
    volume = Volume.mount() catch CardError(_) { continue }
    Card.stop_failing()
    return volume
  }
}

test "in any mix of glitches, mounts and cuts, a mount finds the last change or a failed one" (
  seed: u32,
) {
  set_time_limit(120s)
  Card.size = 40
  var rng = random.new(seed), session = Session.new(4)
  for _ in 0..2000 {
    step = random_step(edit rng, true)
    if step is :mount or rng.chance(0.3) {
      session.restart(mount_despite_glitches(edit rng))
      continue
    }

    maybe_fail_soon(edit rng, :glitch)
    maybe_stop_repair(edit rng, step)
    session.attempt(step)
  }
}

// Garbles one copy of the root, if the other is as good.
fn garble_a_root(edit rng: random.Rng) {
  Card.sync()
  if Card.blocks[0] == Card.blocks[1] { Card.flip_bit(rng.below(2), rng.below(512)) }
}

test "going on after failed mounts and formats, a cut costs only the open takes" (seed: u32) {
  set_time_limit(120s)
  Card.size = 240
  max_files = each(2, 4, 40)
  var rng = random.new(seed), session = Session.new(max_files)
  for _ in 0..150 {
    if rng.chance(0.3) { garble_unused_blocks(edit rng) }

    var may_be_erased = false
    for _ in 0..rng.below(20) {
      Card.stop_failing()
      if rng.chance(0.03) { garble_a_root(edit rng) }
      (before, writes) = (copy session.model, Card.writes)
      if rng.chance(0.3) {
        is_format = rng.chance(0.1)
        may_be_erased = may_be_erased or is_format
        fault: Fault = if rng.chance(0.8) { :flat_battery } else { :glitch }
        fail_within(edit rng, if max_files <= 4 or is_format { 11 } else { 30 }, fault)

        // It may fail part way through trying again.
        if rng.chance(0.3) {
          first = rng.between(4, 14)
          Card.fail_after(first, :glitch)
          Card.also_fail_after(first + rng.between(2, 12), :flat_battery)
        }

        _ = (if is_format {
          Volume.format(rng.between(1, 60))
        } else {
          Volume.mount()
        }) catch CardError(_) {
          if Card.writes > writes { session.may_be_refused = true }
          continue
        }

        // This one succeeded, so the old volume mustn't be used.
        break
      }

      step = if rng.chance(0.2) { random_playback(edit rng) } else { random_step(edit rng, true) }
      if step is :mount { continue }
      if rng.chance(0.5) { fail_within(edit rng, 20, :glitch) }
      if max_files > 2 { maybe_stop_repair(edit rng, step) }
      is_done = session.attempt(step) catch Refused(_) {
        expect Card.writes == writes
        continue
      }

      if is_done and session.model != before {
        may_be_erased = may_be_erased and step is :append(_, _)
      }
    }

    Card.stop_failing()
    if rng.chance(0.8) { Card.cycle_power(rng.below(1000)) }
    var volume = Volume.mount()
    if may_be_erased and runs_of(edit volume).all(run => run.is_gap()) {
      session = Session.new(max_files)
      continue
    }

    session.restart(volume)
  }
}
