// Blocks of the directory can still be read, but no longer have the bytes that were written.

import random
import ../card { Card, CardError }
import ../onerun { Volume }
import ./helpers { audio, contents, picture }
import ./mishaps { fail_within, garble_from, garble_unused_blocks, maybe_stop_repair }
import ./session { Session, busy_session, has_same_takes, random_playback, random_step }
import ./test_card { TestCard }

// With room for 100 files, the data area is blocks 84 to 2999.
with Card = TestCard.new(3000)

fn volume_with_30_files() -> Volume {
  var volume = Volume.format(100)
  for number in 0..30 { volume.save("t{number}", audio(number, 600)) }
  volume
}

// Leaves `t0` to `t2` in the first segment, and several spare segments.
fn empty_out(edit volume: Volume) {
  for number in 3..30 { volume.remove("t{number}") }
}

fn garble(first: Int, end: Int) {
  for block in first..end { Card.blocks[block] = [0x33; 512] }
}

fn make_card_with_garbled_spares() {
  var volume = volume_with_30_files()
  empty_out(edit volume)
  garble(4, 84)
}

fn fill_directory(edit volume: Volume) {
  for number in 0..97 { volume.save("s{number}", audio(number, 600)) }
  expect volume.open("s96").run().start == 282 and volume.open("s96").run().end == 284
  expect volume.save("one more", audio(0, 600)) fails :too_many_files
}

test "a take is closed although the spare segments were garbled, before the mount or after it" {
  make_card_with_garbled_spares()
  var volume = Volume.mount()
  if each(false, true) { garble(4, 84) }
  for number in 0..5 { volume.save("s{number}", audio(number, 600)) }
  var solo = volume.record("solo")
  volume.save("mark", audio(7, 600))
  volume.append(edit solo, audio(8, 1000))
  volume.close(solo)

  volume = Volume.mount()
  expect picture(edit volume).ends_with("s4:2 solo:2 -:1448 mark:2 -:1448")
  expect volume.open("solo").run().start == 100 and contents(edit volume, "solo") == audio(8, 1000)
}

test "a card whose spare segments were garbled still holds all of its files" {
  make_card_with_garbled_spares()
  var volume = Volume.mount()
  fill_directory(edit volume)
}

test "garbled spares cost no file or place in the directory, wherever the battery dies in a mount" {
  make_card_with_garbled_spares()
  Card.fail_after(each(0..6), :flat_battery)
  { _ = Volume.mount() } catch CardError(_) {}
  Card.cycle_power(each(0..3))

  var volume = Volume.mount()
  for number in 0..3 {
    expect contents(edit volume, "t{number}") == audio(number, 600)
  }

  fill_directory(edit volume)
}

test "an open file goes stale or plays on when the segment that it was in is garbled as a spare" {
  var volume = volume_with_30_files(), piece = [u8(0); 600]
  var kept = volume.open("t29"), removed = volume.open("t28")
  for number in 0..29 { volume.remove("t{number}") }
  garble(4, 84)

  volume = Volume.mount()
  expect volume.read(edit kept, edit piece) == 600 and piece[..] == audio(29, 600)
  expect volume.read(edit removed, edit piece) fails :stale
}

test "a garbled segment that's in use is damage" {
  _ = volume_with_30_files()
  garble(2, 4)
  expect Volume.mount() fails :damaged
}

test "however the unused blocks of the directory are garbled, a volume agrees with the model" (
  seed: u32,
) {
  set_time_limit(120s)
  Card.size = 240
  var rng = random.new(seed), session = Session.new(each(10, 40))
  for round in 0..900 {
    // While the card may have a failed change, two directories are in use.
    if not session.has_failed_change() and rng.chance(0.2) { garble_unused_blocks(edit rng) }
    is_filling = round % 300 < 150
    step = if rng.chance(0.2) {
      random_playback(edit rng)
    } else {
      random_step(edit rng, is_filling)
    }

    if step is :mount and session.has_failed_change() { continue }
    if step is not :mount and rng.chance(0.3) { fail_within(edit rng, 30, :glitch) }
    maybe_stop_repair(edit rng, step)
    session.attempt(step)
    Card.stop_failing()
  }

  expect has_same_takes(edit session.volume, session.model)
}

test "a card that has takes isn't called blank when both of its roots have been wiped" {
  Card.size = 240
  var volume = Volume.format(10)
  volume.save("a", "precious")
  Card.write(0, [u8(0xff); 1024])
  expect Volume.mount() fails :damaged
}

test "however its roots are garbled, a card that has takes is never called blank" (seed: u32) {
  Card.size = 240
  var rng = random.new(seed), session = Session.new(40)
  session.perform(:save(0, 100))
  for _ in 0..each(0, 1, 60) { session.perform(random_step(edit rng, true)) }
  session.perform(:mount)
  for block in [0, 1] { garble_from(edit rng, block, rng.below(each(24, 512))) }

  var volume = Volume.mount() catch :damaged { return }
  expect has_same_takes(edit volume, session.model)
}

test "a flipped bit in the directory is harmless or is reported" (seed: u32) {
  set_time_limit(120s)
  Card.size = 240
  var rng = random.new(seed), session = busy_session(edit rng), reported = 0
  session.perform(:mount)
  sound = copy Card.blocks
  for block in 0..36 {
    Card.blocks = sound
    Card.flip_bit(block, rng.below(512))
    var volume = Volume.mount() catch :damaged {
      reported += 1
      continue
    }

    expect has_same_takes(edit volume, session.model)
  }

  expect reported > 0
}
