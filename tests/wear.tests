// Blocks of the directory that list no run turn to garbage.

import ../card { Card, CardError }
import ../onerun { Volume }
import ./helpers { audio, contents, picture }
import ./test_card { TestCard }

// With room for 100 files, the data area is blocks 84 to 2999.
with Card = TestCard.new(3000)

fn volume_with_30_files() -> Volume {
  var volume = Volume.format(100)
  for number in 0..30 { volume.save("t{number}", audio(number, 600)) }
  volume
}

// Leaves `t0` to `t2` in the first segment, and several spare segments.
fn empty_out(edit volume: Volume) {
  for number in 3..30 { volume.remove("t{number}") }
}

fn garble(first: Int, end: Int) {
  for block in first..end { Card.blocks[block] = [0x33; 512] }
}

fn make_worn_card() {
  var volume = volume_with_30_files()
  empty_out(edit volume)
  garble(4, 84)
}

fn fill_directory(edit volume: Volume) {
  for number in 0..97 { volume.save("s{number}", audio(number, 600)) }
  expect volume.open("s96").run().start == 282 and volume.open("s96").run().end == 284
  expect volume.save("one more", audio(0, 600)) fails :too_many_files
}

test "a take is closed although the spare segments wore out, before the mount or after it" {
  make_worn_card()
  var volume = Volume.mount()
  if each(false, true) { garble(4, 84) }
  for number in 0..5 { volume.save("s{number}", audio(number, 600)) }
  var solo = volume.record("solo")
  volume.save("mark", audio(7, 600))
  volume.append(edit solo, audio(8, 1000))
  volume.close(solo)

  volume = Volume.mount()
  expect picture(edit volume).ends_with("s4:2 solo:2 -:1448 mark:2 -:1448")
  expect volume.open("solo").run().start == 100 and contents(edit volume, "solo") == audio(8, 1000)
}

test "a card whose spare segments wore out still holds all of its files" {
  make_worn_card()
  var volume = Volume.mount()
  fill_directory(edit volume)
}

test "so it does wherever the battery dies while it's mounted" {
  make_worn_card()
  Card.fail_after(each(0..6), :flat_battery)
  { _ = Volume.mount() } catch CardError(_) {}
  Card.cycle_power(each(0..3))

  var volume = Volume.mount()
  for number in 0..3 {
    expect contents(edit volume, "t{number}") == audio(number, 600)
  }

  fill_directory(edit volume)
}

test "an open file goes stale or plays on when the segment that it was in wears out as a spare" {
  var volume = volume_with_30_files(), piece = [u8(0); 600]
  var kept = volume.open("t29"), removed = volume.open("t28")
  for number in 0..29 { volume.remove("t{number}") }
  garble(4, 84)

  volume = Volume.mount()
  expect volume.read(edit kept, edit piece) == 600 and piece[..] == audio(29, 600)
  expect volume.read(edit removed, edit piece) fails :stale
}

test "a garbled segment that's in use is damage" {
  _ = volume_with_30_files()
  garble(2, 4)
  expect Volume.mount() fails :damaged
}
