// A card is write-protected, or one of its blocks fails every time.

import ../card { Card, CardError }
import ../onerun { Recording, Room, Volume }
import ./helpers {
  audio, contents, four_takes, padded, picture, plays, plays_whole, sound, span, unused_blocks,
  volume_with,
}
import ./test_card { Leftover, TestCard }

// With room for 100 files, the data area is blocks 84 to 183.
with Card = TestCard.new(184)

fn save_small_takes(edit volume: Volume, count: Int) {
  for number in 0..count { volume.save("s{number}", "{number}") }
}

fn record_solo(edit volume: Volume) -> Recording {
  var solo = volume.record("solo")
  volume.append(edit solo, audio(1, 1024))
  solo
}

fn wear_out(block: Int) {
  Card.leftover = each(Leftover.all)
  Card.unwritable.add(block)
}

test "a write-protected card plays, and its unfinished take is dropped once a mount can write" {
  var volume = four_takes(), solo = record_solo(edit volume), buffer = [u8(0); 512]
  Card.cycle_power(0)
  Card.is_protected = true

  volume = Volume.mount()
  expect plays_whole(edit volume, "a:12 b:30 c:20 d:10")
  expect volume.open("solo") fails :not_found
  expect volume.dropped_takes == 1 and picture(edit volume) == "a:12 b:30 c:20 d:10 (solo):14 -:14"
  expect volume.room() == Room { largest_gap: 7168, all_gaps: 7168, files: 95 }

  // It takes a mount to notice that the protection has been lifted.
  Card.is_protected = each(true, false)
  writes = Card.writes
  expect volume.save("x", "x") fails CardError { code: 5 }
  expect volume.append(edit solo, "x") fails CardError { code: 5 }
  expect volume.close(solo) fails CardError { code: 5 }
  expect volume.trim("a", 1) fails CardError { code: 5 }
  expect volume.join_gaps(edit buffer) fails CardError { code: 5 }
  expect Card.writes == writes

  Card.is_protected = false
  volume = Volume.mount()
  volume.save("x", "x")
  expect volume.dropped_takes == 1 and span(volume.open("x").run()) == "156-157"
  expect picture(edit volume) == "a:12 b:30 c:20 d:10 x:1 -:27"
}

test "so does a card whose unfinished take is in a segment that can't be written" {
  wear_out(4)
  var volume = four_takes()
  save_small_takes(edit volume, 6)
  _ = record_solo(edit volume)
  Card.cycle_power(0)

  volume = Volume.mount()
  expect plays_whole(edit volume, "a:12 b:30 c:20 d:10")
  for number in 0..6 { expect plays(edit volume, "s{number}", "{number}") }
  expect volume.open("solo") fails :not_found
}

test "so does a card with a root that can't be written" {
  var volume = four_takes()
  wear_out(each(0, 1))
  expect volume.remove("d") fails CardError { .. }
  for _ in 0..2 {
    volume = Volume.mount()
    expect plays_whole(edit volume, "a:12 b:30 c:20")
    expect picture(edit volume) == "a:12 b:30 c:20 -:38" or plays_whole(edit volume, "d:10")
  }
}

test "a root that can't be written fails a trim, and doesn't stop its take from playing" {
  var volume = volume_with("b:30", max_files: each(2, 100))
  wear_out(each(0, 1))
  expect volume.trim("b", 5000) fails CardError { .. }
  expect plays_whole(edit volume, "b:30")

  volume = Volume.mount()
  found = contents(edit volume, "b")
  expect found == sound("b", 30) or found == sound("b", 30)[..5000]
}

// Trims `b` to 5,000 bytes, with the battery dying just after it has written zeros to block 105.
fn cut_trim_short(edit volume: Volume) {
  Card.fail_at(:after_writing(105), :flat_battery)
  expect volume.trim("b", 5000) fails CardError { .. }
  expect Card.blocks[105][..] == padded(sound("b", 30)[4608..5000])
  Card.stop_failing()
  Card.sync()
}

test "a torn block isn't played while the card is write-protected, and is repaired afterward" {
  var volume = four_takes()
  cut_trim_short(edit volume)
  if each(true, false) { Card.flip_bit(105, 100) }
  Card.is_protected = true

  volume = Volume.mount()
  expect plays_whole(edit volume, "a:12 c:20 d:10")
  expect volume.open("b") fails CardError { .. }

  Card.is_protected = false
  volume = Volume.mount()
  expect plays_whole(edit volume, "a:12 b:30 c:20 d:10")
}

// Whether `b` is listed at one size or the other, and plays up to the block that its trim wrote.
fn plays_most_of_b(edit volume: Volume) -> Bool {
  var file = volume.open("b"), piece = [u8(0); 4608]
  file.size is 5000 | 15_360
    and volume.read(edit file, edit piece) == 4608
    and piece[..] == sound("b", 30)[..4608]
}

test "a trim that meets a block which can't be written costs just that block" {
  var volume = four_takes(), solo = record_solo(edit volume)
  Card.unwritable.add(105)
  expect volume.trim("b", 5000) fails CardError { .. }
  volume.append(edit solo, audio(2, 1024))
  volume.close(solo)
  volume.save("x", "x")

  volume = Volume.mount()
  expect span(volume.open("solo").run()) == "156-160"
  expect plays(edit volume, "solo", audio(1, 1024) + audio(2, 1024))
  expect plays_whole(edit volume, "a:12 c:20 d:10") and plays_most_of_b(edit volume)
  volume.remove("b")
  expect picture(edit volume).starts_with("a:12 -:30 c:20")
  expect Volume.format(100) succeeds
}

test "so it does on a card for two files, where the trim has been made by then" {
  var volume = volume_with("a:12 b:30", max_files: 2)
  Card.unwritable.add(25)
  Card.leftover = each(:old_bytes, :garbage)
  expect volume.trim("b", 5000) fails CardError { .. }

  if each(true, false) { volume = Volume.mount() }
  expect plays_whole(edit volume, "a:12") and plays_most_of_b(edit volume)
  volume.remove("b")
  expect picture(edit volume) == "a:12 -:168"
}

test "a block that a cut trim has left unreadable is written from its backup" {
  var volume = four_takes()
  cut_trim_short(edit volume)
  Card.unreadable.add(105)
  if each(true, false) {
    expect Volume.format(100) succeeds
    return
  }

  volume = Volume.mount()
  expect plays_whole(edit volume, "a:12 c:20 d:10") and plays_most_of_b(edit volume)
  volume.save("x", "x")
  Card.unreadable.clear()
  expect plays_whole(edit volume, "b:30")
}

test "a backup that can't be read costs just the block that it was for" {
  var volume = four_takes()
  cut_trim_short(edit volume)
  Card.unreadable.add(5)

  // As with a garbled backup, it takes a mount to give the block up.
  expect volume.open("b") fails :stale
  if each(true, false) {
    volume = Volume.mount()
    expect plays_whole(edit volume, "a:12 c:20 d:10") and plays_most_of_b(edit volume)
    volume.save("x", "x")
  }

  expect Volume.format(100) succeeds
}

test "a spare that can't be read stops no open file or recording" {
  _ = four_takes()
  var volume = Volume.mount(), piece = [u8(0); 10]
  save_small_takes(edit volume, 7)
  var solo = record_solo(edit volume), file = volume.open("s6")
  for name in ["b", "c", "d"] { volume.remove(name) }
  expect unused_blocks().has(5)
  Card.unreadable.add(5)

  expect volume.read(edit file, edit piece) == 1 and piece[0] == '6'
  volume.append(edit solo, "end")
  volume.close(solo)
  volume = Volume.mount()
  expect volume.dropped_takes == 0 and span(volume.open("solo").run()) == "163-166"
  expect plays(edit volume, "solo", audio(1, 1024) + "end".bytes)
}

test "a block that was never used stops no recording from closing, and no trim" {
  _ = four_takes()
  if each(true, false) { wear_out(5) } else { Card.unreadable.add(5) }
  var volume = Volume.mount()
  save_small_takes(edit volume, 4)
  var solo = volume.record("solo")
  volume.save("mark", "m")
  volume.append(edit solo, "end")
  volume.close(solo)
  expect span(volume.open("solo").run()) == "160-161" and span(volume.trim("a", 5000)) == "84-94"

  volume = Volume.mount()
  expect volume.dropped_takes == 0 and plays_whole(edit volume, "b:30 c:20 d:10")
  expect plays(edit volume, "a", sound("a", 12)[..5000])
  expect plays(edit volume, "solo", "end") and plays(edit volume, "mark", "m")
  for number in 0..4 { expect plays(edit volume, "s{number}", "{number}") }
}

test "a trim's backup passes over a block that can't be written, if there's another" {
  var volume = volume_with("b:30", max_files: each(3, 100))
  has_another = volume.room().files > 2
  wear_out(5)
  if has_another {
    _ = volume.trim("b", 5000)
    expect plays(edit volume, "b", sound("b", 30)[..5000])
  } else {
    expect volume.trim("b", 5000) fails CardError { .. }
    expect plays_whole(edit volume, "b:30")
  }
}
