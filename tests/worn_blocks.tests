// A card is write-protected, or one of its blocks fails every time.

import ../card { Card, CardError }
import ../onerun { Room, Volume }
import ./helpers {
  audio, four_takes, picture, plays, plays_whole, record_solo, save_small_takes, sound, span,
  unused_blocks,
}
import ./mishaps { wear_out }
import ./test_card { TestCard }

// With room for 100 files, the data area is blocks 84 to 183.
with Card = TestCard.new(184)

test "a write-protected card plays, and its unfinished take is dropped once a mount can write" {
  var volume = four_takes(), solo = record_solo(edit volume), buffer = [u8(0); 512]
  Card.cycle_power(0)
  Card.is_protected = true

  volume = Volume.mount()
  expect plays_whole(edit volume, "a:12 b:30 c:20 d:10")
  expect volume.open("solo") fails :not_found
  expect volume.dropped_takes == 1 and picture(edit volume) == "a:12 b:30 c:20 d:10 (solo):14 -:14"
  expect volume.room() == Room { largest_gap: 7168, all_gaps: 7168, files: 95 }

  // It takes a mount to notice that the protection has been lifted.
  Card.is_protected = each(true, false)
  writes = Card.writes
  expect volume.save("x", "x") fails CardError { code: 5 }
  expect volume.append(edit solo, "x") fails CardError { code: 5 }
  expect volume.close(solo) fails CardError { code: 5 }
  expect volume.trim("a", 1) fails CardError { code: 5 }
  expect volume.join_gaps(edit buffer) fails CardError { code: 5 }
  expect Card.writes == writes

  Card.is_protected = false
  volume = Volume.mount()
  volume.save("x", "x")
  expect volume.dropped_takes == 1 and span(volume.open("x").run()) == "156-157"
  expect picture(edit volume) == "a:12 b:30 c:20 d:10 x:1 -:27"
}

test "so does a card whose unfinished take is in a segment that can't be written" {
  wear_out(4)
  var volume = four_takes()
  save_small_takes(edit volume, 6)
  _ = record_solo(edit volume)
  Card.cycle_power(0)

  volume = Volume.mount()
  expect plays_whole(edit volume, "a:12 b:30 c:20 d:10")
  for number in 0..6 { expect plays(edit volume, "s{number}", "{number}") }
  expect volume.open("solo") fails :not_found
}

test "so does a card with a root that can't be written" {
  var volume = four_takes()
  wear_out(each(0, 1))
  expect volume.remove("d") fails CardError { .. }
  for _ in 0..2 {
    volume = Volume.mount()
    expect plays_whole(edit volume, "a:12 b:30 c:20")
    expect picture(edit volume) == "a:12 b:30 c:20 -:38" or plays_whole(edit volume, "d:10")
  }
}

test "a spare that can't be read stops no open file or recording" {
  _ = four_takes()
  var volume = Volume.mount(), piece = [u8(0); 10]
  save_small_takes(edit volume, 7)
  var solo = record_solo(edit volume), file = volume.open("s6")
  for name in ["b", "c", "d"] { volume.remove(name) }
  expect unused_blocks().has(5)
  Card.unreadable.add(5)

  expect volume.read(edit file, edit piece) == 1 and piece[0] == '6'
  volume.append(edit solo, "end")
  volume.close(solo)
  volume = Volume.mount()
  expect volume.dropped_takes == 0 and span(volume.open("solo").run()) == "163-166"
  expect plays(edit volume, "solo", audio(1, 1024) + "end".bytes)
}

test "a block that was never used stops no recording from closing, and no trim" {
  _ = four_takes()
  if each(true, false) { wear_out(5) } else { Card.unreadable.add(5) }
  var volume = Volume.mount()
  save_small_takes(edit volume, 4)
  var solo = volume.record("solo")
  volume.save("mark", "m")
  volume.append(edit solo, "end")
  volume.close(solo)
  expect span(volume.open("solo").run()) == "160-161" and span(volume.trim("a", 5000)) == "84-94"

  volume = Volume.mount()
  expect volume.dropped_takes == 0 and plays_whole(edit volume, "b:30 c:20 d:10")
  expect plays(edit volume, "a", sound("a", 12)[..5000])
  expect plays(edit volume, "solo", "end") and plays(edit volume, "mark", "m")
  for number in 0..4 { expect plays(edit volume, "s{number}", "{number}") }
}
