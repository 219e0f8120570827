// Trimming the end off a take.

import ../card { Card }
import ../onerun { Room, Volume }
import ./helpers { audio, four_takes, picture, plays, plays_whole, sound, span, volume_with }
import ./test_card { TestCard }

// With room for 100 files, the data area is blocks 84 to 183.
with Card = TestCard.new(184)

test "a trimmed take keeps its first bytes, and the rest of its blocks are free at once" {
  var volume = four_takes()
  expect span(volume.trim("b", 5120)) == "96-106"
  expect volume.room() == Room { largest_gap: 14_336, all_gaps: 24_576, files: 96 }

  if each(false, true) { volume = Volume.mount() }
  expect plays(edit volume, "b", sound("b", 30)[..5120])
  expect plays_whole(edit volume, "a:12 c:20 d:10")

  volume.save("x", sound("x", 15))
  expect span(volume.open("x").run()) == "106-121"
}

test "the blocks that a trim frees make one gap with the gap behind them" {
  var volume = four_takes()
  volume.remove("c")
  expect span(volume.trim("b", 5120)) == "96-106" and span(volume.trim("d", 2048)) == "146-150"
  expect picture(edit volume) == "a:12 b:10 -:40 d:4 -:34"
  _ = volume.trim("d", 512)
  expect picture(edit volume) == "a:12 b:10 -:40 d:1 -:37"
}

test "a trim that's refused, or that keeps every byte, writes nothing" {
  var volume = four_takes()
  volume.save("e", audio(1, 1000))

  // Not even a garbled root is mended.
  if each(false, true) { Card.flip_bit(1, 200) }
  (writes, syncs) = (Card.writes, Card.syncs)
  expect span(volume.trim("b", 15_360)) == "96-126"
  expect span(volume.trim("e", 1000)) == "156-158"
  expect volume.trim("b", 15_361) fails :past_end
  expect volume.trim("e", 1024) fails :past_end
  expect volume.trim("b", 1 << 56) fails :past_end
  expect volume.trim("z", 0) fails :not_found
  expect volume.trim("", 0) fails :bad_name
  expect volume.trim("x".repeat(25), 0) fails :bad_name
  expect Card.writes == writes and Card.syncs == syncs
  expect picture(edit volume) == "a:12 b:30 c:20 d:10 e:2 -:26"
}

test "an open file goes stale when its take gets shorter, and others play on" {
  var volume = four_takes(), b = volume.open("b"), c = volume.open("c"), piece = [u8(0); 10_240]
  _ = volume.trim("b", 15_360)
  expect volume.read(edit b, edit piece[..1000]) == 1000 and piece[..1000] == sound("b", 30)[..1000]
  expect volume.read(edit c, edit piece[..1000]) == 1000

  size = each(5120, 15_359)
  _ = volume.trim("b", size)
  expect volume.read(edit b, edit piece) fails :stale
  expect volume.read(edit c, edit piece) == 9240 and piece[..9240] == sound("c", 20)[1000..]
  expect volume.open("b").size == size
}

test "it's the old take that's trimmed, and its retake still replaces it" {
  var volume = four_takes(), retake = volume.record("b")
  expect span(retake.run()) == "156-170" and span(volume.record("solo").run()) == "170-177"
  expect volume.trim("solo", 0) fails :not_found
  expect span(volume.trim("b", 5120)) == "96-106"

  volume.append(edit retake, audio(1, 2048))
  volume.close(retake)
  expect picture(edit volume) == "a:12 -:30 c:20 d:10 b:4 -:10 (solo):7 -:7"
  expect plays(edit volume, "b", audio(1, 2048))
}

test "a full directory doesn't stop a trim, and a trimmed take can be moved" {
  Card.size = 104
  var volume = volume_with("a:40 b:40 c:18", max_files: 3), buffer = [u8(0); 2048]
  expect volume.room() == Room { largest_gap: 0, all_gaps: 0, files: 0 }
  _ = volume.trim("a", 4096)
  _ = volume.trim("c", 1024)
  expect volume.room() == Room { largest_gap: 16_384, all_gaps: 24_576, files: 0 }
  expect volume.join_gaps(edit buffer).map(run => span(run)) == "88-96"
  expect plays(edit volume, "a", sound("a", 40)[..4096])
}

test "any size will do, with zeros after it, even if the card hasn't a free block" {
  (max_files, data_start) = each((1, 4), (2, 4), (3, 6), (100, 84))
  Card.size = data_start + 3
  var volume = volume_with("a:3", max_files)
  size = each(0, 1, 511, 512, 513, 1024, 1025, 1535)
  run = volume.trim("a", size)
  expect run.start == data_start and run.blocks() == max(size.ceil_div(512), 1)

  // What was cut off can't come back with a power cut.
  if each(false, true) {
    Card.cycle_power(each(0..4))
    writes = Card.writes
    volume = Volume.mount()
    expect Card.writes == writes
  }

  expect volume.open("a").run() == run and plays(edit volume, "a", sound("a", 3)[..size])
}

test "a take in the last blocks of the largest card can be trimmed" {
  Card.size = 0xffff_ffff
  var volume = Volume.format(10)
  _ = volume.create("filler", (0xffff_ffff - 12 - 3) * 512)
  volume.save("a", sound("a", 3))
  expect volume.trim("a", 1100).end == 0xffff_ffff
  volume = Volume.mount()
  expect plays(edit volume, "a", sound("a", 3)[..1100])
}
