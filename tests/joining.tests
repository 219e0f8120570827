// Asking how much room there is, and joining gaps to make more.

import ../card { Card }
import ../onerun { Room, Volume }
import ./helpers {
  audio, contents, join, picture, plays, plays_whole, scattered, sound, volume_with,
}
import ./test_card { TestCard }

// With room for 100 files, the data area is blocks 84 to 183.
with Card = TestCard.new(184)

test "the room is the largest gap, all of the gaps and the files that are left" {
  var volume = scattered()
  (writes, syncs) = (Card.writes, Card.syncs)
  expect volume.room() == Room { largest_gap: 10_240, all_gaps: 24_064, files: 97 }
  expect Card.writes == writes and Card.syncs == syncs
}

test "a full card has no gaps" {
  var volume = volume_with("a:100")
  expect volume.room() == Room { largest_gap: 0, all_gaps: 0, files: 99 }
}

test "an open recording counts as a file, and the gap behind it as a gap" {
  var volume = Volume.format(100)
  _ = volume.record("solo")
  expect volume.room() == Room { largest_gap: 25_600, all_gaps: 25_600, files: 99 }
}

test "the room of the largest card is counted in full" {
  Card.size = 0xffff_ffff
  var volume = Volume.format(100)
  bytes = (0xffff_ffff - 84) * 512
  expect volume.room() == Room { largest_gap: bytes, all_gaps: bytes, files: 100 }
}

test "joining gaps makes room for a take that didn't fit" {
  var volume = scattered()
  expect volume.save("x", sound("x", 40)) fails :no_room
  for expected in ["d 84-94", "e 169-182", "e 126-139", "nothing"] {
    expect join(edit volume) == expected
  }

  expect volume.room() == Room { largest_gap: 23_040, all_gaps: 24_064, files: 97 }
  volume.save("x", sound("x", 40))
  expect volume.open("x").run().start == 139 and volume.open("x").run().end == 179
  if each(false, true) { volume = Volume.mount() }
  expect plays_whole(edit volume, "b:30 d:10 e:13 x:40")
}

test "of moves that tie, the first take's is made" {
  var volume = volume_with("-:10 b:20 -:20 d:10 e:40")
  expect join(edit volume) == "b 114-134"
  expect join(edit volume) == "nothing"
}

test "if no move would make the largest gap larger, nothing is written" {
  var volume = if each(true, false) { volume_with("-:10 b:40") } else { volume_with("a:100") }

  // Not even a garbled root is mended.
  if each(false, true) { Card.flip_bit(1, 200) }
  (writes, syncs) = (Card.writes, Card.syncs)
  expect join(edit volume) == "nothing"
  expect Card.writes == writes and Card.syncs == syncs
}

test "a take never slides over its own blocks" {
  var volume = volume_with("-:20 b:60")
  expect join(edit volume) == "nothing"
}

test "the gap behind a recording is left for it to grow into" {
  var volume = volume_with("-:20 b:35 c:12 d:8 e:10 f:15")
  var solo = volume.record("solo")
  expect solo.run().start == 84 and solo.run().end == 94
  for name in ["c", "e"] { volume.remove(name) }
  for expected in ["d 159-167", "d 139-147", "nothing"] { expect join(edit volume) == expected }

  volume.append(edit solo, audio(1, 10_240))
  volume.close(solo)
  expect volume.open("solo").run().start == 84 and volume.open("solo").run().end == 104
  expect contents(edit volume, "solo") == audio(1, 10_240)
}

test "a file of known size that's still open doesn't move, and keeps the gap behind it too" {
  var volume = volume_with("a:20 -:20 c:20 d:10 e:20")
  song = volume.create("song", 15 * 512)
  for name in ["a", "c"] { volume.remove(name) }
  expect picture(edit volume) == "-:20 (song):15 -:25 d:10 e:20 -:10"
  for expected in ["d 174-184", "e 84-104", "nothing"] { expect join(edit volume) == expected }
  expect picture(edit volume) == "e:20 (song):15 -:55 d:10" and song.run().start == 104
}

test "a take keeps its size and its zeros, and its retake still replaces it" {
  var volume = volume_with("a:2 b:28 c:30")
  bytes = audio(1, each(0, 1, 700, 1024))
  volume.save("d", bytes)
  volume.save("e", sound("e", 5))
  var retake = volume.record("d")
  for name in ["a", "c"] { volume.remove(name) }

  expect join(edit volume, each(0, 2048)).starts_with("d 84-")
  expect plays(edit volume, "d", bytes)
  volume.append(edit retake, "new")
  volume.close(retake)
  expect contents(edit volume, "d") == "new".bytes and picture(edit volume).starts_with("-:2 b:28")
}

test "each transfer of a take but the last is as many whole blocks as the buffer holds" {
  var volume = scattered()
  (buffer_size, blocks) = each(
    (2048, [4, 4, 2].list()),
    (2500, [4, 4, 2].list()),
    (100, List.filled(10, 1)),
    (0, List.filled(10, 1)),
  )
  (reads, writes) = (Card.read.calls.size, Card.write.calls.size)
  expect join(edit volume, buffer_size) == "d 84-94"

  data_reads = Card.read.calls[reads..].filter(call => call.args.first >= 84)
  data_writes = Card.write.calls[writes..].filter(call => call.args.first >= 84)
  expect data_reads.size == blocks.size
  expect data_writes.map(call => call.args.bytes.size / 512) == blocks
  expect plays_whole(edit volume, "d:10")
}

test "a full directory doesn't stop a move" {
  Card.size = 104
  var volume = volume_with("-:10 -:10 c:5", max_files: 3)
  for name in ["d", "e"] { volume.save(name, sound(name, 6)) }
  expect volume.room().files == 0
  expect join(edit volume) == "c 18-23"
}

test "an open file follows its take, and is stale once another has taken its place" {
  var volume = scattered(), file = volume.open("d"), piece = [u8(0); 5120]
  expect volume.read(edit file, edit piece[..1000]) == 1000
  for _ in 0..2 { _ = join(edit volume) }
  if each(false, true) { volume = Volume.mount() }
  expect volume.read(edit file, edit piece) == 4120 and piece[..4120] == sound("d", 10)[1000..]
  expect file.run().start == 84 and file.run().end == 94

  file.seek(0)
  volume.remove("d")
  volume.save("d", sound("d", 10))
  expect volume.open("d").run().start == 84
  expect volume.read(edit file, edit piece) fails :stale
}

test "an open file follows any number of moves, though its old blocks have been reused" {
  var volume = scattered(), file = volume.open("e"), piece = [u8(0); 100]
  _ = volume.read(edit file, edit piece)
  for _ in 0..3 { _ = join(edit volume) }
  volume.save("x", sound("x", 40))
  expect volume.read(edit file, edit piece[..0]) == 0 and file.run().start == 126
  expect volume.read(edit file, edit piece) == 100 and piece[..] == sound("e", 13)[100..200]
}

test "an open file doesn't follow a retake that has moved" {
  var volume = scattered(), file = volume.open("e"), piece = [u8(0); 100]
  volume.save("e", sound("e", 13))
  for expected in ["d 84-94", "e 126-139"] { expect join(edit volume) == expected }
  expect volume.read(edit file, edit piece) fails :stale
}

test "a file that has gone isn't searched for, unless a take has moved since it was last read" {
  Card.size = 1000
  var volume = Volume.format(200), piece = [u8(0); 1]
  for number in 0..190 { volume.save("{number}", "x") }
  for name in ["0", "188"] { volume.remove(name) }
  expect join(edit volume).starts_with("189 ")

  var file = volume.open("100")
  volume.remove("100")
  if each(false, true) { volume = Volume.mount() }
  reads = Card.reads
  expect volume.read(edit file, edit piece) fails :stale
  expect Card.reads - reads <= 2
}
