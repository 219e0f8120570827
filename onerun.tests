import ./tests/helpers {
  audio, contents, four_takes, padded, picture, plays_at, plays_whole, runs_of, sound, span,
  streamed, volume_with,
}
import ./tests/test_card { TestCard }

// With room for 10 files, the directory takes 12 blocks and leaves 100.
with Card = TestCard.new(112)

test "a new volume is one gap, and mounting it writes nothing" {
  _ = Volume.format(10)
  writes = Card.writes
  var volume = Volume.mount()
  expect picture(edit volume) == "-:100"
  expect Card.writes == writes
}

test "a blank card isn't mistaken for a damaged one" {
  Card.size = each(0, 1, 2, 3, 112)
  expect Volume.mount() fails :not_formatted
}

test "a damaged card can be formatted again" {
  _ = Volume.format(10)
  for block in [0, 1] { Card.flip_bit(block, 200) }
  expect Volume.mount() fails :damaged

  var volume = Volume.format(5)
  expect picture(edit volume) == "-:104"
}

test "a card has to be large enough" {
  expect Volume.format(2000) fails :card_too_small
  _ = Volume.format(10)
  Card.size = 111
  expect Volume.mount() fails :card_too_small
}

fn four_gaps() -> Volume { volume_with("-:30 a:1 -:10 b:1 -:10 c:1", max_files: 10) }

test "a file takes the smallest gap that holds it, and the first of two that are equal" {
  var volume = four_gaps()
  (size, expected) = each(
    (0, "-:30 a:1 x:1 -:9 b:1 -:10 c:1 -:47"),
    (10 * 512, "-:30 a:1 x:10 b:1 -:10 c:1 -:47"),
    (10 * 512 + 1, "x:11 -:19 a:1 -:10 b:1 -:10 c:1 -:47"),
    (47 * 512, "-:30 a:1 -:10 b:1 -:10 c:1 x:47"),
  )

  volume.save("x", audio(1, size))
  expect picture(edit volume) == expected
}

test "a file that fits in no one gap is refused, and nothing is written" {
  var volume = four_gaps()
  writes = Card.writes
  expect volume.save("x", audio(1, 47 * 512 + 1)) fails :no_room
  expect Card.writes == writes
}

test "a removed file joins the gaps beside it" {
  var volume = four_gaps()
  volume.remove("b")
  expect picture(edit volume) == "-:30 a:1 -:21 c:1 -:47"
  expect volume.remove("b") fails :not_found
}

test "saving over a name never uses the old take's blocks" {
  var volume = volume_with("a:40", max_files: 10)
  expect volume.save("a", audio(1, 61 * 512)) fails :no_room
  volume.save("a", audio(1, 20 * 512))
  expect picture(edit volume) == "-:40 a:20 -:40"
}

test "a volume holds as many files as it was formatted for" {
  var volume = Volume.format(10)
  for number in 0..10 { volume.save("{number}", []) }
  expect volume.save("one more", []) fails :too_many_files
  volume.remove("3")
  expect volume.save("one more", []) succeeds
}

test "a name that's empty or too long is refused" {
  var volume = Volume.format(10)
  name = each("", "this name has 25 letters!")
  expect volume.save(name, []) fails :bad_name
  expect volume.remove(name) fails :bad_name
}

test "a name's case matters, and its limit is in bytes" {
  Card.size = 184
  var volume = four_takes()
  volume.save("A", "1")
  expect span(volume.open("A").run()) == "156-157" and plays_whole(edit volume, "a:12")

  volume.save("é".repeat(12), "2")
  expect span(volume.open("é".repeat(12)).run()) == "157-158"
  expect volume.save("é".repeat(13), "3") fails :bad_name
}

test "a file reads back after a mount, and lies in consecutive blocks of the card" {
  bytes = audio(1, each(0, 1, 512, 5000))
  var volume = four_gaps()
  volume.save("jeté", bytes)
  volume = Volume.mount()
  expect contents(edit volume, "jeté") == bytes
  expect volume.open("jete") fails :not_found

  place = volume.open("jeté").run()
  var raw = List.filled(place.blocks() * 512, u8(0))
  Card.read(place.start, edit raw)
  expect raw.starts_with(bytes)
}

test "a file's blocks hold nothing of the directory, or of the take that was there before" {
  var volume = volume_with("-:100", max_files: 10)
  bytes = audio(1, each(0, 1, 511, 512, 700))
  if each(true, false) {
    volume.save("a", bytes)
  } else {
    var recording = volume.record("a")
    for piece in bytes.chunks(100) { volume.append(edit recording, piece) }
    volume.close(recording)
  }

  expect streamed(edit volume, "a") == padded(bytes)
}

test "reading goes on from where it was, and stops at the end" {
  bytes = audio(1, 1000)
  var volume = Volume.format(10)
  volume.save("a", bytes)
  var file = volume.open("a"), piece = [u8(0); 600]
  expect volume.read(edit file, edit piece) == 600 and piece[..] == bytes[..600]
  expect volume.read(edit file, edit piece) == 400 and piece[..400] == bytes[600..]
  expect volume.read(edit file, edit piece) == 0

  file.seek(990)
  expect volume.read(edit file, edit piece) == 10 and piece[..10] == bytes[990..]
  expect file.seek(1001) fails :past_end
}

test "an open file outlives other changes, but never plays a take that took its place" {
  var volume = volume_with("a:2", max_files: 10), file = volume.open("a"), piece = [u8(0); 10]
  volume.save("b", [])
  expect volume.read(edit file, edit piece) == 10

  if each(true, false) { volume = Volume.format(10) } else { volume.remove("a") }
  volume.save("a", audio(9, 1024))
  expect volume.open("a").run().start == file.run().start
  expect volume.read(edit file, edit piece) fails :stale
}

test "a recording borrows half of the largest gap, and returns what it didn't use" {
  var volume = four_gaps(), take_one = volume.record("x")
  expect picture(edit volume) == "-:30 a:1 -:10 b:1 -:10 c:1 (x):24 -:23"
  expect volume.open("x") fails :not_found

  volume.append(edit take_one, audio(1, 1025))
  volume.close(take_one)
  expect picture(edit volume) == "-:30 a:1 -:10 b:1 -:10 c:1 x:3 -:44"
  expect contents(edit volume, "x") == audio(1, 1025)
}

test "a file that's created with its size takes the tightest fit, and no more bytes" {
  var volume = four_gaps(), song = volume.create("x", 11 * 512 - 1)
  expect picture(edit volume) == "(x):11 -:19 a:1 -:10 b:1 -:10 c:1 -:47"
  expect volume.append(edit song, audio(1, 11 * 512)) fails :past_end
  volume.append(edit song, audio(1, 11 * 512 - 1))
  volume.close(song)
  expect contents(edit volume, "x") == audio(1, 11 * 512 - 1)
}

test "a file that's created with its size can be closed with fewer bytes, and frees the rest" {
  Card.size = 184
  var volume = four_takes(), song = volume.create("song", 5000)
  expect span(song.run()) == "156-166" and picture(edit volume).ends_with("d:10 (song):10 -:18")

  volume.append(edit song, audio(1, 1000))
  volume.close(song)
  expect plays_at(edit volume, "song", 156, audio(1, 1000))
  expect picture(edit volume) == "a:12 b:30 c:20 d:10 song:2 -:26"
}

test "the old take stays until the new one is closed" {
  var volume = volume_with("a:4", max_files: 10), retake = volume.record("a")
  volume.append(edit retake, audio(9, 700))
  expect picture(edit volume) == "a:4 (a):48 -:48"
  expect contents(edit volume, "a") == sound("a", 4)

  volume.close(retake)
  expect picture(edit volume) == "-:4 a:2 -:94"
  expect contents(edit volume, "a") == audio(9, 700)
}

test "the old take stays for good if the new one is discarded or never closed" {
  var volume = volume_with("a:4", max_files: 10), retake = volume.record("a")
  volume.append(edit retake, audio(9, 700))
  if each(true, false) {
    volume.discard(retake)
  } else {
    volume = Volume.mount()
    expect volume.dropped_takes == 1
  }

  expect picture(edit volume) == "a:4 -:96"
  expect contents(edit volume, "a") == sound("a", 4)
}

test "of two recordings of one name, the last to be closed wins" {
  var volume = Volume.format(10), first = volume.record("a"), second = volume.record("a")
  for _ in 0..3 {
    volume.append(edit first, "1")
    volume.append(edit second, "2")
  }

  volume.close(second)
  expect contents(edit volume, "a") == "222".bytes
  volume.close(first)
  expect contents(edit volume, "a") == "111".bytes
}

test "a recording that has ended can't touch the one that took its place" {
  var volume = Volume.format(10), ended = volume.record("a")
  match each("close", "discard", "mount", "format") {
    "close" => {
      volume.close(ended)
      volume.remove("a")
    }
    "discard" => volume.discard(ended)
    "mount" => volume = Volume.mount()
    else => volume = Volume.format(10)
  }

  var current = volume.record("a")
  volume.append(edit current, "new")
  expect volume.append(edit ended, "old") fails :stale
  expect volume.close(ended) fails :stale
  expect volume.discard(ended) fails :stale
  volume.close(current)
  expect contents(edit volume, "a") == "new".bytes
}

test "a recording can't write to another card that has had as many changes" {
  var volume = Volume.format(10), recording = volume.record("a")
  Card.blocks = Map()
  volume = Volume.format(10)
  volume.save("b", "precious")
  expect volume.append(edit recording, "noise") fails :stale
}

test "streaming takes one transfer for each piece" {
  var volume = Volume.format(10), recording = volume.record("a")
  (reads, writes) = (Card.reads, Card.writes)
  for piece in 0..10 { volume.append(edit recording, audio(piece, 2048)) }
  expect Card.reads == reads and Card.writes == writes + 10
}

test "a recording that outgrows its loan borrows more, until the gap is used up" {
  bytes = audio(1, 100 * 512)
  var volume = Volume.format(10), recording = volume.record("a")
  for (blocks, expected) in [(50, "(a):50 -:50"), (51, "(a):76 -:24"), (100, "(a):100")] {
    volume.append(edit recording, bytes[recording.size..blocks * 512])
    expect picture(edit volume) == expected
  }

  expect volume.append(edit recording, "!") fails :no_room
  expect volume.record("b") fails :no_room
  volume.close(recording)
  expect contents(edit volume, "a") == bytes
}

test "a recording stops at the next file, and keeps what it had" {
  var volume = Volume.format(10), recording = volume.record("a")
  volume.save("b", "next")
  volume.append(edit recording, audio(1, 49 * 512))
  expect volume.append(edit recording, audio(2, 513)) fails :no_room
  volume.close(recording)
  expect picture(edit volume) == "a:49 -:1 b:1 -:49"
  expect contents(edit volume, "a") == audio(1, 49 * 512)
  expect contents(edit volume, "b") == "next".bytes
}

test "a directory that's full of recordings can still close them all" {
  Card.size = 0xffff_ffff  // Each recording halves what's left for the next.
  var volume = Volume.format(30), recordings = List<Recording>()
  for number in 0..30 { recordings.push(volume.record("{number}")) }
  expect volume.record("one more") fails :too_many_files
  for recording in recordings { volume.close(recording) }
  expect runs_of(edit volume).size == 60
}

test "a stream isn't stalled by a walk through a long directory" {
  Card.size = 1000
  var volume = Volume.format(200)
  for number in 0..190 { volume.save("{number}", "x") }
  var recording = volume.record("a"), file = volume.open("189"), piece = [u8(0); 1]
  volume.remove("0")

  // Both have to be found again, and the recording has to borrow more. That's a change, which reads
  // the root, and so the recording's segment again.
  reads = Card.reads
  volume.append(edit recording, audio(1, 500 * 512))
  expect volume.read(edit file, edit piece) == 1
  expect Card.reads - reads <= 6
}

test "a stream only looks for its file once after a change" {
  var volume = volume_with("a:10 b:1", max_files: 10), piece = [u8(0); 100]
  var file = volume.open("a"), recording = volume.record("c")
  volume.remove("b")

  // The recording is found again, and may have to borrow more, which is another change.
  volume.append(edit recording, audio(1, each(1, 46) * 512 + 1))
  var reads = Card.reads
  for _ in 0..5 { volume.append(edit recording, piece) }
  expect Card.reads == reads

  _ = volume.read(edit file, edit piece)
  reads = Card.reads
  for _ in 0..4 { _ = volume.read(edit file, edit piece) }
  expect Card.reads == reads
}

test "a file is stale, and the card isn't damaged, if a format has done away with its segment" {
  var volume = Volume.format(20)
  for number in 0..20 { volume.save("{number}", "x") }
  var file = volume.open("19"), piece = [u8(0); 1]
  volume = Volume.format(20)
  expect volume.read(edit file, edit piece) fails :stale
}

test "an open file is still found after its segment has been merged away" {
  Card.size = 1000
  var volume = Volume.format(40)
  for number in 0..30 { volume.save("{number}", "{number}") }
  kept = each(0..30)
  var file = volume.open("{kept}"), piece = [u8(0); 2]
  for number in 0..30 {
    if number != kept { volume.remove("{number}") }
  }

  count = volume.read(edit file, edit piece)
  expect piece[..count] == "{kept}".bytes
}

test "a file can lie in the last blocks of the largest card" {
  Card.size = 0xffff_ffff
  var volume = Volume.format(10)
  expect volume.create("too large", 1 << 56) fails :no_room
  _ = volume.create("filler", (0xffff_ffff - 12 - 3) * 512)
  volume.save("a", audio(1, 1500))
  volume = Volume.mount()
  expect volume.open("a").run().end == 0xffff_ffff
  expect contents(edit volume, "a") == audio(1, 1500)
}
