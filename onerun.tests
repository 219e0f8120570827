import ./tests/helpers { audio, contents, picture }
import ./tests/test_card { TestCard }

// With room for 10 files, the directory takes 12 blocks and leaves 100.
with Card = TestCard.new(112)

test "a new volume is one gap, and mounting it writes nothing" {
  _ = Volume.format(10)
  writes = Card.writes
  var volume = Volume.mount()
  expect picture(edit volume) == "-:100"
  expect Card.writes == writes
}

test "a blank card isn't mistaken for a damaged one" {
  Card.size = each(0, 1, 112)
  expect Volume.mount() fails :not_formatted
}

test "a damaged card can be formatted again" {
  _ = Volume.format(10)
  for block in [0, 1] { Card.flip_bit(block, 200) }
  expect Volume.mount() fails :damaged

  var volume = Volume.format(5)
  expect picture(edit volume) == "-:104"
}

test "a card has to be large enough" {
  expect Volume.format(2000) fails :card_too_small
  _ = Volume.format(10)
  Card.size = 111
  expect Volume.mount() fails :card_too_small
}

// Lays out files of the given numbers of blocks, and then removes those whose names begin with "-".
fn volume_with(layout: [(Str, Int)]) -> Volume {
  var volume = Volume.format(10)
  for (name, blocks) in layout { volume.save(name, audio(blocks, blocks * 512)) }
  for (name, _) in layout {
    if name.starts_with("-") { volume.remove(name) }
  }

  volume
}

fn four_gaps() -> Volume {
  volume_with([("-1", 30), ("a", 1), ("-2", 10), ("b", 1), ("-3", 10), ("c", 1)])
}

test "a file takes the smallest gap that holds it, and the first of two that are equal" {
  var volume = four_gaps()
  (size, expected) = each(
    (0, "-:30 a:1 x:1 -:9 b:1 -:10 c:1 -:47"),
    (10 * 512, "-:30 a:1 x:10 b:1 -:10 c:1 -:47"),
    (10 * 512 + 1, "x:11 -:19 a:1 -:10 b:1 -:10 c:1 -:47"),
    (47 * 512, "-:30 a:1 -:10 b:1 -:10 c:1 x:47"),
  )

  volume.save("x", audio(1, size))
  expect picture(edit volume) == expected
}

test "a file that fits in no one gap is refused, and nothing is written" {
  var volume = four_gaps()
  writes = Card.writes
  expect volume.save("x", audio(1, 47 * 512 + 1)) fails :no_room
  expect Card.writes == writes
}

test "a removed file joins the gaps beside it" {
  var volume = four_gaps()
  volume.remove("b")
  expect picture(edit volume) == "-:30 a:1 -:21 c:1 -:47"
  expect volume.remove("b") fails :not_found
}

test "saving over a name never uses the old take's blocks" {
  var volume = volume_with([("a", 40)])
  expect volume.save("a", audio(1, 61 * 512)) fails :no_room
  volume.save("a", audio(1, 20 * 512))
  expect picture(edit volume) == "-:40 a:20 -:40"
}

test "a volume holds as many files as it was formatted for" {
  var volume = Volume.format(10)
  for number in 0..10 { volume.save("{number}", []) }
  expect volume.save("one more", []) fails :too_many_files
  volume.remove("3")
  expect volume.save("one more", []) succeeds
}

test "a name that's empty or too long is refused" {
  var volume = Volume.format(10)
  name = each("", "this name has 25 letters!")
  expect volume.save(name, []) fails :bad_name
  expect volume.remove(name) fails :bad_name
}

test "a file reads back after a mount, and lies in consecutive blocks of the card" {
  bytes = audio(1, each(0, 1, 512, 5000))
  var volume = four_gaps()
  volume.save("jeté", bytes)
  volume = Volume.mount()
  expect contents(edit volume, "jeté") == bytes
  expect volume.open("jete") fails :not_found

  place = volume.open("jeté").run
  var raw = List.filled(place.blocks() * 512, u8(0))
  Card.read(place.start, edit raw)
  expect raw.starts_with(bytes)
}

test "reading goes on from where it was, and stops at the end" {
  bytes = audio(1, 1000)
  var volume = Volume.format(10)
  volume.save("a", bytes)
  var file = volume.open("a"), piece = [u8(0); 600]
  expect volume.read(edit file, edit piece) == 600 and piece[..] == bytes[..600]
  expect volume.read(edit file, edit piece) == 400 and piece[..400] == bytes[600..]
  expect volume.read(edit file, edit piece) == 0

  file.seek(990)
  expect volume.read(edit file, edit piece) == 10 and piece[..10] == bytes[990..]
  expect file.seek(1001) fails :past_end
}

test "an open file outlives other changes, but never plays a take that took its place" {
  var volume = volume_with([("a", 2)]), file = volume.open("a"), piece = [u8(0); 10]
  volume.save("b", [])
  expect volume.read(edit file, edit piece) == 10

  if each(true, false) { volume = Volume.format(10) } else { volume.remove("a") }
  volume.save("a", audio(9, 1024))
  expect volume.open("a").run.start == file.run.start
  expect volume.read(edit file, edit piece) fails :stale
}
