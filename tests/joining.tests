// Asking how much room there is, and joining gaps to make more.

import ../card { Card }
import ../onerun { Room, Volume }
import ./helpers { audio }
import ./test_card { TestCard }

// With room for 100 files, the data area is blocks 84 to 183.
with Card = TestCard.new(184)

// Returns the bytes of a take, which differ for each name.
fn sound(name: Str, blocks: Int) -> List<u8> { audio(name[0], blocks * 512) }

fn volume_with(takes: [(Str, Int)], removed: [Str]) -> Volume {
  var volume = Volume.format(100)
  for (name, blocks) in takes { volume.save(name, sound(name, blocks)) }
  for name in removed { volume.remove(name) }
  volume
}

// The runs are "-:12 b:30 -:20 d:10 e:13 -:15".
fn scattered() -> Volume {
  volume_with([("a", 12), ("b", 30), ("c", 20), ("d", 10), ("e", 13)], ["a", "c"])
}

test "the room is the largest gap, all of the gaps and the files that are left" {
  var volume = scattered()
  (writes, syncs) = (Card.writes, Card.syncs)
  expect volume.room() == Room { largest_gap: 10_240, all_gaps: 24_064, files: 97 }
  expect Card.writes == writes and Card.syncs == syncs
}

test "a full card has no gaps" {
  var volume = volume_with([("a", 100)], [])
  expect volume.room() == Room { largest_gap: 0, all_gaps: 0, files: 99 }
}

test "an open recording counts as a file, and the gap behind it as a gap" {
  var volume = Volume.format(100)
  _ = volume.record("solo")
  expect volume.room() == Room { largest_gap: 25_600, all_gaps: 25_600, files: 99 }
}

test "the room of the largest card is counted in full" {
  Card.size = 0xffff_ffff
  var volume = Volume.format(100)
  bytes = (0xffff_ffff - 84) * 512
  expect volume.room() == Room { largest_gap: bytes, all_gaps: bytes, files: 100 }
}
