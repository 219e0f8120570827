// Joins gaps in the largest directory, and counts the reads that it takes.

import onerun { Room, Volume }
import ../card { Blocks, Card, CardError }
import ../memory_card { MemoryCard }

// With room for this many files, the data area starts at block 1604.
const files = 2000

type Counter { reads: Int = 0 }

Counter is Card {
  forward block_count, write, sync

  fn read(edit self, first: Blocks, edit into: [u8]) fails CardError {
    @reads += 1
    Card.read(first, edit into)
  }
}

fn sound(number: Int) -> List<u8> { "{number} ".repeat(512).first_bytes(512).bytes.list() }

// Joins once, and shows the take that moved as in "t3 1604-1605".
fn join(edit volume: Volume) -> Text? {
  var counter = Counter {}, buffer = [u8(0); 2048]
  moved = with Card = edit counter { volume.join_gaps(edit buffer) }
  if counter.reads >= 5000 { panic("a join took {counter.reads} reads") }
  run = try moved
  :finished(name, _) = run.content else panic("only a finished file moves")
  "{name} {run.start}-{run.end}"
}

fn check_take(edit volume: Volume, number: Int) {
  var file = volume.open("t{number}"), bytes = [u8(0); 1024]
  size = volume.read(edit file, edit bytes)
  if bytes[..size] != sound(number) { panic("take {number} is wrong") }
}

fn join_after_removing_every_other_take() {
  var volume = Volume.format(files)
  for number in 0..files { volume.save("t{number}", sound(number)) }
  for number in 0..files by 2 { volume.remove("t{number}") }

  if join(edit volume) != "t3 1604-1605" { panic("t3 should have moved") }
  if volume.room() != Room { largest_gap: 1536, all_gaps: 512_000, files: 1000 } {
    panic("the room is wrong")
  }

  for number in 1..files by 2 { check_take(edit volume, number) }
}

// A recording goes in the largest gap, and so leaves the small ones alone.
fn record(edit volume: Volume, name: Str, bytes: [u8]) {
  var recording = volume.record(name)
  volume.append(edit recording, bytes)
  volume.close(recording)
}

fn join_all_of_a_full_directory() {
  var volume = Volume.format(files)
  for number in 0..files - 1 {
    record(edit volume, "spacer", [])
    record(edit volume, "t{number}", sound(number))
    volume.remove("spacer")
  }

  record(edit volume, "t{files - 1}", sound(files - 1))
  while join(edit volume) is not none {}

  volume = Volume.mount()
  if volume.room() != Room { largest_gap: 2001 * 512, all_gaps: 2001 * 512, files: 0 } {
    panic("the gaps weren't joined")
  }

  for number in 0..files { check_take(edit volume, number) }
}

fn main() {
  with Card = MemoryCard.new(3604) { join_after_removing_every_other_take() }
  with Card = MemoryCard.new(5605) { join_all_of_a_full_directory() }
}
