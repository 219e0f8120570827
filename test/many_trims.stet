// Trims every take of the largest directory, on a card that starts without a free block.

import onerun { Room, Volume }
import ../card { Card }
import ../memory_card { MemoryCard }

// With room for this many files, the data area starts at block 1604.
const files = 2000

// This takes three blocks.
fn sound(number: Int) -> List<u8> { "{number} ".repeat(1500).first_bytes(1500).bytes.list() }

// Seven has no factor in common with the count, so this visits every file once.
fn trim_all(edit volume: Volume, size_of: fn(Int) -> Size) {
  for step in 0..files {
    number = step * 7 % files
    _ = volume.trim("{number}", size_of(number))
  }

  volume = Volume.mount()
  for number in 0..files {
    file = volume.open("{number}")
    var found = List.filled(file.run().blocks() * 512, u8(1)), expected = sound(number)
    Card.read(file.run().start, edit found)
    expected.truncate(size_of(number))
    expected.grow_to(found.size, 0)
    if file.size != size_of(number) or found != expected { panic("take {number} is wrong") }
  }
}

fn main() {
  with Card = MemoryCard.new(1604 + 3 * files) {
    var volume = Volume.format(files)
    for number in 0..files { volume.save("{number}", sound(number)) }

    // The first round makes a gap behind each take, and the second makes those longer.
    trim_all(edit volume, number => 513 + number % 512)
    trim_all(edit volume, number => number % 513)
    if volume.room() != Room { largest_gap: 1024, all_gaps: 1024 * files, files: 0 } {
      panic("the room is wrong")
    }
  }
}
