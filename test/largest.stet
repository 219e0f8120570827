// Fills the largest directory with files that have gaps between them, and then empties it. Then it
// does that again, once all of the spare segments are garbled.

import onerun { Volume }
import ../card { Card }
import ../memory_card { MemoryCard }

const files = 2000

// This takes two blocks, so it never fits in the gaps.
fn sound(number: Int) -> List<u8> { "{number} ".repeat(600).first_bytes(600).bytes.list() }

fn count_runs(edit volume: Volume) -> Int {
  var count = 0
  volume.each_run(_ => { count += 1 })
  count
}

fn fill_and_empty(edit volume: Volume) {
  for number in 0..files - 1 {
    spacer = volume.record("spacer")
    volume.close(spacer)
    volume.save("{number}", sound(number))
    volume.remove("spacer")
  }

  volume.save("{files - 1}", sound(files - 1))
  volume = Volume.mount()
  if count_runs(edit volume) != 2 * files { panic("the directory isn't full") }

  // Seven has no factor in common with the count, so this visits every file once.
  for step in 0..files {
    number = step * 7 % files
    var file = volume.open("{number}"), bytes = [u8(0); 1024]
    size = volume.read(edit file, edit bytes)
    if bytes[..size] != sound(number) { panic("file {number} is wrong") }
    volume.remove("{number}")
  }

  if count_runs(edit volume) != 1 { panic("the gaps weren't joined") }
}

fn main() {
  with Card = MemoryCard.new(8000) {
    var volume = Volume.format(files), data_start = 0
    fill_and_empty(edit volume)

    // The roots and the first segment are in blocks 0 to 3.
    volume.each_run(run => { data_start = run.start })
    for block in 4..data_start { Card.write(block, [u8(0x33); 512]) }
    volume = Volume.mount()
    fill_and_empty(edit volume)
  }
}
