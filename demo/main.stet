// A practice session on a small card, with a map of the data area after each step. A capital letter
// is a finished file, a small one is a recording's loan, and a dot is a free block.

import onerun { Volume }
import ../card { Card, block_size }
import ../memory_card { MemoryCard }

fn show(edit volume: Volume, caption: Str) {
  var map = ""
  volume.each_run(run => {
    mark = match run.content {
      :gap => "."
      :unfinished(name) => name.bytes()[..1].lower_ascii().utf8_lossy()
      :finished(name, _) => name.bytes()[..1].upper_ascii().utf8_lossy()
    }

    map.add(mark.repeat(run.blocks()))
  })

  Console.print("{map}  {caption}")
}

fn sound(blocks: Size) -> List<u8> { List.filled_by(blocks * block_size, i => u8.wrap(i)) }

fn practice() {
  var volume = Volume.format(8)
  volume.save("barre", sound(9))
  volume.save("waltz", sound(3))
  volume.save("count-in", sound(4))
  volume.save("tango", sound(2))
  show(edit volume, "four files of known size")

  volume.remove("barre")
  volume.remove("count-in")
  show(edit volume, "two are removed")
  volume.save("metronome", sound(3))
  show(edit volume, "metronome takes the tightest gap")

  var solo = volume.record("solo")
  show(edit volume, "solo borrows half of the largest")
  volume.append(edit solo, sound(6))
  volume.close(solo)
  show(edit volume, "and returns what it didn't use")

  var retake = volume.record("solo")
  volume.append(edit retake, sound(5))
  show(edit volume, "a retake leaves the old solo alone")
  volume = Volume.mount()
  show(edit volume, "so a flat battery only costs the retake")

  retake = volume.record("solo")
  for _ in 0..15 { volume.append(edit retake, sound(1)) }
  show(edit volume, "a long retake borrows more")
  volume.close(retake)
  show(edit volume, "closing it frees the old solo")

  var file = volume.open("solo"), piece = [u8(0); 2 * block_size], played = 0
  while file.position < file.size { played += volume.read(edit file, edit piece) }
  Console.print("played {played} bytes from blocks {file.run().start} to {file.run().end - 1}")
}

fn main() {
  with Card = MemoryCard.new(58) { practice() }
}
