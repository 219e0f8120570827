// Makes every call that the package has, so that test/memory.stet finds all of its functions built.

import onerun { Volume }
import ../card { Card }
import ../memory_card { MemoryCard }

fn main() {
  with Card = MemoryCard.new(100) {
    var volume = Volume.format(10), piece = [u8(0); 100]
    volume.save("a", piece)
    volume = Volume.mount()

    var recording = volume.record("b")
    volume.append(edit recording, piece)
    volume.close(recording)
    volume.discard(volume.create("c", piece.size))

    var file = volume.open("a")
    file.seek(1)
    _ = volume.read(edit file, edit piece)
    volume.each_run(_ => {})
    _ = volume.room()
    _ = volume.join_gaps(edit piece)
    _ = volume.trim("a", 1)
    volume.remove("a")
  }
}
