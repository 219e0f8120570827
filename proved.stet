// This file is only here for its proofs, and the package's users can't import it.

import ./card { Blocks, Card, CardError }
import ./internal/medium { Medium }
import ./onerun { FileCount, Volume }

// Makes every call that the package has. A provider may well allocate, so this uses one that
// doesn't.
pub fn use_everything(edit card: ArrayCard, max_files: FileCount, name: Str, edit bytes: [u8]) {
  claim never allocates
  claim terminates

  // The proofs' record of the card has every write.
  claim never uses Card.write except [Medium.write]

  with Card = edit card {
    var volume = Volume.format(max_files)
    volume = Volume.mount()
    volume.save(name, bytes)

    var recording = volume.record(name)
    volume.append(edit recording, bytes)
    volume.close(recording)
    recording = volume.create(name, bytes.size)
    volume.discard(recording)

    var file = volume.open(name)
    file.seek(file.size / 2)
    _ = volume.read(edit file, edit bytes)
    volume.each_run(_ => {})
    volume.remove(name)
  }
}

pub type ArrayCard { bytes: [u8; 16 * 512] }

ArrayCard is Card {
  fn block_count(self) -> Blocks { @bytes.size / 512 }

  fn read(self, first: Blocks, edit into: [u8]) fails CardError {
    into.copy_from(@bytes.slice(first * 512, first * 512 + into.size)
      else fail CardError { code: 1 })
  }

  fn write(edit self, first: Blocks, bytes: [u8]) fails CardError {
    if first * 512 + bytes.size > @bytes.size { fail CardError { code: 1 } }
    @bytes[first * 512..][..bytes.size].copy_from(bytes)
  }

  fn sync(self) {}
}
