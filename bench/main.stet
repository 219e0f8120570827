// Times the largest directory and a long recording, on a card that's kept in memory.

import onerun { Volume }
import ../card { Blocks, Card, CardError, block_size }
import ../memory_card { MemoryCard }

const files = 2000

// An hour of stereo at CD quality, in whole pieces.
const piece_size = 8 * block_size
const pieces = 3600 * 44_100 * 4 / piece_size

type Counts { reads: Int = 0, writes: Int = 0 }

Counts is Card {
  forward block_count, sync

  fn read(edit self, first: Blocks, edit into: [u8]) fails CardError {
    @reads += 1
    Card.read(first, edit into)
  }

  fn write(edit self, first: Blocks, bytes: [u8]) fails CardError {
    @writes += 1
    Card.write(first, bytes)
  }
}

fn report(job: Str, times: Int, began: MonotonicTime, counts: Counts) {
  micros = (Clock.monotonic() - began).micros()
  Console.print(
    "{job.pad_end(28)}{per(micros, times)} us{per(counts.reads, times)} reads{per(counts.writes, times)} writes"
  )
}

fn per(total: Int, times: Int) -> Text { (F64(total) / F64(times)).to_fixed(1).pad_start(8) }

fn run_all() {
  var volume = Volume.format(files), piece = [u8(0); piece_size]

  var counts = Counts {}, began = Clock.monotonic()
  with Card = edit counts {
    for number in 0..files - 1 { volume.save("take {number}", piece) }
  }

  report("save, up to {files} files", files - 1, began, counts)

  (counts, began) = (Counts {}, Clock.monotonic())
  with Card = edit counts { volume = Volume.mount() }
  report("mount", 1, began, counts)

  (counts, began) = (Counts {}, Clock.monotonic())
  with Card = edit counts {
    var recording = volume.record("rehearsal")
    for number in 0..pieces {
      piece.store_le32(0, u32(number))
      volume.append(edit recording, piece)
    }

    volume.close(recording)
  }

  report("record 4 KiB, for an hour", pieces, began, counts)

  (counts, began) = (Counts {}, Clock.monotonic())
  with Card = edit counts {
    var file = volume.open("rehearsal")
    for number in 0..pieces {
      count = volume.read(edit file, edit piece)
      if count != piece_size or piece.load_le32(0) != number { panic("piece {number} is wrong") }
    }
  }

  report("play 4 KiB", pieces, began, counts)

  // The even files go first, so that each odd one then has two gaps to join.
  (counts, began) = (Counts {}, Clock.monotonic())
  with Card = edit counts {
    for first in [0, 1] {
      for number in first..files - 1 by 2 { volume.remove("take {number}") }
    }
  }

  report("remove", files - 1, began, counts)
}

fn time_trims() {
  var volume = Volume.format(files)
  for number in 0..files - 1 { volume.save("take {number}", [u8(1); piece_size]) }
  for (job, size) in [("trim to whole blocks", 2048), ("trim to part of a block", 1000)] {
    var counts = Counts {}
    began = Clock.monotonic()
    with Card = edit counts {
      for number in 0..files - 1 { _ = volume.trim("take {number}", size) }
    }

    report(job, files - 1, began, counts)
  }
}

// Fills a card with takes of some numbers of blocks, removes every other one and joins once.
fn time_join(job: Str, sizes: [Size]) {
  with Card = MemoryCard.new(1604 + sizes.sum()) {
    var volume = Volume.format(files), piece = [u8(0); piece_size]
    for number, size in sizes {
      volume.save("take {number}", List.filled(size * block_size, u8(1)))
    }

    for number in 0..sizes.size by 2 { volume.remove("take {number}") }

    var counts = Counts {}
    began = Clock.monotonic()
    with Card = edit counts { _ = volume.join_gaps(edit piece) else panic("nothing moved") }
    report(job, 1, began, counts)
  }
}

fn main() {
  with Card = MemoryCard.new(1_300_000) { run_all() }
  with Card = MemoryCard.new(20_000) { time_trims() }
  time_join("join, among equal takes", List.filled(files, 1))
  time_join("join, among growing takes", List.filled_by(files, number => number + 1))
  time_join("join, moving 200 MiB", List.filled(5, 200 * 2048))
}
