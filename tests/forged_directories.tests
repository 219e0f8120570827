// A block of the directory has the right checksum, but isn't what a volume wrote.

import random
import ../card { Card }
import ../internal/seal
import ../onerun { Problem, Volume }
import ./helpers { runs_of }
import ./session { busy_session }
import ./test_card { TestCard }

with Card = TestCard.new(240)

test "a forged directory is refused, or else its runs go on covering the data area" (seed: u32) {
  set_time_limit(120s)
  var rng = random.new(seed)
  _ = busy_session(edit rng)
  sound = copy Card.blocks
  for _ in 0..100 {
    // Changes a byte of the root or of a segment, and gives the block a checksum to match.
    Card.blocks = sound
    number = rng.below(14)
    var block = Card.blocks.get(number) else continue
    block[if rng.chance(0.5) { rng.between(14, 48) } else { rng.between(14, 511) }] =
      u8(rng.below(8))
    _ = seal.apply(edit block, block.load_le16(12), block.load_le64(4))
    Card.blocks[number] = block

    var volume = Volume.mount() catch Problem(_) { continue }
    for _ in 0..10 {
      name = "take{rng.below(42)}"
      {
        if rng.chance(0.5) { volume.remove(name) } else { volume.save(name, "x") }
      } catch Problem(_) {}
    }

    runs = runs_of(edit volume)
    expect runs.last()?.end == 240
    for index in 1..runs.size { expect runs[index].start == runs[index - 1].end }
  }
}
