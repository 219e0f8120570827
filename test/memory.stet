// Checks that a mounted volume fits in two blocks, even as the runtime rounds its size up.

import bytes
import onerun { Volume }
import ../card { Card, block_size }
import ../memory_card { MemoryCard }

fn main() -> u8 {
  volume = with Card = MemoryCard.new(2000) { Volume.format(2000) }
  size = bytes.memory_size(volume) else panic("a volume can't be measured")
  Console.print("a volume takes at most {size} bytes")
  if size <= 2 * block_size { 0 } else { 1 }
}
