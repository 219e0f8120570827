// Every block of the directory begins with a seal, which shows if it's torn, rotten or misplaced:
//
//    0  u32  the CRC-32C of the rest of the block
//    4  u64  the generation that wrote it
//   12  u16  which segment it is, or 0xffff for the root

import crc
import ./segment { Block }

// No card lasts for this many changes. Refusing more keeps a forged count from overflowing.
const max_generation: u64 = 1 << 62

// Seals a block, and returns its checksum.
pub fn apply(edit block: Block, tag: u16, generation: u64) -> u32 {
  claim block[14..] == (old block)[14..]
  claim segment.stored_in(block) == segment.stored_in(old block)

  block.store_le64(4, generation)
  block.store_le16(12, tag)
  checksum = crc.crc32c(0, block[4..])
  block.store_le32(0, checksum)
  checksum
}

// Returns the generation that wrote a block, or none if its seal is broken or has another tag.
pub fn generation_of(block: Block, tag: u16) -> u64? {
  generation = block.load_le64(4)
  if block.load_le16(12) != tag or generation > max_generation { return none }
  if block.load_le32(0) == crc.crc32c(0, block[4..]) { generation } else { none }
}
