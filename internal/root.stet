// The root says how the card is laid out, and which of each segment's two copies is current.
//
//   blocks 0 and 1   the root, twice
//   from block 2     two blocks for each segment
//   the rest         the data area
//
// After its seal, a root has:
//
//   16       "onerun01"
//   24  u32  how many blocks the card has
//   28  u16  how many files it may hold
//   30  u16  how many segments have ever been used
//   32  u16  the first of a chain of some or all of the segments that are no longer used, or 0
//   36  u32  the digest
//   40       a bit for each segment, which is set if its second copy is current
//  144  u32  how many takes have been moved
//  148  u32  a data block that may need repair, or 0
//  152  u16  how many of its bytes are kept
//  154  u16  the segment whose other copy is its backup
//  156  u32  its checksum

import ../card { Blocks, block_size }
import ./seal
import ./segment { Block, SegmentId, max_runs, max_segments }

pub const root_copies = 2

// Every segment of the directory but the last has at least this many runs.
pub const min_runs = max_runs / 2

// The most files that `max_segments` can hold, in round figures.
pub const file_limit = 2000

const magic = "onerun01"
const root_tag: u16 = 0xffff
const bitmap_size = max_segments / 8

pub type FileCount = Int where 1 <= it <= file_limit

// Gaps never touch, so n files make at most 2n + 1 runs, and this many segments always hold them.
pub fn segments_for(max_files: FileCount) -> Int {
  // One more segment would take more runs than that, even if all of them were as thin as can be.
  claim result * min_runs + 1 > 2 * max_files + 1

  2 * max_files / min_runs + 1
}

fn directory_blocks(max_files: FileCount) -> Blocks { root_copies + 2 * segments_for(max_files) }

// The fields are no wider than on the card, since a Volume holds two of these.
pub type Layout { pub readonly card_blocks: u32, pub readonly max_files: u16 }
  where 1 <= max_files <= file_limit and directory_blocks(max_files) < card_blocks

Layout is Equal

// Returns none if the directory would leave no room for data.
pub fn Layout.of(card_blocks: Blocks, max_files: FileCount) -> Layout? {
  if directory_blocks(max_files) >= card_blocks { return none }
  Layout { card_blocks: u32(card_blocks), max_files: u16(max_files) }
}

pub fn Layout.smallest() -> Layout {
  Layout { card_blocks: u32(directory_blocks(1) + 1), max_files: 1 }
}

pub fn Layout.segments(self) -> Int { segments_for(@max_files) }

pub fn Layout.data_start(self) -> Blocks { directory_blocks(@max_files) }

// Names one state of a directory. The generation counts the changes to the card, and the digest is
// a hash of them all, which tells apart two cards that have had equally many. `moves` counts those
// that moved a take. It wraps around, since it's only compared with what a handle saw last.
pub data Version { generation: u64, digest: u32, moves: u32 = 0 }

pub data Root {
  layout: Layout,
  version: Version = Version { generation: 0, digest: 0 },
  used_segments: u16 = 0,
  spare: SegmentId? = none,
  second_copies: [u8; bitmap_size] = [0; bitmap_size],
}

// Returns the block that has the current copy of a segment.
pub fn Root.block_of(self, id: SegmentId) -> Blocks {
  claim root_copies + 2 * id <= result <= root_copies + 2 * id + 1

  root_copies + 2 * Int(id) + Int((@second_copies[id / 8] >> (id % 8)) & 1)
}

// Returns the block that has the copy of a segment that isn't current.
pub fn Root.other_block_of(self, id: SegmentId) -> Blocks {
  claim root_copies + 2 * id <= result <= root_copies + 2 * id + 1 and result != @block_of(id)

  if @block_of(id) % 2 == 0 { @block_of(id) + 1 } else { @block_of(id) - 1 }
}

pub fn Root.switch_copy(edit self, id: SegmentId) {
  claim every other: SegmentId {
    (@block_of(other) == (old self).block_of(other)) == (other != id)
  }

  @second_copies[id / 8] ^= u8(1) << (id % 8)
}

// A data block that's being written over, and so may be torn. It should have its first `kept` bytes
// and then zeros, and `checksum` is of those. The bytes are in the block itself, or else in its
// backup, which is the other copy of a segment.
pub data Repair { block: u32, kept: u16, backup: SegmentId, checksum: u32 } where kept <= block_size

// Whether a block can only be read as a root that has this one's layout and segments, and notes no
// repair.
pub spec fn leads_to(block: [u8]?, root: Root) -> Bool {
  opaque

  bytes = block else return false
  bytes.size == block_size
    and (if decode(bytes) is some(found) { found.has_segments_of(root) } else { true })
    and bytes.load_le32(148) == 0
}

pub spec fn Root.has_segments_of(self, other: Root) -> Bool {
  @layout == other.layout
    and @used_segments == other.used_segments
    and @second_copies == other.second_copies
}

pub fn encode(root: Root, repair: Repair?, edit block: Block) {
  claim if repair is none { leads_to(block[..], root) }

  block.fill(0)
  block[16..24].copy_from(magic)
  block.store_le32(24, root.layout.card_blocks)
  block.store_le16(28, root.layout.max_files)
  block.store_le16(30, root.used_segments)
  block.store_le16(32, segment.encode_link(root.spare))
  block.store_le32(36, root.version.digest)
  block[40..40 + bitmap_size].copy_from(root.second_copies)
  block.store_le32(144, root.version.moves)
  if repair is some(noted) {
    block.store_le32(148, noted.block)
    block.store_le16(152, noted.kept)
    block.store_le16(154, noted.backup)
    block.store_le32(156, noted.checksum)
  }

  _ = seal.apply(edit block, root_tag, root.version.generation)
}

// Whether a block was meant as a root, even if it's damaged.
pub fn has_magic(block: Block) -> Bool { block[16..24] == magic.bytes }

pub fn decode(block: Block) -> Root? {
  generation = try seal.generation_of(block, root_tag)
  if not has_magic(block) { return none }
  layout = try Layout.of(block.load_le32(24), try FileCount.of(block.load_le16(28)))
  var root = Root {
    layout,
    version: Version { generation, digest: block.load_le32(36), moves: block.load_le32(144) },
    used_segments: block.load_le16(30),
    spare: segment.decode_link(block.load_le16(32)) catch _ { return none },
  }

  root.second_copies.copy_from(block[40..40 + bitmap_size])
  if root.used_segments <= layout.segments() { root } else { none }
}

// Returns the repair that's noted in a root's block, unless it's one that no trim could have noted.
pub fn repair_in(block: Block, layout: Layout) -> Repair? {
  claim if block.load_le32(148) == 0 { result is none }
  claim if result is some(repair) { repair.backup < layout.segments() }

  number = block.load_le32(148)
  kept = block.load_le16(152)
  backup = try SegmentId.of(block.load_le16(154))
  if not layout.data_start() <= number < layout.card_blocks { return none }
  if kept > block_size or backup >= layout.segments() { return none }
  Repair { block: number, kept, backup, checksum: block.load_le32(156) }
}
