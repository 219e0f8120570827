// A run is a stretch of consecutive blocks. The directory stores each in 44 bytes:
//
//    0  u32  its first block
//    4  u32  how many blocks it has
//    8  u64  its stamp
//   16  u8   0 for a gap, 1 for an unfinished file and 2 for a finished one
//   17  u8   the size of its name
//   18  u16  how many bytes of a finished file's last block are unused
//   20       its name, padded with zeros
//
// Here and in the rest of the format, numbers are little-endian.

import ../card { Blocks, block_size }

pub const entry_size = 44
pub const max_name_size = 24

// A file's name, which is 1 to 24 bytes of UTF-8 and is compared byte for byte.
pub type Name { padded: [u8; max_name_size], size: u8 } where 1 <= size <= max_name_size
  claim is_utf8(@padded[..@size])
  claim every at in @size..max_name_size { @padded[at] == 0 }

Name is Equal

pub fn Name.of(text: [u8]) -> Name? {
  if not 1 <= text.size <= max_name_size or text.utf8() is none { return none }
  var padded = [u8(0); max_name_size]
  padded[..text.size].copy_from(text)
  Name { padded, size: u8(text.size) }
}

pub fn Name.bytes(self) -> [u8] { @padded[..@size] }

pub Name is Shown {
  fn text(self) -> Text { @bytes().utf8_lossy() }
}

// A finished file has its size in bytes.
pub type Content = gap | unfinished(Name) | finished(Name, Size)

// The stamp tells a file from every other that the card has had, since it was last blank or
// damaged. A gap's is 0.
pub data Run { start: Blocks, end: Blocks, content: Content, stamp: u64 } where start < end

pub fn Run.gap(start: Blocks, end: Blocks) -> Run {
  require start < end

  Run { start, end, content: :gap, stamp: 0 }
}

pub fn Run.blocks(self) -> Blocks { @end - @start }

pub fn Run.is_gap(self) -> Bool { @content is :gap }

// Whether two runs only differ in where they are, as a take's do before and after a move.
pub fn Run.is_same_file(self, other: Run) -> Bool {
  @stamp == other.stamp and @content == other.content and @blocks() == other.blocks()
}

// Even an empty file takes a block, so that no two runs start at the same place.
pub fn blocks_for(size: Size) -> Int {
  claim result >= 1 and result * block_size >= size
  claim result == 1 or (result - 1) * block_size < size

  max(size.ceil_div(block_size), 1)
}

// Whether the run can be stored, which a finished file can only if it has no block to spare.
pub fn Run.is_storable(self) -> Bool {
  if @content is :finished(_, size) { blocks_for(size) == @blocks() } else { true }
}

// The run that an entry holds. Nothing relies on what this gives for one that can't be decoded.
pub spec fn stored_in(entry: [u8]) -> Run {
  opaque

  if entry.size == entry_size and decode(entry) is some(run) { run } else { Run.gap(0, 1) }
}

pub fn encode(run: Run, edit entry: [u8]) {
  require entry.size == entry_size, run.is_storable()
  claim decode(entry) == run

  entry.fill(0)
  entry.store_le32(0, u32(run.start))
  entry.store_le32(4, u32(run.blocks()))
  entry.store_le64(8, run.stamp)
  match run.content {
    :gap => {}
    :unfinished(name) => encode_file(1, name, 0, edit entry)
    :finished(name, size) => encode_file(2, name, u16(run.blocks() * block_size - size), edit entry)
  }
}

fn encode_file(kind: u8, name: Name, unused: u16, edit entry: [u8]) {
  require entry.size == entry_size

  entry[16] = kind
  entry[17] = name.size
  entry.store_le16(18, unused)
  entry[20..].copy_from(name.padded)
}

pub fn decode(entry: [u8]) -> Run? {
  require entry.size == entry_size
  claim if result is some(run) { run.is_storable() }

  start = Int(entry.load_le32(0))
  blocks = Int(entry.load_le32(4))
  end = try Blocks.of(start + blocks)
  if blocks == 0 { return none }

  content: Content = match entry[16] {
    0 => :gap
    1 => :unfinished(try decode_name(entry))
    2 => :finished(try decode_name(entry), try Size.of(blocks * block_size - entry.load_le16(18)))
    else => return none
  }

  run = Run { start, end, content, stamp: entry.load_le64(8) }
  if run.is_storable() { run } else { none }
}

fn decode_name(entry: [u8]) -> Name? {
  require entry.size == entry_size

  Name.of(try entry.slice(20, 20 + Int(entry[17])))
}
