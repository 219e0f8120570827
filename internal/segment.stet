// A segment is one block of the directory. Its store fills in the first 14 bytes, and then come:
//
//   14  u16  the next segment in its chain, or 0 at the end
//   16  u8   how many runs it has
//   28       up to 11 runs, in the order of their blocks

import ../card { block_size }
import ./problem { Problem }
import ./run { Run, entry_size }

pub const max_runs = 11

// Each segment costs two bits of working memory, and this is as many as there's room for.
pub const max_segments = 832

const entries_at = 28

pub type SegmentId = u16 where it < max_segments
pub type Block = [u8; block_size]

// The directory always begins here, so no segment links to this one.
pub const first_segment: SegmentId = 0

pub fn encode_link(link: SegmentId?) -> u16 { link else first_segment }

pub fn decode_link(number: u16) -> SegmentId? fails Problem {
  if number == first_segment { return none }
  id = SegmentId.of(number) else fail :damaged
  id
}

pub fn next(block: Block) -> SegmentId? fails Problem { decode_link(block.load_le16(14)) }

pub fn set_next(edit block: Block, link: SegmentId?) { block.store_le16(14, encode_link(link)) }

pub fn count(block: Block) -> Int fails Problem {
  claim if succeeds { 0 <= result <= max_runs }

  if block[16] > max_runs { fail :damaged }
  block[16]
}

fn offset_of(index: Int) -> Size {
  require 0 <= index <= max_runs

  entries_at + index * entry_size
}

pub fn get(block: Block, index: Int) -> Run fails Problem {
  if not 0 <= index < count(block) { fail :damaged }
  run.decode(block[offset_of(index)..offset_of(index + 1)]) else fail :damaged
}

// Returns the stored form of the segment's first few runs.
pub fn entries(block: Block, wanted: Int) -> [u8] {
  require 0 <= wanted <= max_runs

  block[entries_at..offset_of(wanted)]
}

// Replaces the runs in `from..to` with others, which are given in their stored form. The indexes
// come from what was read off the card, so if they're out of range, the card is at fault.
pub fn splice(edit block: Block, from: Int, to: Int, added: [u8]) fails Problem {
  require added.size % entry_size == 0

  before = count(block)
  if not 0 <= from <= to <= before { fail :damaged }
  kept_at = from + added.size / entry_size
  after = kept_at + before - to
  if after > max_runs { fail :damaged }

  block.copy_items(offset_of(to), offset_of(kept_at), (before - to) * entry_size)
  block[offset_of(from)..offset_of(kept_at)].copy_from(added)
  block[16] = u8(after)
}

// Replaces the runs in `from..to` with one run.
pub fn put(edit block: Block, from: Int, to: Int, added: Run) fails Problem {
  require added.is_trimmed()

  var entry = [u8(0); entry_size]
  run.encode(added, edit entry)
  splice(edit block, from, to, entry)
}
