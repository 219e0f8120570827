// A segment is one block of the directory. Its store fills in the first 14 bytes, and then come:
//
//   14  u16  the next segment in its chain, or 0 at the end
//   16  u8   how many runs it has
//   28       up to 11 runs, in the order of their blocks

import ../card { block_size }
import ./problem { Problem }
import ./run { Run, entry_size }

pub const max_runs = 11

// Each segment costs two bits of working memory, and this is as many as there's room for.
pub const max_segments = 832

const entries_at = 28

pub type SegmentId = u16 where it < max_segments
pub type Block = [u8; block_size]

// The directory always begins here, so no segment links to this one.
pub const first_segment: SegmentId = 0

pub data SegmentSet { bits: [u8; max_segments / 8] = [0; max_segments / 8] }

pub fn SegmentSet.has(self, id: SegmentId) -> Bool { ((@bits[id / 8] >> (id % 8)) & 1) == 1 }

pub fn SegmentSet.add(edit self, id: SegmentId) {
  claim every other: SegmentId { @has(other) == (other == id or (old self).has(other)) }

  @bits[id / 8] |= u8(1) << (id % 8)
}

// Returns the first segment in `start..end` that isn't in the set.
pub fn SegmentSet.first_missing(self, start: u16, end: u16) -> SegmentId? {
  require end <= max_segments
  claim if result is some(id) { start <= id < end and not @has(id) }

  for id in start..end {
    if not @has(id) { return id }
  }

  none
}

// What a segment holds, for proofs. `next` is `first_segment` at the end of a chain.
pub spec data Segment { runs: List<Run>, next: Int }

// Stands for a segment that the proofs haven't seen written.
pub spec fn unknown() -> Segment { Segment { runs: [], next: -1 } }

pub spec fn Segment.is_known(self) -> Bool { @next >= 0 }

pub spec fn Segment.is_spare(self) -> Bool { @is_known() and @runs.is_empty() }

spec fn run_at(block: Block, index: Int) -> Run {
  if 0 <= index < max_runs {
    run.stored_in(block[entries_at + index * entry_size..entries_at + (index + 1) * entry_size])
  } else {
    Run.gap(0, 1)
  }
}

pub spec fn stored_in(block: Block) -> Segment {
  opaque

  claim result.runs.size == block[16] and result.next == block.load_le16(14)

  Segment {
    runs: range_list(0, block[16]).map(index => run_at(block, index)),
    next: block.load_le16(14),
  }
}

// The runs that some entries hold.
pub spec fn runs_in(bytes: [u8]) -> [Run] {
  opaque

  claim result.size == bytes.size / entry_size

  range_list(0, bytes.size / entry_size)
    .map(index => run.stored_in(bytes[index * entry_size..(index + 1) * entry_size]))
}

pub fn encode_link(link: SegmentId?) -> u16 { link else first_segment }

pub fn decode_link(number: u16) -> SegmentId? fails Problem {
  if number == first_segment { return none }
  id = SegmentId.of(number) else fail :damaged
  id
}

pub fn next(block: Block) -> SegmentId? fails Problem { decode_link(block.load_le16(14)) }

pub fn set_next(edit block: Block, link: SegmentId?) {
  claim stored_in(block) == Segment { ..stored_in(old block), next: encode_link(link) }

  block.store_le16(14, encode_link(link))
}

pub fn count(block: Block) -> Int fails Problem {
  claim if succeeds { 0 <= result <= max_runs }

  if block[16] > max_runs { fail :damaged }
  block[16]
}

fn offset_of(index: Int) -> Size {
  require 0 <= index <= max_runs

  entries_at + index * entry_size
}

pub fn get(block: Block, index: Int) -> Run fails Problem {
  claim if succeeds { stored_in(block).runs.get(index) == result }

  if not 0 <= index < count(block) { fail :damaged }
  run.decode(block[offset_of(index)..offset_of(index + 1)]) else fail :damaged
}

// Returns the stored form of the segment's first few runs.
pub fn entries(block: Block, wanted: Int) -> [u8] {
  require 0 <= wanted <= max_runs
  claim if wanted <= block[16] { runs_in(result) == stored_in(block).runs[..wanted] }

  block[entries_at..offset_of(wanted)]
}

pub spec fn is_spliced(was: Segment, from: Int, to: Int, added: [Run], now: Segment) -> Bool {
  0 <= from <= to <= was.runs.size
    and now == Segment { ..was, runs: was.runs[..from] + added + was.runs[to..] }
}

// Replaces the runs in `from..to` with others, which are given in their stored form. The indexes
// come from what was read off the card, so if they're out of range, the card is at fault.
pub fn splice(edit block: Block, from: Int, to: Int, added: [u8]) fails Problem {
  require added.size % entry_size == 0
  claim if succeeds {
    is_spliced(stored_in(old block), from, to, runs_in(added), stored_in(block))
  }

  before = count(block)
  if not 0 <= from <= to <= before { fail :damaged }
  kept_at = from + added.size / entry_size
  after = kept_at + before - to
  if after > max_runs { fail :damaged }

  block.copy_items(offset_of(to), offset_of(kept_at), (before - to) * entry_size)
  block[offset_of(from)..offset_of(kept_at)].copy_from(added)
  block[16] = u8(after)
}

// Replaces the runs in `from..to` with one run.
pub fn put(edit block: Block, from: Int, to: Int, added: Run) fails Problem {
  require added.is_storable()
  claim if succeeds {
    is_spliced(stored_in(old block), from, to, [added], stored_in(block))
  }

  var entry = [u8(0); entry_size]
  run.encode(added, edit entry)
  splice(edit block, from, to, entry)
}
