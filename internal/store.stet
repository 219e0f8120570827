// Reads and writes the card through a single block of memory, and makes a change to any number of
// segments happen all at once or not at all.
//
// A change never writes over the current copy of a segment. It writes the other copy, and then a
// root that points there. The root is written twice, one copy after the other, so that losing
// either copy to a power cut or to wear loses nothing else.

import ../card { Blocks, Card, CardError, block_size }
import ./medium { Medium }
import ./problem { Problem }
import ./root { Layout, Root, Version, root_copies }
import ./seal
import ./segment { Block, SegmentId }

// What the buffer has in it. An unsaved segment is written out before the buffer is reused.
type Buffered = nothing | segment(SegmentId) | unsaved(SegmentId) | data(Blocks)

type RootCopy = Int where 0 <= it < root_copies

pub unique type Store {
  pub readonly buffer: Block = [0; block_size],
  buffered: Buffered = :nothing,

  // The root that's on the card, and the one that the change in progress will put there.
  pub readonly saved: Root,
  pub readonly draft: Root,

  // The copy of the root that was being written when the card failed. Until that's been settled,
  // the card may have the change that failed, and nothing else may be written.
  unsettled: RootCopy? = none,
  pub readonly medium: Medium = Medium.new(),
}
  // The buffer is never taken for a block that it doesn't hold, even after a transfer has failed.
  claim if @medium.is_faithful {
    match @buffered {
      :segment(id) => @medium.agrees(@draft.block_of(id), @buffer)
      :data(block) => @medium.agrees(block, @buffer)
      :nothing | :unsaved(_) => true
    }
  }

  // Every segment lies before the data area.
  claim @saved.used_segments <= @saved.layout.segments()
  claim @draft.used_segments <= @draft.layout.segments()
  claim if @buffered is :segment(id) | :unsaved(id) { id < @draft.used_segments }

// Returns the store of a card that has no root yet.
pub fn Store.blank(layout: Layout) -> Store {
  Store { saved: Root { layout }, draft: Root { layout } }
}

// Finds the newest root. It only writes to the card if one copy of that needs mending.
pub fn Store.open() -> Store {
  if Card.block_count() < root_copies { fail Problem.not_formatted }

  // There's no room for a second buffer, so the store is made before its layout is known.
  var store = Store.blank(Layout.smallest())
  store.medium.read(0, edit store.buffer)
  first = root.decode(store.buffer)
  first_has_magic = root.has_magic(store.buffer)
  store.medium.read(1, edit store.buffer)
  second = root.decode(store.buffer)

  // A change reaches the first copy first, so if that's whole, it's at least as new as the second.
  newest = first else second else {
    has_magic = first_has_magic or root.has_magic(store.buffer)
    fail if has_magic { Problem.damaged } else { :not_formatted }
  }

  if first != second {
    Card.sync()  // The good copy may still be in the card's cache.
    root.encode(newest, edit store.buffer)
    store.medium.write(if first is none { 0 } else { 1 }, store.buffer)
    Card.sync()
  }

  store.saved = newest
  store.draft = newest
  store
}

pub fn Store.layout(self) -> Layout { @draft.layout }

pub fn Store.version(self) -> Version { @saved.version }

// Runs `work` and saves what it did. If it fails, the store carries on as if it had never begun.
pub fn Store.change<T: Owned>(edit self, work: fn(edit Store) -> T fails Problem | CardError) -> T {
  @settle()
  @draft.version.generation += 1

  {
    outcome = work(edit self)
    @commit()
    outcome
  } catch e {
    @draft = @saved
    @buffered = :nothing
    fail e
  }
}

fn Store.commit(edit self) {
  @flush()
  Card.sync()
  @write_root(@draft, 0)
  @saved = @draft
}

// Takes a failed change off the card, if it may have got there. The copy that may be torn is
// written first, since the other is the only good one.
pub fn Store.settle(edit self) {
  if @unsettled is some(torn) { @write_root(@saved, torn) }
}

fn Store.write_root(edit self, written: Root, first: RootCopy) {
  @buffered = :nothing
  root.encode(written, edit @buffer)
  for block in [first, 1 - first] {
    @unsettled = block
    @medium.write(block, @buffer)
    Card.sync()
  }

  @unsettled = none
}

// Puts a segment in the buffer.
pub fn Store.load(edit self, id: SegmentId) {
  if @buffered == :segment(id) or @buffered == :unsaved(id) { return }
  if id >= @draft.used_segments { fail Problem.damaged }

  @flush()
  @buffered = :nothing
  block = @draft.block_of(id)
  @medium.read(block, edit @buffer)

  // A segment that's newer than its root was written by some later change, which has been lost.
  generation = seal.generation_of(@buffer, id) else fail Problem.damaged
  if block == @saved.block_of(id) and generation > @saved.version.generation {
    fail Problem.damaged
  }

  @buffered = :segment(id)
}

// Edits a segment, as part of a change.
pub inline fn Store.update(edit self, id: SegmentId, apply: fn(edit Block) fails Problem) {
  @load(id)
  @buffered = :unsaved(id)
  apply(edit @buffer)
}

// Overwrites a segment with a copy of another, as part of a change.
pub fn Store.duplicate(edit self, from: SegmentId, to: SegmentId) {
  proved require to < @draft.used_segments

  @load(from)
  @flush()
  @buffered = :unsaved(to)
}

// Overwrites a segment with one that has no runs, as part of a change.
fn Store.clear(edit self, id: SegmentId) {
  proved require id < @draft.used_segments

  if @buffered != :unsaved(id) { @flush() }
  @buffer.fill(0)
  @buffered = :unsaved(id)
}

// Begins the directory again with one empty segment, as part of a change.
pub fn Store.reset(edit self, layout: Layout) {
  @buffered = :nothing
  @draft = Root { ..@draft, layout, used_segments: 1, spare: none }
  @clear(segment.first_segment)
}

// Returns a segment that isn't in the directory. It has to be overwritten before it's loaded.
pub fn Store.claim_segment(edit self) -> SegmentId {
  if @draft.spare is some(id) {
    @load(id)
    if segment.count(@buffer) != 0 { fail Problem.damaged }
    @draft.spare = segment.next(@buffer)
    return id
  }

  // A sound directory can't run out, since it was sized for the most files that it may hold.
  id = @draft.used_segments
  if id >= @layout().segments() { fail Problem.damaged }
  @draft.used_segments += 1
  id
}

pub fn Store.release_segment(edit self, id: SegmentId) {
  proved require id < @draft.used_segments

  @clear(id)
  segment.set_next(edit @buffer, @draft.spare)
  @draft.spare = id
}

fn Store.flush(edit self) {
  // The directory that's on the card is never written over.
  claim before Card.write(block, bytes) {
    block >= root_copies
      and bytes.size == block_size
      and every id: SegmentId { block != (old @saved).block_of(id) }
  }

  :unsaved(id) = @buffered else return
  if @draft.block_of(id) == @saved.block_of(id) { @draft.switch_copy(id) }
  checksum = seal.apply(edit @buffer, id, @draft.version.generation)
  @draft.version.digest = (@draft.version.digest ^ checksum) *% 0x9e37_79b1
  @medium.write(@draft.block_of(id), @buffer)
  @buffered = :segment(id)
}

// Puts a block of the data area in the buffer.
pub fn Store.load_data(edit self, block: Blocks) {
  if @buffered == :data(block) { return }
  @flush()
  @buffered = :nothing
  @medium.read(block, edit @buffer)
  @buffered = :data(block)
}

// Writes part of a data block. The bytes before `at` are kept, and those after the part are zeros.
pub fn Store.write_part(edit self, block: Blocks, at: Size, part: [u8]) {
  require at + part.size <= block_size

  // Any other write is of a segment, to make room in the buffer.
  claim if succeeds {
    last Card.write(first, sent) returned _ and first == block and sent.size == block_size
  }

  @check_is_data(block)
  if at > 0 { @load_data(block) } else { @flush() }
  @buffered = :nothing
  @buffer[at..at + part.size].copy_from(part)
  @buffer[at + part.size..].fill(0)
  @medium.write(block, @buffer)
  @buffered = :data(block)
}

// Writes whole data blocks straight from the caller's memory.
pub fn Store.write_blocks(edit self, first: Blocks, bytes: [u8]) {
  claim before Card.write(to, sent) { to == first and sent == bytes }

  @check_is_data(first)
  if @buffered is :data(block) and 0 <= (block - first) * block_size < bytes.size {
    @buffered = :nothing
  }

  @medium.write(first, bytes)
}

// A run that reached into the directory could only come from a damaged card, or from another one.
fn Store.check_is_data(self, block: Blocks) {
  if block < @layout().data_start() { fail Problem.damaged }
}
