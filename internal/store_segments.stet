// Loads and edits the directory's segments, one at a time, in the buffer.

part of store

// Puts a segment in the buffer.
pub fn Store.load(edit self, id: SegmentId) {
  claim @only_read(old self)
  claim if (old @buffered) is not :unsaved(_) { @only_looked(old self) }
  claim if succeeds {
    id < @segments().size and (@buffered == :segment(id) or @buffered == :unsaved(id))
  }

  claim if succeeds and @trusts(@segments()[id]) { segment.stored_in(@buffer) == @segments()[id] }

  if @try_load(id) { return }
  fail if @has_other_root() { Problem.stale } else { :damaged }
}

// Like `load`, for a segment that may not be in use. It returns false if that's garbled.
pub fn Store.try_load(edit self, id: SegmentId) -> Bool {
  claim @only_read(old self)
  claim if (old @buffered) is not :unsaved(_) { @only_looked(old self) }
  claim if succeeds and not result { @buffered is :nothing }
  claim if succeeds and result {
    id < @segments().size and (@buffered == :segment(id) or @buffered == :unsaved(id))
  }

  claim if succeeds and result and @trusts(@segments()[id]) {
    segment.stored_in(@buffer) == @segments()[id]
  }

  if @buffered == :segment(id) or @buffered == :unsaved(id) { return true }

  @flush()
  @buffered = :nothing
  if id >= @draft.used_segments { return false }
  block = @draft.block_of(id)
  @medium.read(block, edit @buffer)
  prove @segments()[id] == segment_on_card(@medium.writes, @draft, id)

  // A segment that's newer than its root was written by some later change, which has been lost.
  generation = seal.generation_of(@buffer, id) else return false
  if block == @saved.block_of(id) and generation > @saved.version.generation { return false }

  @buffered = :segment(id)
  true
}

// Edits a segment, as part of a change.
pub inline fn Store.update(edit self, id: SegmentId, apply: fn(edit Block) fails Problem) {
  proved require @is_settled()
  claim @follows(old self)
  claim if succeeds {
    id < @segments().size
      and @segments() == (old self).segments().with_item_at(id, segment.stored_in(@buffer))
  }

  @load(id)
  @buffered = :unsaved(id)
  apply(edit @buffer)
}

// Overwrites a segment with a copy of another, as part of a change.
pub fn Store.duplicate(edit self, from: SegmentId, to: SegmentId) {
  proved require to < @draft.used_segments
  proved require @is_settled()
  claim @follows(old self)
  claim if succeeds {
    from < @segments().size
      and @segments() == (old self).segments().with_item_at(to, segment.stored_in(@buffer))
  }

  claim if succeeds and @trusts((old self).segments()[from]) {
    segment.stored_in(@buffer) == (old self).segments()[from]
  }

  @load(from)
  @flush()
  @buffered = :unsaved(to)
}

// Overwrites a segment with one that has no runs, as part of a change.
fn Store.clear(edit self, id: SegmentId) {
  proved require id < @draft.used_segments
  proved require @is_settled()
  claim @follows(old self)
  claim if succeeds {
    @buffered == :unsaved(id)
      and segment.stored_in(@buffer) == Segment { runs: [], next: 0 }
      and @segments() == (old self).segments().with_item_at(id, Segment { runs: [], next: 0 })
  }

  if @buffered != :unsaved(id) { @flush() }
  @buffer.fill(0)
  @buffered = :unsaved(id)
}

// Begins the directory again with one empty segment, as part of a change.
pub fn Store.reset(edit self, layout: Layout) {
  proved require @is_settled()
  claim if succeeds {
    @segments() == [Segment { runs: [], next: 0 }] and @layout() == layout
  }

  @buffered = :nothing
  @draft = Root { ..@draft, layout, used_segments: 1, spare: none }
  @clear(segment.first_segment)
}

// Whether the change in progress has yet to write a segment's other copy.
fn Store.is_unedited(self, id: SegmentId) -> Bool { @draft.block_of(id) == @saved.block_of(id) }

fn Store.flush(edit self) {
  // The directory that's on the card is never written over.
  claim before Card.write(block, bytes) {
    block >= root_copies
      and bytes.size == block_size
      and every id: SegmentId { block != (old @saved).block_of(id) }
  }

  claim @only_read(old self)
  claim segment.stored_in(@buffer) == segment.stored_in(old @buffer)
    and @is_faithful() == (old self).is_faithful()
  claim if succeeds { @buffered is not :unsaved(_) }

  :unsaved(id) = @buffered else return
  spec before = self
  if @is_unedited(id) { @draft.switch_copy(id) }
  checksum = seal.apply(edit @buffer, id, @draft.version.generation)
  @draft.version.digest = (@draft.version.digest ^ checksum) *% 0x9e37_79b1
  prove @segments() == before.segments()
  @write_segment(id)
  @buffered = :segment(id)
}

fn Store.write_segment(edit self, id: SegmentId) {
  proved require @buffered == :unsaved(id) and @draft.block_of(id) != @saved.block_of(id)
  claim @only_read(old self)
  claim if succeeds { on_card(@medium.writes, @draft) == @segments() }

  @medium.write(@draft.block_of(id), @buffer)
}
