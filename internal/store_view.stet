// The words that claims use for what a store holds. They're all worked out from its medium's record
// of the writes, and none of this is built.

part of store

// What each segment holds in the change that's in progress.
pub spec fn Store.segments(self) -> [Segment] {
  drafted(@medium.writes, @draft, @buffered, @buffer)
}

// The same, as the last change left them.
pub spec fn Store.saved_segments(self) -> [Segment] { on_card(@medium.writes, @saved) }

spec fn on_card(writes: [Write], root: Root) -> [Segment] {
  opaque

  claim result.size == root.used_segments

  range_list(0, root.used_segments).map(id => segment_on_card(writes, root, id))
}

spec fn segment_on_card(writes: [Write], root: Root, id: Int) -> Segment {
  if not 0 <= id < segment.max_segments { return segment.unknown() }
  bytes = medium.latest(writes, root.block_of(u16(id))) else return segment.unknown()
  segment.stored_in(bytes)
}

spec fn drafted(writes: [Write], root: Root, buffered: Buffered, buffer: Block) -> [Segment] {
  opaque

  claim result.size == root.used_segments

  if buffered is :unsaved(id) and id < root.used_segments {
    on_card(writes, root).with_item_at(id, segment.stored_in(buffer))
  } else {
    on_card(writes, root)
  }
}

pub spec fn Store.is_faithful(self) -> Bool { @medium.is_faithful }

// Whether the card may be written, and can't have a change that failed.
pub spec fn Store.is_settled(self) -> Bool { @unsettled is none and not @is_read_only() }

// Whether every write so far would survive a power cut.
pub spec fn Store.is_synced(self) -> Bool { @medium.unsynced is :nowhere }

// Whether a segment is known to hold what it was last given.
pub spec fn Store.trusts(self, known: Segment) -> Bool { @is_faithful() and known.is_known() }

// Whether the outline is right about some segments, and the card can be trusted to give them.
pub spec fn Store.is_described(self, segments: [Segment]) -> Bool {
  @is_faithful() and @outline.describes(segments)
}

// What each block of the card was last given, if that's known and it's in the data area.
pub spec fn Store.data(self) -> [[u8]?] { data_from(@medium.writes, @draft.layout.data_start()) }

spec fn data_from(writes: [Write], start: Int) -> [[u8]?] {
  opaque

  claim result.size == 1 << 32

  range_list(0, 1 << 32)
    .map(block => if block >= start { medium.latest(writes, block) } else { none })
}

// The same for one byte, whose offset is from the start of the card.
pub spec fn Store.byte_at(self, offset: Int) -> u8? { byte_in(@data(), offset) }

spec fn byte_in(data: [[u8]?], offset: Int) -> u8? {
  if not 0 <= offset < data.size * block_size { return none }
  (try data[offset / block_size]).get(offset % block_size)
}

// Whether some bytes have been written at an offset.
pub spec fn Store.has_bytes(self, start: Int, bytes: [u8]) -> Bool {
  every offset in start..start + bytes.size { @byte_at(offset) == bytes[offset - start] }
}

// Whether they're the bytes at an offset, as far as those are known.
pub spec fn Store.agrees(self, start: Int, bytes: [u8]) -> Bool {
  every offset in start..start + bytes.size {
    @byte_at(offset) is none or @byte_at(offset) == bytes[offset - start]
  }
}

pub spec fn Store.has_zeros(self, start: Int, end: Int) -> Bool {
  every offset in start..end { @byte_at(offset) == 0 }
}

// Whether any block that an offset is part way through has only zeros from there on.
pub spec fn Store.is_padded(self, offset: Int) -> Bool {
  offset % block_size == 0 or @has_zeros(offset, offset - offset % block_size + block_size)
}

// Whether each byte in `start..end` that was known is still there.
pub spec fn Store.keeps_bytes(self, earlier: Store, start: Int, end: Int) -> Bool {
  every offset in start..end {
    earlier.byte_at(offset) is none or @byte_at(offset) == earlier.byte_at(offset)
  }
}

// Whether each byte that was known in some blocks is now in others too.
pub spec fn Store.has_copy(self, earlier: Store, from: Int, to: Int, blocks: Int) -> Bool {
  every offset in to * block_size..(to + blocks) * block_size {
    original = earlier.byte_at(offset + (from - to) * block_size)
    original is none or @byte_at(offset) == original
  }
}

// Whether some steps of a change have left the saved directory alone.
pub spec fn Store.keeps_saved(self, earlier: Store) -> Bool {
  (earlier.is_faithful() or not @is_faithful())
    and @saved == earlier.saved
    and @draft.layout == earlier.draft.layout
    and @draft.version.generation >= earlier.draft.version.generation
    and (@saved.layout != @draft.layout or @saved_segments() == earlier.saved_segments())
}

// Whether they've left the data area alone too.
pub spec fn Store.follows(self, earlier: Store) -> Bool {
  @keeps_saved(earlier) and @data() == earlier.data()
}

// Whether the data area is as it was, apart from the blocks `first..end`.
pub spec fn Store.only_wrote(self, earlier: Store, first: Int, end: Int) -> Bool {
  every block in 0..1 << 32 {
    first <= block < end or @data()[block] == earlier.data()[block]
  }
}

// Whether no block is waiting for a repair.
pub spec fn Store.is_repaired(self) -> Bool { @pending is :nothing }

// Whether any that is was waiting before.
pub spec fn Store.adds_no_repair(self, earlier: Store) -> Bool {
  @is_repaired() or @pending == earlier.pending
}

// Whether the change in progress will leave one once it's saved.
pub spec fn Store.has_drafted_repair(self) -> Bool { @pending is :drafted(_) }

// Whether the data area is as it was, apart from any block that was waiting for one.
pub spec fn Store.only_repaired(self, earlier: Store) -> Bool {
  if earlier.pending is :saved(repair) {
    @only_wrote(earlier, repair.block, repair.block + 1)
  } else {
    @data() == earlier.data()
  }
}

// The same, apart from the blocks `first..end` too.
pub spec fn Store.only_wrote_or_repaired(self, earlier: Store, first: Int, end: Int) -> Bool {
  every block in 0..1 << 32 {
    first <= block < end
      or earlier.needs_repair(block, block + 1)
      or @data()[block] == earlier.data()[block]
  }
}

// Whether some steps have done no more than to make the repair that was waiting, or to try to.
pub spec fn Store.has_tried_repair(self, earlier: Store) -> Bool {
  @keeps_saved(earlier)
    and @adds_no_repair(earlier)
    and (if earlier.is_idle() {
      @keeps_segments(earlier) and @only_repaired(earlier)
    } else {
      true
    })
}

// Whether no change is in progress.
pub spec fn Store.is_idle(self) -> Bool { @draft == @saved and @buffered is not :unsaved(_) }

// Whether some steps have edited no segment.
pub spec fn Store.keeps_segments(self, earlier: Store) -> Bool {
  @segments() == earlier.segments() and (@is_idle() or not earlier.is_idle())
}

// Whether some steps have changed nothing, apart from which block is in the buffer.
pub spec fn Store.only_read(self, earlier: Store) -> Bool {
  @follows(earlier)
    and @keeps_segments(earlier)
    and (@is_synced() or not earlier.is_synced() or not earlier.is_idle())
}

// Whether they've left nothing more to be written, synced or settled.
spec fn Store.only_looked(self, earlier: Store) -> Bool {
  @buffered is not :unsaved(_)
    and @medium.unsynced == earlier.medium.unsynced
    and @unsettled == earlier.unsettled
}

// Whether a segment that was handed out is either a new one, or one that has no runs.
spec fn Store.has_handed_out(self, earlier: Store, id: Int) -> Bool {
  before = earlier.segments()
  0 <= id < @segments().size
    and if id >= before.size {
      id == before.size and @segments() == before + [@segments()[id]]
    } else {
      @segments() == before and (before[id].runs.is_empty() or not @is_described(before))
    }
}

proof fn idle_has_saved_segments(store: Store) {
  about store.saved_segments()
  claim if store.is_idle() { store.segments() == store.saved_segments() }
}

proof fn unedited_is_saved(store: Store, id: SegmentId) {
  require store.buffered is not :unsaved(_), store.is_unedited(id)
  require id < store.saved.used_segments, id < store.draft.used_segments
  claim store.segments()[id] == store.saved_segments()[id]
}
