// Hands out the segments that aren't in the directory, and takes them back.
//
// There are three places to find one: the chain of spares that starts at the root, the segments
// that have never been used, and a walk of the directory, which shows any other that it doesn't
// link.

part of store

// Copies a segment's runs from `first` on to one that isn't in the directory, and returns that. A
// spare that fails is passed over at once, since that loses nothing.
pub fn Store.copy_to_spare(edit self, from: SegmentId, first: Int) -> SegmentId {
  proved require @is_settled()
  spec before = (old self).segments()
  spec is_ready = (old self).outline.describes(before) and outline.lists_runs(before, from)

  claim @follows(old self)
  claim if succeeds and @is_faithful() and is_ready {
    outline.has_claimed(before, result, @segments())
      and segment.is_spliced(before[from], 0, first, [], @segments()[result])
  }

  is_format = @draft.layout != @saved.layout or @draft.used_segments < @saved.used_segments
  var id = @claim_cheapest_spare(), untried: u16 = 0
  loop {
    decreases segment.max_segments - untried
    invariant @follows(old self) and @is_settled()
    invariant if @is_faithful() and is_ready {
      outline.has_claimed(before, id, @segments())
        and (id >= before.size or @segments()[id].is_spare())
    }

    // It can't go back to a saved copy that may list runs, as one may if this change has released
    // it, or is a format.
    @flush()
    can_pass_over = @is_unedited(id) and not is_format
    proof if can_pass_over and id < @saved.used_segments { unedited_is_saved(self, id) }

    @copy_runs(from, first, id)
    @write_and_reload(id) catch e {
      if not can_pass_over { fail e }
      @pass_over(id)
      proof if @is_faithful() and is_ready {
        outline.after_passing_over(@outline, before, id, @segments())
      }

      id = @claim_lowest_spare(untried) else fail e
      untried = id + 1
      continue
    }

    return id
  }
}

fn Store.copy_runs(edit self, from: SegmentId, first: Int, to: SegmentId) {
  proved require to < @draft.used_segments and @is_settled()
  spec before = (old self).segments()

  claim @follows(old self)
  claim if succeeds {
    @buffered == :unsaved(to)
      and from < before.size
      and @segments() == before.with_item_at(to, @segments()[to])
  }

  claim if succeeds and @trusts(before[from]) {
    segment.is_spliced(before[from], 0, first, [], @segments()[to])
  }

  @duplicate(from, to)
  @update(to, (edit block) => segment.splice(edit block, 0, first, []))
}

fn Store.write_and_reload(edit self, id: SegmentId) {
  claim @only_read(old self)
  claim @buffered is not :unsaved(_) or @buffered == old @buffered

  @flush()
  @buffered = :nothing
  @load(id)
}

// Leaves a claimed segment out of the directory after all, with its saved copy as the current one.
fn Store.pass_over(edit self, id: SegmentId) {
  proved require id < @draft.used_segments and @is_settled()
  proved require @buffered is not :unsaved(_) or @buffered == :unsaved(id)
  claim @follows(old self)
  claim if succeeds {
    @segments() == (old self).segments()
      .with_item_at(id, @saved_segments().get(id) else Segment { runs: [], next: 0 })
  }

  @buffered = :nothing
  if not @is_unedited(id) { @draft.switch_copy(id) }

  // A new one may still list runs from before a format, which an old handle would believe.
  if id >= @saved.used_segments {
    @buffer.fill(0)
    @medium.write(@draft.block_of(id), @buffer)
  }
}

// Returns a spare, which has to be overwritten before it's loaded. The walk comes last, since it
// reads the whole directory.
pub fn Store.claim_cheapest_spare(edit self) -> SegmentId {
  claim @follows(old self)
  claim if succeeds { @has_handed_out(old self, result) }

  if (@take_chained() else @take_never_used()) is some(id) { return id }

  // A sound directory can't run out, since it was sized for the most files that it may hold. So
  // what's left are the spares that were let go.
  @find_unlinked(0) else fail Problem.damaged
}

// Returns the lowest spare from `first` on, once one has failed. There's no memory for a list of
// those that were tried, so they go in order of their ids, and the never-used ones come last. The
// spare may be anywhere in the chain, so the chain is let go.
fn Store.claim_lowest_spare(edit self, first: u16) -> SegmentId? {
  proved require first <= @draft.used_segments
  claim @follows(old self)
  claim if succeeds and result is some(id) { first <= id and @has_handed_out(old self, id) }

  @draft.spare = none
  @find_unlinked(first) else @take_never_used()
}

fn Store.take_never_used(edit self) -> SegmentId? {
  id = @draft.used_segments
  if id >= @layout().segments() { return none }
  @draft.used_segments += 1
  id
}

// Takes the first segment off the chain of spares. If that's garbled or fails a read, the chain is
// let go.
fn Store.take_chained(edit self) -> SegmentId? {
  claim @follows(old self) and @segments() == (old self).segments()
  claim if succeeds and result is some(id) {
    id < @segments().size and (@segments()[id].runs.is_empty() or not @trusts(@segments()[id]))
  }

  id = try @draft.spare
  @flush()
  @draft.spare = none

  // No take should depend on a spare, so even one that can't be read is passed over.
  {
    if not @try_load(id) or segment.count(@buffer) != 0 { return none }
    @draft.spare = segment.next(@buffer)
  } catch _ {
    return none
  }

  id
}

// Follows the directory's whole chain, and returns a segment from `first` on that it doesn't pass
// through.
fn Store.find_unlinked(edit self, first: u16) -> SegmentId? {
  spec parts = (old self).segments()
  spec is_flushed = (old @buffered) is not :unsaved(_)

  claim if is_flushed { Card.write never called }
  claim if is_flushed { @only_looked(old self) }
  claim @only_read(old self)
  claim if succeeds and result is some(id) {
    first <= id < parts.size and (parts[id].runs.is_empty() or not @is_described(parts))
  }

  var linked = SegmentSet {}, id = segment.first_segment
  for _ in 0..@draft.used_segments {
    invariant @only_read(old self)
    invariant if is_flushed { @only_looked(old self) and Card.write never called }
    invariant if @is_described(parts) {
      id < parts.size and parts[id].runs.size > 0 and every other in 0..parts.size {
        parts[other].runs.is_empty()
          or @outline.starts[other] >= @outline.starts[id]
          or linked.has(u16(other))
      }
    }

    @load(id)
    linked.add(id)
    id = segment.next(@buffer) else return linked.first_missing(first, @draft.used_segments)
  }

  fail Problem.damaged
}

pub fn Store.release_segment(edit self, id: SegmentId) {
  proved require id < @draft.used_segments
  proved require @is_settled()
  claim @follows(old self)
  claim if succeeds {
    @segments() == (old self).segments()
      .with_item_at(id, Segment { runs: [], next: segment.encode_link(old @draft.spare) })
  }

  @clear(id)
  segment.set_next(edit @buffer, @draft.spare)
  @draft.spare = id
}
