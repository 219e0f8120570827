// Reads and writes the root, and puts the saved one back after a failure.
//
// The root is written twice, and one copy is synced before the other is touched. A write can be
// torn, so the copy that's written last has to be known to be good, or both could be lost.

part of store

table RootCopy | block: Blocks {
  first        | 0
  second       | 1
}

fn RootCopy.other(self) -> RootCopy {
  if self is :first { :second } else { :first }
}

// A change has only read the second copy, so that's the one that it knows to be good.
const change_starts_at = RootCopy.first

// A mount or a format that fails may have begun a change of its own, behind the back of a store
// that's still in use. They start at the second copy, so that a store which finds its own root
// there knows from that one read that its directory is as it left it. They've found both copies
// good.
const mount_starts_at = RootCopy.second

fn Store.read_root(edit self, which: RootCopy) -> Root? {
  claim @follows(old self) and @only_looked(old self) and @buffered is :nothing
  claim if (old @buffered) is not :unsaved(_) { @only_read(old self) }

  @read_uncached(which.block)
  root.decode(@buffer)
}

fn Store.write_root(edit self, written: Root, repair: Repair?, start: RootCopy) {
  proved require @medium.may_write(start.block) and not @is_read_only()
  claim if succeeds { @is_settled() and @is_synced() }
  claim @follows(old self)
  claim if (old @buffered) is not :unsaved(_) { @keeps_segments(old self) }

  claim not @is_rooted
  claim if succeeds and repair is none {
    root.leads_to(@medium.at(0), written) and root.leads_to(@medium.at(1), written)
  }

  @is_rooted = proof_only(false)
  @buffered = :nothing
  root.encode(written, repair, edit @buffer)
  @write_root_copy(start)
  @write_root_copy(start.other())
}

fn Store.write_root_copy(edit self, which: RootCopy) {
  proved require @buffered is :nothing and not @is_rooted and @medium.may_write(which.block)
  proved require not @is_read_only()
  claim if succeeds {
    @is_settled() and @is_synced() and @medium.at(which.block) == @buffer[..]
  }

  claim @medium.at(which.other().block) == (old @medium).at(which.other().block)
    and @medium.may_write(which.block)
  claim @follows(old self) and @keeps_segments(old self)

  @unsettled = which
  @medium.write(which.block, @buffer)
  @medium.sync()
  @unsettled = none
}

// Comes before any write. It fails if the store is read-only, and takes a failed change off the
// card if that may have got there. Otherwise it makes no transfer.
pub fn Store.prepare_to_write(edit self) {
  claim if succeeds { @is_settled() }
  claim @follows(old self)
  claim if (old self).is_idle() { @keeps_segments(old self) }
  claim if succeeds and old @is_rooted { @is_rooted }

  @check_writable()
  if @unsettled is not none { @check_and_restore_root() }
}

// Comes before any change. It fails as `check_can_change` does, and otherwise makes sure that a
// mount would find the saved directory, even if the first copy of the root were torn.
fn Store.check_and_restore_root(edit self) {
  claim if fails Problem.stale { Card.write never called }
  claim if succeeds { @is_settled() }
  claim @follows(old self)
  claim if (old self).is_idle() { @keeps_segments(old self) }
  claim if succeeds and old @is_rooted { @is_rooted }

  // What a failed write has left can't be relied on until it's synced. A failed mount may have
  // taken a repair off the root, and it has to be there while the block is written.
  has_failed = @unsettled is not none or @pending is not :nothing
  if has_failed { @medium.sync() }
  second = @check_can_change()
  if second == @saved and not has_failed { return }

  // The copy that was just found good is written last.
  if not has_failed { @medium.sync() }
  @write_root(@saved, @pending.of_saved(), if second is none { :second } else { :first })
  @is_rooted = proof_only(@pending is not :saved(_))
}

// Takes a mount's failed try off the card. There's nothing to check, since the store has only just
// been opened, and no other has had the card since.
pub fn Store.restore_root_unchecked(edit self) {
  proved require not @is_read_only()
  claim @follows(old self)
  claim if (old self).is_idle() { @keeps_segments(old self) }
  claim if succeeds { @is_settled() and @is_synced() }

  @medium.sync()

  // The copy that failed may be torn, so the other is written last.
  if @unsettled is some(failed) { @write_root(@saved, @pending.of_saved(), failed) }
}

// Fails with the card's error if the store is read-only, or with `:stale` if a failed mount or
// format has put the saved directory out of reach. It only reads, and returns the second copy of
// the root.
pub fn Store.check_can_change(edit self) -> ignorable Root? {
  claim Card.write never called
  claim @follows(old self) and @only_looked(old self)
  claim if (old @buffered) is not :unsaved(_) { @only_read(old self) }
  claim if succeeds { not @is_read_only() }

  second = @read_root(:second)
  @check_writable()
  if not @can_replace(second else @read_root(:first)) { fail Problem.stale }

  // A mount that believed a failed change may have reused the backup that would undo it.
  if @pending is :saved(repair) and not @can_make(repair) { fail Problem.stale }
  second
}

// Whether the saved root can be put back in place of the one that's on the card.
fn Store.can_replace(edit self, found: Root?) -> Bool {
  proved require @buffered is :nothing
  claim Card.write never called
  claim @only_read(old self) and @only_looked(old self)

  saved = @saved.version.generation
  later = found else {
    // Both copies are garbled, so a format would have begun again from generation 1.
    written = @written_in(segment.first_segment) else return false
    return written > 1 or saved == 1
  }

  if later == @saved { return true }
  if @unsettled is none or later.version.generation.checked_sub(saved) != 1 { return false }

  // This can be the change that failed. A mount may have believed it since, and reused the blocks
  // that it moved out of. The roots wouldn't show that, so each of those blocks has to be read.
  var has_garbage = false
  for id in 0..@saved.used_segments {
    if later.block_of(id) == @saved.block_of(id) { continue }
    match @written_in(id) {
      some(written) => if written > saved { return false }
      none => has_garbage = true
    }
  }

  // Garbage is harmless if it's in a spare, and then the chain can still be followed.
  if has_garbage {
    _ = @find_unlinked(0) catch Problem(_) { return false }
  }

  true
}

// Returns the generation that wrote the saved copy of a segment, or none if that's garbled or worn.
fn Store.written_in(edit self, id: SegmentId) -> u64? {
  if not @read_unless_worn(@saved.block_of(id)) { return none }
  seal.generation_of(@buffer, id)
}

// Whether a mount or a format has moved on from the saved directory, and may have reused its
// blocks.
fn Store.has_other_root(edit self) -> Bool {
  (@read_root(:second) else @read_root(:first)) is some(found) and found != @saved
}
