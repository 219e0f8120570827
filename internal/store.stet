// Reads and writes the card through a single block of memory, and makes a change to any number of
// segments happen all at once or not at all.
//
// A change never writes over the current copy of a segment. It writes the other copy, and then a
// root that points there. The root is written twice, one copy after the other, so that nothing
// else is lost if a power cut or wear garbles either copy.
//
// A mount or a format that fails may have begun a change of its own, behind the back of a store
// that's still in use. So those write the second copy of the root first, and a store that finds its
// own root there knows from that one read that its directory is as it left it.

part store_repair, store_view

import crc
import ../card { Blocks, Card, CardError, block_size }
import ./medium { Medium, Write }
import ./outline { Outline }
import ./problem { Problem }
import ./root { Layout, Repair, Root, Version, root_copies }
import ./seal
import ./segment { Block, Segment, SegmentId, SegmentSet }

// What the buffer has in it. An unsaved segment is written out before the buffer is reused.
type Buffered = nothing | segment(SegmentId) | unsaved(SegmentId) | data(u32)

type RootCopy = u8 where it < root_copies

// A failure is taken to be lasting once it has happened this many times in a row, and the rest of
// the card has worked after each.
pub const tries = 3

pub unique type Store {
  pub readonly buffer: Block = [0; block_size],
  buffered: Buffered = :nothing,

  // The root that's on the card, and the one that the change in progress will put there.
  pub readonly saved: Root,
  pub readonly draft: Root,

  // The copy of the root that was being written when the card failed. Until that's been settled,
  // the card may have the change that failed, and nothing else may be written.
  unsettled: RootCopy? = none,

  // Why the card couldn't be written when it was opened. If that's so, the store only ever reads.
  refusal: CardError? = none,
  pending: Pending = :nothing,
  pub readonly medium: Medium = Medium.new(),

  // For proofs, the runs that the draft's chain lists. `chain.is_sound` says whether it's right.
  pub outline: ProofOnly<Outline> = proof_only(Outline.of([])),

  // For proofs, whether both copies of the saved root are known to be on the card.
  pub readonly is_rooted: ProofOnly<Bool> = proof_only(false),
}
  // Whichever copy of the root a mount believes, it finds the saved segments.
  claim if @is_rooted and @medium.is_faithful {
    root.leads_to(@medium.at(0), @saved) and root.leads_to(@medium.at(1), @saved)
  }

  claim if @is_rooted { @pending is not :saved(_) }

  // The buffer is never taken for a block that it doesn't hold, even after a transfer has failed.
  claim if @medium.is_faithful {
    match @buffered {
      :segment(id) => @medium.agrees(@draft.block_of(id), @buffer)
      :data(block) => @medium.agrees(block, @buffer)
      :nothing | :unsaved(_) => true
    }
  }

  // A copy of the root is only unsynced while it's unsettled, and then nothing else is.
  claim @medium.may_write(@unsettled else root_copies)
  claim if @buffered is :unsaved(_) { @unsettled is none }

  // Every segment lies before the data area.
  claim @saved.used_segments <= @saved.layout.segments()
  claim @draft.used_segments <= @draft.layout.segments()
  claim if @buffered is :segment(id) | :unsaved(id) { id < @draft.used_segments }
  claim if @pending is :saved(repair) { repair.backup < @saved.layout.segments() }
  claim if @pending is :drafted(repair) { repair.backup == segment.first_segment }

// Returns the store of a card that has no root yet.
pub fn Store.blank(layout: Layout) -> Store {
  Store { saved: Root { layout }, draft: Root { layout } }
}

// Finds the card's root. It only writes to the card if one copy of that needs mending, and the
// store is read-only if it can't. Call `finish_repair` next, since a change could write over the
// backup that a repair needs.
pub fn Store.open() -> Store { Store.open_after(proof_only(Store.blank(Layout.smallest()))) }

// The same, for a proof that knows which store last had the card.
pub fn Store.open_after(earlier: ProofOnly<Store>) -> Store {
  claim if succeeds { result.is_idle() }
  claim if succeeds and not result.is_read_only() { result.is_settled() and result.is_synced() }
  claim if succeeds and result.is_faithful() and earlier.is_idle() and earlier.is_rooted {
    earlier.is_faithful()
      and result.is_idle()
      and (result.is_rooted or result.is_read_only())
      and result.is_repaired()
      and result.layout() == earlier.layout()
      and result.segments() == earlier.segments()
      and result.outline == earlier.outline
      and result.data() == earlier.data()
  }

  if Card.block_count() < root_copies { fail Problem.not_formatted }

  // A call that failed may have left a root in the card's cache, and a power cut could take that
  // back after it had been believed.
  var medium = Medium.after(proof_only(earlier.medium))
  medium.sync()

  // There's no room for a second buffer, so the store is made before its layout is known.
  var store = Store.blank(Layout.smallest())
  store.medium = medium
  store.medium.read(0, edit store.buffer)
  first = root.decode(store.buffer)
  first_repair = if first is some(found) {
    root.repair_in(store.buffer, found.layout)
  } else {
    none
  }

  store.medium.read(1, edit store.buffer)
  second = root.decode(store.buffer)
  second_repair = if second is some(found) {
    root.repair_in(store.buffer, found.layout)
  } else {
    none
  }

  // The copies only differ if a change was left half way, and then either one will do.
  found = first else second else {
    // The first copy's magic shows nothing, since a cut in the card's first format can leave it.
    is_used = root.has_magic(store.buffer) or store.has_had_files()
    fail if is_used { Problem.damaged } else { :not_formatted }
  }

  store.saved = found
  store.draft = found
  repair = if first is none { second_repair } else { first_repair }
  store.pending = Pending.saved_with(repair)
  store.outline = proof_only(earlier.outline)
  prove if store.is_faithful() and earlier.is_idle() and earlier.is_rooted {
    found.has_segments_of(earlier.saved)
      and root.leads_to(store.medium.at(0), found)
      and root.leads_to(store.medium.at(1), found)
  }

  prove if found.has_segments_of(earlier.saved) { store.segments() == earlier.saved_segments() }

  if first != second or first_repair != second_repair {
    store.mend_root(if first is none { 0 } else { 1 })
  }

  store.is_rooted = proof_only(earlier.is_rooted and repair is none and not store.is_read_only())
  store
}

// Writes the saved root over a copy that differs, or else leaves the store read-only.
fn Store.mend_root(edit self, block: RootCopy) {
  proved require @is_settled() and @is_synced() and @buffered is :nothing and not @is_rooted
  claim @follows(old self) and @keeps_segments(old self)
  claim if succeeds and not @is_read_only() { @is_settled() and @is_synced() }
  claim if succeeds and not @is_read_only() and @pending is not :saved(_) {
    root.leads_to(@medium.at(block), @saved)
  }

  claim @medium.at(1 - block) == (old @medium).at(1 - block)

  for attempt in 0..tries {
    invariant @follows(old self) and @keeps_segments(old self)
    invariant @is_read_only() == (attempt == tries)

    root.encode(@saved, @pending.of_saved(), edit @buffer)
    @write_root_copy(block) catch e {
      @note_failure(e, attempt)
      continue
    }

    return
  }
}

// For a store that has only just been opened, and whose card has failed an attempt at writing.
// After the last attempt, the store is read-only.
pub fn Store.note_failure(edit self, e: CardError, attempt: Int) {
  claim @follows(old self) and @buffered is :nothing and @only_looked(old self)
  claim if (old @buffered) is not :unsaved(_) { @only_read(old self) }
  claim @medium.writes == old @medium.writes
  claim if succeeds {
    @is_read_only() == ((old self).is_read_only() or attempt == tries - 1)
  }

  @check_card_reads()
  if attempt == tries - 1 { @refusal = e }
}

// Like `restore_root`, for such a store. There's nothing to check, since no other has had the card.
pub fn Store.take_back_failure(edit self) {
  proved require not @is_read_only()
  claim @follows(old self)
  claim if (old self).is_idle() { @keeps_segments(old self) }
  claim if succeeds { @is_settled() and @is_synced() }

  @medium.sync()
  if @unsettled is some(block) { @write_root(@saved, @pending.of_saved(), block) }
}

// Fails if the whole card has stopped working, which says nothing about any one block.
fn Store.check_card_reads(edit self) { @read_uncached(1) }

pub fn Store.is_read_only(self) -> Bool { @refusal is not none }

pub fn Store.check_writable(self) {
  if @refusal is some(e) { fail e }
}

// Whether either copy of the first segment is from after the card's first change, which was its
// format. The first file is always listed there.
fn Store.has_had_files(edit self) -> Bool {
  for block in root_copies..min(root_copies + 2, Card.block_count()) {
    if not @read_unless_worn(block) { continue }
    if seal.generation_of(@buffer, segment.first_segment) is some(generation) and generation > 1 {
      return true
    }
  }

  false
}

pub fn Store.layout(self) -> Layout { @draft.layout }

pub fn Store.version(self) -> Version { @saved.version }

// Runs `work` and saves what it did. If it fails, the store carries on as if it had never begun.
pub fn Store.change<T: Owned>(edit self, work: fn(edit Store) -> T fails Problem | CardError) -> T {
  @restore_root()
  @finish_repair()
  @apply(0, work)
}

// The same for a store that has only just been opened, or is blank.
pub fn Store.take_over<T: Owned>(
  edit self,
  work: fn(edit Store) -> T fails Problem | CardError,
) -> T {
  // A torn second copy would make a blank card look damaged, unless the first was there.
  @apply(if @saved.version.generation == 0 { 0 } else { 1 }, work)
}

fn Store.apply<T: Owned>(
  edit self,
  first: RootCopy,
  work: fn(edit Store) -> T fails Problem | CardError,
) -> T {
  @begin()
  spec saved_outline = @outline

  {
    outcome = work(edit self)

    // No `work` in the package makes the store read-only. But `stet add` proves this function for
    // any closure, and can't know that.
    @check_writable()
    @commit(first)
    outcome
  } catch e {
    @roll_back()
    @outline = proof_only(saved_outline)
    fail e
  }
}

fn Store.begin(edit self) {
  claim if succeeds {
    @is_settled() and @draft.version.generation > old @draft.version.generation
  }

  claim @follows(old self)
  claim if (old self).is_idle() {
    @segments() == (old self).segments() and (succeeds or @is_idle())
  }

  @settle()
  @draft.version.generation += 1
}

fn Store.roll_back(edit self) {
  claim @is_idle() and @is_faithful() == (old self).is_faithful()
  claim if old @saved.layout == old @draft.layout {
    @saved_segments() == (old self).saved_segments() and @data() == (old self).data()
  }

  @draft = @saved
  @buffered = :nothing
}

fn Store.commit(edit self, first: RootCopy) {
  proved require not @is_read_only()
  claim @segments() == (old self).segments() and @draft.layout == old @draft.layout
  claim @data() == (old self).data() and @is_faithful() == (old self).is_faithful()
  claim if succeeds { @is_idle() and @is_settled() and @is_synced() }
  claim if succeeds { @pending == Pending.saved_with((old @pending).of_draft()) }
  claim if succeeds and @is_repaired() { @is_rooted }
  claim if succeeds { @saved.version.generation >= old @draft.version.generation }
  claim if fails { @follows(old self) and @pending == old @pending }

  @flush()
  @medium.sync()
  repair = @pending.of_draft()
  @write_root(@draft, repair, first)
  @saved = @draft
  @pending = Pending.saved_with(repair)
  @is_rooted = proof_only(repair is none)
}

// Takes a failed change off the card, if it may have got there. It fails if the store is read-only.
pub fn Store.settle(edit self) {
  claim if succeeds { @is_settled() }
  claim @follows(old self)
  claim if (old self).is_idle() { @keeps_segments(old self) }
  claim if succeeds and old @is_rooted { @is_rooted }

  @check_writable()
  if @unsettled is not none { @restore_root() }
}

// Makes sure that a mount would find the saved directory, even if the first copy of the root were
// torn. If a failed mount or format has put that out of reach, this fails with `:stale`.
fn Store.restore_root(edit self) {
  claim if fails Problem.stale { Card.write never called }
  claim if succeeds { @is_settled() }
  claim @follows(old self)
  claim if (old self).is_idle() { @keeps_segments(old self) }
  claim if succeeds and old @is_rooted { @is_rooted }

  // What a failed write has left can't be relied on until it's synced. A failed mount may have
  // taken a repair off the root, and it has to be there while the block is written.
  has_failed = @unsettled is not none or @pending is not :nothing
  if has_failed { @medium.sync() }
  second = @check_root()
  if second == @saved and not has_failed { return }

  // The copy that was just found good is written last.
  if not has_failed { @medium.sync() }
  @write_root(@saved, @pending.of_saved(), if second is none { 1 } else { 0 })
  @is_rooted = proof_only(@pending is not :saved(_))
}

// The part of that which only reads. It returns the second copy of the root.
pub fn Store.check_root(edit self) -> Root? {
  claim Card.write never called
  claim @follows(old self) and @only_looked(old self)
  claim if (old @buffered) is not :unsaved(_) { @only_read(old self) }
  claim if succeeds { not @is_read_only() }

  second = @read_root(1)
  @check_writable()
  if not @can_replace(second else @read_root(0)) { fail Problem.stale }

  // A mount that believed a failed change may have reused the backup that would undo it.
  if @pending is :saved(repair) and not @can_make(repair) { fail Problem.stale }
  second
}

// Whether the saved root can be put back in place of the one that's on the card.
fn Store.can_replace(edit self, found: Root?) -> Bool {
  proved require @buffered is :nothing
  claim Card.write never called
  claim @only_read(old self) and @only_looked(old self)

  saved = @saved.version.generation
  later = found else {
    // Both copies have worn out, so a format would have begun again from generation 1.
    written = @written_in(segment.first_segment) else return false
    return written > 1 or saved == 1
  }

  if later == @saved { return true }
  if @unsettled is none or later.version.generation.checked_sub(saved) != 1 { return false }

  // This can be the change that failed. A mount may have believed it since, and reused the blocks
  // that it moved out of. The roots wouldn't show that, so each of those blocks has to be read.
  var has_garbage = false
  for id in 0..@saved.used_segments {
    if later.block_of(id) == @saved.block_of(id) { continue }
    match @written_in(id) {
      some(written) => if written > saved { return false }
      none => has_garbage = true
    }
  }

  // Garbage is harmless if it's in a spare, and then the chain can still be followed.
  if has_garbage {
    _ = @find_unlinked(0) catch Problem(_) { return false }
  }

  true
}

fn Store.read_root(edit self, block: RootCopy) -> Root? {
  claim @follows(old self) and @only_looked(old self) and @buffered is :nothing
  claim if (old @buffered) is not :unsaved(_) { @only_read(old self) }

  @read_uncached(block)
  root.decode(@buffer)
}

// Returns the generation that wrote the saved copy of a segment, or none if that has worn out.
fn Store.written_in(edit self, id: SegmentId) -> u64? {
  if not @read_unless_worn(@saved.block_of(id)) { return none }
  seal.generation_of(@buffer, id)
}

fn Store.read_uncached(edit self, block: Blocks) {
  claim @follows(old self) and @buffered is :nothing
  claim if (old @buffered) is not :unsaved(_) { @only_read(old self) }

  @buffered = :nothing
  @medium.read(block, edit @buffer)
}

// The same for a block that can be done without. It returns false if that has worn out.
fn Store.read_unless_worn(edit self, block: Blocks) -> Bool {
  claim Card.write never called
  claim @follows(old self) and @only_looked(old self) and @buffered is :nothing
  claim if (old @buffered) is not :unsaved(_) { @only_read(old self) }

  @buffered = :nothing
  for _ in 0..tries {
    invariant @follows(old self) and @only_looked(old self) and @buffered is :nothing

    @read_uncached(block) catch _ {
      @check_card_reads()
      continue
    }

    return true
  }

  false
}

fn Store.write_root(edit self, written: Root, repair: Repair?, first: RootCopy) {
  proved require @medium.may_write(first) and not @is_read_only()
  claim if succeeds { @is_settled() and @is_synced() }
  claim @follows(old self)
  claim if (old @buffered) is not :unsaved(_) { @keeps_segments(old self) }

  claim not @is_rooted
  claim if succeeds and repair is none {
    root.leads_to(@medium.at(0), written) and root.leads_to(@medium.at(1), written)
  }

  @is_rooted = proof_only(false)
  @buffered = :nothing
  root.encode(written, repair, edit @buffer)
  @write_root_copy(first)
  @write_root_copy(1 - first)
}

fn Store.write_root_copy(edit self, block: RootCopy) {
  proved require @buffered is :nothing and not @is_rooted and @medium.may_write(block)
  proved require not @is_read_only()
  claim if succeeds {
    @is_settled() and @is_synced() and @medium.at(block) == @buffer[..]
  }

  claim @medium.at(1 - block) == (old @medium).at(1 - block) and @medium.may_write(block)
  claim @follows(old self) and @keeps_segments(old self)

  @unsettled = block
  @medium.write(block, @buffer)
  @medium.sync()
  @unsettled = none
}

// Puts a segment in the buffer.
pub fn Store.load(edit self, id: SegmentId) {
  claim @only_read(old self)
  claim if (old @buffered) is not :unsaved(_) { @only_looked(old self) }
  claim if succeeds {
    id < @segments().size and (@buffered == :segment(id) or @buffered == :unsaved(id))
  }

  claim if succeeds and @trusts(@segments()[id]) { segment.stored_in(@buffer) == @segments()[id] }

  if @try_load(id) { return }
  fail if @has_other_root() { Problem.stale } else { :damaged }
}

// Whether a mount or a format has moved on from the saved directory, and may have reused its
// blocks.
fn Store.has_other_root(edit self) -> Bool {
  (@read_root(1) else @read_root(0)) is some(found) and found != @saved
}

// Like `load`, for a segment that may not be in use. It returns false if that has worn out.
pub fn Store.try_load(edit self, id: SegmentId) -> Bool {
  claim @only_read(old self)
  claim if (old @buffered) is not :unsaved(_) { @only_looked(old self) }
  claim if succeeds and not result { @buffered is :nothing }
  claim if succeeds and result {
    id < @segments().size and (@buffered == :segment(id) or @buffered == :unsaved(id))
  }

  claim if succeeds and result and @trusts(@segments()[id]) {
    segment.stored_in(@buffer) == @segments()[id]
  }

  if @buffered == :segment(id) or @buffered == :unsaved(id) { return true }

  @flush()
  @buffered = :nothing
  if id >= @draft.used_segments { return false }
  block = @draft.block_of(id)
  @medium.read(block, edit @buffer)
  prove @segments()[id] == segment_on_card(@medium.writes, @draft, id)

  // A segment that's newer than its root was written by some later change, which has been lost.
  generation = seal.generation_of(@buffer, id) else return false
  if block == @saved.block_of(id) and generation > @saved.version.generation { return false }

  @buffered = :segment(id)
  true
}

// Edits a segment, as part of a change.
pub inline fn Store.update(edit self, id: SegmentId, apply: fn(edit Block) fails Problem) {
  proved require @is_settled()
  claim @follows(old self)
  claim if succeeds {
    id < @segments().size
      and @segments() == (old self).segments().with_item_at(id, segment.stored_in(@buffer))
  }

  @load(id)
  @buffered = :unsaved(id)
  apply(edit @buffer)
}

// Overwrites a segment with a copy of another, as part of a change.
pub fn Store.duplicate(edit self, from: SegmentId, to: SegmentId) {
  proved require to < @draft.used_segments
  proved require @is_settled()
  claim @follows(old self)
  claim if succeeds {
    from < @segments().size
      and @segments() == (old self).segments().with_item_at(to, segment.stored_in(@buffer))
  }

  claim if succeeds and @trusts((old self).segments()[from]) {
    segment.stored_in(@buffer) == (old self).segments()[from]
  }

  @load(from)
  @flush()
  @buffered = :unsaved(to)
}

// Overwrites a segment with one that has no runs, as part of a change.
fn Store.clear(edit self, id: SegmentId) {
  proved require id < @draft.used_segments
  proved require @is_settled()
  claim @follows(old self)
  claim if succeeds {
    @buffered == :unsaved(id)
      and segment.stored_in(@buffer) == Segment { runs: [], next: 0 }
      and @segments() == (old self).segments().with_item_at(id, Segment { runs: [], next: 0 })
  }

  if @buffered != :unsaved(id) { @flush() }
  @buffer.fill(0)
  @buffered = :unsaved(id)
}

// Begins the directory again with one empty segment, as part of a change.
pub fn Store.reset(edit self, layout: Layout) {
  proved require @is_settled()
  claim if succeeds {
    @segments() == [Segment { runs: [], next: 0 }] and @layout() == layout
  }

  @buffered = :nothing
  @draft = Root { ..@draft, layout, used_segments: 1, spare: none }
  @clear(segment.first_segment)
}

// Tells open files that the change in progress moves a take.
pub fn Store.count_move(edit self) {
  claim @follows(old self) and @segments() == (old self).segments()

  @draft.version.moves = @draft.version.moves +% 1
}

// Copies a segment's runs from `first` on to one that isn't in the directory, and returns that. A
// spare that fails is passed over at once, since that loses nothing.
pub fn Store.copy_to_spare(edit self, from: SegmentId, first: Int) -> SegmentId {
  proved require @is_settled()
  spec before = (old self).segments()
  spec is_ready = (old self).outline.describes(before) and outline.lists_runs(before, from)

  claim @follows(old self)
  claim if succeeds and @is_faithful() and is_ready {
    outline.has_claimed(before, result, @segments())
      and segment.is_spliced(before[from], 0, first, [], @segments()[result])
  }

  is_format = @draft.layout != @saved.layout or @draft.used_segments < @saved.used_segments
  var id = @claim_segment(), untried: u16 = 0
  loop {
    decreases segment.max_segments - untried
    invariant @follows(old self) and @is_settled()
    invariant if @is_faithful() and is_ready {
      outline.has_claimed(before, id, @segments())
        and (id >= before.size or @segments()[id].is_spare())
    }

    // It can't go back to a saved copy that may list runs, as one may if this change has released
    // it, or is a format.
    @flush()
    can_pass_over = @is_unedited(id) and not is_format
    proof if can_pass_over and id < @saved.used_segments { unedited_is_saved(self, id) }

    @copy_runs(from, first, id)
    @write_and_reload(id) catch e {
      if not can_pass_over { fail e }
      @pass_over(id)
      proof if @is_faithful() and is_ready {
        outline.after_passing_over(@outline, before, id, @segments())
      }

      id = @claim_from(untried) else fail e
      untried = id + 1
      continue
    }

    return id
  }
}

// Whether the change in progress has yet to write a segment's other copy.
fn Store.is_unedited(self, id: SegmentId) -> Bool { @draft.block_of(id) == @saved.block_of(id) }

fn Store.copy_runs(edit self, from: SegmentId, first: Int, to: SegmentId) {
  proved require to < @draft.used_segments and @is_settled()
  spec before = (old self).segments()

  claim @follows(old self)
  claim if succeeds {
    @buffered == :unsaved(to)
      and from < before.size
      and @segments() == before.with_item_at(to, @segments()[to])
  }

  claim if succeeds and @trusts(before[from]) {
    segment.is_spliced(before[from], 0, first, [], @segments()[to])
  }

  @duplicate(from, to)
  @update(to, (edit block) => segment.splice(edit block, 0, first, []))
}

fn Store.write_and_reload(edit self, id: SegmentId) {
  claim @only_read(old self)
  claim @buffered is not :unsaved(_) or @buffered == old @buffered

  @flush()
  @buffered = :nothing
  @load(id)
}

// Leaves a claimed segment out of the directory after all, with its saved copy as the current one.
fn Store.pass_over(edit self, id: SegmentId) {
  proved require id < @draft.used_segments and @is_settled()
  proved require @buffered is not :unsaved(_) or @buffered == :unsaved(id)
  claim @follows(old self)
  claim if succeeds {
    @segments() == (old self).segments()
      .with_item_at(id, @saved_segments().get(id) else Segment { runs: [], next: 0 })
  }

  @buffered = :nothing
  if not @is_unedited(id) { @draft.switch_copy(id) }

  // A new one may still list runs from before a format, which an old handle would believe.
  if id >= @saved.used_segments {
    @buffer.fill(0)
    @medium.write(@draft.block_of(id), @buffer)
  }
}

// Returns a segment that isn't in the directory. It has to be overwritten before it's loaded.
pub fn Store.claim_segment(edit self) -> SegmentId {
  spec before = (old self).segments()

  claim @follows(old self)
  claim if succeeds { result < @segments().size }

  // It's either a new one, or one that has no runs.
  claim if succeeds and result >= before.size {
    result == before.size and @segments() == before + [@segments()[result]]
  }

  claim if succeeds and result < before.size {
    @segments() == before and (before[result].runs.is_empty() or not @is_described(before))
  }

  if (@take_spare() else @take_new()) is some(id) { return id }

  // A sound directory can't run out, since it was sized for the most files that it may hold. So
  // what's left are the spares that were let go.
  @find_unlinked(0) else fail Problem.damaged
}

// The same for the first such segment from `first` on. That may be anywhere in the chain of spares,
// so the chain is let go.
fn Store.claim_from(edit self, first: u16) -> SegmentId? {
  proved require first <= @draft.used_segments
  spec before = (old self).segments()

  claim @follows(old self)
  claim if succeeds and result is some(id) {
    first <= id < @segments().size
      and if id >= before.size {
        id == before.size and @segments() == before + [@segments()[id]]
      } else {
        @segments() == before and (before[id].runs.is_empty() or not @is_described(before))
      }
  }

  @draft.spare = none
  @find_unlinked(first) else @take_new()
}

fn Store.take_new(edit self) -> SegmentId? {
  id = @draft.used_segments
  if id >= @layout().segments() { return none }
  @draft.used_segments += 1
  id
}

// Takes the first segment off the chain of spares. If that has worn out, the chain is let go.
fn Store.take_spare(edit self) -> SegmentId? {
  claim @follows(old self) and @segments() == (old self).segments()
  claim if succeeds and result is some(id) {
    id < @segments().size and (@segments()[id].runs.is_empty() or not @trusts(@segments()[id]))
  }

  id = try @draft.spare
  @flush()
  @draft.spare = none

  // No take should depend on a spare, so even one that can't be read is passed over.
  {
    if not @try_load(id) or segment.count(@buffer) != 0 { return none }
    @draft.spare = segment.next(@buffer)
  } catch _ {
    return none
  }

  id
}

// Follows the directory's whole chain, and returns a segment from `first` on that it doesn't pass
// through.
fn Store.find_unlinked(edit self, first: u16) -> SegmentId? {
  spec parts = (old self).segments()
  spec is_flushed = (old @buffered) is not :unsaved(_)

  claim if is_flushed { Card.write never called }
  claim if is_flushed { @only_looked(old self) }
  claim @only_read(old self)
  claim if succeeds and result is some(id) {
    first <= id < parts.size and (parts[id].runs.is_empty() or not @is_described(parts))
  }

  var linked = SegmentSet {}, id = segment.first_segment
  for _ in 0..@draft.used_segments {
    invariant @only_read(old self)
    invariant if is_flushed { @only_looked(old self) and Card.write never called }
    invariant if @is_described(parts) {
      id < parts.size and parts[id].runs.size > 0 and every other in 0..parts.size {
        parts[other].runs.is_empty()
          or @outline.starts[other] >= @outline.starts[id]
          or linked.has(u16(other))
      }
    }

    @load(id)
    linked.add(id)
    id = segment.next(@buffer) else return linked.first_missing(first, @draft.used_segments)
  }

  fail Problem.damaged
}

pub fn Store.release_segment(edit self, id: SegmentId) {
  proved require id < @draft.used_segments
  proved require @is_settled()
  claim @follows(old self)
  claim if succeeds {
    @segments() == (old self).segments()
      .with_item_at(id, Segment { runs: [], next: segment.encode_link(old @draft.spare) })
  }

  @clear(id)
  segment.set_next(edit @buffer, @draft.spare)
  @draft.spare = id
}

fn Store.flush(edit self) {
  // The directory that's on the card is never written over.
  claim before Card.write(block, bytes) {
    block >= root_copies
      and bytes.size == block_size
      and every id: SegmentId { block != (old @saved).block_of(id) }
  }

  claim @only_read(old self)
  claim segment.stored_in(@buffer) == segment.stored_in(old @buffer)
    and @is_faithful() == (old self).is_faithful()
  claim if succeeds { @buffered is not :unsaved(_) }

  :unsaved(id) = @buffered else return
  spec before = self
  if @is_unedited(id) { @draft.switch_copy(id) }
  checksum = seal.apply(edit @buffer, id, @draft.version.generation)
  @draft.version.digest = (@draft.version.digest ^ checksum) *% 0x9e37_79b1
  prove @segments() == before.segments()
  @write_segment(id)
  @buffered = :segment(id)
}

fn Store.write_segment(edit self, id: SegmentId) {
  proved require @buffered == :unsaved(id) and @draft.block_of(id) != @saved.block_of(id)
  claim @only_read(old self)
  claim if succeeds { on_card(@medium.writes, @draft) == @segments() }

  @medium.write(@draft.block_of(id), @buffer)
}

// Puts a block of the data area in the buffer.
pub fn Store.load_data(edit self, block: Blocks) {
  claim @only_read(old self)
  claim if succeeds { @buffered == :data(u32(block)) }
  claim if succeeds and @is_faithful() { @agrees(block * block_size, @buffer) }

  if @buffered == :data(u32(block)) { return }
  @flush()
  @buffered = :nothing
  @medium.read(block, edit @buffer)
  @buffered = :data(u32(block))
}

// Writes part of a data block. The bytes before `at` are kept, and those after the part are zeros.
pub fn Store.write_part(edit self, block: Blocks, at: Size, part: [u8]) {
  require at + part.size <= block_size
  proved require @is_settled()

  claim @keeps_saved(old self) and @keeps_segments(old self)
  claim @only_wrote(old self, block, block + 1)

  spec start = block * block_size
  claim if succeeds {
    @has_bytes(start + at, part) and @has_zeros(start + at + part.size, start + block_size)
  }

  claim if succeeds and @is_faithful() { @keeps_bytes(old self, start, start + at) }

  // Any other write is of a segment, to make room in the buffer.
  claim if succeeds {
    last Card.write(first, sent) returned _ and first == block and sent.size == block_size
  }

  @check_is_data(block)
  if at > 0 { @load_data(block) } else { @flush() }
  @buffered = :nothing
  @buffer[at..at + part.size].copy_from(part)
  @buffer[at + part.size..].fill(0)
  @write_data(block)
  @buffered = :data(u32(block))
}

fn Store.write_data(edit self, block: Blocks) {
  proved require @buffered is :nothing and block >= @layout().data_start()
  proved require @is_settled()
  claim @keeps_saved(old self) and @keeps_segments(old self)
  claim @only_wrote(old self, block, block + 1)
  claim if succeeds {
    @medium.at(block) == @buffer[..] and @has_bytes(block * block_size, @buffer)
  }

  @medium.write(block, @buffer)
}

// Copies one data block to another, through the buffer.
pub fn Store.copy_block(edit self, from: Blocks, to: Blocks) {
  proved require @is_settled()
  claim @keeps_saved(old self) and @keeps_segments(old self)
  claim @only_wrote(old self, to, to + 1)
  claim if succeeds and @is_faithful() { @has_copy(old self, from, to, 1) }

  @check_is_data(to)
  @load_data(from)
  @buffered = :nothing
  @write_data(to)
}

// Writes whole data blocks straight from the caller's memory.
pub fn Store.write_blocks(edit self, first: Blocks, bytes: [u8]) {
  proved require @is_settled()
  claim before Card.write(to, sent) { to == first and sent == bytes }
  claim @keeps_saved(old self) and @keeps_segments(old self)
  claim @only_wrote(old self, first, first + bytes.size / block_size)
  claim if succeeds
      and bytes.size % block_size == 0
      and first * block_size + bytes.size <= 1 << 41 {
    @has_bytes(first * block_size, bytes)
  }

  @check_is_data(first)
  if @buffered is :data(block) and 0 <= (block - first) * block_size < bytes.size {
    @buffered = :nothing
  }

  @medium.write(first, bytes)
}

// Reads whole data blocks straight into the caller's memory.
pub fn Store.read_blocks(edit self, first: Blocks, edit into: [u8]) {
  claim @only_read(old self)
  claim if succeeds and @is_faithful() and into.size % block_size == 0 {
    @agrees(first * block_size, into)
  }

  @medium.read(first, edit into)
}

// A run that reached into the directory could only come from a damaged card, or from another one.
fn Store.check_is_data(self, block: Blocks) {
  if block < @layout().data_start() { fail Problem.damaged }
}
