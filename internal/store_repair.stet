// Writes zeros over the end of a block that a finished take is using.
//
// That write can be torn like any other, and the take's last bytes would go with it. So the block
// is first backed up, to a copy of a segment that isn't in use, and the root notes a repair.
// Whoever finds that note, be it this store or a mount, makes the repair before any other change.
// If a worn or garbled block makes that impossible, it's given up, rather than lock the whole card.

part of store

// A repair belongs to the saved root, or to the one that the change in progress will save. If that
// change fails, a mount may still make its repair, so the block can't be trusted until it's undone.
type Pending = nothing | saved(Repair) | drafted(Repair)

fn Pending.saved_with(repair: Repair?) -> Pending {
  if repair is some(noted) { :saved(noted) } else { :nothing }
}

fn Pending.of_saved(self) -> Repair? {
  if self is :saved(repair) { repair } else { none }
}

fn Pending.of_draft(self) -> Repair? {
  if self is :drafted(repair) { repair } else { none }
}

// Whether one of the blocks `first..end` may be torn, or isn't yet as its take should have it.
pub fn Store.needs_repair(self, first: Int, end: Int) -> Bool {
  @pending is :saved(repair) | :drafted(repair) and first <= repair.block < end
}

// Keeps a data block's first bytes and makes the rest zeros, as the last step of a change. The
// change isn't complete until `finish_padding`.
pub fn Store.pad_block(edit self, block: Blocks, kept: Size) {
  require kept < block_size
  proved require @is_settled() and @is_repaired()

  spec is_ready = old @saved.layout == old @draft.layout
  claim @keeps_saved(old self)
  claim if is_ready {
    @segments() == (old self).segments() and @only_wrote(old self, block, block + 1)
  }

  claim if succeeds { @is_settled() }
  claim @is_repaired() or @needs_repair(block, block + 1)

  spec start = block * block_size
  claim if @layout().segments() > 1 { @pending is not :drafted(_) }
  claim if succeeds and is_ready and @layout().segments() > 1 and @is_faithful() {
    @keeps_bytes(old self, start, start + kept) and @has_zeros(start + kept, start + block_size)
  }

  @check_is_data(block)
  @load_data(block)
  @buffered = :nothing

  // The change is using both copies of a lone segment, so the padding has to wait until it's saved.
  if @layout().segments() == 1 {
    @buffer[kept..].fill(0)
    @pending = :drafted(@describe(block, kept, segment.first_segment))
    return
  }

  // Otherwise the repair puts the whole block back, and saving the change calls it off.
  repair = @describe(block, block_size, @back_up_anywhere())
  @is_rooted = proof_only(false)
  @pending = :saved(repair)
  @write_root(@saved, repair, change_starts_at)
  @write_part(block, kept, [])
}

// Returns the repair that would leave a block with what's in the buffer.
fn Store.describe(self, block: Blocks, kept: Size, backup: SegmentId) -> Repair {
  require kept <= block_size

  Repair { block: u32(block), kept: u16(kept), backup, checksum: crc.crc32c(0, @buffer) }
}

// Backs the buffer up, and returns the segment whose other copy has it. That's the first which the
// change in progress hasn't taken, and which the card doesn't fail to write.
fn Store.back_up_anywhere(edit self) -> SegmentId {
  proved require @is_settled() and @buffered is :nothing
  claim @keeps_saved(old self) and @keeps_segments(old self)
  claim if @saved.layout == @draft.layout { @data() == (old self).data() }
  claim if succeeds { result < @saved.layout.segments() and @is_synced() }

  var failure: CardError? = none
  for id in 0..u16(@saved.layout.segments()) {
    if not @is_unedited(id) { continue }
    @back_up(id) catch e {
      failure = e

      // There's no use going on if the whole card has stopped working.
      @medium.sync()
      continue
    }

    return id
  }

  if failure is some(e) { fail e }
  fail Problem.damaged
}

fn Store.back_up(edit self, id: SegmentId) {
  proved require @is_settled() and @buffered is :nothing
  proved require id < @saved.layout.segments()
  claim @keeps_saved(old self)
  claim if @saved.layout == @draft.layout { @data() == (old self).data() }
  claim if @is_unedited(id) { @keeps_segments(old self) }
  claim if succeeds { @is_synced() }

  @medium.write(@saved.other_block_of(id), @buffer)
  @medium.sync()
}

// How a repair has ended. It's given up, with that block's error, if a worn block can't be written.
// If the whole card fails instead, so does the call, and the repair is still waiting.
pub type Outcome = done | given_up(CardError)

// Pads the block, if the change that has just been saved had to leave that for a repair. This is
// the one call that fails if a repair is given up, since its own work is then incomplete.
pub fn Store.finish_padding(edit self) {
  proved require @is_settled()

  // A player may be streaming the block, so it's worth a second go before the call returns.
  outcome = @repair_block() catch _ { @restore_root_and_repair() }
  if outcome is :given_up(e) { fail e }
}

// Makes any repair that's waiting, whatever has failed since it was noted.
pub fn Store.restore_root_and_repair(edit self) -> ignorable Outcome {
  claim @has_tried_repair(old self)
  claim if succeeds { @is_repaired() and (@is_rooted or not old @is_rooted) }
  claim if succeeds and (old @pending) is :saved(_) { @is_rooted and @is_synced() }
  claim if (old self).is_repaired() { succeeds and result is :done and identical(self, old self) }

  if @pending is :nothing { return :done }
  @check_and_restore_root()
  @repair_block()
}

// The second half of that, for a store that has just been opened, or has just written its root.
pub fn Store.repair_block(edit self) -> ignorable Outcome {
  proved require @is_settled()
  claim @has_tried_repair(old self)
  claim if succeeds {
    @is_repaired() and @is_settled() and (@is_rooted or not old @is_rooted)
  }

  claim if succeeds and (old @pending) is :saved(_) { @is_rooted and @is_synced() }
  claim if fails { @pending == old @pending }
  claim if (old @pending) is not :saved(_) {
    succeeds and result is :done and identical(self, Store { ..old self, pending: :nothing })
  }

  var outcome = Outcome.done
  if @pending is :saved(repair) {
    outcome = @rewrite_unless_worn(repair)

    // It may be a mount or a format that's making the repair. A store that's in use can start there
    // too, since it has just written both copies.
    @write_root(@saved, none, mount_starts_at)
    @pending = :nothing
    @is_rooted = proof_only(true)
  }

  @pending = :nothing
  outcome
}

fn Store.rewrite_unless_worn(edit self, repair: Repair) -> Outcome {
  proved require @is_settled() and @pending == :saved(repair)
  claim @keeps_saved(old self)
  claim if succeeds { @is_settled() and @is_synced() }
  claim if (old self).is_idle() {
    @keeps_segments(old self) and @only_wrote(old self, repair.block, repair.block + 1)
  }

  var outcome = Outcome.done
  for _ in 0..tries {
    {
      @rewrite(repair)
      @medium.sync()
      return :done
    } catch CardError(e) {
      outcome = :given_up(e)
    }

    // A card that's write-protected, or has stopped working, fails here and keeps the repair.
    @check_card_reads()
    @medium.sync()
    @write_root(@saved, repair, mount_starts_at)
  }

  outcome
}

// If the block is torn and its backup is garbled or worn, it's left as it is.
fn Store.rewrite(edit self, repair: Repair) {
  proved require @is_settled() and repair.backup < @saved.layout.segments()
  claim @keeps_saved(old self)
  claim if (old self).is_idle() {
    @keeps_segments(old self) and @only_wrote(old self, repair.block, repair.block + 1)
  }

  @check_is_data(repair.block)
  is_read = @read_unless_worn(repair.block)
  is_padded = @is_padded_for(repair)
  if is_read and @pad_and_check(repair) {
    if is_padded { return }
    @back_up(repair.backup)
  } else if not @try_load_repair(repair, @saved.other_block_of(repair.backup)) {
    return
  }

  @write_data(repair.block)
}

// Whether the block that's waiting for a repair can be played as it is.
pub fn Store.is_unharmed(edit self) -> Bool {
  claim Card.write never called
  claim @follows(old self)
  claim if (old self).is_idle() { @only_read(old self) }

  :saved(repair) = @pending else {
    // Only a mount could have written it.
    @check_can_change()
    return true
  }

  // A read-only store will never pad it, and the take is worth more than the zeros after it.
  @read_uncached(repair.block)
  is_padded = @is_padded_for(repair)
  @pad_and_check(repair) and (is_padded or @is_read_only())
}

// Whether the bytes that a repair needs are still on the card.
fn Store.can_make(edit self, repair: Repair) -> Bool {
  proved require @buffered is not :unsaved(_)
  claim Card.write never called
  claim @only_read(old self) and @only_looked(old self)

  @try_load_repair(repair, repair.block)
    or @try_load_repair(repair, @saved.other_block_of(repair.backup))
}

// Fills the buffer with what a repair has to write, and returns false if `block` doesn't have that.
fn Store.try_load_repair(edit self, repair: Repair, block: Blocks) -> Bool {
  proved require @buffered is not :unsaved(_)
  claim Card.write never called
  claim @only_read(old self) and @only_looked(old self) and @buffered is :nothing

  @read_unless_worn(block) and @pad_and_check(repair)
}

fn Store.is_padded_for(self, repair: Repair) -> Bool {
  @buffer[repair.kept..].all(byte => byte == 0)
}

fn Store.pad_and_check(edit self, repair: Repair) -> Bool {
  proved require @buffered is :nothing

  @buffer[repair.kept..].fill(0)
  crc.crc32c(0, @buffer) == repair.checksum
}
