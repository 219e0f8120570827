// Makes a change to any number of segments happen all at once or not at all.
//
// A change never writes over the current copy of a segment. It writes the other copy, and then a
// root that points there.

part of store

// Runs `work` and saves what it did. If it fails, the store carries on as if it had never begun.
pub fn Store.change<T: Owned>(edit self, work: fn(edit Store) -> T fails Problem | CardError) -> T {
  @check_and_restore_root()
  @repair_block()
  @apply(change_starts_at, work)
}

// The same for a store that has only just been opened, or is blank.
pub fn Store.take_over<T: Owned>(
  edit self,
  work: fn(edit Store) -> T fails Problem | CardError,
) -> T {
  // A torn second copy would make a blank card look damaged, unless the first was there.
  @apply(if @saved.version.generation == 0 { :first } else { mount_starts_at }, work)
}

fn Store.apply<T: Owned>(
  edit self,
  start: RootCopy,
  work: fn(edit Store) -> T fails Problem | CardError,
) -> T {
  @begin()
  spec saved_outline = @outline

  {
    outcome = work(edit self)

    // No `work` in the package makes the store read-only. But `stet add` proves this function for
    // any closure, and can't know that.
    @check_writable()
    @commit(start)
    outcome
  } catch e {
    @roll_back()
    @outline = proof_only(saved_outline)
    fail e
  }
}

fn Store.begin(edit self) {
  claim if succeeds {
    @is_settled() and @draft.version.generation > old @draft.version.generation
  }

  claim @follows(old self)
  claim if (old self).is_idle() {
    @segments() == (old self).segments() and (succeeds or @is_idle())
  }

  @prepare_to_write()
  @draft.version.generation += 1
}

fn Store.roll_back(edit self) {
  claim @is_idle() and @is_faithful() == (old self).is_faithful()
  claim if old @saved.layout == old @draft.layout {
    @saved_segments() == (old self).saved_segments() and @data() == (old self).data()
  }

  @draft = @saved
  @buffered = :nothing
}

fn Store.commit(edit self, start: RootCopy) {
  proved require not @is_read_only()
  claim @segments() == (old self).segments() and @draft.layout == old @draft.layout
  claim @data() == (old self).data() and @is_faithful() == (old self).is_faithful()
  claim if succeeds { @is_idle() and @is_settled() and @is_synced() }
  claim if succeeds { @pending == Pending.saved_with((old @pending).of_draft()) }
  claim if succeeds and @is_repaired() { @is_rooted }
  claim if succeeds { @saved.version.generation >= old @draft.version.generation }
  claim if fails { @follows(old self) and @pending == old @pending }

  @flush()
  @medium.sync()
  repair = @pending.of_draft()
  @write_root(@draft, repair, start)
  @saved = @draft
  @pending = Pending.saved_with(repair)
  @is_rooted = proof_only(repair is none)
}

// Tells open files that the change in progress moves a take.
pub fn Store.count_move(edit self) {
  claim @follows(old self) and @segments() == (old self).segments()

  @draft.version.moves = @draft.version.moves +% 1
}
