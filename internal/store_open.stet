// Finds the root of a card that's being mounted or formatted, and mends it if it has to.

part of store

// Finds the card's root. It only writes to the card if one copy of that needs mending, and the
// store is read-only if it can't. Call `repair_block` next, since a change could write over the
// backup that a repair needs.
pub fn Store.open() -> Store { Store.open_after(proof_only(Store.blank(Layout.smallest()))) }

// The same, for a proof that knows which store last had the card.
pub fn Store.open_after(earlier: ProofOnly<Store>) -> Store {
  claim if succeeds { result.is_idle() and not result.has_drafted_repair() }
  claim if succeeds and not result.is_read_only() { result.is_settled() and result.is_synced() }
  claim if succeeds and result.is_faithful() and earlier.is_idle() and earlier.is_rooted {
    earlier.is_faithful()
      and result.is_idle()
      and (result.is_rooted or result.is_read_only())
      and result.is_repaired()
      and result.layout() == earlier.layout()
      and result.segments() == earlier.segments()
      and result.outline == earlier.outline
      and result.data() == earlier.data()
  }

  if Card.block_count() < root_copies { fail Problem.not_formatted }

  // A call that failed may have left a root in the card's cache, and a power cut could take that
  // back after it had been believed.
  var medium = Medium.after(proof_only(earlier.medium))
  medium.sync()

  // There's no room for a second buffer, so the store is made before its layout is known.
  var store = Store.blank(Layout.smallest())
  store.medium = medium
  first = store.read_root_and_repair(:first)
  second = store.read_root_and_repair(:second)

  // The copies only differ if a change was left half way, and then either one will do.
  (found, repair) = first else second else {
    // The first copy's magic shows nothing, since a cut in the card's first format can leave it.
    is_used = root.has_magic(store.buffer) or store.has_had_files()
    fail if is_used { Problem.damaged } else { :not_formatted }
  }

  store.saved = found
  store.draft = found
  store.pending = Pending.saved_with(repair)
  store.outline = proof_only(earlier.outline)
  prove if store.is_faithful() and earlier.is_idle() and earlier.is_rooted {
    found.has_segments_of(earlier.saved)
      and root.leads_to(store.medium.at(0), found)
      and root.leads_to(store.medium.at(1), found)
  }

  prove if found.has_segments_of(earlier.saved) { store.segments() == earlier.saved_segments() }

  if first != second {
    store.mend_root(if first is none { :first } else { :second })
  }

  store.is_rooted = proof_only(earlier.is_rooted and repair is none and not store.is_read_only())
  store
}

// Returns a copy of the root and the repair that it notes, or none if it's garbled.
fn Store.read_root_and_repair(edit self, which: RootCopy) -> (Root, Repair?)? {
  found = try @read_root(which)
  (found, root.repair_in(@buffer, found.layout))
}

// Whether either copy of the first segment is from after the card's first change, which was its
// format. The first file is always listed there.
fn Store.has_had_files(edit self) -> Bool {
  for block in root_copies..min(root_copies + 2, Card.block_count()) {
    if not @read_unless_worn(block) { continue }
    if seal.generation_of(@buffer, segment.first_segment) is some(generation) and generation > 1 {
      return true
    }
  }

  false
}

// Writes the saved root over a copy that differs, or else leaves the store read-only.
fn Store.mend_root(edit self, which: RootCopy) {
  proved require @is_settled() and @is_synced() and @buffered is :nothing and not @is_rooted
  spec was = old self

  claim @follows(was) and @keeps_segments(was)
  claim if succeeds and not @is_read_only() { @is_settled() and @is_synced() }
  claim if succeeds and not @is_read_only() and @pending is not :saved(_) {
    root.leads_to(@medium.at(which.block), @saved)
  }

  claim @medium.at(which.other().block) == (old @medium).at(which.other().block)

  @write_or_become_read_only((edit store, attempt) => {
    invariant @follows(was) and @keeps_segments(was)
    invariant @is_read_only() == (attempt == tries)

    root.encode(store.saved, store.pending.of_saved(), edit store.buffer)
    store.write_root_copy(which)
  })
}

// Does a mount's writing, and tells `write` how many tries have failed so far. If the card fails
// every try, and can still be read after each, the store is left read-only.
pub fn Store.write_or_become_read_only(
  edit self,
  write: fn(edit Store, Int) fails Problem | CardError,
) {
  for attempt in 0..tries {
    write(edit self, attempt) catch CardError(e) {
      @check_card_reads()
      if attempt == tries - 1 { @refusal = e }
      continue
    }

    return
  }
}
