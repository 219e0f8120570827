// Reads and writes the card through a single block of memory. This file has the state that the
// parts share, and each part says what its own job is.

part store_change
part store_data
part store_open
part store_repair
part store_root
part store_segments
part store_spares
part store_view

import crc
import ../card { Blocks, Card, CardError, block_size }
import ./medium { Medium, Write }
import ./outline { Outline }
import ./problem { Problem }
import ./root { Layout, Repair, Root, Version, root_copies }
import ./seal
import ./segment { Block, Segment, SegmentId, SegmentSet }

// What the buffer has in it. An unsaved segment is written out before the buffer is reused.
type Buffered = nothing | segment(SegmentId) | unsaved(SegmentId) | data(u32)

// A block is worn once it has failed this many times in a row, and the rest of the card has worked
// after each. One that can be read, but doesn't have the bytes that were written, is garbled.
pub const tries = 3

pub unique type Store {
  pub readonly buffer: Block = [0; block_size],
  buffered: Buffered = :nothing,

  // The root that's on the card, and the one that the change in progress will put there.
  pub readonly saved: Root,
  pub readonly draft: Root,

  // The copy of the root that was being written when the card failed. Until the root is restored,
  // the card may have the change that failed, and nothing else may be written.
  unsettled: RootCopy? = none,

  // Why the card couldn't be written when it was opened. If that's so, the store only ever reads.
  refusal: CardError? = none,
  pending: Pending = :nothing,
  pub readonly medium: Medium = Medium.new(),

  // For proofs, the runs that the draft's chain lists. `chain.is_sound` says whether it's right.
  pub outline: ProofOnly<Outline> = proof_only(Outline.of([])),

  // For proofs, whether both copies of the saved root are known to be on the card.
  pub readonly is_rooted: ProofOnly<Bool> = proof_only(false),
}
  // Whichever copy of the root a mount believes, it finds the saved segments.
  claim if @is_rooted and @medium.is_faithful {
    root.leads_to(@medium.at(0), @saved) and root.leads_to(@medium.at(1), @saved)
  }

  claim if @is_rooted { @pending is not :saved(_) }

  // The buffer is never taken for a block that it doesn't hold, even after a transfer has failed.
  claim if @medium.is_faithful {
    match @buffered {
      :segment(id) => @medium.agrees(@draft.block_of(id), @buffer)
      :data(block) => @medium.agrees(block, @buffer)
      :nothing | :unsaved(_) => true
    }
  }

  // A copy of the root is only unsynced while it's unsettled, and then nothing else is.
  claim @medium.may_write(@unsettled?.block else root_copies)
  claim if @buffered is :unsaved(_) { @unsettled is none }

  // Every segment lies before the data area.
  claim @saved.used_segments <= @saved.layout.segments()
  claim @draft.used_segments <= @draft.layout.segments()
  claim if @buffered is :segment(id) | :unsaved(id) { id < @draft.used_segments }
  claim if @pending is :saved(repair) { repair.backup < @saved.layout.segments() }
  claim if @pending is :drafted(repair) { repair.backup == segment.first_segment }

// Returns the store of a card that has no root yet.
pub fn Store.blank(layout: Layout) -> Store {
  Store { saved: Root { layout }, draft: Root { layout } }
}

pub fn Store.is_read_only(self) -> Bool { @refusal is not none }

pub fn Store.check_writable(self) {
  if @refusal is some(e) { fail e }
}

pub fn Store.layout(self) -> Layout { @draft.layout }

pub fn Store.version(self) -> Version { @saved.version }

fn Store.read_uncached(edit self, block: Blocks) {
  claim @follows(old self) and @buffered is :nothing
  claim if (old @buffered) is not :unsaved(_) { @only_read(old self) }

  @buffered = :nothing
  @medium.read(block, edit @buffer)
}

// The same for a block that can be done without. It returns false if that's worn.
fn Store.read_unless_worn(edit self, block: Blocks) -> Bool {
  claim Card.write never called
  claim @follows(old self) and @only_looked(old self) and @buffered is :nothing
  claim if (old @buffered) is not :unsaved(_) { @only_read(old self) }

  @buffered = :nothing
  for _ in 0..tries {
    invariant @follows(old self) and @only_looked(old self) and @buffered is :nothing

    @read_uncached(block) catch _ {
      @check_card_reads()
      continue
    }

    return true
  }

  false
}

// Fails if the whole card has stopped working, which says nothing about any one block.
fn Store.check_card_reads(edit self) {
  claim @follows(old self) and @buffered is :nothing and @only_looked(old self)
  claim if (old @buffered) is not :unsaved(_) { @only_read(old self) }
  claim @medium.writes == old @medium.writes

  @read_uncached(RootCopy.second.block)
}
