// The card, with a record of what has been written to it. The record only exists in proofs, and
// is never built.
//
// A proof can't know that a card keeps its bytes. So the claims that need it to are conditional on
// `is_faithful`, which stays true for as long as each read gives what was last written there.

import ../card { Blocks, Card, block_size }
import ./root { root_copies }

pub spec data Write { first: Int, bytes: List<u8>, is_done: Bool }

// Where the writes since the last sync have gone. The rest is every segment and the data area.
pub type Unsynced = nowhere | root(Int) | rest | anywhere

pub type Medium {
  pub readonly writes: ProofOnly<List<Write>> = proof_only([]),
  pub readonly is_faithful: ProofOnly<Bool> = proof_only(true),
  pub readonly unsynced: ProofOnly<Unsynced> = proof_only(:nowhere),
}

// For a card that has no root, and so nothing that an earlier write could spoil.
pub fn Medium.new() -> Medium { Medium {} }

// Carries on an earlier record of the same card, which a failed call may have left unsynced.
pub fn Medium.after(earlier: ProofOnly<Medium>) -> Medium {
  Medium {
    writes: proof_only(earlier.writes),
    is_faithful: proof_only(earlier.is_faithful),
    unsynced: proof_only(:anywhere),
  }
}

// A power cut can keep any of the unsynced writes and lose the others. So a copy of the root is
// written alone, or it could point to what was lost, or come back once its segments are reused.
pub spec fn Medium.may_write(self, block: Blocks) -> Bool {
  @unsynced is :nowhere or @unsynced == part_of(block)
}

spec fn part_of(block: Blocks) -> Unsynced {
  if block < root_copies { :root(block) } else { :rest }
}

// What a block was last given. That's none if it hasn't been written, or if the write failed.
pub spec fn Medium.at(self, block: Int) -> [u8]? { latest(@writes, block) }

pub spec fn latest(writes: [Write], block: Int) -> [u8]? {
  opaque

  claim if result is some(bytes) { bytes.size == block_size }

  write = writes.last() else return none
  bytes =
    block_in(write.bytes, block - write.first) else return latest(writes[..writes.size - 1], block)

  if write.is_done { bytes } else { none }
}

// One of the blocks of a transfer.
pub spec fn block_in(bytes: [u8], index: Int) -> [u8]? {
  if 0 <= index and (index + 1) * block_size <= bytes.size {
    bytes[index * block_size..(index + 1) * block_size]
  } else {
    none
  }
}

// Whether some bytes are the ones that a block was last given, as far as that's known.
pub spec fn Medium.agrees(self, block: Int, bytes: [u8]) -> Bool {
  if @at(block) is some(written) { bytes == written } else { true }
}

// The same for each block of a transfer.
pub spec fn Medium.agrees_all(self, first: Int, bytes: [u8]) -> Bool {
  every block in first..first + bytes.size / block_size {
    @agrees(block, bytes[(block - first) * block_size..(block - first + 1) * block_size])
  }
}

pub fn Medium.read(edit self, first: Blocks, edit into: [u8]) {
  claim Card.read.calls.size == 1 and Card.read(first) called
  claim if succeeds { Card.read returned _ }
  claim @is_faithful == (old @is_faithful and (fails or @agrees_all(first, into)))
  claim if succeeds and @is_faithful and into.size == block_size { @agrees(first, into) }

  Card.read(first, edit into)
  @is_faithful = proof_only(@is_faithful and @agrees_all(first, into))
}

pub fn Medium.write(edit self, first: Blocks, bytes: [u8]) {
  proved require @may_write(first) and (first >= root_copies or bytes.size == block_size)
  claim @unsynced == part_of(first)
  claim before Card.write(to, sent) { to == first and sent == bytes }
  claim if succeeds { Card.write returned _ }
  claim every block: Int {
    @at(block) == match block_in(bytes, block - first) {
      some(written) => if succeeds { written } else { none }
      none => (old self).at(block)
    }
  }

  spec earlier = @writes
  @unsynced = proof_only(part_of(first))
  @writes = proof_only(earlier + [Write { first, bytes, is_done: false }])
  Card.write(first, bytes)
  @writes = proof_only(earlier + [Write { first, bytes, is_done: true }])
}

pub fn Medium.sync(edit self) {
  claim if succeeds { Card.sync returned _ }
  claim @unsynced == if succeeds { Unsynced.nowhere } else { old @unsynced }

  Card.sync()
  @unsynced = proof_only(:nowhere)
}
