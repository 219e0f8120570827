// A card that's kept in memory, for demos, tests and card images.

pub module

import ./card { Blocks, Card, CardError, block_size }

// The code of the CardError for a transfer that isn't whole blocks, or that runs off the card.
pub const bad_transfer = 1

pub type MemoryCard { pub readonly bytes: List<u8> } where bytes.size / block_size <= 0xffff_ffff

pub fn MemoryCard.new(blocks: Blocks) -> MemoryCard {
  MemoryCard { bytes: List.filled(blocks * block_size, u8(0)) }
}

// Returns the offset of a transfer's first byte.
fn MemoryCard.offset_of(self, first: Blocks, size: Size) -> Size fails CardError {
  offset = first * block_size
  if size % block_size != 0 or offset + size > @bytes.size { fail CardError { code: bad_transfer } }
  offset
}

pub MemoryCard is Card {
  fn block_count(self) -> Blocks { @bytes.size / block_size }

  fn read(self, first: Blocks, edit into: [u8]) fails CardError {
    offset = @offset_of(first, into.size)
    into.copy_from(@bytes[offset..offset + into.size])
  }

  fn write(edit self, first: Blocks, bytes: [u8]) fails CardError {
    offset = @offset_of(first, bytes.size)
    @bytes[offset..offset + bytes.size].copy_from(bytes)
  }

  fn sync(self) {}
}
