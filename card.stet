// The storage that a volume lives on. The package's user provides it.

pub module

pub const block_size = 512

// A block's number, or a number of blocks.
pub type Blocks = Int where 0 <= it <= 0xffff_ffff

// The code is the provider's own, and is passed on to the caller untouched.
pub data CardError { code: Int }

CardError is Shown {
  fn text(self) -> Text { "the card failed with code {@code}" }
}

// Every transfer is of one or more whole, consecutive blocks.
//
// If the power fails, each block that was written since the last sync may hold its old bytes, its
// new bytes or garbage. It must still be readable, and other blocks must be unharmed. A read gives
// what the next sync would keep, even after a write has failed. A card that's write-protected
// should fail its writes, and still read and sync.
pub port Card {
  block_count() readonly -> Blocks
  read(first: Blocks, edit into: [u8]) fails CardError
  write(first: Blocks, bytes: [u8]) keeps fails CardError

  // Returns once all earlier writes would survive a power cut.
  sync() keeps fails CardError
}
