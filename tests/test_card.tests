// A card that counts its transfers, can be told when to fail, and loses or garbles unsynced
// blocks when its power is cut. It only stores the blocks that were written, so it can be huge.

import random
import ../card { Blocks, Card, CardError }

// A glitch fails one call. After a flat battery, every call fails until the power is cycled.
pub type Fault = glitch | flat_battery

pub type Call = read | write | sync

// Once `after` calls have been made, the next `calls` fail, or just those of one kind.
data Outage { after: Int, calls: Int, only: Call? }

pub shared type TestCard {
  pub size: Blocks,
  pub blocks: Map<Int, [u8; 512]> = Map(),

  // All that each block has had since the last sync, apart from what it has now.
  unsynced: Map<Int, List<[u8; 512]>> = Map(),
  fault: Fault? = none,
  calls_before_fault: Int = 0,
  outages: List<Outage> = [],

  // Whether a write that fails gets through after all, rather than leaving garbage.
  pub keeps_failed_writes: Bool = false,

  // Whether it leaves the old bytes instead, which a power cut can still garble.
  pub drops_failed_writes: Bool = false,

  // A card that's write-protected fails every write, and is left as it was.
  pub is_protected: Bool = false,

  // Every write to one of these blocks fails.
  pub unwritable: Set<Int> = Set(),

  // So does every read of one of these, either for good or until it has been written.
  pub unreadable: Set<Int> = Set(),
  pub is_cured_by_writing: Bool = false,
  pub reads: Int = 0,
  pub writes: Int = 0,
  pub syncs: Int = 0,
}

pub fn TestCard.new(size: Blocks) -> TestCard { TestCard { size } }

pub fn TestCard.fail_after(edit self, calls: Int, fault: Fault) {
  @calls_before_fault = calls
  @fault = fault
}

// Makes any glitch that's coming last until `stop_failing`.
pub fn TestCard.prolong_fault(edit self) {
  if @fault is not none { @fault = :flat_battery }
}

// Has the card stop working for a while. There can be several of these at once.
pub fn TestCard.interrupt(edit self, after: Int, calls: Int, only: Call? = none) {
  @outages.push(Outage { after, calls, only })
}

pub fn TestCard.stop_failing(edit self) {
  @fault = none
  @outages.clear()
}

pub fn TestCard.cycle_power(edit self, seed: Int) {
  var rng = random.new(seed)
  for block, versions in @unsynced {
    before = versions[rng.below(versions.size)]
    match rng.below(3) {
      0 => @blocks[block] = before
      1 => @blocks.get_or_insert(block, before)[rng.below(512)..].fill(0xa5)
      else => {}
    }
  }

  @unsynced = Map()
  @stop_failing()
}

pub fn TestCard.flip_bit(edit self, block: Int, at: Int) {
  @blocks.get_or_insert(block, [0; 512])[at] ^= 1
}

fn TestCard.fails_now(edit self, call: Call) -> Bool {
  var is_out = false
  for edit outage in @outages {
    outage.after -= 1
    if outage.after < 0 and outage.calls > 0 and (outage.only else call) == call {
      outage.calls -= 1
      is_out = true
    }
  }

  fault = @fault else return is_out
  @calls_before_fault -= 1
  if @calls_before_fault >= 0 { return is_out }
  if fault is :glitch { @fault = none }
  true
}

fn touches(worn: Set<Int>, first: Int, bytes: Int) -> Bool {
  worn.any(block => first <= block < first + bytes / 512)
}

fn TestCard.check_transfer(self, first: Int, bytes: Int) {
  if bytes == 0 or bytes % 512 != 0 or first + bytes / 512 > @size {
    panic("a transfer of {bytes} bytes at block {first} breaks the port's rules")
  }
}

pub TestCard is Card {
  fn block_count(self) -> Blocks { @size }

  fn read(edit self, first: Blocks, edit into: [u8]) fails CardError {
    @check_transfer(first, into.size)
    @reads += 1
    if @fails_now(:read) or touches(@unreadable, first, into.size) {
      into.fill(0x5a)
      fail CardError { code: 5 }
    }

    for i in 0..into.size / 512 {
      into[i * 512..(i + 1) * 512].copy_from(@blocks.get(first + i) else [0; 512])
    }
  }

  fn write(edit self, first: Blocks, bytes: [u8]) fails CardError {
    @check_transfer(first, bytes.size)
    @writes += 1
    has_failed = @fails_now(:write) or touches(@unwritable, first, bytes.size)
    if @is_protected { fail CardError { code: 5 } }
    for i in 0..bytes.size / 512 {
      edit block = @blocks.get_or_insert(first + i, [0; 512])
      @unsynced.get_or_insert(first + i, []).push(block)
      if @is_cured_by_writing and not has_failed { @unreadable.swap_remove(first + i) }
      if has_failed and @drops_failed_writes { continue }
      block.copy_from(bytes[i * 512..(i + 1) * 512])
      if has_failed and not @keeps_failed_writes { block.fill(0xa5) }
    }

    if has_failed { fail CardError { code: 5 } }
  }

  fn sync(edit self) fails CardError {
    @syncs += 1
    if @fails_now(:sync) { fail CardError { code: 5 } }
    @unsynced = Map()
  }
}
