// A card that counts its transfers, can be told when to fail, and loses or garbles unsynced
// blocks when its power is cut. It only stores the blocks that were written, so it can be huge.

import random
import ../card { Blocks, Card, CardError }

pub type Call = read | write | sync

// A glitch fails one call. An outage fails some number of calls in a row, or of calls of one kind.
// After a flat battery, every call fails until the power is cycled.
pub type Fault = glitch | outage(Int) | outage_of(Call, Int) | flat_battery

// When a fault begins: after some number of calls, as a block is written, just after that, or just
// after the sync that keeps that write.
pub type Start = after_calls(Int) | writing(Int) | after_writing(Int) | after_syncing(Int)

// `failed` counts the calls that it has failed so far.
data Scheduled { start: Start, fault: Fault, failed: Int = 0 }

// What a write that fails leaves in its blocks. A power cut can still garble any of these.
pub type Leftover = garbage | old_bytes | new_bytes

pub shared type TestCard {
  pub size: Blocks,
  pub blocks: Map<Int, [u8; 512]> = Map(),

  // All that each block has had since the last sync, apart from what it has now.
  unsynced: Map<Int, List<[u8; 512]>> = Map(),
  schedule: List<Scheduled> = [],
  pub leftover: Leftover = :garbage,

  // A card that's write-protected fails every write, and is left as it was.
  pub is_protected: Bool = false,

  // Every write to one of these blocks fails.
  pub unwritable: Set<Int> = Set(),

  // So does every read of one of these, either for good or until it has been written.
  pub unreadable: Set<Int> = Set(),
  pub is_cured_by_writing: Bool = false,
  pub reads: Int = 0,
  pub writes: Int = 0,
  pub syncs: Int = 0,
}

pub fn TestCard.new(size: Blocks) -> TestCard { TestCard { size } }

// Schedules a fault, in place of any that were scheduled before.
pub fn TestCard.fail_at(edit self, start: Start, fault: Fault) {
  @schedule = [Scheduled { start, fault }]
}

pub fn TestCard.fail_after(edit self, calls: Int, fault: Fault) {
  @fail_at(:after_calls(calls), fault)
}

// Schedules one more. Its calls are counted from now, whether or not another fault fails them.
pub fn TestCard.also_fail_after(edit self, calls: Int, fault: Fault) {
  @schedule.push(Scheduled { start: :after_calls(calls), fault })
}

pub fn TestCard.stop_failing(edit self) { @schedule.clear() }

// Draws what failed writes leave. If both the new bytes and the old are drawn, it's the old.
pub fn TestCard.draw_leftover(
  edit self,
  edit rng: random.Rng,
  new_odds: F64 = 0.0,
  old_odds: F64 = 0.0,
) {
  @leftover = if rng.chance(new_odds) { :new_bytes } else { :garbage }
  if rng.chance(old_odds) { @leftover = :old_bytes }
}

pub fn TestCard.cycle_power(edit self, seed: Int) {
  var rng = random.new(seed)
  for block, versions in @unsynced {
    before = versions[rng.below(versions.size)]
    match rng.below(3) {
      0 => @blocks[block] = before
      1 => @blocks.get_or_insert(block, before)[rng.below(512)..].fill(0xa5)
      else => {}
    }
  }

  @unsynced = Map()
  @stop_failing()
}

pub fn TestCard.flip_bit(edit self, block: Int, at: Int) {
  @blocks.get_or_insert(block, [0; 512])[at] ^= 1
}

fn TestCard.fails_now(edit self, call: Call, first: Int, bytes: Int) -> Bool {
  var has_failed = false
  for edit scheduled in @schedule {
    is_reached = match scheduled.start {
      :after_calls(_) => false
      :writing(block) | :after_writing(block) => call is :write and covers(first, bytes, block)
      :after_syncing(block) => call is :sync and @unsynced.has(block)
    }

    if is_reached {
      scheduled.start = :after_calls(if scheduled.start is :writing(_) { 0 } else { 1 })
    }

    if scheduled.count_and_fail(call) { has_failed = true }
  }

  has_failed
}

// Counts a call, and returns whether this fault fails it.
fn Scheduled.count_and_fail(edit self, call: Call) -> Bool {
  :after_calls(waiting) = @start else return false
  if waiting > 0 {
    @start = :after_calls(waiting - 1)
    return false
  }

  is_failed = match @fault {
    :glitch => @failed == 0
    :outage(calls) => @failed < calls
    :outage_of(kind, calls) => call == kind and @failed < calls
    :flat_battery => true
  }

  if is_failed { @failed += 1 }
  is_failed
}

fn covers(first: Int, bytes: Int, block: Int) -> Bool { first <= block < first + bytes / 512 }

fn touches(worn: Set<Int>, first: Int, bytes: Int) -> Bool {
  worn.any(block => covers(first, bytes, block))
}

fn TestCard.check_transfer(self, first: Int, bytes: Int) {
  if bytes == 0 or bytes % 512 != 0 or first + bytes / 512 > @size {
    panic("a transfer of {bytes} bytes at block {first} breaks the port's rules")
  }
}

pub TestCard is Card {
  fn block_count(self) -> Blocks { @size }

  fn read(edit self, first: Blocks, edit into: [u8]) fails CardError {
    @check_transfer(first, into.size)
    @reads += 1
    if @fails_now(:read, first, into.size) or touches(@unreadable, first, into.size) {
      into.fill(0x5a)
      fail CardError { code: 5 }
    }

    for i in 0..into.size / 512 {
      into[i * 512..(i + 1) * 512].copy_from(@blocks.get(first + i) else [0; 512])
    }
  }

  fn write(edit self, first: Blocks, bytes: [u8]) fails CardError {
    @check_transfer(first, bytes.size)
    @writes += 1
    has_failed = @fails_now(:write, first, bytes.size) or touches(@unwritable, first, bytes.size)
    if @is_protected { fail CardError { code: 5 } }
    for i in 0..bytes.size / 512 {
      edit block = @blocks.get_or_insert(first + i, [0; 512])
      @unsynced.get_or_insert(first + i, []).push(block)
      if @is_cured_by_writing and not has_failed { @unreadable.swap_remove(first + i) }
      if has_failed and @leftover is :old_bytes { continue }
      block.copy_from(bytes[i * 512..(i + 1) * 512])
      if has_failed and @leftover is :garbage { block.fill(0xa5) }
    }

    if has_failed { fail CardError { code: 5 } }
  }

  fn sync(edit self) fails CardError {
    @syncs += 1
    if @fails_now(:sync, 0, 0) { fail CardError { code: 5 } }
    @unsynced = Map()
  }
}

// Makes a series of calls, and shows those that fail by an "x".
fn failures_in(calls: Str) -> Text {
  var shown = "", block = [u8(0); 512]
  for call in calls.words() {
    {
      match call[0] {
        'r' => Card.read(call[1] - '0', edit block)
        'w' => Card.write(call[1] - '0', block)
        else => Card.sync()
      }

      shown.add(".")
    } catch CardError(_) {
      shown.add("x")
    }
  }

  shown
}

test "a fault begins where it was scheduled, and fails just its own calls"
    with Card = TestCard.new(4) {
  (start, fault, expected): (Start, Fault, Str) = each(
    (:after_calls(2), :glitch, "..x...."),
    (:after_calls(0), :outage(3), "xxx...."),
    (:after_calls(1), :outage_of(:read, 2), "....x.x"),
    (:writing(2), :flat_battery, "...xxxx"),
    (:after_writing(2), :glitch, "....x.."),
    (:after_syncing(2), :glitch, "......x"),
  )

  Card.fail_at(start, fault)
  expect failures_in("r2 w1 s w2 r1 s r0") == expected
}
