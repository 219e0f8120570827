import ../tests/test_card { Fault, TestCard }

with Card = TestCard.new(64)

// Makes three segments, each with a 1 as its last byte.
fn three_segments() -> Store {
  layout = Layout.of(64, 10) else panic("that's room enough")
  var store = Store.blank(layout)
  store.take_over((edit draft) => {
    draft.reset(layout)
    for _ in 0..2 { draft.duplicate(0, draft.claim_cheapest_spare()) }
    draft.mark_all(1)
  })

  store
}

fn Store.mark_all(edit self, mark: u8) {
  for id in 0..3 {
    @update(u16(id), (edit block) => { block[511] = mark })
  }
}

fn Store.marks(edit self) -> List<u8> {
  var marks = List<u8>()
  for id in 0..3 {
    @load(u16(id))
    marks.push(@buffer[511])
  }

  marks
}

fn marks_on_card() -> List<u8> {
  var store = Store.open()
  store.marks()
}

test "a blank card has no store" { expect Store.open() fails :not_formatted }

test "a change that fails part way leaves no trace" {
  var store = three_segments()
  expect store.change((edit draft) => {
    draft.mark_all(2)
    fail Problem.no_room
  }) fails :no_room

  expect store.marks() == [1, 1, 1] and marks_on_card() == [1, 1, 1]
}

test "wherever the battery dies, a change is saved whole or not at all" {
  var store = three_segments(), is_saved = true
  Card.leftover = each(:new_bytes, :garbage)
  Card.fail_after(each(0..16), :flat_battery)
  store.change((edit draft) => draft.mark_all(2)) catch CardError(_) { is_saved = false }
  Card.cycle_power(each(0..12))

  marks = marks_on_card()
  expect marks == [2, 2, 2] or (marks == [1, 1, 1] and not is_saved)
}

test "a change that fails while its root is written is undone, wherever the battery then dies" {
  var store = three_segments(), is_saved = true
  Card.leftover = each(:new_bytes, :garbage)

  // A read of the root, three loads, three writes and a sync come before the root is written.
  Card.fail_after(each(8..12), :glitch)
  expect store.change((edit draft) => draft.mark_all(2)) fails CardError { .. }
  expect store.marks() == [1, 1, 1]

  // Undoing it takes a sync, up to five reads, and then two writes that are each synced.
  calls = each(0..24)
  Card.fail_after(calls, :flat_battery)
  store.change((edit draft) => draft.mark_all(3)) catch CardError(_) { is_saved = false }
  Card.cycle_power(each(0..4))

  marks = marks_on_card()
  expect marks == [3, 3, 3]
    or (not is_saved and marks == [1, 1, 1])
    or (calls < 10 and marks == [2, 2, 2])
}

test "either copy of the root can be garbled, and is mended from the other" {
  _ = three_segments()
  for block in [0, 1, 0] {
    Card.flip_bit(block, 100)
    expect marks_on_card() == [1, 1, 1]
  }

  for block in [0, 1] { Card.flip_bit(block, 100) }
  expect Store.open() fails :damaged
}

test "a garbled segment is noticed" {
  var store = three_segments()
  Card.flip_bit(store.saved.block_of(1), 300)
  expect marks_on_card() fails :damaged
}

test "a sound segment that's in another's place is noticed" {
  var store = three_segments()
  Card.blocks[store.saved.block_of(1)] = Card.blocks[store.saved.block_of(2)]
  expect marks_on_card() fails :damaged
}

test "a released segment is the next to be claimed" {
  var store = three_segments()
  store.change((edit draft) => {
    draft.release_segment(1)
    draft.release_segment(2)
  })

  store = Store.open()
  for id in [2, 1, 3, 4] { expect store.claim_and_link() == id }
  expect store.claim_cheapest_spare() fails :damaged
}

// Puts a claimed segment in the chain, right after the first.
fn Store.claim_and_link(edit self) -> SegmentId {
  id = @claim_cheapest_spare()
  @duplicate(0, id)
  @update(0, (edit block) => segment.set_next(edit block, id))
  id
}

test "the spares behind a garbled or unread one are claimed again once the new segments have run out" {
  var store = three_segments()
  store.change((edit draft) => {
    draft.release_segment(1)
    draft.release_segment(2)
  })

  if each(true, false) {
    Card.flip_bit(store.saved.block_of(2), 300)
  } else {
    Card.fail_after(0, :glitch)
  }

  for id in [3, 4, 1, 2] { expect store.claim_and_link() == id }
  expect store.claim_cheapest_spare() fails :damaged
}

test "a change that fails after claiming a garbled segment is undone like any other" {
  var store = three_segments()
  store.change((edit draft) => draft.release_segment(1))
  Card.flip_bit(store.saved.block_of(1), 300)
  store.change((edit draft) => {
    for _ in 0..2 { _ = draft.claim_and_link() }
  })

  Card.leftover = each(:new_bytes, :garbage)
  Card.fail_after(each(0..13), :glitch)
  expect store.change((edit draft) => draft.claim_and_link()) fails CardError { .. }
  expect store.change((edit draft) => draft.claim_and_link()) == 1
}

test "an old root isn't believed once its segments have been reused" {
  var store = three_segments()
  old_root = Card.blocks[0]
  for mark in [u8(2), 3] { store.change((edit draft) => draft.mark_all(mark)) }
  Card.blocks[0] = old_root
  expect marks_on_card() fails :damaged
}

test "mending a root can't lose both copies, even if the good one was never synced" {
  var store = three_segments()
  Card.fail_after(9, :glitch)  // The sync after the first copy.
  expect store.change((edit draft) => draft.mark_all(2)) fails CardError { .. }

  Card.fail_after(each(0..5), :flat_battery)
  expect Store.open() fails CardError { .. }
  Card.cycle_power(each(0..12))
  marks = marks_on_card()
  expect marks == [1, 1, 1] or marks == [2, 2, 2]
}

test "a file's bytes are never written before the data area" {
  var store = three_segments()
  start = store.layout().data_start()
  expect store.write_part(start - 1, 0, "x") fails :damaged
  expect store.write_blocks(start - 1, [0; 1024]) fails :damaged
  expect store.copy_block(start, start - 1) fails :damaged
  expect store.write_part(start, 0, "x") succeeds
  expect store.write_blocks(start, [0; 1024]) succeeds
}

// Makes one segment, with a 1 as its last byte, and fills block 40 with sevens.
fn store_with_sevens(max_files: Int) -> Store {
  layout = Layout.of(64, max_files) else panic("that's room enough")
  var store = Store.blank(layout)
  store.take_over((edit draft) => {
    draft.reset(layout)
    draft.update(0, (edit block) => { block[511] = 1 })
    draft.write_blocks(40, [7; 512])
  })

  store
}

fn Store.mark_and_pad(edit self) {
  @change((edit draft) => {
    draft.update(0, (edit block) => { block[511] = 2 })
    draft.pad_block(40, 100)
  })

  @repair_block()
}

// Returns the segment's mark, and checks that the block is as that change left it.
fn Store.checked_mark(edit self) -> u8 {
  @load(0)
  var expected = [u8(7); 512]
  if @buffer[511] == 2 { expected[100..].fill(0) }
  expect Card.blocks[40] == expected and not @needs_repair(0, 64)
  @buffer[511]
}

test "wherever the battery dies, a block is padded along with its change or not at all" {
  var store = store_with_sevens(each(1, 10)), is_saved = true
  calls = each(0..20)
  Card.leftover = each(:new_bytes, :garbage)
  Card.fail_after(calls, :flat_battery)
  store.mark_and_pad() catch CardError(_) { is_saved = false }
  expect is_saved or calls < 19
  Card.cycle_power(each(0..12))

  store = Store.open()
  store.repair_block()
  expect store.checked_mark() == 2 or not is_saved
}

test "padding that fails is undone by a repair, or by the next change" {
  var store = store_with_sevens(10)
  Card.leftover = each(:new_bytes, :garbage)
  Card.fail_after(each(0..17), :flat_battery)
  expect store.mark_and_pad() fails CardError { .. }
  Card.stop_failing()

  if each(true, false) {
    store.restore_root_and_repair()
  } else {
    store.change((edit _) => {})
  }

  expect store.checked_mark() == 1
  Card.cycle_power(each(0..4))
  store = Store.open()
  expect store.checked_mark() == 1
}

test "a block isn't padded if the change has left no room for its backup" {
  var store = store_with_sevens(3)
  expect store.change((edit draft) => {
    _ = draft.claim_and_link()
    draft.pad_block(40, 100)
  }) fails :damaged

  expect store.checked_mark() == 1
}
