import random
import ../card { Card, CardError }
import ../tests/test_card { TestCard }
import ./root { Layout }

with Card = TestCard.new(200)

const area = Run.gap(100, 200)

fn new_store() -> Store {
  Store.blank(Layout.of(200, 1) else panic("that's room enough"))
}

fn read_back(edit store: Store, offset: Size, size: Size) -> List<u8> {
  var bytes = List.filled(size, u8(0))
  read(edit store, area, offset, edit bytes)
  bytes
}

test "pieces of any sizes read back in pieces of any others" {
  sizes = [0, 1, 300, 511, 512, 513, 1024, 1500]
  var store = new_store(), rng = random.new(1), model = List<u8>(), size: Size = 0
  for piece_size in [each(sizes), each(sizes), each(sizes)] {
    piece = rng.bytes(piece_size)
    append(edit store, area, edit size, piece)
    model.extend(piece)
    expect size == model.size
  }

  for from in sizes {
    for to in sizes.list() + [size] {
      if from <= to <= size {
        expect read_back(edit store, from, to - from) == model[from..to]
      }
    }
  }
}

test "whole blocks take one transfer each way" {
  var store = new_store(), size: Size = 0
  append(edit store, area, edit size, [u8(1); 8192])
  _ = read_back(edit store, 0, 8192)
  expect Card.writes == 1 and Card.reads == 1
}

test "the buffer isn't trusted once its block has been written over" {
  var store = new_store(), size: Size = 0
  append(edit store, area, edit size, [u8(1); 10])
  size = 0
  append(edit store, area, edit size, [u8(2); 512])
  expect read_back(edit store, 0, 3) == [2, 2, 2]
}

test "after a failed write, the size counts only the bytes that are safe" {
  var store = new_store(), rng = random.new(1), size: Size = 0
  bytes = rng.bytes(2500)
  append(edit store, area, edit size, bytes[..700])
  (calls, safe) = each((0, 512), (1, 1024), (2, 2048))
  Card.fail_after(calls, :glitch)
  expect append(edit store, area, edit size, bytes[700..]) fails CardError { .. }
  expect size == safe

  append(edit store, area, edit size, bytes[safe..])
  expect read_back(edit store, 0, 2500) == bytes
}

test "a run is copied in as many whole blocks as the buffer holds, or else one at a time" {
  var store = new_store(), rng = random.new(1), size: Size = 0
  bytes = rng.bytes(10 * 512)
  append(edit store, area, edit size, bytes)

  (buffer_size, transfers) = each((0, 10), (511, 10), (512, 10), (1500, 5), (2048, 3), (9000, 1))
  var buffer = List.filled(buffer_size, u8(0))
  (Card.reads, Card.writes) = (0, 0)
  copy_run(edit store, Run.gap(100, 110), Run.gap(110, 120), edit buffer)
  expect Card.reads == transfers and Card.writes == transfers
  expect read_back(edit store, 0, 21 * 512) == bytes + bytes + List.filled(512, u8(0))
}

test "the buffer isn't trusted once its block has been copied over" {
  var store = new_store(), size: Size = 0, buffer = List.filled(each(0, 512), u8(0))
  append(edit store, area, edit size, [u8(1); 512])
  append(edit store, area, edit size, [u8(2); 10])
  copy_run(edit store, Run.gap(100, 101), Run.gap(101, 102), edit buffer)
  expect read_back(edit store, 512, 3) == [1, 1, 1]
}
