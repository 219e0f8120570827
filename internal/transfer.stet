// Moves a file's bytes. Whole blocks go between the card and the caller's memory in one transfer,
// and only a part block at either end passes through the store's buffer.

import ../card { block_size }
import ./run { Run }
import ./store { Store }

// Whether a run that had `was_size` bytes now has `size`, which are those and then the ones that
// were added. It may have lost a part block, but no more.
pub spec fn has_appended(
  was: Store,
  run: Run,
  was_size: Int,
  added: [u8],
  size: Int,
  now: Store,
) -> Bool {
  start = run.start * block_size
  was_size - was_size % block_size <= size <= was_size + added.size
    and now.keeps_bytes(was, start, start + min(was_size, size))
    and (size <= was_size or now.has_bytes(start + was_size, added[..size - was_size]))
    and (now.is_padded(start + size) or not was.is_padded(start + was_size))
}

// Adds bytes to the `size` that a run already has. If the card fails, `size` is how many are safe.
pub fn append(edit store: Store, run: Run, edit size: Size, bytes: [u8]) {
  require size + bytes.size <= run.blocks() * block_size
  proved require store.is_settled()

  // Nothing is written outside the run.
  claim before Store.write_part(_, block, _, _) { run.start <= block < run.end }
  claim before Store.write_blocks(_, first, whole) {
    run.start <= first and first * block_size + whole.size <= run.end * block_size
  }

  claim store.keeps_saved(old store) and store.keeps_segments(old store)
  claim store.only_wrote(old store, run.start, run.end)
  claim if succeeds { size == old size + bytes.size }
  claim size <= old size + bytes.size
  claim if store.is_faithful() { has_appended(old store, run, old size, bytes, size, store) }

  used = size % block_size
  (head, body_end) = split_points(size, bytes.size)
  if head > 0 {
    block = run.start + size / block_size
    store.load_data(block)

    // A write that fails can spoil the bytes that the block already had.
    size -= used
    store.write_part(block, used, bytes[..head])
    size += used + head
  }

  if body_end > head {
    store.write_blocks(run.start + size / block_size, bytes[head..body_end])
    size += body_end - head
  }

  if bytes.size > body_end {
    store.write_part(run.start + size / block_size, 0, bytes[body_end..])
    size += bytes.size - body_end
  }
}

// Fills `into` with a run's bytes from `offset` on.
pub fn read(edit store: Store, run: Run, offset: Size, edit into: [u8]) {
  require offset + into.size <= run.blocks() * block_size
  claim store.only_read(old store)
  claim if succeeds and store.is_faithful() { store.agrees(run.start * block_size + offset, into) }

  (head, body_end) = split_points(offset, into.size)
  if head > 0 {
    store.load_data(run.start + offset / block_size)
    into[..head].copy_from(store.buffer[offset % block_size..][..head])
  }

  if body_end > head {
    store.read_blocks(run.start + (offset + head) / block_size, edit into[head..body_end])
  }

  tail = into.size - body_end
  if tail > 0 {
    store.load_data(run.start + (offset + body_end) / block_size)
    into[body_end..].copy_from(store.buffer[..tail])
  }
}

// Copies a run's blocks to another that's as long and doesn't overlap it. They go through `buffer`,
// or through the store's own if that doesn't hold a block.
pub fn copy_run(edit store: Store, from: Run, to: Run, edit buffer: [u8]) {
  require from.blocks() == to.blocks()
  proved require store.is_settled()
  spec was = old store
  spec is_apart = from.end <= to.start or to.end <= from.start

  claim store.keeps_saved(was) and store.keeps_segments(was)
  claim store.only_wrote(was, to.start, to.end)
  claim if succeeds and store.is_faithful() and is_apart {
    store.has_copy(was, from.start, to.start, from.blocks())
  }

  var done = 0
  while done < from.blocks() {
    invariant store.only_wrote(was, to.start, to.start + done)
    invariant if store.is_faithful() and is_apart {
      store.has_copy(was, from.start, to.start, done)
    }

    count = min(buffer.size / block_size, from.blocks() - done)
    if count == 0 {
      store.copy_block(from.start + done, to.start + done)
      done += 1
    } else {
      store.read_blocks(from.start + done, edit buffer[..count * block_size])
      store.write_blocks(to.start + done, buffer[..count * block_size])
      done += count
    }
  }
}

// Returns where the whole blocks begin and end, in a transfer of `size` bytes at `offset`.
fn split_points(offset: Size, size: Size) -> (Size, Size) {
  head = min((block_size - offset % block_size) % block_size, size)
  (head, size - (size - head) % block_size)
}
