// A tiny file system that stores each file as one unbroken run of blocks.
//
// Provide the Card port, and then format or mount a Volume. Every change is on the card by the time
// that its call returns, so there's nothing to unmount. A change that fails is undone, though if
// the card is mounted again before anything else is written, it may turn out to have been made.

pub module

// Nothing on a card, however damaged, may break an index or overflow a sum.
must only panic explicitly

import ./card { Card, CardError, block_size }
import ./internal/directory
import ./internal/files { Bookmark }
import ./internal/placement { Length }
import ./internal/problem
import ./internal/root { Layout, Version }
import ./internal/run
import ./internal/store { Store }
import ./internal/transfer

pub type Content = run.Content
pub type FileCount = root.FileCount
pub type Name = run.Name
pub type Problem = problem.Problem
pub type Run = run.Run

// A mounted card, which holds all of the file system's working memory. Keep one for each card.
pub unique type Volume {
  store: Store,

  // How many recordings were found unfinished when the card was mounted, and so were lost.
  pub readonly dropped_takes: Int = 0,
}

// Erases the card's directory, and makes one with room for `max_files` files, finished or not.
pub fn Volume.format(max_files: FileCount) -> Volume fails Problem | CardError uses Card {
  layout = Layout.of(Card.block_count(), max_files) else fail Problem.card_too_small

  // Going on from the old root makes this one more change, which a power cut can't leave half done.
  var store = Store.open() catch Problem.not_formatted | Problem.damaged { Store.blank(layout) }
  store.change((edit draft) => directory.reset(edit draft, layout))
  Volume { store }
}

// Opens a card that has been formatted, and checks its whole directory. Recordings that were never
// closed become gaps, and their handles go stale.
pub fn Volume.mount() -> Volume fails Problem | CardError uses Card {
  var store = Store.open()
  if Card.block_count() < store.layout().card_blocks { fail Problem.card_too_small }

  var has_unfinished = false
  directory.each_run(edit store, found => if found.content is :unfinished(_) {
    has_unfinished = true
  })

  dropped_takes = if has_unfinished {
    store.change((edit draft) => files.drop_unfinished(edit draft))
  } else {
    0
  }

  Volume { store, dropped_takes }
}

// Calls `visit` with every file and gap, in the order of their blocks.
pub fn Volume.each_run<E>(edit self, visit: fn(Run) fails E) fails E | Problem | CardError
    uses Card {
  directory.each_run(edit @store, visit)
}

// Stores a file in the smallest gap that holds it. Any old file of that name is kept until the new
// one is safely on the card, so there has to be room for both.
pub fn Volume.save(edit self, name: Str, bytes: [u8]) fails Problem | CardError uses Card {
  checked = check_name(name)
  @store.change((edit draft) => {
    var size: Size = 0
    file = files.begin(edit draft, checked, :known(bytes.size))
    transfer.append(edit draft, file.run, edit size, bytes)
    files.finish(edit draft, file, size)
  })
}

// An unfinished file that's being written. Close it or discard it, or its blocks stay set aside
// until the next mount. After any of those, it's stale.
pub unique type Recording {
  bookmark: Bookmark,

  // How many bytes it holds.
  pub readonly size: Size = 0,
  length: Length,
  seen: Version,
} where bookmark.run.content is :unfinished(_) and size <= bookmark.run.blocks() * block_size

// The blocks that it has been lent so far.
pub fn Recording.run(self) -> Run { @bookmark.run }

// Starts a recording of unknown length, in the first half of the largest gap. If it outgrows
// that, it borrows more from the gap behind it.
pub fn Volume.record(edit self, name: Str) -> Recording fails Problem | CardError uses Card {
  @begin(check_name(name), :unknown)
}

// Starts a file of up to `size` bytes, in the smallest gap that holds it. Unlike `save`, this
// doesn't need the whole file to be in memory.
pub fn Volume.create(edit self, name: Str, size: Size) -> Recording fails Problem | CardError
    uses Card {
  @begin(check_name(name), :known(size))
}

fn Volume.begin(edit self, name: Name, length: Length) -> Recording {
  // No file is freed, and only a gap is taken.
  claim directory.release never called
  claim before directory.occupy(_, site, _) { site.run.is_gap() and site.end == site.run.end }

  bookmark = @store.change((edit draft) => files.begin(edit draft, name, length))
  Recording { bookmark, length, seen: @store.version() }
}

// Adds bytes to a recording. They go straight to the card, so multiples of `block_size` are
// fastest.
//
// If they don't all fit, none are added. If the card fails, the recording's `size` says how many
// bytes are safe, which can be up to a block fewer than before. Either way, it can still be closed.
pub fn Volume.append(edit self, edit recording: Recording, bytes: [u8]) fails Problem | CardError
    uses Card {
  // No file is freed, and data only goes to the recording's own blocks.
  claim directory.release never called
  claim before transfer.append(_, target, _, _) {
    target.start == (old recording.bookmark.run).start
  }

  @store.settle()
  recording.bookmark.segment = files.confirm(edit @store, recording.bookmark, recording.seen)
  recording.seen = @store.version()
  total = Size.of(recording.size + bytes.size) else fail Problem.no_room
  if recording.length is :known(size) and total > size { fail Problem.past_end }
  if total > recording.run().blocks() * block_size {
    recording.bookmark =
      @store.change((edit draft) => files.extend(edit draft, recording.bookmark, total))
    recording.seen = @store.version()
  }

  var written = recording.size
  transfer.append(edit @store, recording.run(), edit written, bytes) catch e {
    recording.size = written
    fail e
  }

  recording.size = written
}

// Makes a recording the finished file of its name, and gives back the blocks that it didn't use
// and those of the old take, all in one step. If the card fails, the recording stays open.
pub fn Volume.close(edit self, recording: Recording) fails Problem | CardError uses Card {
  @store.change((edit draft) => files.finish(edit draft, recording.bookmark, recording.size))
}

// Gives back all of a recording's blocks, and keeps the old take.
pub fn Volume.discard(edit self, recording: Recording) fails Problem | CardError uses Card {
  @store.change((edit draft) => files.discard(edit draft, recording.bookmark))
}

// Turns a finished file into a gap. A recording of that name that's still open isn't affected.
pub fn Volume.remove(edit self, name: Str) fails Problem | CardError uses Card {
  claim before directory.release(_, site) {
    site.run.content is :finished(found, _) and found.bytes() == name.bytes
  }

  checked = check_name(name)
  @store.change((edit draft) => {
    site = files.named(edit draft, checked) else fail Problem.not_found
    directory.release(edit draft, site)
  })
}

// A finished file that's open for reading. It needs no closing, and goes stale if its take is
// replaced or removed.
pub type File {
  bookmark: Bookmark,
  pub readonly size: Size,
  pub readonly position: Size = 0,
  seen: Version,
} where position <= size and size <= bookmark.run.blocks() * block_size

// The blocks that it's in, for a player that streams them from the card by itself. After the file's
// bytes, they hold only zeros.
pub fn File.run(self) -> Run { @bookmark.run }

pub fn Volume.open(edit self, name: Str) -> File fails Problem | CardError uses Card {
  site = files.named(edit @store, check_name(name)) else fail Problem.not_found
  :finished(_, size) = site.run.content else never
  File { bookmark: Bookmark.at(site), size, seen: @store.version() }
}

// Fills `into` with the file's next bytes, and returns how many there were. That's fewer only at
// the end of the file. If it fails, the position hasn't moved.
pub fn Volume.read(edit self, edit file: File, edit into: [u8]) -> Size fails Problem | CardError
    uses Card {
  file.bookmark.segment = files.confirm(edit @store, file.bookmark, file.seen)
  file.seen = @store.version()
  count = min(into.size, file.size - file.position)
  transfer.read(edit @store, file.run(), file.position, edit into[..count])
  file.position += count
  count
}

pub fn File.seek(edit self, position: Size) fails Problem {
  if position > @size { fail :past_end }
  @position = position
}

fn check_name(name: Str) -> Name { run.Name.of(name) else fail Problem.bad_name }
