// A tiny file system that stores each file as one unbroken run of blocks.
//
// Provide the Card port, and then format or mount a Volume. Every change is on the card by the time
// that its call returns, so there's nothing to unmount. A change that fails is undone, though if
// the card is mounted again before another has succeeded, it may turn out to have been made.

pub module

// Nothing on a card, however damaged, may break an index or overflow a sum.
must only panic explicitly

import ./card { Card, CardError, block_size }
import ./internal/coverage { has_file }
import ./internal/directory { Site }
import ./internal/files { Bookmark, has_replaced, nothing }
import ./internal/joining
import ./internal/placement { Length }
import ./internal/problem
import ./internal/room
import ./internal/root { Layout, Version }
import ./internal/run
import ./internal/store { Store, tries }
import ./internal/transfer

pub type Content = run.Content
pub type FileCount = root.FileCount
pub type Name = run.Name
pub type Problem = problem.Problem
pub type Room = room.Room
pub type Run = run.Run

// A mounted card, which holds all of the file system's working memory. Keep one for each card.
// Once `mount` or `format` has succeeded, an earlier one mustn't be used. If they fail, it's safe
// to go on with, though its calls may fail with `:stale` until the card is mounted again.
pub unique type Volume {
  store: Store,

  // How many recordings were found unfinished when the card was mounted, and so were lost.
  pub readonly dropped_takes: Int = 0,
}
  // A wrong read is never forgotten, so a proof about several calls only has to ask at the end.
  claim every pub method { (old self).is_faithful() or not @is_faithful() }

  // Whether a call succeeds or fails, the runs go on covering the data area.
  claim every pub method {
    if @goes_on_from(old self) { @is_sound() and @store.layout() == (old @store).layout() }
  }

  // A mount will find this directory, unless a call has failed since the last change.
  claim every pub method {
    if succeeds and old @store.is_rooted and (old @store).is_repaired() { @store.is_rooted }
  }
  claim every pub method except [each_run, room, append, trim, join_gaps, open, read] {
    if succeeds { @store.is_rooted and @store.is_synced() }
  }

  // A call that fails leaves every run as it was, though an append may keep a longer loan. A trim
  // has its own claim.
  claim every pub method except [append, trim] {
    if fails and @goes_on_from(old self) { @runs() == (old self).runs() }
  }

  // A handle trusts a version that it has seen, so the version never comes back with other runs.
  claim every pub method {
    if @goes_on_from(old self) {
      @store.version().generation > (old @store).version().generation
        or (@store.version() == (old @store).version() and @runs() == (old self).runs())
    }
  }

  // Listing, measuring, opening and reading change no run.
  claim every pub method except [
    save,
    record,
    create,
    append,
    close,
    discard,
    remove,
    trim,
    join_gaps,
  ] {
    if @goes_on_from(old self) { @runs() == (old self).runs() }
  }

  // No block of a file is written, except by the three calls that write to their own, or to repair
  // it.
  claim every pub method except [append, close, trim] {
    if @goes_on_from(old self) { files.keeps_others(old @store, nothing(), @store) }
  }

  // Only a trim that fails leaves a block to be repaired, and the next change repairs it.
  claim every pub method except [trim] { @store.adds_no_repair(old @store) }
  claim every pub method except [each_run, room, trim, join_gaps, open, read] {
    if succeeds { @store.is_repaired() }
  }

// The directory, as the proofs see it.
internal spec fn Volume.runs(self) -> [Run] { @store.outline.runs }

// Whether the card's chain of segments lists those runs, they cover the data area exactly, and no
// two finished files have one name.
internal spec fn Volume.is_sound(self) -> Bool { @store.is_idle() and files.is_sound(@store) }

// Whether each read of the card has given what was last written there.
internal spec fn Volume.is_faithful(self) -> Bool { @store.is_faithful() }

// Whether a run's blocks have the bytes that another's had earlier.
internal spec fn Volume.has_copy(self, earlier: Volume, from: Run, to: Run) -> Bool {
  @store.has_copy(earlier.store, from.start, to.start, from.blocks())
}

// Whether a run's blocks begin with some bytes.
internal spec fn Volume.holds(self, run: Run, bytes: [u8]) -> Bool {
  bytes.size <= run.blocks() * block_size and @store.has_bytes(run.start * block_size, bytes)
}

internal proof fn copy_holds(earlier: Volume, later: Volume, from: Run, to: Run, bytes: [u8]) {
  require earlier.holds(from, bytes), later.has_copy(earlier, from, to), to.is_same_file(from)
  claim later.holds(to, bytes)
}

internal spec fn Volume.can_undo_trim(self, size: Size) -> Bool {
  files.can_undo_trim(@store, size)
}

// What the claims about a call suppose.
spec fn Volume.goes_on_from(self, earlier: Volume) -> Bool { earlier.is_sound() and @is_faithful() }

// Erases the card's directory, and makes one with room for `max_files` files, finished or not.
pub fn Volume.format(max_files: FileCount) -> Volume fails Problem | CardError uses Card {
  claim if succeeds { result.store.is_synced() and result.store.is_repaired() }
  claim if succeeds and result.is_faithful() {
    result.is_sound() and result.store.is_rooted and result.runs().all(run => run.is_gap())
  }

  layout = Layout.of(Card.block_count(), max_files) else fail Problem.card_too_small

  // Going on from the old root makes this one more change, which a power cut can't leave half done.
  var store = Store.open() catch Problem.not_formatted | Problem.damaged { Store.blank(layout) }
  store.check_writable()
  if Card.block_count() >= store.layout().card_blocks { store.repair_block() }
  store.take_over((edit draft) => directory.reset(edit draft, layout))
  Volume { store }
}

// Opens a card that has been formatted, and checks every run in its directory. Recordings that were
// never closed become gaps, and their handles go stale.
//
// If it has to write and the card won't let it, the Volume is read-only. It plays the closed takes,
// and still lists the unfinished ones. Its changes fail with the card's error.
pub fn Volume.mount() -> Volume fails Problem | CardError uses Card {
  Volume.mount_after(proof_only(Volume { store: Store.blank(Layout.smallest()) }))
}

// The same, for a proof that knows which volume last had the card. `earlier` is never built, so it
// can't change what this does.
internal fn Volume.mount_after(earlier: ProofOnly<Volume>) -> Volume {
  claim if succeeds and not result.store.is_read_only() {
    result.store.is_synced() and result.store.is_repaired()
  }

  // Every finished file stays, with its blocks untouched, and nothing else does if it can write.
  claim if succeeds and result.goes_on_from(earlier) and earlier.store.is_rooted {
    result.is_sound()
      and result.store.is_repaired()
      and result.store.data() == earlier.store.data()
      and if result.store.is_read_only() {
        result.runs() == earlier.runs()
      } else {
        result.store.is_rooted and files.has_only_takes(earlier.runs(), result.runs())
      }
  }

  var store = Store.open_after(proof_only(earlier.store))
  if Card.block_count() < store.layout().card_blocks { fail Problem.card_too_small }
  dropped_takes = files.count_unfinished(edit store)
  if not store.is_read_only() { tidy(edit store, dropped_takes > 0) }
  Volume { store, dropped_takes }
}

// Does a mount's writing, or else leaves the store read-only.
fn tidy(edit store: Store, has_unfinished: Bool) {
  proved require store.is_settled() and store.is_synced() and store.is_idle()
  spec was = old store
  spec is_ready = files.is_sound(was) and was.is_rooted and was.is_repaired()

  claim was.is_faithful() or not store.is_faithful()
  claim if succeeds and not store.is_read_only() { store.is_synced() and store.is_repaired() }
  claim if succeeds and store.is_faithful() and is_ready {
    store.is_idle()
      and files.is_sound(store)
      and store.is_repaired()
      and store.data() == was.data()
      and (store.is_rooted or store.is_read_only())
      and if has_unfinished and not store.is_read_only() {
        files.has_only_takes(was.outline.runs, store.outline.runs)
      } else {
        store.outline.runs == was.outline.runs
      }
  }

  store.write_or_become_read_only((edit opened, attempt) => {
    invariant store.has_tried_repair(was) and store.outline == was.outline
    invariant store.is_read_only() == (attempt == tries)
    invariant if attempt == 0 { store.is_settled() and store.is_synced() }
    invariant if is_ready and not has_unfinished { attempt == 0 and store.is_rooted }

    if attempt > 0 { opened.restore_root_unchecked() }
    opened.repair_block()
    if has_unfinished {
      opened.take_over((edit draft) => files.drop_unfinished(edit draft))
    }
  })
}

// Calls `visit` with every file and gap, in the order of their blocks.
pub fn Volume.each_run<E>(edit self, visit: fn(Run) fails E) fails E | Problem | CardError
    uses Card {
  directory.each_run(edit @store, visit)
}

// Returns the bytes in the largest gap and in all of them, and how many more files there can be.
pub fn Volume.room(edit self) -> Room fails Problem | CardError uses Card {
  claim @store.only_read(old @store)
  claim if succeeds and @goes_on_from(old self) {
    result.is_left_by(@runs(), @store.layout().max_files)
  }

  room.measure(edit @store)
}

// Stores a file in the smallest gap that holds it. Any old file of that name is kept until the new
// one is safely on the card, so there has to be room for both.
pub fn Volume.save(edit self, name: Str, bytes: [u8]) fails Problem | CardError uses Card {
  claim if succeeds and @goes_on_from(old self) {
    files.has_saved((old self).runs(), name.bytes, bytes.size, @runs())
      and files.plays(@store, name.bytes, bytes)
  }

  checked = check_name(name)
  @store.change((edit draft) => files.save(edit draft, checked, bytes))
}

// An unfinished file that's being written. Close it or discard it, or its blocks stay set aside
// until the next mount. After any of those, it's stale.
pub unique type Recording {
  bookmark: Bookmark,

  // How many bytes it holds.
  pub readonly size: Size = 0,
  length: Length,
  seen: Version,
} where bookmark.run.content is :unfinished(_) and size <= bookmark.run.blocks() * block_size

// The blocks that it has been lent so far.
pub fn Recording.run(self) -> Run { @bookmark.run }

// Starts a recording of unknown length, in the first half of the largest gap. If it outgrows
// that, it borrows more from the gap behind it.
pub fn Volume.record(edit self, name: Str) -> Recording fails Problem | CardError uses Card {
  claim if succeeds and @goes_on_from(old self) { @has_begun(old self, result, name, :unknown) }

  @begin(check_name(name), :unknown)
}

// Starts a file of up to `size` bytes, in the smallest gap that holds it. Unlike `save`, this
// doesn't need the whole file to be in memory.
pub fn Volume.create(edit self, name: Str, size: Size) -> Recording fails Problem | CardError
    uses Card {
  claim if succeeds and @goes_on_from(old self) { @has_begun(old self, result, name, :known(size)) }

  @begin(check_name(name), :known(size))
}

// Whether the only difference in the files is an empty recording, in the right gap.
spec fn Volume.has_begun(
  self,
  earlier: Volume,
  recording: Recording,
  name: [u8],
  length: Length,
) -> Bool {
  recording.run().content is :unfinished(found)
    and found.bytes() == name
    and recording.size == 0
    and recording.seen == @store.version()
    and has_replaced(earlier.store, nothing(), recording.run(), @store)
    and placement.is_placed(earlier.runs(), recording.run(), length)
}

fn Volume.begin(edit self, name: Name, length: Length) -> Recording {
  // No file is freed, and only a gap is taken.
  claim directory.release never called
  claim before directory.occupy(_, site, _) { site.run.is_gap() and site.end == site.run.end }

  bookmark = @store.change((edit draft) => files.begin(edit draft, name, length))
  Recording { bookmark, length, seen: @store.version() }
}

// Adds bytes to a recording. They go straight to the card, so multiples of `block_size` are
// fastest.
//
// If they don't all fit, none are added. If the card fails, the recording's `size` says how many
// bytes are safe, which can be up to a block fewer than before. Either way, it can still be closed.
pub fn Volume.append(edit self, edit recording: Recording, bytes: [u8]) fails Problem | CardError
    uses Card {
  // No file is freed, and data only goes to the recording's own blocks.
  claim directory.release never called
  claim before transfer.append(_, target, _, _) {
    target.start == (old recording.bookmark.run).start
  }

  // Only its own run changes, by growing, and no other file's block is written.
  spec began = (old recording).run()
  claim recording.run() == Run { ..began, end: recording.run().end }
    and recording.run().end >= began.end
  claim if @goes_on_from(old self) and (old self).recognizes(old recording) {
    (@runs() == (old self).runs() or has_replaced(old @store, began, recording.run(), @store))
      and files.keeps_others(old @store, began, @store)
  }

  claim if @goes_on_from(old self) and (old self).recognizes(old recording) {
    @recognizes(recording)
  }

  // Even after a failure, the card has each byte that `size` counts, and zeros after them.
  claim if succeeds { recording.size == old recording.size + bytes.size }
  claim if @goes_on_from(old self) and not (old @store).needs_repair(began.start, began.end) {
    transfer.has_appended(old @store, began, old recording.size, bytes, recording.size, @store)
  }

  @store.restore_root_and_repair()
  @store.prepare_to_write()
  recording.bookmark.segment = files.confirm(edit @store, recording.bookmark, recording.seen)
  recording.seen = @store.version()
  total = Size.of(recording.size + bytes.size) else fail Problem.no_room
  if recording.length is :known(size) and total > size { fail Problem.past_end }
  if total > recording.run().blocks() * block_size {
    recording.bookmark =
      @store.change((edit draft) => files.extend(edit draft, recording.bookmark, total))
    recording.seen = @store.version()
  }

  prove if @goes_on_from(old self) and (old self).recognizes(old recording) {
    every other in (old self).runs() {
      other.is_gap()
        or other == began
        or other.end <= began.start
        or recording.run().end <= other.start
    }
  } by {
    coverage.runs_are_apart(@runs(), @store.layout())
    coverage.runs_are_apart((old self).runs(), @store.layout())
  }

  var written = recording.size
  transfer.append(edit @store, recording.run(), edit written, bytes) catch e {
    recording.size = written
    fail e
  }

  recording.size = written
}

// A handle is only looked up again if the directory's version has changed. So this has to hold of
// it, as it does of any that this volume made.
spec fn Volume.recognizes(self, recording: Recording) -> Bool {
  recording.seen != @store.version() or has_file(@runs(), recording.run())
}

// Makes a recording the finished file of its name, and gives back the blocks that it didn't use
// and those of the old take, all in one step. If the card fails, the recording stays open.
pub fn Volume.close(edit self, recording: Recording) fails Problem | CardError uses Card {
  claim if @goes_on_from(old self) { files.keeps_others(old @store, recording.run(), @store) }
  claim if succeeds and @goes_on_from(old self) {
    files.has_closed((old self).runs(), recording.run(), recording.size, @runs())
  }

  // The bytes are left as they were recorded, and an empty file's block is zeros.
  spec start = recording.run().start * block_size
  claim if recording.size > 0 and (old self).is_sound() { @store.only_repaired(old @store) }
  claim if succeeds and recording.size == 0 { @store.has_zeros(start, start + block_size) }

  @store.change((edit draft) => files.finish(edit draft, recording.bookmark, recording.size))
}

// Gives back all of a recording's blocks, and keeps the old take.
pub fn Volume.discard(edit self, recording: Recording) fails Problem | CardError uses Card {
  claim if succeeds and @goes_on_from(old self) {
    has_replaced(old @store, recording.run(), nothing(), @store)
  }

  @store.change((edit draft) => files.discard(edit draft, recording.bookmark))
}

// Turns a finished file into a gap. A recording of that name that's still open isn't affected.
pub fn Volume.remove(edit self, name: Str) fails Problem | CardError uses Card {
  claim before directory.release(_, site) {
    site.run.content is :finished(found, _) and found.bytes() == name.bytes
  }

  claim if succeeds and @goes_on_from(old self) {
    files.has_removed((old self).runs(), name.bytes, @runs())
  }

  checked = check_name(name)
  @store.change((edit draft) => files.remove(edit draft, checked))
}

// Keeps just the first `size` bytes of a finished file, frees the blocks that it no longer needs,
// and returns its run. If that's the size that it has, nothing is written.
//
// If the card fails, the take is whole at its old size. But on a card for one or two files, a trim
// to part of a block may have been made all the same. If the block that it has to pad is worn,
// the take may lose that one block.
pub fn Volume.trim(edit self, name: Str, size: Size) -> Run fails Problem | CardError uses Card {
  // Only the take of that name changes, and no other file's block is written.
  spec was = (old self).runs()
  claim if succeeds and @goes_on_from(old self) {
    any file in was {
      files.is_take(file, name.bytes)
        and files.is_trimmed_as(file, size, result)
        and has_replaced(old @store, file, result, @store)
    }
  }

  claim if @goes_on_from(old self) {
    every run: Run {
      files.is_take(run, name.bytes) or has_file(@runs(), run) == has_file(was, run)
    }
  }

  claim if @goes_on_from(old self) { files.keeps_all_but(old @store, name.bytes, @store) }

  // If it gets shorter, that's on the card, and it has its first bytes and then zeros.
  claim if succeeds and @goes_on_from(old self) and not was.has(result) {
    @store.is_rooted and @store.is_synced() and @store.is_repaired()
  }

  spec can_undo = (old self).can_undo_trim(size)
  claim if succeeds and @goes_on_from(old self) and can_undo and (old @store).is_repaired() {
    if was.has(result) {
      @store.data() == (old @store).data()
    } else {
      files.has_first_bytes(old @store, result, size, @store)
    }
  }

  // If it fails, it's undone, though one of that take's blocks may be left for a repair.
  claim if fails and @goes_on_from(old self) and can_undo { @runs() == was }
  claim if @goes_on_from(old self) and not @store.adds_no_repair(old @store) {
    fails and any file in was {
      files.is_take(file, name.bytes) and @store.needs_repair(file.start, file.end)
    }
  }

  // As in a join, the directory is read before a change begins, since that can write.
  checked = check_name(name)
  @store.check_can_change()
  site = files.named(edit @store, checked) else fail Problem.not_found
  :finished(_, had) = site.run.content else never
  if size > had { fail Problem.past_end }
  proof if (old self).is_sound() { coverage.runs_are_apart(was, (old @store).layout()) }
  if size == had {
    @make_playable(site.run)
    return site.run
  }

  @shorten(site, size)
}

fn Volume.shorten(edit self, site: Site, size: Size) -> Run {
  require site.run.is_storable(), site.run.content is :finished(_, had) and size < had
  spec was = old @store
  spec is_ready = (old self).is_sound() and site.is_in(was)

  claim was.is_faithful() or not @is_faithful()
  claim @store.adds_no_repair(was) or @store.needs_repair(site.run.start, site.run.end)
  claim if succeeds { files.is_trimmed_as(site.run, size, result) }
  claim if succeeds {
    @store.is_rooted and @store.is_synced() and @store.is_repaired()
  }

  claim if is_ready and @is_faithful() {
    @is_sound()
      and @store.layout() == was.layout()
      and @store.only_wrote_or_repaired(was, site.run.start, site.run.end)
  }

  claim if succeeds and is_ready and @is_faithful() { has_replaced(was, site.run, result, @store) }
  claim if is_ready and @is_faithful() {
    if @store.version() == was.version() {
      fails and @runs() == was.outline.runs
    } else {
      @store.version().generation > was.version().generation
        and (succeeds or not files.can_undo_trim(was, size))
        and has_replaced(was, site.run, files.trimmed(site.run, size), @store)
    }
  }

  claim if succeeds
      and is_ready
      and @is_faithful()
      and files.can_undo_trim(was, size)
      and was.is_repaired() {
    files.has_first_bytes(was, result, size, @store)
  }

  // A player may be streaming the take's blocks, so a torn one isn't left for the next call.
  shorter = @store.change((edit draft) => files.trim(edit draft, site, size)) catch e {
    @make_playable(site.run) catch _ {}
    fail e
  }

  @store.finish_padding()
  shorter
}

// Makes a take's blocks fit to be played, if a failed trim has left one that may not be. If the
// card fails that repair, they may be fit all the same.
fn Volume.make_playable(edit self, file: Run) {
  claim @store.has_tried_repair(old @store)
  claim if succeeds and @store.needs_repair(file.start, file.end) {
    last Store.is_unharmed returned true
  }

  claim if (old @store).is_repaired() { identical(self, old self) }

  if not @store.needs_repair(file.start, file.end) { return }
  @store.restore_root_and_repair() catch CardError(e) {
    if not @store.is_unharmed() { fail e }
  }
}

// Moves the one take that leaves the largest gap the largest, and returns its new run. If no move
// would make that gap larger, it writes nothing and returns none.
//
// The take is copied through `buffer`, so a larger one takes fewer transfers. It may be empty.
pub fn Volume.join_gaps(edit self, edit buffer: [u8]) -> Run? fails Problem | CardError uses Card {
  // Just one finished take moves, with every byte of its blocks, to the one place that it could go.
  spec was = (old self).runs()
  claim if succeeds and @goes_on_from(old self) and result is some(moved) {
    (any file in was { files.has_moved(old @store, file, moved, @store) })
      and any at in 0..was.size {
        was[at].start == moved.start and placement.is_destination(was, at, moved.blocks())
      }
  }

  claim if succeeds and result is not none { @store.is_rooted and @store.is_synced() }
  claim if succeeds and result is none and (old self).is_sound() {
    @store.only_read(old @store) and @runs() == was
  }

  // A change can write as soon as it begins, so the move is chosen first. That mustn't go by
  // segments which a failed mount or format has reused.
  @store.check_can_change()
  chosen = try joining.choose_move(edit @store)
  @store.change((edit draft) => files.move(edit draft, chosen, edit buffer))
  prove if @goes_on_from(old self) {
    files.has_moved(old @store, chosen.file, chosen.moved(), @store)
  }

  chosen.moved()
}

// A finished file that's open for reading. It needs no closing, follows its take when that
// moves, and goes stale if it's replaced, removed or made shorter.
pub type File {
  bookmark: Bookmark,
  pub readonly size: Size,
  pub readonly position: Size = 0,
  seen: Version,
} where position <= size and size <= bookmark.run.blocks() * block_size

// The blocks that it's in, for a player that streams them from the card by itself. After the file's
// bytes, they hold only zeros. After a move, these are the old blocks until the next `read`.
pub fn File.run(self) -> Run { @bookmark.run }

// A file is only looked up again if the directory's version has changed, as a recording is.
internal spec fn Volume.can_trust(self, file: File) -> Bool {
  file.seen != @store.version() or @runs().has(file.run())
}

pub fn Volume.open(edit self, name: Str) -> File fails Problem | CardError uses Card {
  claim if succeeds and @goes_on_from(old self) {
    has_file(@runs(), result.run()) and files.is_take(result.run(), name.bytes)
  }

  claim if succeeds and @store.needs_repair(result.run().start, result.run().end) {
    last Store.is_unharmed returned true
  }

  claim if succeeds {
    result.run().content is :finished(_, size) and result.size == size and result.position == 0
  }

  site = files.named(edit @store, check_name(name)) else fail Problem.not_found
  :finished(_, size) = site.run.content else never
  @make_playable(site.run)
  File { bookmark: Bookmark.at(site), size, seen: @store.version() }
}

// Fills `into` with the file's next bytes, and returns how many there were. That's fewer only at
// the end of the file. If it fails, the position hasn't moved.
pub fn Volume.read(edit self, edit file: File, edit into: [u8]) -> Size fails Problem | CardError
    uses Card {
  // It gives the bytes that were last written to those places in the file's blocks.
  claim if succeeds and @is_faithful() {
    result <= into.size
      and @store.agrees(file.run().start * block_size + old file.position, into[..result])
  }

  // It never plays a block that a failed trim may have torn, unless it has just checked it.
  claim if succeeds and @store.needs_repair(file.run().start, file.run().end) {
    last Store.is_unharmed returned true
  }

  // It only plays its own take, wherever that is now, and only if it's still there.
  claim file.run().is_same_file((old file).run())
  claim if old file.seen == @store.version() { file.run() == (old file).run() }
  claim if succeeds and @goes_on_from(old self) and (old self).can_trust(old file) {
    @runs().has(file.run())
  }

  claim if succeeds { result == min(into.size, file.size - old file.position) }
  claim file.position == old file.position + if succeeds { result } else { 0 }

  file.bookmark = files.follow(edit @store, file.bookmark, file.seen)
  file.seen = @store.version()
  @make_playable(file.run())
  count = min(into.size, file.size - file.position)
  transfer.read(edit @store, file.run(), file.position, edit into[..count])
  file.position += count
  count
}

pub fn File.seek(edit self, position: Size) fails Problem {
  if position > @size { fail :past_end }
  @position = position
}

fn check_name(name: Str) -> Name { run.Name.of(name) else fail Problem.bad_name }
