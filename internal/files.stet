// The steps in a file's life. Those that edit the directory are parts of a change.

part files_view

import ../card { block_size }
import ./coverage { has_file, replaces }
import ./directory { Cursor, Site }
import ./joining { Move }
import ./placement { Length }
import ./problem { Problem }
import ./root { Version, file_limit }
import ./run { Name, Run, blocks_for }
import ./segment { SegmentId }
import ./store { Store }
import ./transfer

// A file's run, and the segment that it was last seen in. That spares an open file a walk through
// the whole directory, unless a change has moved its run to an earlier segment.
pub data Bookmark { run: Run, segment: SegmentId }

pub fn Bookmark.at(site: Site) -> Bookmark {
  Bookmark { run: site.run, segment: site.place.segment }
}

// Sets blocks aside for a new file, which is unfinished until `finish`.
pub fn begin(edit store: Store, name: Name, length: Length) -> Bookmark {
  proved require store.is_settled()

  // The file goes in the gap that was chosen for its length.
  claim before directory.occupy(_, site, file) {
    last placement.choose_gap(_, length) returned chosen
      and chosen == site
      and file.start == site.run.start
  }

  spec was = old store
  claim store.follows(was)
  claim if succeeds { result.run.content == :unfinished(name) }
  claim if succeeds and store.is_faithful() and is_sound(was) {
    has_replaced(was, nothing(), result.run, store)
      and placement.is_placed(was.outline.runs, result.run, length)
  }

  site = placement.choose_gap(edit store, length)
  blocks = match length {
    :known(size) => blocks_for(size)
    :unknown => placement.loan(site.run.blocks())
  }

  file = Run {
    start: site.run.start,
    end: site.run.start + blocks,
    content: :unfinished(name),
    stamp: store.draft.version.generation,
  }

  directory.occupy(edit store, site, file)
  Bookmark { run: file, segment: site.place.segment }
}

// Lends an unfinished file enough of the gap behind it to hold `size` bytes, and then some.
pub fn extend(edit store: Store, file: Bookmark, size: Size) -> Bookmark {
  require file.run.content is :unfinished(_)
  proved require store.is_settled()
  spec was = old store

  claim store.follows(was)
  claim if succeeds {
    result.run == Run { ..file.run, end: result.run.end }
      and size <= result.run.blocks() * block_size
  }

  claim if succeeds and store.is_faithful() and is_sound(was) {
    has_file(was.outline.runs, file.run) and has_replaced(was, file.run, result.run, store)
  }

  site = site_of(edit store, file)
  needed_end = file.run.start + blocks_for(size)
  if needed_end > site.end { fail Problem.no_room }
  longer = Run { ..file.run, end: needed_end + placement.loan(site.end - needed_end) }
  directory.occupy(edit store, site, longer)
  Bookmark { run: longer, segment: site.place.segment }
}

// Finishes a file in place of any other of its name, and gives back the blocks that it didn't use.
pub fn finish(edit store: Store, file: Bookmark, size: Size) {
  require file.run.content is :unfinished(_), blocks_for(size) <= file.run.blocks()
  proved require store.is_settled()

  // The only file that's freed is a finished one of the same name.
  claim before directory.release(_, site) {
    site.run.content is :finished(name, _) and file.run.content == :unfinished(name)
  }

  claim before directory.occupy(_, site, _) { site.run == file.run }

  spec was = old store
  claim store.keeps_saved(was) and store.only_wrote(was, file.run.start, file.run.start + 1)
  claim if size > 0 { store.data() == was.data() }
  claim if succeeds and size == 0 {
    store.has_zeros(file.run.start * block_size, (file.run.start + 1) * block_size)
  }

  claim if store.is_faithful() and is_sound(was) { keeps_others(was, file.run, store) }

  claim if succeeds and store.is_faithful() and is_sound(was) {
    is_sound(store)
      and has_file(was.outline.runs, file.run)
      and has_closed(was.outline.runs, file.run, size, store.outline.runs)
  }

  :unfinished(name) = file.run.content else never
  if named(edit store, name) is some(old_take) { directory.release(edit store, old_take) }
  finished = Run {
    ..file.run,
    end: file.run.start + blocks_for(size),
    content: :finished(name, size),
  }

  site = site_of(edit store, file)
  spec freed = store
  directory.occupy(edit store, site, finished)
  prove if store.is_faithful() and is_sound(was) {
    is_sound(freed) and every run: Run {
      has_file(freed.outline.runs, run)
        == (has_file(was.outline.runs, run) and not is_take(run, name.bytes()))
    }
  }

  prove every run: Run { is_finished_as(file.run, size, run) == (run == finished) }
  prove if store.is_faithful() and is_sound(was) { is_sound(store) }

  proof if is_sound(was) { coverage.runs_are_apart(was.outline.runs, was.layout()) }

  // An empty file still has a block, which would otherwise hold whatever was there before.
  if size == 0 { store.write_part(finished.start, 0, []) }
}

// Makes a whole file, in place of any other of its name.
pub fn save(edit store: Store, name: Name, bytes: [u8]) {
  proved require store.is_settled()
  spec was = old store

  claim store.keeps_saved(was)
  claim if store.is_faithful() and is_sound(was) { keeps_others(was, nothing(), store) }
  claim if succeeds and store.is_faithful() and is_sound(was) {
    is_sound(store) and has_saved(was.outline.runs, name.bytes(), bytes.size, store.outline.runs)
  }

  claim if succeeds and store.is_faithful() and is_sound(was) { plays(store, name.bytes(), bytes) }

  var size: Size = 0
  file = begin(edit store, name, :known(bytes.size))
  proof if store.is_faithful() and is_sound(was) {
    coverage.runs_are_apart(was.outline.runs, was.layout())
  }

  prove if store.is_faithful() and is_sound(was) {
    every other in was.outline.runs {
      other.is_gap() or other.end <= file.run.start or file.run.end <= other.start
    }
  }

  transfer.append(edit store, file.run, edit size, bytes)
  finish(edit store, file, size)
  spec finished = Run { ..file.run, content: :finished(name, size) }
  prove if store.is_faithful() and is_sound(was) { store.outline.runs.has(finished) }
}

// Turns the finished file of a name into a gap.
pub fn remove(edit store: Store, name: Name) {
  proved require store.is_settled()
  claim store.follows(old store)
  claim if succeeds and store.is_faithful() and is_sound(old store) {
    is_sound(store) and has_removed((old store).outline.runs, name.bytes(), store.outline.runs)
  }

  site = named(edit store, name) else fail Problem.not_found
  directory.release(edit store, site)
}

// Cuts a finished file down to `size` bytes and then zeros, and returns its new run.
pub fn trim(edit store: Store, site: Site, size: Size) -> Run {
  require site.run.is_storable(), site.run.content is :finished(_, had) and size < had
  proved require store.is_settled() and store.is_repaired()
  spec was = old store
  spec is_ready = is_sound(was) and site.is_in(was) and was.saved.layout == was.draft.layout

  claim store.keeps_saved(was)
  claim if succeeds {
    is_trimmed_as(site.run, size, result) and result == trimmed(site.run, size)
  }

  claim if store.is_faithful() and is_ready { store.only_wrote(was, site.run.start, site.run.end) }
  claim if succeeds and store.is_faithful() and is_ready {
    has_replaced(was, site.run, result, store)
  }

  // Only this file's last block can be left for a repair.
  claim store.is_repaired() or store.needs_repair(site.run.start, site.run.start + blocks_for(size))
  claim if can_undo_trim(was, size) { not store.has_drafted_repair() }
  claim if succeeds and store.is_faithful() and is_ready and can_undo_trim(was, size) {
    has_first_bytes(was, result, size, store)
  }

  :finished(name, _) = site.run.content else never
  shorter = Run {
    ..site.run,
    end: site.run.start + blocks_for(size),
    content: :finished(name, size),
  }

  directory.shorten(edit store, site, shorter)

  kept = size - (shorter.blocks() - 1) * block_size
  if kept < block_size { store.pad_block(shorter.end - 1, kept) }
  shorter
}

// Turns an unfinished file into a gap.
pub fn discard(edit store: Store, file: Bookmark) {
  proved require store.is_settled()
  claim before directory.release(_, site) { site.run == file.run }
  claim store.follows(old store)
  claim if succeeds and store.is_faithful() and is_sound(old store) and not file.run.is_gap() {
    has_replaced(old store, file.run, nothing(), store)
  }

  site = directory.find(edit store, run => run == file.run) else fail Problem.stale
  directory.release(edit store, site)
}

// Copies a finished file to the front of a gap, and frees its old blocks.
pub fn move(edit store: Store, chosen: Move, edit buffer: [u8]) {
  require chosen.file.is_storable()
  proved require store.is_settled()
  spec was = old store
  spec is_ready = is_sound(was) and chosen.is_allowed(was)

  claim store.keeps_saved(was)
  claim if store.is_faithful() and is_ready { keeps_others(was, nothing(), store) }
  claim if succeeds and store.is_faithful() and is_ready {
    has_moved(was, chosen.file, chosen.moved(), store)
  }

  moved = chosen.moved()
  proof if is_ready { coverage.runs_are_apart(was.outline.runs, was.layout()) }
  prove if is_ready {
    every other in was.outline.runs {
      other.is_gap() or other.end <= moved.start or moved.end <= other.start
    }
  }

  transfer.copy_run(edit store, chosen.file, moved, edit buffer)

  // Freeing the old blocks first could join them to the gap. This way round, the file is listed
  // twice for a moment, but even a full directory has the segments for one more run.
  directory.occupy(edit store, chosen.gap, moved)
  site = directory.find(edit store, run => run == chosen.file) else fail Problem.damaged
  directory.release(edit store, site)
  store.count_move()
}

// This walks to the end of the directory, and so checks all of it.
pub fn count_unfinished(edit store: Store) -> Int {
  spec was = old store

  claim if succeeds { last Cursor.next returned none }
  claim store.only_read(was)
  claim if succeeds and store.is_faithful() and is_sound(was) and result <= 0 {
    every run in was.outline.runs { run.content is not :unfinished(_) }
  }

  var cursor = Cursor(store), count = 0
  while cursor.next(edit store) is some(run) {
    invariant store.only_read(was) and 0 <= count <= cursor.position
    invariant if store.is_faithful() and is_sound(was) {
      0 <= cursor.passed(was) <= was.outline.runs.size
        and (count > 0 or every at in 0..cursor.passed(was) {
          was.outline.runs[at].content is not :unfinished(_)
        })
    }

    if run.content is :unfinished(_) { count += 1 }
  }

  count
}

// Turns every unfinished file into a gap.
pub fn drop_unfinished(edit store: Store) {
  proved require store.is_settled()
  claim before directory.release(_, site) { site.run.content is :unfinished(_) }

  // Every finished file stays, and nothing else does.
  spec was = old store
  claim store.follows(was)
  claim if succeeds and store.is_faithful() and is_sound(was) {
    is_sound(store) and has_only_takes(was.outline.runs, store.outline.runs)
  }

  var dropped = 0
  while directory.find(edit store, run => run.content is :unfinished(_)) is some(site) {
    invariant store.follows(was)
    invariant if store.is_faithful() and is_sound(was) {
      is_sound(store) and every run: Run {
        if run.content is :finished(_, _) {
          has_file(store.outline.runs, run) == has_file(was.outline.runs, run)
        }
      }
    }

    // A card that silently ignores writes would otherwise keep this going forever.
    if dropped >= file_limit { fail Problem.damaged }
    directory.release(edit store, site)
    dropped += 1
  }
}

// Finds the finished file that has a name.
pub fn named(edit store: Store, name: Name) -> Site? {
  claim if succeeds and result is some(site) {
    site.run.content is :finished(found, _) and found == name and site.run.is_storable()
  }

  claim store.only_read(old store)
  claim if succeeds and store.is_faithful() and directory.is_sound(old store) {
    match result {
      some(site) => site.is_whole(store)
      none => every run in store.outline.runs { not is_take(run, name.bytes()) }
    }
  }

  directory.find(edit store, run => run.content is :finished(found, _) and found == name)
}

// Finds a file that was seen earlier, and fails if it's no longer there.
fn site_of(edit store: Store, file: Bookmark) -> Site {
  claim if succeeds { result.run == file.run }
  claim store.only_read(old store)
  claim if succeeds and store.is_faithful() and directory.is_sound(old store) {
    result.is_in(store)
  }

  directory.find_again(edit store, file.run, file.segment) else fail Problem.stale
}

// Fails if a file has gone since the directory was at version `seen`, and otherwise returns the
// segment that it's in. It only has to look if the directory has changed.
pub fn confirm(edit store: Store, file: Bookmark, seen: Version) -> SegmentId {
  claim store.only_read(old store)
  claim if succeeds and store.is_faithful() and directory.is_sound(old store) {
    seen == store.version() or store.outline.runs.has(file.run)
  }

  if seen == store.version() { file.segment } else { site_of(edit store, file).place.segment }
}

// The same for a finished file, which may have moved. It's only searched for if some take has, so
// that one which has gone doesn't otherwise cost a walk through the whole directory.
pub fn follow(edit store: Store, file: Bookmark, seen: Version) -> Bookmark {
  claim store.only_read(old store)
  claim if succeeds { result.run.is_same_file(file.run) }
  claim if succeeds and seen == store.version() { result.run == file.run }
  claim if succeeds and store.is_faithful() and directory.is_sound(old store) {
    seen == store.version() or store.outline.runs.has(result.run)
  }

  if seen == store.version() { return file }
  var site = directory.find_again(edit store, file.run, file.segment)
  if site is none and seen.moves != store.version().moves {
    site = directory.find(edit store, run => run.is_same_file(file.run))
  }

  Bookmark.at(site else fail Problem.stale)
}
