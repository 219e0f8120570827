// The steps in a file's life. Those that edit the directory are parts of a change.

import ./directory { Site }
import ./placement { Length }
import ./problem { Problem }
import ./root { Version, file_limit }
import ./run { Name, Run, blocks_for }
import ./segment { SegmentId }
import ./store { Store }

// A file's run, and the segment that it was last seen in. That spares an open file a walk through
// the whole directory, which could stall its stream.
pub data Bookmark { run: Run, segment: SegmentId }

pub fn Bookmark.at(site: Site) -> Bookmark {
  Bookmark { run: site.run, segment: site.place.segment }
}

// Sets blocks aside for a new file, which is unfinished until `finish`.
pub fn begin(edit store: Store, name: Name, length: Length) -> Bookmark {
  // The file goes in the gap that was chosen for its length.
  claim before directory.occupy(_, site, file) {
    last placement.choose_gap(_, length) returned chosen
      and chosen == site
      and file.start == site.run.start
  }

  site = placement.choose_gap(edit store, length)
  blocks = match length {
    :known(size) => blocks_for(size)
    :unknown => placement.loan(site.run.blocks())
  }

  file = Run {
    start: site.run.start,
    end: site.run.start + blocks,
    content: :unfinished(name),
    stamp: store.draft.version.generation,
  }

  directory.occupy(edit store, site, file)
  Bookmark { run: file, segment: site.place.segment }
}

// Lends an unfinished file enough of the gap behind it to hold `size` bytes, and then some.
pub fn extend(edit store: Store, file: Bookmark, size: Size) -> Bookmark {
  require file.run.content is :unfinished(_)

  site = site_of(edit store, file)
  needed_end = file.run.start + blocks_for(size)
  if needed_end > site.end { fail Problem.no_room }
  longer = Run { ..file.run, end: needed_end + placement.loan(site.end - needed_end) }
  directory.occupy(edit store, site, longer)
  Bookmark { run: longer, segment: site.place.segment }
}

// Finishes a file in place of any other of its name, and gives back the blocks that it didn't use.
pub fn finish(edit store: Store, file: Bookmark, size: Size) {
  require file.run.content is :unfinished(_), blocks_for(size) <= file.run.blocks()

  // The only file that's freed is a finished one of the same name.
  claim before directory.release(_, site) {
    site.run.content is :finished(name, _) and file.run.content == :unfinished(name)
  }

  claim before directory.occupy(_, site, _) { site.run == file.run }

  :unfinished(name) = file.run.content else never
  if named(edit store, name) is some(old_take) { directory.release(edit store, old_take) }
  finished = Run {
    ..file.run,
    end: file.run.start + blocks_for(size),
    content: :finished(name, size),
  }

  site = site_of(edit store, file)
  directory.occupy(edit store, site, finished)

  // An empty file still has a block, which would otherwise hold whatever was there before.
  if size == 0 { store.write_part(finished.start, 0, []) }
}

// Turns an unfinished file into a gap.
pub fn discard(edit store: Store, file: Bookmark) {
  claim before directory.release(_, site) { site.run == file.run }

  site = directory.find(edit store, run => run == file.run) else fail Problem.stale
  directory.release(edit store, site)
}

// Turns every unfinished file into a gap, and returns how many there were.
pub fn drop_unfinished(edit store: Store) -> Int {
  claim before directory.release(_, site) { site.run.content is :unfinished(_) }

  var dropped = 0
  while directory.find(edit store, run => run.content is :unfinished(_)) is some(site) {
    // A card that silently ignores writes would otherwise keep this going forever.
    if dropped >= file_limit { fail Problem.damaged }
    directory.release(edit store, site)
    dropped += 1
  }

  dropped
}

// Finds the finished file that has a name.
pub fn named(edit store: Store, name: Name) -> Site? {
  claim if succeeds and result is some(site) {
    site.run.content is :finished(found, _) and found == name
  }

  directory.find(edit store, run => run.content is :finished(found, _) and found == name)
}

// Finds a file that was seen earlier, and fails if it's no longer there.
fn site_of(edit store: Store, file: Bookmark) -> Site {
  claim if succeeds { result.run == file.run }

  directory.find_again(edit store, file.run, file.segment) else fail Problem.stale
}

// Fails if a file has gone since the directory was at version `seen`, and otherwise returns the
// segment that it's in. It only has to look if the directory has changed.
pub fn confirm(edit store: Store, file: Bookmark, seen: Version) -> SegmentId {
  if seen == store.version() { file.segment } else { site_of(edit store, file).place.segment }
}
