// The directory is a chain of segments that lists every run of the data area in order. Free space
// is just the runs that are gaps, and two gaps never touch.

import ../card { Blocks }
import ./chain { Place }
import ./problem { Problem }
import ./root { Layout, min_runs }
import ./run { Run }
import ./segment { SegmentId, first_segment, max_runs }
import ./store { Store }

// Makes the whole data area one gap, as part of a change.
pub fn reset(edit store: Store, layout: Layout) {
  store.reset(layout)
  store.update(first_segment, (edit block) => {
    segment.put(edit block, 0, 0, Run.gap(layout.data_start(), layout.card_blocks))
  })
}

// Reads the runs in order.
pub type Cursor {
  segment: SegmentId = first_segment,
  pub readonly index: Size = 0,

  // The block at which the next run has to start.
  pub readonly position: Size,
  follows_gap: Bool = false,
}

pub fn Cursor.new(store: Store) -> Cursor { Cursor { position: store.layout().data_start() } }

// Starts at the segment `hint` if the chain still leads from there to a given block, and otherwise
// at the beginning. A segment that has left the chain has no runs.
fn Cursor.near(edit store: Store, hint: SegmentId, block: Blocks) -> Cursor {
  if hint >= store.draft.used_segments { return Cursor(store) }
  store.load(hint)
  if segment.count(store.buffer) == 0 { return Cursor(store) }
  position = segment.get(store.buffer, 0).start
  if store.layout().data_start() <= position <= block {
    Cursor { segment: hint, position }
  } else {
    Cursor(store)
  }
}

// Returns the next run, and fails if the directory breaks any of its rules.
pub fn Cursor.next(edit self, edit store: Store) -> Run? {
  // Each run begins where the last one ended, and the walk only stops at the end of the card.
  claim if succeeds {
    match result {
      some(run) => run.start == old @position and run.end == @position and 1 <= @index <= max_runs
      none => @position == old @position and @position == store.layout().card_blocks
    }
  }

  store.load(@segment)
  if @index == segment.count(store.buffer) {
    following = segment.next(store.buffer) else {
      if @position != store.layout().card_blocks { fail Problem.damaged }
      return none
    }

    if @index < min_runs { fail Problem.damaged }
    store.load(following)
    @segment = following
    @index = 0
  }

  run = segment.get(store.buffer, @index)
  if run.start != @position or run.end > store.layout().card_blocks { fail Problem.damaged }
  if run.is_gap() and @follows_gap { fail Problem.damaged }
  @index += 1
  @position = run.end
  @follows_gap = run.is_gap()
  run
}

// Calls `visit` with each run, in order.
pub fn each_run<E>(edit store: Store, visit: fn(Run) fails E) {
  var cursor = Cursor(store)
  while cursor.next(edit store) is some(run) { visit(run) }
}

// Where the run that `next` has just returned is stored.
pub fn Cursor.place(self) -> Place {
  require 1 <= @index <= max_runs

  Place { segment: @segment, index: @index - 1 }
}

// A run together with any gap on either side of it, which make up the blocks `start..end`. It only
// describes the directory until that's next edited.
pub data Site { start: Blocks, start_place: Place, run: Run, place: Place, end: Blocks }
  where start <= run.start and run.end <= end

// The site of a run that has no gap beside it, as a gap never has.
pub fn Site.alone(run: Run, place: Place) -> Site {
  Site { start: run.start, start_place: place, run, place, end: run.end }
}

// Returns the site of the first run that matches.
pub fn find(edit store: Store, matches: pure fn(Run) -> Bool) -> Site? {
  find_from(edit store, Cursor(store), matches)
}

// Finds a run that was last seen in the segment `hint`, usually with one read. The site may leave
// out a gap before the run, so it's not for `release`.
pub fn find_again(edit store: Store, run: Run, hint: SegmentId) -> Site? {
  claim if succeeds and result is some(site) { site.run == run }

  cursor = Cursor.near(edit store, hint, run.start)
  site = try find_from(edit store, cursor, found => found.start >= run.start)
  if site.run == run { site } else { none }
}

fn find_from(edit store: Store, from: Cursor, matches: pure fn(Run) -> Bool) -> Site? {
  claim if succeeds and result is some(site) { matches(site.run) }

  var cursor = from, gap_before: (Blocks, Place)? = none
  while cursor.next(edit store) is some(run) {
    place = cursor.place()
    if matches(run) {
      (start, start_place) = gap_before else (run.start, place)
      end = if cursor.next(edit store) is some(after) and after.is_gap() {
        after.end
      } else {
        run.end
      }

      return Site { start, start_place, run, place, end }
    }

    gap_before = if run.is_gap() { (run.start, place) } else { none }
  }

  none
}

// Replaces the site's run with a file that starts at the same block. The file may reach into the
// gap behind it, and whatever it doesn't take becomes a gap.
pub fn occupy(edit store: Store, site: Site, file: Run) {
  require file.start == site.run.start, file.end <= site.end, file.is_trimmed()

  overwrite(edit store, site.place, file, site.end)
  if file.end < site.end {
    chain.insert_after(edit store, site.place, Run.gap(file.end, site.end))
  }
}

// Turns the whole site into one gap.
pub fn release(edit store: Store, site: Site) {
  overwrite(edit store, site.start_place, Run.gap(site.start, site.end), site.end)
}

// Replaces the runs from `place` up to the block `end` with one run.
fn overwrite(edit store: Store, place: Place, run: Run, end: Blocks) {
  require run.is_trimmed()

  var reached = chain.exchange(edit store, place, run).end
  while reached < end {
    removed = chain.remove_after(edit store, place)
    if removed.start != reached { fail Problem.damaged }
    reached = removed.end
  }
}
