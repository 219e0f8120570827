// The directory is a chain of segments that lists every run of the data area in order. Free space
// is just the runs that are gaps, and two gaps never touch.

import ../card { Blocks }
import ./chain { Place }
import ./coverage
import ./outline { Outline }
import ./problem { Problem }
import ./root { Layout, min_runs }
import ./run { Run }
import ./segment { SegmentId, first_segment, max_runs }
import ./store { Store }

// Whether the chain lists `store.outline.runs`, and those cover the data area.
pub spec fn is_sound(store: Store) -> Bool {
  chain.is_sound(store) and coverage.covers(store.outline.runs, store.layout())
}

// Makes the whole data area one gap, as part of a change.
pub fn reset(edit store: Store, layout: Layout) {
  proved require store.is_settled()
  claim if succeeds and store.is_faithful() {
    is_sound(store)
      and store.layout() == layout
      and store.outline.runs == [Run.gap(layout.data_start(), layout.card_blocks)]
  }

  whole = Run.gap(layout.data_start(), layout.card_blocks)
  store.reset(layout)
  store.update(first_segment, (edit block) => segment.put(edit block, 0, 0, whole))
  store.outline = proof_only(Outline.of([whole]))
}

// Reads the runs in order.
pub type Cursor {
  segment: SegmentId = first_segment,
  pub readonly index: Size = 0,

  // The block at which the next run has to start.
  pub readonly position: Size,
  follows_gap: Bool = false,
}

// How many runs come before the cursor, or -1 if it isn't in the chain.
pub spec fn Cursor.passed(self, store: Store) -> Int {
  count = chain.count_of(store, @segment)
  if count > 0 and @index <= count { chain.start_of(store, @segment) + @index } else { -1 }
}

pub fn Cursor.new(store: Store) -> Cursor {
  claim if is_sound(store) { result.passed(store) == 0 }

  Cursor { position: store.layout().data_start() }
}

// Starts at the segment `hint` if the chain still leads from there to a given block, and otherwise
// at the beginning. A segment that has left the chain has no runs, or is garbled or worn.
fn Cursor.near(edit store: Store, hint: SegmentId, block: Blocks) -> Cursor {
  claim store.only_read(old store)
  claim if succeeds and store.is_faithful() and is_sound(old store) { result.passed(store) >= 0 }

  if hint >= store.draft.used_segments { return Cursor(store) }

  // Even a passing failure only costs a longer walk, which reads the segment again if it's in use.
  is_loaded = store.try_load(hint) catch _ { false }
  if not is_loaded or segment.count(store.buffer) == 0 { return Cursor(store) }
  position = segment.get(store.buffer, 0).start
  if store.layout().data_start() <= position <= block {
    Cursor { segment: hint, position }
  } else {
    Cursor(store)
  }
}

// Returns the next run, and fails if the directory breaks any of its rules.
pub fn Cursor.next(edit self, edit store: Store) -> Run? {
  // Each run begins where the last one ended, and the walk only stops at the end of the card.
  claim if succeeds {
    match result {
      some(run) => run.start == old @position and run.end == @position and 1 <= @index <= max_runs
      none => @position == old @position and @position == store.layout().card_blocks
    }
  }

  claim if succeeds and result is some(run) { run.is_storable() }

  // It gives each of the directory's runs in turn.
  spec passed = (old self).passed(old store)
  claim store.only_read(old store)
  claim never fails Problem.no_room
  claim if succeeds and store.is_faithful() and is_sound(old store) and passed >= 0 {
    match result {
      some(run) => store.outline.runs.get(passed) == run
        and @passed(store) == passed + 1
        and chain.index_of(store, @place()) == passed
      none => passed == store.outline.runs.size
    }
  }

  store.load(@segment)
  if @index == segment.count(store.buffer) {
    following = segment.next(store.buffer) else {
      if @position != store.layout().card_blocks { fail Problem.damaged }
      return none
    }

    if @index < min_runs { fail Problem.damaged }
    store.load(following)
    @segment = following
    @index = 0
  }

  run = segment.get(store.buffer, @index)
  if run.start != @position or run.end > store.layout().card_blocks { fail Problem.damaged }
  if run.is_gap() and @follows_gap { fail Problem.damaged }
  @index += 1
  @position = run.end
  @follows_gap = run.is_gap()
  run
}

// Calls `visit` with each run, in order.
pub fn each_run<E>(edit store: Store, visit: fn(Run) fails E) {
  claim store.only_read(old store)

  var cursor = Cursor(store)
  while cursor.next(edit store) is some(run) { visit(run) }
}

// Where the run that `next` has just returned is stored.
pub fn Cursor.place(self) -> Place {
  require 1 <= @index <= max_runs

  Place { segment: @segment, index: @index - 1 }
}

// A run together with any gap on either side of it, which make up the blocks `start..end`. It only
// describes the directory until that's next edited.
pub data Site { start: Blocks, start_place: Place, run: Run, place: Place, end: Blocks }
  where start <= run.start and run.end <= end

// Whether the run is in the directory where the site says, and `end` is past any gap behind it.
pub spec fn Site.is_in(self, store: Store) -> Bool {
  runs = store.outline.runs
  at = chain.index_of(store, @place)
  0 <= at < runs.size and runs[at] == @run and @end == runs[coverage.end_of(runs, at) - 1].end
}

// Whether it takes in any gap before the run too.
pub spec fn Site.is_whole(self, store: Store) -> Bool {
  first = coverage.first_of(store.outline.runs, chain.index_of(store, @place))
  @is_in(store)
    and chain.index_of(store, @start_place) == first
    and @start == store.outline.runs[first].start
}

// The site of a run that has no gap beside it, as a gap never has.
pub fn Site.alone(run: Run, place: Place) -> Site {
  Site { start: run.start, start_place: place, run, place, end: run.end }
}

// Returns the site of the first run that matches.
pub fn find(edit store: Store, matches: pure fn(Run) -> Bool) -> Site? {
  claim store.only_read(old store)
  claim if succeeds and store.is_faithful() and is_sound(old store) {
    match result {
      some(site) => site.is_whole(store) and matches(site.run)
      none => every run in store.outline.runs { not matches(run) }
    }
  }

  find_from(edit store, Cursor(store), matches)
}

// Finds a run that was last seen in the segment `hint`, usually with one read. The site may leave
// out a gap before the run, so it's not for `release`.
pub fn find_again(edit store: Store, run: Run, hint: SegmentId) -> Site? {
  claim if succeeds and result is some(site) { site.run == run }
  claim store.only_read(old store)
  claim if succeeds and store.is_faithful() and is_sound(old store) and result is some(site) {
    site.is_in(store)
  }

  cursor = Cursor.near(edit store, hint, run.start)
  site = try find_from(edit store, cursor, found => found.start >= run.start)
  if site.run == run { site } else { none }
}

fn find_from(edit store: Store, from: Cursor, matches: pure fn(Run) -> Bool) -> Site? {
  claim if succeeds and result is some(site) { matches(site.run) and site.run.is_storable() }

  spec was = old store
  spec runs = was.outline.runs
  spec first = from.passed(was)
  claim store.only_read(was)
  claim if succeeds and store.is_faithful() and is_sound(was) and first >= 0 {
    match result {
      some(site) => site.is_in(was) and (first > 0 or site.is_whole(was))
      none => every at in first..runs.size { not matches(runs[at]) }
    }
  }

  var cursor = from, gap_before: (Blocks, Place)? = none
  while cursor.next(edit store) is some(run) {
    spec passed = cursor.passed(was)

    invariant store.only_read(was)
    invariant if store.is_faithful() and is_sound(was) and first >= 0 {
      first <= passed <= runs.size and every at in first..passed { not matches(runs[at]) }
    }

    invariant if store.is_faithful() and is_sound(was) and first == 0 {
      match gap_before {
        some((start, place)) => passed > 0
          and runs[passed - 1].is_gap()
          and runs[passed - 1].start == start
          and chain.index_of(was, place) == passed - 1
        none => passed == 0 or not runs[passed - 1].is_gap()
      }
    }

    place = cursor.place()
    if matches(run) {
      (start, start_place) = gap_before else (run.start, place)
      end = if cursor.next(edit store) is some(after) and after.is_gap() {
        after.end
      } else {
        run.end
      }

      return Site { start, start_place, run, place, end }
    }

    gap_before = if run.is_gap() { (run.start, place) } else { none }
  }

  none
}

// Replaces the site's run with a file that starts at the same block. The file may reach into the
// gap behind it, and whatever it doesn't take becomes a gap.
pub fn occupy(edit store: Store, site: Site, file: Run) {
  require file.start == site.run.start, file.end <= site.end, file.is_storable()
  proved require store.is_settled()
  spec was = old store
  spec is_ready = is_sound(was) and site.is_in(was) and not file.is_gap()

  // The runs still cover the data area, and every other file is left alone.
  claim store.follows(was)
  claim if succeeds and store.is_faithful() and is_ready {
    is_sound(store) and coverage.replaces(was.outline.runs, site.run, file, store.outline.runs)
  }

  spec at = chain.index_of(was, site.place)
  overwrite(edit store, site.place, file, site.end)

  if file.end < site.end {
    chain.insert_after(edit store, site.place, Run.gap(file.end, site.end))
  }

  proof if store.is_faithful() and is_ready {
    coverage.after_occupying(was.outline.runs, was.layout(), at, file, store.outline.runs)
  }
}

// Like `occupy`, for a file that's no longer than the run. It edits at most two segments, since it
// never removes a run. So a directory always has a copy of a segment left for `Store.pad_block`:
// one with room for only two segments has too few runs to use the second.
pub fn shorten(edit store: Store, site: Site, file: Run) {
  require file.start == site.run.start, file.end <= site.run.end, file.is_storable()
  proved require store.is_settled()
  spec was = old store
  spec is_ready = is_sound(was) and site.is_in(was) and not file.is_gap() and not site.run.is_gap()

  // The runs still cover the data area, and every other file is left alone.
  claim store.follows(was)
  claim if succeeds and store.is_faithful() and is_ready {
    is_sound(store) and coverage.replaces(was.outline.runs, site.run, file, store.outline.runs)
  }

  spec at = chain.index_of(was, site.place)
  _ = chain.exchange(edit store, site.place, file)
  if file.end < site.run.end {
    gap = Run.gap(file.end, site.end)
    if site.end == site.run.end {
      chain.insert_after(edit store, site.place, gap)
    } else {
      _ = chain.exchange(edit store, chain.place_after(edit store, site.place), gap)
    }
  }

  proof if store.is_faithful() and is_ready {
    if file.end < site.run.end {
      coverage.after_occupying(was.outline.runs, was.layout(), at, file, store.outline.runs)
    } else {
      coverage.after_exchanging(was.outline.runs, was.layout(), at, file, store.outline.runs)
    }
  }
}

// Turns the whole site into one gap.
pub fn release(edit store: Store, site: Site) {
  proved require store.is_settled()
  spec was = old store
  spec is_ready = is_sound(was) and site.is_whole(was) and not site.run.is_gap()

  // The runs still cover the data area, and every other file is left alone.
  claim store.follows(was)
  claim if succeeds and store.is_faithful() and is_ready {
    is_sound(store)
      and coverage.replaces(
        was.outline.runs,
        site.run,
        Run.gap(site.start, site.end),
        store.outline.runs,
      )
  }

  gap = Run.gap(site.start, site.end)
  overwrite(edit store, site.start_place, gap, site.end)
  proof if store.is_faithful() and is_ready {
    coverage.after_releasing(
      was.outline.runs,
      was.layout(),
      chain.index_of(was, site.place),
      gap,
      store.outline.runs,
    )
  }
}

// Replaces the runs from `place` up to the block `end` with one run.
fn overwrite(edit store: Store, place: Place, run: Run, end: Blocks) {
  require run.is_storable()
  proved require store.is_settled()
  spec was = old store
  spec runs = was.outline.runs
  spec at = chain.index_of(was, place)

  claim store.follows(was)
  claim if succeeds and store.is_faithful() and is_sound(was) {
    chain.is_sound(store) and chain.index_of(store, place) == at and every last in at..runs.size {
      if at >= 0 and runs[last].end == end {
        store.outline.runs == runs[..at] + [run] + runs[last + 1..]
      }
    }
  }

  var reached = chain.exchange(edit store, place, run).end
  spec var taken = at
  proof if is_sound(was) { coverage.runs_are_apart(runs, was.layout()) }
  while reached < end {
    invariant if store.is_faithful() and is_sound(was) {
      chain.is_sound(store)
        and chain.index_of(store, place) == at
        and 0 <= at <= taken < runs.size
        and reached == runs[taken].end
        and (taken == at or runs[taken - 1].end < end)
        and store.outline.runs == runs[..at] + [run] + runs[taken + 1..]
    }

    spec taken += 1
    removed = chain.remove_after(edit store, place)
    if removed.start != reached { fail Problem.damaged }
    reached = removed.end
  }
}
