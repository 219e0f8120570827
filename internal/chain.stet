// Edits the chain of segments as if it were one list of runs, as part of a change.
//
// A full segment is split, and one that falls below `min_runs` is refilled from the next. So an
// edit only touches its neighbors, and the chain never outgrows the segments set aside for it.

import ./problem { Problem }
import ./root { min_runs }
import ./run { Name, Run, entry_size }
import ./segment { SegmentId, max_runs }
import ./store { Store }

// Where a run is stored.
pub data Place { segment: SegmentId, index: Int } where 0 <= index < max_runs

// Replaces a run, and returns the one that was there.
pub fn exchange(edit store: Store, place: Place, run: Run) -> Run {
  require run.is_trimmed()

  store.load(place.segment)
  replaced = segment.get(store.buffer, place.index)
  store.update(
    place.segment,
    (edit block) => segment.put(edit block, place.index, place.index + 1, run),
  )
  replaced
}

// This may move the run at `place` to another segment.
pub fn insert_after(edit store: Store, place: Place, run: Run) {
  require run.is_trimmed()

  var id = place.segment, index = place.index + 1
  store.load(id)
  if segment.count(store.buffer) == max_runs {
    kept = max_runs - min_runs
    upper = split(edit store, id, kept)
    if index > kept { (id, index) = (upper, index - kept) }
  }

  store.update(id, (edit block) => segment.put(edit block, index, index, run))
}

// Moves all but the first few runs of a full segment to a new one, which it returns.
fn split(edit store: Store, id: SegmentId, kept: Int) -> SegmentId {
  upper = store.claim_segment()
  store.duplicate(id, upper)
  store.update(upper, (edit block) => segment.splice(edit block, 0, kept, []))
  store.update(id, (edit block) => {
    segment.splice(edit block, kept, max_runs, [])
    segment.set_next(edit block, upper)
  })

  upper
}

// Removes and returns the run that follows `place`. The run at `place` stays where it is.
pub fn remove_after(edit store: Store, place: Place) -> Run {
  store.load(place.segment)
  if place.index + 1 < segment.count(store.buffer) {
    removed = cut(edit store, place.segment, place.index + 1)
    refill(edit store, place.segment)
    return removed
  }

  following = segment.next(store.buffer) else fail Problem.damaged
  removed = cut(edit store, following, 0)
  if segment.count(store.buffer) > 0 {
    refill(edit store, following)
  } else {
    // Only the last segment is ever thin enough to be emptied.
    store.release_segment(following)
    store.update(place.segment, (edit block) => segment.set_next(edit block, none))
  }

  removed
}

// Takes a run out of a segment, and leaves that segment in the buffer.
fn cut(edit store: Store, id: SegmentId, index: Int) -> Run {
  require 0 <= index <= max_runs
  claim if succeeds { result.is_trimmed() }

  store.load(id)
  run = segment.get(store.buffer, index)
  store.update(id, (edit block) => segment.splice(edit block, index, index + 1, []))
  run
}

// If a segment has just become too thin, gives it all of the next one's runs, or else just one.
fn refill(edit store: Store, id: SegmentId) {
  store.load(id)
  count = segment.count(store.buffer)
  if count >= min_runs { return }
  following = segment.next(store.buffer) else return
  if merge(edit store, id, count, following) { return }

  run = cut(edit store, following, 0)
  store.update(id, (edit block) => segment.put(edit block, count, count, run))
}

// Gives the thin segment that's in the buffer all of the next one's runs, unless they don't fit.
fn merge(edit store: Store, id: SegmentId, count: Int, following: SegmentId) -> Bool {
  require 0 <= count < min_runs
  proved require id < store.draft.used_segments

  // `aside` fills what a Volume leaves of two blocks, so no other buffer may be set aside
  // meanwhile.
  claim never uses segment.put
  claim never uses Name.of

  // The buffer can only hold one of the two segments, so the thin one's runs are set aside.
  var aside = [u8(0); (min_runs - 1) * entry_size]
  size = count * entry_size
  aside[..size].copy_from(segment.entries(store.buffer, count))

  store.load(following)
  if count + segment.count(store.buffer) > max_runs { return false }
  store.duplicate(following, id)
  store.update(id, (edit block) => segment.splice(edit block, 0, 0, aside[..size]))
  store.release_segment(following)
  true
}
