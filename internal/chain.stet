// Edits the chain of segments as if it were one list of runs, as part of a change.
//
// A full segment is split, and one that falls below `min_runs` is refilled from the next. So an
// edit only touches its neighbors, and the chain never outgrows the segments set aside for it.

import ./outline
import ./problem { Problem }
import ./root { min_runs }
import ./run { Name, Run, entry_size }
import ./segment { Segment, SegmentId, SegmentSet, max_runs }
import ./store { Store }

// Where a run is stored.
pub data Place { segment: SegmentId, index: Int } where 0 <= index < max_runs

// Whether the store's outline lists the chain's runs, and no segment but the last is too thin.
pub spec fn is_sound(store: Store) -> Bool { is_sound_but(store, -1) }

spec fn is_sound_but(store: Store, thin: Int) -> Bool {
  store.outline.describes(store.segments()) and outline.is_filled(store.segments(), thin)
}

// Where a place comes in the list of runs, or -1 if there's no run there.
pub spec fn index_of(store: Store, place: Place) -> Int {
  if place.index >= count_of(store, place.segment) { return -1 }
  start_of(store, place.segment) + place.index
}

pub spec fn count_of(store: Store, id: Int) -> Int {
  if 0 <= id < store.segments().size { store.segments()[id].runs.size } else { 0 }
}

pub spec fn start_of(store: Store, id: Int) -> Int { store.outline.starts.get(id) else 0 }

// Returns where the run that follows `place` is stored.
pub fn place_after(edit store: Store, place: Place) -> Place {
  spec was = old store
  spec at = index_of(was, place)

  claim store.only_read(was)
  claim if succeeds and store.is_faithful() and is_sound(was) and at >= 0 {
    index_of(store, result) == at + 1
  }

  store.load(place.segment)
  if place.index + 1 < segment.count(store.buffer) {
    return Place { ..place, index: place.index + 1 }
  }

  Place { segment: segment.next(store.buffer) else fail Problem.damaged, index: 0 }
}

// Replaces a run, and returns the one that was there.
pub fn exchange(edit store: Store, place: Place, run: Run) -> Run {
  require run.is_storable()
  proved require store.is_settled()
  spec was = old store
  spec at = index_of(was, place)

  claim store.follows(was)
  claim if succeeds and store.is_faithful() and is_sound(was) {
    is_sound(store)
      and index_of(store, place) == at
      and was.outline.runs.get(at) == result
      and store.outline.runs == was.outline.runs.with_item_at(at, run)
  }

  store.load(place.segment)
  replaced = segment.get(store.buffer, place.index)
  put(edit store, place.segment, place.index, place.index + 1, run)
  replaced
}

// Replaces a segment's runs `from..to` with one run.
fn put(edit store: Store, id: SegmentId, from: Int, to: Int, run: Run) {
  require run.is_storable()
  proved require store.is_settled()
  spec was = old store

  claim store.follows(was)
  claim if succeeds and store.is_faithful() and was.outline.describes(was.segments()) {
    has_spliced(was, id, from, to, [run], store)
  }

  store.update(id, (edit block) => segment.put(edit block, from, to, run))
  store.outline = proof_only(store.outline.spliced(id, from, to, [run]))
  proof if store.is_faithful() and was.outline.describes(was.segments()) and count_of(was, id) > 0 {
    outline.after_splice(was.outline, was.segments(), id, from, to, [run], store.segments())
  }
}

// Takes a run out of a segment, and leaves that segment in the buffer.
fn cut(edit store: Store, id: SegmentId, index: Int) -> Run {
  require 0 <= index <= max_runs
  proved require store.is_settled()
  spec was = old store

  claim if succeeds { result.is_storable() }
  claim store.follows(was)
  claim if succeeds and store.is_faithful() and was.outline.describes(was.segments()) {
    has_spliced(was, id, index, index + 1, [], store)
      and result == was.segments()[id].runs[index]
      and segment.stored_in(store.buffer) == store.segments()[id]
  }

  store.load(id)
  run = segment.get(store.buffer, index)
  splice(edit store, id, index, index + 1, [])
  store.outline = proof_only(store.outline.spliced(id, index, index + 1, []))
  proof if store.is_faithful()
      and was.outline.describes(was.segments())
      and count_of(store, id) > 0 {
    outline.after_splice(was.outline, was.segments(), id, index, index + 1, [], store.segments())
  }

  run
}

spec fn has_spliced(was: Store, id: Int, from: Int, to: Int, added: [Run], now: Store) -> Bool {
  0 <= id < was.segments().size
    and now.segments().size == was.segments().size
    and now.segments() == was.segments().with_item_at(id, now.segments()[id])
    and segment.is_spliced(was.segments()[id], from, to, added, now.segments()[id])
    and now.outline == was.outline.spliced(id, from, to, added)
    and (count_of(was, id) == 0 or count_of(now, id) == 0 or now.outline.describes(now.segments()))
}

// This may move the run at `place` to another segment.
pub fn insert_after(edit store: Store, place: Place, run: Run) {
  require run.is_storable()
  proved require store.is_settled()
  spec was = old store
  spec at = index_of(was, place)

  claim store.follows(was)
  claim if succeeds and store.is_faithful() and is_sound(was) and at >= 0 {
    is_sound(store)
      and store.outline.runs == was.outline.runs[..at + 1] + [run] + was.outline.runs[at + 1..]
  }

  var id = place.segment, index = place.index + 1
  store.load(id)
  if segment.count(store.buffer) == max_runs {
    kept = max_runs - min_runs
    upper = split(edit store, id, kept)
    if index > kept { (id, index) = (upper, index - kept) }
  }

  put(edit store, id, index, index, run)
}

// Moves all but the first few runs of a full segment to a new one, which it returns.
fn split(edit store: Store, id: SegmentId, kept: Int) -> SegmentId {
  proved require store.is_settled()
  spec was = old store
  spec is_ready = is_sound(was) and count_of(was, id) == max_runs and kept == max_runs - min_runs

  claim store.follows(was)
  claim if succeeds and store.is_faithful() and is_ready {
    is_sound(store)
      and store.outline == was.outline.split(id, kept, result)
      and count_of(store, id) == kept
      and count_of(store, result) == max_runs - kept
      and result != id
  }

  upper = store.copy_to_spare(id, kept)
  splice(edit store, id, kept, max_runs, [])
  link(edit store, id, upper)
  store.outline = proof_only(store.outline.split(id, kept, upper))
  proof if store.is_faithful() and is_ready {
    outline.after_split(was.outline, was.segments(), id, kept, upper, store.segments())
  }

  upper
}

// Removes and returns the run that follows `place`. The run at `place` stays where it is.
pub fn remove_after(edit store: Store, place: Place) -> Run {
  proved require store.is_settled()
  spec was = old store
  spec at = index_of(was, place)

  claim store.follows(was)
  claim if succeeds and store.is_faithful() and is_sound(was) and at >= 0 {
    is_sound(store)
      and index_of(store, place) == at
      and was.outline.runs.get(at + 1) == result
      and store.outline.runs == was.outline.runs.without(at + 1)
  }

  store.load(place.segment)
  if place.index + 1 < segment.count(store.buffer) {
    removed = cut(edit store, place.segment, place.index + 1)
    refill(edit store, place.segment)
    return removed
  }

  following = segment.next(store.buffer) else fail Problem.damaged
  removed = cut(edit store, following, 0)
  if segment.count(store.buffer) > 0 {
    refill(edit store, following)
  } else {
    // Only the last segment is ever thin enough to be emptied.
    store.release_segment(following)
    link(edit store, place.segment, none)
    proof if store.is_faithful() and is_sound(was) and at >= 0 {
      outline.after_emptying(
        was.outline,
        was.segments(),
        place.segment,
        following,
        store.segments(),
      )
    }
  }

  removed
}

// If a segment has just become too thin, gives it all of the next one's runs, or else just one.
fn refill(edit store: Store, id: SegmentId) {
  proved require store.is_settled()
  spec was = old store

  claim store.follows(was)
  claim if succeeds and store.is_faithful() and has_lost_a_run(was, id) {
    keeps_list(was, id, store)
  }

  store.load(id)
  count = segment.count(store.buffer)
  if count >= min_runs { return }
  following = segment.next(store.buffer) else return
  if merge(edit store, id, count, following) { return }

  run = cut(edit store, following, 0)
  put(edit store, id, count, count, run)
}

// Whether the chain is sound, except that one segment may be a run short.
spec fn has_lost_a_run(store: Store, id: Int) -> Bool {
  is_sound_but(store, id)
    and count_of(store, id) > 0
    and (count_of(store, id) >= min_runs - 1 or store.segments()[id].next == segment.first_segment)
}

// Whether the chain is sound again with the same runs, and none up to the end of `id` has moved.
spec fn keeps_list(was: Store, id: Int, now: Store) -> Bool {
  is_sound(now) and now.outline.runs == was.outline.runs and every other in 0..was.segments().size {
    if count_of(was, other) > 0 and start_of(was, other) <= start_of(was, id) {
      start_of(now, other) == start_of(was, other) and count_of(now, other) >= count_of(was, other)
    }
  }
}

// Gives the thin segment that's in the buffer all of the next one's runs, unless they don't fit.
fn merge(edit store: Store, id: SegmentId, count: Int, following: SegmentId) -> Bool {
  require 0 <= count < min_runs
  proved require id < store.draft.used_segments
  proved require store.is_settled()
  spec was = old store
  spec is_ready = has_lost_a_run(was, id)
    and segment.stored_in(was.buffer) == was.segments()[id]
    and count == count_of(was, id)
    and following == was.segments()[id].next
    and following != segment.first_segment

  claim store.follows(was)
  claim if succeeds and store.is_faithful() and is_ready {
    if result {
      keeps_list(was, id, store)
    } else {
      store.segments() == was.segments() and count + count_of(was, following) > max_runs
    }
  }

  // `aside` fills what a Volume leaves of two blocks, so no other buffer may be set aside
  // meanwhile.
  claim never uses segment.put
  claim never uses Name.of
  claim never uses SegmentSet.add

  // The buffer can only hold one of the two segments, so the thin one's runs are set aside.
  var aside = [u8(0); (min_runs - 1) * entry_size]
  size = count * entry_size
  aside[..size].copy_from(segment.entries(store.buffer, count))

  store.load(following)
  if count + segment.count(store.buffer) > max_runs { return false }
  store.duplicate(following, id)
  splice(edit store, id, 0, 0, aside[..size])
  store.release_segment(following)
  proof if store.is_faithful() and is_ready {
    outline.after_merge(was.outline, was.segments(), id, following, store.segments())
  }

  true
}

fn splice(edit store: Store, id: SegmentId, from: Int, to: Int, added: [u8]) {
  require added.size % entry_size == 0
  proved require store.is_settled()
  spec was = (old store).segments()

  claim store.follows(old store)
  claim if succeeds {
    id < was.size and store.segments() == was.with_item_at(id, segment.stored_in(store.buffer))
  }

  claim if succeeds and store.trusts(was[id]) {
    segment.is_spliced(was[id], from, to, segment.runs_in(added), store.segments()[id])
  }

  store.update(id, (edit block) => segment.splice(edit block, from, to, added))
}

fn link(edit store: Store, id: SegmentId, next: SegmentId?) {
  proved require store.is_settled()
  spec was = (old store).segments()

  claim store.follows(old store)
  claim if succeeds { id < was.size }
  claim if succeeds and store.trusts(was[id]) {
    store.segments() == was.with_item_at(id, Segment { ..was[id], next: segment.encode_link(next) })
  }

  store.update(id, (edit block) => segment.set_next(edit block, next))
}
