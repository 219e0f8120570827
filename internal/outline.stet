// How the proofs see a chain of segments: as one list of runs. None of this is built.

import ./root { min_runs }
import ./run { Run }
import ./segment { Segment, first_segment, max_segments }

// `starts` has the index in `runs` of each segment's first run.
pub spec data Outline { runs: List<Run>, starts: List<Int> }

// The outline of a chain that has only its first segment.
pub spec fn Outline.of(runs: [Run]) -> Outline {
  Outline { runs, starts: range_list(0, max_segments).map(_ => 0) }
}

// Whether following the links from the first segment gives just these runs, and passes every
// segment that has any.
pub spec fn Outline.describes(self, segments: [Segment]) -> Bool {
  opaque

  1 <= segments.size <= max_segments
    and @starts.size == max_segments
    and segments[0].runs.size > 0
    and @starts[0] == 0
    and every id in 0..segments.size { @has_part(segments[id], @starts[id], segments.size) }
    and every id in 0..segments.size {
      every other in 0..segments.size {
        are_in_order(segments[id], @starts[id], other, segments[other], @starts[other], id == other)
      }
    }
}

spec fn Outline.has_part(self, part: Segment, start: Int, segment_count: Int) -> Bool {
  end = start + part.runs.size
  if part.runs.is_empty() { return part.is_known() }
  0 <= start
    and end <= @runs.size
    and part.runs == @runs[start..end]
    and 0 <= part.next < segment_count
    and (part.next != first_segment or end == @runs.size)
}

// Two segments never share a run, and one that's linked to begins where the other ends.
spec fn are_in_order(
  part: Segment,
  start: Int,
  other_id: Int,
  other: Segment,
  other_start: Int,
  is_same: Bool,
) -> Bool {
  end = start + part.runs.size
  if part.runs.is_empty() { return true }
  if part.next == other_id and other_id != first_segment {
    return other.runs.size > 0 and other_start == end
  }

  is_same or other.runs.is_empty() or end <= other_start or other_start + other.runs.size <= start
}

// Whether every segment of the chain has enough runs, apart from the last and the one called
// `thin`.
pub spec fn is_filled(segments: [Segment], thin: Int) -> Bool {
  every id in 0..segments.size {
    id == thin or segments[id].next == first_segment or not 0 < segments[id].runs.size < min_runs
  }
}

pub spec fn lists_runs(segments: [Segment], id: Int) -> Bool {
  0 <= id < segments.size and segments[id].runs.size > 0
}

// Whether `claimed` listed no run, and apart from that one, only the spares have changed.
pub spec fn has_claimed(was: [Segment], claimed: Int, now: [Segment]) -> Bool {
  0 <= claimed < now.size
    and not lists_runs(was, claimed)
    and was.size <= now.size <= max_segments
    and every id in 0..now.size {
      id == claimed or if lists_runs(was, id) { now[id] == was[id] } else { now[id].is_spare() }
    }
}

// The outline once a segment's runs `from..to` have been replaced.
pub spec fn Outline.spliced(self, id: Int, from: Int, to: Int, added: [Run]) -> Outline {
  start = @starts.get(id) else return self
  if not 0 <= start + from <= start + to <= @runs.size { return self }
  Outline {
    runs: @runs[..start + from] + added + @runs[start + to..],
    starts: @starts.map(other => if other > start {
      other + added.size - (to - from)
    } else {
      other
    }),
  }
}

// The outline once the segment `upper` has been given all but the first few runs of another.
pub spec fn Outline.split(self, id: Int, kept: Int, upper: Int) -> Outline {
  if not 0 <= id < @starts.size or not 0 <= upper < @starts.size { return self }
  Outline { ..self, starts: @starts.with_item_at(upper, @starts[id] + kept) }
}

// What an outline says of one segment.
pub proof fn locates(outline: Outline, segments: [Segment], id: Int) {
  about outline.describes(segments), segments[id]

  require outline.describes(segments), 0 <= id < segments.size

  spec part = segments[id]

  claim part.is_known() and segments.size <= outline.starts.size
  claim if id == first_segment { part.runs.size > 0 and outline.starts[id] == 0 }
  claim outline.has_part(part, outline.starts[id], segments.size)
  claim if part.runs.size > 0 and part.next != first_segment {
    part.next != id
      and segments[part.next].runs.size > 0
      and outline.starts[part.next] == outline.starts[id] + part.runs.size
  }
}

pub proof fn after_splice(
  outline: Outline,
  was: [Segment],
  id: Int,
  from: Int,
  to: Int,
  added: [Run],
  now: [Segment],
) {
  require outline.describes(was), 0 <= id < was.size, now.size == was.size
  require segment.is_spliced(was[id], from, to, added, now[id]),
    now == was.with_item_at(id, now[id])
  require was[id].runs.size > 0, now[id].runs.size > 0
  claim outline.spliced(id, from, to, added).describes(now)
}

pub proof fn after_split(
  outline: Outline,
  was: [Segment],
  id: Int,
  kept: Int,
  upper: Int,
  now: [Segment],
) {
  require outline.describes(was), 0 <= id < was.size, 0 < kept < was[id].runs.size
  require was.size <= now.size, has_claimed(was, upper, now.with_item_at(id, was[id]))
  require now[id] == Segment { runs: was[id].runs[..kept], next: upper }
  require now[upper] == Segment { runs: was[id].runs[kept..], next: was[id].next }
  claim outline.split(id, kept, upper).describes(now)
}

pub proof fn after_passing_over(outline: Outline, was: [Segment], id: Int, now: [Segment]) {
  require outline.describes(was), has_claimed(was, id, now), now[id].is_spare()
  claim outline.describes(now)
}

pub proof fn after_merge(
  outline: Outline,
  was: [Segment],
  id: Int,
  following: Int,
  now: [Segment],
) {
  require outline.describes(was), 0 <= id < was.size, 0 < following < was.size, now.size == was.size
  require was[id].runs.size > 0, was[id].next == following
  require now[id] == Segment { runs: was[id].runs + was[following].runs, next: was[following].next }
  require now[following].runs.is_empty(), now[following].is_known()
  require every other in 0..was.size {
    other == id or other == following or now[other] == was[other]
  }

  claim outline.describes(now)
}

// The last segment has lost its only run, and has left the chain.
pub proof fn after_emptying(outline: Outline, was: [Segment], id: Int, last: Int, now: [Segment]) {
  require outline.describes(was), 0 <= id < was.size, 0 < last < was.size, now.size == was.size
  require was[id].runs.size > 0, was[id].next == last
  require was[last].runs.size == 1, was[last].next == first_segment
  require now[id] == Segment { ..was[id], next: first_segment }
  require now[last].runs.is_empty(), now[last].is_known()
  require every other in 0..was.size { other == id or other == last or now[other] == was[other] }
  claim outline.spliced(last, 0, 1, []).describes(now)
}
