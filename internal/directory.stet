// The directory is a chain of segments that lists every run of the data area in order. Free space
// is just the runs that are gaps, and two gaps never touch.

import ./problem { Problem }
import ./root { Layout, min_runs }
import ./run { Run }
import ./segment { SegmentId, first_segment }
import ./store { Store }

// Makes the whole data area one gap, as part of a change.
pub fn reset(edit store: Store, layout: Layout) {
  store.reset(layout)
  store.update(first_segment, (edit block) => {
    segment.put(edit block, 0, 0, Run.gap(layout.data_start(), layout.card_blocks))
  })
}

// A place in the chain, for reading the runs in order.
pub type Cursor {
  // The segment that the latest run came from.
  pub readonly segment: SegmentId = first_segment,
  index: Size = 0,

  // The block at which the next run has to start.
  pub readonly position: Size,
  follows_gap: Bool = false,
}

pub fn Cursor.new(store: Store) -> Cursor { Cursor { position: store.layout().data_start() } }

// Returns the next run, and fails if the directory breaks any of its rules.
pub fn Cursor.next(edit self, edit store: Store) -> Run? {
  store.load(@segment)
  if @index == segment.count(store.buffer) {
    following = segment.next(store.buffer) else {
      if @position != store.layout().card_blocks { fail Problem.damaged }
      return none
    }

    if @index < min_runs { fail Problem.damaged }
    store.load(following)
    @segment = following
    @index = 0
  }

  run = segment.get(store.buffer, @index)
  if run.start != @position or run.end > store.layout().card_blocks { fail Problem.damaged }
  if run.is_gap() and @follows_gap { fail Problem.damaged }
  @index += 1
  @position = run.end
  @follows_gap = run.is_gap()
  run
}

// Calls `visit` with each run, in order.
pub fn each_run<E>(edit store: Store, visit: fn(Run) fails E) {
  var cursor = Cursor(store)
  while cursor.next(edit store) is some(run) { visit(run) }
}
