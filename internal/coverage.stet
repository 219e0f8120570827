// The directory's first rule, and the proof that its edits keep it. None of this is built.

import ./root { Layout }
import ./run { Run }

// Whether the runs cover the data area exactly and in order, with no two gaps touching.
pub spec fn covers(runs: [Run], layout: Layout) -> Bool {
  opaque

  runs.size > 0
    and runs[0].start == layout.data_start()
    and runs[runs.size - 1].end == layout.card_blocks
    and every at in 1..runs.size {
      runs[at - 1].end == runs[at].start and not (runs[at - 1].is_gap() and runs[at].is_gap())
    }
}

pub spec fn has_file(runs: [Run], file: Run) -> Bool { not file.is_gap() and runs.has(file) }

// Whether the only difference in the files is that `gone` has given way to `added`. Either may be a
// gap, which isn't a file.
pub spec fn replaces(was: [Run], gone: Run, added: Run, now: [Run]) -> Bool {
  every run: Run {
    has_file(now, run)
      == ((run == added and not run.is_gap()) or (has_file(was, run) and run != gone))
  }
}

// The indexes of a run and any gap on either side of it are `first_of..end_of`.
pub spec fn first_of(runs: [Run], at: Int) -> Int {
  if 0 < at <= runs.size and runs[at - 1].is_gap() { at - 1 } else { at }
}

pub spec fn end_of(runs: [Run], at: Int) -> Int {
  if 0 <= at + 1 < runs.size and runs[at + 1].is_gap() { at + 2 } else { at + 1 }
}

// No block is given out twice, and none is outside the data area.
pub proof fn runs_are_apart(runs: [Run], layout: Layout) {
  require covers(runs, layout)
  claim every later in 0..runs.size {
    every earlier in 0..later { runs[earlier].end <= runs[later].start }
  }

  claim every run in runs {
    layout.data_start() <= run.start and run.end <= layout.card_blocks
  }
}

// No block is lost.
pub proof fn has_every_block(runs: [Run], layout: Layout, block: Int) {
  require covers(runs, layout), layout.data_start() <= block < layout.card_blocks
  claim any run in runs { run.start <= block < run.end }
}

// A file has taken the place of the run at `at` and any gap behind it, and left the rest as a gap.
pub proof fn after_occupying(was: [Run], layout: Layout, at: Int, file: Run, now: [Run]) {
  require covers(was, layout), 0 <= at < was.size

  spec to = end_of(was, at)
  spec end = was[to - 1].end

  require not file.is_gap(), file.start == was[at].start, file.end <= end
  require now
    == was[..at] + [file] + (if file.end < end { [Run.gap(file.end, end)] } else { [] }) + was[to..]

  claim covers(now, layout) and replaces(was, was[at], file, now)

  runs_are_apart(was, layout)
}

// A file has taken just the blocks of the file at `at`.
pub proof fn after_exchanging(was: [Run], layout: Layout, at: Int, file: Run, now: [Run]) {
  require covers(was, layout), 0 <= at < was.size
  require not file.is_gap(), file.start == was[at].start, file.end == was[at].end
  require now == was.with_item_at(at, file)

  claim covers(now, layout) and replaces(was, was[at], file, now)

  runs_are_apart(was, layout)
}

// The run at `at` and the gaps beside it have become one gap.
pub proof fn after_releasing(was: [Run], layout: Layout, at: Int, gap: Run, now: [Run]) {
  require covers(was, layout), 0 <= at < was.size, not was[at].is_gap()

  spec from = first_of(was, at)
  spec to = end_of(was, at)

  require gap.is_gap(), gap.start == was[from].start, gap.end == was[to - 1].end
  require now == was[..from] + [gap] + was[to..]

  claim covers(now, layout) and replaces(was, was[at], gap, now)

  runs_are_apart(was, layout)
}

// Two files never share a block.
pub proof fn files_are_apart(runs: [Run], layout: Layout, one: Run, other: Run) {
  require covers(runs, layout), runs.has(one), runs.has(other)
  claim one == other or one.end <= other.start or other.end <= one.start
}
