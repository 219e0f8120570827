// Decides where a file goes, and how many blocks a new one gets.

import ../card { Blocks, block_size }
import ./chain
import ./directory { Cursor, Site }
import ./problem { Problem }
import ./run { Run, blocks_for }
import ./store { Store }

// How many bytes a new file will have.
pub type Length = known(Size) | unknown

// Which gap a search is for: the smallest that has some number of blocks, or the largest.
pub type Fit = tightest(Int) | largest

fn Length.fit(self) -> Fit {
  match self {
    :known(size) => :tightest(blocks_for(size))
    :unknown => :largest
  }
}

// Whether a gap is one that the spec allows for a new file.
pub spec fn is_best(runs: [Run], gap: Run, length: Length) -> Bool {
  gap.is_gap() and runs.has(gap) and match length {
    :known(size) => holds(gap, size)
      and every other in runs { not holds(other, size) or gap.blocks() <= other.blocks() }
    :unknown => every other in runs { not other.is_gap() or other.blocks() <= gap.blocks() }
  }
}

pub spec fn has_room(runs: [Run], length: Length) -> Bool {
  any run in runs {
    holds(run, if length is :known(size) { size } else { 0 })
  }
}

spec fn holds(run: Run, size: Int) -> Bool { run.is_gap() and size <= run.blocks() * block_size }

// Whether a new file is at the front of such a gap, with the blocks it needs or else half of them.
pub spec fn is_placed(runs: [Run], file: Run, length: Length) -> Bool {
  any gap in runs {
    is_best(runs, gap, length) and file.start == gap.start and match length {
      :known(size) => size <= file.blocks() * block_size
        and (file.blocks() == 1 or size > (file.blocks() - 1) * block_size)
      :unknown => file.blocks() == (gap.blocks() + 1) / 2
    }
  }
}

// Returns the smallest gap that holds a file of known length, or the largest gap for a recording.
// Of equal gaps, the first wins.
pub fn choose_gap(edit store: Store, length: Length) -> Site {
  // The answer is a gap that the walk passed, and the walk went all the way.
  claim if succeeds {
    result.run.is_gap() and result.end == result.run.end and last Cursor.next returned none
  }

  claim if succeeds {
    any Cursor.next returned some(run) { run == result.run }
  }

  // A file of known size fits there, and in no smaller gap.
  claim if succeeds and length is :known(size) { size <= result.run.blocks() * block_size }
  claim if succeeds and length is :known(size) {
    every Cursor.next returned found {
      if found is some(run) and run.is_gap() and size <= run.blocks() * block_size {
        result.run.blocks() <= run.blocks()
      }
    }
  }

  // It's only refused for lack of room if no gap holds it.
  claim if fails Problem.no_room {
    last Cursor.next returned none
      and every Cursor.next returned found {
        if found is some(run) and run.is_gap() {
          length is :known(size) and size > run.blocks() * block_size
        }
      }
  }

  // No gap is larger than a recording's.
  claim if succeeds and length is :unknown {
    every Cursor.next returned found {
      if found is some(run) and run.is_gap() { run.blocks() <= result.run.blocks() }
    }
  }

  // The same goes for all of the directory's gaps, since the walk misses none.
  spec was = old store
  spec runs = was.outline.runs
  claim store.only_read(was)
  claim if succeeds and store.is_faithful() and directory.is_sound(was) {
    result.is_in(was) and is_best(runs, result.run, length)
  }

  claim if fails Problem.no_room and store.is_faithful() and directory.is_sound(was) {
    not has_room(runs, length)
  }

  fit = length.fit()
  var cursor = Cursor(store), best: Site? = none, files = 0
  while cursor.next(edit store) is some(run) {
    spec passed = cursor.passed(was)

    invariant every Cursor.next returned found {
      if found is some(gap) and gap.is_gap() { not is_better(gap, best?.run, fit) }
    }

    invariant store.only_read(was)
    invariant if store.is_faithful() and directory.is_sound(was) {
      0 <= passed <= runs.size
        and (if best is some(site) {
          runs.get(chain.index_of(was, site.place)) == site.run
        } else {
          true
        })
        and every at in 0..passed {
          not runs[at].is_gap() or not is_better(runs[at], best?.run, fit)
        }
    }

    if not run.is_gap() {
      files += 1
    } else if is_better(run, best?.run, fit) {
      best = Site.alone(run, cursor.place())
    }
  }

  if files >= store.layout().max_files { fail Problem.too_many_files }
  best else fail Problem.no_room
}

// Whether the run at `at` is a gap that holds some blocks, and isn't right behind a recording.
spec fn can_receive(runs: [Run], at: Int, blocks: Int) -> Bool {
  0 <= at < runs.size
    and runs[at].is_gap()
    and blocks <= runs[at].blocks()
    and (at == 0 or runs[at - 1].content is not :unfinished(_))
}

// Whether it's the smallest such gap and the first of equals, and so the one place to move them to.
pub spec fn is_destination(runs: [Run], at: Int, blocks: Int) -> Bool {
  can_receive(runs, at, blocks) and every other in 0..runs.size {
    if can_receive(runs, other, blocks) {
      runs[at].blocks() < runs[other].blocks()
        or (runs[at].blocks() == runs[other].blocks() and at <= other)
    }
  }
}

// Like `choose_gap`, for a take that's moving. It leaves the gap behind a recording for that to
// grow into.
pub fn choose_destination(edit store: Store, fit: Fit) -> Site? {
  spec was = old store
  spec runs = was.outline.runs
  spec is_ready = directory.is_sound(was) and fit is :tightest(_)
  spec blocks = if fit is :tightest(needed) { needed } else { 0 }

  claim store.only_read(was)
  claim if succeeds and result is some(site) { blocks <= site.run.blocks() }
  claim if succeeds and store.is_faithful() and is_ready and result is some(site) {
    site.is_in(was) and is_destination(runs, chain.index_of(was, site.place), blocks)
  }

  var cursor = Cursor(store), best: Site? = none, follows_recording = false
  while cursor.next(edit store) is some(run) {
    spec passed = cursor.passed(was)

    invariant store.only_read(was)
    invariant if best is some(site) { blocks <= site.run.blocks() }
    invariant if store.is_faithful() and is_ready {
      0 <= passed <= runs.size
        and follows_recording == (passed > 0 and runs[passed - 1].content is :unfinished(_))
        and match best {
          some(site) => site.is_in(was)
            and is_destination(runs[..passed], chain.index_of(was, site.place), blocks)
          none => every at in 0..passed { not can_receive(runs, at, blocks) }
        }
    }

    if run.is_gap() and not follows_recording and is_better(run, best?.run, fit) {
      best = Site.alone(run, cursor.place())
    }

    follows_recording = run.content is :unfinished(_)
  }

  best
}

fn is_better(gap: Run, best: Run?, fit: Fit) -> Bool {
  if fit is :tightest(blocks) and gap.blocks() < blocks { return false }
  rival = best else return true
  match fit {
    :tightest(_) => gap.blocks() < rival.blocks()
    :largest => gap.blocks() > rival.blocks()
  }
}

// A recording only borrows half of the free blocks that it could, so that other files can be made
// while it's open.
pub fn loan(free: Blocks) -> Blocks { free - free / 2 }
