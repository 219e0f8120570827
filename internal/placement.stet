// Decides where a new file goes, and how many blocks it gets.

import ../card { Blocks }
import ./directory { Cursor, Site }
import ./problem { Problem }
import ./run { Run, blocks_for }
import ./store { Store }

// How many bytes a new file will have.
pub type Length = known(Size) | unknown

// Returns the smallest gap that holds a file of known length, or the largest gap for a recording.
// Of equal gaps, the first wins.
pub fn choose_gap(edit store: Store, length: Length) -> Site {
  var cursor = Cursor(store), best: Site? = none, files = 0
  while cursor.next(edit store) is some(run) {
    if not run.is_gap() {
      files += 1
    } else if is_better(run, best?.run, length) {
      best = Site.alone(run, cursor.place())
    }
  }

  if files >= store.layout().max_files { fail Problem.too_many_files }
  best else fail Problem.no_room
}

fn is_better(gap: Run, best: Run?, length: Length) -> Bool {
  if length is :known(size) and gap.blocks() < blocks_for(size) { return false }
  rival = best else return true
  match length {
    :known(_) => gap.blocks() < rival.blocks()
    :unknown => gap.blocks() > rival.blocks()
  }
}

// A recording only borrows half of the free blocks that it could, so that other files can be made
// while it's open.
pub fn loan(free: Blocks) -> Blocks { free - free / 2 }
