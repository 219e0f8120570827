// Decides where a new file goes.

import ./directory { Cursor, Site }
import ./problem { Problem }
import ./run { Run, blocks_for }
import ./store { Store }

// Returns the smallest gap that holds a file of `size` bytes. Of equal gaps, the first wins.
pub fn choose_gap(edit store: Store, size: Size) -> Site {
  var cursor = Cursor(store), best: Site? = none, files = 0
  while cursor.next(edit store) is some(run) {
    if not run.is_gap() {
      files += 1
    } else if is_better(run, best?.run, size) {
      best = Site.alone(run, cursor.place())
    }
  }

  if files >= store.layout().max_files { fail Problem.too_many_files }
  best else fail Problem.no_room
}

fn is_better(gap: Run, best: Run?, size: Size) -> Bool {
  if gap.blocks() < blocks_for(size) { return false }
  rival = best else return true
  gap.blocks() < rival.blocks()
}
