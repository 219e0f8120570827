// Adds up the free space, and the free places in the directory.

import ../card { block_size }
import ./directory { Cursor }
import ./run { Run }
import ./store { Store }

// The gaps are in bytes. `files` is how many more the directory can hold, finished or not.
pub data Room { largest_gap: Size, all_gaps: Size, files: Size }

// Whether it's the room that some runs leave.
pub spec fn Room.is_left_by(self, runs: [Run], max_files: Int) -> Bool {
  (every run in runs { free_bytes(run) <= @largest_gap })
    and (@largest_gap == 0 or any run in runs { free_bytes(run) == @largest_gap })
    and @all_gaps == runs.sum(run => free_bytes(run))
    and @files == max(max_files - runs.count(run => not run.is_gap()), 0)
}

spec fn free_bytes(run: Run) -> Int {
  if run.is_gap() { run.blocks() * block_size } else { 0 }
}

pub fn measure(edit store: Store) -> Room {
  spec was = old store
  spec runs = was.outline.runs

  claim store.only_read(was)
  claim if succeeds and store.is_faithful() and directory.is_sound(was) {
    result.is_left_by(runs, was.layout().max_files)
  }

  var cursor = Cursor(store)
  var room = Room { largest_gap: 0, all_gaps: 0, files: store.layout().max_files }
  while cursor.next(edit store) is some(run) {
    spec passed = cursor.passed(was)

    invariant store.only_read(was) and room.all_gaps <= cursor.position * block_size
    invariant if store.is_faithful() and directory.is_sound(was) {
      0 <= passed <= runs.size and room.is_left_by(runs[..passed], was.layout().max_files)
    }

    if run.is_gap() {
      room.largest_gap = max(room.largest_gap, run.blocks() * block_size)
      room.all_gaps += run.blocks() * block_size
    } else if room.files > 0 {
      room.files -= 1
    }
  }

  room
}
