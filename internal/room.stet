// Adds up the free space, and the free places in the directory.

import ../card { block_size }
import ./directory { Cursor }
import ./store { Store }

// The gaps are in bytes. `files` is how many more the directory can hold, finished or not.
pub data Room { largest_gap: Size, all_gaps: Size, files: Size }

pub fn measure(edit store: Store) -> Room {
  claim store.only_read(old store)

  var cursor = Cursor(store)
  var room = Room { largest_gap: 0, all_gaps: 0, files: store.layout().max_files }
  while cursor.next(edit store) is some(run) {
    if run.is_gap() {
      room.largest_gap = max(room.largest_gap, run.blocks() * block_size)
      room.all_gaps += run.blocks() * block_size
    } else if room.files > 0 {
      room.files -= 1
    }
  }

  room
}
