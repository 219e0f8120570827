// Decides which take to move, so that the gaps beside it become one.
//
// There's no memory for a list of the gaps, so finding where one take would go is a walk through
// the whole directory. But a move can't leave a larger gap than the take's site, and only leaves a
// smaller one if it goes to a gap in that site. So the takes are tried in order of their sites'
// sizes, and the first that leaves its site is the last that has to be tried.

import ../card { Blocks, block_size }
import ./directory { Cursor, Site }
import ./placement
import ./problem { Problem }
import ./room
import ./run { Run }
import ./store { Store }

// A finished file, and the gap whose front it would go to.
pub data Move { file: Run, gap: Site } where file.blocks() <= gap.run.blocks()

// The file's run once it has moved. It keeps its stamp.
pub fn Move.moved(self) -> Run {
  Run { ..@file, start: @gap.run.start, end: @gap.run.start + @file.blocks() }
}

// How many blocks a move leaves in one gap, and the block that its take starts at.
data Merit { blocks: Int, start: Blocks }

fn Merit.beats(self, other: Merit) -> Bool {
  @blocks > other.blocks or (@blocks == other.blocks and @start < other.start)
}

// A finished file, which makes up the blocks `start..end` together with any gaps beside it.
data Candidate { start: Blocks, file: Run, end: Blocks }

// The merit of moving it to a gap that it doesn't touch, which is the most that it can have.
fn Candidate.promise(self) -> Merit { Merit { blocks: @end - @start, start: @file.start } }

fn Candidate.merit(self, gap: Run) -> Merit {
  blocks = if gap.end == @file.start {
    @end - @start - @file.blocks()
  } else if gap.start == @file.end {
    @file.end - @start
  } else {
    @end - @start
  }

  Merit { blocks, start: @file.start }
}

// Returns the move that leaves the largest gap, unless that's no larger than one that's there now.
pub fn choose_move(edit store: Store) -> Move? {
  claim store.only_read(old store)

  // A take that's longer than this has nowhere to go.
  longest = (try placement.choose_destination(edit store, :unknown)).run.blocks()

  // No take starts at block 0, so only a larger gap beats the first of these, and no move
  // beats the second.
  var to_beat = Merit { blocks: room.measure(edit store).largest_gap / block_size, start: 0 }
  var tried = Merit { blocks: store.layout().card_blocks, start: 0 }, best: Move? = none
  while next_candidate(edit store, longest, to_beat, tried) is some(candidate) {
    gap = placement.choose_destination(edit store, :known(candidate.file.blocks() * block_size))
      else fail Problem.damaged
    merit = candidate.merit(gap.run)
    if merit.beats(to_beat) {
      (best, to_beat) = (Move { file: candidate.file, gap }, merit)
    }

    tried = candidate.promise()
    if merit == tried { break }
  }

  best
}

// Returns the most promising take of up to `longest` blocks, of those between two merits.
fn next_candidate(edit store: Store, longest: Blocks, to_beat: Merit, tried: Merit) -> Candidate? {
  claim store.only_read(old store)

  var cursor = Cursor(store), start = store.layout().data_start(), best: Candidate? = none
  var following = cursor.next(edit store)
  while following is some(run) {
    following = cursor.next(edit store)
    if run.is_gap() { continue }

    end = if following is some(after) and after.is_gap() { after.end } else { run.end }
    candidate = Candidate { start, file: run, end }
    start = run.end
    if run.content is :finished(_, _)
        and run.blocks() <= longest
        and tried.beats(candidate.promise())
        and candidate.promise().beats(best?.promise() else to_beat) {
      best = candidate
    }
  }

  best
}
