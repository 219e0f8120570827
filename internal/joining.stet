// Decides which take to move, so that the gaps beside it become one.
//
// There's no memory for a list of the gaps, so finding where one take would go is a walk through
// the whole directory. But the most that a move can free is the take's site, which is its blocks
// and the gaps beside it, and it frees all of that unless it goes to one of those gaps. So takes
// are tried from the largest site down, until one goes somewhere else or none can beat the best.

import ../card { Blocks, block_size }
import ./chain
import ./directory { Cursor, Site }
import ./placement
import ./problem { Problem }
import ./room
import ./run { Run }
import ./store { Store }

// A finished file, and the gap whose front it would go to.
pub data Move { file: Run, gap: Site } where file.blocks() <= gap.run.blocks()

// Whether the file is in the directory, and the gap is the one place that it could go.
pub spec fn Move.is_allowed(self, store: Store) -> Bool {
  @file.content is :finished(_, _)
    and store.outline.runs.has(@file)
    and @gap.is_in(store)
    and placement.is_destination(
      store.outline.runs,
      chain.index_of(store, @gap.place),
      @file.blocks(),
    )
}

// The file's run once it has moved. It keeps its stamp.
pub fn Move.moved(self) -> Run {
  Run { ..@file, start: @gap.run.start, end: @gap.run.start + @file.blocks() }
}

// How many blocks a move leaves in one gap, and the block that its take starts at.
data Merit { blocks: Int, start: Blocks }

fn Merit.beats(self, other: Merit) -> Bool {
  @blocks > other.blocks or (@blocks == other.blocks and @start < other.start)
}

// A finished file, which makes up the blocks `start..end` together with any gaps beside it.
data Candidate { start: Blocks, file: Run, end: Blocks }
  where start <= file.start and file.end <= end

// The merit of moving it to a gap that it doesn't touch, which is the most that it can have.
fn Candidate.promise(self) -> Merit { Merit { blocks: @end - @start, start: @file.start } }

fn Candidate.merit(self, gap: Run) -> Merit {
  blocks = if gap.end == @file.start {
    @end - @start - @file.blocks()
  } else if gap.start == @file.end {
    @file.end - @start
  } else {
    @end - @start
  }

  Merit { blocks, start: @file.start }
}

// Returns the move that leaves the largest gap, unless that's no larger than one that's there now.
pub fn choose_move(edit store: Store) -> Move? {
  spec was = old store

  claim store.only_read(was)
  claim if succeeds and result is some(move) { move.file.is_storable() }
  claim if succeeds and store.is_faithful() and directory.is_sound(was) and result is some(move) {
    move.is_allowed(was)
  }

  // A take that's longer than this has nowhere to go.
  longest = (try placement.choose_destination(edit store, :largest)).run.blocks()

  // No take starts at block 0, so only a larger gap beats `to_beat`, and no move beats `tried`.
  var to_beat = Merit { blocks: room.measure(edit store).largest_gap / block_size, start: 0 }
  var tried = Merit { blocks: store.layout().card_blocks, start: 0 }, best: Move? = none
  while next_candidate(edit store, longest, to_beat, tried) is some(candidate) {
    decreases (tried.blocks, 0xffff_ffff - tried.start)
    invariant store.only_read(was)
    invariant if store.is_faithful() and directory.is_sound(was) and best is some(move) {
      move.is_allowed(was)
    }

    gap = placement.choose_destination(edit store, :tightest(candidate.file.blocks()))
      else fail Problem.damaged
    merit = candidate.merit(gap.run)
    if merit.beats(to_beat) {
      (best, to_beat) = (Move { file: candidate.file, gap }, merit)
    }

    tried = candidate.promise()
    if merit == tried { break }
  }

  best
}

// Returns the most promising take of up to `longest` blocks that might beat `to_beat`. Any that's
// as promising as `tried` has been tried already.
fn next_candidate(edit store: Store, longest: Blocks, to_beat: Merit, tried: Merit) -> Candidate? {
  spec was = old store
  spec runs = was.outline.runs

  claim store.only_read(was)
  claim if succeeds and result is some(found) {
    found.file.content is :finished(_, _)
      and found.file.is_storable()
      and tried.beats(found.promise())
  }

  claim if succeeds and store.is_faithful() and directory.is_sound(was) and result is some(found) {
    runs.has(found.file)
  }

  var cursor = Cursor(store), start = store.layout().data_start(), best: Candidate? = none
  var following = cursor.next(edit store)
  while following is some(run) {
    decreases if following is none { 0 } else { 0x1_0000_0000 - cursor.position }
    invariant store.only_read(was)
    invariant if following is some(ahead) {
      start <= ahead.start and ahead.end == cursor.position and ahead.is_storable()
    }

    invariant if store.is_faithful() and directory.is_sound(was) {
      (if following is some(ahead) { cursor.passed(was) >= 0 and runs.has(ahead) } else { true })
        and (if best is some(found) { runs.has(found.file) } else { true })
    }

    following = cursor.next(edit store)
    if run.is_gap() { continue }

    end = if following is some(after) and after.is_gap() { after.end } else { run.end }
    candidate = Candidate { start, file: run, end }
    start = run.end
    if run.content is :finished(_, _)
        and run.blocks() <= longest
        and tried.beats(candidate.promise())
        and candidate.promise().beats(best?.promise() else to_beat) {
      best = candidate
    }
  }

  best
}
