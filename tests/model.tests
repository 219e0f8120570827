// A slow, plain file system, written from SPEC.md and NOTES.md. It has no directory: it keeps an
// owner for each block, and works out the runs by looking at them all.

import ../onerun { Problem, Room }

pub data Take {
  name: Text,
  bytes: List<u8> = [],
  is_finished: Bool = false,

  // The size that it was created with, if any.
  limit: Int?,
}

// An owner is a key of `takes`, and blocks are numbered from the start of the data area.
pub data Model {
  owners: List<Int?>,
  max_files: Int,
  takes: Map<Int, Take> = Map(),
  next_id: Int = 0,
}

data Stretch { owner: Int?, start: Int, blocks: Int }

fn blocks_needed(bytes: Int) -> Int {
  if bytes == 0 { 1 } else { (bytes + 511) / 512 }
}

fn Model.stretches(self) -> List<Stretch> {
  var found = List<Stretch>()
  for block, owner in @owners {
    if block == 0 or @owners[block - 1] != owner {
      found.push(Stretch { owner, start: block, blocks: 0 })
    }

    found[found.size - 1].blocks += 1
  }

  found
}

// The first of a take's blocks.
pub fn Model.start_of(self, id: Int) -> Int { @stretch_of(id).start }

fn Model.stretch_of(self, id: Int) -> Stretch {
  @stretches().first_where(stretch => stretch.owner == id) else panic("every take has blocks")
}

fn Model.assign(edit self, start: Int, blocks: Int, owner: Int?) {
  for block in start..start + blocks { @owners[block] = owner }
}

pub fn Model.begin(edit self, name: Str, limit: Int?) -> Int {
  if @takes.size == @max_files { fail Problem.too_many_files }
  gaps = @stretches().filter(stretch => stretch.owner is none)
  if limit is some(bytes) {
    fitting = gaps.filter(gap => gap.blocks >= blocks_needed(bytes))
    gap = fitting.sorted_by(gap => gap.blocks).first() else fail Problem.no_room
    @assign(gap.start, blocks_needed(bytes), @next_id)
  } else {
    gap = gaps.sorted_by(gap => -gap.blocks).first() else fail Problem.no_room
    @assign(gap.start, (gap.blocks + 1) / 2, @next_id)
  }

  @takes[@next_id] = Take { name, limit }
  @next_id += 1
  @next_id - 1
}

pub fn Model.append(edit self, id: Int, bytes: [u8]) {
  total = @takes[id].bytes.size + bytes.size
  if @takes[id].limit is some(limit) and total > limit { fail Problem.past_end }

  own = @stretch_of(id)
  missing = blocks_needed(total) - own.blocks
  if missing > 0 {
    end = own.start + own.blocks
    var free = 0
    while end + free < @owners.size and @owners[end + free] is none { free += 1 }
    if free < missing { fail Problem.no_room }
    @assign(end, missing + (free - missing + 1) / 2, id)
  }

  @takes[id].bytes.extend(bytes)
}

pub fn Model.close(edit self, id: Int) {
  if @finished(@takes[id].name) is some(old_take) { @forget(old_take) }
  own = @stretch_of(id)
  used = blocks_needed(@takes[id].bytes.size)
  @assign(own.start + used, own.blocks - used, none)
  @takes[id].is_finished = true
}

pub fn Model.trim(edit self, name: Str, size: Size) {
  id = @finished(name) else fail Problem.not_found
  if size > @takes[id].bytes.size { fail Problem.past_end }
  own = @stretch_of(id)
  @assign(own.start + blocks_needed(size), own.blocks - blocks_needed(size), none)
  @takes[id].bytes.truncate(size)
}

pub fn Model.forget(edit self, id: Int) {
  own = @stretch_of(id)
  @assign(own.start, own.blocks, none)
  _ = @takes.swap_remove(id)
}

pub fn Model.forget_unfinished(edit self) {
  for id in @takes.keys() {
    if not @takes[id].is_finished { @forget(id) }
  }
}

pub fn Model.finished(self, name: Str) -> Int? {
  @takes.keys().first_where(id => @takes[id].is_finished and @takes[id].name == name)
}

pub fn Model.room(self) -> Room {
  gaps = @stretches().filter(stretch => stretch.owner is none).map(gap => gap.blocks * 512)
  Room { largest_gap: gaps.max() else 0, all_gaps: gaps.sum(), files: @max_files - @takes.size }
}

// Tries each take's move on a copy, and makes the best. Returns the id of the take that moved.
pub fn Model.join_gaps(edit self) -> Int? {
  stretches = @stretches()
  var places = List<Stretch>()
  for index, stretch in stretches {
    follows_recording = stretches.get(index - 1)?.owner is some(id) and not @takes[id].is_finished
    if stretch.owner is none and not follows_recording { places.push(stretch) }
  }

  var best: (Int, List<Int?>)? = none, largest = @room().largest_gap
  for own in stretches {
    id = own.owner else continue
    if not @takes[id].is_finished { continue }
    fitting = places.filter(gap => gap.blocks >= own.blocks)
    place = fitting.sorted_by(gap => gap.blocks).first() else continue

    var trial = Model { owners: @owners, max_files: @max_files }
    trial.assign(own.start, own.blocks, none)
    trial.assign(place.start, own.blocks, id)
    if trial.room().largest_gap > largest {
      largest = trial.room().largest_gap
      best = (id, trial.owners)
    }
  }

  (moved, owners) = try best
  @owners = owners
  moved
}

// Shows the runs as helpers.picture does.
pub fn Model.picture(self) -> Text {
  @stretches()
    .map(stretch => {
      id = stretch.owner else return "-:{stretch.blocks}"
      name = @takes[id].name
      if @takes[id].is_finished { "{name}:{stretch.blocks}" } else { "({name}):{stretch.blocks}" }
    })
    .join(" ")
}
