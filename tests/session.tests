// Takes the same steps on a real volume and on the model.

import random
import ../card { Card, CardError }
import ../onerun { File, FileCount, Problem, Recording, Volume }
import ./helpers { audio, contents, join, padded, picture, plays, runs_of }
import ./model { Model }

pub type Length = Int where 0 <= it <= 3000

// Each u8 picks a name, or one of the open recordings or files. A join's length is its buffer's.
pub type Step =
  | save(u8, Length)
  | create(u8, Length)
  | record(u8)
  | append(u8, Length)
  | close(u8)
  | discard(u8)
  | remove(u8)
  | trim(u8, Length)
  | join(Length)
  | mount
  | open(u8)
  | seek(u8, Length)
  | read(u8, Length)

// An open file, with the model's id for its take and the place that it should have reached.
type Player { file: File, id: Int, size: Size, position: Size = 0 }

// With only a few, a file is often read twice between two changes.
const max_players = 3

pub unique type Session {
  pub volume: Volume,
  pub model: Model,

  // The open recordings, and the model's id for each.
  recordings: List<Recording> = [],
  ids: List<Int> = [],
  players: List<Player> = [],
  steps_taken: Int = 0,

  // The take that the model's last join moved.
  moved: Int? = none,

  // How each step that has failed since the last change would have ended.
  failed: List<Model> = [],

  // Whether a mount or a format that failed has tried to write to the card.
  pub may_be_refused: Bool = false,
}

// The volume has given up on its card, as it then may. The model is left as it was.
pub data Refused {}

pub fn Session.new(max_files: FileCount) -> Session {
  var volume = Volume.format(max_files)
  data_blocks = runs_of(edit volume)[0].blocks()
  Session { volume, model: Model { owners: List.filled(data_blocks, none), max_files } }
}

// Carries on with a new mount. What that has shown, no later one may take back.
pub fn Session.restart(edit self, take mounted: Volume) {
  var volume = mounted
  allowed = @allowed_models()
  found = allowed.find_where(model => has_same_takes(edit volume, model))
  model = allowed[found else panic("the card has none of those takes")]
  self = Session { volume, model, steps_taken: @steps_taken }
}

pub fn Session.close_all(edit self) {
  while not @ids.is_empty() { @perform(:close(0)) }
}

// Mostly adds files while `is_filling`, and mostly removes them otherwise.
pub fn random_step(edit rng: random.Rng, is_filling: Bool) -> Step {
  pick = u8(rng.below(256))
  length = if rng.chance(0.3) { 512 * rng.below(5) } else { rng.below(3000) }
  match rng.below(if is_filling { 62 } else { 136 }) {
    0 => :mount
    1..=16 => :save(pick, length)
    17..=20 => :create(pick, length)
    21..=24 => :record(pick)
    25..=36 => :append(pick, length)
    37..=43 => :close(pick)
    44 => :discard(pick)
    45..=48 => :join(length)
    49..=56 => :trim(pick, length / rng.between(1, 2))
    else => :remove(pick)
  }
}

// Opens a file or plays one.
pub fn random_playback(edit rng: random.Rng) -> Step {
  pick = u8(rng.below(256))
  match rng.below(8) {
    0 | 1 => :open(pick)
    2 => :seek(pick, rng.below(1500))
    3 => :read(pick, rng.below(3000))
    else => :read(pick, rng.below(100))
  }
}

fn Session.name_of(self, pick: u8) -> Text { "take{Int(pick) % (@model.max_files + 2)}" }

fn Session.slot_of(self, pick: u8) -> Int? {
  if @ids.is_empty() { none } else { Int(pick) % @ids.size }
}

fn Session.player_of(self, pick: u8) -> Int? {
  if @players.is_empty() { none } else { Int(pick) % @players.size }
}

// Takes a step on both, and expects the same answer. The model goes first, so if the card fails,
// the model shows how the step would have ended.
pub fn Session.perform(edit self, step: Step) {
  @steps_taken += 1
  var expected: Problem? = none, actual: Problem? = none
  before: Model? = if @may_be_refused { @model } else { none }
  @step_model(step) catch problem { expected = problem }
  @step_volume(step) catch Problem(problem) { actual = problem }
  if actual == :stale and expected != :stale and before is some(model) {
    @model = model
    fail Refused {}
  }

  expect actual == expected

  if expected is not none { return }
  match step {
    :create(_, _) | :record(_) => @ids.push(@model.next_id - 1)
    :close(pick) | :discard(pick) => if @slot_of(pick) is some(slot) {
      _ = @ids.remove(slot)
      _ = @recordings.remove(slot)
    }
    :mount => {
      expect @volume.dropped_takes == @ids.size
      @ids.clear()
      @recordings.clear()
    }
    :save(_, _) | :append(_, _) | :remove(_) | :trim(_, _) | :join(_) => {}
    :open(_) | :seek(_, _) | :read(_, _) => {}
  }
}

// Takes a step that the card may fail, and returns false if it does. The step then has to be
// undone, except that an append may keep a longer loan, and any bytes up to a block's end.
pub fn Session.attempt(edit self, step: Step) -> ignorable Bool {
  var undone = @model
  @perform(step) catch CardError(_) {
    if step is :append(pick, _) and @slot_of(pick) is some(slot) {
      id = @ids[slot]
      size = @recordings[slot].size
      had = undone.takes[id].bytes.size
      expect size == had or (size % 512 == 0 and size > had - 512)
      undone.takes[id].bytes = copy @model.takes[id].bytes[..size]
      if @recordings[slot].run().blocks() > undone.owners.count(owner => owner == id) {
        undone.owners = @model.owners
      }
    }

    @failed.push(replace(edit @model, undone))
    return false
  }

  if not @failed.is_empty() and @model != undone { @failed.clear() }
  true
}

// Whether the card may still have a change that failed.
pub fn Session.has_failed_change(self) -> Bool { not @failed.is_empty() }

// Returns the models that a mount may find. They have the closed takes of the last change that
// succeeded, or of one that has failed since.
pub fn Session.allowed_models(self) -> List<Model> {
  var allowed = [@model] + @failed
  for edit model in allowed { model.forget_unfinished() }
  allowed
}

fn Session.step_model(edit self, step: Step) {
  match step {
    :save(pick, length) => {
      id = @model.begin(@name_of(pick), length)
      @model.append(id, audio(@steps_taken, length))
      @model.close(id)
    }
    :create(pick, length) => _ = @model.begin(@name_of(pick), length)
    :record(pick) => _ = @model.begin(@name_of(pick), none)
    :append(pick, length) => if @slot_of(pick) is some(slot) {
      @model.append(@ids[slot], audio(@steps_taken, length))
    }
    :close(pick) => if @slot_of(pick) is some(slot) { @model.close(@ids[slot]) }
    :discard(pick) => if @slot_of(pick) is some(slot) { @model.forget(@ids[slot]) }
    :remove(pick) => @model.forget(@model.finished(@name_of(pick)) else fail Problem.not_found)
    :trim(pick, size) => @model.trim(@name_of(pick), size)
    :join(_) => @moved = @model.join_gaps()
    :mount => @model.forget_unfinished()
    :open(pick) => if @model.finished(@name_of(pick)) is none { fail Problem.not_found }
    :seek(pick, position) => if @player_of(pick) is some(slot) {
      if position > @players[slot].size { fail Problem.past_end }
    }
    :read(pick, _) => if @player_of(pick) is some(slot) {
      kept = @model.takes.get(@players[slot].id) else fail Problem.stale
      if kept.bytes.size < @players[slot].size { fail Problem.stale }
    }
  }
}

fn Session.step_volume(edit self, step: Step) {
  match step {
    :save(pick, length) => @volume.save(@name_of(pick), audio(@steps_taken, length))
    :create(pick, length) => @recordings.push(@volume.create(@name_of(pick), length))
    :record(pick) => @recordings.push(@volume.record(@name_of(pick)))
    :append(pick, length) => if @slot_of(pick) is some(slot) {
      @volume.append(edit @recordings[slot], audio(@steps_taken, length))
    }
    :close(pick) => if @slot_of(pick) is some(slot) { @volume.close(@recordings[slot]) }
    :discard(pick) => if @slot_of(pick) is some(slot) { @volume.discard(@recordings[slot]) }
    :remove(pick) => @volume.remove(@name_of(pick))
    :trim(pick, size) => @trim(@name_of(pick), size)
    :join(length) => @join(length)
    :mount => @volume = Volume.mount()
    :open(pick) => @open(@name_of(pick))
    :seek(pick, position) => if @player_of(pick) is some(slot) {
      @players[slot].file.seek(position)
      @players[slot].position = position
    }
    :read(pick, length) => if @player_of(pick) is some(slot) { @play(slot, length) }
  }
}

fn Session.first_block_of(self, id: Int) -> Int {
  Card.block_count() - @model.owners.size + @model.start_of(id)
}

fn Session.trim(edit self, name: Str, size: Size) {
  run = @volume.trim(name, size)
  id = @model.finished(name) else panic("{name} was trimmed, but the model doesn't have it")
  expect run.start == @first_block_of(id)
  expect run.blocks() == @model.owners.count(owner => owner == id)
}

fn Session.join(edit self, length: Length) {
  var buffer = List.filled(length, u8(0))
  writes = Card.write.calls.size
  moved = @volume.join_gaps(edit buffer)
  expect moved?.start == @moved.map(id => @first_block_of(id))
  expect moved is not none or Card.write.calls.size == writes
}

fn Session.open(edit self, name: Str) {
  file = @volume.open(name)
  id = @model.finished(name) else panic("{name} was opened, but the model doesn't have it")
  if @players.size == max_players { _ = @players.remove(0) }
  @players.push(Player { file, id, size: @model.takes[id].bytes.size })
}

fn Session.play(edit self, slot: Int, length: Length) {
  edit player = @players[slot]
  var piece = List.filled(length, u8(0))
  expect player.file.position == player.position
  count = @volume.read(edit player.file, edit piece)
  expect piece[..count] == @model.takes[player.id].bytes[player.position..].first_items(length)
  player.position += count
  expect @players[slot].file.run().start == @first_block_of(@players[slot].id)
}

// Whether the runs cover the data area exactly, and are the model's.
pub fn has_same_runs(edit volume: Volume, model: Model) -> Bool {
  var reached = Card.block_count() - model.owners.size
  for run in runs_of(edit volume) {
    if run.start != reached { return false }
    reached = run.end
  }

  reached == Card.block_count() and picture(edit volume) == model.picture()
}

pub fn has_same_takes(edit volume: Volume, model: Model) -> Bool {
  if not has_same_runs(edit volume, model) or volume.room() != model.room() { return false }
  for _, kept in model.takes {
    if kept.is_finished and not plays(edit volume, kept.name, kept.bytes) { return false }
  }

  true
}

// Returns a session whose directory takes several segments.
pub fn busy_session(edit rng: random.Rng) -> Session {
  var session = Session.new(40)
  for _ in 0..100 { session.perform(random_step(edit rng, true)) }
  session
}

pub fn data_start(model: Model) -> Int { Card.block_count() - model.owners.size }

fn has_bytes_on_card(first: Int, bytes: [u8]) -> Bool {
  var found = padded(bytes)
  Card.read(first, edit found)
  found.starts_with(bytes)
}

// Whether the model's takes are the ones listed, and each plays if the card has its bytes. One that
// it doesn't have has to fail.
pub fn plays_sound_takes(edit volume: Volume, model: Model) -> Bool {
  finished = runs_of(edit volume).filter(run => run.content is :finished(_, _))
  if finished.size != model.takes.size { return false }
  for id, kept in model.takes {
    first = data_start(model) + model.start_of(id)
    run = finished.first_where(run => run.start == first) else return false
    if not (run.content is :finished(name, size)
        and "{name}" == kept.name
        and size == kept.bytes.size) {
      return false
    }

    found: List<u8>? = contents(edit volume, kept.name) catch CardError(_) { none }
    if found != if has_bytes_on_card(first, kept.bytes) { kept.bytes } else { none } {
      return false
    }
  }

  true
}

// Unlike `has_same_takes`, this allows for a trim whose padding couldn't be written.
pub fn reads_all_takes(edit volume: Volume, model: Model) -> Bool {
  for _, kept in model.takes {
    if contents(edit volume, kept.name) != kept.bytes { return false }
  }

  true
}

pub fn model_played_by(edit volume: Volume, allowed: [Model]) -> Model {
  found = allowed.find_where(model => plays_sound_takes(edit volume, model))
  allowed[found else panic("the card has none of those takes")]
}
