// Drawn sessions, on a card that's write-protected or has one block that fails every time.

import random
import ../card { Card, CardError }
import ../onerun { Volume }
import ./helpers { contents, padded, runs_of, unused_blocks }
import ./model { Model }
import ./session { Session, Step, has_same_runs, has_same_takes, random_playback, random_step }
import ./test_card { TestCard }

with Card = TestCard.new(240)

fn choose_how_writes_fail(edit rng: random.Rng) {
  Card.draw_leftover(edit rng, new_odds: 0.3, old_odds: 0.3)
}

// Returns a session on a new card, which has had some steps.
fn used_session(edit rng: random.Rng) -> Session {
  max_files = rng.choice([2, 4, 40]) else never
  (Card.blocks, Card.unwritable) = (Map(), Set())
  var session = Session.new(max_files)
  for _ in 0..rng.below(3 * max_files) { session.perform(random_step(edit rng, true)) }
  session
}

// Has the battery die in some step, often a trim.
fn cut_short(edit rng: random.Rng, edit session: Session) {
  choose_how_writes_fail(edit rng)
  loop {
    step = if rng.chance(0.5) {
      random_step(edit rng, true)
    } else {
      :trim(u8(rng.below(256)), rng.below(1500))
    }

    Card.fail_after(rng.below(30), :flat_battery)
    if not session.attempt(step) { break }
  }

  Card.cycle_power(rng.below(1000))
}

fn data_start(model: Model) -> Int { Card.block_count() - model.owners.size }

fn has_bytes_on_card(first: Int, bytes: [u8]) -> Bool {
  var found = padded(bytes)
  Card.read(first, edit found)
  found.starts_with(bytes)
}

// Whether the model's takes are the ones listed, and each plays if the card has its bytes. One that
// it doesn't have has to fail.
fn plays_sound_takes(edit volume: Volume, model: Model) -> Bool {
  finished = runs_of(edit volume).filter(run => run.content is :finished(_, _))
  if finished.size != model.takes.size { return false }
  for id, kept in model.takes {
    first = data_start(model) + model.start_of(id)
    run = finished.first_where(run => run.start == first) else return false
    if not (run.content is :finished(name, size)
        and "{name}" == kept.name
        and size == kept.bytes.size) {
      return false
    }

    found: List<u8>? = contents(edit volume, kept.name) catch CardError(_) { none }
    if found != if has_bytes_on_card(first, kept.bytes) { kept.bytes } else { none } {
      return false
    }
  }

  true
}

fn plays_all(edit volume: Volume, model: Model) -> Bool {
  for _, kept in model.takes {
    if contents(edit volume, kept.name) != kept.bytes { return false }
  }

  true
}

fn model_played_by(edit volume: Volume, allowed: [Model]) -> Model {
  found = allowed.find_where(model => plays_sound_takes(edit volume, model))
  allowed[found else panic("the card has none of those takes")]
}

test "whatever the battery cut short, a card that can't be written plays its sound takes" (
  seed: u32,
) {
  set_time_limit(120s)
  var rng = random.new(seed)
  for _ in 0..60 {
    var session = used_session(edit rng)
    cut_short(edit rng, edit session)
    Card.is_protected = rng.chance(0.3)
    if not Card.is_protected {
      Card.unwritable.add(rng.below(min(data_start(session.model), 8)))
    }

    // What one mount has shown, no later one may take back.
    var volume = Volume.mount()
    model = model_played_by(edit volume, session.allowed_models())
    Card.cycle_power(rng.below(1000))
    volume = Volume.mount()
    expect plays_sound_takes(edit volume, model)

    (Card.is_protected, Card.unwritable) = (false, Set())
    volume = Volume.mount()
    expect has_same_runs(edit volume, model) and plays_all(edit volume, model)
  }
}

// Mostly adds files for a while, and then mostly removes them, so that segments come and go.
fn tidal_step(edit rng: random.Rng, round: Int) -> Step {
  if rng.chance(0.3) { random_playback(edit rng) } else { random_step(edit rng, round % 300 < 150) }
}

test "no call fails because a block that lists no run can't be read" (seed: u32) {
  set_time_limit(120s)
  var rng = random.new(seed), session = Session.new(each(10, 40))
  Card.is_cured_by_writing = true
  for round in 0..900 {
    step = tidal_step(edit rng, round)
    Card.unreadable = Set.of(unused_blocks().filter(_ => rng.chance(0.8)))

    // A change may also have to undo one that failed at its root, after it had taken a spare.
    if step is :save(_, _) and rng.chance(0.5) {
      Card.leftover = :new_bytes
      Card.unwritable.add(1)
      session.attempt(step)
      Card.unwritable.clear()
      expect session.volume.remove("nothing") fails :not_found
    }

    session.perform(step)
  }

  expect has_same_takes(edit session.volume, session.model)
}

test "nor does the first format of a card, and until then it isn't formatted" {
  Card.unreadable.add(each(2, 3))
  Card.is_cured_by_writing = true
  expect Volume.mount() fails :not_formatted
  expect Volume.format(10) succeeds
}

// Has one block fail of each of most segments that aren't in use, leaving at least two sound.
fn wear_spares(edit rng: random.Rng) {
  (Card.unwritable, Card.unreadable) = (Set(), Set())
  unused = unused_blocks()
  var spares = unused.filter(block => block % 2 == 0 and unused.has(block + 1))
  rng.shuffle(edit spares)
  for first in spares[min(spares.size, 2)..] {
    block = first + rng.below(2)
    match rng.below(5) {
      0 => {}
      1 | 2 => Card.unwritable.add(block)
      else => Card.unreadable.add(block)
    }
  }
}

test "no call fails for a worn spare while the directory has a sound one" (seed: u32) {
  set_time_limit(120s)
  var rng = random.new(seed), session = Session.new(each(15, 40))
  for round in 0..900 {
    wear_spares(edit rng)
    choose_how_writes_fail(edit rng)
    session.perform(tidal_step(edit rng, round))
    expect has_same_runs(edit session.volume, session.model)
  }

  expect has_same_takes(edit session.volume, session.model)
}

test "if it has none, a change fails and costs nothing, and is made once one works again" {
  var session = Session.new(10)
  for pick in 0..9 { session.perform(:save(u8(pick), 600)) }
  session.perform(:remove(0))
  session.perform(:save(0, 100))

  // The first segment is full, and a new one's first write is to its second block.
  for block in [5, 7, 9, 11] { Card.unwritable.add(block) }
  expect not session.attempt(:save(9, 600))
  expect has_same_takes(edit session.volume, session.model)

  Card.unwritable.swap_remove(each(5, 7, 9, 11))
  session.perform(:save(9, 600))
  session.perform(:mount)
  expect has_same_takes(edit session.volume, session.model)
}

test "a spare that's passed over doesn't bring back a take from before a format" {
  var volume = Volume.format(40), piece = [u8(0); 1]
  for number in 0..14 { volume.save("{number}", "old") }
  var file = volume.open("10")

  volume = Volume.format(40)
  Card.unwritable.add(5)
  Card.leftover = each(:old_bytes, :garbage)
  for number in 0..14 { volume.save("{number}", "new") }
  expect volume.read(edit file, edit piece) fails :stale
}

test "any one block of the directory that can't be written costs no closed take" (seed: u32) {
  set_time_limit(120s)
  var rng = random.new(seed)
  for _ in 0..30 {
    var session = used_session(edit rng)
    choose_how_writes_fail(edit rng)
    Card.unwritable.add(rng.below(min(data_start(session.model), 12)))
    for _ in 0..30 {
      step = random_step(edit rng, true)
      if step is :mount { continue }
      is_done = session.attempt(step)

      // The smallest directory may have made the trim, and then the model is behind.
      if not is_done and step is :trim(_, _) and session.model.max_files == 2 { break }
    }

    allowed = session.allowed_models()
    expect plays_all(edit session.volume, model_played_by(edit session.volume, allowed))

    Card.cycle_power(rng.below(1000))
    var volume = Volume.mount()
    expect plays_all(edit volume, model_played_by(edit volume, allowed))
  }
}
