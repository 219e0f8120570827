// A block fails every time that it's read or written, while the rest of the card works.

import random
import ../card { Card, CardError }
import ../onerun { Volume }
import ./helpers {
  audio, four_takes, picture, plays, plays_whole, record_solo, runs_of, save_small_takes, sound,
  span, unused_blocks,
}
import ./mishaps { choose_how_writes_fail, used_session, wear_out }
import ./session {
  Session, Step, data_start, has_same_runs, has_same_takes, model_played_by, random_playback,
  random_step, reads_all_takes,
}
import ./test_card { TestCard }

// With room for 100 files, the data area is blocks 84 to 183.
with Card = TestCard.new(184)

test "a card plays although its unfinished take is in a segment that can't be written" {
  wear_out(4)
  var volume = four_takes()
  save_small_takes(edit volume, 6)
  _ = record_solo(edit volume)
  Card.cycle_power(0)

  volume = Volume.mount()
  expect plays_whole(edit volume, "a:12 b:30 c:20 d:10")
  for number in 0..6 { expect plays(edit volume, "s{number}", "{number}") }
  expect volume.open("solo") fails :not_found
}

test "a card plays although one of its roots can't be written" {
  var volume = four_takes()
  wear_out(each(0, 1))
  expect volume.remove("d") fails CardError { .. }
  for _ in 0..2 {
    volume = Volume.mount()
    expect plays_whole(edit volume, "a:12 b:30 c:20")
    expect picture(edit volume) == "a:12 b:30 c:20 -:38" or plays_whole(edit volume, "d:10")
  }
}

test "a second root that can't be read stops mounts, formats and changes, but not playing" {
  var volume = four_takes()
  Card.unreadable.add(1)
  expect Volume.mount() fails CardError { code: 5 }
  expect Volume.format(100) fails CardError { code: 5 }
  expect volume.remove("d") fails CardError { code: 5 }
  expect plays_whole(edit volume, "a:12 b:30 c:20 d:10")

  Card.unreadable.clear()
  volume.remove("d")
  expect picture(edit volume) == "a:12 b:30 c:20 -:38"
}

test "a save that lands on a worn data block fails each time, until it has a tighter gap" {
  var volume = four_takes()
  runs = runs_of(edit volume)
  wear_out(156)
  for _ in 0..2 {
    expect volume.save("x", "x") fails CardError { code: 5 }
    expect runs_of(edit volume) == runs
  }

  volume.remove("a")
  volume.save("x", "x")
  expect span(volume.open("x").run()) == "84-85" and plays(edit volume, "x", "x")
}

test "a spare that can't be read stops no open file or recording" {
  _ = four_takes()
  var volume = Volume.mount(), piece = [u8(0); 10]
  save_small_takes(edit volume, 7)
  var solo = record_solo(edit volume), file = volume.open("s6")
  for name in ["b", "c", "d"] { volume.remove(name) }
  expect unused_blocks().has(5)
  Card.unreadable.add(5)

  expect volume.read(edit file, edit piece) == 1 and piece[0] == '6'
  volume.append(edit solo, "end")
  volume.close(solo)
  volume = Volume.mount()
  expect volume.dropped_takes == 0 and span(volume.open("solo").run()) == "163-166"
  expect plays(edit volume, "solo", audio(1, 1024) + "end".bytes)
}

test "a block that was never used stops no recording from closing, and no trim" {
  _ = four_takes()
  if each(true, false) { wear_out(5) } else { Card.unreadable.add(5) }
  var volume = Volume.mount()
  save_small_takes(edit volume, 4)
  var solo = volume.record("solo")
  volume.save("mark", "m")
  volume.append(edit solo, "end")
  volume.close(solo)
  expect span(volume.open("solo").run()) == "160-161" and span(volume.trim("a", 5000)) == "84-94"

  volume = Volume.mount()
  expect volume.dropped_takes == 0 and plays_whole(edit volume, "b:30 c:20 d:10")
  expect plays(edit volume, "a", sound("a", 12)[..5000])
  expect plays(edit volume, "solo", "end") and plays(edit volume, "mark", "m")
  for number in 0..4 { expect plays(edit volume, "s{number}", "{number}") }
}

// Mostly adds files for a while, and then mostly removes them, so that segments come and go.
fn tidal_step(edit rng: random.Rng, round: Int) -> Step {
  if rng.chance(0.3) { random_playback(edit rng) } else { random_step(edit rng, round % 300 < 150) }
}

test "no call fails because a block that lists no run can't be read" (seed: u32) {
  set_time_limit(120s)
  Card.size = 240
  var rng = random.new(seed), session = Session.new(each(10, 40))
  Card.is_cured_by_writing = true
  for round in 0..900 {
    step = tidal_step(edit rng, round)
    Card.unreadable = Set.of(unused_blocks().filter(_ => rng.chance(0.8)))

    // A change may also have to undo one that failed at its root, after it had taken a spare.
    if step is :save(_, _) and rng.chance(0.5) {
      Card.leftover = :new_bytes
      Card.unwritable.add(1)
      session.attempt(step)
      Card.unwritable.clear()
      expect session.volume.remove("nothing") fails :not_found
    }

    session.perform(step)
  }

  expect has_same_takes(edit session.volume, session.model)
}

test "a blank card whose first segment can't be read isn't formatted, and can be" {
  Card.size = 240
  Card.unreadable.add(each(2, 3))
  Card.is_cured_by_writing = true
  expect Volume.mount() fails :not_formatted
  expect Volume.format(10) succeeds
}

// Has one block fail of each of most segments that aren't in use, leaving at least two sound.
fn wear_spares(edit rng: random.Rng) {
  (Card.unwritable, Card.unreadable) = (Set(), Set())
  unused = unused_blocks()
  var spares = unused.filter(block => block % 2 == 0 and unused.has(block + 1))
  rng.shuffle(edit spares)
  for first in spares[min(spares.size, 2)..] {
    block = first + rng.below(2)
    match rng.below(5) {
      0 => {}
      1 | 2 => Card.unwritable.add(block)
      else => Card.unreadable.add(block)
    }
  }
}

test "no call fails for a worn spare while the directory has a sound one" (seed: u32) {
  set_time_limit(120s)
  Card.size = 240
  var rng = random.new(seed), session = Session.new(each(15, 40))
  for round in 0..900 {
    wear_spares(edit rng)
    choose_how_writes_fail(edit rng)
    session.perform(tidal_step(edit rng, round))
    expect has_same_runs(edit session.volume, session.model)
  }

  expect has_same_takes(edit session.volume, session.model)
}

test "with no sound spare, a change fails and costs nothing, and is made once one works again" {
  Card.size = 240
  var session = Session.new(10)
  for pick in 0..9 { session.perform(:save(u8(pick), 600)) }
  session.perform(:remove(0))
  session.perform(:save(0, 100))

  // The first segment is full, and a new one's first write is to its second block.
  for block in [5, 7, 9, 11] { Card.unwritable.add(block) }
  expect not session.attempt(:save(9, 600))
  expect has_same_takes(edit session.volume, session.model)

  Card.unwritable.swap_remove(each(5, 7, 9, 11))
  session.perform(:save(9, 600))
  session.perform(:mount)
  expect has_same_takes(edit session.volume, session.model)
}

test "a spare that's passed over doesn't bring back a take from before a format" {
  Card.size = 240
  var volume = Volume.format(40), piece = [u8(0); 1]
  for number in 0..14 { volume.save("{number}", "old") }
  var file = volume.open("10")

  volume = Volume.format(40)
  Card.unwritable.add(5)
  Card.leftover = each(:old_bytes, :garbage)
  for number in 0..14 { volume.save("{number}", "new") }
  expect volume.read(edit file, edit piece) fails :stale
}

test "any one block of the directory that can't be written costs no closed take" (seed: u32) {
  set_time_limit(120s)
  Card.size = 240
  var rng = random.new(seed)
  for _ in 0..30 {
    var session = used_session(edit rng)
    choose_how_writes_fail(edit rng)
    Card.unwritable.add(rng.below(min(data_start(session.model), 12)))
    for _ in 0..30 {
      step = random_step(edit rng, true)
      if step is :mount { continue }
      is_done = session.attempt(step)

      // The smallest directory may have made the trim, and then the model is behind.
      if not is_done and step is :trim(_, _) and session.model.max_files == 2 { break }
    }

    allowed = session.allowed_models()
    expect reads_all_takes(edit session.volume, model_played_by(edit session.volume, allowed))

    Card.cycle_power(rng.below(1000))
    var volume = Volume.mount()
    expect reads_all_takes(edit volume, model_played_by(edit volume, allowed))
  }
}
