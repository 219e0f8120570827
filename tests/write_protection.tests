// The card refuses the writes of a mount, or of a change, and can still be read.

import random
import ../card { Card, CardError }
import ../onerun { Room, Volume }
import ./helpers { four_takes, picture, plays, plays_whole, record_solo, runs_of, span }
import ./mishaps { choose_how_writes_fail, used_session }
import ./session {
  Session, data_start, has_same_runs, model_played_by, plays_sound_takes, random_step,
  reads_all_takes,
}
import ./test_card { TestCard }

// With room for 100 files, the data area is blocks 84 to 183.
with Card = TestCard.new(184)

test "a write-protected card plays, and its unfinished take is dropped once a mount can write" {
  var volume = four_takes(), solo = record_solo(edit volume), buffer = [u8(0); 512]
  Card.cycle_power(0)
  Card.is_protected = true

  volume = Volume.mount()
  expect plays_whole(edit volume, "a:12 b:30 c:20 d:10")
  expect volume.open("solo") fails :not_found
  expect volume.dropped_takes == 1 and picture(edit volume) == "a:12 b:30 c:20 d:10 (solo):14 -:14"
  expect volume.room() == Room { largest_gap: 7168, all_gaps: 7168, files: 95 }

  // It takes a mount to notice that the protection has been lifted.
  Card.is_protected = each(true, false)
  writes = Card.writes
  expect volume.save("x", "x") fails CardError { code: 5 }
  expect volume.append(edit solo, "x") fails CardError { code: 5 }
  expect volume.close(solo) fails CardError { code: 5 }
  expect volume.trim("a", 1) fails CardError { code: 5 }
  expect volume.join_gaps(edit buffer) fails CardError { code: 5 }
  expect Card.writes == writes

  Card.is_protected = false
  volume = Volume.mount()
  volume.save("x", "x")
  expect volume.dropped_takes == 1 and span(volume.open("x").run()) == "156-157"
  expect picture(edit volume) == "a:12 b:30 c:20 d:10 x:1 -:27"
}

test "a read-only volume counts each unfinished take, and no change of it tries to write" {
  var volume = four_takes()
  p = volume.record("p")
  _ = volume.record("q")
  Card.cycle_power(0)
  Card.is_protected = true

  volume = Volume.mount()
  expect volume.dropped_takes == 2
  expect picture(edit volume) == "a:12 b:30 c:20 d:10 (p):14 (q):7 -:7"
  expect runs_of(edit volume)[4..6].map(run => span(run)) == ["156-170", "170-177"]
  expect volume.room() == Room { largest_gap: 3584, all_gaps: 3584, files: 94 }

  Card.is_protected = false
  writes = Card.writes
  expect volume.record("r") fails CardError { code: 5 }
  expect volume.create("r", 1) fails CardError { code: 5 }
  expect volume.discard(p) fails CardError { code: 5 }
  expect volume.remove("a") fails CardError { code: 5 }
  expect volume.trim("a", 6144) fails CardError { code: 5 }
  expect Card.writes == writes
}

test "a mount that had nothing to write isn't read-only, so it saves once protection is lifted" {
  _ = four_takes()
  Card.is_protected = true
  var volume = Volume.mount()
  expect volume.save("x", "x") fails CardError { code: 5 }

  Card.is_protected = false
  volume.save("x", "x")
  expect span(volume.open("x").run()) == "156-157" and plays(edit volume, "x", "x")
}

// Has the battery die in some step, often a trim.
fn cut_short(edit rng: random.Rng, edit session: Session) {
  choose_how_writes_fail(edit rng)
  loop {
    step = if rng.chance(0.5) {
      random_step(edit rng, true)
    } else {
      :trim(u8(rng.below(256)), rng.below(1500))
    }

    Card.fail_after(rng.below(30), :flat_battery)
    if not session.attempt(step) { break }
  }

  Card.cycle_power(rng.below(1000))
}

test "whatever the battery cut short, a card that can't be written plays its sound takes" (
  seed: u32,
) {
  set_time_limit(120s)
  Card.size = 240
  var rng = random.new(seed)
  for _ in 0..60 {
    var session = used_session(edit rng)
    cut_short(edit rng, edit session)
    Card.is_protected = rng.chance(0.3)
    if not Card.is_protected {
      Card.unwritable.add(rng.below(min(data_start(session.model), 8)))
    }

    // What one mount has shown, no later one may take back.
    var volume = Volume.mount()
    model = model_played_by(edit volume, session.allowed_models())
    Card.cycle_power(rng.below(1000))
    volume = Volume.mount()
    expect plays_sound_takes(edit volume, model)

    (Card.is_protected, Card.unwritable) = (false, Set())
    volume = Volume.mount()
    expect has_same_runs(edit volume, model) and reads_all_takes(edit volume, model)
  }
}
