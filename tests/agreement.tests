import random
import ../card { Card }
import ./session { Session, Step, has_same_runs, has_same_takes, random_playback, random_step }
import ./test_card { TestCard }

test "a cramped card agrees with the model after every step" (steps: List<Step>)
    with Card = TestCard.new(30) {
  var session = Session.new(each(1, 4))
  for step in steps {
    session.perform(step)
    expect has_same_takes(edit session.volume, session.model)
  }
}

test "a directory of many segments agrees with the model as it fills and empties" (seed: u32)
    with Card = TestCard.new(240) {
  set_time_limit(120s)
  var session = Session.new(40), rng = random.new(seed)
  for is_filling in [true, false, true] {
    for _ in 0..150 {
      session.perform(random_step(edit rng, is_filling))
      expect has_same_runs(edit session.volume, session.model)
    }

    expect has_same_takes(edit session.volume, session.model)
  }
}

test "files that stay open play their own takes, or go stale, as others come and go" (seed: u32)
    with Card = TestCard.new(240) {
  set_time_limit(120s)
  var session = Session.new(each(4, 40)), rng = random.new(seed)
  for is_filling in [true, false, true] {
    for _ in 0..100 {
      session.perform(random_step(edit rng, is_filling))
      for _ in 0..rng.below(4) { session.perform(random_playback(edit rng)) }
    }
  }
}

test "a card that's formatted again keeps nothing of its old directory" (seed: u32)
    with Card = TestCard.new(240) {
  set_time_limit(120s)
  var rng = random.new(seed)
  for _ in 0..3 {
    var session = Session.new(rng.between(10, 40))
    for is_filling in [true, false] {
      for _ in 0..100 { session.perform(random_step(edit rng, is_filling)) }
      expect has_same_takes(edit session.volume, session.model)
    }
  }
}

// Gaps and takes of a few sizes make for ties, and many takes whose place is right beside them.
test "joins agree with the model until there's nothing to move" (seed: u32)
    with Card = TestCard.new(240) {
  set_time_limit(120s)
  var rng = random.new(seed)
  longest = rng.between(1, 5)
  sizes = List.filled_by(40, _ => rng.between(1, longest))

  // The directory takes 36 blocks, and the takes nearly fill the rest.
  Card.size = 36 + sizes.sum() + rng.below(8)
  var session = Session.new(40)
  for pick, size in sizes { session.perform(:save(u8(pick), 512 * size)) }
  for pick in 0..40 {
    if rng.chance(0.5) { session.perform(:remove(u8(pick))) }
    if rng.chance(0.05) { session.perform(:record(u8(pick))) }
  }

  loop {
    largest = session.volume.room().largest_gap
    session.perform(:join(rng.below(3000)))
    expect has_same_runs(edit session.volume, session.model)
    if session.volume.room().largest_gap == largest { break }
  }

  expect has_same_takes(edit session.volume, session.model)
}
