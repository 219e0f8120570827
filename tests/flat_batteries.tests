// The battery dies, and the card is mounted again. What wasn't synced may be lost or garbled.

import random
import ../card { Card, CardError }
import ../onerun { Volume }
import ./helpers { audio, contents }
import ./session { busy_session, random_step }
import ./test_card { TestCard }

with Card = TestCard.new(240)

// Mounts the card, with the battery dying again at each point of the mount in turn.
fn mount_despite_cuts(seed: Int) -> Volume {
  var calls = 0
  loop {
    Card.fail_after(calls, :flat_battery)
    volume = Volume.mount() catch CardError(_) {
      Card.cycle_power(seed + calls)
      calls += 1
      continue
    }

    Card.stop_failing()
    return volume
  }
}

test "wherever the battery dies, each step is done or undone and every closed take is whole" (
  seed: u32,
) {
  set_time_limit(120s)
  var rng = random.new(seed), session = busy_session(edit rng)
  for round in 0..40 {
    Card.draw_leftover(edit rng, new_odds: 0.5)
    Card.fail_after(rng.below(60), :flat_battery)
    while session.attempt(random_step(edit rng, round % 10 < 8)) {}
    Card.cycle_power(rng.below(1000))
    session.restart(mount_despite_cuts(rng.below(1000)))
  }
}

test "a cut at any point of closing a retake leaves the old take or the new one" {
  // The two takes are in different segments, and closing has to merge the old one's with the next.
  var volume = Volume.format(40)
  for number in 0..21 { volume.save("{number}", audio(number, 600)) }
  for name in ["1", "3"] { volume.remove(name) }
  var retake = volume.record("2"), is_closed = true
  volume.append(edit retake, audio(99, 1500))

  calls = each(0..30)
  Card.leftover = each(:new_bytes, :garbage)
  Card.fail_after(calls, :flat_battery)
  volume.close(retake) catch CardError(_) { is_closed = false }
  expect is_closed or calls < 29
  Card.cycle_power(each(0..4))

  volume = Volume.mount()
  found = contents(edit volume, "2")
  expect found == audio(99, 1500) or (found == audio(2, 600) and not is_closed)
  expect volume.dropped_takes == if found.size == 600 { 1 } else { 0 }
  for number in 0..21 {
    if number is not 1..=3 {
      expect contents(edit volume, "{number}") == audio(number, 600)
    }
  }
}
