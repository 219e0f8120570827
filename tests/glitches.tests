// The card fails one call, and the same volume carries on. A failed read fills the caller's memory
// with garbage, and a failed write usually leaves garbage on the card.

import random
import ../card { Card, CardError }
import ../onerun { Volume }
import ./helpers { audio, contents, padded, streamed }
import ./session { Session, has_same_takes, random_playback, random_step }
import ./test_card { TestCard }

with Card = TestCard.new(240)

test "a volume agrees with the model through any number of glitches" (seed: u32) {
  set_time_limit(120s)
  var session = Session.new(each(4, 40)), rng = random.new(seed), glitches = 0
  for round in 0..600 {
    step = if rng.chance(0.5) { random_playback(edit rng) } else { random_step(edit rng, true) }

    // A mount would be a new volume, which may find that a failed change was made after all.
    if step is :mount { continue }
    Card.draw_leftover(edit rng, new_odds: 0.3)
    if rng.chance(0.4) {
      Card.fail_after(rng.below(if rng.chance(0.5) { 2 } else { 20 }), :glitch)
    }

    if not session.attempt(step) { glitches += 1 }
    Card.stop_failing()

    // This reads through the buffer, so doing it after every step would hide what's left there.
    if round % 50 == 0 { expect has_same_takes(edit session.volume, session.model) }
  }

  // Removing a file that isn't there still takes a failed change off the card.
  session.close_all()
  expect session.volume.remove("nothing") fails :not_found
  Card.cycle_power(rng.below(1000))
  var volume = Volume.mount()
  expect has_same_takes(edit volume, session.model) and glitches > 0
}

// Each of these calls goes through the volume's one buffer.
type Call = play | play_other | append | append_other | list | save | remove

test "whatever a failed call leaves in the buffer is never played or written back" {
  var volume = Volume.format(10), piece = [u8(0); 10]
  for number in 0..3 { volume.save("{number}", audio(number, 100)) }
  var files = [volume.open("0"), volume.open("1")]
  var recordings = [volume.record("a"), volume.record("b")]

  // The second recording's next bytes begin a block, and the first's are added to one.
  bytes = audio(7, 2000)
  volume.append(edit recordings[0], bytes[..600])

  // The first call fills the buffer, the second fails, and the third may trust what's there.
  for turn, call in [each(Call.all), each(Call.all), each(Call.all)] {
    if turn == 1 { Card.fail_after(each(0..4), :glitch) }
    which = if call is :play_other | :append_other { 1 } else { 0 }
    {
      match call {
        :play | :play_other => {
          position = files[which].position
          _ = volume.read(edit files[which], edit piece)
          expect piece[..] == audio(which, 100)[position..][..10]
        }
        :append | :append_other => {
          size = recordings[which].size
          volume.append(edit recordings[which], bytes[size..][..10])
        }
        :list => volume.each_run(_ => {})
        :save => volume.save("c", "new")
        :remove => volume.remove("2") catch :not_found {}
      }
    } catch CardError(_) {
      expect turn == 1
    }

    Card.stop_failing()
  }

  for recording in recordings { volume.close(recording) }
  volume = Volume.mount()
  expect contents(edit volume, "a") == bytes[..recordings[0].size]
  expect contents(edit volume, "b") == bytes[..recordings[1].size]
  for number in 0..2 {
    expect contents(edit volume, "{number}") == audio(number, 100)
  }
}

test "a take that's closed after a failed append has just the bytes that were safe" {
  bytes = audio(1, 2500)
  var volume = Volume.format(10), recording = volume.record("a")
  volume.append(edit recording, bytes[..700])

  // The three writes finish a block, add two whole ones and begin another.
  (calls, safe) = each((0, 512), (1, 1024), (2, 2048))
  Card.fail_after(calls, :glitch)
  expect volume.append(edit recording, bytes[700..]) fails CardError { .. }
  expect recording.size == safe

  volume.close(recording)
  volume = Volume.mount()
  expect contents(edit volume, "a") == bytes[..safe]
}

test "a take whose only block was torn is closed empty, with no garbage in that block" {
  var volume = Volume.format(10), recording = volume.record("a")
  volume.append(edit recording, "first")
  Card.fail_after(0, :glitch)
  expect volume.append(edit recording, "second") fails CardError { .. }
  volume.close(recording)
  expect recording.size == 0 and streamed(edit volume, "a") == padded([])
}

test "a glitch at any point of growing or closing a recording costs nothing" {
  var volume = Volume.format(40)
  for number in 0..21 { volume.save("{number}", "old") }
  var retake = volume.record("2")
  bytes = audio(1, retake.run().blocks() * 512 + 700)

  Card.fail_after(each(0..40), :glitch)
  volume.append(edit retake, bytes) catch CardError(_) {
    volume.append(edit retake, bytes[retake.size..])
  }

  volume.close(retake) catch CardError(_) {
    expect contents(edit volume, "2") == "old".bytes
    volume.close(retake)
  }

  Card.cycle_power(0)
  volume = Volume.mount()
  expect contents(edit volume, "2") == bytes
}

test "recording on after a failed close can't spoil a take that the card has as closed" {
  var volume = Volume.format(10)
  volume.save("a", "old")
  var retake = volume.record("a")
  volume.append(edit retake, "new")
  Card.leftover = :new_bytes
  Card.fail_after(each(0..8), :glitch)
  expect volume.close(retake) fails CardError { .. }

  volume.append(edit retake, " and more")
  Card.cycle_power(each(0..6))
  volume = Volume.mount()
  expect contents(edit volume, "a") == "old".bytes
}
