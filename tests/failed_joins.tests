// The card fails during a join, or during a mount or a format before one.

import ../card { Card, CardError }
import ../onerun { Problem, Volume }
import ./helpers { join, picture, plays_whole, scattered, sound }
import ./test_card { TestCard }

// With room for 100 files, the data area is blocks 84 to 183.
with Card = TestCard.new(184)

test "wherever the battery dies in a join, the take is whole in its old place or its new one" {
  set_time_limit(120s)
  var volume = scattered(), is_moved = true, buffer = List.filled(each(0, 2048), u8(0))
  calls = each(0..36)
  Card.leftover = each(:new_bytes, :garbage)
  Card.fail_after(calls, :flat_battery)
  { _ = volume.join_gaps(edit buffer) } catch CardError(_) { is_moved = false }
  expect is_moved or calls < 35
  Card.cycle_power(each(0..6))

  volume = Volume.mount()
  found = picture(edit volume)
  expect found == "d:10 -:2 b:30 -:30 e:13 -:15"
    or (not is_moved and found == "-:12 b:30 -:20 d:10 e:13 -:15")
  expect volume.dropped_takes == 0 and plays_whole(edit volume, "b:30 d:10 e:13")
}

test "a join that the card fails is undone, and the next one makes the move" {
  var volume = scattered(), file = volume.open("d"), buffer = List.filled(each(0, 2048), u8(0))
  calls = each(0..36)
  Card.leftover = each(:new_bytes, :garbage)
  Card.fail_after(calls, :glitch)
  {
    _ = volume.join_gaps(edit buffer)
    return
  } catch CardError(_) {}

  var piece = [u8(0); 5120]
  expect calls < 35 and picture(edit volume) == "-:12 b:30 -:20 d:10 e:13 -:15"
  expect volume.read(edit file, edit piece) == 5120 and piece[..] == sound("d", 10)
  expect join(edit volume) == "d 84-94"

  Card.cycle_power(0)
  volume = Volume.mount()
  expect plays_whole(edit volume, "b:30 d:10 e:13")
}

test "after a failed mount or format, a join makes its move or is stale and writes nothing" {
  set_time_limit(120s)
  var volume = scattered(), is_format = each(true, false)

  // This gives a mount something to drop. It's at 169.
  _ = volume.create("open", 15 * 512)

  // A format of a damaged card begins again, with a segment that the old volume would believe.
  if is_format and each(false, true) {
    if each(false, true) { volume.discard(volume.create("other copy", 1)) }
    for block in [0, 1] { Card.flip_bit(block, 200) }
  }

  var writes = Card.writes
  Card.leftover = each(:new_bytes, :garbage)
  Card.fail_after(each(0..9), :flat_battery)
  if is_format {
    expect Volume.format(each(50, 100)) fails CardError { .. }
  } else {
    expect Volume.mount() fails CardError { .. }
  }

  Card.stop_failing()
  has_written = Card.writes > writes

  writes = Card.writes
  moved = join(edit volume) catch Problem.stale {
    expect has_written and Card.writes == writes
    return
  }

  expect moved == "d 84-94"
  volume = Volume.mount()
  expect plays_whole(edit volume, "b:30 d:10 e:13")
}
