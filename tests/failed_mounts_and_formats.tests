// A mount or a format fails, and the recorder goes on with the volume that it had.

import ../card { Card, CardError }
import ../onerun { Problem, Recording, Volume }
import ./helpers { audio, contents, picture, plays_at }
import ./test_card { TestCard }

// With room for 100 files, the data area is blocks 84 to 2999.
with Card = TestCard.new(3000)

fn volume_with_a_and_b() -> Volume {
  var volume = Volume.format(100)
  volume.save("a", audio(1, 600))
  volume.save("b", audio(2, 600))
  volume
}

fn record_c(edit volume: Volume) -> Recording {
  var recording = volume.record("c")
  volume.append(edit recording, audio(3, 1000))
  recording
}

// A mount gets past a glitch in its writing, so the card has to stop working until it has failed.
fn fail_mount_after(calls: Int) {
  Card.fail_after(calls, :flat_battery)
  expect Volume.mount() fails CardError { .. }
  Card.stop_failing()
}

test "wherever a mount fails and the battery then dies, closing with the old volume is safe" {
  set_time_limit(120s)
  var volume = volume_with_a_and_b(), is_closed = true
  recording = record_c(edit volume)

  // The mount makes 10 calls, and the eighth is the sync after its first write of a root.
  Card.leftover = each(:new_bytes, :garbage)
  fail_mount_after(each(0..10))

  Card.fail_after(each(0..17), :flat_battery)
  volume.close(recording) catch CardError(_) | Problem.stale { is_closed = false }
  Card.cycle_power(each(0..6))

  volume = Volume.mount()
  expect plays_at(edit volume, "a", 84, audio(1, 600))
    and plays_at(edit volume, "b", 86, audio(2, 600))
  expect plays_at(edit volume, "c", 88, audio(3, 1000))
    or (not is_closed and picture(edit volume) == "a:2 b:2 -:2912")
}

test "wherever a format fails and the battery then dies, removing with the old volume is safe" {
  set_time_limit(120s)
  var volume = volume_with_a_and_b()
  Card.leftover = each(:new_bytes, :garbage)
  Card.fail_after(each(0..9), :glitch)
  expect Volume.format(100) fails CardError { .. }

  Card.fail_after(each(0..17), :flat_battery)
  volume.remove("a") catch CardError(_) | Problem.stale {}
  Card.cycle_power(each(0..6))

  volume = Volume.mount()
  found = picture(edit volume)
  expect found is "a:2 b:2 -:2912" | "-:2 b:2 -:2912" | "-:2916"
  expect not found.contains("a:") or plays_at(edit volume, "a", 84, audio(1, 600))
  expect not found.contains("b:") or plays_at(edit volume, "b", 86, audio(2, 600))
}

test "a mount that fails at its first read doesn't stop the old volume from closing its take" {
  var volume = volume_with_a_and_b()
  recording = record_c(edit volume)
  Card.fail_after(1, :glitch)
  expect Volume.mount() fails CardError { .. }

  volume.close(recording)
  expect picture(edit volume) == "a:2 b:2 c:2 -:2910"
  expect plays_at(edit volume, "c", 88, audio(3, 1000))
}

test "a failed change isn't undone once a failed mount has written over the directory before it" {
  set_time_limit(120s)
  var volume = volume_with_a_and_b(), recording = record_c(edit volume)

  // The removal may reach both roots, and the mount then drops c without touching either.
  Card.leftover = :new_bytes
  Card.fail_after(each(0..8), :glitch)
  volume.remove("a") catch CardError(_) {}
  Card.leftover = each(:new_bytes, :garbage)
  fail_mount_after(each(0..10))

  {
    if each(true, false) { volume.close(recording) } else { volume.append(edit recording, "more") }
  } catch :stale {}

  volume = Volume.mount()
  expect plays_at(edit volume, "b", 86, audio(2, 600))
}

test "an old volume is only refused if the failed call wrote, and a new mount then works" {
  var volume = volume_with_a_and_b(), recording = record_c(edit volume)
  var writes = Card.writes
  Card.leftover = each(:new_bytes, :garbage)
  calls = each(0..9)
  if each(true, false) {
    fail_mount_after(calls)
  } else {
    Card.fail_after(calls, :glitch)
    expect Volume.format(50) fails CardError { .. }
  }

  has_written = Card.writes > writes

  writes = Card.writes
  {
    match each("save", "record", "grow", "close", "discard", "remove") {
      "save" => volume.save("d", "new")
      "record" => _ = volume.record("d")
      "grow" => volume.append(edit recording, List.filled(1500 * 512, u8(1)))
      "close" => volume.close(recording)
      "discard" => volume.discard(recording)
      else => volume.remove("a")
    }
  } catch :stale {
    expect has_written and Card.writes == writes
  }

  volume = Volume.mount()
  expect volume.save("e", "new") succeeds
}

test "an old volume whose segments have been reused is stale, and the card isn't damaged" {
  var volume = volume_with_a_and_b(), file = volume.open("a"), piece = [u8(0); 10]
  var recording = record_c(edit volume)
  volume.remove("b")

  // The mount fails at its last sync, and the format once it has written its segment.
  fail_mount_after(9)
  Card.fail_after(each(3, 4), :glitch)
  expect Volume.format(100) fails CardError { .. }

  expect volume.read(edit file, edit piece) fails :stale
  expect volume.append(edit recording, List.filled(1500 * 512, u8(1))) fails :stale
  volume = Volume.mount()
  expect plays_at(edit volume, "a", 84, audio(1, 600))
}

test "an old volume mends roots that have both worn out, unless a format has erased its files" {
  var volume = volume_with_a_and_b()

  // This moves the segment to its other copy.
  if each(true, false) { volume.save("b", audio(2, 600)) }
  for block in [0, 1] { Card.flip_bit(block, 200) }
  expect Volume.mount() fails :damaged

  // A format of a damaged card writes its segment to block 3, with its fifth or sixth call.
  before = Card.blocks[3]
  Card.fail_after(each(0..6), :glitch)
  expect Volume.format(50) fails CardError { .. }
  writes = Card.writes
  volume.save("d", "new") catch :stale {
    expect Card.blocks[3] != before and Card.writes == writes
    return
  }

  volume = Volume.mount()
  expect plays_at(edit volume, "a", 84, audio(1, 600)) and contents(edit volume, "d") == "new".bytes
}

fn transfers() -> (Int, Int, Int) { (Card.reads, Card.writes, Card.syncs) }

test "looking out for a failed mount costs a change two reads at most, and a stream nothing" {
  _ = volume_with_a_and_b()
  var volume = Volume.mount(), piece = [u8(0); 512]

  // One read is of the root, and the other of the segment that the mount had left in the buffer.
  (Card.reads, Card.writes, Card.syncs) = (0, 0, 0)
  var recording = volume.record("c")
  expect transfers() == (2, 3, 3)

  var file = volume.open("a")
  fail_mount_after(each(0..10))
  (Card.reads, Card.writes, Card.syncs) = (0, 0, 0)
  volume.append(edit recording, piece)
  _ = volume.read(edit file, edit piece)
  expect transfers() == (1, 1, 0)
}

test "if two glitches don't fail a mount, it has done its writing and its volume can change" {
  var volume = volume_with_a_and_b()
  _ = record_c(edit volume)
  if each(false, true) { Card.flip_bit(each(0, 1), 200) }
  Card.leftover = each(:new_bytes, :garbage)
  first = each(0..12)
  Card.fail_after(first, :glitch)
  Card.also_fail_after(first + each(1..16), :glitch)
  volume = Volume.mount() catch CardError(_) { return }

  Card.stop_failing()
  expect volume.dropped_takes == 1 and picture(edit volume) == "a:2 b:2 -:2912"
  expect Card.blocks[0] == Card.blocks[1]
  expect volume.save("d", "new") succeeds
}

test "so it has if the card stops working for a while" {
  var volume = volume_with_a_and_b()
  _ = record_c(edit volume)
  Card.fail_after(each(0..10), :outage(each(1..10)))
  volume = Volume.mount() catch CardError(_) { return }

  Card.stop_failing()
  expect volume.dropped_takes == 1 and picture(edit volume) == "a:2 b:2 -:2912"
  expect volume.save("d", "new") succeeds
}
