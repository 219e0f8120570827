// The card fails while a take is trimmed to part of a block, which means writing over that block.
// Or it goes on to fail the repair, by being write-protected or by a worn or garbled block.

import random
import ../card { Card, CardError }
import ../onerun { Problem, Volume }
import ./helpers {
  audio, contents, four_takes, padded, picture, plays, plays_whole, record_solo, runs_of, sound,
  span, streamed, unused_blocks, volume_with,
}
import ./mishaps { wear_out }
import ./test_card { Call, TestCard }

with Card = TestCard.new(100)

// A trim has made all of its calls by this many.
const trim_calls = 22

// The card hasn't a free block. It has "a", of 1500 bytes, and then "b" or a recording.
fn full_volume(max_files: Int, is_recording: Bool = false) -> Volume {
  var volume = Volume.format(max_files)
  volume.save("a", audio(1, 1500))
  size = volume.room().largest_gap
  if is_recording { _ = volume.create("b", size) } else { volume.save("b", audio(2, size)) }
  volume
}

// Returns the size of "a", and checks that it plays and streams as if it was recorded at that size.
fn checked_size(edit volume: Volume) -> Size {
  size = volume.open("a").size
  expect plays(edit volume, "a", audio(1, 1500)[..size])
  size
}

fn keeps_b(edit volume: Volume) -> Bool {
  found = contents(edit volume, "b")
  found == audio(2, found.size)
}

// Tears the block of "a" that has its 700th byte, and has the card fail from then on.
fn tear_a(edit volume: Volume) {
  block = volume.open("a").run().start + 1
  Card.fail_at(:writing(block), :flat_battery)
  expect volume.trim("a", 700) fails CardError { .. }
  expect Card.blocks[block][0] == 0xa5 and Card.blocks[block][511] == 0xa5
  Card.stop_failing()
}

test "wherever the battery dies in a trim, the take is whole at its old size or its new one" {
  set_time_limit(120s)
  var volume = full_volume(each(2, 3, 40)), is_trimmed = true
  (size, calls) = (each(0, 700, 1024, 1400), each(0..=trim_calls))
  Card.leftover = each(:new_bytes, :garbage)
  Card.fail_after(calls, :flat_battery)
  { _ = volume.trim("a", size) } catch CardError(_) { is_trimmed = false }
  expect is_trimmed or calls < trim_calls
  Card.cycle_power(each(0..6))

  volume = Volume.mount()
  found = checked_size(edit volume)
  expect found == size or (found == 1500 and not is_trimmed)
  expect keeps_b(edit volume)
}

test "a torn take is whole at one size if the battery dies again in the next mount or format" {
  set_time_limit(120s)
  var volume = full_volume(each(2, 40), is_recording: true)
  tear_a(edit volume)
  Card.cycle_power(each(0..2))

  is_format = each(false, true)
  Card.leftover = each(:new_bytes, :garbage)
  Card.fail_after(each(0..22), :flat_battery)
  {
    _ = if is_format { Volume.format(10) } else { Volume.mount() }
  } catch CardError(_) {}

  Card.cycle_power(each(0..4))

  volume = Volume.mount()
  if is_format and picture(edit volume) == "-:88" { return }
  expect checked_size(edit volume) is 700 | 1500
}

test "a trim that a glitch fails is undone at once, even for a player that's streaming the take" {
  var volume = full_volume(each(2, 3, 40)), file = volume.open("a"), blocks = [u8(0); 1536]
  Card.leftover = each(:new_bytes, :garbage)
  Card.fail_after(each(0..trim_calls), :glitch)
  size = {
    _ = volume.trim("a", 700)
    700
  } catch CardError(_) {
    1500
  }

  Card.stop_failing()

  Card.read(file.run().start, edit blocks)
  expect blocks.starts_with(padded(audio(1, 1500)[..size]))
  if size == 1500 { expect volume.read(edit file, edit blocks) == 1500 }
  expect checked_size(edit volume) == size
}

test "if the card goes on failing a trim, the next call that needs the block repairs it" {
  set_time_limit(120s)
  max_files = each(2, 3, 40)
  var volume = full_volume(max_files), file = volume.open("a"), piece = [u8(0); 1536]
  Card.leftover = each(:new_bytes, :garbage)
  Card.fail_after(each(0..trim_calls), :flat_battery)
  {
    _ = volume.trim("a", 700)
    return
  } catch CardError(_) {}

  Card.stop_failing()
  writes = Card.writes
  expect keeps_b(edit volume) and Card.writes == writes

  // Only the smallest directories can have made the trim.
  size = if picture(edit volume).starts_with("a:3 ") { 1500 } else { 700 }
  expect size == 1500 or max_files == 2
  match each("read", "open", "trim", "remove") {
    "read" => if size == 1500 {
      expect volume.read(edit file, edit piece) == 1500 and piece[..1500] == audio(1, 1500)
    } else {
      expect volume.read(edit file, edit piece) fails :stale
      return
    }
    "open" => _ = volume.open("a")
    "trim" => _ = volume.trim("a", size)
    else => volume.remove("b")
  }

  Card.read(file.run().start, edit piece)
  expect piece.starts_with(padded(audio(1, 1500)[..size]))
}

test "an append to another take repairs a torn block, and its backup may then be garbled" {
  var volume = Volume.format(10)
  volume.save("a", audio(1, 1500))
  var solo = volume.record("solo")
  tear_a(edit volume)
  volume.append(edit solo, "more")

  for block in unused_blocks() { Card.flip_bit(block, 100) }
  volume.close(solo)
  expect checked_size(edit volume) == 1500
}

test "a repair never spoils a take that has since been given the block" {
  var volume = full_volume(each(2, 40))
  tear_a(edit volume)
  volume.remove("a")
  volume.save("c", audio(3, 1536))
  Card.cycle_power(0)
  volume = Volume.mount()
  expect contents(edit volume, "c") == audio(3, 1536)
}

test "after a failed trim and then a failed mount, the old volume plays the take or is stale" {
  set_time_limit(120s)
  var volume = full_volume(each(2, 3), is_recording: true), file = volume.open("a")
  Card.leftover = each(:new_bytes, :garbage)
  Card.fail_after(each(5..trim_calls), :flat_battery)
  { _ = volume.trim("a", 700) } catch CardError(_) {}

  Card.leftover = each(:new_bytes, :garbage)
  Card.fail_after(each(0..24), :flat_battery)
  {
    _ = Volume.mount()
    return
  } catch CardError(_) {}

  Card.stop_failing()
  var piece = [u8(0); 1500]
  {
    count = volume.read(edit file, edit piece)
    expect piece[..count] == audio(1, 1500)
  } catch Problem.stale {}

  { _ = checked_size(edit volume) } catch Problem.stale {}
  Card.cycle_power(each(0..2))
  volume = Volume.mount()
  expect checked_size(edit volume) is 700 | 1500
}

test "after a failed trim and a failed mount, the old volume's repair is safe from a flat battery" {
  set_time_limit(120s)
  var volume = full_volume(each(2, 3))
  tear_a(edit volume)
  Card.fail_after(each(0..11), :flat_battery)
  expect Volume.mount() fails CardError { .. }

  Card.fail_after(each(0..17), :flat_battery)
  { _ = volume.open("a") } catch CardError(_) {}
  Card.cycle_power(each(0..6))
  volume = Volume.mount()
  expect checked_size(edit volume) is 700 | 1500
}

test "a failed trim isn't undone once a failed mount has written over its backup" {
  // The take is in the second segment, so it's backed up where dropping the recording will write.
  var volume = Volume.format(40)
  _ = volume.create("open", 1)
  for number in 0..11 { volume.save("{number}", "x") }
  volume.save("a", audio(1, 1500))

  Card.leftover = :new_bytes
  Card.fail_after(each(15..trim_calls + 4), :flat_battery)
  { _ = volume.trim("a", 700) } catch CardError(_) {}
  Card.fail_after(each(0..20), :flat_battery)
  {
    _ = Volume.mount()
    return
  } catch CardError(_) {}

  Card.stop_failing()
  { _ = checked_size(edit volume) } catch Problem.stale {}
  volume = Volume.mount()
  expect checked_size(edit volume) is 700 | 1500
}

test "if a torn block's backup is garbled too, a mount keeps every take and all other blocks" {
  var volume = full_volume(each(2, 40))
  tear_a(edit volume)
  for block in unused_blocks() { Card.flip_bit(block, 100) }
  expect volume.open("a") fails :stale

  volume = Volume.mount()
  expect contents(edit volume, "a")[..512] == audio(1, 1500)[..512] and keeps_b(edit volume)
  expect volume.remove("a") succeeds
}

// Checks that every kind of call works, and that all but the second block of "a" is as it was.
fn has_lost_one_block_at_most(edit volume: Volume) -> Bool {
  var file = volume.open("a"), piece = [u8(0); 512]
  expect file.size is 700 | 1500
  expect volume.read(edit file, edit piece) == 512 and piece[..] == audio(1, 1500)[..512]
  expect keeps_b(edit volume)

  volume.remove("a")
  volume.save("c", "x")
  volume = Volume.mount()
  contents(edit volume, "c") == "x".bytes and keeps_b(edit volume)
}

test "whenever and however the block that's being padded wears out, only that block is lost" {
  set_time_limit(120s)
  var volume = full_volume(each(2, 3, 40))
  block = volume.open("a").run().start + 1
  (is_unwritable, is_unreadable) = each((true, false), (false, true), (true, true))
  Card.leftover = each(:old_bytes, :garbage)

  // It wears out before the trim, or while the battery is flat.
  calls = each(-1..=trim_calls)
  if calls >= 0 {
    Card.fail_after(calls, :flat_battery)
    { _ = volume.trim("a", 700) } catch CardError(_) {}
    Card.cycle_power(each(0..3))
  }

  if is_unwritable { Card.unwritable.add(block) }
  if is_unreadable { Card.unreadable.add(block) }
  if calls < 0 { expect volume.trim("a", 700) fails CardError { .. } }

  match each("go on", "mount", "format") {
    "go on" => if calls >= 0 { return }
    "mount" => volume = Volume.mount()
    else => {
      expect Volume.format(10) succeeds
      return
    }
  }

  expect has_lost_one_block_at_most(edit volume)
}

test "two glitches, or a card that stops working for a while, never cost a trim's block" (
  seed: u32,
) {
  set_time_limit(120s)
  var rng = random.new(seed)
  for _ in 0..100 {
    Card.blocks = Map()
    var volume = full_volume(rng.choice([2, 40]) else never)
    Card.leftover = :garbage
    if rng.chance(0.5) { tear_a(edit volume) }
    Card.draw_leftover(edit rng, old_odds: 0.3)

    // Each of the calls below may have to repair the block.
    first = rng.below(25)
    if rng.chance(0.5) {
      Card.fail_after(first, :glitch)
      Card.also_fail_after(first + rng.between(1, 16), :glitch)
    } else {
      only = if rng.chance(0.7) { rng.choice(Call.all) } else { none }
      calls = rng.between(1, 12)
      Card.fail_after(
        first,
        if only is some(kind) { :outage_of(kind, calls) } else { :outage(calls) },
      )
    }

    if rng.chance(0.3) { Card.also_fail_after(rng.below(50), :flat_battery) }
    if rng.chance(0.7) {
      { _ = volume.trim("a", 700) } catch CardError(_) {}
      { _ = volume.open("a") } catch CardError(_) {}
    }

    { _ = Volume.mount() } catch CardError(_) {}
    Card.cycle_power(rng.below(1000))
    volume = Volume.mount()
    expect checked_size(edit volume) is 700 | 1500
    expect keeps_b(edit volume)
  }
}

// Shows what a mount finds, once a change has been made too.
fn outcome_of_mounting() -> (Text, List<u8>) {
  var volume = Volume.mount()
  volume.remove("b")
  (picture(edit volume), streamed(edit volume, "a"))
}

test "wherever a trim is cut, a backup that can't be read is no worse than a garbled one" {
  set_time_limit(120s)
  var volume = full_volume(each(2, 3, 40))
  block = volume.open("a").run().start + 1
  Card.leftover = :new_bytes
  Card.fail_after(each(0..trim_calls), :flat_battery)
  { _ = volume.trim("a", 700) } catch CardError(_) {}
  Card.stop_failing()
  if each(true, false) { Card.flip_bit(block, 100) }

  (cut, unused) = (copy Card.blocks, unused_blocks())
  for number in unused { Card.flip_bit(number, 100) }
  expected = outcome_of_mounting()

  Card.blocks = cut
  Card.unreadable.extend(unused)
  Card.is_cured_by_writing = true
  if each(true, false) {
    expect outcome_of_mounting() == expected
  } else {
    expect Volume.format(10) succeeds
  }
}

test "a root that can't be written fails a trim, and doesn't stop its take from playing" {
  Card.size = 184
  var volume = volume_with("b:30", max_files: each(2, 100))
  wear_out(each(0, 1))
  expect volume.trim("b", 5000) fails CardError { .. }
  expect plays_whole(edit volume, "b:30")

  volume = Volume.mount()
  found = contents(edit volume, "b")
  expect found == sound("b", 30) or found == sound("b", 30)[..5000]
}

// Trims `b` to 5,000 bytes, with the battery dying just after it has written zeros to block 105.
fn cut_trim_short(edit volume: Volume) {
  Card.fail_at(:after_writing(105), :flat_battery)
  expect volume.trim("b", 5000) fails CardError { .. }
  expect Card.blocks[105][..] == padded(sound("b", 30)[4608..5000])
  Card.stop_failing()
  Card.sync()
}

test "a torn block isn't played while the card is write-protected, and is repaired afterward" {
  Card.size = 184
  var volume = four_takes()
  cut_trim_short(edit volume)
  if each(true, false) { Card.flip_bit(105, 100) }
  Card.is_protected = true

  volume = Volume.mount()
  expect plays_whole(edit volume, "a:12 c:20 d:10")
  expect volume.open("b") fails CardError { .. }

  Card.is_protected = false
  volume = Volume.mount()
  expect plays_whole(edit volume, "a:12 b:30 c:20 d:10")
}

test "a trimmed take whose block isn't padded yet is only played by a read-only volume" {
  Card.size = 184
  var volume = volume_with("a:12 b:30", max_files: 2)
  kept = copy sound("b", 30)[..5000]

  // A change writes the second root last. With so small a directory, the padding comes after that.
  Card.fail_at(:after_syncing(1), :flat_battery)
  expect volume.trim("b", 5000) fails CardError { code: 5 }
  Card.stop_failing()
  Card.is_protected = true
  expect span(runs_of(edit volume)[1]) == "16-26" and picture(edit volume) == "a:12 b:10 -:158"
  expect volume.open("b") fails CardError { code: 5 }

  volume = Volume.mount()
  expect contents(edit volume, "b") == kept
  expect Card.blocks[25][..] == sound("b", 30)[4608..5120]

  Card.is_protected = false
  volume = Volume.mount()
  expect Card.blocks[25][..] == padded(kept[4608..]) and plays(edit volume, "b", kept)
}

// Whether `b` is listed at one size or the other, and plays up to the block that its trim wrote.
fn plays_most_of_b(edit volume: Volume) -> Bool {
  var file = volume.open("b"), piece = [u8(0); 4608]
  file.size is 5000 | 15_360
    and volume.read(edit file, edit piece) == 4608
    and piece[..] == sound("b", 30)[..4608]
}

test "a trim that meets a block which can't be written costs just that block" {
  Card.size = 184
  var volume = four_takes(), solo = record_solo(edit volume)
  Card.unwritable.add(105)
  expect volume.trim("b", 5000) fails CardError { .. }
  volume.append(edit solo, audio(2, 1024))
  volume.close(solo)
  volume.save("x", "x")

  volume = Volume.mount()
  expect span(volume.open("solo").run()) == "156-160"
  expect plays(edit volume, "solo", audio(1, 1024) + audio(2, 1024))
  expect plays_whole(edit volume, "a:12 c:20 d:10") and plays_most_of_b(edit volume)
  volume.remove("b")
  expect picture(edit volume).starts_with("a:12 -:30 c:20")
  expect Volume.format(100) succeeds
}

test "on a card for two files, a trim that meets a block which can't be written costs just that" {
  Card.size = 184
  var volume = volume_with("a:12 b:30", max_files: 2)
  Card.unwritable.add(25)
  Card.leftover = each(:old_bytes, :garbage)
  expect volume.trim("b", 5000) fails CardError { .. }

  if each(true, false) { volume = Volume.mount() }
  expect plays_whole(edit volume, "a:12") and plays_most_of_b(edit volume)
  volume.remove("b")
  expect picture(edit volume) == "a:12 -:168"
}

test "a block that a cut trim has left unreadable is written from its backup" {
  Card.size = 184
  var volume = four_takes()
  cut_trim_short(edit volume)
  Card.unreadable.add(105)
  if each(true, false) {
    expect Volume.format(100) succeeds
    return
  }

  volume = Volume.mount()
  expect plays_whole(edit volume, "a:12 c:20 d:10") and plays_most_of_b(edit volume)
  volume.save("x", "x")
  Card.unreadable.clear()
  expect plays_whole(edit volume, "b:30")
}

test "a backup that can't be read costs just the block that it was for" {
  Card.size = 184
  var volume = four_takes()
  cut_trim_short(edit volume)
  Card.unreadable.add(5)

  // As with a garbled backup, it takes a mount to give the block up.
  expect volume.open("b") fails :stale
  if each(true, false) {
    volume = Volume.mount()
    expect plays_whole(edit volume, "a:12 c:20 d:10") and plays_most_of_b(edit volume)
    volume.save("x", "x")
  }

  expect Volume.format(100) succeeds
}

test "a trim's backup passes over a block that can't be written, if there's another" {
  Card.size = 184
  var volume = volume_with("b:30", max_files: each(3, 100))
  has_another = volume.room().files > 2
  wear_out(5)
  if has_another {
    _ = volume.trim("b", 5000)
    expect plays(edit volume, "b", sound("b", 30)[..5000])
  } else {
    expect volume.trim("b", 5000) fails CardError { .. }
    expect plays_whole(edit volume, "b:30")
  }
}
