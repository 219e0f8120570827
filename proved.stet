// This file is only here for its proofs, and the package's users can't import it.

import ./card { Blocks, Card, CardError }
import ./internal/medium { Medium }
import ./onerun { FileCount, Run, Volume }

// Makes every call that the package has. A provider may well allocate, so this uses one that
// doesn't.
pub fn use_everything(edit card: ArrayCard, max_files: FileCount, name: Str, edit bytes: [u8]) {
  claim never allocates
  claim terminates

  // The proofs' record of the card has every write.
  claim never uses Card.write except [Medium.write]

  with Card = edit card {
    var volume = Volume.format(max_files)
    volume = Volume.mount()
    volume.save(name, bytes)

    var recording = volume.record(name)
    volume.append(edit recording, bytes)
    volume.close(recording)
    recording = volume.create(name, bytes.size)
    volume.discard(recording)

    var file = volume.open(name)
    file.seek(file.size / 2)
    _ = volume.read(edit file, edit bytes)
    volume.each_run(_ => {})
    _ = volume.room()
    _ = volume.join_gaps(edit bytes)
    _ = volume.trim(name, bytes.size / 2)
    volume.remove(name)
  }
}

// The claims about single calls add up to what the dancer needs. Whatever a retake is given, and
// even if that append fails, the old take is there to be played.
pub fn old_take_outlives_retake(
  edit volume: Volume,
  name: Str,
  old_take: [u8],
  retake: [u8],
  edit into: [u8],
) -> Size uses Card {
  claim if succeeds and (old volume).is_sound() and volume.is_faithful() {
    result == min(into.size, old_take.size) and into[..result] == old_take[..result]
  }

  volume.save(name, old_take)
  var recording = volume.record(name)
  volume.append(edit recording, retake) catch _ {}

  var file = volume.open(name)
  volume.read(edit file, edit into)
}

// Once it's closed, the retake plays instead, after a mount too.
pub fn closed_retake_plays(edit volume: Volume, name: Str, retake: [u8], edit into: [u8]) -> Size
    uses Card {
  claim if succeeds and (old volume).is_sound() and volume.is_faithful() {
    result == min(into.size, retake.size) and into[..result] == retake[..result]
  }

  var recording = volume.record(name)
  volume.append(edit recording, retake)
  volume.close(recording)
  volume = Volume.mount_after(proof_only(volume))

  var file = volume.open(name)
  volume.read(edit file, edit into)
}

// Whether a join moves the take, moves another or fails, a file that was open plays all of it.
pub fn take_outlives_join(
  edit volume: Volume,
  name: Str,
  kept: [u8],
  edit buffer: [u8],
  edit into: [u8],
) -> Size uses Card {
  claim if succeeds and (old volume).is_sound() and volume.is_faithful() {
    result == min(into.size, kept.size) and into[..result] == kept[..result]
  }

  volume.save(name, kept)
  var file = volume.open(name)
  spec is_sound = (old volume).is_sound()
  spec before = volume
  spec began = file.run()
  moved = volume.join_gaps(edit buffer) catch _ { none }
  spec now = if moved is some(run) and run.is_same_file(began) { run } else { began }
  prove if is_sound and volume.is_faithful() { volume.runs().has(now) and volume.can_trust(file) }
  proof if is_sound and volume.is_faithful() { onerun.copy_holds(before, volume, began, now, kept) }

  count = volume.read(edit file, edit into)
  proof if is_sound and volume.is_faithful() { take_is_in_one_place(volume, file.run(), now) }
  count
}

proof fn take_is_in_one_place(volume: Volume, one: Run, other: Run) {
  require volume.is_sound(), volume.runs().has(one), volume.runs().has(other)
  require one.content is :finished(_, _), one.content == other.content
  claim one == other
}

// A trimmed take plays its first bytes, and no more.
pub fn trimmed_take_plays(
  edit volume: Volume,
  name: Str,
  whole: [u8],
  size: Size,
  edit into: [u8],
) -> Size uses Card {
  claim if succeeds
      and (old volume).is_sound()
      and volume.is_faithful()
      and (old volume).can_undo_trim(size) {
    size <= whole.size and result == min(into.size, size) and into[..result] == whole[..result]
  }

  volume.save(name, whole)
  spec is_ready = (old volume).is_sound() and (old volume).can_undo_trim(size)
  kept = volume.trim(name, size)
  prove if is_ready and volume.is_faithful() {
    size <= whole.size and volume.holds(kept, whole[..size])
  }

  var file = volume.open(name)
  prove if is_ready and volume.is_faithful() {
    file.run() == kept and volume.holds(kept, whole[..size])
  }

  volume.read(edit file, edit into)
}

// A recording that has been discarded can't harm a take that may have been given its blocks.
pub fn ended_recording_is_harmless(
  edit volume: Volume,
  name: Str,
  kept: [u8],
  noise: [u8],
  edit into: [u8],
) -> Size uses Card {
  claim if succeeds and (old volume).is_sound() and volume.is_faithful() {
    result == min(into.size, kept.size) and into[..result] == kept[..result]
  }

  var ended = volume.record(name)
  volume.discard(ended)
  volume.save(name, kept)
  volume.append(edit ended, noise) catch _ {}

  var file = volume.open(name)
  volume.read(edit file, edit into)
}

pub type ArrayCard { bytes: [u8; 16 * 512] }

ArrayCard is Card {
  fn block_count(self) -> Blocks { @bytes.size / 512 }

  fn read(self, first: Blocks, edit into: [u8]) fails CardError {
    into.copy_from(@bytes.slice(first * 512, first * 512 + into.size)
      else fail CardError { code: 1 })
  }

  fn write(edit self, first: Blocks, bytes: [u8]) fails CardError {
    if first * 512 + bytes.size > @bytes.size { fail CardError { code: 1 } }
    @bytes[first * 512..][..bytes.size].copy_from(bytes)
  }

  fn sync(self) {}
}
