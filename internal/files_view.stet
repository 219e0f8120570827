// The words that claims use for what a step does to the files. None of this is built.

part of files

// Whether the directory is sound, and no two finished files have the same name.
pub spec fn is_sound(store: Store) -> Bool {
  directory.is_sound(store) and has_distinct_names(store.outline.runs)
}

spec fn has_distinct_names(runs: [Run]) -> Bool {
  opaque

  every one: Run {
    every other: Run {
      if has_file(runs, one)
          and has_file(runs, other)
          and one.content is :finished(name, _)
          and is_take(other, name.bytes()) {
        one == other
      }
    }
  }
}

// Whether a run is the finished file of a name.
pub spec fn is_take(run: Run, name: [u8]) -> Bool {
  run.content is :finished(found, _) and found.bytes() == name
}

// Whether a store that was sound still is, and has just one file in place of another.
pub spec fn has_replaced(was: Store, gone: Run, added: Run, now: Store) -> Bool {
  is_sound(now) and replaces(was.outline.runs, gone, added, now.outline.runs)
}

// Stands for no file in `has_replaced`.
pub spec fn nothing() -> Run { Run.gap(0, 1) }

// What an unfinished file becomes when it's closed with `size` bytes.
pub spec fn is_finished_as(file: Run, size: Int, run: Run) -> Bool {
  file.content is :unfinished(name)
    and run.content is :finished(found, bytes)
    and found == name
    and bytes == size
    and run.start == file.start
    and run.stamp == file.stamp
    and run.is_storable()
}

// Whether the only difference in the files is that one has been finished, and its old take has
// gone.
pub spec fn has_closed(was: [Run], file: Run, size: Int, now: [Run]) -> Bool {
  file.content is :unfinished(name) and every run: Run {
    has_file(now, run)
      == (is_finished_as(file, size, run)
        or (has_file(was, run) and run != file and not is_take(run, name.bytes())))
  }
}

// Whether the finished files are as they were, and there are no others.
pub spec fn has_only_takes(was: [Run], now: [Run]) -> Bool {
  every run: Run {
    has_file(now, run) == (has_file(was, run) and run.content is :finished(_, _))
  }
}

// Whether no block has been written of any file that the directory had, apart from one, and
// apart from any block that was waiting for a repair.
pub spec fn keeps_others(was: Store, written: Run, now: Store) -> Bool {
  every file in was.outline.runs {
    file.is_gap() or file == written or every block in file.start..file.end {
      now.data()[block] == was.data()[block] or was.needs_repair(block, block + 1)
    }
  }
}

// The same, apart from the take of a name.
pub spec fn keeps_all_but(was: Store, name: [u8], now: Store) -> Bool {
  every file in was.outline.runs {
    file.is_gap() or is_take(file, name) or every block in file.start..file.end {
      now.data()[block] == was.data()[block] or was.needs_repair(block, block + 1)
    }
  }
}

// Whether the blocks of a name's take have some bytes, and then only zeros.
pub spec fn plays(store: Store, name: [u8], bytes: [u8]) -> Bool {
  every run in store.outline.runs {
    start = run.start * block_size
    if is_take(run, name) {
      store.has_bytes(start, bytes) and store.has_zeros(start + bytes.size, run.end * block_size)
    }
  }
}

// Whether the only difference in the files is a new take, in the right gap and in place of the old.
pub spec fn has_saved(was: [Run], name: [u8], size: Size, now: [Run]) -> Bool {
  any saved in now {
    saved.content is :finished(found, bytes)
      and found.bytes() == name
      and bytes == size
      and placement.is_placed(was, saved, :known(size))
      and every run: Run {
        has_file(now, run) == (run == saved or (has_file(was, run) and not is_take(run, name)))
      }
  }
}

// Whether the only difference in the files is that the take of a name has gone.
pub spec fn has_removed(was: [Run], name: [u8], now: [Run]) -> Bool {
  every run: Run {
    has_file(now, run) == (has_file(was, run) and not is_take(run, name))
  }
}

// Whether the only difference in the files is that a take is somewhere else, with the same bytes.
pub spec fn has_moved(was: Store, file: Run, moved: Run, now: Store) -> Bool {
  file.content is :finished(_, _)
    and was.outline.runs.has(file)
    and moved.is_same_file(file)
    and has_replaced(was, file, moved, now)
    and (now.has_copy(was, file.start, moved.start, file.blocks())
      or was.needs_repair(file.start, file.end))
}

// Whether a run is what a take becomes when it's trimmed to `size` bytes.
pub spec fn is_trimmed_as(file: Run, size: Int, run: Run) -> Bool {
  file.content is :finished(name, had)
    and run.content is :finished(found, bytes)
    and found == name
    and bytes == size
    and size <= had
    and run.start == file.start
    and run.stamp == file.stamp
    and run.is_storable()
}

// That run itself, if the take has that many bytes.
pub spec fn trimmed(file: Run, size: Size) -> Run {
  :finished(name, _) = file.content else return file
  Run { ..file, end: min(file.start + blocks_for(size), file.end), content: :finished(name, size) }
}

// Whether a run's blocks have the first bytes that they had, and then only zeros.
pub spec fn has_first_bytes(was: Store, run: Run, size: Int, now: Store) -> Bool {
  start = run.start * block_size
  now.keeps_bytes(was, start, start + size) and now.has_zeros(start + size, run.end * block_size)
}

// Whether a trim does all of its work before it's saved, as it does unless it has a block to pad on
// a card for one or two files.
pub spec fn can_undo_trim(store: Store, size: Int) -> Bool {
  store.layout().max_files > 2 or (size > 0 and size % block_size == 0)
}
