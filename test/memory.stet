// Checks that a mounted volume fits in two blocks, together with any buffer that a call sets aside.
//
// The buffers that are known are found in the source, and added up. One that's written in some
// other way still has to be in a function's frame, since nothing uses the heap. So the frames are
// measured too, in a debug build, where no function is inlined and no copy is optimized away.
// That's always for x86-64, so that the sizes are the same on every machine.

import bytes
import exec
import io
import onerun { Volume }
import ../card { Card, block_size }
import ../internal/root { min_runs }
import ../internal/run { entry_size, max_name_size }
import ../internal/segment { max_segments }
import ../memory_card { MemoryCard }

// These are fields of a Volume, and are measured with it.
const fields: List<Text> = [
  "pub readonly buffer: Block = [0; block_size],",
  "second_copies: [u8; bitmap_size] = [0; bitmap_size],",
]

// No two of these exist at once. The claims of `chain.merge` say so for the one that's large.
const buffers: List<(Text, Int)> = [
  ("var aside = [u8(0); (min_runs - 1) * entry_size]", (min_runs - 1) * entry_size),
  (
    "pub data SegmentSet \{ bits: [u8; max_segments / 8] = [0; max_segments / 8] }",
    max_segments / 8,
  ),
  ("var entry = [u8(0); entry_size]", entry_size),
  ("var padded = [u8(0); max_name_size]", max_name_size),
]

// A whole frame has to fit in what a Volume leaves of two blocks, apart from the bytes listed here.
// They hold runs, sites, repairs and decoded roots, or the Volume while it's being made, and never
// a buffer.
const bookkeeping: List<(Text, Int)> = [
  ("chain.insert_after", 8),
  ("chain.merge", 96),
  ("chain.refill", 16),
  ("directory.find_again", 288),
  ("directory.find_from", 600),
  ("directory.overwrite", 248),
  ("directory.shorten", 136),
  ("files.begin", 312),
  ("files.confirm", 8),
  ("files.count_unfinished", 8),
  ("files.extend", 296),
  ("files.finish", 440),
  ("files.follow", 568),
  ("files.move", 280),
  ("files.save", 200),
  ("files.trim", 24),
  ("joining.choose_move", 1192),
  ("joining.next_candidate", 888),
  ("onerun.Volume.append", 360),
  ("onerun.Volume.begin", 248),
  ("onerun.Volume.create", 216),
  ("onerun.Volume.format", 3400),
  ("onerun.Volume.join_gaps", 488),
  ("onerun.Volume.mount", 848),
  ("onerun.Volume.mount_after", 3392),
  ("onerun.Volume.open", 424),
  ("onerun.Volume.read", 200),
  ("onerun.Volume.record", 200),
  ("onerun.Volume.trim", 368),
  ("placement.choose_destination", 712),
  ("placement.choose_gap", 712),
  ("room.measure", 216),
  ("root.decode", 352),
  ("run.decode", 280),
  ("store.Store.apply", 16),
  ("store.Store.blank", 936),
  ("store.Store.check_and_restore_root", 368),
  ("store.Store.check_can_change", 512),
  ("store.Store.commit", 48),
  ("store.Store.copy_to_spare", 24),
  ("store.Store.find_unlinked", 160),
  ("store.Store.has_other_root", 512),
  ("store.Store.is_unharmed", 32),
  ("store.Store.open", 832),
  ("store.Store.open_after", 1208),
  ("store.Store.pad_block", 80),
  ("store.Store.read_root_and_repair", 352),
  ("store.Store.repair_block", 48),
  ("store.Store.restore_root_unchecked", 16),
  ("store.Store.rewrite_unless_worn", 72),
]

// The runtime rounds a size up, so this measures enough volumes for that not to show.
fn volume_size() -> Int {
  volumes = with Card = MemoryCard.new(2000) { List.filled_by(20_000, _ => Volume.format(2000)) }
  (bytes.memory_size(volumes) else panic("a volume can't be measured")) / volumes.size
}

// Whether a line copies the volume's buffer, or has a `[value; size]` that isn't a type.
fn makes_array(line: Str) -> Bool {
  code = line.cut_text("//").0.trim().replace("[u8;", "")
  is_copy = code.contains("copy ") or (code.starts_with("var ") and code.ends_with("buffer"))
  is_copy or (code.cut('[').1 is some(rest) and rest.has(';'))
}

fn arrays_in_source() -> List<Text> {
  var source = io.read_text("onerun.stet")
  for name in io.list_names("internal") {
    if name.ends_with(".stet") { source.add(io.read_text("internal/{name}")) }
  }

  source.lines().filter(line => makes_array(line)).map(line => "{line.trim()}")
}

// Returns the name of each of the package's functions, and how far it moves the stack pointer.
fn frames() -> List<(Text, Int)> {
  io.make_folders("tmp")
  _ = exec.output("stet build --debug --target x86_64-linux-gnu tests/every_call.stet -o tmp/calls")

  var found = List<(Text, Int)>()
  for line in exec.output("objdump --disassemble --no-show-raw-insn tmp/calls").lines() {
    if line.ends_with(">:") and line.cut('<').1 is some(symbol) {
      found.push((symbol.cut('#').0, 0))
    } else if line.ends_with("(%rsp),%rsp") and line.cut_text("-0x").1 is some(operand) {
      size = operand.cut('(').0.parse_digits(16) else panic("{line} has no size")
      found[found.size - 1].1 += Int(size)
    }
  }

  modules = io.list_names("internal") + ["onerun.stet"]
  found.filter(((name, _)) => modules.has("{name.cut('.').0}.stet"))
}

fn faults_in_frames(spare: Int) -> List<Text> {
  var faults = List<Text>()
  built = frames()
  for (name, size) in built {
    allowed = spare + (bookkeeping.first_where(entry => entry.0 == name)?.1 else 0)
    if size > allowed {
      faults.push("{name} has a frame of {size} bytes, and may have {allowed}")
    }
  }

  // An entry that's too large would leave room for a buffer.
  for (name, listed) in bookkeeping {
    if not built.any(((found, size)) => found == name and size > max(listed - spare, 0)) {
      faults.push("{name} no longer needs its {listed} bytes")
    }
  }

  for line in io.read_text("onerun.stet").lines() {
    signature = line.strip_prefix("pub fn Volume.") else continue
    name = "onerun.Volume.{signature.cut('(').0.cut('<').0}"
    if not built.any(frame => frame.0 == name) { faults.push("every_call.stet leaves out {name}") }
  }

  faults
}

fn main() -> u8 {
  found = arrays_in_source()
  if found.sorted() != (fields + buffers.map(buffer => buffer.0)).sorted() {
    Log.line("the package's arrays aren't the ones that are listed here: {found}")
    return 1
  }

  size = volume_size()
  largest = buffers.map(buffer => buffer.1).max() else 0
  Console.print("a volume takes {size} bytes, and a call sets aside up to {largest}")

  faults = faults_in_frames(2 * block_size - size)
  for fault in faults { Log.line("{fault}") }
  if size + largest <= 2 * block_size and faults.is_empty() { 0 } else { 1 }
}
