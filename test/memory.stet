// Checks that a mounted volume fits in two blocks, together with any buffer that a call sets aside.
//
// Nothing can measure those buffers apart from the rest of a call's frame. So this finds every
// array that the package's source makes, and fails on one that isn't accounted for here.

import bytes
import io
import onerun { Volume }
import ../card { Card, block_size }
import ../internal/root { min_runs }
import ../internal/run { entry_size, max_name_size }
import ../internal/segment { max_segments }
import ../memory_card { MemoryCard }

// These are fields of a Volume, and are measured with it.
const fields: List<Text> = [
  "pub readonly buffer: Block = [0; block_size],",
  "second_copies: [u8; bitmap_size] = [0; bitmap_size],",
]

// No two of these exist at once. The claims of `chain.merge` say so for the one that's large.
const buffers: List<(Text, Int)> = [
  ("var aside = [u8(0); (min_runs - 1) * entry_size]", (min_runs - 1) * entry_size),
  (
    "pub data SegmentSet \{ bits: [u8; max_segments / 8] = [0; max_segments / 8] }",
    max_segments / 8,
  ),
  ("var entry = [u8(0); entry_size]", entry_size),
  ("var padded = [u8(0); max_name_size]", max_name_size),
]

// The runtime rounds a size up, so this measures enough volumes for that not to show.
fn volume_size() -> Int {
  volumes = with Card = MemoryCard.new(2000) { List.filled_by(20_000, _ => Volume.format(2000)) }
  (bytes.memory_size(volumes) else panic("a volume can't be measured")) / volumes.size
}

// Whether a line copies the volume's buffer, or has a `[value; size]` that isn't a type.
fn makes_array(line: Str) -> Bool {
  code = line.cut_text("//").0.trim().replace("[u8;", "")
  is_copy = code.contains("copy ") or (code.starts_with("var ") and code.ends_with("buffer"))
  is_copy or (code.cut('[').1 is some(rest) and rest.has(';'))
}

fn arrays_in_source() -> List<Text> {
  var source = io.read_text("onerun.stet")
  for name in io.list_names("internal") {
    if name.ends_with(".stet") { source.add(io.read_text("internal/{name}")) }
  }

  source.lines().filter(line => makes_array(line)).map(line => "{line.trim()}")
}

fn main() -> u8 {
  found = arrays_in_source()
  if found.sorted() != (fields + buffers.map(buffer => buffer.0)).sorted() {
    Log.line("the package's arrays aren't the ones that are listed here: {found}")
    return 1
  }

  size = volume_size()
  largest = buffers.map(buffer => buffer.1).max() else 0
  Console.print("a volume takes {size} bytes, and a call sets aside up to {largest}")
  if size + largest <= 2 * block_size { 0 } else { 1 }
}
