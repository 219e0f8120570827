fn round_trip(run: Run) -> Run? {
  var entry = [u8(0xff); entry_size]
  encode(run, edit entry)
  decode(entry)
}

test blocks_for {
  0   => 1
  1   => 1
  512 => 1
  513 => 2
}

test "a name is 1 to 24 bytes of UTF-8" {
  expect Name.of("") is none and Name.of("x".repeat(25)) is none and Name.of([0xff]) is none
  expect Name.of("2027-01-08 pirouette.wav") is not none
  expect Name.of("jeté")?.bytes() == "jeté".bytes
  expect Name.of("a") != Name.of("a\0")
}

test "each kind of run reads back as it was written" (start: u16, size: u32, stamp: u64) {
  name = Name.of(each("a", "grand jeté", "x".repeat(24))) else panic("these are names")
  content = each(Content.gap, :unfinished(name), :finished(name, Int(size)))
  run = Run { start: Int(start), end: Int(start) + blocks_for(Int(size)), content, stamp }
  expect round_trip(run) == run
}

test "a file can be as large as the largest card" {
  name = Name.of("long") else panic("that's a name")
  run = Run { start: 0, end: 0xffff_ffff, content: :finished(name, 0xffff_ffff * 512), stamp: 1 }
  expect round_trip(run) == run
}

test "an entry that makes no sense is refused" {
  name = Name.of("a") else panic("that's a name")
  var entry = [u8(0); entry_size]
  encode(
    Run { start: 0xffff_fff0, end: 0xffff_fff2, content: :finished(name, 1024), stamp: 1 },
    edit entry,
  )

  // No blocks, an end past the last block, an unknown kind, bad name sizes and an unused block.
  (at, byte) = each((4, 0), (4, 16), (16, 3), (17, 0), (17, 25), (19, 2))
  entry[at] = u8(byte)
  expect decode(entry) is none
}
