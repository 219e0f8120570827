fn sample(switched: [SegmentId]) -> Root {
  var root = Root {
    layout: Layout.of(0xffff_ffff, file_limit) else panic("that's room enough"),
    version: Version { generation: 1 << 40, digest: 77, moves: 5 },
    used_segments: 9,
    spare: 4,
  }

  for id in switched { root.switch_copy(id) }
  root
}

test "the bitmap has a bit for each segment of the largest directory" {
  expect segments_for(file_limit) <= max_segments
}

test "a layout needs at least one block for data" {
  expect Layout.of(4, 1) is none
  expect Layout.of(5, 1)?.data_start() == 4
}

test "a root reads back as it was written" (switched: List<SegmentId>) {
  var block = [u8(0xff); 512]
  encode(sample(switched), none, edit block)
  expect decode(block) == sample(switched)
  expect repair_in(block, sample(switched).layout) is none
}

test "a root's repair reads back, unless it's outside the data area or the directory" {
  root = Root { layout: Layout.of(100, 10) else panic("that's room enough") }
  (number, backup, is_sound) =
    each((12, 0, true), (99, 4, true), (11, 0, false), (100, 0, false), (12, 5, false))
  repair = Repair { block: u32(number), kept: u16(each(0, 512)), backup: u16(backup), checksum: 77 }
  var block = [u8(0); 512]
  encode(root, repair, edit block)
  expect decode(block) == root
  expect repair_in(block, root.layout) == if is_sound { repair } else { none }

  block.store_le16(152, 513)
  expect repair_in(block, root.layout) is none
}

test "switching a segment's copy moves no other" (id: SegmentId, other: SegmentId) {
  expect sample([id]).block_of(id) == sample([]).block_of(id) + 1
  expect sample([id, id]) == sample([])
  expect sample([id]).other_block_of(id) == sample([]).block_of(id)
  expect sample([]).other_block_of(id) == sample([id]).block_of(id)
  if other != id {
    expect sample([id]).block_of(other) == sample([]).block_of(other)
  }
}

test "a root with any byte damaged is refused" {
  var block = [u8(0); 512]
  encode(sample([3]), none, edit block)
  for at in 0..512 {
    block[at] ^= 0x10
    expect decode(block) is none
    block[at] ^= 0x10
  }
}

test "a root is refused if it's of another format, or its count of changes is about to overflow" {
  var block = [u8(0); 512]
  encode(sample([]), none, edit block)
  _ = seal.apply(edit block, root_tag, 1 << 62)
  expect decode(block) is not none
  _ = seal.apply(edit block, root_tag, (1 << 62) + 1)
  expect decode(block) is none

  block[16..24].copy_from("onerun02")
  _ = seal.apply(edit block, root_tag, 1)
  expect decode(block) is none
}
