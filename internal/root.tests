fn sample(switched: [SegmentId]) -> Root {
  var root = Root {
    layout: Layout.of(0xffff_ffff, file_limit) else panic("that's room enough"),
    version: Version { generation: 1 << 40, digest: 77, moves: 5 },
    used_segments: 9,
    spare: 4,
  }

  for id in switched { root.switch_copy(id) }
  root
}

test "the bitmap has a bit for each segment of the largest directory" {
  expect segments_for(file_limit) <= max_segments
}

test "a layout needs at least one block for data" {
  expect Layout.of(4, 1) is none
  expect Layout.of(5, 1)?.data_start() == 4
}

test "a root reads back as it was written" (switched: List<SegmentId>) {
  var block = [u8(0xff); 512]
  encode(sample(switched), edit block)
  expect decode(block) == sample(switched)
}

test "switching a segment's copy moves no other" (id: SegmentId, other: SegmentId) {
  expect sample([id]).block_of(id) == sample([]).block_of(id) + 1
  expect sample([id, id]) == sample([])
  if other != id {
    expect sample([id]).block_of(other) == sample([]).block_of(other)
  }
}

test "a root with any byte damaged is refused" {
  var block = [u8(0); 512]
  encode(sample([3]), edit block)
  for at in 0..512 {
    block[at] ^= 0x10
    expect decode(block) is none
    block[at] ^= 0x10
  }
}

test "a root is refused if it's of another format, or its count of changes is about to overflow" {
  var block = [u8(0); 512]
  encode(sample([]), edit block)
  _ = seal.apply(edit block, root_tag, 1 << 62)
  expect decode(block) is not none
  _ = seal.apply(edit block, root_tag, (1 << 62) + 1)
  expect decode(block) is none

  block[16..24].copy_from("onerun02")
  _ = seal.apply(edit block, root_tag, 1)
  expect decode(block) is none
}
