import random
import ../card { Card }
import ../internal/root
import ../internal/segment
import ../onerun { Run, Volume }

pub fn runs_of(edit volume: Volume) -> List<Run> {
  var runs = List<Run>()
  volume.each_run(run => runs.push(run))
  runs
}

// Shows the directory as in "a:3 (b):9 -:20", which is a finished file of 3 blocks, an unfinished
// one of 9 and a gap of 20.
pub fn picture(edit volume: Volume) -> Text {
  runs_of(edit volume)
    .map(run => match run.content {
      :gap => "-:{run.blocks()}"
      :unfinished(name) => "({name}):{run.blocks()}"
      :finished(name, _) => "{name}:{run.blocks()}"
    })
    .join(" ")
}

// Returns bytes that are different for each seed.
pub fn audio(seed: Int, size: Size) -> List<u8> {
  var rng = random.new(seed)
  rng.bytes(size)
}

pub fn contents(edit volume: Volume, name: Str) -> List<u8> {
  var file = volume.open(name), bytes = List.filled(file.size, u8(0))
  expect volume.read(edit file, edit bytes) == bytes.size
  bytes
}

// Returns what a player gets if it streams a file's blocks from the card by itself.
pub fn streamed(edit volume: Volume, name: Str) -> List<u8> {
  run = volume.open(name).run()
  var bytes = List.filled(run.blocks() * 512, u8(0))
  Card.read(run.start, edit bytes)
  bytes
}

// Adds zeros to make whole blocks, of which there's always at least one.
pub fn padded(bytes: [u8]) -> List<u8> {
  var blocks = copy bytes
  blocks.grow_to(max(bytes.size.round_up(512), 512), 0)
  blocks
}

// Returns the blocks of the directory that list no run, going by the first copy of the root.
pub fn unused_blocks() -> List<Int> {
  var block = [u8(0); 512], link: segment.SegmentId? = segment.first_segment
  Card.read(0, edit block)
  found = root.decode(block) else panic("the card has no root")
  var unused = List.filled_by(found.layout.data_start() - 2, index => index + 2)
  while link is some(id) {
    unused.retain(number => number != found.block_of(id))
    Card.read(found.block_of(id), edit block)
    link = segment.next(block)
  }

  unused
}
