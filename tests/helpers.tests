import random
import ../card { Card }
import ../internal/root
import ../internal/segment
import ../onerun { FileCount, Recording, Run, Volume }

pub fn runs_of(edit volume: Volume) -> List<Run> {
  var runs = List<Run>()
  volume.each_run(run => runs.push(run))
  runs
}

// Shows the directory as in "a:3 (b):9 -:20", which is a finished file of 3 blocks, an unfinished
// one of 9 and a gap of 20.
pub fn picture(edit volume: Volume) -> Text {
  runs_of(edit volume)
    .map(run => match run.content {
      :gap => "-:{run.blocks()}"
      :unfinished(name) => "({name}):{run.blocks()}"
      :finished(name, _) => "{name}:{run.blocks()}"
    })
    .join(" ")
}

// Returns bytes that are different for each seed.
pub fn audio(seed: Int, size: Size) -> List<u8> {
  var rng = random.new(seed)
  rng.bytes(size)
}

// Returns the bytes of a take, which differ for each first letter of its name.
pub fn sound(name: Str, blocks: Int) -> List<u8> { audio(name[0], blocks * 512) }

// Returns the name and the blocks of each run of a picture.
fn runs_in(shown: Str) -> List<(Text, Int)> {
  shown.words().map(word => {
    (name, count) = word.cut(':')
    blocks = count?.to_int() else panic("{word} isn't a run")
    if blocks > Card.block_count() { panic("{word} is larger than the card") }
    ("{name}", blocks)
  })
}

// Formats the card, and saves the takes of a picture such as "-:12 b:30". Its gaps are files that
// have been removed, so their blocks aren't blank.
pub fn volume_with(shown: Str, max_files: FileCount = 100) -> Volume {
  var volume = Volume.format(max_files), removed = List<Text>()
  for index, (name, blocks) in runs_in(shown) {
    if name == "-" { removed.push("-{index}") }
    volume.save(if name == "-" { "-{index}" } else { name }, sound(name, blocks))
  }

  for name in removed { volume.remove(name) }
  volume
}

// They're at 84-96, 96-126, 126-146 and 146-156.
pub fn four_takes() -> Volume { volume_with("a:12 b:30 c:20 d:10") }

pub fn span(run: Run) -> Text { "{run.start}-{run.end}" }

// Whether a take reads as some bytes, and streams as those and then zeros.
pub fn plays(edit volume: Volume, name: Str, bytes: [u8]) -> Bool {
  contents(edit volume, name) == bytes and streamed(edit volume, name) == padded(bytes)
}

// Whether there's such a take, and it begins at a given block.
pub fn plays_at(edit volume: Volume, name: Str, start: Int, bytes: [u8]) -> Bool {
  file = volume.open(name) catch :not_found { return false }
  file.run().start == start and plays(edit volume, name, bytes)
}

// Whether each take of a picture such as "b:30 d:10" plays as `volume_with` saved it.
pub fn plays_whole(edit volume: Volume, shown: Str) -> Bool {
  for (name, blocks) in runs_in(shown) {
    if not plays(edit volume, name, sound(name, blocks)) { return false }
  }

  true
}

pub fn contents(edit volume: Volume, name: Str) -> List<u8> {
  var file = volume.open(name), bytes = List.filled(file.size, u8(0))
  expect volume.read(edit file, edit bytes) == bytes.size
  bytes
}

// Returns what a player gets if it streams a file's blocks from the card by itself.
pub fn streamed(edit volume: Volume, name: Str) -> List<u8> {
  run = volume.open(name).run()
  var bytes = List.filled(run.blocks() * 512, u8(0))
  Card.read(run.start, edit bytes)
  bytes
}

// Adds zeros to make whole blocks, of which there's always at least one.
pub fn padded(bytes: [u8]) -> List<u8> {
  var blocks = copy bytes
  blocks.grow_to(max(bytes.size.round_up(512), 512), 0)
  blocks
}

// Returns the blocks of the directory that list no run, going by the first copy of the root.
pub fn unused_blocks() -> List<Int> {
  var block = [u8(0); 512], link: segment.SegmentId? = segment.first_segment
  Card.read(0, edit block)
  found = root.decode(block) else panic("the card has no root")
  var unused = List.filled_by(found.layout.data_start() - 2, index => index + 2)
  while link is some(id) {
    unused.retain(number => number != found.block_of(id))
    Card.read(found.block_of(id), edit block)
    link = segment.next(block)
  }

  unused
}

pub fn save_small_takes(edit volume: Volume, count: Int) {
  for number in 0..count { volume.save("s{number}", "{number}") }
}

pub fn record_solo(edit volume: Volume) -> Recording {
  var solo = volume.record("solo")
  volume.append(edit solo, audio(1, 1024))
  solo
}

// On a card of 184 blocks, the last 15 are a gap too.
pub fn scattered() -> Volume { volume_with("-:12 b:30 -:20 d:10 e:13") }

// Joins once, and shows the take that moved as in "d 84-94".
pub fn join(edit volume: Volume, buffer_size: Size = 2048) -> Text {
  var buffer = List.filled(buffer_size, u8(0))
  moved = volume.join_gaps(edit buffer) else return "nothing"
  :finished(name, _) = moved.content else panic("only a finished file moves")
  expect volume.open("{name}").run() == moved
  "{name} {moved.start}-{moved.end}"
}
