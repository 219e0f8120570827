import random
import ../onerun { Run, Volume }

pub fn runs_of(edit volume: Volume) -> List<Run> {
  var runs = List<Run>()
  volume.each_run(run => runs.push(run))
  runs
}

// Shows the directory as in "a:3 (b):9 -:20", which is a finished file of 3 blocks, an unfinished
// one of 9 and a gap of 20.
pub fn picture(edit volume: Volume) -> Text {
  runs_of(edit volume)
    .map(run => match run.content {
      :gap => "-:{run.blocks()}"
      :unfinished(name) => "({name}):{run.blocks()}"
      :finished(name, _) => "{name}:{run.blocks()}"
    })
    .join(" ")
}

// Returns bytes that are different for each seed.
pub fn audio(seed: Int, size: Size) -> List<u8> {
  var rng = random.new(seed)
  rng.bytes(size)
}

pub fn contents(edit volume: Volume, name: Str) -> List<u8> {
  var file = volume.open(name), bytes = List.filled(file.size, u8(0))
  expect volume.read(edit file, edit bytes) == bytes.size
  bytes
}
