// sample.card was written by the first version of the package. If it stops mounting, so have the
// dancers' cards, so never make it again to get this to pass.

import ../card { Card }
import ../memory_card { MemoryCard }
import ../onerun { Volume }
import ./helpers { contents, picture }

const sample: [u8] = embed "sample.card"

test "a card from the first version still plays and records" with Card = MemoryCard.new(48) {
  Card.write(0, sample)
  var volume = Volume.mount()
  expect volume.dropped_takes == 1
  expect picture(edit volume).starts_with("take 0:1 jeté:2 -:5 take 8:1 take 9:1")
  expect picture(edit volume).ends_with("take 16:1 take 17:1 -:10")
  expect contents(edit volume, "take 0").is_empty()
  expect contents(edit volume, "jeté") == "up".repeat(300).bytes
  for number in 8..18 {
    expect contents(edit volume, "take {number}") == "{number};".repeat(10 * number).bytes
  }

  // These fill the first segment, and go on into the second.
  for number in 0..8 { volume.save("new {number}", "{number}") }
  volume = Volume.mount()
  expect contents(edit volume, "new 7") == "7".bytes
}
