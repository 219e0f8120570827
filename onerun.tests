import ./tests/helpers { picture }
import ./tests/test_card { TestCard }

// With room for 10 files, the directory takes 12 blocks and leaves 100.
with Card = TestCard.new(112)

test "a new volume is one gap, and mounting it writes nothing" {
  _ = Volume.format(10)
  writes = Card.writes
  var volume = Volume.mount()
  expect picture(edit volume) == "-:100"
  expect Card.writes == writes
}

test "a blank card isn't mistaken for a damaged one" {
  Card.size = each(0, 1, 112)
  expect Volume.mount() fails :not_formatted
}

test "a damaged card can be formatted again" {
  _ = Volume.format(10)
  for block in [0, 1] { Card.flip_bit(block, 200) }
  expect Volume.mount() fails :damaged

  var volume = Volume.format(5)
  expect picture(edit volume) == "-:104"
}

test "a card has to be large enough" {
  expect Volume.format(2000) fails :card_too_small
  _ = Volume.format(10)
  Card.size = 111
  expect Volume.mount() fails :card_too_small
}
