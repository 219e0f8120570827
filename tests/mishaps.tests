// Ways to make the test card fail that several files of tests use.

import ../card { Card }
import ./test_card { Leftover, TestCard }

// This only tells the helpers what the card is. They act on that of the test that calls them.
with Card = TestCard.new(0)

pub fn wear_out(block: Int) {
  Card.leftover = each(Leftover.all)
  Card.unwritable.add(block)
}
