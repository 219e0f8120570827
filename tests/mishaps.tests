// Ways to make the test card fail that several files of tests use.

import random
import ../card { Card }
import ./helpers { unused_blocks }
import ./session { Session, Step, random_step }
import ./test_card { Fault, Leftover, TestCard }

// This only tells the helpers what the card is. They act on that of the test that calls them.
with Card = TestCard.new(0)

pub fn wear_out(block: Int) {
  Card.leftover = each(Leftover.all)
  Card.unwritable.add(block)
}

// Makes one of the card's next calls fail, in any of the ways that it can.
pub fn fail_within(edit rng: random.Rng, calls: Int, fault: Fault) {
  Card.draw_leftover(edit rng, new_odds: 0.5, old_odds: 0.2)
  Card.fail_after(rng.below(calls), fault)
}

// After one glitch, a trim repairs its block at once. So this may fail the rest of its calls too.
pub fn maybe_stop_repair(edit rng: random.Rng, step: Step) {
  if step is :trim(_, _) and rng.chance(0.5) { Card.fail_after(rng.below(25), :flat_battery) }
}

// Fills a block with zeros, ones or noise, from some byte on.
pub fn garble_from(edit rng: random.Rng, number: Int, from: Size) {
  var block = Card.blocks.get(number) else [u8(0); 512]
  match rng.below(3) {
    0 => block[from..].fill(0)
    1 => block[from..].fill(0xff)
    else => block[from..].copy_from(rng.bytes(512 - from))
  }

  Card.blocks[number] = block
}

// Garbles some or all of the directory's blocks that list no run.
pub fn garble_unused_blocks(edit rng: random.Rng) {
  share = if rng.chance(0.5) { 1.0 } else { 0.3 }
  for block in unused_blocks() {
    if rng.chance(share) { garble_from(edit rng, block, rng.below(512)) }
  }
}

pub fn choose_how_writes_fail(edit rng: random.Rng) {
  Card.draw_leftover(edit rng, new_odds: 0.3, old_odds: 0.3)
}

// Returns a session on a new card, which has had some steps.
pub fn used_session(edit rng: random.Rng) -> Session {
  max_files = rng.choice([2, 4, 40]) else never
  (Card.blocks, Card.unwritable) = (Map(), Set())
  var session = Session.new(max_files)
  for _ in 0..rng.below(3 * max_files) { session.perform(random_step(edit rng, true)) }
  session
}
