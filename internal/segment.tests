type Edit { from: u8, removed: u8, adds: Bool }

test "a segment's runs behave like a list" (edits: List<Edit>) {
  var block = [u8(0); block_size], model = List<Run>()
  for start in 0..8 {
    put(edit block, start, start, Run.gap(start, start + 1))
    model.push(Run.gap(start, start + 1))
  }

  for number, change in edits {
    from = Int(change.from) % (model.size + 1)
    to = min(from + Int(change.removed) % 3, model.size)
    added = Run.gap(100 + number, 200 + number)
    if not change.adds {
      splice(edit block, from, to, [])
      model.remove_range(from, to)
    } else if from == to and model.size == max_runs {
      expect put(edit block, from, to, added) fails :damaged
    } else {
      put(edit block, from, to, added)
      model.remove_range(from, to)
      model.insert(from, added)
    }

    expect count(block) == model.size
    for index, expected in model { expect get(block, index) == expected }
  }
}

test "a link reads back, and an impossible link or count is damage" {
  var block = [u8(0); block_size]
  expect next(block) is none
  set_next(edit block, 831)
  expect next(block) == 831

  block.fill(0xff)
  expect next(block) fails :damaged
  expect count(block) fails :damaged
}
