import random
import ../card { Card }
import ../tests/test_card { TestCard }
import ./root { Layout }

// A directory for 30 files has to hold 61 runs.
const most_runs = 61

// The chain doesn't look inside its runs, so these are just numbered.
fn numbered(number: Int) -> Run { Run.gap(number, number + 1) }

// Returns every run with its place, and checks how full each segment is.
fn listing(edit store: Store) -> List<(Run, Place)> {
  var found = List<(Run, Place)>(), link: SegmentId? = segment.first_segment
  while link is some(id) {
    store.load(id)
    count = segment.count(store.buffer)
    link = segment.next(store.buffer)
    expect count >= if link is none { 1 } else { min_runs }
    for index in 0..count {
      found.push((segment.get(store.buffer, index), Place { segment: id, index }))
    }
  }

  found
}

type Where = front | back | anywhere

test "the chain acts like a list as it fills and empties" (seed: u16, adds: Where, removes: Where)
    with Card = TestCard.new(100) {
  layout = Layout.of(100, 30) else panic("that's room enough")
  var store = Store.blank(layout), model: List<Run> = [numbered(0)], rng = random.new(seed)
  store.take_over((edit draft) => {
    draft.reset(layout)
    draft.update(0, (edit block) => segment.put(edit block, 0, 0, numbered(0)))
  })

  var number = 0
  for target in [most_runs, 30, most_runs, 1, 20] {
    while model.size != target {
      is_adding = model.size < target
      choices = if is_adding { model.size } else { model.size - 1 }
      at = match if is_adding { adds } else { removes } {
        :front => 0
        :back => choices - 1
        :anywhere => rng.below(choices)
      }

      place = listing(edit store)[at].1
      number += 2
      store.change((edit draft) => {
        if is_adding {
          insert_after(edit draft, place, numbered(number))
          model.insert(at + 1, numbered(number))
        } else {
          expect remove_after(edit draft, place) == model.remove(at + 1)
          expect exchange(edit draft, place, numbered(number)) == model[at]
          model[at] = numbered(number)
        }
      })

      expect listing(edit store).map(found => found.0) == model
    }
  }
}
