import ../tests/test_card { TestCard }
import ./run { Name }
import ../card { Card }

with Card = TestCard.new(100)

fn file(start: Int, end: Int) -> Run {
  Run { start, end, content: :unfinished(Name.of("a") else panic("that's a name")), stamp: 1 }
}

// Writes a chain of segments as given, however wrong. The data area is blocks 12 to 99.
fn forged(segments: [List<Run>], last_link: SegmentId? = none) -> Store {
  layout = Layout.of(100, 10) else panic("that's room enough")
  var store = Store.blank(layout)
  store.take_over((edit draft) => {
    draft.reset(layout)
    for _ in 1..segments.size { draft.duplicate(0, draft.claim_cheapest_spare()) }
    for id, runs in segments {
      draft.update(u16(id), (edit block) => {
        for index, run in runs { segment.put(edit block, index, index, run) }
        segment.set_next(edit block, if id + 1 < segments.size { u16(id + 1) } else { last_link })
      })
    }
  })

  store
}

fn runs_of(take store: Store) -> List<Run> {
  var runs = List<Run>(), walked = store
  each_run(edit walked, run => runs.push(run))
  runs
}

fn five_files(start: Int) -> List<Run> { List.filled_by(5, i => file(start + i, start + i + 1)) }

test "a walk follows the chain from segment to segment" {
  last: List<Run> = [Run.gap(22, 100)]
  expect runs_of(forged([five_files(12), five_files(17), last]))
    == five_files(12) + five_files(17) + last
}

test "runs that don't cover the data area exactly are damage" {
  expect runs_of(forged([[]])) fails :damaged
  expect runs_of(forged([[file(11, 100)]])) fails :damaged
  expect runs_of(forged([[file(12, 99)]])) fails :damaged
  expect runs_of(forged([[file(12, 101)]])) fails :damaged
  expect runs_of(forged([[file(12, 50), file(49, 100)]])) fails :damaged
  expect runs_of(forged([[file(12, 50), file(51, 100)]])) fails :damaged
}

test "gaps that touch, a thin segment, and a chain that loops or leads nowhere are damage" {
  expect runs_of(forged([[Run.gap(12, 50), Run.gap(50, 100)]])) fails :damaged
  expect runs_of(forged([[file(12, 50)], [file(50, 100)]])) fails :damaged
  expect runs_of(forged([five_files(12), five_files(17)], 1)) fails :damaged
  expect runs_of(forged([five_files(12)], 3)) fails :damaged
}

fn site_at(edit store: Store, start: Int) -> Site {
  find(edit store, run => run.start == start) else panic("no run starts at {start}")
}

test "a file takes the front of a gap, and can shrink and grow into the one behind it" {
  var store = forged([[Run.gap(12, 90), file(90, 100)]])
  for end in [20, 15, 90, 89] {
    store.change((edit draft) => occupy(edit draft, site_at(edit draft, 12), file(12, end)))
    gap: List<Run> = if end < 90 { [Run.gap(end, 90)] } else { [] }
    expect runs_of(Store.open()) == [file(12, end)] + gap + [file(90, 100)]
  }
}

test "a released file joins the gaps on both sides, wherever the segments end" {
  runs = five_files(12) + [Run.gap(17, 30), file(30, 40), Run.gap(40, 95)] + five_files(95)
  cut = each(5..=11)
  var store = forged([copy runs[..cut], copy runs[cut..]])
  store.change((edit draft) => release(edit draft, site_at(edit draft, 30)))
  expect runs_of(store) == five_files(12) + [Run.gap(17, 95)] + five_files(95)
}

test "what a shortened file gives up joins any gap behind it, wherever the segments end" {
  behind = each(Run.gap(40, 95), file(40, 95))
  runs = five_files(12) + five_files(17) + [file(22, 40), behind] + five_files(95)
  (cut, end) = (each(6..=11), each(23, 39, 40))
  var store = forged([copy runs[..cut], copy runs[cut..]])
  store.change((edit draft) => shorten(edit draft, site_at(edit draft, 22), file(22, end)))

  var after: List<Run> = [if behind.is_gap() { Run.gap(end, 95) } else { behind }]
  if end < 40 and not behind.is_gap() { after.insert(0, Run.gap(end, 40)) }
  expect runs_of(store) == runs[..10] + [file(22, end)] + after + five_files(95)
}

test "shortening a file leaves a third segment alone, however thin the second is" {
  second: List<Run> = [Run.gap(19, 95)] + five_files(95)[..4]
  var store = forged([five_files(12) + [file(17, 19)], second, [file(99, 100)]])
  third = store.saved.block_of(2)
  store.change((edit draft) => shorten(edit draft, site_at(edit draft, 17), file(17, 18)))
  expect store.saved.block_of(2) == third
}
