import random

const usual: Priorities = [:leave, :client, :internal, :on_call]
const any_time = Window { start: 0, end: 200 }

fn span(kind: Kind, start: Minute, end: Minute) -> Span { Span { kind, start, end } }

test "a span that comes first in the priorities cuts another in two" {
  spans = [span(:on_call, 0, 100), span(:client, 20, 50), span(:internal, 40, 60)]
  expect resolve(spans, usual, any_time, 0, 200) == [
    span(:on_call, 0, 20),
    span(:client, 20, 50),
    span(:internal, 50, 60),
    span(:on_call, 60, 100),
  ]
  expect resolve(spans, [:on_call, :leave, :client, :internal], any_time, 0, 200)
    == [span(:on_call, 0, 100)]
}

test "spans of one kind merge, and gaps and empty spans earn nothing" {
  spans = [
    span(:client, 0, 30),
    span(:client, 5, 10),
    span(:leave, 7, 7),
    span(:client, 30, 40),
    span(:client, 41, 50),
  ]
  expect resolve(spans, usual, any_time, 0, 200) == [span(:client, 0, 40), span(:client, 41, 50)]
}

test "only the minutes that were asked about are credited" {
  expect resolve([span(:leave, 0, 100)], usual, any_time, 10, 20) == [span(:leave, 10, 20)]
  expect resolve([span(:leave, 0, 10), span(:leave, 20, 30)], usual, any_time, 10, 20).is_empty()
  expect resolve([], usual, any_time, 10, 20).is_empty()
}

test "leave earns nothing and displaces nothing outside its window" {
  spans = [span(:leave, 0, 100), span(:client, 10, 30), span(:internal, 40, 60)]
  expect resolve(spans, usual, Window { start: 20, end: 50 }, 0, 200)
    == [span(:client, 10, 20), span(:leave, 20, 50), span(:internal, 50, 60)]
  expect resolve(spans, usual, Window { start: 20, end: 20 }, 0, 200) == spans[1..]
}

type Near = Int where 0 <= it <= 40

test "it agrees with deciding each minute by itself" (
  drawn: List<(Kind, Near, Near)>,
  from: Near,
  to: Near,
  opens: Near,
  closes: Near,
  seed: u64,
) {
  var order = copy Kind.all[..], rng = random.new(seed)
  rng.shuffle(edit order)
  spans = drawn.map(((kind, a, b)) => span(kind, min(a, b), max(a, b))).sorted_by(it => it.start)
  credited = resolve(spans, order, Window { start: opens, end: closes }, from, to)
  for minute in -1..=41 {
    running = order.filter(kind => spans.any(it => it.kind == kind and it.start <= minute < it.end))
    counting = running.filter(kind => kind != :leave or opens <= minute < closes)
    expected = counting.first_items(if from <= minute < to { 1 } else { 0 })
    expect credited.filter(it => it.start <= minute < it.end).map(it => it.kind) == expected
  }
}
