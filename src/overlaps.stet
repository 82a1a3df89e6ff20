// Untangles one member's overlapping timers, so that each minute goes to one kind of time.
import ./calendar { Minute }
import ./kinds { Kind, PerKind }
import ./terms { Priorities }

// The minutes from `start` up to, but not including, `end`.
pub data Span { kind: Kind, start: Minute, end: Minute } where start <= end

// Returns the spans to credit between `from` and `to`, in order. `spans` have to be in the order of
// their starts.
pub fn resolve(spans: [Span], priorities: Priorities, from: Minute, to: Minute) -> List<Span> {
  var credited = List<Span>(), at = from, begun: Size = 0

  // For each kind, the latest end among the spans that have begun.
  var reach: PerKind<Minute> = kinds.each_being(from)
  while at < to {
    while begun < spans.size and spans[begun].start <= at {
      span = spans[begun]
      reach.set(span.kind, max(reach.of(span.kind), span.end))
      begun += 1
    }

    next_start = if begun < spans.size { min(spans[begun].start, to) } else { to }
    if first_running(priorities, reach, at) is some(kind) {
      end = min(reach.of(kind), next_start)
      add_span(edit credited, Span { kind, start: at, end })
      at = end
    } else {
      at = next_start
    }
  }

  credited
}

fn first_running(priorities: Priorities, reach: PerKind<Minute>, at: Minute) -> Kind? {
  priorities[try priorities.find_where(kind => reach.of(kind) > at)]
}

// Joins `span` to the last one if it carries straight on from it.
fn add_span(edit credited: List<Span>, span: Span) {
  if credited.last() is some(last) and last.kind == span.kind and last.end == span.start {
    credited[credited.size - 1] = Span { ..last, end: span.end }
  } else {
    credited.push(span)
  }
}
