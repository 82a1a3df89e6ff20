// Untangles one member's overlapping timers, so that each minute goes to one kind of time.
import ./calendar { Minute, Window }
import ./kinds { Kind, PerKind }
import ./terms { Priorities }

// The minutes from `start` up to, but not including, `end`.
pub data Span { kind: Kind, start: Minute, end: Minute } where start <= end

pub spec fn Span.covers(self, minute: Int) -> Bool { @start <= minute < @end }

// Whether each span ends before any later one starts.
pub spec fn are_apart(spans: [Span]) -> Bool {
  every j in 0..spans.size {
    every i in 0..j { spans[i].end <= spans[j].start }
  }
}

pub spec fn is_running(spans: [Span], kind: Kind, minute: Int) -> Bool {
  any span in spans { span.kind == kind and span.covers(minute) }
}

pub spec fn minutes_of(spans: [Span], kind: Kind) -> Int {
  spans.sum(span => if span.kind == kind { span.end - span.start } else { 0 })
}

// Adding up the lengths of spans that are apart counts each of their minutes once.
pub proof fn lengths_count_minutes(spans: [Span], kind: Kind, from: Int, to: Int) {
  require are_apart(spans), every span in spans { from <= span.start < span.end <= to }

  claim minutes_of(spans, kind)
    == range_list(from, to).count(minute => is_running(spans, kind, minute))

  last = spans.last() else return
  earlier = spans[..spans.size - 1]
  lengths_count_minutes(earlier, kind, from, last.start)
  count_same(
    range_list(from, last.start),
    minute => is_running(spans, kind, minute),
    minute => is_running(earlier, kind, minute),
  )

  prove range_list(last.start, last.end).count(minute => is_running(spans, kind, minute))
    == if last.kind == kind { last.end - last.start } else { 0 }
  prove range_list(last.end, to).count(minute => is_running(spans, kind, minute)) == 0
}

// Whether this kind has a timer running in this minute. Leave counts only inside its window.
spec fn competes(spans: [Span], leave: Window, kind: Kind, minute: Int) -> Bool {
  is_running(spans, kind, minute) and (kind != :leave or leave.covers(minute))
}

// The kind that comes first among those that compete for this minute.
pub spec fn winner(spans: [Span], priorities: Priorities, leave: Window, minute: Int) -> Kind? {
  if competes(spans, leave, priorities[0], minute) { return priorities[0] }
  if competes(spans, leave, priorities[1], minute) { return priorities[1] }
  if competes(spans, leave, priorities[2], minute) { return priorities[2] }
  if competes(spans, leave, priorities[3], minute) { return priorities[3] }
  none
}

// Returns the spans to credit between `from` and `to`, in order. Outside the window `leave`, a
// span of leave earns nothing and displaces nothing.
pub fn resolve(
  spans: [Span],
  priorities: Priorities,
  leave: Window,
  from: Minute,
  to: Minute,
) -> List<Span> {
  proved require every j in 0..spans.size {
    every i in 0..j { spans[i].start <= spans[j].start }
  }

  // No minute is credited twice, and none from outside the period.
  claim are_apart(result)
  claim every span in result { from <= span.start < span.end <= to }

  // Each minute that a kind competes for is credited, to the one that comes first, and no other is.
  claim every minute in from..to {
    every kind: Kind {
      is_running(result, kind, minute) == (winner(spans, priorities, leave, minute) == kind)
    }
  }

  claim every minute in from..to {
    result.any(span => span.covers(minute))
      == spans.any(span => span.covers(minute) and (span.kind != :leave or leave.covers(minute)))
  }

  var credited = List<Span>(), at = from, begun: Size = 0

  // For each kind, the latest end among the spans that have begun.
  var reach: PerKind<Minute> = kinds.each_being(from)
  while at < to {
    // What's been credited lies before `at`.
    invariant from <= at <= max(from, to) and begun <= spans.size
    invariant every span in credited { from <= span.start < span.end <= at }

    // None of it overlaps.
    invariant are_apart(credited)

    // `reach` sums up the spans that have begun.
    invariant is_reach(reach, spans, begun, from) and every i in 0..begun { spans[i].start <= at }

    // Every minute before `at` is settled.
    invariant every minute in from..at {
      every kind: Kind {
        is_running(credited, kind, minute) == (winner(spans, priorities, leave, minute) == kind)
      }
    }

    while begun < spans.size and spans[begun].start <= at {
      span = spans[begun]
      reach.set(span.kind, max(reach.of(span.kind), span.end))
      begun += 1
    }

    next_start = if begun < spans.size { min(spans[begun].start, to) } else { to }

    // Until another span starts, a kind is running just as far as it reaches.
    prove every minute in at..next_start {
      every kind: Kind { is_running(spans, kind, minute) == (minute < reach.of(kind)) }
    }

    // Leave joins in when its window opens, and reaches no further than the window does.
    is_early = at < leave.start
    next_change = if is_early { min(leave.start, next_start) } else { next_start }
    counts_until = PerKind {
      ..reach,
      leave: if is_early { at } else { min(reach.leave, leave.end) },
    }

    if first_running(priorities, counts_until, at) is some(kind) {
      end = min(counts_until.of(kind), next_change)
      add_span(edit credited, Span { kind, start: at, end })
      at = end
    } else {
      at = next_change
    }
  }

  credited
}

// Whether `reach` has each kind's latest end among the first `begun` spans, or else `from`.
spec fn is_reach(reach: PerKind<Minute>, spans: [Span], begun: Int, from: Int) -> Bool {
  (every i in 0..begun { spans[i].end <= reach.of(spans[i].kind) }) and every kind: Kind {
    reach.of(kind) == from
      or any i in 0..begun { spans[i].kind == kind and spans[i].end == reach.of(kind) }
  }
}

fn first_running(priorities: Priorities, reach: PerKind<Minute>, at: Minute) -> Kind? {
  priorities[try priorities.find_where(kind => reach.of(kind) > at)]
}

// Joins `span` to the last one if it carries straight on from it.
fn add_span(edit credited: List<Span>, span: Span) {
  claim every minute: Int {
    every kind: Kind {
      is_running(credited, kind, minute)
        == (is_running(old credited, kind, minute) or (span.kind == kind and span.covers(minute)))
    }
  }

  if credited.last() is some(last) and last.kind == span.kind and last.end == span.start {
    credited[credited.size - 1] = Span { ..last, end: span.end }
  } else {
    credited.push(span)
  }
}
