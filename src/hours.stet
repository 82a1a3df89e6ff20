// Turns a member's timers into credited time, day by day, under the terms in force on each day.
import time { Date }
import ./calendar { Minute, ReportDate, Window }
import ./kinds { Kind, PerKind }
import ./overlaps { Span }
import ./terms { Agreement, Terms, Weight }
import ./timer { Status }

pub data Day {
  date: Date,
  start: Minute,
  end: Minute,
  terms: Terms,
  leave: Window,  // the minutes in which leave counts
}

pub fn days_of(agreements: [Agreement], first: ReportDate, last: ReportDate) -> List<Day> {
  // Each date comes once and in order, with its own minutes and the terms in force on it.
  claim result.size == max(0, last.day_number() - first.day_number() + 1)
  claim every at, day in result {
    day.date.day_number() == first.day_number() + at
      and day.start == calendar.start_of(day.date)
      and day.end == calendar.end_of(day.date)
      and day.terms == terms.in_force(agreements, day.date)
      and day.leave == day.terms.leave_window(day.date)
  }

  // No minute falls between two days, or in more than one.
  claim every at in 1..result.size { result[at - 1].end == result[at].start }
  claim every j in 0..result.size {
    every i in 0..j { result[i].end <= result[j].start }
  }

  first.through(last).map(date => {
    agreed = terms.in_force(agreements, date)
    Day {
      date,
      start: calendar.start_of(date),
      end: calendar.end_of(date),
      terms: agreed,
      leave: agreed.leave_window(date),
    }
  })
}

// Returns the minutes that a timer ran for, or none if it isn't counted.
fn span_of(status: Status) -> Span? {
  claim every minute: Int {
    (result is some(span) and span.covers(minute)) == is_counted_in(status, minute)
  }

  claim if result is some(span) { status is :counted(work) and span.kind == work.kind }

  :counted(work) = status else return none
  Span { kind: work.kind, start: calendar.minute_of(work.start), end: calendar.minute_of(work.end) }
}

spec fn is_counted_in(status: Status, minute: Int) -> Bool {
  status is :counted(work)
    and work.start.seconds().floor_div(60) <= minute < work.end.seconds().floor_div(60)
}

spec fn has_timer(statuses: [Status], kind: Kind, minute: Int) -> Bool {
  any status in statuses {
    status is :counted(work) and work.kind == kind and is_counted_in(status, minute)
  }
}

// A counted timer covers each minute that it ran for, except that leave covers only the day's hours
// for leave.
spec fn is_covered(statuses: [Status], day: Day, kind: Kind, minute: Int) -> Bool {
  has_timer(statuses, kind, minute) and (kind != :leave or day.leave.covers(minute))
}

// The kind that comes first among those that cover this minute.
spec fn kind_earned(statuses: [Status], day: Day, minute: Int) -> Kind? {
  priorities = day.terms.priorities
  if is_covered(statuses, day, priorities[0], minute) { return priorities[0] }
  if is_covered(statuses, day, priorities[1], minute) { return priorities[1] }
  if is_covered(statuses, day, priorities[2], minute) { return priorities[2] }
  if is_covered(statuses, day, priorities[3], minute) { return priorities[3] }
  none
}

spec fn minutes_earned(statuses: [Status], day: Day, kind: Kind) -> Int {
  range_list(day.start, day.end).count(minute => kind_earned(statuses, day, minute) == kind)
}

// Returns the spans that a member's timers earn on each of `days`.
pub fn credit(statuses: [Status], days: [Day]) -> List<List<Span>> {
  claim result.size == days.size
  claim every at, day in days {
    overlaps.are_apart(result[at])
      and every span in result[at] { day.start <= span.start < span.end <= day.end }
  }

  // Only a counted timer earns a minute, and each minute that one covers is credited.
  claim every at, day in days {
    every minute in day.start..day.end {
      result[at].any(span => span.covers(minute))
        == any kind: Kind { is_covered(statuses, day, kind, minute) }
    }
  }

  // Outside the hours for leave, none is credited, and it takes no minute from other work.
  claim every at, day in days {
    every minute in day.start..day.end {
      if not day.leave.covers(minute) {
        not overlaps.is_running(result[at], :leave, minute) and every status in statuses {
          if status is :counted(work) and work.kind != :leave and is_counted_in(status, minute) {
            result[at].any(span => span.covers(minute))
          }
        }
      }
    }
  }

  // It's credited as the kind that comes first in that day's priorities.
  claim every at, day in days {
    every minute in day.start..day.end {
      every kind: Kind {
        overlaps.is_running(result[at], kind, minute)
          == (kind_earned(statuses, day, minute) == kind)
      }
    }
  }

  var spans = statuses.filter_map(span_of)

  // Each day looks through the spans that began before it, so leave out those of earlier years.
  first = days.min_by(day => day.start) else return []
  spans.retain(span => span.end > first.start)
  spans.sort_by_int(span => span.start)
  prove every minute: Int {
    every kind: Kind {
      if minute >= first.start {
        overlaps.is_running(spans, kind, minute) == has_timer(statuses, kind, minute)
      }
    }
  }

  days.map(day => overlaps.resolve(spans, day.terms.priorities, day.leave, day.start, day.end))
}

// Minutes times their weights. It's exact, so nothing is rounded before the surplus is divided.
pub type WeightedMinutes = Decimal(2)

pub data Tally { minutes: PerKind<Int> = kinds.each_being(0), weighted: WeightedMinutes = 0 }

pub fn Tally.add(edit self, credited: [Span], weights: PerKind<Weight>) {
  claim @weighted.units == old @weighted.units + weighed(credited, weights)
  claim every kind: Kind {
    @minutes.of(kind) == (old @minutes).of(kind) + overlaps.minutes_of(credited, kind)
  }

  for span in credited {
    length = span.end - span.start
    @minutes.set(span.kind, @minutes.of(span.kind) + length)
    @weighted += WeightedMinutes.units(weights.of(span.kind).units * length)
  }
}

// Adds up what `credit` returned for these days.
pub fn tally(days: [Day], credited: [List<Span>]) -> Tally {
  require credited.size == days.size

  // Each day is taken once, with its own weights.
  claim every kind: Kind {
    result.minutes.of(kind)
      == range_list(0, days.size).sum(at => overlaps.minutes_of(credited[at], kind))
  }

  claim result.weighted.units
    == range_list(0, days.size).sum(at => weighed(credited[at], days[at].terms.weights))

  var total = Tally {}
  for at, day in days { total.add(credited[at], day.terms.weights) }
  total
}

spec fn weighed(spans: [Span], weights: PerKind<Weight>) -> Int {
  spans.sum(span => weights.of(span.kind).units * (span.end - span.start))
}

proof fn weighed_by_kind(spans: [Span], weights: PerKind<Weight>) {
  claim weighed(spans, weights)
    == weights.client.units * overlaps.minutes_of(spans, :client)
      + weights.internal.units * overlaps.minutes_of(spans, :internal)
      + weights.on_call.units * overlaps.minutes_of(spans, :on_call)
      + weights.leave.units * overlaps.minutes_of(spans, :leave)

  last = spans.last() else return
  earlier = spans[..spans.size - 1]
  weighed_by_kind(earlier, weights)
  prove weighed(spans, weights)
    == weighed(earlier, weights) + weights.of(last.kind).units * (last.end - last.start)
  prove every kind: Kind {
    weights.of(kind).units * overlaps.minutes_of(spans, kind)
      == weights.of(kind).units * overlaps.minutes_of(earlier, kind)
        + if last.kind == kind { weights.of(kind).units * (last.end - last.start) } else { 0 }
  }
}

// Whether a tally is what going through these days minute by minute would give. Each minute counts
// once, as one kind of time, and at the weight that its own day has for that kind.
pub spec fn Tally.is_earned_by(self, statuses: [Status], days: [Day]) -> Bool {
  (every kind: Kind {
    @minutes.of(kind) == days.sum(day => minutes_earned(statuses, day, kind))
  }) and @weighted.units == days.sum(day => weighted_earned(statuses, day))
}

pub spec fn weighted_earned(statuses: [Status], day: Day) -> Int {
  weights = day.terms.weights
  weights.client.units * minutes_earned(statuses, day, :client)
    + weights.internal.units * minutes_earned(statuses, day, :internal)
    + weights.on_call.units * minutes_earned(statuses, day, :on_call)
    + weights.leave.units * minutes_earned(statuses, day, :leave)
}

// Returns what a member's timers earn over all of `days`.
pub fn earned(statuses: [Status], days: [Day]) -> Tally {
  claim result.is_earned_by(statuses, days)

  credited = credit(statuses, days)
  prove every at, day in days {
    every kind: Kind {
      overlaps.minutes_of(credited[at], kind) == minutes_earned(statuses, day, kind)
    }
  } by {
    overlaps.lengths_count_minutes(credited[at], kind, day.start, day.end)
  }

  prove every at, day in days {
    weighed(credited[at], day.terms.weights) == weighted_earned(statuses, day)
  } by {
    weighed_by_kind(credited[at], day.terms.weights)
  }

  tally(days, credited)
}
