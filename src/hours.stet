// Turns a member's timers into credited time, day by day, under the terms in force on each day.
import time { Date }
import ./calendar { Minute, ReportDate }
import ./kinds { Kind, PerKind }
import ./overlaps { Span }
import ./terms { Agreement, Priorities, Terms, Weight }
import ./timer { Status }

pub data Day { date: Date, start: Minute, end: Minute, terms: Terms }

pub fn days_of(agreements: [Agreement], first: ReportDate, last: ReportDate) -> List<Day> {
  // Each date comes once and in order, with its own minutes and the terms in force on it.
  claim result.size == max(0, last.day_number() - first.day_number() + 1)
  claim every at, day in result {
    day.date.day_number() == first.day_number() + at
      and day.start == calendar.start_of(day.date)
      and day.end == calendar.end_of(day.date)
      and day.terms == terms.in_force(agreements, day.date)
  }

  // No minute falls between two days, or in more than one.
  claim every at in 1..result.size { result[at - 1].end == result[at].start }
  claim every j in 0..result.size {
    every i in 0..j { result[i].end <= result[j].start }
  }

  first.through(last).map(date => Day {
    date,
    start: calendar.start_of(date),
    end: calendar.end_of(date),
    terms: terms.in_force(agreements, date),
  })
}

// Returns the minutes that a timer covers, or none if it doesn't earn anything.
fn span_of(status: Status) -> Span? {
  claim every minute: Int {
    (result is some(span) and span.covers(minute)) == earns(status, minute)
  }

  claim if result is some(span) { status is :counted(work) and span.kind == work.kind }

  :counted(work) = status else return none
  Span { kind: work.kind, start: calendar.minute_of(work.start), end: calendar.minute_of(work.end) }
}

spec fn earns(status: Status, minute: Int) -> Bool {
  status is :counted(work)
    and work.start.seconds().floor_div(60) <= minute < work.end.seconds().floor_div(60)
}

spec fn is_earned(statuses: [Status], kind: Kind, minute: Int) -> Bool {
  any status in statuses {
    status is :counted(work) and work.kind == kind and earns(status, minute)
  }
}

// The kind that comes first among those that have a counted timer in this minute.
pub spec fn kind_earned(statuses: [Status], priorities: Priorities, minute: Int) -> Kind? {
  if is_earned(statuses, priorities[0], minute) { return priorities[0] }
  if is_earned(statuses, priorities[1], minute) { return priorities[1] }
  if is_earned(statuses, priorities[2], minute) { return priorities[2] }
  if is_earned(statuses, priorities[3], minute) { return priorities[3] }
  none
}

// Returns the spans that a member's timers earn on each of `days`.
pub fn credit(statuses: [Status], days: [Day]) -> List<List<Span>> {
  claim result.size == days.size
  claim every at, day in days {
    overlaps.are_apart(result[at])
      and every span in result[at] { day.start <= span.start < span.end <= day.end }
  }

  // Only a counted timer earns a minute, and each minute that one covers is credited.
  claim every at, day in days {
    every minute in day.start..day.end {
      result[at].any(span => span.covers(minute)) == statuses.any(status => earns(status, minute))
    }
  }

  // It's credited as the kind that comes first in that day's priorities.
  claim every at, day in days {
    every minute in day.start..day.end {
      every kind: Kind {
        overlaps.is_running(result[at], kind, minute)
          == (kind_earned(statuses, day.terms.priorities, minute) == kind)
      }
    }
  }

  var spans = statuses.filter_map(span_of)

  // Each day looks through the spans that began before it, so leave out those of earlier years.
  first = days.min_by(day => day.start) else return []
  spans.retain(span => span.end > first.start)
  spans.sort_by_int(span => span.start)
  prove every minute: Int {
    if minute >= first.start {
      spans.any(span => span.covers(minute)) == statuses.any(status => earns(status, minute))
    }
  }

  prove every minute: Int {
    every kind: Kind {
      if minute >= first.start {
        overlaps.is_running(spans, kind, minute) == is_earned(statuses, kind, minute)
      }
    }
  }

  days.map(day => overlaps.resolve(spans, day.terms.priorities, day.start, day.end))
}

// Minutes times their weights. It's exact, so nothing is rounded before the surplus is divided.
pub type WeightedMinutes = Decimal(2)

pub data Tally { minutes: PerKind<Int> = kinds.each_being(0), weighted: WeightedMinutes = 0 }

pub fn Tally.add(edit self, credited: [Span], weights: PerKind<Weight>) {
  claim @weighted.units
    == old @weighted.units
      + credited.sum(span => weights.of(span.kind).units * (span.end - span.start))

  for span in credited {
    length = span.end - span.start
    @minutes.set(span.kind, @minutes.of(span.kind) + length)
    @weighted += WeightedMinutes.units(weights.of(span.kind).units * length)
  }
}

// Adds up what `credit` returned for these days.
pub fn tally(days: [Day], credited: [List<Span>]) -> Tally {
  require credited.size == days.size

  var total = Tally {}
  for at, day in days { total.add(credited[at], day.terms.weights) }
  total
}
