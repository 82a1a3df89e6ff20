// What the cooperative has agreed about its members' time, and which agreement holds on a date.
import json { Json }
import time { Date }
import ./calendar { ClockTime, ReportDate, Window }
import ./kinds { Kind, PerKind }

pub type Weight = Decimal(2) where 0 <= it <= 100

// Where timers overlap, the kind that's earliest here gets the minute.
pub type Priorities = List<Kind>
  where it.size == 4
      and it.has(:client)
      and it.has(:internal)
      and it.has(:on_call)
      and it.has(:leave), "must list each kind of time once"

pub type LimitMinutes = Int where 1 <= it <= 366 * 24 * 60

pub type Weekday = Int where 1 <= it <= 7  // from Monday to Sunday

pub type Weekdays = List<Weekday>
  where not it.is_empty() and Set.of(it).size == it.size,
    "must have at least one day, and none twice"

pub data LeaveHours { days: Weekdays, from: ClockTime, to: ClockTime }
  where from.minutes < to.minutes, "must end after it starts"

pub data Terms {
  weights: PerKind<Weight>,
  priorities: Priorities,
  limit_minutes: LimitMinutes,
  leave_hours: LeaveHours? = none,  // Without them, leave counts around the clock.
}

pub Terms is Json { null_is_none = false }

// Returns the minutes of a date in which leave counts under these terms.
pub fn Terms.leave_window(self, date: ReportDate) -> Window {
  claim every minute: Int {
    result.covers(minute)
      == if @leave_hours is some(agreed) {
        agreed.days.has(date.weekday())
          and calendar.minute_at(date, agreed.from) <= minute < calendar.minute_at(date, agreed.to)
      } else {
        calendar.start_of(date) <= minute < calendar.end_of(date)
      }
  }

  midnight = calendar.start_of(date)
  hours = @leave_hours else return Window { start: midnight, end: calendar.end_of(date) }
  if not hours.days.has(date.weekday()) { return Window { start: midnight, end: midnight } }

  Window { start: calendar.minute_at(date, hours.from), end: calendar.minute_at(date, hours.to) }
}

// These hold on any date before the first agreement.
pub const founding_terms: Terms = Terms {
  weights: PerKind { client: 1, internal: 1, on_call: 1, leave: 1 },
  priorities: [:client, :internal, :on_call, :leave],
  limit_minutes: 12 * 60,
}

pub data Agreement { from: Date, terms: Terms, recorded_by: Text, recorded_at: Moment }

// Whether its date has come on any device's clock, since a timer may then have started under it.
pub fn Agreement.has_begun(self, now: Moment) -> Bool {
  @from <= calendar.date_of(calendar.latest_device_time(now))
}

// Returns the terms of the agreement that began most recently, on or before `date`. `agreements`
// are in the order that they were recorded, and a later one replaces one that has the same date.
pub fn in_force(agreements: [Agreement], date: Date) -> Terms {
  claim if agreements.all(agreement => agreement.from > date) {
    result == founding_terms
  } else {
    any at in 0..agreements.size {
      is_latest(agreements, at, date) and result == agreements[at].terms
    }
  }

  var latest: Size? = none
  for at, agreement in agreements {
    invariant if latest is some(best) {
      best < at and is_latest(agreements[..at], best, date)
    } else {
      agreements[..at].all(earlier => earlier.from > date)
    }

    if agreement.from > date { continue }
    if latest is some(best) and agreements[best].from > agreement.from { continue }
    latest = at
  }

  if latest is some(best) { agreements[best].terms } else { founding_terms }
}

// Whether this agreement had begun by `date`, and no other had taken its place.
spec fn is_latest(agreements: [Agreement], at: Int, date: Date) -> Bool {
  from = agreements[at].from
  from <= date and every i, other in agreements {
    other.from > date or other.from < from or (other.from == from and i <= at)
  }
}
