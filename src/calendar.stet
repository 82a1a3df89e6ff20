// The cooperative's dates, which are those of Buenos Aires.
import time { Date, TimeOfDay }
import tzdata
import zone { LocalTime, Zone }

const home: Zone = tzdata.load("America/Argentina/Buenos_Aires") else panic("tzdata has this zone")

// A count of minutes since the start of 1970, in UTC. The range has room for every Moment.
pub type Minute = Int where -(1 << 34) <= it <= 1 << 34

// Seconds are dropped, so timers that meet end to end never share a minute or leave one out.
pub fn minute_of(moment: Moment) -> Minute { moment.seconds().floor_div(60) }

pub fn moment_of(minute: Minute) -> Moment { Moment.from_seconds(minute * 60) }

// The minutes from `start` up to, but not including, `end`. There are none unless `end` is later.
pub data Window { start: Minute, end: Minute }

pub spec fn Window.covers(self, minute: Int) -> Bool { @start <= minute < @end }

// The years that can be reported on. The last day of each has a day after it.
pub type Year = Int where 1970 <= it <= 9998
pub type ReportDate = Date where 1970 <= it.year <= 9998, "must be in 1970 to 9998"

pub fn first_and_last_of(year: Year) -> (ReportDate, ReportDate) {
  claim every date: Date {
    (result.0.day_number() <= date.day_number() <= result.1.day_number()) == (date.year == year)
  }

  (Date { year, month: 1, day: 1 }, Date { year, month: 12, day: 31 })
}

pub fn start_of(date: Date) -> Minute { minute_of(home.start_of_day(date)) }

pub fn end_of(date: ReportDate) -> Minute {
  start_of(date.plus_days(1) else panic("a report ends before the last possible date"))
}

// A time of day, written HH:MM. Unlike a TimeOfDay, it can be 24:00, the end of the day.
pub data ClockTime { minutes: Int } where 0 <= minutes <= 24 * 60

pub ClockTime is Shown {
  fn text(self) -> Text {
    "{(@minutes / 60).zero_pad(2)}:{(@minutes % 60).zero_pad(2)}"
  }
}

pub ClockTime is FromText {
  misfit = "must be HH:MM, from 00:00 to 24:00"

  fn read(text: Str) -> ClockTime? {
    if text == "24:00" { return ClockTime { minutes: 24 * 60 } }
    if text.size != "HH:MM".size { return none }

    parsed = try TimeOfDay.parse(text)
    ClockTime { minutes: parsed.hour * 60 + parsed.minute }
  }
}

// Returns the minute in which the clocks first reach this time on this date.
pub fn minute_at(date: ReportDate, clock: ClockTime) -> Minute {
  if clock.minutes == 24 * 60 { return end_of(date) }

  wall = LocalTime { date, time: TimeOfDay.from_ms_since_midnight(clock.minutes * 60_000) }
  minute_of(match home.to_moment(wall) {
    :unique(moment) | :ambiguous(moment, _) => moment
    :skipped(before, _) => home.next_change(before) else panic("the clocks jumped over that time")
  })
}

pub fn date_of(moment: Moment) -> Date { home.to_local(moment).date }

pub fn is_over(year: Year, now: Moment) -> Bool { date_of(now).year > year }

// A device's clock may be up to five minutes ahead of the server's.
pub fn latest_device_time(now: Moment) -> Moment { now + 5m }

// A day ends just where the next one starts, and so does a year.
pub proof fn days_meet(date: ReportDate, next: Date) {
  require next.day_number() == date.day_number() + 1

  claim end_of(date) == start_of(next)
}

pub proof fn years_meet(year: Year, next: Year) {
  require next == year + 1

  claim end_of(first_and_last_of(year).1) == start_of(first_and_last_of(next).0)
}

// No minute is in two days, however the clocks have changed, and so none is in two years.
pub proof fn days_never_overlap(earlier: ReportDate, later: ReportDate) {
  require earlier.day_number() < later.day_number()

  claim end_of(earlier) <= start_of(later)
}

// Returns RFC 3339 text, in local time.
pub fn local_text(moment: Moment) -> Text { home.format("%FT%T%:z", moment) }
