// The proofs say that days meet, and these say that they do so at midnight in Buenos Aires.
import ./helpers { date }

// Whether a day's first and last moments have its date, and those on either side don't.
fn has_own_minutes(day: ReportDate) -> Bool {
  (start, end) = (moment_of(start_of(day)), moment_of(end_of(day)))
  date_of(start - 1ms) < day
    and date_of(start) == day
    and date_of(end - 1ms) == day
    and date_of(end) > day
}

test "each day has just its own minutes, through every change of the clocks" {
  for day in date("1970-01-01").through(date("2040-12-31")) { expect has_own_minutes(day) }
}

test "so does a day in any later year" (day: ReportDate) { expect has_own_minutes(day) }

expect has_own_minutes(date("9998-12-31"))
expect moment_of(start_of(date("2027-01-01"))) == date("2027-01-01").start_of_day() + 3h

test "each time of day is read back as it's written" {
  for minutes in 0..=24 * 60 {
    expect ClockTime.read("{ClockTime { minutes }}") == ClockTime { minutes }
  }
}

test "a time of day is when the clocks first reach it, even if they skip it or show it twice" {
  day: ReportDate = date(each("1970-01-01", "2008-10-19", "2009-03-14", "2026-02-02", "9998-12-31"))
  var reached = start_of(day)
  for minutes in 0..=24 * 60 {
    clock = ClockTime { minutes }
    while reached < end_of(day) and local_text(moment_of(reached)) < "{day}T{clock}" {
      reached += 1
    }

    expect minute_at(day, clock) == reached
  }
}
