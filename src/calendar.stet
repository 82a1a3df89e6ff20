// The cooperative's dates, which are those of Buenos Aires.
import time { Date }
import tzdata
import zone { Zone }

const home: Zone = tzdata.load("America/Argentina/Buenos_Aires") else panic("tzdata has this zone")

// A count of minutes since the start of 1970, in UTC. The range has room for every Moment.
pub type Minute = Int where -(1 << 34) <= it <= 1 << 34

// Seconds are dropped, so timers that meet end to end never share a minute or leave one out.
pub fn minute_of(moment: Moment) -> Minute { moment.seconds().floor_div(60) }

pub fn moment_of(minute: Minute) -> Moment { Moment.from_seconds(minute * 60) }

// The years that can be reported on. The last day of each has a day after it.
pub type Year = Int where 1970 <= it <= 9998
pub type ReportDate = Date where 1970 <= it.year <= 9998, "must be in 1970 to 9998"

pub fn first_and_last_of(year: Year) -> (Date, Date) {
  (Date { year, month: 1, day: 1 }, Date { year, month: 12, day: 31 })
}

pub fn start_of(date: Date) -> Minute { minute_of(home.start_of_day(date)) }

pub fn end_of(date: Date) -> Minute {
  start_of(date.plus_days(1) else panic("a report ends before the last possible date"))
}

pub fn date_of(moment: Moment) -> Date { home.to_local(moment).date }

// Returns RFC 3339 text, in local time.
pub fn local_text(moment: Moment) -> Text { home.format("%FT%T%:z", moment) }
