import ./helpers { date }
import ./timer { Event, Timer }

fn moment(text: Str) -> Moment { time.parse(text) else panic("that isn't a time") }

fn measured(kind: Kind, start: Str, end: Str) -> Timer {
  var made = Timer()
  made.record(Event { action: :start(kind), at: moment(start), device: "phone" }, 6_000)
  made.record(Event { action: :stop, at: moment(end), device: "phone" }, 6_000)
  made
}

fn minutes_in(timers: [Timer], first: Str, last: Str) -> PerKind<Int> {
  days = days_of([], date(first), date(last))
  earned(timers.map(it => it.status(Clock.now())), days).minutes
}

test "timers that meet partway through a minute don't both get it" {
  timers = [
    measured(:internal, "2026-05-04T12:10:30Z", "2026-05-04T12:20:59Z"),
    measured(:client, "2026-05-04T12:00:59Z", "2026-05-04T12:10:30Z"),
  ]

  expect minutes_in(timers, "2026-05-04", "2026-05-04")
    == PerKind { client: 10, internal: 10, on_call: 0, leave: 0 }
}

test "New Year's Eve is split at midnight in Buenos Aires" {
  timers = [measured(:on_call, "2026-01-01T02:00:00Z", "2026-01-01T05:00:00Z")]
  expect minutes_in(timers, "2025-01-01", "2025-12-31").on_call == 60
  expect minutes_in(timers, "2026-01-01", "2026-12-31").on_call == 120
}

test "no minute is lost or repeated when the clocks change" {
  timers = [
    measured(:client, "2008-10-18T12:00:00Z", "2008-10-20T12:00:00Z"),
    measured(:leave, "2009-03-13T12:00:00Z", "2009-03-16T12:00:00Z"),
  ]

  expect minutes_in(timers, "2008-10-19", "2008-10-19").client == 23 * 60
  expect minutes_in(timers, "2009-03-14", "2009-03-14").leave == 25 * 60
  expect minutes_in(timers, "2008-10-01", "2009-03-31")
    == PerKind { client: 48 * 60, internal: 0, on_call: 0, leave: 72 * 60 }
}
