// How a member's time is credited in their timeline.
import server/scenarios
import ../main { with_server }
import ./common {
  agree, correct, local, log_in, new_cooperative, new_member, run_timer, start_timer, timeline_on,
}

test "a timeline untangles overlaps, and weighs each local date by its own agreement"
    with scenarios {
  with_server(() => {
    tere = log_in("tere")
    ana = new_member(tere, "ana")
    _ = agree(tere, "2027-01-01")
    _ = agree(tere, "2027-02-02", weights: `{"client":2,"internal":1,"on_call":0.5,"leave":1}`)
    _ = correct(ana, "pager", "on_call", local("2027-02-01T20:00"), local("2027-02-02T06:00"))
    _ = correct(ana, "outage", "client", local("2027-02-01T23:00"), local("2027-02-02T00:30"))
    _ = start_timer(ana, "forgotten", "internal", local("2027-02-01T10:00"))
    _ = correct(ana, "later", "client", local("2027-02-03T00:00"), local("2027-02-03T01:00"))

    shown = ana.get("/timeline?from=2027-02-01&to=2027-02-02")
    expect shown.json_at("total.minutes") == `{"client":90,"internal":0,"on_call":510,"leave":0}`
    expect shown.json_at("total.hours.on_call") == "8.50"
    expect shown.json_at("days.0.total.weighted_minutes") == "105.00"  // 180 * 0.25 + 60 * 1
    expect shown.json_at("days.1.total.weighted_minutes") == "225.00"  // 30 * 2 + 330 * 0.5
    expect shown.json_at("total.weighted_minutes") == "330.00"
    expect shown.json_at("days.0.credited.1")
      == `{"kind":"client","start":"2027-02-01T23:00:00-03:00","end":"2027-02-02T00:00:00-03:00"}`

    expect shown.int_at("timers.size") == 3
    expect shown.text_at("timers.0.id") == "forgotten"
      and shown.text_at("timers.0.status") == "held"
    expect tere.get("/timeline?from=2027-02-01&to=2027-02-02").int_at("timers.size") == 0
  })
}

test "seconds are dropped from a timer's start and end, so a short one may earn nothing"
    with scenarios {
  with_server(() => {
    (_, ana, _) = new_cooperative()
    run_timer(ana, "first", "client", "2026-05-04T09:00:10.5-03:00", "2026-05-04T09:00:50-03:00")
    run_timer(ana, "second", "client", "2026-05-04T10:00:50-03:00", "2026-05-04T10:01:10-03:00")

    shown = timeline_on(ana, "2026-05-04")
    expect shown.int_at("timers.size") == 2
    for at in 0..2 { expect shown.text_at("timers.{at}.status") == "counted" }
    expect shown.text_at("timers.0.start") == "2026-05-04T09:00:10-03:00"
    expect shown.json_at("days.0.credited")
      == `[{"kind":"client","start":"2026-05-04T10:00:00-03:00","end":"2026-05-04T10:01:00-03:00"}]`
  })
}

test "a timeline covers from one day to a leap year" with scenarios {
  with_server(() => {
    tere = log_in("tere")
    expect tere.get("/timeline?from=2024-01-01&to=2024-12-31").int_at("days.size") == 366
    expect tere.get("/timeline?from=1970-01-01&to=1970-01-01").int_at("days.size") == 1
    expect tere.get("/timeline?from=9998-12-31&to=9998-12-31").int_at("days.size") == 1
    expect tere.get("/timeline?from=2024-01-01&to=2025-01-01").text_at("error") == "bad_period"
    expect tere.get("/timeline?from=2024-01-02&to=2024-01-01").text_at("error") == "bad_period"
    expect tere.get("/timeline?from=9999-12-31&to=9999-12-31").status() == 400
  })
}
