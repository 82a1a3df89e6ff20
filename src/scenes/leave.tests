// The hours in which leave counts.
import json
import server/scenarios { kill, start }
import ../main { with_server }
import ./common {
  agree, correct, enter_client_work, even_weights, hours_json, local, log_in, new_cooperative,
  office_hours, press, set_surplus, share_in_2026, start_timer, timeline_on, work_from_nine,
}

test "leave hours are checked, and then shown as they were given" with scenarios {
  with_server(() => {
    tere = log_in("tere")
    bad_days: List<List<Int>> = [[], [0], [8], [1, 1], [1, 2, 1]]
    bad_starts = ["17:00", "09:00", "24:00", "8:00", "08:00:00", "07:60", "+8:00", "08.00", ""]
    bad_shapes: List<Text> = ["null", "\{}", `{"days":[1],"from":"09:00"}`]
    refused = bad_days.map(days => hours_json(days, "09:00", "17:00"))
      + bad_starts.map(from => hours_json([1], from, "09:00"))
      + ["24:01", "25:00", "00:00", "24:00:00"].map(to => hours_json([1], "09:00", to))
      + bad_shapes
    for hours in refused {
      expect agree(tere, "2026-01-01", leave_hours: hours).status() == 400
    }

    given = hours_json([7, 1], "00:00", "24:00")
    expect agree(tere, "2026-01-01", leave_hours: given).status() == 201
    expect agree(tere, "2026-02-01").status() == 201

    kill()
    start([])
    listed = tere.get("/agreements")
    expect listed.json_at("agreements.0.terms.leave_hours") == given
    expect listed.int_at("agreements.size") == 2 and listed.body.count("leave_hours") == 1
  })
}

test "leave earns only in the hours agreed for each date, and displaces nothing outside them"
    with scenarios {
  with_server(() => {
    (tere, ana, beto) = new_cooperative()
    _ = agree(tere, "2026-01-01", even_weights, limit_minutes: 720, leave_hours: office_hours)
    _ = set_surplus(tere, 2026, "1000.00")
    (left, back) = (local("2026-01-30T17:00"), local("2026-02-09T09:00"))
    entered = correct(ana, "away", "leave", left, back, confirmed: true)
    expect entered.text_at("start") == left and entered.text_at("end") == back

    period = "/timeline?from=2026-01-30&to=2026-02-09"
    shown = ana.get(period)
    expect shown.int_at("total.minutes.leave") == 2_400
    for date in 2..=6 {
      (from, to) = (local("2026-02-0{date}T09:00"), local("2026-02-0{date}T17:00"))
      span = json.object().put("kind", "leave").put("start", from).put("end", to).finish()
      expect shown.json_at("days.{date + 1}.credited") == "[{span}]"
      _ = correct(beto, "t{date}", "client", from, to)
    }

    expect [ana, beto].map(share_in_2026) == ["500.00", "500.00"]

    _ = correct(ana, "tuesday", "client", local("2026-02-03T16:00"), local("2026-02-03T19:00"))
    _ = correct(ana, "saturday", "client", local("2026-02-07T10:00"), local("2026-02-07T11:00"))
    expect ana.get(period).json_at("total.minutes")
      == `{"client":180,"internal":0,"on_call":0,"leave":2400}`
    expect [ana, beto].map(share_in_2026) == ["518.07", "481.93"]

    // From Thursday on, leave counts around the clock.
    _ = agree(tere, "2026-02-05", even_weights, limit_minutes: 720)
    minutes = `{"client":120,"internal":0,"on_call":0,"leave":7740}`
    expect ana.get(period).json_at("total.minutes") == minutes
    kill()
    start([])
    expect ana.get(period).json_at("total.minutes") == minutes
  })
}

test "chores that are done during leave count outside its hours" with scenarios {
  with_server(() => {
    tere = log_in("tere")
    _ = agree(tere, "2027-01-01")
    _ = correct(tere, "away", "leave", local("2027-02-01T10:00"), local("2027-02-01T20:00"))
    _ = correct(tere, "books", "internal", local("2027-02-01T16:00"), local("2027-02-01T19:00"))
    expect tere.get("/years/2027/chores").int_at("chore_minutes") == 0
    _ = agree(tere, "2027-01-01", leave_hours: office_hours)
    expect tere.get("/years/2027/chores").int_at("chore_minutes") == 120
  })
}

test "all of a leave timer counts toward its limit, even outside the hours for leave"
    with scenarios {
  with_server(() => {
    (tere, friday, monday) = (log_in("tere"), local("2027-02-05T16:00"), local("2027-02-08T10:00"))
    _ = agree(tere, "2027-01-01", leave_hours: office_hours)
    expect correct(tere, "t", "leave", friday, monday).text_at("error") == "past_limit"
    _ = start_timer(tere, "t", "leave", friday)
    expect press(tere, "t", "stop", monday).text_at("reason") == "past_limit"
  })
}

test "leave that weighs 0 still takes the minutes of the work that it comes before" with scenarios {
  with_server(() => {
    (tere, ana, beto) = new_cooperative()
    weights = `{"client":1,"internal":1,"on_call":1,"leave":0}`
    _ = agree(tere, "2026-01-01", weights, `["leave","client","internal","on_call"]`)
    _ = correct(ana, "away", "leave", local("2026-05-04T09:00"), local("2026-05-04T17:00"))
    work_from_nine(ana, "t", "2026-05-04", hours: 2)

    shown = timeline_on(ana, "2026-05-04")
    expect shown.json_at("total.minutes") == `{"client":0,"internal":0,"on_call":0,"leave":480}`
    expect shown.json_at("total.weighted_minutes") == "0.00"
    before = tere.get("/years/2026/shares?surplus=1000")
    for at in 0..3 { expect before.json_at("members.{at}.share") == "null" }

    enter_client_work(beto, "t", "2026-05-04T09:00", "2026-05-04T09:01")
    after = tere.get("/years/2026/shares?surplus=1000")
    for at, share in ["0.00", "0.00", "1000.00"] {
      expect after.json_at("members.{at}.share") == share
    }
  })
}
