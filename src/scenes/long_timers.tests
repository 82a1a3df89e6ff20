// Timers that pass their limit, and how their owners vouch for them.
import server/scenarios { day, wait }
import ../main { with_server }
import ./common {
  agree, client_minutes, correct, local, log_in, move_start, new_member, press, run_timer,
  start_timer,
}

// ## The limit

test "a timer that's left running is held until its owner confirms it" with scenarios {
  with_server(() => {
    tere = log_in("tere")
    ana = new_member(tere, "ana")
    _ = agree(tere, "2027-03-01", limit_minutes: 600)
    expect start_timer(ana, "t", "client", "{Clock.now()}").text_at("status") == "running"
    wait(599m)
    expect ana.get("/timers?status=held").int_at("timers.size") == 0
    wait(2m)
    expect ana.get("/timers?status=held").text_at("timers.0.reason") == "past_limit"
    expect press(ana, "t", "stop", "{Clock.now()}").text_at("status") == "held"

    // The treasurer can't release it, either directly or by raising the limit.
    expect press(tere, "t", "confirm", "{Clock.now()}").status() == 404
    _ = agree(tere, "2027-03-01", limit_minutes: 6_000)
    expect press(ana, "t", "stop", "{Clock.now()}", "tablet").text_at("status") == "held"

    expect press(ana, "t", "confirm", "{Clock.now()}").text_at("status") == "counted"
  })
}

test "a timer's limit is the one in force on the local date that it started" with scenarios {
  with_server(() => {
    tere = log_in("tere")
    _ = agree(tere, "2027-02-02", limit_minutes: 60)
    _ = start_timer(tere, "before", "client", local("2027-02-01T23:59"))
    _ = start_timer(tere, "after", "client", local("2027-02-02T00:00"))
    expect press(tere, "before", "stop", local("2027-02-02T03:00")).text_at("status") == "counted"
    expect press(tere, "after", "stop", local("2027-02-02T03:00")).text_at("status") == "held"
  })
}

test "around midnight, a timer is held just if it passes the limit that's on record for its date"
    with scenarios {
  set_time_limit(120s)
  (before_midnight, clock_ahead, until_withdrawal) = (each(0..=6), each(0..=6), each(0, 1, 6))
  with_server(() => {
    tere = log_in("tere")
    id = agree(tere, "2027-03-02", limit_minutes: 13 * 60).text_at("id")
    wait(18h - 1m * before_midnight, jumps: 1)

    began = Clock.now().round_down(1ms) + 1m * clock_ahead  // The store's clock has whole ms.
    started = start_timer(tere, "t", "client", "{began}")
    expect started.status() == if clock_ahead <= 5 { 200 } else { 400 }
    if clock_ahead > 5 { return }

    wait(1m * until_withdrawal)
    _ = tere.delete("/agreements/{id}")
    is_in_force = tere.get("/agreements").contains(id) and clock_ahead >= before_midnight
    limit = if is_in_force { 13h } else { 12h }

    wait(day, jumps: 1)
    expect press(tere, "t", "stop", "{began + limit + 1s}").text_at("status") == "held"
    expect press(tere, "t", "stop", "{began + limit}").text_at("status") == "counted"
  })
}

test "a timer that's moved to another date keeps its limit" with scenarios {
  with_server(() => {
    tere = log_in("tere")
    _ = agree(tere, "2026-05-04", limit_minutes: 6_000)
    _ = agree(tere, "2026-05-05", limit_minutes: 120)
    run_timer(tere, "short", "client", local("2026-05-05T00:30"), local("2026-05-05T02:00"))
    short = move_start(tere, "short", local("2026-05-04T23:00"), at: local("2026-05-05T09:00"))
    expect short.text_at("reason") == "past_limit"
    expect press(tere, "short", "confirm", local("2026-05-05T09:01")).text_at("status") == "counted"

    run_timer(tere, "long", "client", local("2026-05-04T23:00"), local("2026-05-05T08:00"))
    long = move_start(tere, "long", local("2026-05-05T01:00"), at: local("2026-05-05T09:00"))
    expect long.text_at("status") == "counted"
  })
}

// ## Corrections

test "a correction with a mistyped year is questioned, and saves nothing" with scenarios {
  with_server(() => {
    tere = log_in("tere")
    refused = correct(tere, "t", "client", "2025-03-02T09:00:00-03:00", local("2026-03-02T17:00"))
    expect client_minutes(tere, 2025) == 0 and client_minutes(tere, 2026) == 0
    expect refused.status() == 409 and refused.text_at("error") == "past_limit"
    expect refused.text_at("message")
      == "that correction lasts 526080 minutes, and the limit is 720 minutes. "
        + `If that's right, send it again with "confirmed": true`
    expect tere.get("/timers/t").status() == 404
  })
}

test "a correction that's past the limit counts only if it's confirmed" with scenarios {
  with_server(() => {
    (tere, nine, late) = (log_in("tere"), local("2026-03-02T09:00"), local("2026-03-02T23:00"))
    expect correct(tere, "t", "client", nine, local("2026-03-02T21:00")).status() == 200
    refused = correct(tere, "t", "client", nine, "2026-03-02T21:00:01-03:00")
    expect refused.status() == 409 and refused.text_at("error") == "past_limit"
    expect refused.contains("lasts 720 minutes and 1s, and the limit is 720 minutes")
    expect correct(tere, "t", "client", nine, late, confirmed: false).status() == 409
    expect client_minutes(tere, 2026) == 720

    at = Clock.now()
    expect correct(tere, "t", "client", nine, late, confirmed: true, at: at).status() == 200
    expect client_minutes(tere, 2026) == 840
    expect correct(tere, "t", "client", nine, late, at: at).status() == 200
    expect tere.get("/timers/t").int_at("events.size") == 2 and client_minutes(tere, 2026) == 840
  })
}

test "a correction goes by its timer's limit, or with no start by that of the date it begins"
    with scenarios {
  with_server(() => {
    (tere, eight, six) = (log_in("tere"), local("2026-04-01T08:00"), local("2026-04-01T18:00"))
    _ = start_timer(tere, "t", "client", eight)
    _ = agree(tere, "2026-01-01", limit_minutes: 480)
    expect correct(tere, "t", "client", eight, six).status() == 200
    expect client_minutes(tere, 2026) == 600
    expect correct(tere, "new", "client", eight, six).text_at("error") == "past_limit"

    // Neither the date of its end nor the date that it's made matters.
    _ = agree(tere, "2026-04-02", limit_minutes: 6_000)
    _ = press(tere, "stray", "stop", six)
    end = local("2026-04-02T20:00")
    expect correct(tere, "stray", "client", local("2026-04-01T23:59"), end).contains("limit is 480")
    expect correct(tere, "stray", "client", local("2026-04-02T00:00"), end).status() == 200
  })
}

test "a correction that was within the limit stays counted when a lower one arrives"
    with scenarios {
  with_server(() => {
    (tere, eight, six) = (log_in("tere"), local("2026-04-01T08:00"), local("2026-04-01T18:00"))
    at = Clock.now()
    _ = correct(tere, "t", "client", eight, six, at: at)
    _ = agree(tere, "2026-01-01", limit_minutes: 480)
    expect correct(tere, "t", "client", eight, six, at: at).status() == 200
    expect start_timer(tere, "t", "client", eight).text_at("status") == "counted"
    expect client_minutes(tere, 2026) == 600
  })
}

// ## Confirmations

test "a confirmation doesn't vouch for a start that arrives after it" with scenarios {
  with_server(() => {
    tere = log_in("tere")
    _ = press(tere, "t", "stop", local("2026-04-20T17:00"))
    refused = press(tere, "t", "confirm", local("2026-04-20T17:01"))
    started = start_timer(tere, "t", "client", local("2026-03-17T09:00"))
    expect client_minutes(tere, 2026) == 0
    expect refused.status() == 409 and refused.text_at("error") == "never_started"
    expect started.text_at("status") == "held" and started.text_at("reason") == "past_limit"
    expect tere.get("/timers/t").int_at("events.size") == 2

    expect press(tere, "t", "confirm", local("2026-04-21T09:00")).status() == 200
    expect client_minutes(tere, 2026) == 49_440
  })
}

test "a move with a mistyped year holds a timer, even one that was confirmed" with scenarios {
  ending = each("stop", "confirm")
  with_server(() => {
    tere = log_in("tere")
    _ = start_timer(tere, "t", "client", local("2026-05-04T09:30"))
    _ = press(tere, "t", ending, local("2026-05-04T17:00"))
    mistyped = move_start(tere, "t", local("2025-05-04T09:00"), at: local("2026-05-04T18:00"))
    expect mistyped.status() == 200 and mistyped.text_at("reason") == "past_limit"
    expect client_minutes(tere, 2025) == 0 and client_minutes(tere, 2026) == 0

    _ = move_start(tere, "t", local("2026-05-04T09:00"), at: local("2026-05-04T18:01"))
    expect client_minutes(tere, 2026) == 480
  })
}

test "a confirmation covers only what its reply showed, though another device's clock is ahead"
    with scenarios {
  with_server(() => {
    ana = new_member(log_in("tere"), "ana")
    (pressed, confirmed) = (local("2026-06-08T09:00"), local("2026-06-11T10:01"))
    run_timer(ana, "t", "client", pressed, local("2026-06-11T09:00"))
    ahead = move_start(ana, "t", local("2026-06-10T20:00"), at: local("2026-06-11T10:04"))
    expect ahead.text_at("status") == "held"
    expect press(ana, "t", "confirm", confirmed).text_at("start") == local("2026-06-10T20:00")
    expect client_minutes(ana, 2026) == 780

    expect move_start(ana, "t", pressed, at: local("2026-06-11T11:00")).text_at("status") == "held"
    expect ana.get("/timers/t").text_at("timer.reason") == "past_limit"
    expect press(ana, "t", "confirm", confirmed).text_at("reason") == "past_limit"
    expect client_minutes(ana, 2026) == 0

    within = move_start(ana, "t", local("2026-06-10T20:30"), at: local("2026-06-11T11:30"))
    expect within.status() == 200
    expect client_minutes(ana, 2026) == 750
    expect move_start(ana, "t", pressed, at: local("2026-06-11T12:00")).text_at("status") == "held"
    expect press(ana, "t", "confirm", local("2026-06-11T12:05")).status() == 200
    expect client_minutes(ana, 2026) == 4_320
  })
}
