// Moving a timer's start. long_timers.tests has the moves that take one past its limit.
import time
import server/scenarios { TestClient, kill, start }
import ../main { with_server }
import ./common {
  client_minutes, conflict, correct, local, log_in, move_start, new_cooperative, new_member, press,
  run_timer, start_timer, timeline_on,
}

test "a running timer carries on from its moved start" with scenarios {
  with_server(() => {
    (ana, now) = (new_member(log_in("tere"), "ana"), Clock.now())
    _ = start_timer(ana, "t", "client", "{now - 30m}")
    moved = move_start(ana, "t", "{now - 60m}", at: "{now}")
    expect moved.status() == 200 and moved.text_at("status") == "running"
    expect time.parse(moved.text_at("start")) == (now - 60m).round_down(1s)
    expect moved.text_at("kind") == "client" and not moved.contains(`"end"`)

    expect press(ana, "t", "stop", "{now}").text_at("status") == "counted"
    expect client_minutes(ana) == 60
  })
}

// Returns Ana, whose laptop has sent what it queued on 2026-05-04.
fn after_an_offline_day() -> TestClient {
  ana = new_member(log_in("tere"), "ana")
  expect start_timer(ana, "t", "client", local("2026-05-04T09:30")).status() == 200
  moved = move_start(ana, "t", local("2026-05-04T09:00"), at: local("2026-05-04T10:00"))
  expect moved.status() == 200
  expect press(ana, "t", "stop", local("2026-05-04T17:00"), "laptop").status() == 200
  ana
}

test "a move shows in the timeline and the history, and outlasts repeats and a restart"
    with scenarios {
  with_server(() => {
    ana = after_an_offline_day()
    for _ in 0..2 {
      expect start_timer(ana, "t", "client", local("2026-05-04T09:30")).status() == 200
      moved_again = move_start(ana, "t", local("2026-05-04T09:00"), at: local("2026-05-04T10:00"))
      expect moved_again.status() == 200
      expect conflict(start_timer(ana, "t", "client", local("2026-05-04T09:00")))
        == "already_started"

      shown = timeline_on(ana, "2026-05-04")
      expect shown.int_at("total.minutes.client") == 480
      expect shown.json_at("days.0.credited")
        == `[{"kind":"client","start":"2026-05-04T09:00:00-03:00","end":"2026-05-04T17:00:00-03:00"}]`
      expect shown.text_at("timers.0.start") == local("2026-05-04T09:00")

      history = ana.get("/timers/t")
      expect history.int_at("events.size") == 3
        and history.text_at("events.0.at") == local("2026-05-04T09:30")
      expect history.json_at("events.1")
        == `{"event":"move","at":"2026-05-04T10:00:00-03:00","device":"laptop","start":"2026-05-04T09:00:00-03:00"}`

      kill()
      start([])
    }
  })
}

test "the move that was made last counts, and in a tie the one that arrived later" with scenarios {
  with_server(() => {
    ana = new_member(log_in("tere"), "ana")
    run_timer(ana, "t", "client", local("2026-05-05T09:30"), local("2026-05-05T12:00"))
    moves = [
      ("11:00", "09:45", 135),
      ("10:00", "09:00", 135),
      ("11:00", "09:15", 165),
      ("11:00", "09:45", 165),
    ]

    for (made, to, minutes) in moves {
      moved = move_start(ana, "t", local("2026-05-05T{to}"), at: local("2026-05-05T{made}"))
      expect moved.status() == 200
      expect timeline_on(ana, "2026-05-05").int_at("total.minutes.client") == minutes
    }
  })
}

test "a moved timer overlaps others by the priorities, and is held if it starts after its end"
    with scenarios {
  with_server(() => {
    ana = new_member(log_in("tere"), "ana")
    run_timer(ana, "books", "internal", local("2026-05-06T08:00"), local("2026-05-06T10:00"))
    run_timer(ana, "t", "client", local("2026-05-06T10:00"), local("2026-05-06T12:00"))
    _ = move_start(ana, "t", local("2026-05-06T09:00"), at: local("2026-05-06T13:00"))
    expect timeline_on(ana, "2026-05-06").json_at("total.minutes")
      == `{"client":180,"internal":60,"on_call":0,"leave":0}`

    held = move_start(ana, "t", local("2026-05-06T12:30"), at: local("2026-05-06T14:00"))
    expect held.text_at("status") == "held" and held.text_at("reason") == "stopped_before_start"
    expect held.text_at("start") == local("2026-05-06T12:30")
      and held.text_at("end") == local("2026-05-06T12:00")
    expect timeline_on(ana, "2026-05-06").json_at("total.minutes")
      == `{"client":0,"internal":120,"on_call":0,"leave":0}`
  })
}

test "a correction or a discard overrides even a later move" with scenarios {
  with_server(() => {
    ana = after_an_offline_day()
    _ = correct(
      ana,
      "t",
      "client",
      local("2026-05-04T10:00"),
      local("2026-05-04T16:00"),
      at: time.parse(local("2026-05-04T18:00")),
    )
    after_correction =
      move_start(ana, "t", local("2026-05-04T08:00"), at: local("2026-05-04T19:00"))
    expect after_correction.status() == 200
    expect timeline_on(ana, "2026-05-04").int_at("total.minutes.client") == 360

    _ = press(ana, "t", "discard", local("2026-05-04T20:00"))
    moved = move_start(ana, "t", local("2026-05-04T08:30"), at: local("2026-05-04T21:00"))
    expect moved.status() == 200 and moved.text_at("status") == "discarded"
  })
}

test "a discarded timer is listed from its moved start, and left out of the timeline"
    with scenarios {
  with_server(() => {
    ana = after_an_offline_day()
    _ = press(ana, "t", "discard", local("2026-05-04T18:00"))

    listed = ana.get("/timers?status=discarded")
    expect listed.int_at("timers.size") == 1
    expect listed.text_at("timers.0.start") == local("2026-05-04T09:00")
    expect listed.text_at("timers.0.end") == local("2026-05-04T17:00")
    expect ana.get("/timers?status=counted").int_at("timers.size") == 0
    expect timeline_on(ana, "2026-05-04").int_at("timers.size") == 0
  })
}

test "a move that's refused saves nothing" with scenarios {
  with_server(() => {
    (_, ana, beto) = new_cooperative()
    (nine, ten) = (local("2026-05-07T09:00"), local("2026-05-07T10:00"))
    _ = start_timer(ana, "t", "client", local("2026-05-07T09:30"))
    _ = press(ana, "stray", "stop", ten)
    _ = correct(ana, "by_hand", "client", nine, ten)
    paths = ["/timers", "/timers/t", "/timers/stray", "/timers/by_hand"]
    before = paths.map(path => ana.get(path).body)

    expect move_start(ana, "unknown", nine, at: ten).status() == 404
    expect move_start(beto, "t", nine, at: ten).status() == 404
    for id in ["stray", "by_hand"] {
      expect conflict(move_start(ana, id, nine, at: ten)) == "never_started"
    }

    bad = [
      press(ana, "t", "move", ten),
      move_start(ana, "t", "2026-05-07T10:00:01-03:00", at: ten),
      move_start(ana, "t", nine, at: "{Clock.now() + 6m}"),
      move_start(ana, "t", "1969-12-31T23:59:59Z", at: ten),
      move_start(ana, "t", nine, at: ten, device: ""),
    ]

    for reply in bad { expect reply.status() == 400 }
    expect bad[1].text_at("error") == "starts_after_move"
    expect paths.map(path => ana.get(path).body) == before
    expect beto.get("/timers").int_at("timers.size") == 0
    expect move_start(ana, "t", ten, at: ten).status() == 200
  })
}

test "a timer that's still running is listed on the days that it's moved to" with scenarios {
  with_server(() => {
    tere = log_in("tere")
    _ = start_timer(tere, "t", "client", local("2026-05-05T00:30"))
    expect timeline_on(tere, "2026-05-04").int_at("timers.size") == 0
    _ = move_start(tere, "t", local("2026-05-04T23:30"), at: local("2026-05-05T01:00"))
    expect timeline_on(tere, "2026-05-04").text_at("timers.0.start") == local("2026-05-04T23:30")
  })
}
