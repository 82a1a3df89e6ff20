// Posting a timer's events, and listing timers.
import server/scenarios
import ../main { with_server }
import ./common { client_minutes, correct, local, log_in, new_member, press, start_timer }

test "a stop from one device may arrive before the start from another" with scenarios {
  with_server(() => {
    ana = new_member(log_in("tere"), "ana")
    expect press(ana, "t", "stop", "2027-02-01T15:00:00Z").text_at("reason") == "never_started"

    for _ in 0..2 {
      reply = start_timer(ana, "t", "client", local("2027-02-01T09:00"))
      expect reply.text_at("status") == "counted"
        and reply.text_at("end") == local("2027-02-01T12:00")
    }

    expect start_timer(ana, "t", "leave", local("2027-02-01T09:00")).text_at("error")
      == "already_started"
    history = ana.get("/timers/t")
    expect history.int_at("events.size") == 2 and history.text_at("events.1.event") == "start"
  })
}

test "a correction enters time by hand, and a discard takes it back" with scenarios {
  with_server(() => {
    tere = log_in("tere")
    (from, to) = (local("2027-02-06T00:00"), local("2027-02-08T00:00"))
    entered = correct(tere, "t", "on_call", from, to, confirmed: true)
    expect entered.text_at("status") == "counted" and entered.text_at("kind") == "on_call"
    expect press(tere, "t", "discard", "{Clock.now()}").text_at("status") == "discarded"
    expect press(tere, "other", "discard", "{Clock.now()}").status() == 404
  })
}

test "a time that can't be right is refused" with scenarios {
  with_server(() => {
    tere = log_in("tere")
    (soon, later, past) = ("{Clock.now() + 4m}", "{Clock.now() + 6m}", local("2027-02-01T09:00"))
    expect start_timer(tere, "t", "client", later).text_at("error") == "in_the_future"
    expect correct(tere, "t", "leave", past, later).text_at("error") == "in_the_future"
    expect correct(tere, "t", "leave", past, past).text_at("error") == "ends_before_start"
    expect press(tere, "t", "stop", "9999-12-31T23:59:59-12:00").status() == 400
    expect press(tere, "t", "stop", "0000-01-01T00:00:00Z").status() == 400
    expect tere.get("/timers").int_at("timers.size") == 0
    expect start_timer(tere, "t", "client", soon).status() == 200
  })
}

test "a bad time or an unknown timer is reported before past_limit or never_started"
    with scenarios {
  with_server(() => {
    (tere, past, later) = (log_in("tere"), local("2026-04-20T17:00"), "{Clock.now() + 6m}")
    expect correct(tere, "t", "client", past, later).text_at("error") == "in_the_future"
    expect press(tere, "t", "confirm", past).status() == 404
    _ = press(tere, "t", "stop", past)
    expect press(tere, "t", "confirm", later).text_at("error") == "in_the_future"
  })
}

test "a timer's id and a device's name have at most 64 bytes" with scenarios {
  with_server(() => {
    (ana, nine) = (new_member(log_in("tere"), "ana"), local("2026-05-04T09:00"))
    longest_id = "x".repeat(64)
    expect start_timer(ana, longest_id, "client", nine).status() == 200
    expect start_timer(ana, "x".repeat(65), "client", nine).status() == 404
    expect start_timer(ana, "fits", "client", nine, device: "ñ".repeat(32)).status() == 200
    expect start_timer(ana, "too_long", "client", nine, device: "ñ".repeat(33)).status() == 400

    listed = ana.get("/timers")
    expect listed.int_at("timers.size") == 2
    expect listed.text_at("timers.0.id") == "fits" and listed.text_at("timers.1.id") == longest_id
  })
}

test "a timer's id never reaches another member's timer, even for the treasurer" with scenarios {
  with_server(() => {
    tere = log_in("tere")
    ana = new_member(tere, "ana")
    _ = start_timer(ana, "t", "client", local("2027-02-01T09:00"))
    before = ana.get("/timers/t").body

    expect tere.get("/timers/t").status() == 404
    for event in ["confirm", "discard"] {
      expect press(tere, "t", event, local("2027-02-01T10:00")).status() == 404
    }

    expect press(tere, "t", "stop", local("2027-02-01T10:00")).text_at("reason") == "never_started"
    expect start_timer(tere, "t", "leave", local("2027-02-01T08:00")).text_at("kind") == "leave"
    corrected = correct(tere, "t", "leave", local("2027-02-01T07:00"), local("2027-02-01T08:00"))
    expect corrected.status() == 200
    expect press(tere, "t", "discard", "{Clock.now()}").status() == 200
    expect ana.get("/timers/t").body == before
  })
}

test "a counted timer that has 50 events takes a stop only if it's a repeat" with scenarios {
  with_server(() => {
    (tere, noon) = (log_in("tere"), local("2027-02-01T12:00"))
    _ = start_timer(tere, "t", "client", local("2027-02-01T09:00"))
    for n in 1..50 {
      expect press(tere, "t", "stop", noon, "phone {n}").status() == 200
    }

    refused = press(tere, "t", "stop", local("2027-02-01T10:00"))
    expect refused.status() == 409 and refused.text_at("error") == "too_many_events"
    expect press(tere, "t", "stop", noon, "phone 49").text_at("end") == noon
    expect tere.get("/timers/t").int_at("events.size") == 50
  })
}

test "a forgotten timer that has 50 events can still be confirmed, corrected and discarded"
    with scenarios {
  with_server(() => {
    tere = log_in("tere")
    _ = start_timer(tere, "t", "client", local("2027-02-01T09:00"))

    // The phone puts a new time on each retry.
    for n in 0..49 {
      _ = press(tere, "t", "stop", local("2027-02-02T09:{n.zero_pad(2)}"))
    }

    expect client_minutes(tere) == 0

    expect press(tere, "t", "confirm", local("2027-02-02T10:00")).status() == 200
    expect client_minutes(tere) == 24 * 60
    corrected = correct(tere, "t", "client", local("2027-02-01T09:00"), local("2027-02-01T17:00"))
    expect corrected.status() == 200
    expect client_minutes(tere) == 8 * 60
    expect press(tere, "t", "discard", "{Clock.now()}").status() == 200
    expect client_minutes(tere) == 0
  })
}

test "timers are listed a page at a time" with scenarios {
  with_server(() => {
    tere = log_in("tere")
    for id in ["a", "b", "c"] { _ = press(tere, id, "stop", local("2027-02-01T09:00")) }
    cursor = tere.get("/timers?limit=2").text_at("next")
    expect tere.get("/timers?limit=2&cursor={cursor}").text_at("timers.0.id") == "c"
  })
}
