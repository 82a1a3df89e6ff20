// These tests run the real server on a simulated network, disk and clock. Each begins on Monday
// 2027-03-01, just after 06:00 in Buenos Aires.
import json
import tasks
import time
import server/access_test { Customer }
import server/request_search
import server/scenarios { Reply, TestClient, anonymous, as_user, day, kill, start, wait }
import server/two_worlds
import ./scenes/common {
  agree, agree_weights, approval, approved_for_2024, client_minutes, close, close_with_surplus,
  column, conflict, correct, enter_client_work, even_weights, hand_over, hours_json, invite,
  is_bad_code, join, kind_names, line_of, local, log_in, member_id, move_start, new_cooperative,
  new_member, office_hours, press, priorities_from, reports_of, run_timer, set_access, set_surplus,
  share_in_2026, start_timer, start_with_treasurer, three_years_of_work, timeline_on,
  work_from_nine,
}

// Tere is the treasurer.
pub fn with_server(scene: fn()) {
  settings = ["TREASURER_NAME=tere", "TREASURER_PASSWORD=tere password"]
  scenarios.run(main, settings: settings, scene)
}

// ## Members

test "only the treasurer invites, and a code works once" with scenarios {
  with_server(() => {
    tere = log_in("tere")
    code = invite(tere, "ana").text_at("code")
    expect tere.get("/members").text_at("members.1.standing") == "invited"
    expect join("a guess", "ana password").status() == 403
    expect join(code, "ana password").status() == 204
    expect join(code, "another password").status() == 403

    // The treasurer can't get into Ana's account by inviting her again.
    expect invite(tere, "ana").status() == 409
    expect invite(log_in("ana"), "beto").status() == 403
  })
}

test "someone whose code has expired can be invited again" with scenarios {
  with_server(() => {
    tere = log_in("tere")
    code = invite(tere, "ana").text_at("code")
    wait(8 * day)
    expect join(code, "ana password").status() == 403
    expect new_member(tere, "ana").get("/members").int_at("members.size") == 2
  })
}

test "taking away an invitee's access withdraws their invitation" with scenarios {
  with_server(() => {
    tere = log_in("tere")
    invited = invite(tere, "ana")
    expect set_access(tere, invited.text_at("id"), false).status() == 204
    expect join(invited.text_at("code"), "ana password").status() == 403
  })
}

test "a member who has left is shut out until they're let back in" with scenarios {
  with_server(() => {
    tere = log_in("tere")
    ana = new_member(tere, "ana")
    expect set_access(tere, member_id(tere, 1), false).status() == 204
    expect ana.get("/members").status() == 401
    expect tere.get("/members").text_at("members.1.standing") == "left"
    expect set_access(tere, member_id(tere, 1), true).status() == 204
    expect log_in("ana").get("/members").status() == 200
    expect set_access(tere, member_id(tere, 0), false).status() == 403
  })
}

test "the treasurer hands the office over, but only to another active member" with scenarios {
  with_server(() => {
    tere = log_in("tere")
    ana = new_member(tere, "ana")
    expect hand_over(tere, invite(tere, "beto").text_at("id")).status() == 409
    expect hand_over(tere, member_id(tere, 0)).status() == 403
    expect hand_over(ana, member_id(tere, 1)).status() == 403
    expect hand_over(anonymous(), member_id(tere, 1)).status() == 401
    expect hand_over(tere, "nobody").status() == 404
    _ = set_access(tere, member_id(tere, 1), false)
    expect hand_over(tere, member_id(tere, 1)).status() == 409
    _ = set_access(tere, member_id(tere, 1), true)
    expect hand_over(tere, member_id(tere, 1)).status() == 204

    // A restart doesn't give the office back to the treasurer in the settings.
    kill()
    start([])
    expect invite(tere, "caro").status() == 403
    expect invite(log_in("ana"), "caro").status() == 201
  })
}

test "a new treasurer in the settings takes the office from the old one" with scenarios {
  with_server(() => {
    tere = log_in("tere")
    start_with_treasurer("nora")
    expect invite(tere, "ana").status() == 403

    nora = log_in("nora")
    expect set_access(nora, member_id(nora, 0), false).status() == 204
  })
}

test "a handover ends unused codes for good, and changes nothing else about the members"
    with scenarios {
  with_server(() => {
    (tere, ana, beto) = new_cooperative()
    (caro, dani) = (invite(tere, "caro"), invite(tere, "dani"))
    _ = set_access(tere, dani.text_at("id"), false)
    before = tere.get("/members").body

    expect hand_over(tere, member_id(tere, 1)).status() == 204
    expect is_bad_code(caro.text_at("code"))
    listed = beto.get("/members")
    expect listed.text_at("members.3.standing") == "invited"
    expect listed.text_at("members.4.standing") == "left"

    expect hand_over(ana, member_id(tere, 0)).status() == 204
    expect is_bad_code(caro.text_at("code"))
    again = invite(tere, "caro")
    expect again.text_at("id") == caro.text_at("id") and tere.get("/members").body == before

    _ = set_access(tere, dani.text_at("id"), true)
    expect is_bad_code(caro.text_at("code")) and is_bad_code(dani.text_at("code"))
    expect join(again.text_at("code"), "caro password").status() == 204
  })
}

test "a restart ends unused codes only with a new treasurer, and a refused handover ends none"
    with scenarios {
  with_server(() => {
    (tere, _, _) = new_cooperative()
    (caro, dani) = (invite(tere, "caro"), invite(tere, "dani"))
    expect conflict(hand_over(tere, caro.text_at("id"))) == "not_active"
    start_with_treasurer("tere")
    expect join(caro.text_at("code"), "caro password").status() == 204

    start_with_treasurer("nora")
    expect is_bad_code(dani.text_at("code"))
    expect log_in("caro").get("/members").status() == 200
    expect join(invite(log_in("nora"), "dani").text_at("code"), "dani password").status() == 204
  })
}

test "changing a password ends the member's other sessions" with scenarios {
  with_server(() => {
    (phone, laptop) = (new_member(log_in("tere"), "ana"), log_in("ana"))
    changed =
      laptop.put("/password", `{"old_password":"ana password","new_password":"a newer one"}`)
    expect phone.get("/members").status() == 401
    expect as_user("ana").with_login(changed).get("/members").status() == 200
  })
}

// ## Agreements

test "the treasurer records an agreement, which every member sees after a crash" with scenarios {
  with_server(() => {
    tere = log_in("tere")
    ana = new_member(tere, "ana")
    expect agree(ana, "2027-01-01").status() == 403
    expect agree(tere, "2027-01-01").status() == 201

    kill()
    start([])
    listed = ana.get("/agreements")
    expect listed.int_at("agreements.size") == 1
    expect listed.text_at("agreements.0.from") == "2027-01-01"
    expect listed.json_at("agreements.0.terms.weights.on_call") == "0.25"
    expect anonymous().get("/agreements").status() == 401
  })
}

test "an agreement needs a weight and a priority for each kind of time, and a limit"
    with scenarios {
  with_server(() => {
    tere = log_in("tere")
    refused = [
      agree(tere, "2027-02-30"),
      agree(tere, "2027-01-01", weights: `{"client":1,"internal":1,"on_call":1}`),
      agree(tere, "2027-01-01", weights: `{"client":1,"internal":1,"on_call":1,"leave":-1}`),
      agree(tere, "2027-01-01", weights: `{"client":1,"internal":1,"on_call":1,"leave":0.333}`),
      agree(tere, "2027-01-01", priorities: `["client","internal","leave"]`),
      agree(tere, "2027-01-01", priorities: `["client","internal","leave","leave"]`),
      agree(tere, "2027-01-01", limit_minutes: 0),
    ]

    for reply in refused { expect reply.status() == 400 }
  })
}

test "leave hours are checked, and then shown as they were given" with scenarios {
  with_server(() => {
    tere = log_in("tere")
    bad_days: List<List<Int>> = [[], [0], [8], [1, 1], [1, 2, 1]]
    bad_starts = ["17:00", "09:00", "24:00", "8:00", "08:00:00", "07:60", "+8:00", "08.00", ""]
    bad_shapes: List<Text> = ["null", "\{}", `{"days":[1],"from":"09:00"}`]
    refused = bad_days.map(days => hours_json(days, "09:00", "17:00"))
      + bad_starts.map(from => hours_json([1], from, "09:00"))
      + ["24:01", "25:00", "00:00", "24:00:00"].map(to => hours_json([1], "09:00", to))
      + bad_shapes
    for hours in refused {
      expect agree(tere, "2026-01-01", leave_hours: hours).status() == 400
    }

    given = hours_json([7, 1], "00:00", "24:00")
    expect agree(tere, "2026-01-01", leave_hours: given).status() == 201
    expect agree(tere, "2026-02-01").status() == 201

    kill()
    start([])
    listed = tere.get("/agreements")
    expect listed.json_at("agreements.0.terms.leave_hours") == given
    expect listed.int_at("agreements.size") == 2 and listed.body.count("leave_hours") == 1
  })
}

test "an agreement can be withdrawn until 23:55 on its eve in Buenos Aires" with scenarios {
  with_server(() => {
    tere = log_in("tere")
    ids = [agree(tere, "2027-03-02").text_at("id"), agree(tere, "2027-03-02").text_at("id")]
    wait(17h + 54m)
    expect tere.delete("/agreements/{ids[0]}").status() == 204
    expect tere.delete("/agreements/{ids[0]}").status() == 404
    for pause in [1m, 5m] {
      wait(pause)
      expect tere.delete("/agreements/{ids[1]}").text_at("error") == "has_begun"
    }

    expect tere.get("/agreements").int_at("agreements.size") == 1
  })
}

// ## Timers

test "a stop from one device may arrive before the start from another" with scenarios {
  with_server(() => {
    ana = new_member(log_in("tere"), "ana")
    expect press(ana, "t", "stop", "2027-02-01T15:00:00Z").text_at("reason") == "never_started"

    for _ in 0..2 {
      reply = start_timer(ana, "t", "client", local("2027-02-01T09:00"))
      expect reply.text_at("status") == "counted"
        and reply.text_at("end") == local("2027-02-01T12:00")
    }

    expect start_timer(ana, "t", "leave", local("2027-02-01T09:00")).text_at("error")
      == "already_started"
    history = ana.get("/timers/t")
    expect history.int_at("events.size") == 2 and history.text_at("events.1.event") == "start"
  })
}

test "a timer that's left running is held until its owner confirms it" with scenarios {
  with_server(() => {
    tere = log_in("tere")
    ana = new_member(tere, "ana")
    _ = agree(tere, "2027-03-01", limit_minutes: 600)
    expect start_timer(ana, "t", "client", "{Clock.now()}").text_at("status") == "running"
    wait(599m)
    expect ana.get("/timers?status=held").int_at("timers.size") == 0
    wait(2m)
    expect ana.get("/timers?status=held").text_at("timers.0.reason") == "past_limit"
    expect press(ana, "t", "stop", "{Clock.now()}").text_at("status") == "held"

    // The treasurer can't release it, either directly or by raising the limit.
    expect press(tere, "t", "confirm", "{Clock.now()}").status() == 404
    _ = agree(tere, "2027-03-01", limit_minutes: 6_000)
    expect press(ana, "t", "stop", "{Clock.now()}", "tablet").text_at("status") == "held"

    expect press(ana, "t", "confirm", "{Clock.now()}").text_at("status") == "counted"
  })
}

test "a timer's limit is the one in force on the local date that it started" with scenarios {
  with_server(() => {
    tere = log_in("tere")
    _ = agree(tere, "2027-02-02", limit_minutes: 60)
    _ = start_timer(tere, "before", "client", local("2027-02-01T23:59"))
    _ = start_timer(tere, "after", "client", local("2027-02-02T00:00"))
    expect press(tere, "before", "stop", local("2027-02-02T03:00")).text_at("status") == "counted"
    expect press(tere, "after", "stop", local("2027-02-02T03:00")).text_at("status") == "held"
  })
}

test "an agreement stays on record once a device that's ahead has started a timer under it"
    with scenarios {
  with_server(() => {
    tere = log_in("tere")
    id = agree(tere, "2027-03-02", limit_minutes: 6_000).text_at("id")
    wait(17h + 57m)
    expect start_timer(tere, "t", "client", "2027-03-02T00:01:00-03:00").status() == 200
    expect tere.delete("/agreements/{id}").status() == 409
  })
}

test "around midnight, a timer is held just if it passes the limit that's on record for its date"
    with scenarios {
  set_time_limit(120s)
  (before_midnight, clock_ahead, until_withdrawal) = (each(0..=6), each(0..=6), each(0, 1, 6))
  with_server(() => {
    tere = log_in("tere")
    id = agree(tere, "2027-03-02", limit_minutes: 13 * 60).text_at("id")
    wait(18h - 1m * before_midnight, jumps: 1)

    began = Clock.now().round_down(1ms) + 1m * clock_ahead  // The store's clock has whole ms.
    started = start_timer(tere, "t", "client", "{began}")
    expect started.status() == if clock_ahead <= 5 { 200 } else { 400 }
    if clock_ahead > 5 { return }

    wait(1m * until_withdrawal)
    _ = tere.delete("/agreements/{id}")
    is_in_force = tere.get("/agreements").contains(id) and clock_ahead >= before_midnight
    limit = if is_in_force { 13h } else { 12h }

    wait(day, jumps: 1)
    expect press(tere, "t", "stop", "{began + limit + 1s}").text_at("status") == "held"
    expect press(tere, "t", "stop", "{began + limit}").text_at("status") == "counted"
  })
}

test "a correction enters time by hand, and a discard takes it back" with scenarios {
  with_server(() => {
    tere = log_in("tere")
    (from, to) = (local("2027-02-06T00:00"), local("2027-02-08T00:00"))
    entered = correct(tere, "t", "on_call", from, to, confirmed: true)
    expect entered.text_at("status") == "counted" and entered.text_at("kind") == "on_call"
    expect press(tere, "t", "discard", "{Clock.now()}").text_at("status") == "discarded"
    expect press(tere, "other", "discard", "{Clock.now()}").status() == 404
  })
}

test "a time that can't be right is refused" with scenarios {
  with_server(() => {
    tere = log_in("tere")
    (soon, later, past) = ("{Clock.now() + 4m}", "{Clock.now() + 6m}", local("2027-02-01T09:00"))
    expect start_timer(tere, "t", "client", later).text_at("error") == "in_the_future"
    expect correct(tere, "t", "leave", past, later).text_at("error") == "in_the_future"
    expect correct(tere, "t", "leave", past, past).text_at("error") == "ends_before_start"
    expect press(tere, "t", "stop", "9999-12-31T23:59:59-12:00").status() == 400
    expect press(tere, "t", "stop", "0000-01-01T00:00:00Z").status() == 400
    expect tere.get("/timers").int_at("timers.size") == 0
    expect start_timer(tere, "t", "client", soon).status() == 200
  })
}

test "a timer's id never reaches another member's timer, even for the treasurer" with scenarios {
  with_server(() => {
    tere = log_in("tere")
    ana = new_member(tere, "ana")
    _ = start_timer(ana, "t", "client", local("2027-02-01T09:00"))
    before = ana.get("/timers/t").body

    expect tere.get("/timers/t").status() == 404
    for event in ["confirm", "discard"] {
      expect press(tere, "t", event, local("2027-02-01T10:00")).status() == 404
    }

    expect press(tere, "t", "stop", local("2027-02-01T10:00")).text_at("reason") == "never_started"
    expect start_timer(tere, "t", "leave", local("2027-02-01T08:00")).text_at("kind") == "leave"
    corrected = correct(tere, "t", "leave", local("2027-02-01T07:00"), local("2027-02-01T08:00"))
    expect corrected.status() == 200
    expect press(tere, "t", "discard", "{Clock.now()}").status() == 200
    expect ana.get("/timers/t").body == before
  })
}

test "a counted timer that has 50 events takes a stop only if it's a repeat" with scenarios {
  with_server(() => {
    (tere, noon) = (log_in("tere"), local("2027-02-01T12:00"))
    _ = start_timer(tere, "t", "client", local("2027-02-01T09:00"))
    for n in 1..50 {
      expect press(tere, "t", "stop", noon, "phone {n}").status() == 200
    }

    refused = press(tere, "t", "stop", local("2027-02-01T10:00"))
    expect refused.status() == 409 and refused.text_at("error") == "too_many_events"
    expect press(tere, "t", "stop", noon, "phone 49").text_at("end") == noon
    expect tere.get("/timers/t").int_at("events.size") == 50
  })
}

test "a forgotten timer that has 50 events can still be confirmed, corrected and discarded"
    with scenarios {
  with_server(() => {
    tere = log_in("tere")
    _ = start_timer(tere, "t", "client", local("2027-02-01T09:00"))

    // The phone puts a new time on each retry.
    for n in 0..49 {
      _ = press(tere, "t", "stop", local("2027-02-02T09:{n.zero_pad(2)}"))
    }

    expect client_minutes(tere) == 0

    expect press(tere, "t", "confirm", local("2027-02-02T10:00")).status() == 200
    expect client_minutes(tere) == 24 * 60
    corrected = correct(tere, "t", "client", local("2027-02-01T09:00"), local("2027-02-01T17:00"))
    expect corrected.status() == 200
    expect client_minutes(tere) == 8 * 60
    expect press(tere, "t", "discard", "{Clock.now()}").status() == 200
    expect client_minutes(tere) == 0
  })
}

test "timers are listed a page at a time" with scenarios {
  with_server(() => {
    tere = log_in("tere")
    for id in ["a", "b", "c"] { _ = press(tere, id, "stop", local("2027-02-01T09:00")) }
    cursor = tere.get("/timers?limit=2").text_at("next")
    expect tere.get("/timers?limit=2&cursor={cursor}").text_at("timers.0.id") == "c"
  })
}

// ## Timelines

test "a timeline untangles overlaps, and weighs each local date by its own agreement"
    with scenarios {
  with_server(() => {
    tere = log_in("tere")
    ana = new_member(tere, "ana")
    _ = agree(tere, "2027-01-01")
    _ = agree(tere, "2027-02-02", weights: `{"client":2,"internal":1,"on_call":0.5,"leave":1}`)
    _ = correct(ana, "pager", "on_call", local("2027-02-01T20:00"), local("2027-02-02T06:00"))
    _ = correct(ana, "outage", "client", local("2027-02-01T23:00"), local("2027-02-02T00:30"))
    _ = start_timer(ana, "forgotten", "internal", local("2027-02-01T10:00"))
    _ = correct(ana, "later", "client", local("2027-02-03T00:00"), local("2027-02-03T01:00"))

    shown = ana.get("/timeline?from=2027-02-01&to=2027-02-02")
    expect shown.json_at("total.minutes") == `{"client":90,"internal":0,"on_call":510,"leave":0}`
    expect shown.json_at("total.hours.on_call") == "8.50"
    expect shown.json_at("days.0.total.weighted_minutes") == "105.00"  // 180 * 0.25 + 60 * 1
    expect shown.json_at("days.1.total.weighted_minutes") == "225.00"  // 30 * 2 + 330 * 0.5
    expect shown.json_at("total.weighted_minutes") == "330.00"
    expect shown.json_at("days.0.credited.1")
      == `{"kind":"client","start":"2027-02-01T23:00:00-03:00","end":"2027-02-02T00:00:00-03:00"}`

    expect shown.int_at("timers.size") == 3
    expect shown.text_at("timers.0.id") == "forgotten"
      and shown.text_at("timers.0.status") == "held"
    expect tere.get("/timeline?from=2027-02-01&to=2027-02-02").int_at("timers.size") == 0
  })
}

test "a timeline covers from one day to a leap year" with scenarios {
  with_server(() => {
    tere = log_in("tere")
    expect tere.get("/timeline?from=2024-01-01&to=2024-12-31").int_at("days.size") == 366
    expect tere.get("/timeline?from=1970-01-01&to=1970-01-01").int_at("days.size") == 1
    expect tere.get("/timeline?from=9998-12-31&to=9998-12-31").int_at("days.size") == 1
    expect tere.get("/timeline?from=2024-01-01&to=2025-01-01").text_at("error") == "bad_period"
    expect tere.get("/timeline?from=2024-01-02&to=2024-01-01").text_at("error") == "bad_period"
    expect tere.get("/timeline?from=9999-12-31&to=9999-12-31").status() == 400
  })
}

// ## Shares

test "the surplus divides by weighted time, and a held timer joins in once it's confirmed"
    with scenarios {
  with_server(() => {
    (tere, ana, beto) = new_cooperative()
    _ = invite(tere, "caro")
    _ = agree(tere, "2027-01-01")
    _ = correct(ana, "t", "client", local("2027-02-01T09:00"), local("2027-02-01T12:00"))
    _ = correct(beto, "t", "on_call", local("2027-02-01T09:00"), local("2027-02-01T15:00"))
    _ = start_timer(beto, "long", "on_call", local("2027-02-02T00:00"))
    _ = press(beto, "long", "stop", local("2027-02-02T18:00"))
    expect set_surplus(ana, 2027, "1000").status() == 403
    expect set_surplus(tere, 2027, "1000").status() == 204

    all = tere.get("/years/2027/shares")
    expect all.int_at("members.size") == 3 and all.json_at("total_weighted_minutes") == "270.00"
    expect all.json_at("members.0.share") == "0.00" and all.json_at("members.1.share") == "666.67"
    expect all.json_at("members.2.share") == "333.33" and all.int_at("members.2.held_timers") == 1

    _ = press(beto, "long", "confirm", "{Clock.now()}")
    own = beto.get("/years/2027/share")
    expect own.json_at("member.share") == "666.67" and own.int_at("member.held_timers") == 0
    expect not own.contains("ana") and beto.get("/years/2027/shares").status() == 403

    // Beto keeps what he's earned when he leaves.
    _ = set_access(tere, member_id(tere, 2), false)
    expect tere.get("/years/2027/shares").json_at("members.2.share") == "666.67"
  })
}

test "the reports count each held timer, of any year and whyever it's held" with scenarios {
  with_server(() => {
    tere = log_in("tere")
    for id in ["forgotten", "twin"] {
      _ = start_timer(tere, id, "client", local("2027-02-01T09:00"))
    }

    _ = press(tere, "stray", "stop", "2025-05-05T12:00:00Z")
    _ = start_timer(tere, "running", "client", "{Clock.now()}")
    _ = correct(tere, "counted", "internal", local("2027-02-01T09:00"), local("2027-02-01T10:00"))

    expect tere.get("/years/2027/share").int_at("member.held_timers") == 3
    expect tere.get("/years/2027/shares").int_at("members.0.held_timers") == 3
    expect tere.get("/years/2027/chores").int_at("members.0.held_timers") == 3
  })
}

test "a share needs a surplus and some work, and a member can try out any surplus" with scenarios {
  with_server(() => {
    tere = log_in("tere")
    ana = new_member(tere, "ana")
    expect ana.get("/years/2027/share?surplus=5").json_at("member.share") == "null"

    for member in [ana, tere] {
      _ = correct(member, "t", "client", local("2027-02-01T09:00"), local("2027-02-01T10:00"))
    }

    expect ana.get("/years/2027/share").json_at("member.share") == "null"

    // Tere's account is older, so she gets the odd cent.
    expect ana.get("/years/2027/share?surplus=10.01").json_at("member.share") == "5.00"
    expect tere.get("/years/2027/share?surplus=10.01").json_at("member.share") == "5.01"
    expect ana.get("/years/2026/share?surplus=10.01").json_at("member.share") == "null"
    for amount in ["-1", "0.001", "10000000000000"] {
      expect set_surplus(tere, 2027, amount).status() == 400
      expect ana.get("/years/2027/share?surplus={amount}").status() == 400
    }
  })
}

test "leftover cents go to the largest remainders, and in a tie to whoever was invited first"
    with scenarios {
  with_server(() => {
    tere = log_in("tere")
    code = invite(tere, "zoe").text_at("code")
    (beto, ana) = (new_member(tere, "beto"), new_member(tere, "ana"))
    _ = join(code, "zoe password")
    people = [tere, log_in("zoe"), beto, ana]
    for at, end in ["07:00", "01:00", "01:00", "01:00"] {
      _ = correct(people[at], "t", "client", local("2027-02-01T00:00"), local("2027-02-01T{end}"))
    }

    // The exact parts are 4.2, 0.6, 0.6 and 0.6 cents, so rounding each would pay out 7.
    all = tere.get("/years/2027/shares?surplus=0.06")
    for at, share in ["0.04", "0.01", "0.01", "0.00"] {
      own = people[at].get("/years/2027/share?surplus=0.06")
      expect own.json_at("member.share") == share
      expect own.json_at("member") == all.json_at("members.{at}")
    }
  })
}

// ## Chores

test "the treasurer sees how the credited chores are spread" with scenarios {
  with_server(() => {
    (tere, ana, beto) = new_cooperative()
    _ = correct(ana, "books", "internal", local("2027-02-01T09:00"), local("2027-02-01T11:00"))
    _ = correct(ana, "call", "client", local("2027-02-01T10:00"), local("2027-02-01T11:00"))
    _ = correct(beto, "servers", "internal", local("2027-02-01T09:00"), local("2027-02-01T12:00"))

    spread = tere.get("/years/2027/chores")
    expect spread.int_at("chore_minutes") == 240 and spread.json_at("gini") == "0.250"
    expect spread.text_at("members.0.name") == "beto"
    expect spread.json_at("members.0.percent_of_all_chores") == "75.0"
    expect spread.json_at("members.1.percent_of_own_work") == "50.0"
    expect tere.get("/years/2026/chores").json_at("gini") == "null"
    expect ana.get("/years/2027/chores").status() == 403
  })
}

// ## Time that nobody meant

test "a correction with a mistyped year is questioned, and saves nothing" with scenarios {
  with_server(() => {
    tere = log_in("tere")
    refused = correct(tere, "t", "client", "2025-03-02T09:00:00-03:00", local("2026-03-02T17:00"))
    expect client_minutes(tere, 2025) == 0 and client_minutes(tere, 2026) == 0
    expect refused.status() == 409 and refused.text_at("error") == "past_limit"
    expect refused.text_at("message")
      == "that correction lasts 526080 minutes, and the limit is 720 minutes. "
        + `If that's right, send it again with "confirmed": true`
    expect tere.get("/timers/t").status() == 404
  })
}

test "a correction that's past the limit counts only if it's confirmed" with scenarios {
  with_server(() => {
    (tere, nine, late) = (log_in("tere"), local("2026-03-02T09:00"), local("2026-03-02T23:00"))
    expect correct(tere, "t", "client", nine, local("2026-03-02T21:00")).status() == 200
    refused = correct(tere, "t", "client", nine, "2026-03-02T21:00:01-03:00")
    expect refused.status() == 409 and refused.text_at("error") == "past_limit"
    expect refused.contains("lasts 720 minutes and 1s, and the limit is 720 minutes")
    expect correct(tere, "t", "client", nine, late, confirmed: false).status() == 409
    expect client_minutes(tere, 2026) == 720

    at = Clock.now()
    expect correct(tere, "t", "client", nine, late, confirmed: true, at: at).status() == 200
    expect client_minutes(tere, 2026) == 840
    expect correct(tere, "t", "client", nine, late, at: at).status() == 200
    expect tere.get("/timers/t").int_at("events.size") == 2 and client_minutes(tere, 2026) == 840
  })
}

test "a correction goes by its timer's limit, or with no start by that of the date it begins"
    with scenarios {
  with_server(() => {
    (tere, eight, six) = (log_in("tere"), local("2026-04-01T08:00"), local("2026-04-01T18:00"))
    _ = start_timer(tere, "t", "client", eight)
    _ = agree(tere, "2026-01-01", limit_minutes: 480)
    expect correct(tere, "t", "client", eight, six).status() == 200
    expect client_minutes(tere, 2026) == 600
    expect correct(tere, "new", "client", eight, six).text_at("error") == "past_limit"

    // Neither the date of its end nor the date that it's made matters.
    _ = agree(tere, "2026-04-02", limit_minutes: 6_000)
    _ = press(tere, "stray", "stop", six)
    end = local("2026-04-02T20:00")
    expect correct(tere, "stray", "client", local("2026-04-01T23:59"), end).contains("limit is 480")
    expect correct(tere, "stray", "client", local("2026-04-02T00:00"), end).status() == 200
  })
}

test "a correction that was within the limit stays counted when a lower one arrives"
    with scenarios {
  with_server(() => {
    (tere, eight, six) = (log_in("tere"), local("2026-04-01T08:00"), local("2026-04-01T18:00"))
    at = Clock.now()
    _ = correct(tere, "t", "client", eight, six, at: at)
    _ = agree(tere, "2026-01-01", limit_minutes: 480)
    expect correct(tere, "t", "client", eight, six, at: at).status() == 200
    expect start_timer(tere, "t", "client", eight).text_at("status") == "counted"
    expect client_minutes(tere, 2026) == 600
  })
}

test "a confirmation doesn't vouch for a start that arrives after it" with scenarios {
  with_server(() => {
    tere = log_in("tere")
    _ = press(tere, "t", "stop", local("2026-04-20T17:00"))
    refused = press(tere, "t", "confirm", local("2026-04-20T17:01"))
    started = start_timer(tere, "t", "client", local("2026-03-17T09:00"))
    expect client_minutes(tere, 2026) == 0
    expect refused.status() == 409 and refused.text_at("error") == "never_started"
    expect started.text_at("status") == "held" and started.text_at("reason") == "past_limit"
    expect tere.get("/timers/t").int_at("events.size") == 2

    expect press(tere, "t", "confirm", local("2026-04-21T09:00")).status() == 200
    expect client_minutes(tere, 2026) == 49_440
  })
}

test "a bad time or an unknown timer is reported before past_limit or never_started"
    with scenarios {
  with_server(() => {
    (tere, past, later) = (log_in("tere"), local("2026-04-20T17:00"), "{Clock.now() + 6m}")
    expect correct(tere, "t", "client", past, later).text_at("error") == "in_the_future"
    expect press(tere, "t", "confirm", past).status() == 404
    _ = press(tere, "t", "stop", past)
    expect press(tere, "t", "confirm", later).text_at("error") == "in_the_future"
  })
}

test "leave earns only in the hours agreed for each date, and displaces nothing outside them"
    with scenarios {
  with_server(() => {
    (tere, ana, beto) = new_cooperative()
    _ = agree(tere, "2026-01-01", even_weights, limit_minutes: 720, leave_hours: office_hours)
    _ = set_surplus(tere, 2026, "1000.00")
    (left, back) = (local("2026-01-30T17:00"), local("2026-02-09T09:00"))
    entered = correct(ana, "away", "leave", left, back, confirmed: true)
    expect entered.text_at("start") == left and entered.text_at("end") == back

    period = "/timeline?from=2026-01-30&to=2026-02-09"
    shown = ana.get(period)
    expect shown.int_at("total.minutes.leave") == 2_400
    for date in 2..=6 {
      (from, to) = (local("2026-02-0{date}T09:00"), local("2026-02-0{date}T17:00"))
      span = json.object().put("kind", "leave").put("start", from).put("end", to).finish()
      expect shown.json_at("days.{date + 1}.credited") == "[{span}]"
      _ = correct(beto, "t{date}", "client", from, to)
    }

    expect [ana, beto].map(share_in_2026) == ["500.00", "500.00"]

    _ = correct(ana, "tuesday", "client", local("2026-02-03T16:00"), local("2026-02-03T19:00"))
    _ = correct(ana, "saturday", "client", local("2026-02-07T10:00"), local("2026-02-07T11:00"))
    expect ana.get(period).json_at("total.minutes")
      == `{"client":180,"internal":0,"on_call":0,"leave":2400}`
    expect [ana, beto].map(share_in_2026) == ["518.07", "481.93"]

    // From Thursday on, leave counts around the clock.
    _ = agree(tere, "2026-02-05", even_weights, limit_minutes: 720)
    minutes = `{"client":120,"internal":0,"on_call":0,"leave":7740}`
    expect ana.get(period).json_at("total.minutes") == minutes
    kill()
    start([])
    expect ana.get(period).json_at("total.minutes") == minutes
  })
}

test "chores that are done during leave count outside its hours" with scenarios {
  with_server(() => {
    tere = log_in("tere")
    _ = agree(tere, "2027-01-01")
    _ = correct(tere, "away", "leave", local("2027-02-01T10:00"), local("2027-02-01T20:00"))
    _ = correct(tere, "books", "internal", local("2027-02-01T16:00"), local("2027-02-01T19:00"))
    expect tere.get("/years/2027/chores").int_at("chore_minutes") == 0
    _ = agree(tere, "2027-01-01", leave_hours: office_hours)
    expect tere.get("/years/2027/chores").int_at("chore_minutes") == 120
  })
}

test "all of a leave timer counts toward its limit, even outside the hours for leave"
    with scenarios {
  with_server(() => {
    (tere, friday, monday) = (log_in("tere"), local("2027-02-05T16:00"), local("2027-02-08T10:00"))
    _ = agree(tere, "2027-01-01", leave_hours: office_hours)
    expect correct(tere, "t", "leave", friday, monday).text_at("error") == "past_limit"
    _ = start_timer(tere, "t", "leave", friday)
    expect press(tere, "t", "stop", monday).text_at("reason") == "past_limit"
  })
}

// ## Closing a year

test "the treasurer closes a year with the shares in its report, and may send that again"
    with scenarios {
  with_server(() => {
    (tere, ana, _) = three_years_of_work()
    open = tere.get("/years/2024/shares")
    expect close(ana, 2024, approved_for_2024).status() == 403
    expect conflict(close(tere, 2027, [])) == "not_over"
    expect conflict(close(tere, 2023, [])) == "no_surplus"
    for amount in ["-1", "0.001", "10000000000000", `"x"`] {
      expect close(tere, 2024, [amount, "666.67", "333.33"]).status() == 400
    }

    expect tere.post("/years/2024/close", "\{}").status() == 400
    expect conflict(close(tere, 2024, ["", "666.66", "333.34"])) == "shares_differ"
    expect conflict(close(tere, 2024, ["", "666.67"])) == "shares_differ"
    expect conflict(close(tere, 2024, ["", "666.67", "null"])) == "shares_differ"
    expect tere.get("/years/2024/shares").body == open.body and open.json_at("closed") == "null"

    closed = close(tere, 2024, approved_for_2024)
    expect closed.status() == 200 and closed.text_at("closed.by") == member_id(tere, 0)
    expect closed.text_at("closed.at").starts_with("2027-03-01T09:00")
    expect closed.body.replace(closed.json_at("closed"), "null") == open.body
    expect tere.get("/years/2024/shares").body == closed.body
    expect ana.get("/years/2024/share").json_at("closed") == closed.json_at("closed")

    wait(1h)
    expect close(tere, 2024, ["0.00", "666.67", "333.33"]).body == closed.body
    _ = hand_over(tere, member_id(tere, 1))
    expect close(log_in("ana"), 2024, ["null", "666.67", "333.33"]).body == closed.body
  })
}

test "years close once each, and in order" with scenarios {
  with_server(() => {
    (tere, _, _) = three_years_of_work()
    first = close(tere, 2024, approved_for_2024)
    expect conflict(close(tere, 2024, ["", "666.66", "333.34"])) == "year_closed"
    for year in [2023, 2026] { expect conflict(close(tere, year, [])) == "out_of_order" }
    expect conflict(close(tere, 2027, [])) == "not_over"
    expect column(tere, 2025, "share") == ["0.00", "400.00", "600.00"]
    expect close(tere, 2025, ["", "400", "600"]).status() == 200
    expect close(tere, 2024, approved_for_2024).body == first.body
  })
}

test "a closed year takes no other surplus or agreement, and the years around it stay open"
    with scenarios {
  with_server(() => {
    (tere, ana, _) = three_years_of_work()
    _ = close(tere, 2024, approved_for_2024)
    refused = [
      set_surplus(tere, 2024, "5"),
      set_surplus(tere, 2024, "1000.00"),
      tere.get("/years/2024/shares?surplus=5"),
      ana.get("/years/2024/share?surplus=5"),
      new_member(tere, "caro").get("/years/2024/share?surplus=5"),
      agree_weights(tere, "2024-12-31"),
      agree_weights(tere, "2023-01-01"),
    ]

    for reply in refused { expect conflict(reply) == "year_closed" }
    expect tere.get("/agreements").int_at("agreements.size") == 2
    expect agree_weights(tere, "2025-01-01").status() == 201
    for year in [2023, 2025] {
      expect set_surplus(tere, year, "5").status() == 204
      expect ana.get("/years/{year}/share?surplus=7").json_at("surplus") == "7.00"
    }
  })
}

test "a year can be closed from midnight in Buenos Aires" with scenarios {
  with_server(() => {
    midnight = time.parse(local("2028-01-01T00:00")) else panic("that's a time")
    wait(midnight - Clock.now() - 1m, jumps: 1)
    tere = log_in("tere")
    _ = set_surplus(tere, 2027, "0")
    expect conflict(close(tere, 2027, [])) == "not_over"
    wait(1m)
    expect close(tere, 2027, []).status() == 200
  })
}

test "a year with no time closes only with a surplus of 0" with scenarios {
  with_server(() => {
    tere = log_in("tere")
    _ = set_surplus(tere, 2024, "1000.00")
    expect conflict(close(tere, 2024, [])) == "shares_differ"
    expect conflict(close(tere, 2024, ["1000.00"])) == "shares_differ"
    _ = set_surplus(tere, 2024, "0")
    closed = close(tere, 2024, [])
    expect closed.status() == 200 and closed.json_at("members.0.share") == "null"
    expect tere.get("/years/2024/share").json_at("member.share") == "null"
  })
}

test "someone who hadn't joined can't be named in a closing, and has no share of that year"
    with scenarios {
  with_server(() => {
    (tere, _, _) = three_years_of_work()
    code = invite(tere, "caro").text_at("code")
    expect conflict(close(tere, 2024, approved_for_2024 + ["0"])) == "shares_differ"
    closed = close(tere, 2024, approved_for_2024)

    _ = join(code, "caro password")
    expect log_in("caro").get("/years/2024/share").status() == 404
    expect conflict(close(tere, 2024, approved_for_2024 + ["null"])) == "year_closed"
    expect close(tere, 2024, approved_for_2024).body == closed.body
  })
}

test "a closing has room to name 30,000 members" with scenarios {
  with_server(() => {
    entries = List.filled_by(30_000, n => "\"m{n.zero_pad(32)}\":9999999999999.99")
    body = `{"shares":{` + entries.join(",") + "}}"
    tere = log_in("tere")
    _ = set_surplus(tere, 2024, "0")
    expect conflict(tere.post("/years/2024/close", body)) == "shares_differ"
  })
}

test "a closed year's reports stay as they were, while its timelines change" with scenarios {
  with_server(() => {
    (tere, ana, beto) = three_years_of_work()
    chores = tere.get("/years/2024/chores").body
    _ = close(tere, 2024, approved_for_2024)
    at_closing = reports_of([tere, ana, beto], 2024)

    expect press(beto, "held", "confirm", "{Clock.now()}").status() == 200
    expect press(ana, "2024", "discard", "{Clock.now()}").status() == 200
    period = "/timeline?from=2024-03-04&to=2024-03-05"
    expect beto.get(period).int_at("total.minutes.internal") == 840
    expect ana.get(period).int_at("total.minutes.client") == 0

    kill()
    start([])
    expect reports_of([tere, ana, beto], 2024) == at_closing and at_closing.has(chores)
    expect column(tere, 2024, "held_timers") == ["0", "0", "1"]
  })
}

// ## Late time

test "late time is paid or taken back in the year after the latest closed one" with scenarios {
  with_server(() => {
    (tere, ana, beto) = three_years_of_work()
    people = [tere, ana, beto]
    _ = close(tere, 2024, approved_for_2024)
    of_2024 = reports_of(people, 2024)

    // Beto's chores are carried at the weight that they had in 2024.
    _ = press(beto, "held", "confirm", "{Clock.now()}")
    expect line_of(beto, 2025) == ["180.00", "420.00", "600.00", "833.33"]
    expect line_of(ana, 2025) == ["120.00", "0.00", "120.00", "166.67"]
    expect tere.get("/years/2025/shares").json_at("total_weighted_minutes") == "720.00"
    expect tere.get("/years/2025/chores").int_at("chore_minutes") == 0
    expect conflict(close(tere, 2025, ["", "400.00", "600.00"])) == "shares_differ"
    expect column(tere, 2026, "share") == ["0.00", "625.00", "375.00"]
    for year in [2023, 2026] {
      expect column(tere, year, "carried_minutes") == ["0.00", "0.00", "0.00"]
    }

    // It takes two years to take back what Ana discards.
    _ = press(ana, "2024", "discard", "{Clock.now()}")
    expect line_of(ana, 2025) == ["120.00", "-600.00", "0.00", "0.00"]
    expect close(tere, 2025, ["", "", "1000.00"]).status() == 200
    expect column(tere, 2025, "carried_minutes") == ["0.00", "-600.00", "420.00"]
    expect line_of(ana, 2026) == ["600.00", "-480.00", "120.00", "250.00"]
    expect line_of(beto, 2026) == ["360.00", "0.00", "360.00", "750.00"]
    of_2025 = reports_of(people, 2025)

    // Time that's moved to an open year, or entered again, isn't paid again.
    enter_client_work(beto, "2025", "2026-03-05T08:00", "2026-03-05T11:00")
    enter_client_work(beto, "again", "2024-03-04T08:00", "2024-03-04T13:00")
    expect line_of(beto, 2026) == ["540.00", "-180.00", "360.00", "750.00"]

    caro = new_member(tere, "caro")
    enter_client_work(caro, "eve", "2025-12-31T23:00", "2026-01-01T01:00")
    expect caro.get("/years/2025/share").status() == 404
    expect line_of(caro, 2026) == ["60.00", "60.00", "120.00", "200.00"]
    expect column(tere, 2026, "share") == ["0.00", "200.00", "600.00", "200.00"]

    of_2026 = reports_of(people, 2026)
    kill()
    start([])
    expect [2024, 2025, 2026].map(year => reports_of(people, year)) == [of_2024, of_2025, of_2026]
  })
}

test "nothing is carried from before the first closed year" with scenarios {
  with_server(() => {
    (tere, ana, _) = three_years_of_work()
    _ = close(tere, 2025, ["", "400.00", "600.00"])
    enter_client_work(ana, "eve", "2024-12-31T22:00", "2025-01-01T00:01")
    expect line_of(ana, 2024) == ["720.00", "0.00", "720.00", "705.88"]
    expect column(tere, 2026, "carried_minutes") == ["0.00", "1.00", "0.00"]
  })
}

test "someone who has left is still paid for late time" with scenarios {
  with_server(() => {
    (tere, _, beto) = three_years_of_work()
    _ = close(tere, 2026, ["", "625.00", "375.00"])
    enter_client_work(beto, "late", "2026-12-01T08:00", "2026-12-01T09:00")
    _ = set_access(tere, member_id(tere, 2), false)
    _ = set_surplus(tere, 2027, "10")
    expect column(tere, 2027, "share") == ["0.00", "0.00", "10.00"]
  })
}

test "a year whose time is all taken back has no shares" with scenarios {
  with_server(() => {
    (tere, ana, beto) = three_years_of_work()
    _ = close(tere, 2024, approved_for_2024)
    for member in [ana, beto] { _ = press(member, "2024", "discard", "{Clock.now()}") }
    expect column(tere, 2025, "share") == ["null", "null", "null"]
    expect conflict(close(tere, 2025, [])) == "shares_differ"
    _ = set_surplus(tere, 2025, "0")
    expect close(tere, 2025, []).status() == 200
    expect column(tere, 2026, "carried_minutes") == ["0.00", "-480.00", "-120.00"]
  })
}

// ## A year that closed with 0

test "time that's corrected out of a year that closed with 0 isn't taken back" with scenarios {
  with_server(() => {
    (tere, ana, beto) = new_cooperative()
    _ = set_surplus(tere, 2026, "1000.00")
    work_from_nine(ana, "t", "2025-01-05", hours: 8)
    work_from_nine(beto, "t", "2026-01-05", hours: 8)
    close_with_surplus(tere, 2025, "0")
    at_closing = reports_of([tere, ana, beto], 2025)

    work_from_nine(ana, "t", "2026-01-05", hours: 8)
    expect reports_of([tere, ana, beto], 2025) == at_closing
    for member in [ana, beto] {
      expect line_of(member, 2026) == ["480.00", "0.00", "480.00", "500.00"]
    }
  })
}

test "late time is carried from a year that paid a cent, but not from one that closed with 0"
    with scenarios {
  surplus = each("0", "0.01")
  with_server(() => {
    (tere, ana, beto) = new_cooperative()
    _ = set_surplus(tere, 2026, "1000.00")
    work_from_nine(beto, "on_time", "2025-03-04", hours: 8)
    for member in [ana, beto] { work_from_nine(member, "t", "2026-01-05", hours: 8) }
    close_with_surplus(tere, 2025, surplus, ["", "", surplus])

    for (member, hours) in [(ana, 8), (new_member(tere, "caro"), 4)] {
      work_from_nine(member, "late", "2025-03-04", hours)
      shown = member.get("/timeline?from=2025-03-04&to=2025-03-04")
      expect shown.int_at("total.minutes.client") == 60 * hours
    }

    (carried, shares) = (column(tere, 2026, "carried_minutes"), column(tere, 2026, "share"))
    if surplus == "0" {
      expect carried == ["0.00", "0.00", "0.00", "0.00"]
      expect shares == ["0.00", "500.00", "500.00", "0.00"]
    } else {
      expect carried == ["0.00", "480.00", "0.00", "240.00"]
      expect shares == ["0.00", "571.43", "285.71", "142.86"]
    }
  })
}

test "changes to an earlier year are carried into and past one that closed with 0" with scenarios {
  with_server(() => {
    (tere, ana, beto) = new_cooperative()
    _ = set_surplus(tere, 2026, "1000.00")
    for (year, hours) in [(2024, 10), (2025, 2), (2026, 10)] {
      work_from_nine(ana, "{year}", "{year}-03-04", hours)
    }

    work_from_nine(beto, "2026", "2026-03-04", hours: 6)
    close_with_surplus(tere, 2024, "1000.00", ["", "1000.00"])
    _ = press(ana, "2024", "discard", "{Clock.now()}")
    close_with_surplus(tere, 2025, "0")
    expect line_of(ana, 2026) == ["600.00", "-480.00", "120.00", "250.00"]

    expect press(ana, "2025", "discard", "{Clock.now()}").text_at("status") == "discarded"
    expect line_of(ana, 2026) == ["600.00", "-480.00", "120.00", "250.00"]

    work_from_nine(beto, "late", "2024-03-05", hours: 2)
    expect line_of(beto, 2026) == ["360.00", "120.00", "480.00", "800.00"]
    expect share_in_2026(ana) == "200.00"
  })
}

// ## Moving a start

test "a running timer carries on from its moved start" with scenarios {
  with_server(() => {
    (ana, now) = (new_member(log_in("tere"), "ana"), Clock.now())
    _ = start_timer(ana, "t", "client", "{now - 30m}")
    moved = move_start(ana, "t", "{now - 60m}", at: "{now}")
    expect moved.status() == 200 and moved.text_at("status") == "running"
    expect time.parse(moved.text_at("start")) == (now - 60m).round_down(1s)
    expect moved.text_at("kind") == "client" and not moved.contains(`"end"`)

    expect press(ana, "t", "stop", "{now}").text_at("status") == "counted"
    expect client_minutes(ana) == 60
  })
}

// Returns Ana, whose laptop has sent what it queued on 2026-05-04.
fn after_an_offline_day() -> TestClient {
  ana = new_member(log_in("tere"), "ana")
  expect start_timer(ana, "t", "client", local("2026-05-04T09:30")).status() == 200
  moved = move_start(ana, "t", local("2026-05-04T09:00"), at: local("2026-05-04T10:00"))
  expect moved.status() == 200
  expect press(ana, "t", "stop", local("2026-05-04T17:00"), "laptop").status() == 200
  ana
}

test "a move shows in the timeline and the history, and outlasts repeats and a restart"
    with scenarios {
  with_server(() => {
    ana = after_an_offline_day()
    for _ in 0..2 {
      expect start_timer(ana, "t", "client", local("2026-05-04T09:30")).status() == 200
      moved_again = move_start(ana, "t", local("2026-05-04T09:00"), at: local("2026-05-04T10:00"))
      expect moved_again.status() == 200
      expect conflict(start_timer(ana, "t", "client", local("2026-05-04T09:00")))
        == "already_started"

      shown = timeline_on(ana, "2026-05-04")
      expect shown.int_at("total.minutes.client") == 480
      expect shown.json_at("days.0.credited")
        == `[{"kind":"client","start":"2026-05-04T09:00:00-03:00","end":"2026-05-04T17:00:00-03:00"}]`
      expect shown.text_at("timers.0.start") == local("2026-05-04T09:00")

      history = ana.get("/timers/t")
      expect history.int_at("events.size") == 3
        and history.text_at("events.0.at") == local("2026-05-04T09:30")
      expect history.json_at("events.1")
        == `{"event":"move","at":"2026-05-04T10:00:00-03:00","device":"laptop","start":"2026-05-04T09:00:00-03:00"}`

      kill()
      start([])
    }
  })
}

test "the move that was made last counts, and in a tie the one that arrived later" with scenarios {
  with_server(() => {
    ana = new_member(log_in("tere"), "ana")
    run_timer(ana, "t", "client", local("2026-05-05T09:30"), local("2026-05-05T12:00"))
    moves = [
      ("11:00", "09:45", 135),
      ("10:00", "09:00", 135),
      ("11:00", "09:15", 165),
      ("11:00", "09:45", 165),
    ]

    for (made, to, minutes) in moves {
      moved = move_start(ana, "t", local("2026-05-05T{to}"), at: local("2026-05-05T{made}"))
      expect moved.status() == 200
      expect timeline_on(ana, "2026-05-05").int_at("total.minutes.client") == minutes
    }
  })
}

test "a moved timer overlaps others by the priorities, and is held if it starts after its end"
    with scenarios {
  with_server(() => {
    ana = new_member(log_in("tere"), "ana")
    run_timer(ana, "books", "internal", local("2026-05-06T08:00"), local("2026-05-06T10:00"))
    run_timer(ana, "t", "client", local("2026-05-06T10:00"), local("2026-05-06T12:00"))
    _ = move_start(ana, "t", local("2026-05-06T09:00"), at: local("2026-05-06T13:00"))
    expect timeline_on(ana, "2026-05-06").json_at("total.minutes")
      == `{"client":180,"internal":60,"on_call":0,"leave":0}`

    held = move_start(ana, "t", local("2026-05-06T12:30"), at: local("2026-05-06T14:00"))
    expect held.text_at("status") == "held" and held.text_at("reason") == "stopped_before_start"
    expect held.text_at("start") == local("2026-05-06T12:30")
      and held.text_at("end") == local("2026-05-06T12:00")
    expect timeline_on(ana, "2026-05-06").json_at("total.minutes")
      == `{"client":0,"internal":120,"on_call":0,"leave":0}`
  })
}

test "a correction or a discard overrides even a later move" with scenarios {
  with_server(() => {
    ana = after_an_offline_day()
    _ = correct(
      ana,
      "t",
      "client",
      local("2026-05-04T10:00"),
      local("2026-05-04T16:00"),
      at: time.parse(local("2026-05-04T18:00")),
    )
    after_correction =
      move_start(ana, "t", local("2026-05-04T08:00"), at: local("2026-05-04T19:00"))
    expect after_correction.status() == 200
    expect timeline_on(ana, "2026-05-04").int_at("total.minutes.client") == 360

    _ = press(ana, "t", "discard", local("2026-05-04T20:00"))
    moved = move_start(ana, "t", local("2026-05-04T08:30"), at: local("2026-05-04T21:00"))
    expect moved.status() == 200 and moved.text_at("status") == "discarded"
  })
}

test "a move that's refused saves nothing" with scenarios {
  with_server(() => {
    (_, ana, beto) = new_cooperative()
    (nine, ten) = (local("2026-05-07T09:00"), local("2026-05-07T10:00"))
    _ = start_timer(ana, "t", "client", local("2026-05-07T09:30"))
    _ = press(ana, "stray", "stop", ten)
    _ = correct(ana, "by_hand", "client", nine, ten)
    paths = ["/timers", "/timers/t", "/timers/stray", "/timers/by_hand"]
    before = paths.map(path => ana.get(path).body)

    expect move_start(ana, "unknown", nine, at: ten).status() == 404
    expect move_start(beto, "t", nine, at: ten).status() == 404
    for id in ["stray", "by_hand"] {
      expect conflict(move_start(ana, id, nine, at: ten)) == "never_started"
    }

    bad = [
      press(ana, "t", "move", ten),
      move_start(ana, "t", "2026-05-07T10:00:01-03:00", at: ten),
      move_start(ana, "t", nine, at: "{Clock.now() + 6m}"),
      move_start(ana, "t", "1969-12-31T23:59:59Z", at: ten),
      move_start(ana, "t", nine, at: ten, device: ""),
    ]

    for reply in bad { expect reply.status() == 400 }
    expect bad[1].text_at("error") == "starts_after_move"
    expect paths.map(path => ana.get(path).body) == before
    expect beto.get("/timers").int_at("timers.size") == 0
    expect move_start(ana, "t", ten, at: ten).status() == 200
  })
}

test "time that's moved into a closed year is carried into the next, unless it closed with 0"
    with scenarios {
  (surplus, carried, payable) = each(("0.01", "30.00", "150.00"), ("0", "0.00", "120.00"))
  with_server(() => {
    (tere, ana, beto) = new_cooperative()
    _ = set_surplus(tere, 2026, "1000.00")
    run_timer(ana, "t", "client", local("2026-01-01T00:30"), local("2026-01-01T02:00"))
    if surplus != "0" { work_from_nine(beto, "t", "2025-03-04", hours: 1) }
    close_with_surplus(tere, 2025, surplus, ["", "", surplus])
    at_closing = reports_of([tere, ana], 2025)

    expect move_start(ana, "t", local("2025-12-31T23:30"), at: "{Clock.now()}").status() == 200
    expect reports_of([tere, ana], 2025) == at_closing
    expect line_of(ana, 2026) == ["120.00", carried, payable, "1000.00"]
  })
}

test "a move with a mistyped year holds a timer, even one that was confirmed" with scenarios {
  ending = each("stop", "confirm")
  with_server(() => {
    tere = log_in("tere")
    _ = start_timer(tere, "t", "client", local("2026-05-04T09:30"))
    _ = press(tere, "t", ending, local("2026-05-04T17:00"))
    mistyped = move_start(tere, "t", local("2025-05-04T09:00"), at: local("2026-05-04T18:00"))
    expect mistyped.status() == 200 and mistyped.text_at("reason") == "past_limit"
    expect client_minutes(tere, 2025) == 0 and client_minutes(tere, 2026) == 0

    _ = move_start(tere, "t", local("2026-05-04T09:00"), at: local("2026-05-04T18:01"))
    expect client_minutes(tere, 2026) == 480
  })
}

test "a confirmation covers only what its reply showed, though another device's clock is ahead"
    with scenarios {
  with_server(() => {
    ana = new_member(log_in("tere"), "ana")
    (pressed, confirmed) = (local("2026-06-08T09:00"), local("2026-06-11T10:01"))
    run_timer(ana, "t", "client", pressed, local("2026-06-11T09:00"))
    ahead = move_start(ana, "t", local("2026-06-10T20:00"), at: local("2026-06-11T10:04"))
    expect ahead.text_at("status") == "held"
    expect press(ana, "t", "confirm", confirmed).text_at("start") == local("2026-06-10T20:00")
    expect client_minutes(ana, 2026) == 780

    expect move_start(ana, "t", pressed, at: local("2026-06-11T11:00")).text_at("status") == "held"
    expect ana.get("/timers/t").text_at("timer.reason") == "past_limit"
    expect press(ana, "t", "confirm", confirmed).text_at("reason") == "past_limit"
    expect client_minutes(ana, 2026) == 0

    within = move_start(ana, "t", local("2026-06-10T20:30"), at: local("2026-06-11T11:30"))
    expect within.status() == 200
    expect client_minutes(ana, 2026) == 750
    expect move_start(ana, "t", pressed, at: local("2026-06-11T12:00")).text_at("status") == "held"
    expect press(ana, "t", "confirm", local("2026-06-11T12:05")).status() == 200
    expect client_minutes(ana, 2026) == 4_320
  })
}

test "a timer that's moved to another date keeps its limit" with scenarios {
  with_server(() => {
    tere = log_in("tere")
    _ = agree(tere, "2026-05-04", limit_minutes: 6_000)
    _ = agree(tere, "2026-05-05", limit_minutes: 120)
    run_timer(tere, "short", "client", local("2026-05-05T00:30"), local("2026-05-05T02:00"))
    short = move_start(tere, "short", local("2026-05-04T23:00"), at: local("2026-05-05T09:00"))
    expect short.text_at("reason") == "past_limit"
    expect press(tere, "short", "confirm", local("2026-05-05T09:01")).text_at("status") == "counted"

    run_timer(tere, "long", "client", local("2026-05-04T23:00"), local("2026-05-05T08:00"))
    long = move_start(tere, "long", local("2026-05-05T01:00"), at: local("2026-05-05T09:00"))
    expect long.text_at("status") == "counted"
  })
}

test "a timer that's still running is listed on the days that it's moved to" with scenarios {
  with_server(() => {
    tere = log_in("tere")
    _ = start_timer(tere, "t", "client", local("2026-05-05T00:30"))
    expect timeline_on(tere, "2026-05-04").int_at("timers.size") == 0
    _ = move_start(tere, "t", local("2026-05-04T23:30"), at: local("2026-05-05T01:00"))
    expect timeline_on(tere, "2026-05-04").text_at("timers.0.start") == local("2026-05-04T23:30")
  })
}

// ## Several devices, and failures

// Three devices each send one event for the same timer.
fn send_event(member: TestClient, device: Int) -> Reply {
  match device {
    0 => start_timer(member, "t", "client", local("2027-02-01T09:00"))
    1 => press(member, "t", "stop", local("2027-02-01T12:00"), "phone")
    else => press(member, "t", "stop", local("2027-02-01T11:00"), "tablet")
  }
}

test "devices that post at the same time, and twice, are each recorded once" with scenarios {
  with_server(() => {
    tere = log_in("tere")
    replies = simulate(only: [], () => tasks.map_index(6, i => send_event(tere, i % 3)))
    expect replies.all(reply => reply.status() == 200)
    expect tere.get("/timers/t").int_at("events.size") == 3 and client_minutes(tere) == 120
  })
}

test "of two different starts at the same time, only one is taken" with scenarios {
  with_server(() => {
    (tere, kinds) = (log_in("tere"), ["client", "leave"])
    statuses = simulate(only: [], () => {
      tasks.map_index(2, i => start_timer(tere, "t", kinds[i], local("2027-02-01T09:00")).status())
    })

    expect statuses.sorted() == [200, 409]
    expect tere.get("/timers/t").text_at("timer.kind")
      == kinds[if statuses[0] == 200 { 0 } else { 1 }]
  })
}

test "a confirmation that races its start counts only if the start was saved first" with scenarios {
  with_server(() => {
    (tere, end) = (log_in("tere"), local("2027-02-02T09:00"))
    _ = press(tere, "t", "stop", end)
    replies = simulate(only: [], () => tasks.map_index(2, i => match i {
      0 => press(tere, "t", "confirm", end)
      else => start_timer(tere, "t", "client", local("2027-02-01T09:00"))
    }))

    expect replies[1].text_at("reason") == "past_limit"
    expect (replies[0].status(), client_minutes(tere)) is (200, 1_440) | (409, 0)
  })
}

test "moves that race each other and a stop leave the latest start, and the end" with scenarios {
  with_server(() => {
    tere = log_in("tere")
    _ = start_timer(tere, "t", "client", local("2026-05-04T09:30"))
    (eight, nine) = (local("2026-05-04T08:00"), local("2026-05-04T09:00"))
    replies = simulate(only: [], () => tasks.map_index(5, i => match i {
      0 | 1 => move_start(tere, "t", nine, at: local("2026-05-04T11:00"))
      2 | 3 => move_start(tere, "t", eight, at: local("2026-05-04T10:00"), device: "tablet")
      else => press(tere, "t", "stop", local("2026-05-04T17:00"))
    }))

    expect replies.all(reply => reply.status() == 200)
    expect tere.get("/timers/t").int_at("events.size") == 4 and client_minutes(tere, 2026) == 480
  })
}

test "a confirmation that races a move vouches for it only if the move was saved first"
    with scenarios {
  with_server(() => {
    tere = log_in("tere")
    _ = start_timer(tere, "t", "client", local("2026-05-04T09:00"))
    replies = simulate(only: [], () => tasks.map_index(2, i => match i {
      0 => press(tere, "t", "confirm", local("2026-05-04T17:00"))
      else => move_start(tere, "t", local("2026-05-03T17:00"), at: local("2026-05-04T10:00"))
    }))

    expect replies.all(reply => reply.status() == 200)
    saved_first = tere.get("/timers/t").text_at("events.1.event")
    expect client_minutes(tere, 2026) == if saved_first == "move" { 1_440 } else { 0 }
  })
}

test "two handovers at the same time leave one treasurer" with scenarios {
  with_server(() => {
    tere = log_in("tere")
    for name in ["ana", "beto"] { _ = new_member(tere, name) }
    ids = [member_id(tere, 1), member_id(tere, 2)]
    statuses = simulate(only: [], () => tasks.map_index(2, i => hand_over(tere, ids[i]).status()))
    expect statuses.sorted() == [204, 403]
    expect tere.get("/members").body.count(`"is_treasurer":true`) == 1
  })
}

test "no code outlasts a handover that races its invitation or its use" with scenarios {
  with_server(() => {
    (tere, ana, _) = new_cooperative()
    (code, successor) = (invite(tere, "caro").text_at("code"), member_id(tere, 1))
    replies = simulate(only: [], () => tasks.map_index(3, i => match i {
      0 => invite(tere, "dani")
      1 => join(code, "caro password")
      else => {
        expect hand_over(tere, successor).status() == 204
        ana.get("/members")
      }
    }))

    // Caro is in only if she was by the time that the office had changed hands.
    had_joined = replies[2].text_at("members.3.standing") == "active"
    expect replies[1].status() == if had_joined { 204 } else { 403 }
    expect replies[0].status() == 403 or is_bad_code(replies[0].text_at("code"))
  })
}

test "whatever fails, a handover and the end of a code are saved together" with scenarios {
  set_time_limit(120s)
  with_server(() => {
    (tere, ana, _) = new_cooperative()
    (code, successor) = (invite(tere, "caro").text_at("code"), member_id(tere, 1))
    reply = simulate(() => hand_over(tere, successor))
    has_changed = ana.get("/members").json_at("members.1.is_treasurer") == "true"
    if reply.end is :status(204) { expect has_changed }
    expect join(code, "caro password").status() == if has_changed { 403 } else { 204 }
  })
}

test "time that races a closing is paid just once" with scenarios {
  with_server(() => {
    (tere, _, beto) = three_years_of_work()
    body = approval(tere, approved_for_2024)
    replies = simulate(only: [], () => tasks.map_index(3, i => match i {
      0 => press(beto, "held", "confirm", local("2027-02-01T09:00"))
      else => tere.post("/years/2024/close", body)
    }))

    expect replies[0].status() == 200 and replies[1].body == replies[2].body
    payable = [2024, 2025].map(year => column(tere, year, "payable_minutes")[2])
    if replies[1].status() == 200 {
      expect payable == ["300.00", "600.00"]
    } else {
      expect conflict(replies[1]) == "shares_differ" and payable == ["720.00", "180.00"]
    }
  })
}

test "of a closing and a surplus or an agreement that would move it, only one is taken"
    with scenarios {
  is_surplus = each(true, false)
  with_server(() => {
    (tere, _, _) = three_years_of_work()
    body = approval(tere, approved_for_2024)
    unpaid = `{"client":0,"internal":1,"on_call":1,"leave":1}`
    replies = simulate(only: [], () => tasks.map_index(2, i => match i {
      0 => tere.post("/years/2024/close", body)
      _ if is_surplus => set_surplus(tere, 2024, "2000")
      else => agree_weights(tere, "2024-02-01", unpaid)
    }))

    expect (replies[0].status(), replies[1].status()) is (200, 409) | (409, 201 | 204)
    expect (tere.get("/years/2024/shares").json_at("closed") != "null")
      == (replies[0].status() == 200)
  })
}

test "whatever fails, an accepted closing is kept and a retry gets the same reply" with scenarios {
  set_time_limit(120s)
  with_server(() => {
    (tere, _, _) = three_years_of_work()
    body = approval(tere, approved_for_2024)
    first = simulate(() => tere.post("/years/2024/close", body))
    saved = tere.get("/years/2024/shares")
    retry = tere.post("/years/2024/close", body)
    expect retry.status() == 200
    if first.end is :status(200) { expect saved.body == first.body and retry.body == first.body }
  })
}

test "whatever fails, an accepted event is kept and a retry doesn't add it again" with scenarios {
  with_server(() => {
    tere = log_in("tere")
    replies = simulate(() => tasks.map_index(3, i => send_event(tere, i)))

    // A call that was cut off has no status, so this matches on how it ended.
    saved = tere.get("/timers/t")
    for at, device in ["laptop", "phone", "tablet"] {
      if replies[at].end is :status(200) { expect saved.contains(device) }
    }

    for device in 0..3 { expect send_event(tere, device).status() == 200 }
    expect tere.get("/timers/t").int_at("events.size") == 3 and client_minutes(tere) == 120
  })
}

// ## What others can learn
// Each of these runs in two worlds where Ana's timers differ, and others have to be sent the same
// bytes by every route. Keep the dates close together. The library asks for timelines between them,
// and a test can only hold so many bytes of replies.

const reports: List<Text> = [
  "/years/2027/share?surplus=0.07",
  "/years/2027/shares?surplus=0.07",
  "/years/2027/chores",
  "/years/2026/shares",
  "/years/2025/shares",
  "/timeline?from=2027-02-01&to=2027-02-02",
  "/timers?status=held&limit=1",
]

// Returns Tere, Ana and Beto, under an agreement and with a surplus. Tere and Beto have worked,
// and 2026 is closed. It paid something, so its late time is carried.
fn cooperative_at_work() -> (TestClient, TestClient, TestClient) {
  (tere, ana, beto) = new_cooperative()
  work_from_nine(beto, "eve", "2026-12-31", hours: 1)
  close_with_surplus(tere, 2026, "1", ["", "", "1"])
  _ = agree(tere, "2027-02-01")
  _ = set_surplus(tere, 2027, "1000")
  _ = correct(tere, "t", "internal", local("2027-02-01T09:00"), local("2027-02-01T10:00"))
  _ = correct(beto, "t", "client", local("2027-02-01T09:00"), local("2027-02-01T16:00"))
  (tere, ana, beto)
}

// This and the next each come to two hours of client work, one of chores and a held timer.
fn work_one_morning(member: TestClient) -> Reply {
  _ = correct(member, "t", "client", local("2027-02-01T09:00"), local("2027-02-01T11:00"))
  _ = correct(member, "books", "internal", local("2027-02-01T11:00"), local("2027-02-01T12:00"))
  start_timer(member, "forgotten", "client", local("2027-02-01T12:00"))
}

fn work_one_night(member: TestClient) -> Reply {
  _ = start_timer(member, "outage", "client", local("2027-02-01T23:45"))
  _ = move_start(member, "outage", local("2027-02-01T23:30"), at: local("2027-02-01T23:50"))
  _ = press(member, "outage", "stop", local("2027-02-02T01:00"), "tablet")
  _ = correct(member, "servers", "internal", local("2027-02-02T00:00"), local("2027-02-02T02:00"))
  _ = correct(member, "call", "client", local("2027-02-02T03:00"), local("2027-02-02T03:30"))
  _ = correct(member, "doctor", "leave", local("2027-02-02T09:00"), local("2027-02-02T12:00"))
  _ = press(member, "doctor", "discard", "{Clock.now()}")
  press(member, "stray", "stop", local("2027-02-02T09:00"))
}

// Ana has a timer with this id in just one of the worlds.
fn try_moving(outsider: TestClient, id: Str) {
  moved = move_start(outsider, id, local("2027-02-01T23:00"), at: local("2027-02-02T09:00"))
  expect moved.status() == 404
}

test "the treasurer learns no more of a member's timers than their yearly totals" with scenarios {
  set_time_limit(120s)
  two_worlds.run(with_server, worlds => {
    (tere, ana, beto) = cooperative_at_work()
    _ = worlds.secretly_either(
      owner: ana,
      outsiders: [tere, beto, anonymous()],
      () => work_one_morning(ana),
      () => work_one_night(ana),
    )
    for outsider in [tere, beto] { try_moving(outsider, "outage") }
    expect tere.delete("/agreements/{agree(tere, "2027-03-02").text_at("id")}").status() == 204
    worlds.also_get(reports)
  })
}

test "another member learns nothing of them but what they add to the weighted time" with scenarios {
  set_time_limit(120s)
  two_worlds.run(with_server, worlds => {
    (_, ana, beto) = cooperative_at_work()
    _ = worlds.secretly_either(
      owner: ana,
      outsiders: [beto],
      () => work_one_night(ana),  // 120 * 1 + 60 * 0.8 = 336 * 0.5
      () => correct(ana, "ill", "leave", local("2027-02-02T09:00"), local("2027-02-02T14:36")),
    )
    try_moving(beto, "outage")
    worlds.also_get(reports)
  })
}

test "nobody else learns more of a member's late time than its weighted minutes" with scenarios {
  set_time_limit(120s)
  two_worlds.run(with_server, worlds => {
    (tere, ana, beto) = cooperative_at_work()
    _ = worlds.secretly_either(
      owner: ana,
      outsiders: [tere, beto],
      () => correct(ana, "late", "client", local("2026-12-31T09:00"), local("2026-12-31T10:00")),
      () => correct(ana, "books", "internal", local("2026-12-30T20:00"), local("2026-12-30T21:00")),
    )
    expect column(tere, 2027, "carried_minutes") == ["0.00", "60.00", "0.00"]
    expect close(tere, 2026, ["", "", "1"]).status() == 200
    expect tere.delete("/agreements/{agree(tere, "2027-03-02").text_at("id")}").status() == 204
    for outsider in [tere, beto] { try_moving(outsider, "late") }
    worlds.also_get(reports + ["/years/2026/share", "/years/2026/chores"])
  })
}

// ## Every route

// The library calls whatever a server keeps apart a customer, which here is one member.
fn set_up_member(name: Str) -> Customer {
  tere = log_in("tere")
  (member, spare) = (new_member(tere, name), log_in(name))
  _ = agree(tere, "2027-01-01", leave_hours: office_hours)
  for first, kind in kind_names {
    _ = agree(tere, "2026-01-01", priorities: priorities_from(first))
    _ = start_timer(member, "{name}-{kind}", kind, local("2027-02-02T09:00"))
    _ = correct(member, "{name}-{kind}", kind, local("2027-02-02T09:00"), local("2027-02-02T10:00"))
  }

  _ = tere.delete("/agreements/{agree(tere, "2028-01-01").text_at("id")}")
  _ = start_timer(member, "{name}-1", "client", local("2027-02-01T09:00"))
  earlier = local("2027-02-01T08:30")
  _ = move_start(member, "{name}-1", earlier, at: local("2027-02-01T10:00"), device: name)
  _ = press(member, "{name}-1", "stop", local("2027-02-01T23:00"), name)
  _ = press(member, "{name}-1", "confirm", local("2027-02-02T09:00"), name)
  _ = correct(member, "{name}-2", "internal", local("2027-02-01T08:00"), local("2027-02-01T10:00"))
  _ = start_timer(member, "{name}-3", "on_call", local("2027-02-03T09:00"))
  _ = press(member, "{name}-3", "discard", local("2027-02-03T10:00"), name)
  _ = set_surplus(tere, 2027, "1000")

  // Each member's set-up closes another year, and leaves the one after it ready to close.
  year = if tere.get("/years/2023/shares").json_at("closed") == "null" { 2023 } else { 2024 }
  for ready in [year, year + 1] { _ = set_surplus(tere, ready, "0") }
  expect close(tere, year, ["0", "0"]).status() == 200
  _ = close(tere, year + 1, ["0", "1"])

  _ = member.get("/years/2027/share")
  _ = tere.get("/years/2027/shares")
  _ = tere.get("/years/2027/shares?surplus=5")
  _ = tere.get("/years/2027/chores")
  _ = member.get("/timeline?from=2027-02-01&to=2027-02-03")
  Customer {
    people: [member],
    staff: [tere],
    staff_only: [
      "POST /agreements",
      "DELETE /agreements/:id",
      "POST /members",
      "PUT /members/:id/access",
      "PUT /years/:year/surplus",
      "POST /years/:year/close",
      "GET /years/:year/shares",
      "GET /years/:year/chores",
    ],
    leavers: [(spare, spare.new_request("POST", "/logout", ""))],
  }
}

test "each route keeps members apart" with scenarios {
  set_time_limit(5m)
  access_test.run(with_server, set_up_member, [
    :shared("GET /agreements"),
    :shared("GET /members"),
    :shared_reply("GET /years/:year/share"),  // It depends on others' totals, as tested above.
    :shared_input("POST /timers/*", "id"),  // Anyone may start their own timer under any id.
    :shared_input("POST /join", "code"),  // An invitation works for whoever holds its code.
    :untested("PUT /treasurer"),  // It would unseat the test's treasurer, so it has its own scene.
  ])
}

test "no sequence of requests breaks a rule" (seed: request_search.Seed) with scenarios {
  set_time_limit(120s)
  request_search.run(with_server, seed, set_up_member)
}
