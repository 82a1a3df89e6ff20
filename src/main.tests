// These tests run the real server on a simulated network, disk and clock. Each begins on Monday
// 2027-03-01, just after 06:00 in Buenos Aires.
import tasks
import time
import server/access_test { Customer }
import server/request_search
import server/scenarios { Reply, TestClient, anonymous, kill, start, wait }
import server/two_worlds
import ./scenes/common {
  agree, agree_weights, approval, approved_for_2024, client_minutes, close, close_with_surplus,
  column, conflict, correct, enter_client_work, hand_over, invite, is_bad_code, join, kind_names,
  line_of, local, log_in, member_id, move_start, new_cooperative, new_member, office_hours, press,
  priorities_from, reports_of, run_timer, set_access, set_surplus, share_in_2026, start_timer,
  three_years_of_work, work_from_nine,
}

// Tere is the treasurer.
pub fn with_server(scene: fn()) {
  settings = ["TREASURER_NAME=tere", "TREASURER_PASSWORD=tere password"]
  scenarios.run(main, settings: settings, scene)
}

// ## Shares

test "the surplus divides by weighted time, and a held timer joins in once it's confirmed"
    with scenarios {
  with_server(() => {
    (tere, ana, beto) = new_cooperative()
    _ = invite(tere, "caro")
    _ = agree(tere, "2027-01-01")
    _ = correct(ana, "t", "client", local("2027-02-01T09:00"), local("2027-02-01T12:00"))
    _ = correct(beto, "t", "on_call", local("2027-02-01T09:00"), local("2027-02-01T15:00"))
    _ = start_timer(beto, "long", "on_call", local("2027-02-02T00:00"))
    _ = press(beto, "long", "stop", local("2027-02-02T18:00"))
    expect set_surplus(ana, 2027, "1000").status() == 403
    expect set_surplus(tere, 2027, "1000").status() == 204

    all = tere.get("/years/2027/shares")
    expect all.int_at("members.size") == 3 and all.json_at("total_weighted_minutes") == "270.00"
    expect all.json_at("members.0.share") == "0.00" and all.json_at("members.1.share") == "666.67"
    expect all.json_at("members.2.share") == "333.33" and all.int_at("members.2.held_timers") == 1

    _ = press(beto, "long", "confirm", "{Clock.now()}")
    own = beto.get("/years/2027/share")
    expect own.json_at("member.share") == "666.67" and own.int_at("member.held_timers") == 0
    expect not own.contains("ana") and beto.get("/years/2027/shares").status() == 403

    // Beto keeps what he's earned when he leaves.
    _ = set_access(tere, member_id(tere, 2), false)
    expect tere.get("/years/2027/shares").json_at("members.2.share") == "666.67"
  })
}

test "the reports count each held timer, of any year and whyever it's held" with scenarios {
  with_server(() => {
    tere = log_in("tere")
    for id in ["forgotten", "twin"] {
      _ = start_timer(tere, id, "client", local("2027-02-01T09:00"))
    }

    _ = press(tere, "stray", "stop", "2025-05-05T12:00:00Z")
    _ = start_timer(tere, "running", "client", "{Clock.now()}")
    _ = correct(tere, "counted", "internal", local("2027-02-01T09:00"), local("2027-02-01T10:00"))

    expect tere.get("/years/2027/share").int_at("member.held_timers") == 3
    expect tere.get("/years/2027/shares").int_at("members.0.held_timers") == 3
    expect tere.get("/years/2027/chores").int_at("members.0.held_timers") == 3
  })
}

test "a share needs a surplus and some work, and a member can try out any surplus" with scenarios {
  with_server(() => {
    tere = log_in("tere")
    ana = new_member(tere, "ana")
    expect ana.get("/years/2027/share?surplus=5").json_at("member.share") == "null"

    for member in [ana, tere] {
      _ = correct(member, "t", "client", local("2027-02-01T09:00"), local("2027-02-01T10:00"))
    }

    expect ana.get("/years/2027/share").json_at("member.share") == "null"

    // Tere's account is older, so she gets the odd cent.
    expect ana.get("/years/2027/share?surplus=10.01").json_at("member.share") == "5.00"
    expect tere.get("/years/2027/share?surplus=10.01").json_at("member.share") == "5.01"
    expect ana.get("/years/2026/share?surplus=10.01").json_at("member.share") == "null"
    for amount in ["-1", "0.001", "10000000000000"] {
      expect set_surplus(tere, 2027, amount).status() == 400
      expect ana.get("/years/2027/share?surplus={amount}").status() == 400
    }
  })
}

test "leftover cents go to the largest remainders, and in a tie to whoever was invited first"
    with scenarios {
  with_server(() => {
    tere = log_in("tere")
    code = invite(tere, "zoe").text_at("code")
    (beto, ana) = (new_member(tere, "beto"), new_member(tere, "ana"))
    _ = join(code, "zoe password")
    people = [tere, log_in("zoe"), beto, ana]
    for at, end in ["07:00", "01:00", "01:00", "01:00"] {
      _ = correct(people[at], "t", "client", local("2027-02-01T00:00"), local("2027-02-01T{end}"))
    }

    // The exact parts are 4.2, 0.6, 0.6 and 0.6 cents, so rounding each would pay out 7.
    all = tere.get("/years/2027/shares?surplus=0.06")
    for at, share in ["0.04", "0.01", "0.01", "0.00"] {
      own = people[at].get("/years/2027/share?surplus=0.06")
      expect own.json_at("member.share") == share
      expect own.json_at("member") == all.json_at("members.{at}")
    }
  })
}

// ## Chores

test "the treasurer sees how the credited chores are spread" with scenarios {
  with_server(() => {
    (tere, ana, beto) = new_cooperative()
    _ = correct(ana, "books", "internal", local("2027-02-01T09:00"), local("2027-02-01T11:00"))
    _ = correct(ana, "call", "client", local("2027-02-01T10:00"), local("2027-02-01T11:00"))
    _ = correct(beto, "servers", "internal", local("2027-02-01T09:00"), local("2027-02-01T12:00"))

    spread = tere.get("/years/2027/chores")
    expect spread.int_at("chore_minutes") == 240 and spread.json_at("gini") == "0.250"
    expect spread.text_at("members.0.name") == "beto"
    expect spread.json_at("members.0.percent_of_all_chores") == "75.0"
    expect spread.json_at("members.1.percent_of_own_work") == "50.0"
    expect tere.get("/years/2026/chores").json_at("gini") == "null"
    expect ana.get("/years/2027/chores").status() == 403
  })
}

// ## Closing a year

test "the treasurer closes a year with the shares in its report, and may send that again"
    with scenarios {
  with_server(() => {
    (tere, ana, _) = three_years_of_work()
    open = tere.get("/years/2024/shares")
    expect close(ana, 2024, approved_for_2024).status() == 403
    expect conflict(close(tere, 2027, [])) == "not_over"
    expect conflict(close(tere, 2023, [])) == "no_surplus"
    for amount in ["-1", "0.001", "10000000000000", `"x"`] {
      expect close(tere, 2024, [amount, "666.67", "333.33"]).status() == 400
    }

    expect tere.post("/years/2024/close", "\{}").status() == 400
    expect conflict(close(tere, 2024, ["", "666.66", "333.34"])) == "shares_differ"
    expect conflict(close(tere, 2024, ["", "666.67"])) == "shares_differ"
    expect conflict(close(tere, 2024, ["", "666.67", "null"])) == "shares_differ"
    expect tere.get("/years/2024/shares").body == open.body and open.json_at("closed") == "null"

    closed = close(tere, 2024, approved_for_2024)
    expect closed.status() == 200 and closed.text_at("closed.by") == member_id(tere, 0)
    expect closed.text_at("closed.at").starts_with("2027-03-01T09:00")
    expect closed.body.replace(closed.json_at("closed"), "null") == open.body
    expect tere.get("/years/2024/shares").body == closed.body
    expect ana.get("/years/2024/share").json_at("closed") == closed.json_at("closed")

    wait(1h)
    expect close(tere, 2024, ["0.00", "666.67", "333.33"]).body == closed.body
    _ = hand_over(tere, member_id(tere, 1))
    expect close(log_in("ana"), 2024, ["null", "666.67", "333.33"]).body == closed.body
  })
}

test "years close once each, and in order" with scenarios {
  with_server(() => {
    (tere, _, _) = three_years_of_work()
    first = close(tere, 2024, approved_for_2024)
    expect conflict(close(tere, 2024, ["", "666.66", "333.34"])) == "year_closed"
    for year in [2023, 2026] { expect conflict(close(tere, year, [])) == "out_of_order" }
    expect conflict(close(tere, 2027, [])) == "not_over"
    expect column(tere, 2025, "share") == ["0.00", "400.00", "600.00"]
    expect close(tere, 2025, ["", "400", "600"]).status() == 200
    expect close(tere, 2024, approved_for_2024).body == first.body
  })
}

test "a closed year takes no other surplus or agreement, and the years around it stay open"
    with scenarios {
  with_server(() => {
    (tere, ana, _) = three_years_of_work()
    _ = close(tere, 2024, approved_for_2024)
    refused = [
      set_surplus(tere, 2024, "5"),
      set_surplus(tere, 2024, "1000.00"),
      tere.get("/years/2024/shares?surplus=5"),
      ana.get("/years/2024/share?surplus=5"),
      new_member(tere, "caro").get("/years/2024/share?surplus=5"),
      agree_weights(tere, "2024-12-31"),
      agree_weights(tere, "2023-01-01"),
    ]

    for reply in refused { expect conflict(reply) == "year_closed" }
    expect tere.get("/agreements").int_at("agreements.size") == 2
    expect agree_weights(tere, "2025-01-01").status() == 201
    for year in [2023, 2025] {
      expect set_surplus(tere, year, "5").status() == 204
      expect ana.get("/years/{year}/share?surplus=7").json_at("surplus") == "7.00"
    }
  })
}

test "a year can be closed from midnight in Buenos Aires" with scenarios {
  with_server(() => {
    midnight = time.parse(local("2028-01-01T00:00")) else panic("that's a time")
    wait(midnight - Clock.now() - 1m, jumps: 1)
    tere = log_in("tere")
    _ = set_surplus(tere, 2027, "0")
    expect conflict(close(tere, 2027, [])) == "not_over"
    wait(1m)
    expect close(tere, 2027, []).status() == 200
  })
}

test "a year with no time closes only with a surplus of 0" with scenarios {
  with_server(() => {
    tere = log_in("tere")
    _ = set_surplus(tere, 2024, "1000.00")
    expect conflict(close(tere, 2024, [])) == "shares_differ"
    expect conflict(close(tere, 2024, ["1000.00"])) == "shares_differ"
    _ = set_surplus(tere, 2024, "0")
    closed = close(tere, 2024, [])
    expect closed.status() == 200 and closed.json_at("members.0.share") == "null"
    expect tere.get("/years/2024/share").json_at("member.share") == "null"
  })
}

test "someone who hadn't joined can't be named in a closing, and has no share of that year"
    with scenarios {
  with_server(() => {
    (tere, _, _) = three_years_of_work()
    code = invite(tere, "caro").text_at("code")
    expect conflict(close(tere, 2024, approved_for_2024 + ["0"])) == "shares_differ"
    closed = close(tere, 2024, approved_for_2024)

    _ = join(code, "caro password")
    expect log_in("caro").get("/years/2024/share").status() == 404
    expect conflict(close(tere, 2024, approved_for_2024 + ["null"])) == "year_closed"
    expect close(tere, 2024, approved_for_2024).body == closed.body
  })
}

test "a closing has room to name 30,000 members" with scenarios {
  with_server(() => {
    entries = List.filled_by(30_000, n => "\"m{n.zero_pad(32)}\":9999999999999.99")
    body = `{"shares":{` + entries.join(",") + "}}"
    tere = log_in("tere")
    _ = set_surplus(tere, 2024, "0")
    expect conflict(tere.post("/years/2024/close", body)) == "shares_differ"
  })
}

test "a closed year's reports stay as they were, while its timelines change" with scenarios {
  with_server(() => {
    (tere, ana, beto) = three_years_of_work()
    chores = tere.get("/years/2024/chores").body
    _ = close(tere, 2024, approved_for_2024)
    at_closing = reports_of([tere, ana, beto], 2024)

    expect press(beto, "held", "confirm", "{Clock.now()}").status() == 200
    expect press(ana, "2024", "discard", "{Clock.now()}").status() == 200
    period = "/timeline?from=2024-03-04&to=2024-03-05"
    expect beto.get(period).int_at("total.minutes.internal") == 840
    expect ana.get(period).int_at("total.minutes.client") == 0

    kill()
    start([])
    expect reports_of([tere, ana, beto], 2024) == at_closing and at_closing.has(chores)
    expect column(tere, 2024, "held_timers") == ["0", "0", "1"]
  })
}

// ## Late time

test "late time is paid or taken back in the year after the latest closed one" with scenarios {
  with_server(() => {
    (tere, ana, beto) = three_years_of_work()
    people = [tere, ana, beto]
    _ = close(tere, 2024, approved_for_2024)
    of_2024 = reports_of(people, 2024)

    // Beto's chores are carried at the weight that they had in 2024.
    _ = press(beto, "held", "confirm", "{Clock.now()}")
    expect line_of(beto, 2025) == ["180.00", "420.00", "600.00", "833.33"]
    expect line_of(ana, 2025) == ["120.00", "0.00", "120.00", "166.67"]
    expect tere.get("/years/2025/shares").json_at("total_weighted_minutes") == "720.00"
    expect tere.get("/years/2025/chores").int_at("chore_minutes") == 0
    expect conflict(close(tere, 2025, ["", "400.00", "600.00"])) == "shares_differ"
    expect column(tere, 2026, "share") == ["0.00", "625.00", "375.00"]
    for year in [2023, 2026] {
      expect column(tere, year, "carried_minutes") == ["0.00", "0.00", "0.00"]
    }

    // It takes two years to take back what Ana discards.
    _ = press(ana, "2024", "discard", "{Clock.now()}")
    expect line_of(ana, 2025) == ["120.00", "-600.00", "0.00", "0.00"]
    expect close(tere, 2025, ["", "", "1000.00"]).status() == 200
    expect column(tere, 2025, "carried_minutes") == ["0.00", "-600.00", "420.00"]
    expect line_of(ana, 2026) == ["600.00", "-480.00", "120.00", "250.00"]
    expect line_of(beto, 2026) == ["360.00", "0.00", "360.00", "750.00"]
    of_2025 = reports_of(people, 2025)

    // Time that's moved to an open year, or entered again, isn't paid again.
    enter_client_work(beto, "2025", "2026-03-05T08:00", "2026-03-05T11:00")
    enter_client_work(beto, "again", "2024-03-04T08:00", "2024-03-04T13:00")
    expect line_of(beto, 2026) == ["540.00", "-180.00", "360.00", "750.00"]

    caro = new_member(tere, "caro")
    enter_client_work(caro, "eve", "2025-12-31T23:00", "2026-01-01T01:00")
    expect caro.get("/years/2025/share").status() == 404
    expect line_of(caro, 2026) == ["60.00", "60.00", "120.00", "200.00"]
    expect column(tere, 2026, "share") == ["0.00", "200.00", "600.00", "200.00"]

    of_2026 = reports_of(people, 2026)
    kill()
    start([])
    expect [2024, 2025, 2026].map(year => reports_of(people, year)) == [of_2024, of_2025, of_2026]
  })
}

test "nothing is carried from before the first closed year" with scenarios {
  with_server(() => {
    (tere, ana, _) = three_years_of_work()
    _ = close(tere, 2025, ["", "400.00", "600.00"])
    enter_client_work(ana, "eve", "2024-12-31T22:00", "2025-01-01T00:01")
    expect line_of(ana, 2024) == ["720.00", "0.00", "720.00", "705.88"]
    expect column(tere, 2026, "carried_minutes") == ["0.00", "1.00", "0.00"]
  })
}

test "someone who has left is still paid for late time" with scenarios {
  with_server(() => {
    (tere, _, beto) = three_years_of_work()
    _ = close(tere, 2026, ["", "625.00", "375.00"])
    enter_client_work(beto, "late", "2026-12-01T08:00", "2026-12-01T09:00")
    _ = set_access(tere, member_id(tere, 2), false)
    _ = set_surplus(tere, 2027, "10")
    expect column(tere, 2027, "share") == ["0.00", "0.00", "10.00"]
  })
}

test "a year whose time is all taken back has no shares" with scenarios {
  with_server(() => {
    (tere, ana, beto) = three_years_of_work()
    _ = close(tere, 2024, approved_for_2024)
    for member in [ana, beto] { _ = press(member, "2024", "discard", "{Clock.now()}") }
    expect column(tere, 2025, "share") == ["null", "null", "null"]
    expect conflict(close(tere, 2025, [])) == "shares_differ"
    _ = set_surplus(tere, 2025, "0")
    expect close(tere, 2025, []).status() == 200
    expect column(tere, 2026, "carried_minutes") == ["0.00", "-480.00", "-120.00"]
  })
}

// ## A year that closed with 0

test "time that's corrected out of a year that closed with 0 isn't taken back" with scenarios {
  with_server(() => {
    (tere, ana, beto) = new_cooperative()
    _ = set_surplus(tere, 2026, "1000.00")
    work_from_nine(ana, "t", "2025-01-05", hours: 8)
    work_from_nine(beto, "t", "2026-01-05", hours: 8)
    close_with_surplus(tere, 2025, "0")
    at_closing = reports_of([tere, ana, beto], 2025)

    work_from_nine(ana, "t", "2026-01-05", hours: 8)
    expect reports_of([tere, ana, beto], 2025) == at_closing
    for member in [ana, beto] {
      expect line_of(member, 2026) == ["480.00", "0.00", "480.00", "500.00"]
    }
  })
}

test "late time is carried from a year that paid a cent, but not from one that closed with 0"
    with scenarios {
  surplus = each("0", "0.01")
  with_server(() => {
    (tere, ana, beto) = new_cooperative()
    _ = set_surplus(tere, 2026, "1000.00")
    work_from_nine(beto, "on_time", "2025-03-04", hours: 8)
    for member in [ana, beto] { work_from_nine(member, "t", "2026-01-05", hours: 8) }
    close_with_surplus(tere, 2025, surplus, ["", "", surplus])

    for (member, hours) in [(ana, 8), (new_member(tere, "caro"), 4)] {
      work_from_nine(member, "late", "2025-03-04", hours)
      shown = member.get("/timeline?from=2025-03-04&to=2025-03-04")
      expect shown.int_at("total.minutes.client") == 60 * hours
    }

    (carried, shares) = (column(tere, 2026, "carried_minutes"), column(tere, 2026, "share"))
    if surplus == "0" {
      expect carried == ["0.00", "0.00", "0.00", "0.00"]
      expect shares == ["0.00", "500.00", "500.00", "0.00"]
    } else {
      expect carried == ["0.00", "480.00", "0.00", "240.00"]
      expect shares == ["0.00", "571.43", "285.71", "142.86"]
    }
  })
}

test "changes to an earlier year are carried into and past one that closed with 0" with scenarios {
  with_server(() => {
    (tere, ana, beto) = new_cooperative()
    _ = set_surplus(tere, 2026, "1000.00")
    for (year, hours) in [(2024, 10), (2025, 2), (2026, 10)] {
      work_from_nine(ana, "{year}", "{year}-03-04", hours)
    }

    work_from_nine(beto, "2026", "2026-03-04", hours: 6)
    close_with_surplus(tere, 2024, "1000.00", ["", "1000.00"])
    _ = press(ana, "2024", "discard", "{Clock.now()}")
    close_with_surplus(tere, 2025, "0")
    expect line_of(ana, 2026) == ["600.00", "-480.00", "120.00", "250.00"]

    expect press(ana, "2025", "discard", "{Clock.now()}").text_at("status") == "discarded"
    expect line_of(ana, 2026) == ["600.00", "-480.00", "120.00", "250.00"]

    work_from_nine(beto, "late", "2024-03-05", hours: 2)
    expect line_of(beto, 2026) == ["360.00", "120.00", "480.00", "800.00"]
    expect share_in_2026(ana) == "200.00"
  })
}

test "time that's moved into a closed year is carried into the next, unless it closed with 0"
    with scenarios {
  (surplus, carried, payable) = each(("0.01", "30.00", "150.00"), ("0", "0.00", "120.00"))
  with_server(() => {
    (tere, ana, beto) = new_cooperative()
    _ = set_surplus(tere, 2026, "1000.00")
    run_timer(ana, "t", "client", local("2026-01-01T00:30"), local("2026-01-01T02:00"))
    if surplus != "0" { work_from_nine(beto, "t", "2025-03-04", hours: 1) }
    close_with_surplus(tere, 2025, surplus, ["", "", surplus])
    at_closing = reports_of([tere, ana], 2025)

    expect move_start(ana, "t", local("2025-12-31T23:30"), at: "{Clock.now()}").status() == 200
    expect reports_of([tere, ana], 2025) == at_closing
    expect line_of(ana, 2026) == ["120.00", carried, payable, "1000.00"]
  })
}

// ## Several devices, and failures

// Three devices each send one event for the same timer.
fn send_event(member: TestClient, device: Int) -> Reply {
  match device {
    0 => start_timer(member, "t", "client", local("2027-02-01T09:00"))
    1 => press(member, "t", "stop", local("2027-02-01T12:00"), "phone")
    else => press(member, "t", "stop", local("2027-02-01T11:00"), "tablet")
  }
}

test "devices that post at the same time, and twice, are each recorded once" with scenarios {
  with_server(() => {
    tere = log_in("tere")
    replies = simulate(only: [], () => tasks.map_index(6, i => send_event(tere, i % 3)))
    expect replies.all(reply => reply.status() == 200)
    expect tere.get("/timers/t").int_at("events.size") == 3 and client_minutes(tere) == 120
  })
}

test "of two different starts at the same time, only one is taken" with scenarios {
  with_server(() => {
    (tere, kinds) = (log_in("tere"), ["client", "leave"])
    statuses = simulate(only: [], () => {
      tasks.map_index(2, i => start_timer(tere, "t", kinds[i], local("2027-02-01T09:00")).status())
    })

    expect statuses.sorted() == [200, 409]
    expect tere.get("/timers/t").text_at("timer.kind")
      == kinds[if statuses[0] == 200 { 0 } else { 1 }]
  })
}

test "a confirmation that races its start counts only if the start was saved first" with scenarios {
  with_server(() => {
    (tere, end) = (log_in("tere"), local("2027-02-02T09:00"))
    _ = press(tere, "t", "stop", end)
    replies = simulate(only: [], () => tasks.map_index(2, i => match i {
      0 => press(tere, "t", "confirm", end)
      else => start_timer(tere, "t", "client", local("2027-02-01T09:00"))
    }))

    expect replies[1].text_at("reason") == "past_limit"
    expect (replies[0].status(), client_minutes(tere)) is (200, 1_440) | (409, 0)
  })
}

test "moves that race each other and a stop leave the latest start, and the end" with scenarios {
  with_server(() => {
    tere = log_in("tere")
    _ = start_timer(tere, "t", "client", local("2026-05-04T09:30"))
    (eight, nine) = (local("2026-05-04T08:00"), local("2026-05-04T09:00"))
    replies = simulate(only: [], () => tasks.map_index(5, i => match i {
      0 | 1 => move_start(tere, "t", nine, at: local("2026-05-04T11:00"))
      2 | 3 => move_start(tere, "t", eight, at: local("2026-05-04T10:00"), device: "tablet")
      else => press(tere, "t", "stop", local("2026-05-04T17:00"))
    }))

    expect replies.all(reply => reply.status() == 200)
    expect tere.get("/timers/t").int_at("events.size") == 4 and client_minutes(tere, 2026) == 480
  })
}

test "a confirmation that races a move vouches for it only if the move was saved first"
    with scenarios {
  with_server(() => {
    tere = log_in("tere")
    _ = start_timer(tere, "t", "client", local("2026-05-04T09:00"))
    replies = simulate(only: [], () => tasks.map_index(2, i => match i {
      0 => press(tere, "t", "confirm", local("2026-05-04T17:00"))
      else => move_start(tere, "t", local("2026-05-03T17:00"), at: local("2026-05-04T10:00"))
    }))

    expect replies.all(reply => reply.status() == 200)
    saved_first = tere.get("/timers/t").text_at("events.1.event")
    expect client_minutes(tere, 2026) == if saved_first == "move" { 1_440 } else { 0 }
  })
}

test "two handovers at the same time leave one treasurer" with scenarios {
  with_server(() => {
    tere = log_in("tere")
    for name in ["ana", "beto"] { _ = new_member(tere, name) }
    ids = [member_id(tere, 1), member_id(tere, 2)]
    statuses = simulate(only: [], () => tasks.map_index(2, i => hand_over(tere, ids[i]).status()))
    expect statuses.sorted() == [204, 403]
    expect tere.get("/members").body.count(`"is_treasurer":true`) == 1
  })
}

test "no code outlasts a handover that races its invitation or its use" with scenarios {
  with_server(() => {
    (tere, ana, _) = new_cooperative()
    (code, successor) = (invite(tere, "caro").text_at("code"), member_id(tere, 1))
    replies = simulate(only: [], () => tasks.map_index(3, i => match i {
      0 => invite(tere, "dani")
      1 => join(code, "caro password")
      else => {
        expect hand_over(tere, successor).status() == 204
        ana.get("/members")
      }
    }))

    // Caro is in only if she was by the time that the office had changed hands.
    had_joined = replies[2].text_at("members.3.standing") == "active"
    expect replies[1].status() == if had_joined { 204 } else { 403 }
    expect replies[0].status() == 403 or is_bad_code(replies[0].text_at("code"))
  })
}

test "whatever fails, a handover and the end of a code are saved together" with scenarios {
  set_time_limit(120s)
  with_server(() => {
    (tere, ana, _) = new_cooperative()
    (code, successor) = (invite(tere, "caro").text_at("code"), member_id(tere, 1))
    reply = simulate(() => hand_over(tere, successor))
    has_changed = ana.get("/members").json_at("members.1.is_treasurer") == "true"
    if reply.end is :status(204) { expect has_changed }
    expect join(code, "caro password").status() == if has_changed { 403 } else { 204 }
  })
}

test "time that races a closing is paid just once" with scenarios {
  with_server(() => {
    (tere, _, beto) = three_years_of_work()
    body = approval(tere, approved_for_2024)
    replies = simulate(only: [], () => tasks.map_index(3, i => match i {
      0 => press(beto, "held", "confirm", local("2027-02-01T09:00"))
      else => tere.post("/years/2024/close", body)
    }))

    expect replies[0].status() == 200 and replies[1].body == replies[2].body
    payable = [2024, 2025].map(year => column(tere, year, "payable_minutes")[2])
    if replies[1].status() == 200 {
      expect payable == ["300.00", "600.00"]
    } else {
      expect conflict(replies[1]) == "shares_differ" and payable == ["720.00", "180.00"]
    }
  })
}

test "of a closing and a surplus or an agreement that would move it, only one is taken"
    with scenarios {
  is_surplus = each(true, false)
  with_server(() => {
    (tere, _, _) = three_years_of_work()
    body = approval(tere, approved_for_2024)
    unpaid = `{"client":0,"internal":1,"on_call":1,"leave":1}`
    replies = simulate(only: [], () => tasks.map_index(2, i => match i {
      0 => tere.post("/years/2024/close", body)
      _ if is_surplus => set_surplus(tere, 2024, "2000")
      else => agree_weights(tere, "2024-02-01", unpaid)
    }))

    expect (replies[0].status(), replies[1].status()) is (200, 409) | (409, 201 | 204)
    expect (tere.get("/years/2024/shares").json_at("closed") != "null")
      == (replies[0].status() == 200)
  })
}

test "whatever fails, an accepted closing is kept and a retry gets the same reply" with scenarios {
  set_time_limit(120s)
  with_server(() => {
    (tere, _, _) = three_years_of_work()
    body = approval(tere, approved_for_2024)
    first = simulate(() => tere.post("/years/2024/close", body))
    saved = tere.get("/years/2024/shares")
    retry = tere.post("/years/2024/close", body)
    expect retry.status() == 200
    if first.end is :status(200) { expect saved.body == first.body and retry.body == first.body }
  })
}

test "whatever fails, an accepted event is kept and a retry doesn't add it again" with scenarios {
  with_server(() => {
    tere = log_in("tere")
    replies = simulate(() => tasks.map_index(3, i => send_event(tere, i)))

    // A call that was cut off has no status, so this matches on how it ended.
    saved = tere.get("/timers/t")
    for at, device in ["laptop", "phone", "tablet"] {
      if replies[at].end is :status(200) { expect saved.contains(device) }
    }

    for device in 0..3 { expect send_event(tere, device).status() == 200 }
    expect tere.get("/timers/t").int_at("events.size") == 3 and client_minutes(tere) == 120
  })
}

// ## What others can learn
// Each of these runs in two worlds where Ana's timers differ, and others have to be sent the same
// bytes by every route. Keep the dates close together. The library asks for timelines between them,
// and a test can only hold so many bytes of replies.

const reports: List<Text> = [
  "/years/2027/share?surplus=0.07",
  "/years/2027/shares?surplus=0.07",
  "/years/2027/chores",
  "/years/2026/shares",
  "/years/2025/shares",
  "/timeline?from=2027-02-01&to=2027-02-02",
  "/timers?status=held&limit=1",
]

// Returns Tere, Ana and Beto, under an agreement and with a surplus. Tere and Beto have worked,
// and 2026 is closed. It paid something, so its late time is carried.
fn cooperative_at_work() -> (TestClient, TestClient, TestClient) {
  (tere, ana, beto) = new_cooperative()
  work_from_nine(beto, "eve", "2026-12-31", hours: 1)
  close_with_surplus(tere, 2026, "1", ["", "", "1"])
  _ = agree(tere, "2027-02-01")
  _ = set_surplus(tere, 2027, "1000")
  _ = correct(tere, "t", "internal", local("2027-02-01T09:00"), local("2027-02-01T10:00"))
  _ = correct(beto, "t", "client", local("2027-02-01T09:00"), local("2027-02-01T16:00"))
  (tere, ana, beto)
}

// This and the next each come to two hours of client work, one of chores and a held timer.
fn work_one_morning(member: TestClient) -> Reply {
  _ = correct(member, "t", "client", local("2027-02-01T09:00"), local("2027-02-01T11:00"))
  _ = correct(member, "books", "internal", local("2027-02-01T11:00"), local("2027-02-01T12:00"))
  start_timer(member, "forgotten", "client", local("2027-02-01T12:00"))
}

fn work_one_night(member: TestClient) -> Reply {
  _ = start_timer(member, "outage", "client", local("2027-02-01T23:45"))
  _ = move_start(member, "outage", local("2027-02-01T23:30"), at: local("2027-02-01T23:50"))
  _ = press(member, "outage", "stop", local("2027-02-02T01:00"), "tablet")
  _ = correct(member, "servers", "internal", local("2027-02-02T00:00"), local("2027-02-02T02:00"))
  _ = correct(member, "call", "client", local("2027-02-02T03:00"), local("2027-02-02T03:30"))
  _ = correct(member, "doctor", "leave", local("2027-02-02T09:00"), local("2027-02-02T12:00"))
  _ = press(member, "doctor", "discard", "{Clock.now()}")
  press(member, "stray", "stop", local("2027-02-02T09:00"))
}

// Ana has a timer with this id in just one of the worlds.
fn try_moving(outsider: TestClient, id: Str) {
  moved = move_start(outsider, id, local("2027-02-01T23:00"), at: local("2027-02-02T09:00"))
  expect moved.status() == 404
}

test "the treasurer learns no more of a member's timers than their yearly totals" with scenarios {
  set_time_limit(120s)
  two_worlds.run(with_server, worlds => {
    (tere, ana, beto) = cooperative_at_work()
    _ = worlds.secretly_either(
      owner: ana,
      outsiders: [tere, beto, anonymous()],
      () => work_one_morning(ana),
      () => work_one_night(ana),
    )
    for outsider in [tere, beto] { try_moving(outsider, "outage") }
    expect tere.delete("/agreements/{agree(tere, "2027-03-02").text_at("id")}").status() == 204
    worlds.also_get(reports)
  })
}

test "another member learns nothing of them but what they add to the weighted time" with scenarios {
  set_time_limit(120s)
  two_worlds.run(with_server, worlds => {
    (_, ana, beto) = cooperative_at_work()
    _ = worlds.secretly_either(
      owner: ana,
      outsiders: [beto],
      () => work_one_night(ana),  // 120 * 1 + 60 * 0.8 = 336 * 0.5
      () => correct(ana, "ill", "leave", local("2027-02-02T09:00"), local("2027-02-02T14:36")),
    )
    try_moving(beto, "outage")
    worlds.also_get(reports)
  })
}

test "nobody else learns more of a member's late time than its weighted minutes" with scenarios {
  set_time_limit(120s)
  two_worlds.run(with_server, worlds => {
    (tere, ana, beto) = cooperative_at_work()
    _ = worlds.secretly_either(
      owner: ana,
      outsiders: [tere, beto],
      () => correct(ana, "late", "client", local("2026-12-31T09:00"), local("2026-12-31T10:00")),
      () => correct(ana, "books", "internal", local("2026-12-30T20:00"), local("2026-12-30T21:00")),
    )
    expect column(tere, 2027, "carried_minutes") == ["0.00", "60.00", "0.00"]
    expect close(tere, 2026, ["", "", "1"]).status() == 200
    expect tere.delete("/agreements/{agree(tere, "2027-03-02").text_at("id")}").status() == 204
    for outsider in [tere, beto] { try_moving(outsider, "late") }
    worlds.also_get(reports + ["/years/2026/share", "/years/2026/chores"])
  })
}

// ## Every route

// The library calls whatever a server keeps apart a customer, which here is one member.
fn set_up_member(name: Str) -> Customer {
  tere = log_in("tere")
  (member, spare) = (new_member(tere, name), log_in(name))
  _ = agree(tere, "2027-01-01", leave_hours: office_hours)
  for first, kind in kind_names {
    _ = agree(tere, "2026-01-01", priorities: priorities_from(first))
    _ = start_timer(member, "{name}-{kind}", kind, local("2027-02-02T09:00"))
    _ = correct(member, "{name}-{kind}", kind, local("2027-02-02T09:00"), local("2027-02-02T10:00"))
  }

  _ = tere.delete("/agreements/{agree(tere, "2028-01-01").text_at("id")}")
  _ = start_timer(member, "{name}-1", "client", local("2027-02-01T09:00"))
  earlier = local("2027-02-01T08:30")
  _ = move_start(member, "{name}-1", earlier, at: local("2027-02-01T10:00"), device: name)
  _ = press(member, "{name}-1", "stop", local("2027-02-01T23:00"), name)
  _ = press(member, "{name}-1", "confirm", local("2027-02-02T09:00"), name)
  _ = correct(member, "{name}-2", "internal", local("2027-02-01T08:00"), local("2027-02-01T10:00"))
  _ = start_timer(member, "{name}-3", "on_call", local("2027-02-03T09:00"))
  _ = press(member, "{name}-3", "discard", local("2027-02-03T10:00"), name)
  _ = set_surplus(tere, 2027, "1000")

  // Each member's set-up closes another year, and leaves the one after it ready to close.
  year = if tere.get("/years/2023/shares").json_at("closed") == "null" { 2023 } else { 2024 }
  for ready in [year, year + 1] { _ = set_surplus(tere, ready, "0") }
  expect close(tere, year, ["0", "0"]).status() == 200
  _ = close(tere, year + 1, ["0", "1"])

  _ = member.get("/years/2027/share")
  _ = tere.get("/years/2027/shares")
  _ = tere.get("/years/2027/shares?surplus=5")
  _ = tere.get("/years/2027/chores")
  _ = member.get("/timeline?from=2027-02-01&to=2027-02-03")
  Customer {
    people: [member],
    staff: [tere],
    staff_only: [
      "POST /agreements",
      "DELETE /agreements/:id",
      "POST /members",
      "PUT /members/:id/access",
      "PUT /years/:year/surplus",
      "POST /years/:year/close",
      "GET /years/:year/shares",
      "GET /years/:year/chores",
    ],
    leavers: [(spare, spare.new_request("POST", "/logout", ""))],
  }
}

test "each route keeps members apart" with scenarios {
  set_time_limit(5m)
  access_test.run(with_server, set_up_member, [
    :shared("GET /agreements"),
    :shared("GET /members"),
    :shared_reply("GET /years/:year/share"),  // It depends on others' totals, as tested above.
    :shared_input("POST /timers/*", "id"),  // Anyone may start their own timer under any id.
    :shared_input("POST /join", "code"),  // An invitation works for whoever holds its code.
    :untested("PUT /treasurer"),  // It would unseat the test's treasurer, so it has its own scene.
  ])
}

test "no sequence of requests breaks a rule" (seed: request_search.Seed) with scenarios {
  set_time_limit(120s)
  request_search.run(with_server, seed, set_up_member)
}
