// Carrying the changes that are made to a year's time after it's closed.
import server/scenarios { kill, start }
import ../main { with_server }
import ./common {
  approved_for_2024, close, close_with_surplus, column, conflict, enter_client_work, line_of, local,
  member_id, move_start, new_cooperative, new_member, press, reports_of, run_timer, set_access,
  set_surplus, share_in_2026, three_years_of_work, work_from_nine,
}

test "late time is paid or taken back in the year after the latest closed one" with scenarios {
  with_server(() => {
    (tere, ana, beto) = three_years_of_work()
    people = [tere, ana, beto]
    _ = close(tere, 2024, approved_for_2024)
    of_2024 = reports_of(people, 2024)

    // Beto's chores are carried at the weight that they had in 2024.
    _ = press(beto, "held", "confirm", "{Clock.now()}")
    expect line_of(beto, 2025) == ["180.00", "420.00", "600.00", "833.33"]
    expect line_of(ana, 2025) == ["120.00", "0.00", "120.00", "166.67"]
    expect tere.get("/years/2025/shares").json_at("total_weighted_minutes") == "720.00"
    expect tere.get("/years/2025/chores").int_at("chore_minutes") == 0
    expect conflict(close(tere, 2025, ["", "400.00", "600.00"])) == "shares_differ"
    expect column(tere, 2026, "share") == ["0.00", "625.00", "375.00"]
    for year in [2023, 2026] {
      expect column(tere, year, "carried_minutes") == ["0.00", "0.00", "0.00"]
    }

    // It takes two years to take back what Ana discards.
    _ = press(ana, "2024", "discard", "{Clock.now()}")
    expect line_of(ana, 2025) == ["120.00", "-600.00", "0.00", "0.00"]
    expect close(tere, 2025, ["", "", "1000.00"]).status() == 200
    expect column(tere, 2025, "carried_minutes") == ["0.00", "-600.00", "420.00"]
    expect line_of(ana, 2026) == ["600.00", "-480.00", "120.00", "250.00"]
    expect line_of(beto, 2026) == ["360.00", "0.00", "360.00", "750.00"]
    of_2025 = reports_of(people, 2025)

    // Time that's moved to an open year, or entered again, isn't paid again.
    enter_client_work(beto, "2025", "2026-03-05T08:00", "2026-03-05T11:00")
    enter_client_work(beto, "again", "2024-03-04T08:00", "2024-03-04T13:00")
    expect line_of(beto, 2026) == ["540.00", "-180.00", "360.00", "750.00"]

    caro = new_member(tere, "caro")
    enter_client_work(caro, "eve", "2025-12-31T23:00", "2026-01-01T01:00")
    expect caro.get("/years/2025/share").status() == 404
    expect line_of(caro, 2026) == ["60.00", "60.00", "120.00", "200.00"]
    expect column(tere, 2026, "share") == ["0.00", "200.00", "600.00", "200.00"]

    of_2026 = reports_of(people, 2026)
    kill()
    start([])
    expect [2024, 2025, 2026].map(year => reports_of(people, year)) == [of_2024, of_2025, of_2026]
  })
}

test "nothing is carried from before the first closed year" with scenarios {
  with_server(() => {
    (tere, ana, _) = three_years_of_work()
    _ = close(tere, 2025, ["", "400.00", "600.00"])
    enter_client_work(ana, "eve", "2024-12-31T22:00", "2025-01-01T00:01")
    expect line_of(ana, 2024) == ["720.00", "0.00", "720.00", "705.88"]
    expect column(tere, 2026, "carried_minutes") == ["0.00", "1.00", "0.00"]
  })
}

test "someone who has left is still paid for late time" with scenarios {
  with_server(() => {
    (tere, _, beto) = three_years_of_work()
    _ = close(tere, 2026, ["", "625.00", "375.00"])
    enter_client_work(beto, "late", "2026-12-01T08:00", "2026-12-01T09:00")
    _ = set_access(tere, member_id(tere, 2), false)
    _ = set_surplus(tere, 2027, "10")
    expect column(tere, 2027, "share") == ["0.00", "0.00", "10.00"]
  })
}

test "minutes that can't be taken back are carried from year to year" with scenarios {
  with_server(() => {
    (tere, ana, beto) = new_cooperative()
    work_from_nine(ana, "t", "2024-03-04", hours: 10)
    for year in [2025, 2026] { work_from_nine(beto, "{year}", "{year}-03-04", hours: 1) }
    close_with_surplus(tere, 2024, "1000.00", ["", "1000.00"])
    _ = press(ana, "t", "discard", "{Clock.now()}")
    for year in [2025, 2026] {
      close_with_surplus(tere, year, "1000.00", ["", "", "1000.00"])
    }

    for (year, share) in [(2025, "0.00"), (2026, "0.00"), (2027, "null")] {
      expect line_of(ana, year) == ["0.00", "-600.00", "0.00", share]
    }
  })
}

test "a year whose time is all taken back has no shares" with scenarios {
  with_server(() => {
    (tere, ana, beto) = three_years_of_work()
    _ = close(tere, 2024, approved_for_2024)
    for member in [ana, beto] { _ = press(member, "2024", "discard", "{Clock.now()}") }
    expect column(tere, 2025, "share") == ["null", "null", "null"]
    expect conflict(close(tere, 2025, [])) == "shares_differ"
    _ = set_surplus(tere, 2025, "0")
    expect close(tere, 2025, []).status() == 200
    expect column(tere, 2026, "carried_minutes") == ["0.00", "-480.00", "-120.00"]
  })
}

// ## A year that closed with 0

test "time that's corrected out of a year that closed with 0 isn't taken back" with scenarios {
  with_server(() => {
    (tere, ana, beto) = new_cooperative()
    _ = set_surplus(tere, 2026, "1000.00")
    work_from_nine(ana, "t", "2025-01-05", hours: 8)
    work_from_nine(beto, "t", "2026-01-05", hours: 8)
    close_with_surplus(tere, 2025, "0")
    at_closing = reports_of([tere, ana, beto], 2025)

    work_from_nine(ana, "t", "2026-01-05", hours: 8)
    expect reports_of([tere, ana, beto], 2025) == at_closing
    for member in [ana, beto] {
      expect line_of(member, 2026) == ["480.00", "0.00", "480.00", "500.00"]
    }
  })
}

test "late time is carried from a year that paid a cent, but not from one that closed with 0"
    with scenarios {
  surplus = each("0", "0.01")
  with_server(() => {
    (tere, ana, beto) = new_cooperative()
    _ = set_surplus(tere, 2026, "1000.00")
    work_from_nine(beto, "on_time", "2025-03-04", hours: 8)
    for member in [ana, beto] { work_from_nine(member, "t", "2026-01-05", hours: 8) }
    close_with_surplus(tere, 2025, surplus, ["", "", surplus])

    for (member, hours) in [(ana, 8), (new_member(tere, "caro"), 4)] {
      work_from_nine(member, "late", "2025-03-04", hours)
      shown = member.get("/timeline?from=2025-03-04&to=2025-03-04")
      expect shown.int_at("total.minutes.client") == 60 * hours
    }

    (carried, shares) = (column(tere, 2026, "carried_minutes"), column(tere, 2026, "share"))
    if surplus == "0" {
      expect carried == ["0.00", "0.00", "0.00", "0.00"]
      expect shares == ["0.00", "500.00", "500.00", "0.00"]
    } else {
      expect carried == ["0.00", "480.00", "0.00", "240.00"]
      expect shares == ["0.00", "571.43", "285.71", "142.86"]
    }
  })
}

test "changes to an earlier year are carried into and past one that closed with 0" with scenarios {
  with_server(() => {
    (tere, ana, beto) = new_cooperative()
    _ = set_surplus(tere, 2026, "1000.00")
    for (year, hours) in [(2024, 10), (2025, 2), (2026, 10)] {
      work_from_nine(ana, "{year}", "{year}-03-04", hours)
    }

    work_from_nine(beto, "2026", "2026-03-04", hours: 6)
    close_with_surplus(tere, 2024, "1000.00", ["", "1000.00"])
    _ = press(ana, "2024", "discard", "{Clock.now()}")
    close_with_surplus(tere, 2025, "0")
    expect line_of(ana, 2026) == ["600.00", "-480.00", "120.00", "250.00"]

    expect press(ana, "2025", "discard", "{Clock.now()}").text_at("status") == "discarded"
    expect line_of(ana, 2026) == ["600.00", "-480.00", "120.00", "250.00"]

    work_from_nine(beto, "late", "2024-03-05", hours: 2)
    expect line_of(beto, 2026) == ["360.00", "120.00", "480.00", "800.00"]
    expect share_in_2026(ana) == "200.00"
  })
}

test "late time that's carried into a year that closes with 0 goes no further" with scenarios {
  with_server(() => {
    (tere, ana, beto) = new_cooperative()
    work_from_nine(ana, "2024", "2024-03-04", hours: 10)
    for member in [ana, beto] { work_from_nine(member, "2026", "2026-03-04", hours: 1) }
    close_with_surplus(tere, 2024, "1000.00", ["", "1000.00"])
    work_from_nine(beto, "late", "2024-03-05", hours: 2)
    close_with_surplus(tere, 2025, "0")
    expect line_of(beto, 2025) == ["0.00", "120.00", "120.00", "0.00"]

    _ = set_surplus(tere, 2026, "1000.00")
    for member in [ana, beto] {
      expect line_of(member, 2026) == ["60.00", "0.00", "60.00", "500.00"]
    }
  })
}

test "time that's moved into a closed year is carried into the next, unless it closed with 0"
    with scenarios {
  (surplus, carried, payable) = each(("0.01", "30.00", "150.00"), ("0", "0.00", "120.00"))
  with_server(() => {
    (tere, ana, beto) = new_cooperative()
    _ = set_surplus(tere, 2026, "1000.00")
    run_timer(ana, "t", "client", local("2026-01-01T00:30"), local("2026-01-01T02:00"))
    if surplus != "0" { work_from_nine(beto, "t", "2025-03-04", hours: 1) }
    close_with_surplus(tere, 2025, surplus, ["", "", surplus])
    at_closing = reports_of([tere, ana], 2025)

    expect move_start(ana, "t", local("2025-12-31T23:30"), at: "{Clock.now()}").status() == 200
    expect reports_of([tere, ana], 2025) == at_closing
    expect line_of(ana, 2026) == ["120.00", carried, payable, "1000.00"]
  })
}
