// Closing a year.
import time
import server/scenarios { kill, start, wait }
import ../main { with_server }
import ./common {
  agree_weights, approved_for_2024, close, column, conflict, hand_over, invite, join, local, log_in,
  member_id, new_member, press, reports_of, set_surplus, three_years_of_work,
}

test "the treasurer closes a year with the shares in its report, and may send that again"
    with scenarios {
  with_server(() => {
    (tere, ana, _) = three_years_of_work()
    open = tere.get("/years/2024/shares")
    expect close(ana, 2024, approved_for_2024).status() == 403
    expect conflict(close(tere, 2027, [])) == "not_over"
    expect conflict(close(tere, 2023, [])) == "no_surplus"
    for amount in ["-1", "0.001", "10000000000000", `"x"`] {
      expect close(tere, 2024, [amount, "666.67", "333.33"]).status() == 400
    }

    expect tere.post("/years/2024/close", "\{}").status() == 400
    expect conflict(close(tere, 2024, ["", "666.66", "333.34"])) == "shares_differ"
    expect conflict(close(tere, 2024, ["", "666.67"])) == "shares_differ"
    expect conflict(close(tere, 2024, ["", "666.67", "null"])) == "shares_differ"
    expect tere.get("/years/2024/shares").body == open.body and open.json_at("closed") == "null"

    closed = close(tere, 2024, approved_for_2024)
    expect closed.status() == 200 and closed.text_at("closed.by") == member_id(tere, 0)
    expect closed.text_at("closed.at").starts_with("2027-03-01T09:00")
    expect closed.body.replace(closed.json_at("closed"), "null") == open.body
    expect tere.get("/years/2024/shares").body == closed.body
    expect ana.get("/years/2024/share").json_at("closed") == closed.json_at("closed")

    wait(1h)
    expect close(tere, 2024, ["0.00", "666.67", "333.33"]).body == closed.body
    _ = hand_over(tere, member_id(tere, 1))
    expect close(log_in("ana"), 2024, ["null", "666.67", "333.33"]).body == closed.body
  })
}

test "years close once each, and in order" with scenarios {
  with_server(() => {
    (tere, _, _) = three_years_of_work()
    first = close(tere, 2024, approved_for_2024)
    expect conflict(close(tere, 2024, ["", "666.66", "333.34"])) == "year_closed"
    for year in [2023, 2026] { expect conflict(close(tere, year, [])) == "out_of_order" }
    expect conflict(close(tere, 2027, [])) == "not_over"
    expect column(tere, 2025, "share") == ["0.00", "400.00", "600.00"]
    expect close(tere, 2025, ["", "400", "600"]).status() == 200
    expect close(tere, 2024, approved_for_2024).body == first.body
  })
}

test "a closed year takes no other surplus or agreement, and the years around it stay open"
    with scenarios {
  with_server(() => {
    (tere, ana, _) = three_years_of_work()
    _ = close(tere, 2024, approved_for_2024)
    refused = [
      set_surplus(tere, 2024, "5"),
      set_surplus(tere, 2024, "1000.00"),
      tere.get("/years/2024/shares?surplus=5"),
      ana.get("/years/2024/share?surplus=5"),
      new_member(tere, "caro").get("/years/2024/share?surplus=5"),
      agree_weights(tere, "2024-12-31"),
      agree_weights(tere, "2023-01-01"),
    ]

    for reply in refused { expect conflict(reply) == "year_closed" }
    expect tere.get("/agreements").int_at("agreements.size") == 2
    expect agree_weights(tere, "2025-01-01").status() == 201
    for year in [2023, 2025] {
      expect set_surplus(tere, year, "5").status() == 204
      expect ana.get("/years/{year}/share?surplus=7").json_at("surplus") == "7.00"
    }
  })
}

test "a year can be closed from midnight in Buenos Aires" with scenarios {
  with_server(() => {
    midnight = time.parse(local("2028-01-01T00:00")) else panic("that's a time")
    wait(midnight - Clock.now() - 1m, jumps: 1)
    tere = log_in("tere")
    _ = set_surplus(tere, 2027, "0")
    expect conflict(close(tere, 2027, [])) == "not_over"
    wait(1m)
    expect close(tere, 2027, []).status() == 200
  })
}

test "a year with no time closes only with a surplus of 0" with scenarios {
  with_server(() => {
    tere = log_in("tere")
    _ = set_surplus(tere, 2024, "1000.00")
    expect conflict(close(tere, 2024, [])) == "shares_differ"
    expect conflict(close(tere, 2024, ["1000.00"])) == "shares_differ"
    _ = set_surplus(tere, 2024, "0")
    closed = close(tere, 2024, [])
    expect closed.status() == 200 and closed.json_at("members.0.share") == "null"
    expect tere.get("/years/2024/share").json_at("member.share") == "null"
  })
}

test "someone who hadn't joined can't be named in a closing, and has no share of that year"
    with scenarios {
  with_server(() => {
    (tere, _, _) = three_years_of_work()
    code = invite(tere, "caro").text_at("code")
    expect conflict(close(tere, 2024, approved_for_2024 + ["0"])) == "shares_differ"
    closed = close(tere, 2024, approved_for_2024)

    _ = join(code, "caro password")
    expect log_in("caro").get("/years/2024/share").status() == 404
    expect conflict(close(tere, 2024, approved_for_2024 + ["null"])) == "year_closed"
    expect close(tere, 2024, approved_for_2024).body == closed.body
  })
}

test "a closing has room to name 30,000 members" with scenarios {
  with_server(() => {
    entries = List.filled_by(30_000, n => "\"m{n.zero_pad(32)}\":9999999999999.99")
    body = `{"shares":{` + entries.join(",") + "}}"
    tere = log_in("tere")
    _ = set_surplus(tere, 2024, "0")
    expect conflict(tere.post("/years/2024/close", body)) == "shares_differ"
  })
}

test "a closed year's reports stay as they were, while its timelines change" with scenarios {
  with_server(() => {
    (tere, ana, beto) = three_years_of_work()
    chores = tere.get("/years/2024/chores").body
    _ = close(tere, 2024, approved_for_2024)
    at_closing = reports_of([tere, ana, beto], 2024)

    expect press(beto, "held", "confirm", "{Clock.now()}").status() == 200
    expect press(ana, "2024", "discard", "{Clock.now()}").status() == 200
    period = "/timeline?from=2024-03-04&to=2024-03-05"
    expect beto.get(period).int_at("total.minutes.internal") == 840
    expect ana.get(period).int_at("total.minutes.client") == 0

    kill()
    start([])
    expect reports_of([tere, ana, beto], 2024) == at_closing and at_closing.has(chores)
    expect column(tere, 2024, "held_timers") == ["0", "0", "1"]
  })
}
