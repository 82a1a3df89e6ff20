// How a scene starts the server, and the tests that try every route. scenes/ has the others by
// subject, and models/ has those that compare the server with a plain model.
import server/access_test { Customer }
import server/request_search
import server/scenarios
import ./scenes/common {
  agree, close, correct, kind_names, local, log_in, move_start, new_member, office_hours, press,
  priorities_from, set_surplus, start_timer,
}

// Runs the real server on a simulated network, disk and clock. It begins on Monday 2027-03-01, just
// after 06:00 in Buenos Aires, and Tere is the treasurer.
pub fn with_server(scene: fn()) {
  settings = ["TREASURER_NAME=tere", "TREASURER_PASSWORD=tere password"]
  scenarios.run(main, settings: settings, scene)
}

// ## Every route

// The library calls whatever a server keeps apart a customer, which here is one member.
fn set_up_member(name: Str) -> Customer {
  tere = log_in("tere")
  (member, spare) = (new_member(tere, name), log_in(name))
  _ = agree(tere, "2027-01-01", leave_hours: office_hours)
  for first, kind in kind_names {
    _ = agree(tere, "2026-01-01", priorities: priorities_from(first))
    _ = start_timer(member, "{name}-{kind}", kind, local("2027-02-02T09:00"))
    _ = correct(member, "{name}-{kind}", kind, local("2027-02-02T09:00"), local("2027-02-02T10:00"))
  }

  _ = tere.delete("/agreements/{agree(tere, "2028-01-01").text_at("id")}")
  _ = start_timer(member, "{name}-1", "client", local("2027-02-01T09:00"))
  earlier = local("2027-02-01T08:30")
  _ = move_start(member, "{name}-1", earlier, at: local("2027-02-01T10:00"), device: name)
  _ = press(member, "{name}-1", "stop", local("2027-02-01T23:00"), name)
  _ = press(member, "{name}-1", "confirm", local("2027-02-02T09:00"), name)
  _ = correct(member, "{name}-2", "internal", local("2027-02-01T08:00"), local("2027-02-01T10:00"))
  _ = start_timer(member, "{name}-3", "on_call", local("2027-02-03T09:00"))
  _ = press(member, "{name}-3", "discard", local("2027-02-03T10:00"), name)
  _ = set_surplus(tere, 2027, "1000")

  // Each member's set-up closes another year, and leaves the one after it ready to close.
  year = if tere.get("/years/2023/shares").json_at("closed") == "null" { 2023 } else { 2024 }
  for ready in [year, year + 1] { _ = set_surplus(tere, ready, "0") }
  expect close(tere, year, ["0", "0"]).status() == 200
  _ = close(tere, year + 1, ["0", "1"])

  _ = member.get("/years/2027/share")
  _ = tere.get("/years/2027/shares")
  _ = tere.get("/years/2027/shares?surplus=5")
  _ = tere.get("/years/2027/chores")
  _ = member.get("/timeline?from=2027-02-01&to=2027-02-03")
  Customer {
    people: [member],
    staff: [tere],
    staff_only: [
      "POST /agreements",
      "DELETE /agreements/:id",
      "POST /members",
      "PUT /members/:id/access",
      "PUT /years/:year/surplus",
      "POST /years/:year/close",
      "GET /years/:year/shares",
      "GET /years/:year/chores",
    ],
    leavers: [(spare, spare.new_request("POST", "/logout", ""))],
  }
}

test "each route keeps members apart" with scenarios {
  set_time_limit(5m)
  access_test.run(with_server, set_up_member, [
    :shared("GET /agreements"),
    :shared("GET /members"),
    :shared_reply("GET /years/:year/share"),  // It depends on others' totals, as tested above.
    :shared_input("POST /timers/*", "id"),  // Anyone may start their own timer under any id.
    :shared_input("POST /join", "code"),  // An invitation works for whoever holds its code.
    :untested("PUT /treasurer"),  // It would unseat the test's treasurer, so it has its own scene.
  ])
}

test "no sequence of requests breaks a rule" (seed: request_search.Seed) with scenarios {
  set_time_limit(120s)
  request_search.run(with_server, seed, set_up_member)
}
