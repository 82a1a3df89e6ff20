// What others can learn. Each of these runs in two worlds where Ana's timers differ, and others
// have to be sent the same bytes by every route. Keep the dates close together. The library asks
// for timelines between them, and a test can only hold so many bytes of replies.
import server/scenarios { Reply, TestClient, anonymous }
import server/two_worlds
import ../main { with_server }
import ./common {
  agree, close, close_with_surplus, column, correct, local, move_start, new_cooperative, press,
  set_surplus, start_timer, work_from_nine,
}

const reports: List<Text> = [
  "/years/2027/share?surplus=0.07",
  "/years/2027/shares?surplus=0.07",
  "/years/2027/chores",
  "/years/2026/shares",
  "/years/2025/shares",
  "/timeline?from=2027-02-01&to=2027-02-02",
  "/timers?status=held&limit=1",
]

// Returns Tere, Ana and Beto, under an agreement and with a surplus. Tere and Beto have worked,
// and 2026 is closed. It paid something, so its late time is carried.
fn cooperative_at_work() -> (TestClient, TestClient, TestClient) {
  (tere, ana, beto) = new_cooperative()
  work_from_nine(beto, "eve", "2026-12-31", hours: 1)
  close_with_surplus(tere, 2026, "1", ["", "", "1"])
  _ = agree(tere, "2027-02-01")
  _ = set_surplus(tere, 2027, "1000")
  _ = correct(tere, "t", "internal", local("2027-02-01T09:00"), local("2027-02-01T10:00"))
  _ = correct(beto, "t", "client", local("2027-02-01T09:00"), local("2027-02-01T16:00"))
  (tere, ana, beto)
}

// This and the next each come to two hours of client work, one of chores and a held timer.
fn work_one_morning(member: TestClient) -> Reply {
  _ = correct(member, "t", "client", local("2027-02-01T09:00"), local("2027-02-01T11:00"))
  _ = correct(member, "books", "internal", local("2027-02-01T11:00"), local("2027-02-01T12:00"))
  start_timer(member, "forgotten", "client", local("2027-02-01T12:00"))
}

fn work_one_night(member: TestClient) -> Reply {
  _ = start_timer(member, "outage", "client", local("2027-02-01T23:45"))
  _ = move_start(member, "outage", local("2027-02-01T23:30"), at: local("2027-02-01T23:50"))
  _ = press(member, "outage", "stop", local("2027-02-02T01:00"), "tablet")
  _ = correct(member, "servers", "internal", local("2027-02-02T00:00"), local("2027-02-02T02:00"))
  _ = correct(member, "call", "client", local("2027-02-02T03:00"), local("2027-02-02T03:30"))
  _ = correct(member, "doctor", "leave", local("2027-02-02T09:00"), local("2027-02-02T12:00"))
  _ = press(member, "doctor", "discard", "{Clock.now()}")
  press(member, "stray", "stop", local("2027-02-02T09:00"))
}

// Ana has a timer with this id in just one of the worlds.
fn try_moving(outsider: TestClient, id: Str) {
  moved = move_start(outsider, id, local("2027-02-01T23:00"), at: local("2027-02-02T09:00"))
  expect moved.status() == 404
}

test "the treasurer learns no more of a member's timers than their yearly totals" with scenarios {
  set_time_limit(120s)
  two_worlds.run(with_server, worlds => {
    (tere, ana, beto) = cooperative_at_work()
    _ = worlds.secretly_either(
      owner: ana,
      outsiders: [tere, beto, anonymous()],
      () => work_one_morning(ana),
      () => work_one_night(ana),
    )
    for outsider in [tere, beto] { try_moving(outsider, "outage") }
    expect tere.delete("/agreements/{agree(tere, "2027-03-02").text_at("id")}").status() == 204
    worlds.also_get(reports)
  })
}

test "another member learns nothing of them but what they add to the weighted time" with scenarios {
  set_time_limit(120s)
  two_worlds.run(with_server, worlds => {
    (_, ana, beto) = cooperative_at_work()
    _ = worlds.secretly_either(
      owner: ana,
      outsiders: [beto],
      () => work_one_night(ana),  // 120 * 1 + 60 * 0.8 = 336 * 0.5
      () => correct(ana, "ill", "leave", local("2027-02-02T09:00"), local("2027-02-02T14:36")),
    )
    try_moving(beto, "outage")
    worlds.also_get(reports)
  })
}

test "nobody else learns more of a member's late time than its weighted minutes" with scenarios {
  set_time_limit(120s)
  two_worlds.run(with_server, worlds => {
    (tere, ana, beto) = cooperative_at_work()
    _ = worlds.secretly_either(
      owner: ana,
      outsiders: [tere, beto],
      () => correct(ana, "late", "client", local("2026-12-31T09:00"), local("2026-12-31T10:00")),
      () => correct(ana, "books", "internal", local("2026-12-30T20:00"), local("2026-12-30T21:00")),
    )
    expect column(tere, 2027, "carried_minutes") == ["0.00", "60.00", "0.00"]
    expect close(tere, 2026, ["", "", "1"]).status() == 200
    expect tere.delete("/agreements/{agree(tere, "2027-03-02").text_at("id")}").status() == 204
    for outsider in [tere, beto] { try_moving(outsider, "late") }
    worlds.also_get(reports + ["/years/2026/share", "/years/2026/chores"])
  })
}
