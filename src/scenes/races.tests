// Requests that arrive at the same time, or while the server, its disk or the network fails.
import tasks
import server/scenarios { Reply, TestClient }
import ../main { with_server }
import ./common {
  agree_weights, approval, approved_for_2024, client_minutes, column, conflict, hand_over, invite,
  is_bad_code, join, local, log_in, member_id, move_start, new_cooperative, press, set_surplus,
  start_timer, three_years_of_work,
}

// ## Timers

// Three devices each send one event for the same timer.
fn send_event(member: TestClient, device: Int) -> Reply {
  match device {
    0 => start_timer(member, "t", "client", local("2027-02-01T09:00"))
    1 => press(member, "t", "stop", local("2027-02-01T12:00"), "phone")
    else => press(member, "t", "stop", local("2027-02-01T11:00"), "tablet")
  }
}

test "devices that post at the same time, and twice, are each recorded once" with scenarios {
  with_server(() => {
    tere = log_in("tere")
    replies = simulate(only: [], () => tasks.map_index(6, i => send_event(tere, i % 3)))
    expect replies.all(reply => reply.status() == 200)
    expect tere.get("/timers/t").int_at("events.size") == 3 and client_minutes(tere) == 120
  })
}

test "of two different starts at the same time, only one is taken" with scenarios {
  with_server(() => {
    (tere, kinds) = (log_in("tere"), ["client", "leave"])
    statuses = simulate(only: [], () => {
      tasks.map_index(2, i => start_timer(tere, "t", kinds[i], local("2027-02-01T09:00")).status())
    })

    expect statuses.sorted() == [200, 409]
    expect tere.get("/timers/t").text_at("timer.kind")
      == kinds[if statuses[0] == 200 { 0 } else { 1 }]
  })
}

test "a confirmation that races its start counts only if the start was saved first" with scenarios {
  with_server(() => {
    (tere, end) = (log_in("tere"), local("2027-02-02T09:00"))
    _ = press(tere, "t", "stop", end)
    replies = simulate(only: [], () => tasks.map_index(2, i => match i {
      0 => press(tere, "t", "confirm", end)
      else => start_timer(tere, "t", "client", local("2027-02-01T09:00"))
    }))

    expect replies[1].text_at("reason") == "past_limit"
    expect (replies[0].status(), client_minutes(tere)) is (200, 1_440) | (409, 0)
  })
}

test "moves that race each other and a stop leave the latest start, and the end" with scenarios {
  with_server(() => {
    tere = log_in("tere")
    _ = start_timer(tere, "t", "client", local("2026-05-04T09:30"))
    (eight, nine) = (local("2026-05-04T08:00"), local("2026-05-04T09:00"))
    replies = simulate(only: [], () => tasks.map_index(5, i => match i {
      0 | 1 => move_start(tere, "t", nine, at: local("2026-05-04T11:00"))
      2 | 3 => move_start(tere, "t", eight, at: local("2026-05-04T10:00"), device: "tablet")
      else => press(tere, "t", "stop", local("2026-05-04T17:00"))
    }))

    expect replies.all(reply => reply.status() == 200)
    expect tere.get("/timers/t").int_at("events.size") == 4 and client_minutes(tere, 2026) == 480
  })
}

test "a confirmation that races a move vouches for it only if the move was saved first"
    with scenarios {
  with_server(() => {
    tere = log_in("tere")
    _ = start_timer(tere, "t", "client", local("2026-05-04T09:00"))
    replies = simulate(only: [], () => tasks.map_index(2, i => match i {
      0 => press(tere, "t", "confirm", local("2026-05-04T17:00"))
      else => move_start(tere, "t", local("2026-05-03T17:00"), at: local("2026-05-04T10:00"))
    }))

    expect replies.all(reply => reply.status() == 200)
    saved_first = tere.get("/timers/t").text_at("events.1.event")
    expect client_minutes(tere, 2026) == if saved_first == "move" { 1_440 } else { 0 }
  })
}

test "whatever fails, an accepted event is kept and a retry doesn't add it again" with scenarios {
  with_server(() => {
    tere = log_in("tere")
    replies = simulate(() => tasks.map_index(3, i => send_event(tere, i)))

    // A call that was cut off has no status, so this matches on how it ended.
    saved = tere.get("/timers/t")
    for at, device in ["laptop", "phone", "tablet"] {
      if replies[at].end is :status(200) { expect saved.contains(device) }
    }

    for device in 0..3 { expect send_event(tere, device).status() == 200 }
    expect tere.get("/timers/t").int_at("events.size") == 3 and client_minutes(tere) == 120
  })
}

// ## Changes of treasurer

test "two handovers at the same time leave one treasurer" with scenarios {
  with_server(() => {
    (tere, _, _) = new_cooperative()
    ids = [member_id(tere, 1), member_id(tere, 2)]
    statuses = simulate(only: [], () => tasks.map_index(2, i => hand_over(tere, ids[i]).status()))
    expect statuses.sorted() == [204, 403]
    expect tere.get("/members").body.count(`"is_treasurer":true`) == 1
  })
}

test "no code outlasts a handover that races its invitation or its use" with scenarios {
  with_server(() => {
    (tere, ana, _) = new_cooperative()
    (code, successor) = (invite(tere, "caro").text_at("code"), member_id(tere, 1))
    replies = simulate(only: [], () => tasks.map_index(3, i => match i {
      0 => invite(tere, "dani")
      1 => join(code, "caro password")
      else => {
        expect hand_over(tere, successor).status() == 204
        ana.get("/members")
      }
    }))

    // Caro is in only if she was by the time that the office had changed hands.
    had_joined = replies[2].text_at("members.3.standing") == "active"
    expect replies[1].status() == if had_joined { 204 } else { 403 }
    expect replies[0].status() == 403 or is_bad_code(replies[0].text_at("code"))
  })
}

test "whatever fails, a handover and the end of a code are saved together" with scenarios {
  set_time_limit(120s)
  with_server(() => {
    (tere, ana, _) = new_cooperative()
    (code, successor) = (invite(tere, "caro").text_at("code"), member_id(tere, 1))
    reply = simulate(() => hand_over(tere, successor))
    has_changed = ana.get("/members").json_at("members.1.is_treasurer") == "true"
    if reply.end is :status(204) { expect has_changed }
    expect join(code, "caro password").status() == if has_changed { 403 } else { 204 }
  })
}

// ## Closings

test "time that races a closing is paid just once" with scenarios {
  with_server(() => {
    (tere, _, beto) = three_years_of_work()
    body = approval(tere, approved_for_2024)
    replies = simulate(only: [], () => tasks.map_index(3, i => match i {
      0 => press(beto, "held", "confirm", local("2027-02-01T09:00"))
      else => tere.post("/years/2024/close", body)
    }))

    expect replies[0].status() == 200 and replies[1].body == replies[2].body
    payable = [2024, 2025].map(year => column(tere, year, "payable_minutes")[2])
    if replies[1].status() == 200 {
      expect payable == ["300.00", "600.00"]
    } else {
      expect conflict(replies[1]) == "shares_differ" and payable == ["720.00", "180.00"]
    }
  })
}

test "of a closing and a surplus or an agreement that would move it, only one is taken"
    with scenarios {
  is_surplus = each(true, false)
  with_server(() => {
    (tere, _, _) = three_years_of_work()
    body = approval(tere, approved_for_2024)
    unpaid = `{"client":0,"internal":1,"on_call":1,"leave":1}`
    replies = simulate(only: [], () => tasks.map_index(2, i => match i {
      0 => tere.post("/years/2024/close", body)
      _ if is_surplus => set_surplus(tere, 2024, "2000")
      else => agree_weights(tere, "2024-02-01", unpaid)
    }))

    expect (replies[0].status(), replies[1].status()) is (200, 409) | (409, 201 | 204)
    expect (tere.get("/years/2024/shares").json_at("closed") != "null")
      == (replies[0].status() == 200)
  })
}

test "whatever fails, an accepted closing is kept and a retry gets the same reply" with scenarios {
  set_time_limit(120s)
  with_server(() => {
    (tere, _, _) = three_years_of_work()
    body = approval(tere, approved_for_2024)
    first = simulate(() => tere.post("/years/2024/close", body))
    saved = tere.get("/years/2024/shares")
    retry = tere.post("/years/2024/close", body)
    expect retry.status() == 200
    if first.end is :status(200) { expect saved.body == first.body and retry.body == first.body }
  })
}
