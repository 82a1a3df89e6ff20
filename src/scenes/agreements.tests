// Recording and withdrawing agreements.
import server/scenarios { anonymous, kill, start, wait }
import ../main { with_server }
import ./common { agree, log_in, new_member, start_timer }

test "the treasurer records an agreement, which every member sees after a crash" with scenarios {
  with_server(() => {
    tere = log_in("tere")
    ana = new_member(tere, "ana")
    expect agree(ana, "2027-01-01").status() == 403
    expect agree(tere, "2027-01-01").status() == 201

    kill()
    start([])
    listed = ana.get("/agreements")
    expect listed.int_at("agreements.size") == 1
    expect listed.text_at("agreements.0.from") == "2027-01-01"
    expect listed.json_at("agreements.0.terms.weights.on_call") == "0.25"
    expect anonymous().get("/agreements").status() == 401
  })
}

test "an agreement needs a weight and a priority for each kind of time, and a limit"
    with scenarios {
  with_server(() => {
    tere = log_in("tere")
    refused = [
      agree(tere, "2027-02-30"),
      agree(tere, "2027-01-01", weights: `{"client":1,"internal":1,"on_call":1}`),
      agree(tere, "2027-01-01", weights: `{"client":1,"internal":1,"on_call":1,"leave":-1}`),
      agree(tere, "2027-01-01", weights: `{"client":1,"internal":1,"on_call":1,"leave":0.333}`),
      agree(tere, "2027-01-01", priorities: `["client","internal","leave"]`),
      agree(tere, "2027-01-01", priorities: `["client","internal","leave","leave"]`),
      agree(tere, "2027-01-01", limit_minutes: 0),
    ]

    for reply in refused { expect reply.status() == 400 }
  })
}

test "a weight goes up to 100, and a limit from a minute to 366 days" with scenarios {
  with_server(() => {
    tere = log_in("tere")
    for (weight, status) in [("100", 201), ("100.01", 400)] {
      weights = `{"internal":1,"on_call":1,"leave":1,"client":` + weight + "}"
      expect agree(tere, "2027-01-01", weights).status() == status
    }

    for (limit, status) in [(1, 201), (527_040, 201), (527_041, 400)] {
      expect agree(tere, "2027-01-01", limit_minutes: limit).status() == status
    }
  })
}

test "an agreement can be withdrawn until 23:55 on its eve in Buenos Aires" with scenarios {
  with_server(() => {
    tere = log_in("tere")
    ids = [agree(tere, "2027-03-02").text_at("id"), agree(tere, "2027-03-02").text_at("id")]
    wait(17h + 54m)
    expect tere.delete("/agreements/{ids[0]}").status() == 204
    expect tere.delete("/agreements/{ids[0]}").status() == 404
    for pause in [1m, 5m] {
      wait(pause)
      expect tere.delete("/agreements/{ids[1]}").text_at("error") == "has_begun"
    }

    expect tere.get("/agreements").int_at("agreements.size") == 1
  })
}

test "an agreement stays on record once a device that's ahead has started a timer under it"
    with scenarios {
  with_server(() => {
    tere = log_in("tere")
    id = agree(tere, "2027-03-02", limit_minutes: 6_000).text_at("id")
    wait(17h + 57m)
    expect start_timer(tere, "t", "client", "2027-03-02T00:01:00-03:00").status() == 200
    expect tere.delete("/agreements/{id}").status() == 409
  })
}
