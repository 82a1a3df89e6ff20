// These tests run the real server on a simulated network, disk and clock. Each begins on Monday
// 2027-03-01, just after 06:00 in Buenos Aires.
import server/access_test { Customer }
import server/request_search
import server/scenarios { Reply, TestClient, anonymous, as_user, kill, start }

// Tere is the treasurer.
fn with_server(scene: fn()) {
  settings = ["TREASURER_NAME=tere", "TREASURER_PASSWORD=tere password"]
  scenarios.run(main, settings: settings, scene)
}

fn log_in(name: Str) -> TestClient {
  as_user(name)
    .with_login(anonymous().post("/login", "name={name}&password={name}+password", :form))
}

fn new_member(name: Str) -> TestClient {
  as_user(name).with_login(anonymous().post("/join", "name={name}&password={name}+password", :form))
}

// ## Agreements

const usual_weights = `{"client":1,"internal":0.8,"on_call":0.25,"leave":0.5}`
const usual_priorities = `["leave","client","internal","on_call"]`

fn agree(
  treasurer: TestClient,
  from: Str,
  weights: Str = usual_weights,
  priorities: Str = usual_priorities,
  limit_minutes: Int = 600,
) -> Reply {
  terms =
    `{"weights":` + weights + `,"priorities":` + priorities + ",\"limit_minutes\":{limit_minutes}}"
  treasurer.post("/agreements", "\{\"from\":\"{from}\",\"terms\":{terms}}")
}

test "the treasurer records an agreement, which every member sees after a crash" with scenarios {
  with_server(() => {
    (tere, ana) = (log_in("tere"), new_member("ana"))
    expect agree(ana, "2027-01-01").status() == 403
    expect agree(tere, "2027-01-01").status() == 201

    kill()
    start([])
    listed = ana.get("/agreements")
    expect listed.int_at("agreements.size") == 1
    expect listed.text_at("agreements.0.from") == "2027-01-01"
    expect listed.json_at("agreements.0.terms.weights.on_call") == "0.25"
    expect anonymous().get("/agreements").status() == 401
  })
}

test "an agreement needs a weight and a priority for each kind of time, and a limit"
    with scenarios {
  with_server(() => {
    tere = log_in("tere")
    refused = [
      agree(tere, "2027-02-30"),
      agree(tere, "2027-01-01", weights: `{"client":1,"internal":1,"on_call":1}`),
      agree(tere, "2027-01-01", weights: `{"client":1,"internal":1,"on_call":1,"leave":-1}`),
      agree(tere, "2027-01-01", weights: `{"client":1,"internal":1,"on_call":1,"leave":0.333}`),
      agree(tere, "2027-01-01", priorities: `["client","internal","leave"]`),
      agree(tere, "2027-01-01", priorities: `["client","internal","leave","leave"]`),
      agree(tere, "2027-01-01", limit_minutes: 0),
    ]

    for reply in refused { expect reply.status() == 400 }
  })
}

// ## Every route

// The library calls whatever a server keeps apart a customer, which here is one member.
fn set_up_member(name: Str) -> Customer {
  (tere, member, spare) = (log_in("tere"), new_member(name), log_in(name))
  _ = agree(tere, "2027-01-01")
  Customer {
    people: [member],
    staff: [tere],
    staff_only: ["POST /agreements"],
    leavers: [(spare, spare.new_request("POST", "/logout", ""))],
  }
}

test "each route keeps members apart" with scenarios {
  set_time_limit(5m)
  access_test.run(with_server, set_up_member, [:shared("GET /agreements")])
}

test "no sequence of requests breaks a rule" (seed: request_search.Seed) with scenarios {
  request_search.run(with_server, seed, set_up_member)
}
