// The requests and set-ups that several files of scenes share.
import json
import server/scenarios { Reply, TestClient, anonymous, as_user, start }

// `time` is a date and a time in Buenos Aires, such as "2024-03-04T08:00".
pub fn local(time: Str) -> Text { "{time}:00-03:00" }

// Returns the code of a 409.
pub fn conflict(reply: Reply) -> Text {
  expect reply.status() == 409
  reply.text_at("error")
}

// ## Members

pub fn log_in(name: Str) -> TestClient {
  as_user(name)
    .with_login(anonymous().post("/login", "name={name}&password={name}+password", :form))
}

pub fn invite(treasurer: TestClient, name: Str) -> Reply {
  treasurer.post("/members", json.object().put("name", name).finish())
}

pub fn join(code: Str, password: Str) -> Reply {
  anonymous().post("/join", json.object().put("code", code).put("password", password).finish())
}

pub fn is_bad_code(code: Str) -> Bool {
  reply = join(code, "any password")
  reply.status() == 403 and reply.text_at("error") == "bad_code"
}

pub fn new_member(treasurer: TestClient, name: Str) -> TestClient {
  expect join(invite(treasurer, name).text_at("code"), "{name} password").status() == 204
  log_in(name)
}

// Returns Tere, Ana and Beto, who joined in that order and have no time yet.
pub fn new_cooperative() -> (TestClient, TestClient, TestClient) {
  tere = log_in("tere")
  (tere, new_member(tere, "ana"), new_member(tere, "beto"))
}

// Tere is at position 0, and the others follow in the order that they were invited.
pub fn member_id(client: TestClient, position: Int) -> Text {
  client.get("/members").text_at("members.{position}.id")
}

pub fn set_access(treasurer: TestClient, id: Str, allowed: Bool) -> Reply {
  treasurer.put("/members/{id}/access", json.object().put("allowed", allowed).finish())
}

pub fn hand_over(treasurer: TestClient, id: Str) -> Reply {
  treasurer.put("/treasurer", json.object().put("member", id).finish())
}

// Restarts the server with this treasurer in its settings.
pub fn start_with_treasurer(name: Str) {
  start(["TREASURER_NAME={name}", "TREASURER_PASSWORD={name} password"])
}

// ## Agreements

pub const kind_names = ["client", "internal", "on_call", "leave"]
const usual_weights = `{"client":1,"internal":0.8,"on_call":0.25,"leave":0.5}`
pub const even_weights = `{"client":1,"internal":1,"on_call":1,"leave":1}`
const light_chores = `{"client":1,"internal":0.5,"on_call":1,"leave":1}`
const usual_priorities = `["leave","client","internal","on_call"]`
pub const office_hours = `{"days":[1,2,3,4,5],"from":"09:00","to":"17:00"}`

pub fn priorities_from(first: Int) -> Text {
  json.encode(List.filled_by(4, at => copy kind_names[(first + at) % 4]))
}

pub fn hours_json(days: [Int], from: Str, to: Str) -> Text {
  json.object().put("days", copy days).put("from", from).put("to", to).finish()
}

pub fn agree(
  treasurer: TestClient,
  from: Str,
  weights: Str = usual_weights,
  priorities: Str = usual_priorities,
  limit_minutes: Int = 600,
  leave_hours: Text? = none,
) -> Reply {
  var terms = "\"weights\":{weights},\"priorities\":{priorities},\"limit_minutes\":{limit_minutes}"
  if leave_hours is some(hours) { terms += ",\"leave_hours\":{hours}" }
  treasurer.post("/agreements", "\{\"from\":\"{from}\",\"terms\":\{{terms}}}")
}

// Records the founding terms, with these weights.
pub fn agree_weights(treasurer: TestClient, from: Str, weights: Str = even_weights) -> Reply {
  agree(treasurer, from, weights, priorities_from(0), 720)
}

// ## Timers

pub fn start_timer(
  member: TestClient,
  id: Str,
  kind: Str,
  at: Str,
  device: Str = "laptop",
) -> Reply {
  body = json.object().put("device", device).put("at", at).put("kind", kind)
  member.post("/timers/{id}/start", body.finish())
}

pub fn move_start(member: TestClient, id: Str, to: Str, at: Str, device: Str = "laptop") -> Reply {
  body = json.object().put("device", device).put("at", at).put("start", to)
  member.post("/timers/{id}/move", body.finish())
}

// `event` is stop, confirm or discard.
pub fn press(member: TestClient, id: Str, event: Str, at: Str, device: Str = "phone") -> Reply {
  member.post("/timers/{id}/{event}", json.object().put("device", device).put("at", at).finish())
}

pub fn correct(
  member: TestClient,
  id: Str,
  kind: Str,
  from: Str,
  to: Str,
  confirmed: Bool? = none,
  at: Moment? = none,
) -> Reply {
  var body = json.object().put("device", "laptop").put("at", at else Clock.now()).put("kind", kind)
  if confirmed is some(value) { body = body.put("confirmed", value) }
  member.post("/timers/{id}/correct", body.put("start", from).put("end", to).finish())
}

pub fn run_timer(member: TestClient, id: Str, kind: Str, from: Str, to: Str) {
  expect start_timer(member, id, kind, from).status() == 200
  expect press(member, id, "stop", to).status() == 200
}

pub fn enter_client_work(member: TestClient, id: Str, from: Str, to: Str) {
  expect correct(member, id, "client", local(from), local(to)).status() == 200
}

pub fn work_from_nine(member: TestClient, id: Str, date: Str, hours: Int) {
  enter_client_work(member, id, "{date}T09:00", "{date}T{9 + hours}:00")
}

// ## Reports

pub fn timeline_on(member: TestClient, date: Str) -> Reply {
  member.get("/timeline?from={date}&to={date}")
}

pub fn client_minutes(member: TestClient, year: Int = 2027) -> Int {
  member.get("/years/{year}/share").int_at("member.time.minutes.client")
}

pub fn share_in_2026(member: TestClient) -> Text {
  member.get("/years/2026/share").json_at("member.share")
}

// Returns a member's weighted, carried and payable minutes, and their share.
pub fn line_of(member: TestClient, year: Int) -> List<Text> {
  own = member.get("/years/{year}/share")
  fields = ["time.weighted_minutes", "carried_minutes", "payable_minutes", "share"]
  fields.map(field => own.json_at("member.{field}"))
}

// Returns one field of each member in a year's shares report.
pub fn column(treasurer: TestClient, year: Int, field: Str) -> List<Text> {
  all = treasurer.get("/years/{year}/shares")
  List.filled_by(all.int_at("members.size"), at => all.json_at("members.{at}.{field}"))
}

// Returns the treasurer's reports of a year, and each person's own. `people` begins with her.
pub fn reports_of(people: [TestClient], year: Int) -> List<Text> {
  replies = ["shares", "chores"].map(report => people[0].get("/years/{year}/{report}"))
    + people.map(it => it.get("/years/{year}/share"))
  expect replies.all(it => it.status() == 200)
  replies.map(it => it.body)
}

// ## Surpluses and closings

pub fn set_surplus(treasurer: TestClient, year: Int, amount: Str) -> Reply {
  treasurer.put("/years/{year}/surplus", `{"amount":` + amount + "}")
}

// `amounts` are in the order of the members, from Tere on, and "" leaves one out.
pub fn approval(client: TestClient, amounts: [Text]) -> Text {
  var entries = List<Text>()
  for at, amount in amounts {
    if amount != "" { entries.push("\"{member_id(client, at)}\":{amount}") }
  }

  `{"shares":{` + entries.join(",") + "}}"
}

pub fn close(treasurer: TestClient, year: Int, amounts: [Text]) -> Reply {
  treasurer.post("/years/{year}/close", approval(treasurer, amounts))
}

pub fn close_with_surplus(treasurer: TestClient, year: Int, surplus: Str, amounts: [Text] = []) {
  expect set_surplus(treasurer, year, surplus).status() == 204
  expect close(treasurer, year, amounts).status() == 200
}

// Returns Tere, Ana and Beto, with a surplus of 1,000 in each year from 2024 to 2026. Ana and Beto
// have a timer in each, whose id is the year. Beto also has 14 hours of chores in 2024, held.
pub fn three_years_of_work() -> (TestClient, TestClient, TestClient) {
  (tere, ana, beto) = new_cooperative()
  _ = agree_weights(tere, "2024-01-01", light_chores)
  _ = agree_weights(tere, "2025-01-01")
  for (year, ana_until, beto_until) in [(2024, 18, 13), (2025, 10, 11), (2026, 18, 14)] {
    _ = set_surplus(tere, year, "1000.00")
    enter_client_work(ana, "{year}", "{year}-03-04T08:00", "{year}-03-04T{ana_until}:00")
    enter_client_work(beto, "{year}", "{year}-03-04T08:00", "{year}-03-04T{beto_until}:00")
  }

  _ = start_timer(beto, "held", "internal", local("2024-03-05T08:00"))
  _ = press(beto, "held", "stop", local("2024-03-05T22:00"))
  (tere, ana, beto)
}

pub const approved_for_2024: List<Text> = ["", "666.67", "333.33"]
