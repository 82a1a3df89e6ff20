// These tests break each rule in `State.rules` on purpose. The routes never do, so nothing else
// would notice if a rule were weakened or removed.
import ./closed_year { Stamp }
import ./division { Division }
import ./helpers { date }
import ./terms { LimitMinutes }
import ./timer { Action, Event }

fn is_allowed(member: Str, make_edit: fn(edit State)) -> Bool {
  broken_rule(member, make_edit) is none
}

// Returns the first rule that a member breaks by this edit, or a quota's message. Tere is the
// treasurer. To begin with, there's an agreement that has begun and one that hasn't, 2024 is
// closed, and Ana has one timer, which has stopped.
fn broken_rule(member: Str, make_edit: fn(edit State), today: Str = "2027-03-01") -> Text? {
  var before = State {}
  put_agreement(edit before, "past", "2026-01-01")
  put_agreement(edit before, "future", "2099-01-01")
  put_closed(edit before, 2024)
  put_events(edit before, "0", [started, stopped])
  role = if member == "tere" { treasurer_role } else { 0 }
  now = date(today).start_of_day()
  var after = copy before, tx = saved_state.fake_tx(member, now, role)
  make_edit(edit after)
  saved_state.run_rules(before, after, edit tx)
  tx.broken_rule.map(it => "{it}")
}

const agreed_limit = 600

fn put_agreement(edit state: State, id: Str, from: Str) {
  state.agreements.put(id, Agreement {
    from: date(from),
    terms: terms.Terms { ..terms.founding_terms, limit_minutes: agreed_limit },
    recorded_by: "tere",
    recorded_at: Moment.epoch(),
  })
}

fn put_closed(edit state: State, year: Year, by: Str = "tere") {
  nobody = Division { members: [], total_payable: 0 }
  closed = ClosedYear.of(Stamp { by, at: Moment.epoch() }, 0, nobody) else panic("that adds up")
  state.closed_years.put(year, closed)
}

fn put_timer(edit state: State, owner: Str, number: Int) {
  state.timers.put((owner, "{number}"), Private(owner, Timer()))
}

fn event(action: Action, at: Str) -> Event {
  Event { action, at: date(at).start_of_day(), device: "phone" }
}

const started: Event = event(:start(:client), "2026-05-04")
const stopped: Event = event(:stop, "2026-05-05")
const confirmed: Event = event(:confirm, "2026-05-06")

// Gives Ana a timer that has just these events, in place of any with that id.
fn put_events(edit state: State, id: Str, events: [Event], limit: LimitMinutes = agreed_limit) {
  var made = Timer()
  for each_event in events { made.record(each_event, limit) }
  state.timers.put(("ana", id), Private("ana", made))
}

// ## Who may change each table

test "only the treasurer records agreements" {
  rule = "only the treasurer records agreements"
  expect is_allowed("tere", state => put_agreement(edit state, "new", "2026-02-01"))
  expect broken_rule("ana", state => put_agreement(edit state, "new", "2026-02-01")) == rule
  expect broken_rule("ana", state => state.agreements.remove("future")) == rule
}

test "only the treasurer records a surplus" {
  expect is_allowed("tere", state => state.surpluses.put(2026, 100))
  expect broken_rule("ana", state => state.surpluses.put(2026, 100))
    == "only the treasurer records a surplus"
}

test "only the treasurer closes a year" {
  expect is_allowed("tere", state => put_closed(edit state, 2025))
  expect broken_rule("ana", state => put_closed(edit state, 2025))
    == "only the treasurer closes a year"
}

test "only its owner changes a timer" {
  expect is_allowed("ana", state => put_timer(edit state, "ana", 1))
  rule = "only its owner changes a timer"
  expect broken_rule("tere", state => put_timer(edit state, "ana", 1)) == rule
  expect broken_rule("ana", state => state.timers.put(("ana", "1"), Private("tere", Timer())))
    == rule
}

// ## Agreements

test "an agreement that has begun stays on record" {
  rule = "an agreement that has begun stays on record"
  expect is_allowed("tere", state => state.agreements.remove("future"))
  expect broken_rule("tere", state => state.agreements.remove("past")) == rule
  expect broken_rule("tere", state => put_agreement(edit state, "past", "2026-02-01")) == rule
}

fn fill_agreements(edit state: State, total: Int) {
  for i in state.agreements.size()..total { put_agreement(edit state, "{i}", "2026-02-01") }
}

test "there are at most 1,000 agreements" {
  expect is_allowed("tere", state => fill_agreements(edit state, 1_000))
  expect broken_rule("tere", state => fill_agreements(edit state, 1_001))
    == "There are too many agreements."
}

// ## Closed years

test "a closed year never changes" {
  rule = "a closed year never changes"
  expect broken_rule("tere", state => state.closed_years.remove(2024)) == rule
  expect broken_rule("tere", state => put_closed(edit state, 2024, by: "ana")) == rule
}

test "years close in order, once they're over" {
  rule = "years close in order, once they're over"
  expect broken_rule("tere", state => put_closed(edit state, 2023)) == rule
  expect broken_rule("tere", state => put_closed(edit state, 2026)) == rule

  // When this date begins in UTC, it's still 2025 in Buenos Aires.
  expect broken_rule("tere", state => put_closed(edit state, 2025), today: "2026-01-01") == rule
}

test "a closed year keeps its surplus" {
  rule = "a closed year keeps its surplus"
  expect broken_rule("tere", state => state.surpluses.put(2024, 100)) == rule
  expect is_allowed("tere", state => state.surpluses.put(2023, 100))
}

test "no new agreement reaches a closed year" {
  expect is_allowed("tere", state => put_agreement(edit state, "new", "2025-01-01"))
  for from in ["2024-12-31", "2023-01-01"] {
    expect broken_rule("tere", state => put_agreement(edit state, "new", from))
      == "no new agreement reaches a closed year"
  }
}

// ## Timers

test "a timer is never removed" {
  expect broken_rule("ana", state => state.timers.remove(("ana", "0")))
    == "a timer is never removed"
}

test "a timer keeps its events and its limit" {
  expect is_allowed("ana", state => put_events(edit state, "0", [started, stopped, confirmed]))

  rule = "a timer keeps its events and its limit"
  damaged: List<List<Event>> = [[], [started], [stopped, started], [started, confirmed, stopped]]
  for events in damaged {
    expect broken_rule("ana", state => put_events(edit state, "0", events)) == rule
  }

  expect broken_rule("ana", state => put_events(edit state, "0", [started, stopped], 6_000)) == rule
}

test "a timer starts under the agreed limit" {
  // In Buenos Aires, this is the evening before the first agreement.
  early = event(:start(:client), "2026-01-01")
  expect is_allowed("ana", state => put_events(edit state, "1", [stopped, started]))
  expect is_allowed("ana", state => put_events(edit state, "1", [early], 720))

  rule = "a timer starts under the agreed limit"
  expect broken_rule("ana", state => put_events(edit state, "1", [stopped, started], 720)) == rule
  expect broken_rule("ana", state => put_events(edit state, "1", [early])) == rule
}

test "a member has at most 100,000 timers" {
  set_time_limit(120s)
  expect is_allowed("ana", state => for i in 1..100_000 { put_timer(edit state, "ana", i) })
  expect broken_rule("ana", state => for i in 1..=100_000 { put_timer(edit state, "ana", i) })
    == "You have too many timers."
}
