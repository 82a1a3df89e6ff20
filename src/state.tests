// These tests break each rule in `State.rules` on purpose. The routes never do, so nothing else
// would notice if a rule were weakened or removed.
import ./helpers { date }

// Returns whether the rules let a member make this edit. Tere is the treasurer. To begin with,
// there's an agreement that has begun and one that hasn't, and Ana has one timer.
fn is_allowed(member: Str, make_edit: fn(edit State)) -> Bool {
  var before = State {}
  put_agreement(edit before, "past", "2026-01-01")
  put_agreement(edit before, "future", "2099-01-01")
  put_timer(edit before, "ana", 0)
  role = if member == "tere" { treasurer_role } else { 0 }
  var after = copy before, tx = saved_state.fake_tx(member, Clock.now(), role)
  make_edit(edit after)
  saved_state.run_rules(before, after, edit tx)
  tx.broken_rule is none
}

fn put_agreement(edit state: State, id: Str, from: Str) {
  state.agreements.put(id, Agreement {
    from: date(from),
    terms: terms.founding_terms,
    recorded_by: "tere",
    recorded_at: Moment.epoch(),
  })
}

fn put_timer(edit state: State, owner: Str, number: Int) {
  state.timers.put((owner, "{number}"), Private(owner, Timer()))
}

test "only the treasurer records agreements" {
  expect is_allowed("tere", state => put_agreement(edit state, "new", "2026-02-01"))
  expect not is_allowed("ana", state => put_agreement(edit state, "new", "2026-02-01"))
}

test "an agreement that has begun stays on record" {
  expect is_allowed("tere", state => state.agreements.remove("future"))
  expect not is_allowed("ana", state => state.agreements.remove("future"))
  expect not is_allowed("tere", state => state.agreements.remove("past"))
  expect not is_allowed("tere", state => put_agreement(edit state, "past", "2026-02-01"))
}

test "there are at most 1,000 agreements" {
  expect is_allowed(
    "tere",
    state => for i in 2..1_000 { put_agreement(edit state, "{i}", "2026-02-01") },
  )
  expect not is_allowed(
    "tere",
    state => for i in 2..=1_000 { put_agreement(edit state, "{i}", "2026-02-01") },
  )
}

test "only the treasurer records a surplus" {
  expect is_allowed("tere", state => state.surpluses.put(2026, 100))
  expect not is_allowed("ana", state => state.surpluses.put(2026, 100))
}

test "only its owner changes a timer" {
  expect is_allowed("ana", state => put_timer(edit state, "ana", 1))
  expect not is_allowed("tere", state => put_timer(edit state, "ana", 1))
  expect not is_allowed("ana", state => state.timers.put(("ana", "1"), Private("tere", Timer())))
}

test "a timer is never removed" {
  expect not is_allowed("ana", state => state.timers.remove(("ana", "0")))
}

test "a member has at most 100,000 timers" {
  set_time_limit(120s)
  expect is_allowed("ana", state => for i in 1..100_000 { put_timer(edit state, "ana", i) })
  expect not is_allowed("ana", state => for i in 1..=100_000 { put_timer(edit state, "ana", i) })
}
