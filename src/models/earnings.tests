// Compares the server with a plain model of what members earn. It follows the rules in README.md,
// and shares no code with the server. Five members post events over three days, on the hour, and it
// decides each hour by itself.
import json
import time { Date }
import server/scenarios { TestClient, kill, start, wait }
import ../helpers
import ../main { with_server }
import ../scenes/common {
  agree, client_minutes, close, correct, hours_json, kind_names, local, log_in, move_start,
  new_member, press, priorities_from, reports_of, set_surplus, start_timer,
}

type Hour = Int where 0 <= it < 72
type HourOfDay = Int where 0 <= it < 24
type Length = Int where 1 <= it <= 16
type Slot = Int where 0 <= it < 9  // A timer, whose member is in `owners`.
type KindIndex = Int where 0 <= it < 4
type DayIndex = Int where 0 <= it < 3
type Quarters = Int where 0 <= it <= 8

data ModelWork { kind: KindIndex, from: Hour, length: Length }

// Leave counts from the earlier of these hours of the day through the later. The model's time runs
// from Monday into Thursday, and Sunday is always listed, so that there's at least one day.
data ModelLeave { on_day: [Bool; 4], hours: (HourOfDay, HourOfDay) }

fn ModelLeave.allows(self, hour: Int) -> Bool {
  (a, b) = @hours
  @on_day[hour / 24] and min(a, b) <= hour % 24 <= max(a, b)
}

fn ModelLeave.to_json(self) -> Text {
  (a, b) = @hours
  days = [7, 4, 1, 2, 3].filter(it => it == 7 or @on_day[it - 1])
  hours_json(days, "{min(a, b).zero_pad(2)}:00", "{(max(a, b) + 1).zero_pad(2)}:00")
}

// The priorities are the kinds in their usual order, rotated to begin at `first`.
data ModelTerms {
  day: DayIndex,
  quarters: [Quarters; 4],
  first: KindIndex,
  limit: Length,
  leave: ModelLeave?,
}

type Step =
  | measure(Slot, ModelWork)
  | start(Slot, KindIndex, Hour)
  | move(slot: Slot, to: Hour, made_after: Length)
  | stop(Slot, Hour)
  | confirm(Slot, Hour)
  | correct(slot: Slot, work: ModelWork, is_confirmed: Bool)
  | discard(Slot)
  | adopt(ModelTerms)
  | crash

type Steps = List<Step> where it.size <= 36

// Two members have timers enough to overlap. The other three are there for the leftover cents,
// since between two the largest remainder method is just rounding.
const owners = [0, 0, 0, 1, 1, 1, 2, 3, 4]

data ModelTimer {
  exists: Bool = false,
  start: (KindIndex, Int)? = none,
  limit: Int = 0,
  ends: List<Int> = [],
  moves: List<(Int, Int)> = [],           // when each was made, and its start
  confirmed_from: Map<Int, Int> = Map(),  // how far back each confirmation goes, by its hour
  correction: ModelWork? = none,
  is_discarded: Bool = false,
}

// Returns the timer's start, as the moves that were made by this hour leave it.
fn ModelTimer.start_by(self, hour: Int) -> Int? {
  in_order = @moves.filter(it => it.0 <= hour).sorted_by(it => it.0)
  if in_order.last() is some((_, to)) { to } else { (try @start).1 }
}

// Returns the kind that the timer earns in this hour, if any.
fn ModelTimer.earns_at(self, hour: Int) -> KindIndex? {
  if @is_discarded { return none }
  if @correction is some(work) {
    return if work.from <= hour < work.from + work.length { work.kind } else { none }
  }

  ((kind, _), from, to) = (try @start, try @start_by(Int.max_value()), try @ends.min())
  is_confirmed = @confirmed_from.any((_, seen) => seen <= from)
  if from <= hour < to and (to - from <= @limit or is_confirmed) { kind } else { none }
}

// Each member's minutes as they stood when a year was closed.
data ModelClosing { closed_with_zero: Bool, weighted: List<Int>, payable: List<Int> }

data Model {
  monday: Date,
  slots: List<ModelTimer> = List.filled(owners.size, ModelTimer {}),
  adopted: List<ModelTerms> = [],
  closings: Map<Int, ModelClosing> = Map(),  // by year
}

fn Model.date_at(self, hour: Int) -> Date {
  @monday.plus_days(hour / 24) else panic("that's a date")
}

fn Model.terms_at(self, hour: Int) -> ModelTerms {
  for day_index in reverse 0..=hour / 24 {
    if @adopted.last_where(it => it.day == day_index) is some(found) { return found }
  }

  ModelTerms { day: 0, quarters: [4; 4], first: 0, limit: 12, leave: none }
}

// Returns a member's minutes of each kind in a year, and their weighted minutes.
fn Model.totals(self, member: Int, year: Int) -> ([Int; 4], Int) {
  var minutes = [0; 4], weighted = 0
  for hour in 0..96 {
    if @date_at(hour).year != year { continue }

    agreed = @terms_at(hour)
    var earning = List<KindIndex>()
    for slot, timer in @slots {
      if owners[slot] == member and timer.earns_at(hour) is some(kind) { earning.push(kind) }
    }

    if agreed.leave?.allows(hour) == false { earning.retain(it => kind_names[it] != "leave") }
    kind = earning.min_by(it => (it + 4 - agreed.first) % 4) else continue
    minutes[kind] += 60
    weighted += 15 * agreed.quarters[kind]
  }

  (minutes, weighted)
}

fn Model.carried(self, member: Int, year: Int) -> Int {
  if @closings.has(year) or not @closings.has(year - 1) { return 0 }

  var balance = 0
  for closed, then in @closings {
    earned = if then.closed_with_zero { then.weighted[member] } else { @totals(member, closed).1 }
    balance += earned - then.payable[member]
  }

  balance
}

// Returns a member's share as JSON. They get a leftover cent if too few are ahead of them to use
// those up.
fn model_share(cents: Int, weighted: [Int], member: Int) -> Text {
  whole = weighted.sum()
  if whole == 0 { return "null" }

  leftover = cents - weighted.sum(it => cents * it / whole)
  remainders = weighted.map(it => cents * it % whole)
  ahead = remainders[..member].count(it => it >= remainders[member])
    + remainders[member + 1..].count(it => it > remainders[member])
  share = cents * weighted[member] / whole + if ahead < leftover { 1 } else { 0 }
  "{share / 100}.{(share % 100).zero_pad(2)}"
}

fn Model.at_hour(self, hour: Int) -> Text { local("{@date_at(hour)}T{(hour % 24).zero_pad(2)}:00") }

// Takes a step in both the model and the server. `people` begins with the treasurer.
fn Model.take_step(edit self, step: Step, people: [TestClient]) {
  wait(1s)  // so that a later correction or discard has a later time
  match step {
    :measure(slot, work) => {
      @take_step(:stop(slot, min(work.from + work.length, 71)), people)
      @take_step(:start(slot, work.kind, work.from), people)
    }
    :start(slot, kind, hour) => {
      status =
        start_timer(people[owners[slot]], "t{slot % 3}", kind_names[kind], @at_hour(hour)).status()
      if @slots[slot].start is some(earlier) {
        expect status == if earlier == (kind, hour) { 200 } else { 409 }
      } else {
        expect status == 200
        limit = @terms_at(hour).limit
        @slots[slot] = ModelTimer { ..@slots[slot], exists: true, start: (kind, hour), limit }
      }
    }
    :move(slot, to, made_after) => {
      (timer, made) = (@slots[slot], to + made_after)
      status =
        move_start(people[owners[slot]], "t{slot % 3}", @at_hour(to), at: @at_hour(made)).status()
      expect status == if not timer.exists { 404 } else if timer.start is none { 409 } else { 200 }
      if status == 200 { @slots[slot].moves.push_unique((made, to)) }
    }
    :stop(slot, hour) => {
      expect press(people[owners[slot]], "t{slot % 3}", "stop", @at_hour(hour)).status() == 200
      @slots[slot].exists = true
      @slots[slot].ends.push(hour)
    }
    :confirm(slot, hour) => {
      reply = press(people[owners[slot]], "t{slot % 3}", "confirm", @at_hour(hour))
      (status, timer) = (reply.status(), @slots[slot])
      has_only_stops = timer.start is none and timer.correction is none and not timer.is_discarded
      expect status == if not timer.exists { 404 } else if has_only_stops { 409 } else { 200 }
      if status == 200 {
        if timer.start_by(hour) is some(when_made)
            and timer.start_by(Int.max_value()) is some(shown)
            and not timer.confirmed_from.has(hour) {
          if timer.correction is none { expect reply.text_at("start") == @at_hour(shown) }
          @slots[slot].confirmed_from[hour] = max(when_made, shown)
        }

        @slots[slot].ends.push(hour)
      }
    }
    :correct(slot, work, is_confirmed) => {
      (from, to) = (@at_hour(work.from), @at_hour(work.from + work.length))
      reply =
        correct(people[owners[slot]], "t{slot % 3}", kind_names[work.kind], from, to, is_confirmed)
      limit = if @slots[slot].start is none {
        @terms_at(work.from).limit
      } else {
        @slots[slot].limit
      }

      if work.length > limit and not is_confirmed {
        expect reply.text_at("error") == "past_limit"
        return
      }

      expect reply.status() == 200
      @slots[slot] = ModelTimer {
        ..@slots[slot],
        exists: true,
        correction: work,
        is_discarded: false,
      }
    }
    :discard(slot) => {
      status = press(people[owners[slot]], "t{slot % 3}", "discard", "{Clock.now()}").status()
      expect status == if @slots[slot].exists { 200 } else { 404 }
      @slots[slot].is_discarded = status == 200
    }
    :adopt(agreed) => {
      var weights = json.object()
      for at, name in kind_names { weights = weights.put(name, F64(agreed.quarters[at]) / 4.0) }
      priorities = priorities_from(agreed.first)
      from = @date_at(24 * agreed.day)
      (limit, hours) = (agreed.limit * 60, agreed.leave?.to_json())
      status = agree(people[0], "{from}", weights.finish(), priorities, limit, hours).status()
      expect status == if @closings.any((year, _) => from.year <= year) { 409 } else { 201 }
      if status == 201 { @adopted.push(agreed) }
    }
    :crash => {
      kill()
      start([])
    }
  }
}

test "timelines and shares agree with the plain model" (
  steps: Steps,
  first_work: [ModelWork; 3],
  cents: u32,
) with scenarios {
  set_time_limit(120s)
  with_server(() => {
    tere = log_in("tere")
    people = [tere] + ["ana", "beto", "caro", "dani"].map(name => new_member(tere, name))
    var model = Model { monday: helpers.date("2027-02-01") }
    for at, work in first_work { model.take_step(:measure(6 + at, work), people) }
    for step in steps { model.take_step(step, people) }
    expect set_surplus(tere, 2027, "{cents / 100}.{(cents % 100).zero_pad(2)}").status() == 204

    totals = List.filled_by(people.size, member => model.totals(member, 2027))
    all = tere.get("/years/2027/shares")
    for member, (minutes, weighted) in totals {
      own = people[member].get("/years/2027/share")
      shown = people[member].get("/timeline?from=2027-02-01&to=2027-02-04")
      for at, name in kind_names { expect shown.int_at("total.minutes.{name}") == minutes[at] }
      expect shown.json_at("total.weighted_minutes") == "{weighted}.00"
      expect own.json_at("member.time") == shown.json_at("total")
      expect own.json_at("member") == all.json_at("members.{member}")
      expect own.json_at("closed") == "null" and own.json_at("member.carried_minutes") == "0.00"
      expect own.json_at("member.payable_minutes") == "{weighted}.00"
      expect own.json_at("member.share") == model_share(cents, totals.map(it => it.1), member)
    }
  })
}

type OneTimerStep = move(to: HourOfDay, made_after: Length) | stop(Hour) | confirm(Hour)
type OneTimerSteps = List<OneTimerStep> where it.size <= 12

// Above, a move and a confirmation seldom meet on a timer that's past its limit. Here they're all
// of one timer, whose limit is two hours.
test "moves and confirmations agree with the plain model" (began: HourOfDay, steps: OneTimerSteps)
    with scenarios {
  set_time_limit(120s)
  with_server(() => {
    people = [log_in("tere")]
    var model = Model { monday: helpers.date("2027-02-01") }
    model.take_step(:adopt(ModelTerms { ..model.terms_at(0), limit: 2 }), people)
    model.take_step(:start(0, 0, began), people)
    for step in steps {
      model.take_step(
        match step {
          :move(to, made_after) => :move(0, to, made_after)
          :stop(hour) => :stop(0, hour)
          :confirm(hour) => :confirm(0, hour)
        },
        people,
      )
      expect client_minutes(people[0]) == model.totals(0, 2027).0[0]
    }
  })
}

// Compares an open year's report with the model, and returns each member's payable minutes.
fn Model.check_open_year(self, people: [TestClient], year: Int, cents: Int) -> List<Int> {
  carried = List.filled_by(people.size, member => @carried(member, year))
  payable = List.filled_by(people.size, member => max(@totals(member, year).1 + carried[member], 0))
  all = people[0].get("/years/{year}/shares")
  expect all.json_at("total_weighted_minutes") == "{payable.sum()}.00"
  for member, person in people {
    own = person.get("/years/{year}/share")
    expect own.json_at("member") == all.json_at("members.{member}")
    expect own.json_at("member.carried_minutes") == "{carried[member]}.00"
    expect own.json_at("member.payable_minutes") == "{payable[member]}.00"
    expect own.json_at("member.share") == model_share(cents, payable, member)
  }

  payable
}

type FewSteps = List<Step> where it.size <= 12

// The model's Monday and Tuesday are in 2024, and its other days in 2025. A year is closed after
// each round of steps, though 2024 may be left open. Any of them may have made a loss.
test "closed years and late time agree with the plain model" (
  rounds: [FewSteps; 3],
  first_work: [ModelWork; 9],
  closes_2024: Bool,
  made_a_loss: [Bool; 3],
  cents: u32,
) with scenarios {
  set_time_limit(120s)
  with_server(() => {
    tere = log_in("tere")
    people = [tere] + ["ana", "beto", "caro", "dani"].map(name => new_member(tere, name))
    var model = Model { monday: helpers.date("2024-12-30") }, at_closing = Map<Int, List<Text>>()
    for slot, work in first_work { model.take_step(:measure(slot, work), people) }
    for year in 2024..=2027 {
      _ = set_surplus(tere, year, "{cents / 100}.{(cents % 100).zero_pad(2)}")
    }

    for at, steps in rounds {
      year = 2024 + at
      for step in steps { model.take_step(step, people) }
      payable = model.check_open_year(people, year, cents)
      _ = model.check_open_year(people, year + 1, cents)
      if year == 2024 and not closes_2024 { continue }

      paid_out = if made_a_loss[at] or payable.sum() == 0 { 0 } else { cents }
      if paid_out == 0 { _ = set_surplus(tere, year, "0") }

      shares = List.filled_by(people.size, member => model_share(paid_out, payable, member))
      expect close(tere, year, shares).status() == 200
      weighted = List.filled_by(people.size, member => model.totals(member, year).1)
      model.closings[year] = ModelClosing { closed_with_zero: paid_out == 0, weighted, payable }
      at_closing[year] = reports_of(people, year)
    }

    _ = model.check_open_year(people, 2027, cents)
    for year, saved in at_closing { expect reports_of(people, year) == saved }
  })
}
