// The stored data, and the rules that every change to it follows.
import time { Date }
import server/private_rows { Private }
import server/saved_state { Tx }
import server/store
import ./access
import ./calendar { Year }
import ./closed_year { ClosedYear }
import ./hours { Day }
import ./surplus { Surplus }
import ./terms { Agreement }
import ./timer { Timer }

// Every other member has role 0.
pub const treasurer_role = 1

pub type State {
  // By an id from `tx.new_id`, so they're in the order that they were recorded.
  pub agreements: store.Table<Text, Agreement> = store.Table(),

  // By member and timer id. Only access.stet can look inside one.
  pub timers: store.Table<(Text, Text), Private<Timer>> = store.Table(),

  pub surpluses: store.Table<Int, Surplus> = store.Table(),  // by year
  pub closed_years: store.Table<Year, ClosedYear> = store.Table(),
}

pub State is store.Tables

pub fn State.days_in(self, year: Year) -> List<Day> {
  (first, last) = calendar.first_and_last_of(year)
  hours.days_of(@agreements.all().values(), first, last)
}

pub fn State.is_closed(self, year: Int) -> Bool {
  Year.of(year) is some(key) and @closed_years.has(key)
}

pub fn State.latest_closed(self) -> Year? {
  claim if result is some(latest) { @closed_years.row(latest) is not none }
  claim every year: Year {
    if @closed_years.row(year) is not none { result is some(latest) and year <= latest }
  }

  @closed_years.all().keys().max()
}

// Whether this date is in or before a closed year.
pub fn State.is_closed_through(self, date: Date) -> Bool {
  @latest_closed() is some(latest) and date.year <= latest
}

pub const database = saved_state.Database<State>.new()

// ## The rules
// A change that breaks one saves nothing. Most of them end in the same two lines. `tx.keeps_rule`
// tests the rule at every write, and `proved require kept_…`, which never runs, has `stet prove`
// show that no route can break it. The two quotas only have `tx.guard_rule`, because the routes
// leave it to them to refuse a request.

pub State is saved_state.Stored {
  keeps_members = true

  // These first rules say who may change each table. Keep at least one `proved require` here, since
  // that's what passes those of the functions below on to the routes.
  fn rules(before: State, after: State, edit tx: Tx) {
    State { agreements, timers, surpluses, closed_years } = after
    is_treasurer = tx.role >= treasurer_role

    agreed_by_treasurer = agreements.all_changes(before.agreements, (_, _, _) => is_treasurer)
    kept_agreed_by_treasurer =
      tx.keeps_rule("only the treasurer records agreements", agreed_by_treasurer)
    proved require kept_agreed_by_treasurer

    set_by_treasurer = surpluses.all_changes(before.surpluses, (_, _, _) => is_treasurer)
    kept_set_by_treasurer = tx.keeps_rule("only the treasurer records a surplus", set_by_treasurer)
    proved require kept_set_by_treasurer

    closed_by_treasurer = closed_years.all_changes(before.closed_years, (_, _, _) => is_treasurer)
    kept_closed_by_treasurer =
      tx.keeps_rule("only the treasurer closes a year", closed_by_treasurer)
    proved require kept_closed_by_treasurer

    only_own_timers = timers.all_changes(before.timers, ((member, _), _, _) => member == tx.user_id)
      and timers.all_new_values(before.timers, row => row.owner, owner => owner == tx.user_id)
    kept_only_own_timers = tx.keeps_rule("only its owner changes a timer", only_own_timers)
    proved require kept_only_own_timers

    agreement_rules(before, after, edit tx)
    closed_year_rules(before, after, edit tx)
    timer_rules(before, after, edit tx)
  }
}

fn agreement_rules(before: State, after: State, edit tx: Tx) {
  agreements = after.agreements

  stays_on_record =
    agreements.all_old_rows(before.agreements, agreement => not agreement.has_begun(tx.now))
  kept_stays_on_record =
    tx.keeps_rule("an agreement that has begun stays on record", stays_on_record)
  proved require kept_stays_on_record

  tx.guard_rule(
    "there are at most 1,000 agreements",
    agreements.size() <= 1_000,
    message: "There are too many agreements.",
  )
}

fn closed_year_rules(before: State, after: State, edit tx: Tx) {
  State { agreements, surpluses, closed_years, .. } = after

  stays_closed = closed_years.all_old_rows(before.closed_years, _ => false)
  kept_stays_closed = tx.keeps_rule("a closed year never changes", stays_closed)
  proved require kept_stays_closed

  closed_in_order = closed_years.all_changes(before.closed_years, (year, _, _) => {
    latest = before.latest_closed()
    calendar.is_over(year, tx.now) and (latest is none or latest == year - 1)
  })

  kept_closed_in_order = tx.keeps_rule("years close in order, once they're over", closed_in_order)
  proved require kept_closed_in_order

  surplus_stays =
    surpluses.all_changes(before.surpluses, (year, _, _) => not before.is_closed(year))
  kept_surplus_stays = tx.keeps_rule("a closed year keeps its surplus", surplus_stays)
  proved require kept_surplus_stays

  terms_stay = agreements.all_changes(before.agreements, (_, _, new_row) => {
    not (new_row is some(agreement) and before.is_closed_through(agreement.from))
  })

  kept_terms_stay = tx.keeps_rule("no new agreement reaches a closed year", terms_stay)
  proved require kept_terms_stay
}

fn timer_rules(before: State, after: State, edit tx: Tx) {
  timers = after.timers

  none_removed = timers.all_changes(before.timers, (_, _, row) => row is not none)
  kept_none_removed = tx.keeps_rule("a timer is never removed", none_removed)
  proved require kept_none_removed

  // Only its owner changes a timer, so there are only the writer's own to look inside.
  writer = access.writer_for(tx)
  only_added_to = timers.all_changes(before.timers, (_, old_row, new_row) => {
    was = access.read_timer(writer, old_row else return true) else return false
    updated = access.read_timer(writer, new_row else return false) else return false
    updated.follows_from(was)
  })

  kept_only_added_to = tx.keeps_rule("a timer keeps its events and its limit", only_added_to)
  proved require kept_only_added_to

  limit_as_agreed = timers.all_changes(before.timers, (_, old_row, new_row) => {
    updated = access.read_timer(writer, new_row else return false) else return false
    start = updated.pressed_start() else return true
    had_started =
      old_row is some(row) and access.read_timer(writer, row)?.pressed_start() is not none
    if had_started { return true }

    agreed = terms.in_force(before.agreements.all().values(), calendar.date_of(start.at))
    updated.limit_minutes == agreed.limit_minutes
  })

  kept_limit_as_agreed = tx.keeps_rule("a timer starts under the agreed limit", limit_as_agreed)
  proved require kept_limit_as_agreed

  tx.guard_rule(
    "a member has at most 100,000 timers",
    timers.count_under(tx.user_id) <= 100_000,
    message: "You have too many timers.",
  )
}
