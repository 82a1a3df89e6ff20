// Who may see whose time. Handlers can look inside a stored timer only through these functions.
//
// A member sees their own timers and share, and the cooperative's total. The treasurer also sees
// each member's totals for a year, but not their timers.
import server/http
import server/members { Member }
import server/private_rows { Private, Reader }
import server/saved_state { Tx }
import ./calendar { Year }
import ./carry { PaidYear }
import ./hours { Tally, WeightedMinutes }
import ./state { State }
import ./surplus { Pesos, Surplus }
import ./timer { Status, Timer }

// The member who is asking.
pub check Viewer { reader: Reader }

pub fn viewer_for(caller: http.SignedIn<Text>) -> Viewer {
  claim result.reader.owner == caller.id

  Viewer { reader: private_rows.read_as(caller.id) }
}

// Use this inside a change, so that a proof of the rules knows who the change is for.
pub fn writer_for(tx: Tx) -> Viewer {
  claim result.reader.owner == tx.user_id

  Viewer { reader: private_rows.read_as(tx.user_id) }
}

pub fn Viewer.member_id(self) -> Str { @reader.owner }

// Returns none unless the timer is the viewer's own.
pub fn read_timer(viewer: Viewer, stored: Private<Timer>) -> Timer? {
  claim (result is not none) == (stored.owner == viewer.reader.owner)

  stored.read(viewer.reader)
}

// Opens a timer that was found under the viewer's own id.
pub fn open_own(viewer: Viewer, stored: Private<Timer>) -> Timer {
  read_timer(viewer, stored) else panic("a timer is stored under its owner")
}

pub fn to_stored(viewer: Viewer, take own: Timer) -> Private<Timer> {
  claim identical(read_timer(viewer, result), some(own))

  Private(viewer.member_id(), own)
}

pub fn own_timer(state: State, viewer: Viewer, id: Str) -> Timer? {
  claim if state.timers.row((viewer.reader.owner, id)) is some(row) {
    result is not none and identical(result, read_timer(viewer, row))
  } else {
    result is none
  }

  stored = try state.timers.get((viewer.member_id(), id))
  open_own(viewer, stored)
}

// Calls `f` on each of the viewer's timers and its id, one at a time, since all of their events
// together may not fit in a request's memory.
pub fn map_own_timers<T: Owned>(state: State, viewer: Viewer, f: fn(Str, Timer) -> T) -> List<T> {
  rows = state.timers.all().under(viewer.member_id())
  rows.map(row => f(row.key().1, open_own(viewer, row.value())))
}

// Returns the status of each of the viewer's timers.
pub fn own_statuses(state: State, viewer: Viewer, now: Moment) -> List<Status> {
  // There's one for each timer. None is left out, and there are no others.
  claim result.size == state.timers.count_under(viewer.reader.owner)
  claim every id: Text {
    if status_of(state, viewer, id, now) is some(status) { result.has(status) }
  }

  claim every status in result {
    any id: Text { status_of(state, viewer, id, now) == status }
  }

  var statuses = List<Status>()
  for row in state.timers.all().under(viewer.member_id()) {
    invariant statuses.size + _rest.rows_left().size()
      == state.timers.count_under(viewer.reader.owner)
    invariant every id: Text {
      is_done = _rest.rows_left().get((viewer.reader.owner, id)) is none
      if is_done and status_of(state, viewer, id, now) is some(status) { statuses.has(status) }
    }

    own = open_own(viewer, row.value())
    prove status_of(state, viewer, row.key().1, now) == own.status(now)
    statuses.push(own.status(now))
  }

  statuses
}

spec fn status_of(state: State, viewer: Viewer, id: Text, now: Moment) -> Status? {
  read_timer(viewer, try state.timers.row((viewer.reader.owner, id)))?.status(now)
}

// ## Totals for a year

// `held_timers` counts those of any year, since it isn't yet known when their work was done.
pub data MemberTotals {
  id: Text,
  name: Text,
  tally: Tally,
  held_timers: Int,
  carried: WeightedMinutes = 0,
}

// What can't be taken back this year is still unsettled, and so is carried into the next.
pub fn MemberTotals.payable(self) -> WeightedMinutes { max(@tally.weighted + @carried, 0) }

// This is the only function that reads other members' timers, and only totals come out of it.
fn totals_for(
  state: State,
  everyone: [Member],
  year: Year,
  paid_years: [PaidYear],
  now: Moment,
) -> List<MemberTotals> {
  // Each member who has joined gets what their own timers earn on the days of that year.
  spec joined = everyone.filter(member => not member.invited)
  claim result.size == joined.size
  claim every at, totals in result {
    (first, last) = calendar.first_and_last_of(year)
    days = hours.days_of(state.agreements.all().values(), first, last)
    statuses = own_statuses(state, Viewer { reader: private_rows.read_as(joined[at].id) }, now)
    totals.id == joined[at].id
      and totals.name == joined[at].name
      and totals.tally.is_earned_by(statuses, days)
      and totals.held_timers == statuses.count(it => it is :held(_))
      and totals.carried.units
        == carry.units_earned(totals.id, statuses, paid_years)
          - carry.units_paid(totals.id, paid_years)
  }

  days = state.days_in(year)
  everyone.filter(member => not member.invited).map(member => {
    owner = Viewer { reader: private_rows.read_as(member.id) }
    statuses = own_statuses(state, owner, now)
    MemberTotals {
      id: member.id,
      name: member.name,
      tally: hours.earned(statuses, days),
      held_timers: statuses.count(it => it is :held(_)),
      carried: carry.carried(owner, statuses, paid_years),
    }
  })
}

fn totals_to_pay(state: State, everyone: [Member], year: Year, now: Moment) -> List<MemberTotals> {
  // Over the paid years and this one, no minute is lost. Anyone who's been paid for more than
  // they've earned gets nothing more, so none is paid twice.
  spec joined = everyone.filter(member => not member.invited)
  spec paid_years = carry.years_carried_into(state, year)
  claim every at, totals in result {
    statuses = own_statuses(state, Viewer { reader: private_rows.read_as(joined[at].id) }, now)
    earned = carry.units_earned(totals.id, statuses, paid_years) + totals.tally.weighted.units
    paid = carry.units_paid(totals.id, paid_years) + totals.payable().units
    paid == earned or (paid > earned and totals.payable() == 0)
  }

  totals_for(state, everyone, year, carry.years_carried_into(state, year), now)
}

// Only claims call this, to name the totals that an open year is divided by.
pub fn all_totals_to_pay(
  state: State,
  _treasurer: http.Staff<Text>,
  everyone: [Member],
  year: Year,
  now: Moment,
) -> List<MemberTotals> {
  totals_to_pay(state, everyone, year, now)
}

// This is for a report on the year's own time, so it doesn't work out what an open year carries.
pub fn all_totals(
  state: State,
  treasurer: http.Staff<Text>,
  everyone: [Member],
  year: Year,
  now: Moment,
) -> List<MemberTotals> {
  if state.closed_years.get(year) is some(closed) {
    return closed.all_shares(treasurer).members.map(it => it.totals)
  }

  totals_for(state, everyone, year, [], now)
}

// `share` is none if there's no surplus to divide, or no payable minutes to divide it by.
pub data MemberShare { totals: MemberTotals, share: Pesos? }
pub data Division { members: List<MemberShare>, total_weighted: WeightedMinutes }

fn division_of(totals: [MemberTotals], amount: Surplus?) -> Division {
  // The shares that are shown add up to the surplus.
  claim if amount is some(pesos) and result.members.any(it => it.share is not none) {
    result.members.sum(it => (it.share else 0).units) == pesos.units
  }

  claim every member in result.members { (member.share else 0) >= 0 }

  // Everyone is listed once, with the share that their own payable minutes earn. They all have one
  // whenever there's a surplus and work to divide it by.
  claim result.members.size == totals.size
  claim result.total_weighted.units == totals.sum(it => it.payable().units)
  claim every at, member in result.members {
    member.totals == totals[at]
      and member.share
        == if amount is some(pesos)
            and surplus.divide(pesos, totals.map(it => it.payable())) is some(shares) {
              shares[at]
            } else {
              none
            }
  }

  claim every member in result.members {
    (member.share is not none) == (amount is not none and totals.any(it => it.payable() > 0))
  }

  // Nobody is shown a share that's a cent or more from their own part.
  claim every member in result.members {
    if amount is some(pesos) and member.share is some(share) {
      whole = result.total_weighted.units
      -whole < share.units * whole - pesos.units * member.totals.payable().units < whole
    }
  }

  work = totals.map(it => it.payable())
  shares = if amount is some(pesos) { surplus.divide(pesos, work) } else { none }
  Division {
    members: List.filled_by(totals.size, at => MemberShare {
      totals: totals[at],
      share: shares.map(it => it[at]),
    }),
    total_weighted: work.sum(),
  }
}

pub fn all_shares(
  state: State,
  treasurer: http.Staff<Text>,
  everyone: [Member],
  year: Year,
  amount: Surplus?,
  now: Moment,
) -> Division {
  claim if state.closed_years.row(year) is some(closed) {
    result.members.sum(it => (it.share else 0).units) == closed.surplus.units
  } else if amount is some(pesos) and result.members.any(it => it.share is not none) {
    result.members.sum(it => (it.share else 0).units) == pesos.units
  }

  if state.closed_years.get(year) is some(closed) { return closed.all_shares(treasurer) }

  division_of(totals_to_pay(state, everyone, year, now), amount)
}

// Returns the viewer's share, and the whole cooperative's payable minutes, or none if the year
// was closed before they joined.
pub fn own_share(
  state: State,
  viewer: Viewer,
  everyone: [Member],
  year: Year,
  amount: Surplus?,
  now: Moment,
) -> (MemberShare, WeightedMinutes)? {
  // It's the viewer's own line of the division that the treasurer sees.
  claim if result is some((own, _)) { own.totals.id == viewer.reader.owner }
  claim if state.closed_years.row(year) is none {
    whole = division_of(totals_to_pay(state, everyone, year, now), amount)
    result is some((own, total))
      and whole.members.find_where(it => it.totals.id == viewer.reader.owner) is some(at)
      and own == whole.members[at]
      and total == whole.total_weighted
  }

  if state.closed_years.get(year) is some(closed) {
    return (try closed.own_share(viewer), closed.total_weighted())
  }

  division = division_of(totals_to_pay(state, everyone, year, now), amount)
  own = division.members.first_where(it => it.totals.id == viewer.member_id())
    else panic("whoever has signed in is a member")
  (own, division.total_weighted)
}
