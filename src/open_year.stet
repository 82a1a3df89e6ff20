// Adds up everyone's timers for a year that's still open.
//
// A member sees their own share, and the cooperative's total. The treasurer also sees each member's
// totals, but not their timers.
import server/http { Staff }
import server/members { Member }
import server/private_rows
import ./access { Viewer }
import ./calendar { Year }
import ./carry { PaidYear }
import ./division { Division, MemberShare }
import ./hours { WeightedMinutes }
import ./state { State }
import ./surplus { Surplus }
import ./totals { MemberTotals }

// This is the only function that reads other members' timers, and only totals come out of it.
fn totals_for(
  state: State,
  everyone: [Member],
  year: Year,
  paid_years: [PaidYear],
  now: Moment,
) -> List<MemberTotals> {
  // Each member who has joined gets what their own timers earn on the days of that year.
  spec joined = everyone.filter(member => not member.invited)
  claim result.size == joined.size
  claim every at, totals in result {
    (first, last) = calendar.first_and_last_of(year)
    days = hours.days_of(state.agreements.all().values(), first, last)
    statuses = access.own_statuses(state, Viewer.of(private_rows.read_as(joined[at].id)), now)
    totals.id == joined[at].id
      and totals.name == joined[at].name
      and totals.tally.is_earned_by(statuses, days)
      and totals.held_timers == statuses.count(it => it is :held(_))
      and totals.carried.units
        == carry.units_earned(totals.id, statuses, paid_years)
          - carry.units_paid(totals.id, paid_years)
  }

  days = state.days_in(year)
  everyone.filter(member => not member.invited).map(member => {
    owner = Viewer.of(private_rows.read_as(member.id))
    statuses = access.own_statuses(state, owner, now)
    MemberTotals {
      id: member.id,
      name: member.name,
      tally: hours.earned(statuses, days),
      held_timers: statuses.count(it => it is :held(_)),
      carried: carry.carried(owner, statuses, paid_years),
    }
  })
}

fn totals_to_pay(state: State, everyone: [Member], year: Year, now: Moment) -> List<MemberTotals> {
  // Over the paid years and this one, no minute is lost. Anyone who's been paid for more than
  // they've earned gets nothing more, so none is paid twice.
  spec joined = everyone.filter(member => not member.invited)
  spec paid_years = carry.years_carried_into(state, year)
  claim every at, totals in result {
    statuses = access.own_statuses(state, Viewer.of(private_rows.read_as(joined[at].id)), now)
    earned = carry.units_earned(totals.id, statuses, paid_years) + totals.tally.weighted.units
    paid = carry.units_paid(totals.id, paid_years) + totals.payable().units
    paid == earned or (paid > earned and totals.payable() == 0)
  }

  totals_for(state, everyone, year, carry.years_carried_into(state, year), now)
}

// Only claims call this, to name the totals that an open year is divided by.
pub fn all_totals_to_pay(
  state: State,
  _treasurer: Staff<Text>,
  everyone: [Member],
  year: Year,
  now: Moment,
) -> List<MemberTotals> {
  totals_to_pay(state, everyone, year, now)
}

// This is for a report on the year's own time, so it doesn't work out what an open year carries.
pub fn all_totals(
  state: State,
  treasurer: Staff<Text>,
  everyone: [Member],
  year: Year,
  now: Moment,
) -> List<MemberTotals> {
  if state.closed_years.get(year) is some(closed) {
    return closed.all_shares(treasurer).members.map(it => it.totals)
  }

  totals_for(state, everyone, year, [], now)
}

pub fn all_shares(
  state: State,
  treasurer: Staff<Text>,
  everyone: [Member],
  year: Year,
  amount: Surplus?,
  now: Moment,
) -> Division {
  claim if state.closed_years.row(year) is some(closed) {
    result.members.sum(it => (it.share else 0).units) == closed.surplus.units
  } else if amount is some(pesos) and result.members.any(it => it.share is not none) {
    result.members.sum(it => (it.share else 0).units) == pesos.units
  }

  if state.closed_years.get(year) is some(closed) { return closed.all_shares(treasurer) }

  division.division_of(totals_to_pay(state, everyone, year, now), amount)
}

// Returns the viewer's share, and the whole cooperative's payable minutes, or none if the year
// was closed before they joined.
pub fn own_share(
  state: State,
  viewer: Viewer,
  everyone: [Member],
  year: Year,
  amount: Surplus?,
  now: Moment,
) -> (MemberShare, WeightedMinutes)? {
  // It's the viewer's own line of the division that the treasurer sees.
  claim if result is some((own, _)) { own.totals.id == viewer.member_id() }
  claim if state.closed_years.row(year) is none {
    whole = division.division_of(totals_to_pay(state, everyone, year, now), amount)
    result is some((own, total))
      and whole.members.find_where(it => it.totals.id == viewer.member_id()) is some(at)
      and own == whole.members[at]
      and total == whole.total_payable
  }

  if state.closed_years.get(year) is some(closed) {
    return (try closed.own_share(viewer), closed.total_payable())
  }

  division = division.division_of(totals_to_pay(state, everyone, year, now), amount)
  own = division.members.first_where(it => it.totals.id == viewer.member_id())
    else panic("whoever has signed in is a member")
  (own, division.total_payable)
}
