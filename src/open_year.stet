// Adds up everyone's timers for a year that's still open.
//
// Each public function either needs the treasurer or returns a Statement, so a member can't get at
// anyone else's totals.
import server/http { Staff }
import server/members { Member }
import server/private_rows
import ./access { Viewer }
import ./calendar { Year }
import ./carry { EarlierYear }
import ./division { Division }
import ./hours
import ./state { State }
import ./statement { Statement }
import ./surplus { Surplus }
import ./totals { MemberTime, MemberTotals }

// This is the only function that reads other members' timers, and only totals come out of it.
fn add_up(
  state: State,
  everyone: [Member],
  year: Year,
  earlier_years: [EarlierYear],
  now: Moment,
) -> List<MemberTotals> {
  // Each member who has joined gets what their own timers earn on the days of that year.
  spec joined = everyone.filter(member => not member.invited)
  claim result.size == joined.size
  claim every at, totals in result {
    (first, last) = calendar.first_and_last_of(year)
    days = hours.days_of(state.agreements.all().values(), first, last)
    statuses = access.own_statuses(state, Viewer.of(private_rows.read_as(joined[at].id)), now)
    totals.id == joined[at].id
      and totals.name == joined[at].name
      and totals.tally.is_earned_by(statuses, days)
      and totals.held_timers == statuses.count(it => it is :held(_))
      and totals.carried.units
        == carry.earned_units_for(totals.id, statuses, earlier_years)
          - carry.payable_units_for(totals.id, earlier_years)
  }

  days = state.days_in(year)
  everyone.filter(member => not member.invited).map(member => {
    owner = Viewer.of(private_rows.read_as(member.id))
    statuses = access.own_statuses(state, owner, now)
    MemberTotals {
      id: member.id,
      name: member.name,
      tally: hours.earned(statuses, days),
      held_timers: statuses.count(it => it is :held(_)),
      carried: carry.carried(owner, statuses, earlier_years),
    }
  })
}

// Returns each member's time on the year's own dates. That takes no pass over the closed years.
pub fn time_within(
  state: State,
  _treasurer: Staff<Text>,
  everyone: [Member],
  year: Year,
  now: Moment,
) -> List<MemberTime> {
  add_up(state, everyone, year, [], now).map(it => it.without_carried())
}

// Returns how `amount` would divide if the year were closed now.
pub fn projection(
  state: State,
  everyone: [Member],
  year: Year,
  amount: Surplus?,
  now: Moment,
) -> Statement {
  totals = add_up(state, everyone, year, carry.years_carried_into(state, year), now)
  Statement(none, amount, Division.of(totals, amount))
}

// Returns the totals that a projection has to divide by. Only claims and proofs call this.
pub fn totals_to_pay(
  state: State,
  _treasurer: Staff<Text>,
  everyone: [Member],
  year: Year,
  now: Moment,
) -> List<MemberTotals> {
  // Over the closed years and this one, every minute that's earned is payable. Anyone who has
  // already had more than they've earned gets nothing more, so none is payable twice.
  spec joined = everyone.filter(member => not member.invited)
  spec earlier_years = carry.years_carried_into(state, year)
  claim every at, totals in result {
    statuses = access.own_statuses(state, Viewer.of(private_rows.read_as(joined[at].id)), now)
    earned =
      carry.earned_units_for(totals.id, statuses, earlier_years) + totals.tally.weighted.units
    payable = carry.payable_units_for(totals.id, earlier_years) + totals.payable().units
    payable == earned or (payable > earned and totals.payable() == 0)
  }

  add_up(state, everyone, year, carry.years_carried_into(state, year), now)
}
