// Late time: what a member's timers now earn in the closed years, less what those years paid for.
//
// It's worked out afresh from the timers, so it doesn't matter how often or in what order they
// were changed.
import ./access { Viewer }
import ./calendar { Year }
import ./closed_year { ClosedYear }
import ./hours { Day, WeightedMinutes }
import ./state { State }
import ./timer { Status }

pub data PaidYear { days: List<Day>, closed: ClosedYear }

// The year after the latest closed one carries from all of them, and any other from none.
pub fn years_carried_into(state: State, year: Year) -> List<PaidYear> {
  spec rows = state.closed_years.entries()
  claim result.size == if state.latest_closed() == year - 1 { rows.size } else { 0 }
  claim every at, paid in result {
    (first, last) = calendar.first_and_last_of(rows[at].0)
    identical(paid.closed, rows[at].1)
      and paid.days == hours.days_of(state.agreements.all().values(), first, last)
  }

  if state.latest_closed() != year - 1 { return [] }

  state.closed_years.all()
    .to_list()
    .map(((earlier, closed)) => PaidYear { days: state.days_in(earlier), closed })
}

// Returns the minutes that the owner of these timers is owed, or if it's negative, owes.
pub fn carried(owner: Viewer, statuses: [Status], paid_years: [PaidYear]) -> WeightedMinutes {
  claim result.units
    == units_earned(statuses, paid_years) - units_paid(owner.member_id(), paid_years)

  var balance: WeightedMinutes = 0
  for paid in paid_years {
    balance += hours.earned(statuses, paid.days).weighted - paid.closed.payable_to(owner)
  }

  balance
}

// What these timers now earn in those years, minute by minute, in hundredths.
pub spec fn units_earned(statuses: [Status], paid_years: [PaidYear]) -> Int {
  paid_years.sum(paid => paid.days.sum(day => hours.weighted_earned(statuses, day)))
}

pub spec fn units_paid(id: Str, paid_years: [PaidYear]) -> Int {
  paid_years.sum(paid => paid.closed.units_paid(id))
}
