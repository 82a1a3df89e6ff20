// Late time: what a member's timers earn in the closed years, less what those years paid for.
//
// It's worked out afresh from the timers, so it doesn't matter how often or in what order they
// were changed. But a year that closed with 0 had nothing to share, so changes to its time carry
// nothing.
import ./access { Viewer }
import ./calendar { Year }
import ./closed_year { ClosedYear }
import ./hours { Day, WeightedMinutes }
import ./state { State }
import ./timer { Status }

pub data PaidYear { days: List<Day>, closed: ClosedYear }

// The year after the latest closed one carries from all of them, and any other from none.
pub fn years_carried_into(state: State, year: Year) -> List<PaidYear> {
  spec rows = state.closed_years.entries()
  claim result.size == if state.latest_closed() == year - 1 { rows.size } else { 0 }
  claim every at, paid in result {
    (first, last) = calendar.first_and_last_of(rows[at].0)
    identical(paid.closed, rows[at].1)
      and paid.days == hours.days_of(state.agreements.all().values(), first, last)
  }

  if state.latest_closed() != year - 1 { return [] }

  state.closed_years.all()
    .to_list()
    .map(((earlier, closed)) => PaidYear { days: state.days_in(earlier), closed })
}

// Returns the minutes that the owner of these timers is owed, or if it's negative, owes.
pub fn carried(owner: Viewer, statuses: [Status], paid_years: [PaidYear]) -> WeightedMinutes {
  spec id = owner.member_id()
  claim result.units == units_earned(id, statuses, paid_years) - units_paid(id, paid_years)

  var balance: WeightedMinutes = 0
  for paid in paid_years {
    earned = if paid.closed.surplus == 0 {
      paid.closed.weighted_for(owner)
    } else {
      hours.earned(statuses, paid.days).weighted
    }

    balance += earned - paid.closed.payable_to(owner)
  }

  balance
}

// What a member's timers earn in those years, in hundredths. A year that closed with 0 counts as it
// stood at closing, and any other as it now stands, minute by minute.
pub spec fn units_earned(id: Str, statuses: [Status], paid_years: [PaidYear]) -> Int {
  paid_years.sum(paid => if paid.closed.surplus == 0 {
    paid.closed.units_shown(id)
  } else {
    paid.days.sum(day => hours.weighted_earned(statuses, day))
  })
}

pub spec fn units_paid(id: Str, paid_years: [PaidYear]) -> Int {
  paid_years.sum(paid => paid.closed.units_paid(id))
}

// Nobody gains or loses by changing their time in years that had nothing to share. Nothing calls
// this.
pub fn unpaid_time_carries_nothing(
  owner: Viewer,
  before: [Status],
  after: [Status],
  paid_years: [PaidYear],
) -> Bool {
  spec only_unpaid_time_changed = every paid in paid_years {
    paid.closed.surplus == 0
      or paid.days.sum(day => hours.weighted_earned(before, day))
        == paid.days.sum(day => hours.weighted_earned(after, day))
  }

  claim if only_unpaid_time_changed { result }

  carried(owner, before, paid_years) == carried(owner, after, paid_years)
}
