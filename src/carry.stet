// Late time: what a member's timers earn in the closed years, less their payable minutes in them.
//
// It's worked out afresh from the timers, so it doesn't matter how often or in what order they
// were changed. But a year that closed with 0 had nothing to share, so changes to its time carry
// nothing.
import ./access { Viewer }
import ./calendar { Year }
import ./closed_year { ClosedYear }
import ./hours { Day, WeightedMinutes }
import ./state { State }
import ./timer { Status }

// A closed year that time is carried from, whatever its surplus was.
pub data EarlierYear { days: List<Day>, closed: ClosedYear }

// The year after the latest closed one carries from all of them, and any other from none.
pub fn years_carried_into(state: State, year: Year) -> List<EarlierYear> {
  spec rows = state.closed_years.entries()
  claim result.size == if state.latest_closed() == year - 1 { rows.size } else { 0 }
  claim every at, earlier in result {
    (first, last) = calendar.first_and_last_of(rows[at].0)
    identical(earlier.closed, rows[at].1)
      and earlier.days == hours.days_of(state.agreements.all().values(), first, last)
  }

  if state.latest_closed() != year - 1 { return [] }

  state.closed_years.all()
    .to_list()
    .map(((number, closed)) => EarlierYear { days: state.days_in(number), closed })
}

// Returns the minutes that the owner of these timers is owed, or if it's negative, owes.
pub fn carried(owner: Viewer, statuses: [Status], earlier_years: [EarlierYear]) -> WeightedMinutes {
  spec id = owner.member_id()
  claim result.units
    == earned_units_for(id, statuses, earlier_years) - payable_units_for(id, earlier_years)

  var balance: WeightedMinutes = 0
  for earlier in earlier_years {
    earned = if earlier.closed.surplus == 0 {
      earlier.closed.weighted_for(owner)
    } else {
      hours.earned(statuses, earlier.days).weighted
    }

    balance += earned - earlier.closed.payable_for(owner)
  }

  balance
}

// What a member's timers earn in those years, in hundredths. A year that closed with 0 counts as it
// stood at closing, and any other as it now stands, minute by minute.
pub spec fn earned_units_for(id: Str, statuses: [Status], earlier_years: [EarlierYear]) -> Int {
  earlier_years.sum(earlier => if earlier.closed.surplus == 0 {
    earlier.closed.weighted_units_for(id)
  } else {
    earlier.days.sum(day => hours.weighted_earned(statuses, day))
  })
}

pub spec fn payable_units_for(id: Str, earlier_years: [EarlierYear]) -> Int {
  earlier_years.sum(earlier => earlier.closed.payable_units_for(id))
}

// Nobody gains or loses by changing their time in years that had nothing to share. Nothing calls
// this.
pub fn zero_surplus_carries_nothing(
  owner: Viewer,
  before: [Status],
  after: [Status],
  earlier_years: [EarlierYear],
) -> Bool {
  spec other_years_are_unchanged = every earlier in earlier_years {
    earlier.closed.surplus == 0
      or earlier.days.sum(day => hours.weighted_earned(before, day))
        == earlier.days.sum(day => hours.weighted_earned(after, day))
  }

  claim if other_years_are_unchanged { result }

  carried(owner, before, earlier_years) == carried(owner, after, earlier_years)
}
