// How evenly the unbilled chores, which are the internal duties, were spread over a year.
import json { Json }
import ./totals { MemberTime }

pub type Percent = Decimal(1)
pub type Gini = Decimal(3)

// A percentage is none where there's nothing to take it of.
pub data Load {
  id: Text,
  name: Text,
  chore_minutes: Int,
  percent_of_all_chores: Percent?,
  percent_of_own_work: Percent?,  // of their client work and chores together
  held_timers: Int,
}

pub Load is Json { writes_null = true }

pub data Spread { chore_minutes: Int, even_percent: Percent?, gini: Gini?, members: List<Load> }
pub Spread is Json { writes_null = true }

// Compares the members who were at work in the year, with the heaviest load first. Someone who
// hadn't joined, had left or was on leave throughout had no chance to take a chore.
pub fn spread_of(everyone: [MemberTime]) -> Spread {
  at_work = everyone.filter(member => {
    minutes = member.tally.minutes
    minutes.client + minutes.internal + minutes.on_call > 0
  })

  chores = at_work.map(member => member.tally.minutes.internal)
  loads = at_work.map(member => load_of(member, chores.sum()))
  Spread {
    chore_minutes: chores.sum(),
    even_percent: percent(1, at_work.size),
    gini: gini(chores),
    members: loads.sorted_by(load => -load.chore_minutes),
  }
}

fn load_of(member: MemberTime, all_chores: Int) -> Load {
  minutes = member.tally.minutes
  Load {
    id: member.id,
    name: member.name,
    chore_minutes: minutes.internal,
    percent_of_all_chores: percent(minutes.internal, all_chores),
    percent_of_own_work: percent(minutes.internal, minutes.internal + minutes.client),
    held_timers: member.held_timers,
  }
}

fn percent(part: Int, whole: Int) -> Percent? {
  if whole == 0 { none } else { Percent.from_ratio(100 * part, whole, :half_up) }
}

// The Gini coefficient is 0 if all do the same, and (n - 1) / n if one of n does everything.
fn gini(amounts: [Int]) -> Gini? {
  if amounts.sum() == 0 { return none }

  // In rising order, an amount is added for each one below it and subtracted for each one above.
  var differences = 0
  for below, amount in amounts.sorted() {
    above = amounts.size - 1 - below
    differences += amount * (below - above)
  }

  Gini.from_ratio(differences, amounts.size * amounts.sum(), :half_up)
}
