import ./hours { Tally }
import ./kinds { PerKind }

test gini {
  [60, 60, 60]  => some(0)
  [0, 90, 0, 0] => some(0.75)
  [30, 10]      => some(0.25)
  [5]           => some(0)
  [0, 0]        => none
  []            => none
}

test "the Gini coefficient is half the mean difference of two loads, over the mean load" (
  loads: List<u16>,
) {
  amounts = loads.map(it => Int(it)) + [1]
  differences = amounts.sum(a => amounts.sum(b => (a - b).abs()))
  expect gini(amounts) == Gini.from_ratio(differences, 2 * amounts.size * amounts.sum(), :half_up)
}

fn member(
  name: Str,
  client: Int = 0,
  chores: Int = 0,
  on_call: Int = 0,
  leave: Int = 0,
) -> MemberTime {
  minutes = PerKind { client, internal: chores, on_call, leave }
  MemberTime { id: name, name, tally: Tally { minutes }, held_timers: 0 }
}

test "those who were at work are compared, even if they did no chores" {
  spread = spread_of([
    member("ana", client: 500),
    member("beto", client: 300, chores: 100, on_call: 900),
    member("caro", leave: 500),
    member("dani"),
    member("eva", chores: 200),
    member("fede", on_call: 60),
  ])

  expect spread.chore_minutes == 300 and spread.even_percent == some(25)
  expect spread.members.map(it => it.name) == ["eva", "beto", "ana", "fede"]
  expect spread.members.map(it => it.percent_of_all_chores)
    == [some(66.7), some(33.3), some(0), some(0)]
  expect spread.members.map(it => it.percent_of_own_work) == [some(100), some(25), some(0), none]
}

expect spread_of([]) == Spread { chore_minutes: 0, even_percent: none, gini: none, members: [] }
