// What one member's timers add up to in a year.
import ./hours { Tally, WeightedMinutes }

// `held_timers` counts those of any year, since it isn't yet known when their work was done.
pub data MemberTime { id: Text, name: Text, tally: Tally, held_timers: Int }

// A member's time in a year, and what's carried into it. Closed years are saved in this shape.
pub data MemberTotals {
  id: Text,
  name: Text,
  tally: Tally,
  held_timers: Int,
  carried: WeightedMinutes = 0,
}

// What can't be taken back this year is still unsettled, and so is carried into the next.
pub fn MemberTotals.payable(self) -> WeightedMinutes { max(@tally.weighted + @carried, 0) }

pub fn MemberTotals.without_carried(self) -> MemberTime {
  MemberTime { id: @id, name: @name, tally: @tally, held_timers: @held_timers }
}
