// What one member's timers add up to in a year.
import ./hours { Tally, WeightedMinutes }

// `held_timers` counts those of any year, since it isn't yet known when their work was done.
pub data MemberTotals {
  id: Text,
  name: Text,
  tally: Tally,
  held_timers: Int,
  carried: WeightedMinutes = 0,
}

// What can't be taken back this year is still unsettled, and so is carried into the next.
pub fn MemberTotals.payable(self) -> WeightedMinutes { max(@tally.weighted + @carried, 0) }
