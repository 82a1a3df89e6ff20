// Divides a year's surplus among the members.
import ./hours { WeightedMinutes }

pub type Pesos = Decimal(2)

// It has at most 15 digits, which every JSON reader can hold exactly.
pub type Surplus = Pesos where 0 <= it < 10_000_000_000_000

// Returns a share for each member's work, or none if no work has any weight. Each share is rounded
// down, and the leftover cents go to the largest remainders, or in a tie to the earlier member.
pub fn divide(surplus: Surplus, work: [WeightedMinutes]) -> List<Pesos>? {
  amount: Pesos = surplus
  amount.split_by_weights(work.map(it => it.units))
}
