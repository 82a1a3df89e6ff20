// Divides a year's surplus among the members.
import ./hours { WeightedMinutes }

pub type Pesos = Decimal(2)

// It has at most 15 digits, which every JSON reader can hold exactly.
pub type Surplus = Pesos where 0 <= it < 10_000_000_000_000

// Returns a share for each member's work, or none if no work has any weight. Each share is rounded
// down, and the leftover cents go to the largest remainders, or in a tie to the earlier member.
pub fn divide(surplus: Surplus, work: [WeightedMinutes]) -> List<Pesos>? {
  claim (result is not none) == (work.all(it => it >= 0) and work.any(it => it > 0))
  claim if result is some(shares) {
    shares.size == work.size and shares.sum(share => share.units) == surplus.units
  }

  // Each share is less than a cent from the member's exact part.
  claim if result is some(shares) {
    every i in 0..work.size {
      whole = work.sum(it => it.units)
      -whole < shares[i].units * whole - surplus.units * work[i].units < whole
    }
  }

  // No share is rounded up while one with a larger remainder is rounded down. The library's own
  // claims don't say this, so it can't be proved from them.
  tested claim if result is some(shares) {
    every i in 0..work.size {
      every j in 0..work.size {
        whole = work.sum(it => it.units)
        (shares[i].units * whole - surplus.units * work[i].units)
            - (shares[j].units * whole - surplus.units * work[j].units)
          <= whole
      }
    }
  }

  amount: Pesos = surplus
  amount.split_by_weights(work.map(it => it.units))
}
