// Divides a year's surplus among the members.
import ./hours { WeightedMinutes }

pub type Pesos = Decimal(2)

// It has at most 15 digits, which every JSON reader can hold exactly.
pub type Surplus = Pesos where 0 <= it < 10_000_000_000_000

// Returns a share for each member's work, or none if no work has any weight. Each share is rounded
// down, and the leftover cents go to the largest remainders, or in a tie to the earlier member.
pub fn divide(surplus: Surplus, work: [WeightedMinutes]) -> List<Pesos>? {
  claim (result is not none) == (work.all(it => it >= 0) and work.any(it => it > 0))
  claim if result is some(shares) {
    shares.size == work.size and shares.sum(share => share.units) == surplus.units
  }

  claim if result is some(shares) { shares.all(share => share >= 0) }

  // Each share is less than a cent from the member's exact part.
  claim if result is some(shares) {
    every i in 0..work.size {
      whole = work.sum(it => it.units)
      -whole < shares[i].units * whole - surplus.units * work[i].units < whole
    }
  }

  // No share is rounded up while one with a larger remainder is rounded down.
  claim if result is some(shares) {
    every i in 0..work.size {
      every j in 0..work.size {
        whole = work.sum(it => it.units)
        (shares[i].units * whole - surplus.units * work[i].units)
            - (shares[j].units * whole - surplus.units * work[j].units)
          <= whole
      }
    }
  }

  // Of two with the same remainder, the later isn't rounded up ahead of the earlier.
  claim if result is some(shares) {
    every j in 0..work.size {
      every i in 0..j {
        whole = work.sum(it => it.units)
        (shares[j].units * whole - surplus.units * work[j].units)
            - (shares[i].units * whole - surplus.units * work[i].units)
          < whole
      }
    }
  }

  // Decimal.split_by_weights gives the same answers, but doesn't claim who gets the leftover cents.
  whole = work.sum(it => it.units)
  if whole <= 0 or work.any(it => it < 0) { return none }

  var cents = List<Int>(), remainders = List<Int>()
  for at, own in work {
    invariant cents.size == at and remainders.size == at
    invariant every i in 0..at {
      0 <= remainders[i] < whole
        and cents[i] * whole + remainders[i] == surplus.units * work[i].units
    }

    invariant cents.sum() * whole + remainders.sum()
      == surplus.units * work[..at].sum(it => it.units)

    exact = i128(surplus.units) * own.units
    cents.push(Int(exact / whole))
    remainders.push(Int(exact % whole))
  }

  leftover = surplus.units - cents.sum()

  // The remainders add up to just the cents that are left over.
  prove remainders.sum() == leftover * whole
  extra = extra_cents(remainders, leftover)
  proof exact_shares_get_none(remainders, extra, whole)
  divided = List.filled_by(work.size, at => Pesos.units(cents[at] + extra[at]))

  // A share is over its exact part by any extra cent, less its remainder.
  prove every i in 0..work.size {
    divided[i].units * whole - surplus.units * work[i].units
      == (if extra[i] == 1 { whole } else { 0 }) - remainders[i]
  }

  divided
}

// Returns 1 for each of the `leftover` largest remainders, and 0 for the others.
fn extra_cents(remainders: [Int], leftover: Int) -> List<Int> {
  require 0 <= leftover <= remainders.size

  claim result.size == remainders.size and result.sum() == leftover
  claim goes_to_largest(result, remainders)

  var order = List.filled_by(remainders.size, at => at)
  order.sort_with(
    (a, b) => remainders[a] > remainders[b] or (remainders[a] == remainders[b] and a < b)
  )
  var extra = List.filled(remainders.size, 0)
  for place in 0..leftover {
    invariant every p in 0..order.size {
      extra[order[p]] == if p < place { 1 } else { 0 }
    }

    extra[order[place]] = 1
  }

  extra
}

spec fn goes_to_largest(extra: [Int], remainders: [Int]) -> Bool {
  extra.size == remainders.size and every i in 0..extra.size {
    0 <= extra[i] <= 1 and every j in 0..extra.size {
      if extra[i] > extra[j] {
        remainders[i] > remainders[j] or (remainders[i] == remainders[j] and i < j)
      }
    }
  }
}

// There are too few leftover cents for one to reach a share that has no remainder.
proof fn exact_shares_get_none(remainders: [Int], extra: [Int], whole: Int) {
  require goes_to_largest(extra, remainders), remainders.sum() == extra.sum() * whole
  require every remainder in remainders { 0 <= remainder < whole }

  claim every i in 0..extra.size {
    if remainders[i] == 0 { extra[i] == 0 }
  }

  // If one did, only the shares that got a cent would have remainders, which would add up to too
  // little.
  if any i in 0..extra.size { remainders[i] == 0 and extra[i] == 1 } {
    prove every n in 0..=extra.size { remainders[..n].sum() <= extra[..n].sum() * (whole - 1) }
  }
}
