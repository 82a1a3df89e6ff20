test "leftover cents go to the largest remainders, and not to the largest shares" {
  expect divide(1, [4, 2, 1]) == some([0.57, 0.29, 0.14])
  expect divide(0.10, [70, 15, 9, 6]) == some([0.07, 0.01, 0.01, 0.01])
}

test "a tie goes to the earlier member, but never to one who did no work" {
  expect divide(100, [0, 1, 1, 1]) == some([0, 33.34, 33.33, 33.33])
  expect divide(0.01, [0, 5, 5]) == some([0, 0.01, 0])
}

test "a surplus can't be divided by no work, but work can divide no surplus" {
  expect divide(100, []) is none and divide(100, [0, 0]) is none
  expect divide(0, [1, 2]) == some([0, 0])
}

test "the largest surplus divides exactly among the busiest members" {
  busiest = WeightedMinutes(366 * 24 * 60 * 100)
  expect divide(9_999_999_999_999.99, [busiest, busiest, 0.01])
    == some([4_999_999_999_525.65, 4_999_999_999_525.65, 948.69])
}

type Units = Int where 0 <= it <= 366 * 24 * 60 * 100 * 100

test "it agrees with handing out the leftover cents one at a time" (
  surplus: Surplus,
  work: List<Units>,
) {
  shares = divide(surplus, work.map(it => WeightedMinutes.units(it)))
  whole = i128(work.sum())
  if whole == 0 {
    expect shares is none
    return
  }

  var cents = work.map(it => Int(i128(surplus.units) * it / whole))
  var remainders = work.map(it => i128(surplus.units) * it % whole)
  while cents.sum() < surplus.units {
    var largest = 0
    for at, remainder in remainders {
      if remainder > remainders[largest] { largest = at }
    }

    cents[largest] += 1
    remainders[largest] = -1
  }

  expect shares == some(cents.map(it => Pesos.units(it)))
}

// Small amounts of work make for many ties.
test "it agrees with the library's largest remainder method" (surplus: Surplus, work: List<u8>) {
  amount: Pesos = surplus
  weights = work.map(it => Int(it % 4))
  expect divide(surplus, weights.map(it => WeightedMinutes.units(it)))
    == amount.split_by_weights(weights)
}
