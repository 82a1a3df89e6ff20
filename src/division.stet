// Gives each member a share of the surplus, in proportion to their payable minutes.
import server/store
import ./hours { WeightedMinutes }
import ./surplus { Pesos, Surplus }
import ./totals { MemberTotals }

// `share` is none if there's no surplus to divide, or no payable minutes to divide it by.
pub data MemberShare { totals: MemberTotals, share: Pesos? }
pub data Division { members: List<MemberShare>, total_payable: WeightedMinutes }

// Closed years have been saved with that field under this name.
pub Division is store.Row { total_payable as "total_weighted" }

pub fn Division.of(totals: [MemberTotals], amount: Surplus?) -> Division {
  // The shares that are shown add up to the surplus.
  claim if amount is some(pesos) and result.members.any(it => it.share is not none) {
    result.members.sum(it => (it.share else 0).units) == pesos.units
  }

  claim every member in result.members { (member.share else 0) >= 0 }

  // Everyone is listed once, with the share that their own payable minutes earn. They all have one
  // whenever there's a surplus and work to divide it by.
  claim result.members.size == totals.size
  claim result.total_payable.units == totals.sum(it => it.payable().units)
  claim every at, member in result.members {
    member.totals == totals[at]
      and member.share
        == if amount is some(pesos)
            and surplus.divide(pesos, totals.map(it => it.payable())) is some(shares) {
              shares[at]
            } else {
              none
            }
  }

  claim every member in result.members {
    (member.share is not none) == (amount is not none and totals.any(it => it.payable() > 0))
  }

  // Nobody is shown a share that's a cent or more from their own part.
  claim every member in result.members {
    if amount is some(pesos) and member.share is some(share) {
      whole = result.total_payable.units
      -whole < share.units * whole - pesos.units * member.totals.payable().units < whole
    }
  }

  work = totals.map(it => it.payable())
  shares = if amount is some(pesos) { surplus.divide(pesos, work) } else { none }
  Division {
    members: List.filled_by(totals.size, at => MemberShare {
      totals: totals[at],
      share: shares.map(it => it[at]),
    }),
    total_payable: work.sum(),
  }
}

pub fn Division.share_of(self, id: Str) -> MemberShare? {
  @members.first_where(it => it.totals.id == id)
}
