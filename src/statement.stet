// What an open or a closed year's share reports are made from, and who may see each part of it.
//
// A member sees their own share, and the cooperative's total. The treasurer also sees each member's
// totals and share.
import server/http { Staff }
import ./access { Viewer }
import ./closed_year { Stamp }
import ./division { Division, MemberShare }
import ./hours { WeightedMinutes }
import ./surplus { Surplus }

pub type Statement {
  pub readonly closed: Stamp?,
  pub readonly surplus: Surplus?,
  division: Division,
}

pub fn Statement.new(take closed: Stamp?, amount: Surplus?, take division: Division) -> Statement {
  Statement { closed, surplus: amount, division }
}

pub fn Statement.all_shares(self, _treasurer: Staff<Text>) -> read Division { @division }

// Returns none if the year was closed before the viewer joined.
pub fn Statement.own_share(self, viewer: Viewer) -> MemberShare? {
  // It's the viewer's own line of the division that the treasurer sees.
  claim if result is some(own) { own.totals.id == viewer.member_id() }
  claim if @closed is none {
    result is some(own)
      and @division.members.find_where(it => it.totals.id == viewer.member_id()) is some(at)
      and own == @division.members[at]
  }

  found = @division.share_of(viewer.member_id())
  if found is none and @closed is none { panic("whoever has signed in is a member") }
  found
}

pub fn Statement.total_payable(self) -> WeightedMinutes { @division.total_payable }

// Whether the shares add up to the surplus. Only an open year may have a surplus that isn't shared.
pub spec fn Statement.adds_up(self) -> Bool {
  if @surplus is some(pesos)
      and (@closed is not none or @division.members.any(it => it.share is not none)) {
    @division.members.sum(it => (it.share else 0).units) == pesos.units
  } else {
    true
  }
}
