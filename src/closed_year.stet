// The record of a year whose shares the assembly has approved.
//
// It has every member's totals, so only the treasurer can get all of it.
import json { Json }
import server/http { Staff }
import server/store
import ./access { Viewer }
import ./division { Division }
import ./hours { WeightedMinutes }
import ./statement { Statement }
import ./surplus { Surplus }

// Who closed a year, and when.
pub data Stamp is Json { by: Text, at: Moment }

// The shares are saved as they were approved, so that a later way of dividing can't move them.
pub type ClosedYear { pub readonly stamp: Stamp, pub readonly surplus: Surplus, division: Division }
  claim @division.members.sum(it => (it.share else 0).units) == @surplus.units
  claim every member in @division.members { (member.share else 0) >= 0 }

pub ClosedYear is store.Row

// Returns none unless the shares pay out the whole surplus.
pub fn ClosedYear.of(take stamp: Stamp, amount: Surplus, take division: Division) -> ClosedYear? {
  proved require every member in division.members { (member.share else 0) >= 0 }

  if division.members.sum(it => (it.share else 0).units) != amount.units { return none }

  ClosedYear { stamp, surplus: amount, division }
}

pub fn ClosedYear.all_shares(self, _treasurer: Staff<Text>) -> Division { @division }

pub fn ClosedYear.statement(take self) -> Statement { Statement(@stamp, @surplus, take @division) }

// ## What late time is measured against
// Each of these comes with a spec function that says, in hundredths, what it has to return.

// The payable minutes that this year's report shows for a member.
pub fn ClosedYear.payable_for(self, viewer: Viewer) -> WeightedMinutes {
  claim result.units == @payable_units_for(viewer.member_id())

  if @division.share_of(viewer.member_id()) is some(own) { own.totals.payable() } else { 0 }
}

pub spec fn ClosedYear.payable_units_for(self, id: Str) -> Int {
  at = @division.members.find_where(it => it.totals.id == id) else return 0
  totals = @division.members[at].totals
  max(totals.tally.weighted.units + totals.carried.units, 0)
}

// The weighted minutes that this year's report shows for a member.
pub fn ClosedYear.weighted_for(self, viewer: Viewer) -> WeightedMinutes {
  claim result.units == @weighted_units_for(viewer.member_id())

  if @division.share_of(viewer.member_id()) is some(own) { own.totals.tally.weighted } else { 0 }
}

pub spec fn ClosedYear.weighted_units_for(self, id: Str) -> Int {
  at = @division.members.find_where(it => it.totals.id == id) else return 0
  @division.members[at].totals.tally.weighted.units
}
