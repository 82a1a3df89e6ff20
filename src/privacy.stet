// Proves that the yearly reports give away no more than totals. Each proof takes two states, `a`
// and `b`, whose timers may differ in any way that leaves those totals the same, and shows that the
// replies are the same too. Nothing calls this code.
import server/http { SignedIn, Staff }
import server/members { Member }
import ./access { MemberTotals }
import ./calendar { Year }
import ./state { State }
import ./years { WhatIf }

// What the treasurer may know of a member. The fields are named, so that a new one isn't let
// through.
fn have_same_totals(a: MemberTotals, b: MemberTotals) -> Bool {
  a.tally.minutes == b.tally.minutes
    and a.tally.weighted == b.tally.weighted
    and a.held_timers == b.held_timers
}

pub fn treasurer_sees_only_totals(
  a: State,
  b: State,
  treasurer: Staff<Text>,
  everyone: [Member],
  year: Year,
  what_if: WhatIf,
  now: Moment,
) -> ProofOnly<Bool> fails nothing {
  claim result

  in_a = access.all_totals(a, treasurer, everyone, year, now)
  in_b = access.all_totals(b, treasurer, everyone, year, now)
  shares_a = years.shares_reply(a, treasurer, everyone, year, what_if, now)
  shares_b = years.shares_reply(b, treasurer, everyone, year, what_if, now)
  chores_a = years.chores_reply(a, treasurer, everyone, year, now)
  chores_b = years.chores_reply(b, treasurer, everyone, year, now)
  spec look_alike = identical(a.surpluses, b.surpluses)
    and every at in 0..in_a.size { have_same_totals(in_a[at], in_b[at]) }

  proof_only(not look_alike or (shares_a == shares_b and chores_a == chores_b))
}

// Of the other members, only their weighted time matters. It takes each one's, and not just the
// sum, since their remainders decide who gets a leftover cent.
pub fn member_sees_only_weighted_time(
  a: State,
  b: State,
  caller: SignedIn<Text>,
  treasurer: Staff<Text>,  // only to name the totals
  everyone: [Member],
  year: Year,
  what_if: WhatIf,
  now: Moment,
) -> ProofOnly<Bool> fails nothing {
  claim result

  in_a = access.all_totals(a, treasurer, everyone, year, now)
  in_b = access.all_totals(b, treasurer, everyone, year, now)
  share_a = years.own_share_reply(a, caller, everyone, year, what_if, now)
  share_b = years.own_share_reply(b, caller, everyone, year, what_if, now)
  spec look_alike = identical(a.surpluses, b.surpluses) and every at in 0..in_a.size {
    in_a[at].tally.weighted == in_b[at].tally.weighted
      and (in_a[at].id != caller.id or have_same_totals(in_a[at], in_b[at]))
  }

  prove if look_alike {
    identical(in_a.map(it => it.tally.weighted), in_b.map(it => it.tally.weighted))
  }

  proof_only(not look_alike or share_a == share_b)
}
