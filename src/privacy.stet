// Proves that the yearly reports give away no more than totals. Each proof takes two states, `a`
// and `b`, whose timers may differ in any way that leaves those totals the same, and shows that the
// replies are the same too. Nothing calls this code.
import server/http { SignedIn, Staff }
import server/members { Member }
import ./calendar { Year }
import ./division { Division }
import ./open_year
import ./state { State }
import ./totals { MemberTime, MemberTotals }
import ./years { WhatIf }

// What the treasurer may know of a member. The fields are named, so that a new one isn't let
// through.
fn have_same_time(a: MemberTime, b: MemberTime) -> Bool {
  a.tally.minutes == b.tally.minutes
    and a.tally.weighted == b.tally.weighted
    and a.held_timers == b.held_timers
}

fn have_same_totals(a: MemberTotals, b: MemberTotals) -> Bool {
  a.tally.minutes == b.tally.minutes
    and a.tally.weighted == b.tally.weighted
    and a.held_timers == b.held_timers
    and a.carried == b.carried
}

pub fn treasurer_sees_only_totals(
  a: State,
  b: State,
  treasurer: Staff<Text>,
  everyone: [Member],
  year: Year,
  what_if: WhatIf,
  now: Moment,
) -> ProofOnly<Bool> fails nothing {
  claim result

  if a.is_closed(year) or b.is_closed(year) { return proof_only(true) }

  in_a = open_year.totals_to_pay(a, treasurer, everyone, year, now)
  in_b = open_year.totals_to_pay(b, treasurer, everyone, year, now)
  shares_a = years.shares_reply(a, treasurer, everyone, year, what_if, now)
  shares_b = years.shares_reply(b, treasurer, everyone, year, what_if, now)
  spec look_alike = identical(a.surpluses, b.surpluses)
    and every at in 0..in_a.size { have_same_totals(in_a[at], in_b[at]) }

  proof_only(not look_alike or shares_a == shares_b)
}

pub fn chores_show_only_totals(
  a: State,
  b: State,
  treasurer: Staff<Text>,
  everyone: [Member],
  year: Year,
  now: Moment,
) -> ProofOnly<Bool> fails nothing {
  claim result

  if a.is_closed(year) or b.is_closed(year) { return proof_only(true) }

  in_a = open_year.time_within(a, treasurer, everyone, year, now)
  in_b = open_year.time_within(b, treasurer, everyone, year, now)
  chores_a = years.chores_reply(a, treasurer, everyone, year, now)
  chores_b = years.chores_reply(b, treasurer, everyone, year, now)
  spec look_alike = every at in 0..in_a.size { have_same_time(in_a[at], in_b[at]) }
  proof_only(not look_alike or chores_a == chores_b)
}

// Of the other members, only their payable minutes matter. It takes each one's, and not just the
// sum, since their remainders decide who gets a leftover cent.
pub fn member_sees_only_payable_minutes(
  a: State,
  b: State,
  caller: SignedIn<Text>,
  treasurer: Staff<Text>,  // only to name the totals
  everyone: [Member],
  year: Year,
  what_if: WhatIf,
  now: Moment,
) -> ProofOnly<Bool> fails nothing {
  claim result

  if a.is_closed(year) or b.is_closed(year) { return proof_only(true) }

  in_a = open_year.totals_to_pay(a, treasurer, everyone, year, now)
  in_b = open_year.totals_to_pay(b, treasurer, everyone, year, now)
  share_a = years.own_share_reply(a, caller, everyone, year, what_if, now)
  share_b = years.own_share_reply(b, caller, everyone, year, what_if, now)
  spec look_alike = identical(a.surpluses, b.surpluses) and every at in 0..in_a.size {
    in_a[at].payable() == in_b[at].payable()
      and (in_a[at].id != caller.id or have_same_totals(in_a[at], in_b[at]))
  }

  prove if look_alike {
    identical(in_a.map(it => it.payable()), in_b.map(it => it.payable()))
  }

  prove every at in 0..in_a.size {
    in_a[at].id == in_b[at].id and in_a[at].name == in_b[at].name
  }

  prove if look_alike {
    in_a.sum(it => it.payable().units) == in_b.sum(it => it.payable().units)
  }

  prove if look_alike {
    share_a?.total_weighted_minutes == share_b?.total_weighted_minutes
  }

  // Each reply is the line at the same position of its own division.
  prove in_a.find_where(it => it.id == caller.id) == in_b.find_where(it => it.id == caller.id)
  prove share_a is some(own)
    and in_a.find_where(it => it.id == caller.id) is some(at)
    and own.member.share == Division.of(in_a, own.surplus).members[at].share
  prove share_b is some(own)
    and in_b.find_where(it => it.id == caller.id) is some(at)
    and own.member.share == Division.of(in_b, own.surplus).members[at].share
  prove if look_alike { share_a?.surplus == share_b?.surplus }
  prove if look_alike { share_a?.member.time == share_b?.member.time }
  prove if look_alike { share_a?.member.share == share_b?.member.share }
  proof_only(not look_alike or share_a == share_b)
}

// The proofs above are for an open year. A closed one's reports depend on its record alone, which
// `State.rules` never lets change, and not on the timers, the members, the time or the query.
pub fn closed_year_shows_only_its_record(
  a: State,
  b: State,
  caller: SignedIn<Text>,
  treasurer: Staff<Text>,
  everyone: [List<Member>; 2],
  year: Year,
  what_if: [WhatIf; 2],
  now: [Moment; 2],
) -> ProofOnly<Bool> fails nothing {
  claim result

  if not a.is_closed(year) or not b.is_closed(year) { return proof_only(true) }

  shares_a = years.shares_reply(a, treasurer, everyone[0], year, what_if[0], now[0])
  shares_b = years.shares_reply(b, treasurer, everyone[1], year, what_if[1], now[1])
  share_a = years.own_share_reply(a, caller, everyone[0], year, what_if[0], now[0])
  share_b = years.own_share_reply(b, caller, everyone[1], year, what_if[1], now[1])
  chores_a = years.chores_reply(a, treasurer, everyone[0], year, now[0])
  chores_b = years.chores_reply(b, treasurer, everyone[1], year, now[1])
  spec look_alike = identical(a.closed_years.row(year), b.closed_years.row(year))
  proof_only(
    not look_alike or (shares_a == shares_b and share_a == share_b and chores_a == chores_b)
  )
}
