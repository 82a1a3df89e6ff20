// The routes for a year: its surplus, the shares that it would divide into, and its chores.
//
// A report's handler only refuses a request or passes on its inputs, so the proofs in privacy.stet
// cover its reply.
import error
import json { Json }
import server/http { Request, Response, SignedIn, Staff }
import server/members { Member }
import server/verbs { Verbs }
import ./access
import ./calendar { Year }
import ./chores { Spread }
import ./closed_year { Stamp }
import ./division { MemberShare }
import ./hours { WeightedMinutes }
import ./open_year
import ./state { database, State }
import ./statement { Statement }
import ./surplus { Pesos, Surplus }
import ./tally_reply { TallyReply }

pub fn add_routes(edit router: http.Router<Text>) {
  router.write("PUT /years/:year/surplus", set_surplus)
  router.read("GET /years/:year/share", show_own_share)
  router.read("GET /years/:year/shares", show_all_shares)
  router.read("GET /years/:year/chores", show_chores)
}

data NewSurplus is Json { amount: Surplus }

fn set_surplus(treasurer: Staff<Text>, request: Request, year: Year, new: NewSurplus) -> Response {
  database.write(request, treasurer, (state, _) => {
    check_open(state, year)
    state.surpluses.put(year, new.amount)
    http.empty(204)
  })
}

fn check_open(state: State, year: Year) {
  if state.is_closed(year) {
    fail error.conflict("that year is closed", code: "year_closed")
  }
}

// An amount to divide in place of the one that the treasurer has recorded.
pub data WhatIf is http.Query { surplus: Surplus? }

// A closed year is read from its record, and an open one is worked out from the timers.
fn statement_for(
  state: State,
  everyone: [Member],
  year: Year,
  what_if: WhatIf,
  now: Moment,
) -> Statement {
  claim result.adds_up()

  if state.closed_years.get(year) is some(closed) { return closed.statement() }

  amount = what_if.surplus else state.surpluses.get(year)
  open_year.projection(state, everyone, year, amount, now)
}

pub data ShareReply {
  id: Text,
  name: Text,
  time: TallyReply,
  held_timers: Int,
  carried_minutes: WeightedMinutes,
  payable_minutes: WeightedMinutes,
  share: Pesos?,
}

ShareReply is Json { writes_null = true }

fn reply_for(member: MemberShare) -> ShareReply {
  ShareReply {
    id: member.totals.id,
    name: member.totals.name,
    time: TallyReply.of(member.totals.tally),
    held_timers: member.totals.held_timers,
    carried_minutes: member.totals.carried,
    payable_minutes: member.totals.payable(),
    share: member.share,
  }
}

pub data SharesReply {
  year: Year,
  closed: Stamp?,
  surplus: Surplus?,
  total_weighted_minutes: WeightedMinutes,
  members: List<ShareReply>,
}

SharesReply is Json { writes_null = true }

fn show_all_shares(
  treasurer: Staff<Text>,
  request: Request,
  year: Year,
  what_if: WhatIf,
) -> SharesReply {
  (everyone, now) = (database.members().list().items, Clock.now())
  database.read(request, state => {
    if what_if.surplus is not none { check_open(state, year) }
    shares_reply(state, treasurer, everyone, year, what_if, now)
  })
}

pub fn shares_reply(
  state: State,
  treasurer: Staff<Text>,
  everyone: [Member],
  year: Year,
  what_if: WhatIf,
  now: Moment,
) -> SharesReply {
  // The shares add up to the amount that was asked about, or else to that year's recorded surplus.
  // A closed year has only the surplus that it was closed with.
  spec record = state.closed_years.row(year)
  claim result.closed == record?.stamp
  claim result.surplus == (record?.surplus else what_if.surplus else state.surpluses.row(year))
  claim if result.surplus is some(pesos)
      and (record is not none or result.members.any(it => it.share is not none)) {
    result.members.sum(it => (it.share else 0).units) == pesos.units
  }

  claim every member in result.members { (member.share else 0) >= 0 }

  // In an open year, each member is shown with their own totals, and the share that those earn.
  claim if record is none {
    totals = open_year.totals_to_pay(state, treasurer, everyone, year, now)
    result.members.size == totals.size and every at, member in result.members {
      member.id == totals[at].id
        and member.name == totals[at].name
        and member.time.minutes == totals[at].tally.minutes
        and member.time.weighted_minutes == totals[at].tally.weighted
        and member.held_timers == totals[at].held_timers
        and member.carried_minutes == totals[at].carried
        and member.payable_minutes.units
          == max(totals[at].tally.weighted.units + totals[at].carried.units, 0)
    }
  }

  claim if record is none {
    totals = open_year.totals_to_pay(state, treasurer, everyone, year, now)
    if result.surplus is some(pesos)
        and surplus.divide(pesos, totals.map(it => it.payable())) is some(shares) {
      every at, member in result.members { member.share == shares[at] }
    } else {
      result.members.all(it => it.share is none)
    }
  }

  claim if record is none {
    totals = open_year.totals_to_pay(state, treasurer, everyone, year, now)
    result.total_weighted_minutes.units == totals.sum(it => it.payable().units)
  }

  statement = statement_for(state, everyone, year, what_if, now)
  division = statement.all_shares(treasurer)
  lines = division.members.map(reply_for)
  prove lines.sum(it => (it.share else 0).units)
    == division.members.sum(it => (it.share else 0).units)
  SharesReply {
    year,
    closed: statement.closed,
    surplus: statement.surplus,
    total_weighted_minutes: division.total_payable,
    members: lines,
  }
}

pub data OwnShareReply {
  year: Year,
  closed: Stamp?,
  surplus: Surplus?,
  total_weighted_minutes: WeightedMinutes,
  member: ShareReply,
}

OwnShareReply is Json { writes_null = true }

fn show_own_share(
  caller: SignedIn<Text>,
  request: Request,
  year: Year,
  what_if: WhatIf,
) -> OwnShareReply {
  (everyone, now) = (database.members().list().items, Clock.now())
  database.read(request, state => {
    if what_if.surplus is not none { check_open(state, year) }
    error.found(own_share_reply(state, caller, everyone, year, what_if, now))
  })
}

// Returns none if the year was closed before the caller joined.
pub fn own_share_reply(
  state: State,
  caller: SignedIn<Text>,
  everyone: [Member],
  year: Year,
  what_if: WhatIf,
  now: Moment,
) -> OwnShareReply? {
  statement = statement_for(state, everyone, year, what_if, now)
  own = try statement.own_share(access.viewer_for(caller))
  OwnShareReply {
    year,
    closed: statement.closed,
    surplus: statement.surplus,
    total_weighted_minutes: statement.total_payable(),
    member: reply_for(own),
  }
}

// A member is sent their own line of the treasurer's report, unless a closed year has none for
// them. Nothing calls this.
pub fn both_see_same_share(
  state: State,
  caller: SignedIn<Text>,
  treasurer: Staff<Text>,
  everyone: [Member],
  year: Year,
  what_if: WhatIf,
  now: Moment,
) -> Bool {
  claim result

  whole = shares_reply(state, treasurer, everyone, year, what_if, now)
  own = own_share_reply(state, caller, everyone, year, what_if, now)
    else return whole.closed is not none and whole.members.all(it => it.id != caller.id)
  own.member.id == caller.id
    and whole.members.has(own.member)
    and own.closed == whole.closed
    and own.surplus == whole.surplus
    and own.total_weighted_minutes == whole.total_weighted_minutes
}

fn show_chores(treasurer: Staff<Text>, request: Request, year: Year) -> Spread {
  (everyone, now) = (database.members().list().items, Clock.now())
  database.read(request, state => chores_reply(state, treasurer, everyone, year, now))
}

pub fn chores_reply(
  state: State,
  treasurer: Staff<Text>,
  everyone: [Member],
  year: Year,
  now: Moment,
) -> Spread {
  worked = if state.closed_years.get(year) is some(closed) {
    closed.all_shares(treasurer).members.map(it => it.totals.without_carried())
  } else {
    open_year.time_within(state, treasurer, everyone, year, now)
  }

  chores.spread_of(worked)
}
