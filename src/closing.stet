// The route by which the treasurer closes a year, with the shares that the assembly approved.
import error
import json { Json }
import server/http { Request, Response, Staff }
import server/members { Member }
import server/verbs { Verbs }
import ./calendar { Year }
import ./closed_year { ClosedYear, Stamp }
import ./division { Division }
import ./open_year
import ./state { database, State }
import ./surplus { Surplus }
import ./years { SharesReply, WhatIf }

pub fn add_routes(edit router: http.Router<Text>) {
  // A closing names every member, and goes through every closed year inside its change. Without a
  // time limit of its own, that would be stopped after a second of computing.
  router.with(http.Options { max_body: 2_000_000, time_limit: 60s }, group => {
    group.write("POST /years/:year/close", close_year)
  })
}

pub data Approval is Json { shares: Map<Text, Surplus?> }  // by member id

fn Approval.amount_for(self, id: Str) -> Surplus {
  if @shares.get(id) is some(some(amount)) { amount } else { 0 }
}

fn Approval.matches(self, division: Division) -> Bool {
  division.members.all(member => @amount_for(member.totals.id) == (member.share else 0))
    and @shares.all((id, _) => division.members.any(member => member.totals.id == id))
}

fn close_year(
  treasurer: Staff<Text>,
  request: Request,
  year: Year,
  approval: Approval,
) -> Response {
  database.write(request, treasurer, (state, tx) => {
    everyone = tx.members.list().items
    stamp = Stamp { by: tx.user_id, at: tx.now }
    close(edit state, treasurer, everyone, year, approval, stamp) catch refusal {
      fail error_for(refusal)
    }

    report = years.shares_reply(state, treasurer, everyone, year, WhatIf { surplus: none }, tx.now)
    http.json_of(200, report)
  })
}

pub type Refusal = year_closed | not_over | out_of_order | no_surplus | shares_differ

// Saves the year's report as it now stands, unless this is a repeat.
fn close(
  edit state: State,
  treasurer: Staff<Text>,
  everyone: [Member],
  year: Year,
  approval: Approval,
  stamp: Stamp,
) {
  // A refusal or a repeat saves nothing.
  claim if fails or (old state).is_closed(year) { identical(state, old state) }

  // Otherwise the year is closed with its recorded surplus, and everyone has what was approved.
  claim if succeeds and not (old state).is_closed(year) {
    state.closed_years.row(year)?.surplus == state.surpluses.row(year)
  }

  claim if succeeds {
    state.closed_years.row(year) is some(closed)
      and every member in closed.all_shares(treasurer).members {
        (member.share else 0) == approval.amount_for(member.totals.id)
      }
  }

  if state.closed_years.get(year) is some(earlier) {
    if not approval.matches(earlier.all_shares(treasurer)) { fail Refusal.year_closed }
    return
  }

  if not calendar.is_over(year, stamp.at) { fail Refusal.not_over }
  if state.latest_closed() is some(latest) and year != latest + 1 { fail Refusal.out_of_order }

  amount = state.surpluses.get(year) else fail Refusal.no_surplus
  division = open_year.projection(state, everyone, year, amount, stamp.at).all_shares(treasurer)
  if not approval.matches(division) { fail Refusal.shares_differ }

  closed = ClosedYear.of(stamp, amount, division) else fail Refusal.shares_differ
  state.closed_years.insert(year, closed)
}

// Closing a year changes nothing in its shares report but `closed`. Nothing calls this.
pub fn closing_keeps_report(
  edit state: State,
  treasurer: Staff<Text>,
  everyone: [Member],
  year: Year,
  approval: Approval,
  stamp: Stamp,
) -> Bool {
  claim if succeeds { result }

  as_recorded = WhatIf { surplus: none }
  open = years.shares_reply(state, treasurer, everyone, year, as_recorded, stamp.at)
  close(edit state, treasurer, everyone, year, approval, stamp)
  closed = years.shares_reply(state, treasurer, everyone, year, as_recorded, stamp.at)
  closed == SharesReply { ..open, closed: closed.closed }
}

fn error_for(refusal: Refusal) -> error.Error {
  match refusal {
    :year_closed => error.conflict("that year was closed with other amounts", code: "year_closed")
    :not_over => error.conflict("that year hasn't ended", code: "not_over")
    :out_of_order => {
      error.conflict("that isn't the year after the latest closed one", code: "out_of_order")
    }
    :no_surplus => error.conflict("that year has no recorded surplus", code: "no_surplus")
    :shares_differ => error.conflict(
      "the amounts have to be those of the year's report, and add up to its surplus",
      code: "shares_differ",
    )
  }
}
