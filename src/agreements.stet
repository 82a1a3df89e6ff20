// The routes for the cooperative's agreements, which the treasurer records and every member sees.
import error
import json { Json }
import time { Date }
import server/http { Created, Reply, Request, Response, SignedIn, Staff }
import server/verbs { Verbs }
import ./state { database }
import ./terms { Agreement, Terms }

pub fn add_routes(edit router: http.Router<Text>) {
  router.read("GET /agreements", list)
  router.write("POST /agreements", record)
  router.write("DELETE /agreements/:id", withdraw)
}

data AgreementReply is Json {
  id: Text,
  from: Date,
  terms: Terms,
  recorded_by: Text,
  recorded_at: Moment,
}

fn reply_for(id: Str, agreement: Agreement) -> AgreementReply {
  Agreement { from, terms: agreed, recorded_by, recorded_at } = agreement
  AgreementReply { id, from, terms: agreed, recorded_by, recorded_at }
}

data AgreementsReply is Json { founding_terms: Terms, agreements: List<AgreementReply> }

fn list(_: SignedIn<Text>, request: Request) -> AgreementsReply {
  database.read(request, state => AgreementsReply {
    founding_terms: terms.founding_terms,
    agreements: state.agreements.all().map(row => reply_for(row.key(), row.value())),
  })
}

data NewAgreement is Json { from: Date, terms: Terms }

fn record(treasurer: Staff<Text>, request: Request, new: NewAgreement) -> Response {
  database.write(request, treasurer, (state, tx) => {
    if state.is_closed_through(new.from) {
      fail error.conflict("that date is in or before a closed year", code: "year_closed")
    }

    id = tx.new_id()
    agreement = Agreement {
      from: new.from,
      terms: new.terms,
      recorded_by: tx.user_id,
      recorded_at: tx.now,
    }

    state.agreements.insert(id, agreement)
    Created(reply_for(id, agreement)).respond()
  })
}

fn withdraw(treasurer: Staff<Text>, request: Request, id: Str) -> Response {
  database.write(request, treasurer, (state, tx) => {
    if error.found(state.agreements.get(id)).has_begun(tx.now) {
      fail error.conflict(
        "that agreement has begun, so record another in its place",
        code: "has_begun",
      )
    }

    state.agreements.remove(id)
    http.empty(204)
  })
}
