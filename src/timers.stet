// The routes by which members' devices post timer events, and members look at their timers.
import error { Sentence }
import json { Json }
import server/http { Request, Response, SignedIn }
import server/verbs { Verbs }
import ./access
import ./calendar { local_text }
import ./kinds { Kind }
import ./state { database }
import ./terms
import ./timer { Action, Device, Doubt, Event, Timer, Work }

pub fn add_routes(edit router: http.Router<Text>) {
  router.write("POST /timers/:id/start", start)
  router.write("POST /timers/:id/move", move_start)
  router.write("POST /timers/:id/stop", stop)
  router.write("POST /timers/:id/confirm", confirm)
  router.write("POST /timers/:id/correct", correct)
  router.write("POST /timers/:id/discard", discard)
  router.read("GET /timers/:id", show)
  router.read("GET /timers", list)
}

// ## Posting events

// The device chooses a timer's id, so that it can start one while it's offline.
type TimerId = Text where 1 <= it.size <= 64

type PostedTime = Moment where it >= Moment.epoch(), "can't be before 1970"

data Press is Json { device: Device, at: PostedTime }
data Starting is Json { device: Device, at: PostedTime, kind: Kind }
data Moving is Json { device: Device, at: PostedTime, start: PostedTime }

data Correction is Json {
  device: Device,
  at: PostedTime,
  kind: Kind,
  start: PostedTime,
  end: PostedTime,
  confirmed: Bool = false,
}

fn start(caller: SignedIn<Text>, request: Request, id: TimerId, body: Starting) -> Response {
  record(caller, request, id, Event { action: :start(body.kind), at: body.at, device: body.device })
}

fn move_start(caller: SignedIn<Text>, request: Request, id: TimerId, body: Moving) -> Response {
  if body.start > body.at {
    fail error.bad_request("the start can't be after the move was made", code: "starts_after_move")
  }

  record(caller, request, id, Event { action: :move(body.start), at: body.at, device: body.device })
}

fn stop(caller: SignedIn<Text>, request: Request, id: TimerId, body: Press) -> Response {
  record(caller, request, id, Event { action: :stop, at: body.at, device: body.device })
}

fn confirm(caller: SignedIn<Text>, request: Request, id: TimerId, body: Press) -> Response {
  record(caller, request, id, Event { action: :confirm, at: body.at, device: body.device })
}

fn correct(caller: SignedIn<Text>, request: Request, id: TimerId, body: Correction) -> Response {
  if body.end <= body.start {
    fail error.bad_request("the end has to be after the start", code: "ends_before_start")
  }

  work = Work { kind: body.kind, start: body.start, end: body.end }
  event = Event { action: :correct(work), at: body.at, device: body.device }
  record(caller, request, id, event, is_confirmed: body.confirmed)
}

fn discard(caller: SignedIn<Text>, request: Request, id: TimerId, body: Press) -> Response {
  record(caller, request, id, Event { action: :discard, at: body.at, device: body.device })
}

// A stop may arrive before its start, and a correction may enter time that no timer measured.
fn can_open_timer(action: Action) -> Bool {
  match action {
    :start(_) | :stop | :correct(_) => true
    :confirm | :discard | :move(_) => false
  }
}

fn is_in_future(event: Event, now: Moment) -> Bool {
  latest = calendar.latest_device_time(now)
  event.at > latest or (event.action is :correct(work) and work.end > latest)
}

fn record(
  caller: SignedIn<Text>,
  request: Request,
  id: Str,
  event: Event,
  is_confirmed: Bool = false,
) -> Response {
  database.write(request, caller, (state, tx) => {
    if is_in_future(event, tx.now) {
      fail error.bad_request("that time hasn't come yet", code: "in_the_future")
    }

    writer = access.writer_for(tx)
    found = access.own_timer(state, writer, id)
    if found is none and not can_open_timer(event.action) { fail error.not_found() }

    var updated = found else Timer()
    began = if event.action is :correct(work) { work.start } else { event.at }
    limit = terms.in_force(state.agreements.all().values(), calendar.date_of(began)).limit_minutes
    updated.record(event, limit, is_confirmed) catch refusal { fail error_for(refusal) }
    state.timers.put((tx.user_id, id), access.to_stored(writer, updated))
    http.json_of(200, reply_for(id, updated, tx.now))
  })
}

fn error_for(refusal: timer.Refusal) -> error.Error {
  match refusal {
    :already_started => error.conflict("that timer has already started", code: "already_started")
    :never_started => error.conflict("that timer's start hasn't arrived", code: "never_started")
    :past_limit(length, limit_minutes) => past_limit_error(length, limit_minutes)
    :too_many_events => error.conflict("that timer has too many events", code: "too_many_events")
  }
}

fn past_limit_error(length: Duration, limit_minutes: Int) -> error.Error {
  (minutes, rest) = (length / 1m, length - length.round_down(1m))
  lasts: Sentence = if rest == 0s { "{minutes} minutes" } else { "{minutes} minutes and {rest}" }
  advice: Sentence = `If that's right, send it again with "confirmed": true`
  error.conflict(
    "that correction lasts {lasts}, and the limit is {limit_minutes} minutes. {advice}",
    code: "past_limit",
  )
}

// ## Showing timers

pub type StatusName = running | held | counted | discarded

// A counted timer shows the work that counts, and any other shows what it has measured.
pub data TimerReply is Json {
  id: Text,
  status: StatusName,
  reason: Doubt? = none,
  kind: Kind?,
  start: Text?,
  end: Text?,
}

pub fn reply_for(id: Str, shown: Timer, now: Moment) -> TimerReply {
  started = shown.start()
  measured = TimerReply {
    id,
    status: :running,
    kind: started?.kind,
    start: started.map(it => local_text(it.at)),
    end: shown.stopped_at().map(local_text),
  }

  match shown.status(now) {
    :running => measured
    :held(doubt) => TimerReply { ..measured, status: :held, reason: doubt }
    :discarded => TimerReply { ..measured, status: :discarded }
    :counted(Work { kind, start: from, end }) => {
      TimerReply { id, status: :counted, kind, start: local_text(from), end: local_text(end) }
    }
  }
}

type EventName = start | stop | confirm | correct | discard | move

data EventReply {
  event: EventName,
  at: Text,
  device: Text,
  kind: Kind? = none,
  start: Text? = none,
  end: Text? = none,
}

fn event_reply(event: Event) -> EventReply {
  plain = EventReply { event: :stop, at: local_text(event.at), device: event.device }
  match event.action {
    :start(kind) => EventReply { ..plain, event: :start, kind }
    :stop => plain
    :confirm => EventReply { ..plain, event: :confirm }
    :discard => EventReply { ..plain, event: :discard }
    :move(to) => EventReply { ..plain, event: :move, start: local_text(to) }
    :correct(Work { kind, start: from, end }) => {
      EventReply { ..plain, event: :correct, kind, start: local_text(from), end: local_text(end) }
    }
  }
}

data HistoryReply is Json { timer: TimerReply, events: List<EventReply> }

fn show(caller: SignedIn<Text>, id: TimerId) -> HistoryReply {
  found = error.found(access.own_timer(database.state(), access.viewer_for(caller), id))
  HistoryReply { timer: reply_for(id, found, Clock.now()), events: found.events.map(event_reply) }
}

type PageSize = Int where 1 <= it <= 200
data Wanted is http.Query { status: StatusName?, cursor: Text = "", limit: PageSize = 50 }

data TimersReply { timers: List<TimerReply>, next: Text? }
TimersReply is Json

fn list(caller: SignedIn<Text>, request: Request, wanted: Wanted) -> TimersReply {
  now = Clock.now()
  database.read(request, state => {
    viewer = access.viewer_for(caller)
    rows = state.timers.all().under(viewer.member_id())
    page = rows.page(wanted.cursor, wanted.limit, ((_, id), stored) => {
      reply = reply_for(id, access.open_own(viewer, stored), now)
      if wanted.status is none or wanted.status == reply.status { reply } else { none }
    })

    TimersReply { timers: page.items, next: page.next }
  })
}
