// The route by which a member sees how their own time was credited.
import error
import json { Json }
import time { Date }
import server/http { Request, SignedIn }
import server/verbs { Verbs }
import ./access { Viewer }
import ./calendar { ReportDate }
import ./hours { Day, Tally }
import ./kinds { Kind, PerKind }
import ./overlaps { Span }
import ./state { database, State }
import ./tally_reply { TallyReply }
import ./terms { Weight }
import ./timer { Timer }
import ./timers { TimerReply }

pub fn add_routes(edit router: http.Router<Text>) { router.read("GET /timeline", show) }

data SpanReply { kind: Kind, start: Text, end: Text }
data DayReply { date: Date, weights: PerKind<Weight>, credited: List<SpanReply>, total: TallyReply }
data TimelineReply is Json { total: TallyReply, days: List<DayReply>, timers: List<TimerReply> }

fn span_reply(span: Span) -> SpanReply {
  SpanReply {
    kind: span.kind,
    start: calendar.local_text(calendar.moment_of(span.start)),
    end: calendar.local_text(calendar.moment_of(span.end)),
  }
}

fn day_reply(day: Day, credited: [Span]) -> DayReply {
  var total = Tally {}
  total.add(credited, day.terms.weights)
  DayReply {
    date: day.date,
    weights: day.terms.weights,
    credited: credited.map(span_reply),
    total: TallyReply.of(total),
  }
}

// Both dates are included.
data Period is http.Query { from: ReportDate, to: ReportDate }

fn show(caller: SignedIn<Text>, request: Request, period: Period) -> TimelineReply {
  if not (0 <= time.days_between(period.from, period.to) < 366) {
    fail error.bad_request("a timeline covers 1 to 366 days", code: "bad_period")
  }

  now = Clock.now()
  database.read(request, state => {
    viewer = access.viewer_for(caller)
    days = hours.days_of(state.agreements.all().values(), period.from, period.to)
    credited = hours.credit(access.own_statuses(state, viewer, now), days)
    TimelineReply {
      total: TallyReply.of(hours.tally(days, credited)),
      days: List.filled_by(days.size, at => day_reply(days[at], credited[at])),
      timers: timers_during(state, viewer, period, now),
    }
  })
}

// Returns the timers that touch the period, earliest first, so that a member can find the one to
// confirm or correct.
fn timers_during(state: State, viewer: Viewer, period: Period, now: Moment) -> List<TimerReply> {
  from = calendar.moment_of(calendar.start_of(period.from))
  to = calendar.moment_of(calendar.end_of(period.to))
  found = access.map_own_timers<(Moment, TimerReply)?>(state, viewer, (id, it) => {
    (start, end) = try extent(it, now)
    if start < to and (start >= from or end > from) {
      (start, timers.reply_for(id, it, now))
    } else {
      none
    }
  })

  found.filter_map(it => it).sorted_by(it => it.0).map(it => it.1)
}

// Returns the first and last moments that a timer is about, or none if it's been discarded.
fn extent(shown: Timer, now: Moment) -> (Moment, Moment)? {
  match shown.status(now) {
    :discarded => none
    :counted(work) => (work.start, work.end)
    :running | :held(_) => {
      end = shown.stopped_at() else now
      start = shown.start()?.at else end
      (min(start, end), max(start, end))
    }
  }
}
