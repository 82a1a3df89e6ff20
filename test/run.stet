// Runs the built server at its limits, on real sockets and files: 1,000 agreements, every year
// closed since 1970, and a member with 100,000 timers in one leap year. A thousand of them have all
// 50 events, or as many as the setting FULL_TIMERS says. A tenth as many of the long ones are
// filled with moves and confirmations. slow/run.sh fills every one.
import exec
import json { Json }
import settings
import tasks
import time
import web
import ./driver { check, log_in, start }

const terms = `{"limit_minutes":600,"priorities":["leave","client","internal","on_call"],"weights":{"client":1,"internal":0.8,"on_call":0.25,"leave":0.5},"leave_hours":{"days":[1,2,3,4,5,6,7],"from":"09:00","to":"17:00"}}`

const year_minutes = 366 * 24 * 60
const earlier_years = 54     // from 1970 through 2023
const earlier_days = 19_723  // in those years
const agreed_days = 634      // the last of those, which have an agreement
const short_timers = 90_000
const all_timers = 100_000
const max_events = 50
const devices = 50

fn minute(n: Int) -> Moment {
  (time.parse("2024-01-01T00:00:00-03:00") else panic("that's a time")) + 1m * n
}

data Agreement is Json { from: time.Date, terms: json.RawJson }

data Correction is Json {
  device: Text,
  at: Moment,
  kind: Text,
  start: Moment,
  end: Moment,
  confirmed: Bool,
}

// The short timers are each a minute of client work. The rest all overlap, and are on call or on
// leave from 1970 to the end of the year.
fn post_timer(tere: web.Client, n: Int, events: Int) {
  (kind, from, to) = if n < short_timers {
    ("client", n * 5, n * 5 + 1)
  } else {
    (if n % 2 == 0 { "on_call" } else { "leave" }, -earlier_days * 24 * 60, year_minutes)
  }

  // A correction is the largest event. The last one replaces the others, which are all leave.
  for later in reverse 0..events {
    body = Correction {
      device: "d".repeat(64),
      at: minute(to - later),
      kind: if later == 0 { kind } else { "leave" },
      start: minute(from),
      end: minute(to),
      confirmed: n >= short_timers,
    }

    _ = tere.post("/timers/{n.zero_pad(64)}/correct", :json(json.encode(body)))
  }
}

data Press is Json { device: Text, at: Moment, kind: Text? = none, start: Moment? = none }

// This makes the same long timer as `post_timer`, in the way that takes the most work to count.
// Each confirmation has to be compared with the moves twice, since all of them arrive after the
// last move, and all but one were made before it.
fn post_moved_timer(tere: web.Client, n: Int) {
  press = Press { device: "d".repeat(64), at: minute(year_minutes) }
  kind = if n % 2 == 0 { "on_call" } else { "leave" }
  events = [("start", Press { ..press, kind })][..]
    + List.filled_by(23, i => ("move", Press { ..press, start: minute(i) }))
    + [("move", Press { ..press, at: press.at + 24m, start: minute(-earlier_days * 24 * 60) })]
    + List.filled_by(25, i => ("confirm", Press { ..press, at: press.at + 1m * i }))

  for (event, body) in events {
    _ = tere.post("/timers/{n.zero_pad(64)}/{event}", :json(json.encode(body)))
  }
}

fn timed_get(tere: web.Client, path: Url) -> json.Doc {
  began = Clock.monotonic()
  reply = tere.request(path, web.Request { max_body: 100_000_000 })
  Log.line("a reply of {reply.full_body().size} bytes took {(Clock.monotonic() - began).ms()} ms")
  reply.json()
}

type Pesos = Decimal(2)
data Surplus is Json { amount: Pesos }
data Approval is Json { shares: Map<Text, Pesos> }

fn close(tere: web.Client, year: Int, amount: Pesos, shares: Map<Text, Pesos>) -> json.Doc {
  record = web.Request { method: "PUT", body: :json(json.encode(Surplus { amount })) }
  _ = tere.request("/years/{year}/surplus", record)
  tere.post("/years/{year}/close", :json(json.encode(Approval { shares }))).json()
}

// Late time is carried only from a year that paid something, so each of these pays for a minute.
// That minute is the first event of a full timer, whose later events replace it.
fn close_earlier_years(tere: web.Client) {
  id = copy tere.get("/members").json().at("members").item(0).at("id").text()
  peso: Pesos = 1
  for n in 0..earlier_years {
    noon = time.parse("{1970 + n}-06-01T12:00:00-03:00") else panic("that's a time")
    body = Correction {
      device: "d",
      at: noon,
      kind: "client",
      start: noon - 1m,
      end: noon,
      confirmed: false,
    }

    _ = tere.post("/timers/{n.zero_pad(64)}/correct", :json(json.encode(body)))
    _ = close(tere, 1970 + n, peso, Map.of_pairs([(id, peso)]))
  }
}

fn main() {
  full_timers = settings.int("FULL_TIMERS", min: earlier_years, max: all_timers) else 1_000
  var server = start()
  tere = log_in()

  _ = tasks.map_index(devices, device => {
    for n in device..1_000 by devices {
      from = time.date(minute((n - agreed_days) * 24 * 60))
      _ = tere.post("/agreements", :json(json.encode(Agreement {
        from,
        terms: json.decode<json.RawJson>(terms),
      })))
    }
  })

  close_earlier_years(tere)
  _ = tasks.map_index(devices, device => {
    for n in device..all_timers by devices {
      if short_timers <= n < short_timers + full_timers / 10 {
        post_moved_timer(tere, n)
      } else if n < earlier_years {
        post_timer(tere, n, max_events - 1)
      } else {
        post_timer(tere, n, if n < full_timers { max_events } else { 1 })
      }
    }
  })

  // It's all really on the disk.
  _ = exec.stop(server, :kill, 0s)
  server = start()
  check(timed_get(tere, "/agreements").at("agreements").items().count() == 1_000, "the agreements")

  last_full = timed_get(tere, "/timers/{(full_timers - 1).zero_pad(64)}")
  check(last_full.at("events").items().count() == max_events, "the events")

  timeline = timed_get(tere, "/timeline?from=2024-01-01&to=2024-12-31")
  minutes = timeline.at("total").at("minutes")
  times_of_day = List.filled_by(short_timers, n => n * 5 % (24 * 60))
  (leave, client) = (366 * 8 * 60, times_of_day.count(it => it < 9 * 60 or it >= 17 * 60))
  check(minutes.at("leave").int() == leave, "the leave")
  check(minutes.at("client").int() == client, "the client work")
  check(minutes.at("on_call").int() == year_minutes - leave - client, "the time on call")
  check(timeline.at("timers").items().count() == all_timers, "the timers")

  own = timed_get(tere, "/years/2024/share?surplus=9999999999999.99").at("member")
  check(own.at("share").json().text() == "9999999999999.99", "the share")
  check(timed_get(tere, "/years/2024/shares").at("members").items().count() == 1, "the shares")
  check(timed_get(tere, "/years/2024/chores").at("chore_minutes").int() == 0, "the chores")
  check(timed_get(tere, "/timers?status=held").at("timers").items().count() == 0, "the held timers")

  // All but a minute of each year before 2024 is late. Under an agreement, a day weighs 480
  // minutes.
  late = (earlier_days - agreed_days) * 24 * 60 + agreed_days * 480 - earlier_years
  check(own.at("carried_minutes").json().text() == "{late}.00", "the late time")
  largest: Pesos = 9_999_999_999_999.99
  closed = close(tere, 2024, largest, Map.of_pairs([(copy own.at("id").text(), largest)]))
  check(closed.at("members").item(0).json().text() == own.json().text(), "the closing")
  next = timed_get(tere, "/years/2025/share").at("member")
  check(next.at("carried_minutes").json().text() == "0.00", "what's left to carry")
  check(exec.stop(server, :term, 10s) is :exited(0), "how the server stopped")
}
