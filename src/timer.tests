// Times here are hours since 1970, and the limit is ten hours.

import random

fn hour(n: Int) -> Moment { Moment.epoch() + 1h * n }

fn event(action: Action, at: Int, device: Device = "phone") -> Event {
  Event { action, at: hour(at), device }
}

fn work(kind: Kind, start: Int, end: Int) -> Work {
  Work { kind, start: hour(start), end: hour(end) }
}

// Each correction is confirmed, so it may be of any length.
fn timer_of(events: [Event]) -> Timer {
  var timer = Timer()
  for each_event in events { timer.record(each_event, 600, is_confirmed: true) }
  timer
}

fn status_of(events: [Event], now: Int = 100) -> Status { timer_of(events).status(hour(now)) }

const started: Event = event(:start(:client), 1)

test "a timer counts from its start to the earliest of its stops" {
  stops = [event(:stop, 5), event(:stop, 3, "laptop"), event(:stop, 40, "tablet")]
  expect status_of([started] + stops) == :counted(work(:client, 1, 3))
}

test "a timer runs up to the limit, and is held from then on" {
  expect status_of([started], now: 11) == :running
  expect timer_of([started]).status(hour(11) + 1ms) == :held(:past_limit)
  expect status_of([started, event(:stop, 11)]) == :counted(work(:client, 1, 11))

  just_late = Event { action: :stop, at: hour(11) + 1ms, device: "phone" }
  expect status_of([started, just_late]) == :held(:past_limit)
}

test "a forgotten timer counts once it's confirmed or corrected" {
  forgotten = [started, event(:stop, 30)]
  expect status_of(forgotten) == :held(:past_limit)
  expect status_of(forgotten + [event(:confirm, 50)]) == :counted(work(:client, 1, 30))

  corrected = work(:internal, 2, 6)
  expect status_of(forgotten + [event(:correct(corrected), 50)]) == :counted(corrected)
}

test "a confirmation doesn't cover the time after it" {
  expect status_of([started, event(:confirm, 20)]) == :counted(work(:client, 1, 20))
  expect status_of([started, event(:confirm, 2), event(:stop, 90)]) == :counted(work(:client, 1, 2))
}

// Only an earlier version could have saved this.
const confirmed_early: Timer = Timer { events: [event(:stop, 30), event(:confirm, 31)] }

test "a timer whose events don't make sense is held, even if it's confirmed" {
  expect confirmed_early.status(hour(100)) == :held(:never_started)
  expect status_of([started, event(:stop, 0), event(:confirm, 4)]) == :held(:stopped_before_start)
}

test "a confirmation that an earlier version saved before the start still holds" {
  var saved = confirmed_early
  expect saved.record(event(:confirm, 31), 600) succeeds
  expect saved.record(event(:confirm, 32), 600) fails :never_started
  saved.record(started, 600)
  expect saved.status(hour(100)) == :counted(work(:client, 1, 30))
}

test "a timer with no start takes a confirmation only once it's corrected or discarded" {
  (corrected, confirmation) = (work(:client, 1, 2), event(:confirm, 40))
  expect timer_of([event(:stop, 3), confirmation]) fails :never_started
  expect status_of([event(:correct(corrected), 3), confirmation, started]) == :counted(corrected)
  expect status_of([event(:stop, 30), event(:discard, 31), confirmation, started]) == :discarded
}

test "the latest correction or discard has the last word" {
  (first, second) = (work(:client, 1, 2), work(:leave, 1, 3))
  expect status_of([event(:correct(second), 9), event(:correct(first), 8)]) == :counted(second)
  expect status_of([event(:correct(second), 8), event(:correct(first), 8)]) == :counted(first)
  expect status_of([event(:correct(first), 8), started, event(:stop, 9)]) == :counted(first)
  expect status_of([event(:correct(first), 8), event(:discard, 9), event(:confirm, 10)])
    == :discarded
  expect status_of([started, event(:discard, 7), event(:correct(first), 8)]) == :counted(first)
}

test "a timer starts only once, and keeps the limit that it started under" {
  var timer = Timer()
  timer.record(event(:stop, 4), 900)
  timer.record(started, 60)
  timer.record(started, 900)
  expect timer.record(event(:start(:client), 2), 900) fails :already_started
  timer.record(event(:stop, 5), 900)
  expect timer.status(hour(100)) == :held(:past_limit)
}

test "a correction is measured exactly, and an earlier confirmation doesn't vouch for it" {
  var timer = timer_of([started, event(:confirm, 30)])
  just_over = event(:correct(Work { kind: :client, start: hour(1), end: hour(11) + 1us }), 40)
  expect timer.record(just_over, 900) fails :past_limit(_, 600)
  expect timer.record(just_over, 900, is_confirmed: true) succeeds
}

test "a long correction that an earlier version saved still counts" {
  long = event(:correct(work(:client, 0, 90)), 95)
  var saved = Timer { events: [long] }
  expect saved.record(long, 600) succeeds
  expect saved.status(hour(100)) == :counted(work(:client, 0, 90))
}

test "a full timer takes repeats, but no new event that leaves it held" {
  var timer = timer_of(List.filled_by(max_events, i => event(:stop, i)))
  expect timer.record(event(:stop, 0), 600) succeeds
  expect timer.record(event(:stop, 99), 600) fails :too_many_events
  expect timer.record(event(:confirm, 99), 600) fails :never_started
}

test "a full timer takes one event for each stage, and one that would do nothing uses none up" {
  var timer = timer_of([started] + List.filled_by(49, i => event(:stop, 30 + i)))
  expect timer.record(event(:confirm, 0), 600) fails :too_many_events
  expect timer.record(event(:confirm, 80), 600) succeeds
  expect timer.record(event(:confirm, 81), 600) fails :too_many_events
  expect timer.record(event(:correct(work(:client, 1, 2)), 82), 600) succeeds
  expect timer.record(event(:correct(work(:client, 1, 3)), 83), 600) fails :too_many_events
  expect timer.record(event(:discard, 81), 600) fails :too_many_events
  expect timer.record(event(:discard, 84), 600) succeeds
  expect timer.record(event(:correct(work(:client, 1, 3)), 85), 600) fails :too_many_events
  expect timer.events.size == 53 and timer.status(hour(100)) == :discarded
}

fn moved(to: Int, at: Int) -> Event { event(:move(hour(to)), at) }

test "the latest move says when a timer started, and in a tie the one that arrived last" {
  stopped = [started, event(:stop, 9)]
  expect status_of(stopped + [moved(0, at: 5)]) == :counted(work(:client, 0, 9))
  expect status_of(stopped + [moved(3, at: 6), moved(2, at: 5)]) == :counted(work(:client, 3, 9))
  expect status_of(stopped + [moved(3, at: 5), moved(2, at: 5), moved(3, at: 5), started])
    == :counted(work(:client, 2, 9))
}

test "a timer is measured from its moved start, against the limit that it started under" {
  expect status_of([started, moved(0, at: 2)], now: 10) == :running
  expect status_of([started, moved(0, at: 2)], now: 11) == :held(:past_limit)
  expect status_of([started, event(:stop, 3), moved(4, at: 5)]) == :held(:stopped_before_start)

  var timer = timer_of([started, event(:stop, 30)])
  timer.record(moved(19, at: 31), 6_000)
  expect timer.status(hour(100)) == :held(:past_limit)
  timer.record(moved(20, at: 32), 60)
  expect timer.status(hour(100)) == :counted(work(:client, 20, 30))
}

test "a move needs a start, and gives way to any correction or discard" {
  corrected = work(:leave, 2, 4)
  expect timer_of([event(:stop, 3), moved(0, at: 5)]) fails :never_started
  expect timer_of([event(:correct(corrected), 4), moved(0, at: 5)]) fails :never_started
  expect status_of([event(:correct(corrected), 4), started, moved(0, at: 5)]) == :counted(corrected)
  expect status_of([started, moved(0, at: 5), event(:discard, 4)]) == :discarded
}

test "a confirmation doesn't vouch for time that a later move adds" {
  confirmed: List<Event> = [event(:start(:client), 20), event(:confirm, 25)]
  expect status_of(confirmed + [moved(15, at: 30)]) == :counted(work(:client, 15, 25))

  stretched = confirmed + [moved(14, at: 30)]
  expect status_of(stretched) == :held(:past_limit)
  expect status_of(stretched + [event(:confirm, 25)]) == :held(:past_limit)
  expect status_of(stretched + [event(:confirm, 30)]) == :counted(work(:client, 14, 25))
}

test "a confirmation doesn't vouch for a move that arrived after it, or was made after it" {
  (late_start, confirmation) = (event(:start(:client), 20), event(:confirm, 25))
  expect status_of([late_start, confirmation, moved(0, at: 21)]) == :held(:past_limit)
  expect status_of([late_start, moved(0, at: 26), confirmation]) == :held(:past_limit)
  expect status_of([late_start, moved(0, at: 21), confirmation]) == :counted(work(:client, 0, 25))
}

test "a confirmed timer still counts when it's moved within what was confirmed" {
  shortened: List<Event> = [started, event(:confirm, 30), moved(5, at: 31)]
  expect status_of(shortened) == :counted(work(:client, 5, 30))
  expect status_of(shortened + [moved(1, at: 32)]) == :counted(work(:client, 1, 30))

  // The start that was pressed had been replaced by the time of this confirmation.
  expect status_of([started, moved(5, at: 6), event(:confirm, 30), moved(1, at: 31)])
    == :held(:past_limit)
}

test "a confirmation that an earlier version saved before the start doesn't vouch for a move" {
  var saved = confirmed_early
  for each_event in [started, moved(0, at: 2)] { saved.record(each_event, 600) }
  expect saved.status(hour(100)) == :held(:past_limit)
}

test "a full timer takes a move only if that releases it" {
  var timer = timer_of([started] + List.filled_by(49, i => event(:stop, 30 + i)))
  expect timer.record(moved(19, at: 80), 600) fails :too_many_events
  expect timer.record(moved(20, at: 80), 600) succeeds
  expect timer.record(moved(21, at: 81), 600) fails :too_many_events
}

type Hour = Int where 0 <= it <= 30
type Later = stop | confirm | correct(Kind) | discard

test "neither the order of arrival nor repeats change a status" (
  steps: List<(Later, Hour)>,
  seed: u64,
) {
  var events: List<Event> = [started]
  for (step, at) in steps.first_items(20) {
    action: Action = match step {
      :stop => :stop
      :confirm => :confirm
      :correct(kind) => :correct(work(kind, 0, at))
      :discard => :discard
    }

    // Arrival does settle a tie, so each event gets a time of its own.
    if not events.any(other => other.at == hour(at)) { events.push(event(action, at)) }
  }

  var shuffled = events + events, rng = random.new(seed)
  rng.shuffle(edit shuffled)

  // A confirmation that comes before the start is refused, and is sent again afterward.
  var timer = Timer(), too_early = List<Event>()
  for sent in shuffled {
    timer.record(sent, 600, is_confirmed: true) catch :never_started { too_early.push(sent) }
  }

  for sent in too_early { timer.record(sent, 600) }
  expect timer.status(hour(100)) == status_of(events)
}
