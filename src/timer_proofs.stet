// Proofs of what a timer comes to once it has been sent events. The server never calls this code.
part of timer

// ## What an owner can always do
// These are proved for every timer, however many events it has.

// A correction that's confirmed or within the limit releases a timer, whyever it was held and
// whenever the correction was made.
pub fn correction_releases(
  edit held: Timer,
  work: Work,
  at: Moment,
  device: Device,
  limit_minutes: LimitMinutes,
  is_confirmed: Bool,
  now: Moment,
) -> Bool {
  claim succeeds and result

  if held.status(now) is not :held(_) { return true }
  limit = if held.start() is none { limit_minutes } else { held.limit_minutes }
  if work.end - work.start > 1m * limit and not is_confirmed { return true }

  held.record(Event { action: :correct(work), at, device }, limit_minutes, is_confirmed)
  held.status(now) == :counted(work)
}

// A confirmation releases a timer that ran past its limit, up to that moment or an earlier stop. If
// the timer's been moved, that takes a new confirmation, made no earlier than its moves.
pub fn confirmation_releases(
  edit held: Timer,
  at: Moment,
  device: Device,
  limit_minutes: LimitMinutes,
  now: Moment,
) -> Bool {
  claim succeeds and result

  if held.status(now) != :held(:past_limit) { return true }
  start = held.start() else return false
  if at < start.at { return true }

  confirmation = Event { action: :confirm, at, device }
  is_repeat = held.events.has(confirmation)
  if held.events.any(it => it.action is :move(_) and (is_repeat or it.at > at)) { return true }

  end = min(held.stopped_at() else at, at)
  held.record(confirmation, limit_minutes)
  held.status(now) == :counted(Work { kind: start.kind, start: start.at, end })
}

// A discard takes back whatever a timer earned before it was made.
pub fn discard_takes_back(
  edit unwanted: Timer,
  at: Moment,
  device: Device,
  limit_minutes: LimitMinutes,
  now: Moment,
) -> Bool {
  claim succeeds and result

  if unwanted.status(now) is :discarded { return true }
  if unwanted.events.any(it => it.action is :correct(_) and it.at >= at) { return true }

  unwanted.record(Event { action: :discard, at, device }, limit_minutes)
  unwanted.status(now) is :discarded
}

// ## What nobody earns by accident

// A move never stops a timer, so it can't cut a day short, or make a timer earn that hasn't ended.
// Nor does it undo a correction or a discard.
pub fn move_only_moves(
  edit moved: Timer,
  to: Moment,
  at: Moment,
  device: Device,
  limit_minutes: LimitMinutes,
  now: Moment,
) -> Bool {
  claim result

  before = moved.status(now)
  is_settled = moved.events.any(it => it.action is :correct(_) | :discard)
  moved.record(Event { action: :move(to), at, device }, limit_minutes) catch _ {}
  after = moved.status(now)
  if is_settled { return after == before }

  match (before, after) {
    (:running, _) => after is :running | :held(:past_limit) and moved.stopped_at() is none
    (:counted(was), :counted(work)) => work.end == was.end and work.kind == was.kind
    (:counted(_), _) => after is :held(_)
    else => true
  }
}

// An event as a device sent it, with the limit in force on the date that it's about.
pub data Sent { event: Event, limit_minutes: LimitMinutes, is_confirmed: Bool }

// `shown` has the start that each confirmation's first reply showed.
pub data Outcome { timer: Timer, shown: List<Moment> }

// Whatever a new timer is sent, it earns for longer than its limit only if its owner vouched for
// that.
pub fn after_receiving(all_sent: [Sent], now: Moment) -> Outcome {
  // A corrected timer earns by a correction that was confirmed or within the limit.
  claim if result.timer.status(now) is :counted(work) and is_corrected(result.timer) {
    any at, event in result.timer.events {
      event.action == :correct(work) and was_meant(result.timer, at, all_sent)
    }
  }

  // Any other takes a confirmation, and each of the next two claims limits how far back that goes.
  // This one goes by what the server had shown, so it holds whatever the devices' clocks say.
  claim if result.timer.status(now) is :counted(work) and needs_confirming(result.timer, work) {
    result.shown.any(start => start <= work.start)
  }

  // This one goes by those clocks. A move that was made after a confirmation adds no time to it,
  // even if it arrived first and so was shown. And the start was already on record.
  claim if result.timer.status(now) is :counted(work) and needs_confirming(result.timer, work) {
    any at, event in result.timer.events {
      earlier = result.timer.events[..at]
      event.action is :confirm
        and has_started(earlier)
        and earlier.any(it => it.at <= event.at and reaches_back_to(it, work.start))
    }
  }

  var timer = Timer(), shown = List<Moment>()
  for sent in all_sent {
    invariant every at in 0..timer.events.size { was_meant(timer, at, all_sent) }
    invariant timer.events.any(it => it.action is :correct(_) | :discard)
      or every at, event in timer.events {
        event.action is not :confirm
          or (has_started(timer.events[..at])
            and timer.pressed_start() is some(pressed)
            and shown.has(moved_start(timer.events[..at]) else pressed.at))
      }

    is_new_confirmation = sent.event.action is :confirm and not timer.events.has(sent.event)
    timer.record(sent.event, sent.limit_minutes, sent.is_confirmed) catch _ { continue }
    if is_new_confirmation and timer.start() is some(start) { shown.push(start.at) }
  }

  Outcome { timer, shown }
}

spec fn is_corrected(timer: Timer) -> Bool { timer.events.any(it => it.action is :correct(_)) }

spec fn needs_confirming(timer: Timer, work: Work) -> Bool {
  not is_corrected(timer) and work.end - work.start > 1m * timer.limit_minutes
}

// Whether the event at this position, if it's a correction, was confirmed or within the limit. That
// is the timer's own limit, unless the correction arrived before the start.
spec fn was_meant(timer: Timer, at: Int, all_sent: [Sent]) -> Bool {
  :correct(work) = timer.events[at].action else return true
  any sent in all_sent {
    limit = if has_started(timer.events[..at]) { timer.limit_minutes } else { sent.limit_minutes }
    sent.event == timer.events[at] and (sent.is_confirmed or work.end - work.start <= 1m * limit)
  }
}

// Whether this event has the timer start no later than `start`.
spec fn reaches_back_to(event: Event, start: Moment) -> Bool {
  if event.action is :move(to) {
    to <= start
  } else {
    event.action is :start(_) and event.at <= start
  }
}
