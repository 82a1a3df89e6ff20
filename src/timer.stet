// One timer: the events that its owner's devices have sent, and what they add up to.
//
// Devices can be offline, so events arrive late, out of order and more than once. Each says when it
// was made, and a timer's status goes mostly by those times. The order of arrival settles a tie
// between two of them, and limits what a confirmation vouches for.
part timer_proofs

import server/store
import ./kinds { Kind }
import ./terms { LimitMinutes }

pub type Device = Text where 1 <= it.size <= 64

// A length of time that was spent on one kind of thing.
pub data Work { kind: Kind, start: Moment, end: Moment } where start <= end

pub type Action =
  | start(Kind)
  | stop
  | confirm        // Vouches for the timer, and stops it if nothing else has.
  | correct(Work)  // Replaces whatever the timer measured.
  | discard
  | move(Moment)  // Says when the work really began.

pub data Event { action: Action, at: Moment, device: Device }

// Returns the position of the wanted event that was made last. Of two that were made at the same
// time, that's the one that arrived later.
fn find_latest(events: [Event], is_wanted: pure fn(Event) -> Bool) -> Size? {
  claim if result is some(best) {
    best < events.size
      and is_wanted(events[best])
      and every i, other in events { not is_wanted(other) or gives_way_to(events, i, best) }
  } else {
    every event in events { not is_wanted(event) }
  }

  var latest: Size? = none
  for at, event in events {
    if not is_wanted(event) { continue }
    if latest is some(best) and events[best].at > event.at { continue }
    latest = at
  }

  latest
}

spec fn gives_way_to(events: [Event], at: Int, later: Int) -> Bool {
  events[at].at < events[later].at or (events[at].at == events[later].at and at <= later)
}

// A timer that has this many events is full, and takes only those that move it to a later stage.
pub const max_events = 50

pub type Timer {
  pub readonly events: List<Event> = [],  // in the order that they arrived

  // The limit that was in force when the timer started. It's kept here so that a backdated
  // agreement can't release a forgotten timer.
  pub readonly limit_minutes: LimitMinutes = terms.founding_terms.limit_minutes,
}

pub Timer is store.Row

pub fn Timer.new() -> Timer { Timer {} }

pub type Refusal =
  | already_started
  | never_started
  | past_limit(length: Duration, limit_minutes: LimitMinutes)
  | too_many_events

// Adds an event, unless it's a repeat. `limit_minutes` is the limit in force at the event's time,
// or for a correction at its start. `is_confirmed` vouches for a correction's length. It isn't part
// of the event, so a repeat needn't have it.
pub fn Timer.record(
  edit self,
  take event: Event,
  limit_minutes: LimitMinutes,
  is_confirmed: Bool = false,
) {
  // No event is lost, and a repeat changes nothing.
  claim if (old @events).has(event) { succeeds and identical(self, old self) }
  claim if fails { identical(self, old self) }
  claim if succeeds and not (old @events).has(event) { @events == old @events + [event] }

  // A new event is refused only for these reasons, or if the timer already has 50. The claims spell
  // out the number that members are promised, so that a slip in `max_events` fails the proof.
  spec is_first_start = (old event).action is :start(_) and not has_started(old @events)
  spec allowed = if has_started(old @events) { old @limit_minutes } else { limit_minutes }
  claim if not (old @events).has(event) {
    if event.action is :start(_) and not is_first_start {
      fails Refusal.already_started
    } else if event.action is :confirm
        and (old @events).all(it => it.action is not :start(_) | :correct(_) | :discard) {
      fails Refusal.never_started
    } else if event.action is :move(_) and not has_started(old @events) {
      fails Refusal.never_started
    } else if event.action is :correct(work)
        and work.end - work.start > 1m * allowed
        and not is_confirmed {
      fails Refusal.past_limit(_, _)
    } else {
      succeeds or ((old @events).size >= 50 and fails Refusal.too_many_events)
    }
  }

  // Beyond those 50 it takes at most one for each stage, so it never has more than 53.
  claim if (old @events).size <= 50 + (old self).stage() { @events.size <= 50 + @stage() }

  // A timer's start fixes its limit, and nothing else changes it.
  claim @limit_minutes
    == if succeeds and is_first_start { limit_minutes } else { old @limit_minutes }
  claim @follows_from(old self)

  // A move changes neither its end nor its kind.
  claim if (old event).action is :move(_) {
    @stopped_at() == (old self).stopped_at() and @start()?.kind == (old self).start()?.kind
  }

  // The start is where a new move says, unless another was made later.
  claim if succeeds and not (old @events).has(event) and event.action is :move(to) {
    is_outdated = (old @events).any(it => it.action is :move(_) and it.at > event.at)
    @start()?.at == if is_outdated { (old self).start()?.at } else { to }
  }

  if @events.has(event) { return }

  var next = self
  next.events.push(event)
  match event.action {
    :start(_) => {
      if @pressed_start() is not none { fail Refusal.already_started }
      next.limit_minutes = limit_minutes
    }
    :correct(work) => {
      length = work.end - work.start
      limit = if @pressed_start() is none { limit_minutes } else { @limit_minutes }
      if length > 1m * limit and not is_confirmed { fail Refusal.past_limit(length, limit) }
    }
    :confirm => if @status(event.at) == :held(:never_started) { fail Refusal.never_started }
    :move(_) => if @pressed_start() is none { fail Refusal.never_started }
    :stop | :discard => {}
  }

  if @events.size >= max_events and next.stage() <= @stage() { fail Refusal.too_many_events }
  self = next
}

// How far its owner has settled a timer: not yet, as it was measured, by a correction, or by a
// discard.
fn Timer.stage(self) -> Int {
  claim 0 <= result <= 3

  // Any time will do, since it only tells a running timer from a held one.
  match @status(Moment.epoch()) {
    :running | :held(_) => 0
    :counted(_) => if @last_word() is none { 1 } else { 2 }
    :discarded => 3
  }
}

// Whether this timer has all of an earlier one's events, and its limit too if that had started.
pub fn Timer.follows_from(self, earlier: Timer) -> Bool {
  @events.first_items(earlier.events.size) == earlier.events
    and (earlier.pressed_start() is none or @limit_minutes == earlier.limit_minutes)
}

spec fn has_started(events: [Event]) -> Bool { events.any(it => it.action is :start(_)) }

pub data Start { kind: Kind, at: Moment }

pub fn Timer.pressed_start(self) -> Start? {
  claim if result is some(found) {
    @events.any(it => it.action == :start(found.kind) and it.at == found.at)
  } else {
    @events.all(it => it.action is not :start(_))
  }

  for event in @events {
    if event.action is :start(kind) { return Start { kind, at: event.at } }
  }

  none
}

// Returns the start that counts, which is the one that was pressed unless it's been moved.
pub fn Timer.start(self) -> Start? {
  claim if @pressed_start() is some(pressed) {
    result is some(found)
      and found.kind == pressed.kind
      and (is_moved_to(@events, none, found.at)
        or (is_moved_to(@events, none, none) and found.at == pressed.at))
  } else {
    result is none
  }

  pressed = try @pressed_start()
  Start { ..pressed, at: moved_start(@events) else pressed.at }
}

// Returns where the latest move put the start, leaving out any that was made after `made_by`.
fn moved_start(events: [Event], made_by: Moment? = none) -> Moment? {
  claim is_moved_to(events, made_by, result)

  at = try find_latest(events, it => it.action is :move(_) and it.at <= (made_by else it.at))
  :move(start) = events[at].action else panic("only moves were wanted")
  start
}

spec fn is_move_by(event: Event, made_by: Moment?) -> Bool {
  event.action is :move(_) and event.at <= (made_by else event.at)
}

// Whether this event is a move, and no other has taken its place.
spec fn is_last_move(events: [Event], made_by: Moment?, at: Int) -> Bool {
  is_move_by(events[at], made_by) and every i, other in events {
    not is_move_by(other, made_by) or gives_way_to(events, i, at)
  }
}

// Whether the last move is to `start`, or there's neither.
spec fn is_moved_to(events: [Event], made_by: Moment?, start: Moment?) -> Bool {
  to = start else return events.all(it => not is_move_by(it, made_by))
  any at in 0..events.size {
    is_last_move(events, made_by, at) and events[at].action == :move(to)
  }
}

// Several devices may stop a timer, and it ended when the first of them did.
pub fn Timer.stopped_at(self) -> Moment? {
  claim is_earliest_stop(@events, result)

  var earliest: Moment? = none
  for event in @events {
    if event.action is :stop | :confirm { earliest = min(earliest else event.at, event.at) }
  }

  earliest
}

spec fn is_earliest_stop(events: [Event], stop: Moment?) -> Bool {
  end = stop else return events.all(it => it.action is not :stop | :confirm)
  events.any(it => it.action is :stop | :confirm and it.at == end)
    and events.all(it => it.action is not :stop | :confirm or it.at >= end)
}

// Whether its owner has vouched for the timer as far back as `start`. A confirmation goes back only
// to the start that its reply showed, and doesn't cover time added by a move that was made after
// it.
fn Timer.is_confirmed_from(self, start: Moment) -> Bool {
  claim result == any at in 0..@events.size { @vouches_from(at, start) }

  pressed = @pressed_start() else return false
  for at, event in @events {
    if event.action is not :confirm { continue }

    shown = moved_start(@events[..at]) else pressed.at
    if shown > start { continue }

    when_made = moved_start(@events[..at], made_by: event.at) else pressed.at
    if when_made <= start { return true }
  }

  false
}

// Whether this event is a confirmation, of a timer that started no later than `start`, both when
// it arrived and when it was made.
spec fn Timer.vouches_from(self, at: Int, start: Moment) -> Bool {
  @events[at].action is :confirm
    and @pressed_start() is some(pressed)
    and (moved_start(@events[..at]) else pressed.at) <= start
    and (moved_start(@events[..at], @events[at].at) else pressed.at) <= start
}

// Returns the latest correction or discard.
fn Timer.last_word(self) -> read Event? {
  claim if result is some(event) {
    any at in 0..@events.size { is_last_word(@events, at) and event == @events[at] }
  } else {
    @events.all(it => it.action is not :correct(_) | :discard)
  }

  @events[try find_latest(@events, it => it.action is :correct(_) | :discard)]
}

// Whether this event is a correction or a discard, and no other has taken its place.
spec fn is_last_word(events: [Event], at: Int) -> Bool {
  events[at].action is :correct(_) | :discard and every i, other in events {
    other.action is not :correct(_) | :discard or gives_way_to(events, i, at)
  }
}

// Why a timer waits for its owner to clarify it.
pub type Doubt = past_limit | never_started | stopped_before_start

// Only a counted timer earns anything.
pub type Status = running | held(Doubt) | counted(Work) | discarded

pub fn Timer.status(self, now: Moment) -> Status {
  // A timer earns only what its owner corrected it to, or the time from its start to a stop. Past
  // the limit, that takes a confirmation, which can't cover any time after it was made, or
  // before the start that it saw.
  claim if result is :counted(work) {
    @events.any(it => it.action == :correct(work))
      or (@start() == Start { kind: work.kind, at: work.start }
        and @events.any(it => it.action is :stop | :confirm and it.at == work.end)
        and (work.end - work.start <= 1m * @limit_minutes
          or any at, event in @events { @vouches_from(at, work.start) and event.at >= work.end }))
  }

  // And a timer that was stopped in time, or confirmed, does earn what it measured.
  claim if @events.all(it => it.action is not :correct(_) | :discard)
      and @start() is some(start)
      and @stopped_at() is some(end)
      and start.at <= end
      and (end - start.at <= 1m * @limit_minutes or @is_confirmed_from(start.at)) {
    result == :counted(Work { kind: start.kind, start: start.at, end })
  }

  // The latest correction or discard alone decides, so such a timer is never running or held.
  claim if @events.any(it => it.action is :correct(_) | :discard) {
    any at in 0..@events.size {
      is_last_word(@events, at)
        and result == if @events[at].action is :correct(work) { :counted(work) } else { :discarded }
    }
  } else {
    result is not :discarded
  }

  // What its owner has thrown away or replaced earns nothing, unless they enter it again.
  claim if result is :counted(work) {
    every ruling in @events {
      if ruling.action is :correct(_) | :discard {
        @events.any(it => it.action == :correct(work) and it.at >= ruling.at)
      }
    }
  }

  // A forgotten timer is shown as held, so that its owner knows to clarify it.
  claim if @events.all(it => it.action is not :correct(_) | :discard) and @start() is some(start) {
    is_past_limit = (@stopped_at() else now) - start.at > 1m * @limit_minutes
    (result == :held(:past_limit)) == (is_past_limit and not @is_confirmed_from(start.at))
  }

  // So is any other that earns nothing, unless it's discarded, or has started and not been stopped.
  claim if result is :running {
    has_started(@events) and @events.all(it => it.action is :start(_) | :move(_))
  }

  if @last_word() is some(event) {
    return if event.action is :correct(work) { :counted(work) } else { :discarded }
  }

  start = @start() else return :held(:never_started)
  limit = 1m * @limit_minutes
  end = @stopped_at() else return if now - start.at > limit { :held(:past_limit) } else { :running }
  if end < start.at { return :held(:stopped_before_start) }
  if end - start.at > limit and not @is_confirmed_from(start.at) { return :held(:past_limit) }

  :counted(Work { kind: start.kind, start: start.at, end })
}
