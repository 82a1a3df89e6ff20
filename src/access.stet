// Who may open a stored timer, which is its owner alone. Other code can look inside one only
// through these functions.
import server/http
import server/private_rows { Private, Reader }
import server/saved_state { Tx }
import ./state { State }
import ./timer { Status, Timer }

// The member who is asking.
pub check Viewer { reader: Reader }

pub fn viewer_for(caller: http.SignedIn<Text>) -> Viewer {
  claim result.reader.owner == caller.id

  Viewer { reader: private_rows.read_as(caller.id) }
}

// Use this inside a change, so that a proof of the rules knows who the change is for.
pub fn writer_for(tx: Tx) -> Viewer {
  claim result.reader.owner == tx.user_id

  Viewer { reader: private_rows.read_as(tx.user_id) }
}

// The claims in main.stet say which functions can make a Reader.
pub fn Viewer.of(take reader: Reader) -> Viewer {
  claim result.reader.owner == (old reader).owner

  Viewer { reader }
}

pub fn Viewer.member_id(self) -> Str { @reader.owner }

// Returns none unless the timer is the viewer's own.
pub fn read_timer(viewer: Viewer, stored: Private<Timer>) -> Timer? {
  claim (result is not none) == (stored.owner == viewer.reader.owner)

  stored.read(viewer.reader)
}

// Opens a timer that was found under the viewer's own id.
pub fn open_own(viewer: Viewer, stored: Private<Timer>) -> Timer {
  read_timer(viewer, stored) else panic("a timer is stored under its owner")
}

pub fn to_stored(viewer: Viewer, take own: Timer) -> Private<Timer> {
  claim identical(read_timer(viewer, result), some(own))

  Private(viewer.member_id(), own)
}

pub fn own_timer(state: State, viewer: Viewer, id: Str) -> Timer? {
  claim if state.timers.row((viewer.reader.owner, id)) is some(row) {
    result is not none and identical(result, read_timer(viewer, row))
  } else {
    result is none
  }

  stored = try state.timers.get((viewer.member_id(), id))
  open_own(viewer, stored)
}

// Calls `f` on each of the viewer's timers and its id, one at a time, since all of their events
// together may not fit in a request's memory.
pub fn map_own_timers<T: Owned>(state: State, viewer: Viewer, f: fn(Str, Timer) -> T) -> List<T> {
  rows = state.timers.all().under(viewer.member_id())
  rows.map(row => f(row.key().1, open_own(viewer, row.value())))
}

// Returns the status of each of the viewer's timers.
pub fn own_statuses(state: State, viewer: Viewer, now: Moment) -> List<Status> {
  // There's one for each timer. None is left out, and there are no others.
  claim result.size == state.timers.count_under(viewer.reader.owner)
  claim every id: Text {
    if status_of(state, viewer, id, now) is some(status) { result.has(status) }
  }

  claim every status in result {
    any id: Text { status_of(state, viewer, id, now) == status }
  }

  var statuses = List<Status>()
  for row in state.timers.all().under(viewer.member_id()) {
    invariant statuses.size + _rest.rows_left().size()
      == state.timers.count_under(viewer.reader.owner)
    invariant every id: Text {
      is_done = _rest.rows_left().get((viewer.reader.owner, id)) is none
      if is_done and status_of(state, viewer, id, now) is some(status) { statuses.has(status) }
    }

    own = open_own(viewer, row.value())
    prove status_of(state, viewer, row.key().1, now) == own.status(now)
    statuses.push(own.status(now))
  }

  statuses
}

spec fn status_of(state: State, viewer: Viewer, id: Text, now: Moment) -> Status? {
  read_timer(viewer, try state.timers.row((viewer.reader.owner, id)))?.status(now)
}
