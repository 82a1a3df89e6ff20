// Who may see whose timers. Handlers can look inside a stored timer only through these functions.
import server/http
import server/private_rows { Private, Reader }
import server/saved_state { Tx }
import ./state { State }
import ./timer { Timer }

// The member who is asking.
pub check Viewer { reader: Reader }

pub fn viewer_for(caller: http.SignedIn<Text>) -> Viewer {
  claim result.reader.owner == caller.id

  Viewer { reader: private_rows.read_as(caller.id) }
}

// Use this inside a change, so that a proof of the rules knows who the change is for.
pub fn writer_for(tx: Tx) -> Viewer {
  claim result.reader.owner == tx.user_id

  Viewer { reader: private_rows.read_as(tx.user_id) }
}

pub fn Viewer.member_id(self) -> Str { @reader.owner }

// Returns none unless the timer is the viewer's own.
pub fn read_timer(viewer: Viewer, stored: Private<Timer>) -> Timer? {
  claim (result is not none) == (stored.owner == viewer.reader.owner)

  stored.read(viewer.reader)
}

pub fn own_timer(state: State, viewer: Viewer, id: Str) -> Timer? {
  read_timer(viewer, try state.timers.get((viewer.member_id(), id)))
}

// Returns each of the viewer's timers, with its id.
pub fn own_timers(state: State, viewer: Viewer) -> List<(Text, Timer)> {
  state.timers.all().under(viewer.member_id()).map(row => {
    (row.key().1, read_timer(viewer, row.value()) else panic("a timer is stored under its owner"))
  })
}
