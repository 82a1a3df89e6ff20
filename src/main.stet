// A service that turns a cooperative's timer events into hours, and its surplus into shares.
// NOTES.md lists the rules that must always hold, and README.md says what checks each of them.

import cores
import settings
import system
import server/auth
import server/config
import server/http
import server/members
import server/private_rows
import server/saved_state
import ./access
import ./accounts
import ./agreements
import ./closing
import ./open_year
import ./privacy  // Nothing calls it, but importing it makes its proofs part of every release.
import ./state { database, treasurer_role }
import ./timeline
import ./timers
import ./years

// A stored timer can only be read for its owner, or to be added into a year's totals. That takes
// these claims and those in access.stet.
claim never uses private_rows.read_as except [
  access.viewer_for,
  access.writer_for,
  open_year.add_up,
]

// Any code can search an index, so nothing from inside a timer may go in one.
claim never uses private_rows.Private.read_for_index

fn add_routes(edit router: http.Router<Text>) {
  accounts.add_routes(edit router)
  agreements.add_routes(edit router)
  timers.add_routes(edit router)
  timeline.add_routes(edit router)
  years.add_routes(edit router)
  closing.add_routes(edit router)
  router.health("/healthz", () => true)
}

fn sign_in(request: http.SignInRequest) -> auth.SignIn<Text> {
  members.identify_caller(request, database.members())
}

fn main() {
  system.private_file_modes()  // so that this machine's other users can't read what it saves
  host = settings.host("HOST") else "127.0.0.1"
  port = settings.port("PORT") else 8080
  http_config = http.Config { max_body: 65_536, staff_role: treasurer_role }

  // Check the settings first, since opening the data may upgrade it, and that can't be undone.
  http_config.validate(host)
  with saved_state.Store = database.open() {
    accounts.add_treasurer_from_settings()
    cores.each(config.core_count(port), _ => {
      http.serve(
        host,
        port,
        http_config,
        sign_in,
        http.coded_errors,
        add_routes,
        store: database.upkeep(),
      )
    })
  }
}
