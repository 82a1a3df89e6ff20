// Has the built server open data that earlier versions saved.
import exec
import io
import ./driver { check, log_in, start }

fn main() {
  with_saved(before_closing, check_same_shares)
  with_saved(docked_year, check_given_back)
  with_saved(grown_confirmation, check_held)
}

// Runs `checks` on a server that starts with just these files.
fn with_saved<E>(files: [(Str, [u8])], checks: fn() fails E) {
  io.make_folders("data")
  for (name, bytes) in files { io.save("data/{name}", bytes) }

  server = start()
  checks()
  check(exec.stop(server, :term, 10s) is :exited(0), "how the server stopped")
  for name in io.list_names("data") { io.remove("data/{name}") }
}

// The last version that couldn't close a year saved this. It has the cooperative of
// `three_years_of_work` in src/scenes/common.tests, and these are the shares that it gave.
const before_closing = embed "before_closing/"

const old_shares = [
  (2024, ["0.00", "666.67", "333.33"]),
  (2025, ["0.00", "400.00", "600.00"]),
  (2026, ["0.00", "625.00", "375.00"]),
]

fn check_same_shares() {
  tere = log_in()
  for (year, shares) in old_shares {
    report = tere.get("/years/{year}/shares").json()
    check(report.at("closed").json().text() == "null", "that the year is open")
    for at, share in shares {
      member = report.at("members").item(at)
      weighted = member.at("time").at("weighted_minutes").json()
      check(member.at("share").json().text() == share, "the share")
      check(member.at("carried_minutes").json().text() == "0.00", "the carried minutes")
      check(member.at("payable_minutes").json().text() == weighted.text(), "the payable minutes")
    }
  }
}

// A version that carried time from a year that had closed with 0 saved this, and gave these
// reports. Ana corrected 8 hours from 2025 to 2026, and then 2026 closed with nothing for her.
const docked_year = embed "docked_year/"
const docked_year_reports: Str = embed "docked_year_reports.txt"

fn check_given_back() {
  (tere, ana) = (log_in(), log_in("ana"))
  var reports = ""
  for year in [2025, 2026] {
    replies = [
      tere.get("/years/{year}/shares"),
      tere.get("/years/{year}/chores"),
      ana.get("/years/{year}/share"),
    ]

    for reply in replies { reports += reply.full_body().utf8_lossy() + "\n" }
  }

  check(reports == docked_year_reports, "the closed years' reports")

  next = tere.get("/years/2027/shares").json()
  for at, carried in ["0.00", "480.00", "0.00"] {
    member = next.at("members").item(at)
    check(member.at("carried_minutes").json().text() == carried, "what's given back")
  }
}

// A version that let a confirmation grow saved this. Ana confirmed 13 hours of her timer, then
// moved its start back, and all 72 counted.
const grown_confirmation = embed "grown_confirmation/"

fn check_held() {
  ana = log_in("ana")
  history = ana.get("/timers/t").json()
  check(history.at("events").items().count() == 5, "the events")
  check(history.at("timer").at("status").text() == "held", "that the timer is held")

  own = ana.get("/years/2026/share").json()
  check(own.at("member").at("payable_minutes").json().text() == "0.00", "what it earns")
}
