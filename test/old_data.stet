// Opens before_closing/, which the last version that couldn't close a year saved. It has the
// cooperative of `three_years_of_work` in src/main.tests, and these are the shares that it gave.
import exec
import io
import ./driver { check, log_in, start }

const saved_files = embed "before_closing/"

const old_shares = [
  (2024, ["0.00", "666.67", "333.33"]),
  (2025, ["0.00", "400.00", "600.00"]),
  (2026, ["0.00", "625.00", "375.00"]),
]

fn main() {
  io.make_folders("data")
  for (name, bytes) in saved_files { io.save("data/{name}", bytes) }

  server = start()
  tere = log_in()
  for (year, shares) in old_shares {
    report = tere.get("/years/{year}/shares").json()
    check(report.at("closed").json().text() == "null", "that the year is open")
    for at, share in shares {
      member = report.at("members").item(at)
      weighted = member.at("time").at("weighted_minutes").json()
      check(member.at("share").json().text() == share, "the share")
      check(member.at("carried_minutes").json().text() == "0.00", "the carried minutes")
      check(member.at("payable_minutes").json().text() == weighted.text(), "the payable minutes")
    }
  }

  check(exec.stop(server, :term, 10s) is :exited(0), "how the server stopped")
}
