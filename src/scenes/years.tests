// An open year's reports.
import server/scenarios
import ../main { with_server }
import ./common {
  agree, correct, invite, join, local, log_in, member_id, new_cooperative, new_member, press,
  set_access, set_surplus, start_timer,
}

// ## Shares

test "the surplus divides by weighted time, and a held timer joins in once it's confirmed"
    with scenarios {
  with_server(() => {
    (tere, ana, beto) = new_cooperative()
    _ = invite(tere, "caro")
    _ = agree(tere, "2027-01-01")
    _ = correct(ana, "t", "client", local("2027-02-01T09:00"), local("2027-02-01T12:00"))
    _ = correct(beto, "t", "on_call", local("2027-02-01T09:00"), local("2027-02-01T15:00"))
    _ = start_timer(beto, "long", "on_call", local("2027-02-02T00:00"))
    _ = press(beto, "long", "stop", local("2027-02-02T18:00"))
    expect set_surplus(ana, 2027, "1000").status() == 403
    expect set_surplus(tere, 2027, "1000").status() == 204

    all = tere.get("/years/2027/shares")
    expect all.int_at("members.size") == 3 and all.json_at("total_weighted_minutes") == "270.00"
    expect all.json_at("members.0.share") == "0.00" and all.json_at("members.1.share") == "666.67"
    expect all.json_at("members.2.share") == "333.33" and all.int_at("members.2.held_timers") == 1

    _ = press(beto, "long", "confirm", "{Clock.now()}")
    own = beto.get("/years/2027/share")
    expect own.json_at("member.share") == "666.67" and own.int_at("member.held_timers") == 0
    expect not own.contains("ana") and beto.get("/years/2027/shares").status() == 403

    // Beto keeps what he's earned when he leaves.
    _ = set_access(tere, member_id(tere, 2), false)
    expect tere.get("/years/2027/shares").json_at("members.2.share") == "666.67"
  })
}

test "the reports count each held timer, of any year and whyever it's held" with scenarios {
  with_server(() => {
    tere = log_in("tere")
    for id in ["forgotten", "twin"] {
      _ = start_timer(tere, id, "client", local("2027-02-01T09:00"))
    }

    _ = press(tere, "stray", "stop", "2025-05-05T12:00:00Z")
    _ = start_timer(tere, "running", "client", "{Clock.now()}")
    _ = correct(tere, "counted", "internal", local("2027-02-01T09:00"), local("2027-02-01T10:00"))

    expect tere.get("/years/2027/share").int_at("member.held_timers") == 3
    expect tere.get("/years/2027/shares").int_at("members.0.held_timers") == 3
    expect tere.get("/years/2027/chores").int_at("members.0.held_timers") == 3
  })
}

test "a share needs a surplus and some work, and a member can try out any surplus" with scenarios {
  with_server(() => {
    tere = log_in("tere")
    ana = new_member(tere, "ana")
    expect ana.get("/years/2027/share?surplus=5").json_at("member.share") == "null"

    for member in [ana, tere] {
      _ = correct(member, "t", "client", local("2027-02-01T09:00"), local("2027-02-01T10:00"))
    }

    expect ana.get("/years/2027/share").json_at("member.share") == "null"

    // Tere's account is older, so she gets the odd cent.
    expect ana.get("/years/2027/share?surplus=10.01").json_at("member.share") == "5.00"
    expect tere.get("/years/2027/share?surplus=10.01").json_at("member.share") == "5.01"
    expect ana.get("/years/2026/share?surplus=10.01").json_at("member.share") == "null"
    for amount in ["-1", "0.001", "10000000000000"] {
      expect set_surplus(tere, 2027, amount).status() == 400
      expect ana.get("/years/2027/share?surplus={amount}").status() == 400
    }
  })
}

test "leftover cents go to the largest remainders, and in a tie to whoever was invited first"
    with scenarios {
  with_server(() => {
    tere = log_in("tere")
    code = invite(tere, "zoe").text_at("code")
    (beto, ana) = (new_member(tere, "beto"), new_member(tere, "ana"))
    _ = join(code, "zoe password")
    people = [tere, log_in("zoe"), beto, ana]
    for at, end in ["07:00", "01:00", "01:00", "01:00"] {
      _ = correct(people[at], "t", "client", local("2027-02-01T00:00"), local("2027-02-01T{end}"))
    }

    // The exact parts are 4.2, 0.6, 0.6 and 0.6 cents, so rounding each would pay out 7.
    all = tere.get("/years/2027/shares?surplus=0.06")
    for at, share in ["0.04", "0.01", "0.01", "0.00"] {
      own = people[at].get("/years/2027/share?surplus=0.06")
      expect own.json_at("member.share") == share
      expect own.json_at("member") == all.json_at("members.{at}")
    }
  })
}

// ## Chores

test "the treasurer sees how the credited chores are spread" with scenarios {
  with_server(() => {
    (tere, ana, beto) = new_cooperative()
    _ = correct(ana, "books", "internal", local("2027-02-01T09:00"), local("2027-02-01T11:00"))
    _ = correct(ana, "call", "client", local("2027-02-01T10:00"), local("2027-02-01T11:00"))
    _ = correct(beto, "servers", "internal", local("2027-02-01T09:00"), local("2027-02-01T12:00"))

    spread = tere.get("/years/2027/chores")
    expect spread.int_at("chore_minutes") == 240 and spread.json_at("gini") == "0.250"
    expect spread.text_at("members.0.name") == "beto"
    expect spread.json_at("members.0.percent_of_all_chores") == "75.0"
    expect spread.json_at("members.1.percent_of_own_work") == "50.0"
    expect tere.get("/years/2026/chores").json_at("gini") == "null"
    expect ana.get("/years/2027/chores").status() == 403
  })
}
