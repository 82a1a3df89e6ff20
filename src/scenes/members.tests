// Inviting members, shutting them out, passwords, and changes of treasurer.
import server/scenarios { anonymous, as_user, day, kill, start, wait }
import ../main { with_server }
import ./common {
  conflict, hand_over, invite, is_bad_code, join, log_in, member_id, new_cooperative, new_member,
  set_access, start_with_treasurer,
}

test "only the treasurer invites, and a code works once" with scenarios {
  with_server(() => {
    tere = log_in("tere")
    code = invite(tere, "ana").text_at("code")
    expect tere.get("/members").text_at("members.1.standing") == "invited"
    expect join("a guess", "ana password").status() == 403
    expect join(code, "ana password").status() == 204
    expect join(code, "another password").status() == 403

    // The treasurer can't get into Ana's account by inviting her again.
    expect invite(tere, "ana").status() == 409
    expect invite(log_in("ana"), "beto").status() == 403
  })
}

test "someone whose code has expired can be invited again" with scenarios {
  with_server(() => {
    tere = log_in("tere")
    code = invite(tere, "ana").text_at("code")
    wait(8 * day)
    expect join(code, "ana password").status() == 403
    expect new_member(tere, "ana").get("/members").int_at("members.size") == 2
  })
}

test "taking away an invitee's access withdraws their invitation" with scenarios {
  with_server(() => {
    tere = log_in("tere")
    invited = invite(tere, "ana")
    expect set_access(tere, invited.text_at("id"), false).status() == 204
    expect join(invited.text_at("code"), "ana password").status() == 403
  })
}

test "an invitee who was shut out can be invited again only once they're let back in"
    with scenarios {
  with_server(() => {
    (tere, _, _) = new_cooperative()
    id = invite(tere, "caro").text_at("id")
    _ = set_access(tere, id, false)
    expect conflict(invite(tere, "caro")) == "taken"

    _ = set_access(tere, id, true)
    again = invite(tere, "caro")
    expect again.status() == 201 and again.text_at("id") == id
    expect join(again.text_at("code"), "caro password").status() == 204
  })
}

test "a member who has left is shut out until they're let back in" with scenarios {
  with_server(() => {
    tere = log_in("tere")
    ana = new_member(tere, "ana")
    expect set_access(tere, member_id(tere, 1), false).status() == 204
    expect ana.get("/members").status() == 401
    expect tere.get("/members").text_at("members.1.standing") == "left"
    expect set_access(tere, member_id(tere, 1), true).status() == 204
    expect log_in("ana").get("/members").status() == 200
    expect set_access(tere, member_id(tere, 0), false).status() == 403
  })
}

test "the treasurer hands the office over, but only to another active member" with scenarios {
  with_server(() => {
    tere = log_in("tere")
    ana = new_member(tere, "ana")
    expect hand_over(tere, invite(tere, "beto").text_at("id")).status() == 409
    expect hand_over(tere, member_id(tere, 0)).status() == 403
    expect hand_over(ana, member_id(tere, 1)).status() == 403
    expect hand_over(anonymous(), member_id(tere, 1)).status() == 401
    expect hand_over(tere, "nobody").status() == 404
    _ = set_access(tere, member_id(tere, 1), false)
    expect hand_over(tere, member_id(tere, 1)).status() == 409
    _ = set_access(tere, member_id(tere, 1), true)
    expect hand_over(tere, member_id(tere, 1)).status() == 204

    // A restart doesn't give the office back to the treasurer in the settings.
    kill()
    start([])
    expect invite(tere, "caro").status() == 403
    expect invite(log_in("ana"), "caro").status() == 201
  })
}

test "a new treasurer in the settings takes the office from the old one" with scenarios {
  with_server(() => {
    tere = log_in("tere")
    start_with_treasurer("nora")
    expect invite(tere, "ana").status() == 403

    nora = log_in("nora")
    expect set_access(nora, member_id(nora, 0), false).status() == 204
  })
}

test "a handover ends unused codes for good, and changes nothing else about the members"
    with scenarios {
  with_server(() => {
    (tere, ana, beto) = new_cooperative()
    (caro, dani) = (invite(tere, "caro"), invite(tere, "dani"))
    _ = set_access(tere, dani.text_at("id"), false)
    before = tere.get("/members").body

    expect hand_over(tere, member_id(tere, 1)).status() == 204
    expect is_bad_code(caro.text_at("code"))
    listed = beto.get("/members")
    expect listed.text_at("members.3.standing") == "invited"
    expect listed.text_at("members.4.standing") == "left"

    expect hand_over(ana, member_id(tere, 0)).status() == 204
    expect is_bad_code(caro.text_at("code"))
    again = invite(tere, "caro")
    expect again.text_at("id") == caro.text_at("id") and tere.get("/members").body == before

    _ = set_access(tere, dani.text_at("id"), true)
    expect is_bad_code(caro.text_at("code")) and is_bad_code(dani.text_at("code"))
    expect join(again.text_at("code"), "caro password").status() == 204
  })
}

test "a restart ends unused codes only with a new treasurer, and a refused handover ends none"
    with scenarios {
  with_server(() => {
    (tere, _, _) = new_cooperative()
    (caro, dani) = (invite(tere, "caro"), invite(tere, "dani"))
    expect conflict(hand_over(tere, caro.text_at("id"))) == "not_active"
    start_with_treasurer("tere")
    expect join(caro.text_at("code"), "caro password").status() == 204

    start_with_treasurer("nora")
    expect is_bad_code(dani.text_at("code"))
    expect log_in("caro").get("/members").status() == 200
    expect join(invite(log_in("nora"), "dani").text_at("code"), "dani password").status() == 204
  })
}

test "changing a password ends the member's other sessions" with scenarios {
  with_server(() => {
    (phone, laptop) = (new_member(log_in("tere"), "ana"), log_in("ana"))
    changed =
      laptop.put("/password", `{"old_password":"ana password","new_password":"a newer one"}`)
    expect phone.get("/members").status() == 401
    expect as_user("ana").with_login(changed).get("/members").status() == 200
  })
}
