// The routes for the cooperative's members: joining by invitation, logging in and leaving.
import error
import json { Json }
import server/account { Password }
import server/auth
import server/http { Anyone, Created, NoLimit, Reply, Request, Response, SignedIn, Staff }
import server/members { Member }
import server/password_reset
import server/saved_state { Tx }
import server/verbs { Verbs }
import ./state { database, treasurer_role }

pub fn add_routes(edit router: http.Router<Text>) {
  router.read("GET /members", list)
  router.write("POST /members", invite)
  router.write("PUT /members/:id/access", set_access)
  router.write("POST /logout", log_out)

  // A handover ends every invitee's code inside its change, and there's no limit on invitees.
  router.with(http.Options { time_limit: 60s, memory: 1 << 30 }, group => {
    group.write("PUT /treasurer", hand_over)
  })

  // These hash a password, so they get a longer time limit.
  router.with(members.slow, group => {
    group.write("POST /join", join)
    group.write("POST /login", log_in)
    group.write("PUT /password", change_password)
  })
}

type Standing = invited | active | left

data MemberReply is Json { id: Text, name: Text, standing: Standing, is_treasurer: Bool }

fn standing_of(member: Member) -> Standing {
  if member.disabled { :left } else if member.invited { :invited } else { :active }
}

fn reply_for(member: Member) -> MemberReply {
  MemberReply {
    id: member.id,
    name: member.name,
    standing: standing_of(member),
    is_treasurer: member.role >= treasurer_role,
  }
}

data MembersReply is Json { members: List<MemberReply> }

fn list(_: SignedIn<Text>) -> MembersReply {
  MembersReply { members: database.members().list().items.map(reply_for) }
}

data Invitation is Json { name: Text }

// The treasurer hands the code to the new member, who chooses a password with it.
fn invite(treasurer: Staff<Text>, request: Request, invitation: Invitation) -> Response {
  code = auth.new_token()
  response = database.write(request, treasurer, (_, tx) => {
    permission = members.as_staff(treasurer)
    member = password_reset.invite_by_hand(edit tx, invitation.name, code, permission, database)
    Created(reply_for(member)).respond()
  })

  response.with_token("code", code)
}

data Joining is Json { code: Text, password: Password }

// server/members limits this route and the next by itself.
fn join(_: Anyone<NoLimit>, request: Request, joining: Joining) -> Response {
  password_reset.finish(
    request,
    joining.code,
    joining.password,
    database,
    respond: (_, _) => http.empty(204),
  )
}

fn log_in(_: Anyone<NoLimit>, request: Request) -> Response {
  members.log_in_by_name(request, database)
}

fn log_out(caller: SignedIn<Text>, request: Request) -> Response {
  members.log_out(request, caller, database)
}

data PasswordChange is Json { old_password: Password, new_password: Password }

fn change_password(caller: SignedIn<Text>, request: Request, change: PasswordChange) -> Response {
  PasswordChange { old_password, new_password } = change
  members.new_password(request, caller, old_password, new_password, database, (_, member) => {
    http.json_of(200, reply_for(member))
  })
}

data Access is Json { allowed: Bool }

// Someone who leaves is shut out but never removed, since their time still earns a share.
fn set_access(treasurer: Staff<Text>, request: Request, id: Str, access: Access) -> Response {
  database.write(request, treasurer, (_, tx) => {
    permission = members.as_staff(treasurer)
    if access.allowed {
      members.enable(edit tx, id, permission, database)
    } else {
      members.disable(edit tx, id, permission, database)
    }

    http.empty(204)
  })
}

data Successor is Json { member: Text }

// The successor has to be able to log in, or the cooperative would be left without a treasurer.
fn hand_over(treasurer: Staff<Text>, request: Request, successor: Successor) -> Response {
  database.write(request, treasurer, (_, tx) => {
    member = error.found(tx.members.get(successor.member))
    if standing_of(member) is not :active {
      fail error.conflict("the treasurer has to be an active member", code: "not_active")
    }

    members.set_role(edit tx, member.id, treasurer_role, members.as_staff(treasurer), database)
    end_previous_term(edit tx, member.id)
    http.empty(204)
  })
}

// A name in the settings that the cooperative hasn't had yet becomes a member, and its treasurer.
pub fn add_treasurer_from_settings() {
  members.add_admin_from_env_with(
    "TREASURER_NAME",
    "TREASURER_PASSWORD",
    database,
    treasurer_role,
    (draft, added) => end_previous_term(edit draft.tx, added.id),
  )
}

// There has to be just one treasurer, since neither of two could unseat or shut out the other.
// And the last one could come back in with any code that's still unused.
fn end_previous_term(edit tx: Tx, treasurer_id: Str) {
  for member in tx.members.list().items {
    if member.role >= treasurer_role and member.id != treasurer_id {
      members.set_role(edit tx, member.id, 0, members.allowed_by_app(), database)
    }

    // An invitee has no sessions, but signing them out ends their code.
    if member.invited {
      members.end_sessions(edit tx, member.id, members.allowed_by_app(), database)
    }
  }
}
