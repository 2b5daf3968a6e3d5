// Logging in and out, and the accounts that an officer gives to engineers. Nobody signs up alone.
import error
import json { Json }
import server/account
import server/http { Anyone, NoLimit, Request, Response, SignedIn, Staff }
import server/members { Member }
import server/saved_state { Tx }
import server/verbs { Verbs }
import ./state { database, officer_role }

pub fn add_routes(edit router: http.Router<Text>) {
  router.write("POST /logout", log_out)
  router.read("GET /members", list)
  router.write("DELETE /members/:id", disable)

  // These hash a password, so they get a longer time limit.
  router.with(members.slow, group => {
    group.write("POST /login", log_in)
    group.write("POST /password", change_password)
    group.write("POST /members", add_engineer)
  })
}

// server/members limits the attempts itself.
fn log_in(_: Anyone<NoLimit>, request: Request) -> Response {
  members.log_in_by_name(request, database)
}

fn log_out(caller: SignedIn<Text>, request: Request) -> Response {
  members.log_out(request, caller, database)
}

data PasswordChange is Json { old_password: account.Password, password: account.Password }

fn change_password(caller: SignedIn<Text>, request: Request, body: PasswordChange) -> Response {
  members.new_password(request, caller, body.old_password, body.password, database, (_, member) => {
    member.to_response()
  })
}

data NewEngineer is Json { name: Text, password: Text }

fn add_engineer(caller: Staff<Text>, request: Request, body: NewEngineer) -> Response {
  password = members.hash_password(body.password, database)
  database.write(request, caller, (_, tx) => {
    members.add_account(edit tx, body.name, password, database).to_member().to_response(201)
  })
}

data MemberList is Json { members: List<Member> }

fn list(_: Staff<Text>) -> MemberList { MemberList { members: database.members().list().items } }

// The account is kept, since its tests still count and have to say whose they were.
fn disable(caller: Staff<Text>, request: Request, id: Str) -> Response {
  database.write(request, caller, (_, tx) => {
    shut_out(edit tx, id)
    http.empty(204)
  })
}

// Rule 9. The store checks the caller again when the change gets its turn, so this officer is still
// in, and is left afterward.
fn shut_out(edit tx: Tx, id: Str) {
  proved require tx.role >= officer_role
  claim before members.disable(_, member_id, _, _) { member_id != old tx.user_id }

  if id == tx.user_id { fail error.forbidden(code: "outranked") }

  // `members.as_staff` wouldn't cover another officer.
  members.disable(edit tx, id, members.allowed_by_app(), database)
}
