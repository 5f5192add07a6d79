// Signing up, logging in and out, and appointing moderators.
import error
import server/http { Anyone, NoLimit, Request, Response, SignedIn, Staff }
import server/members
import server/verbs { Verbs }
import ./bans
import ./roles
import ./state { database }

pub fn add_routes(edit router: http.Router<Text>) {
  router.write("POST /logout", log_out)
  router.write("PUT /moderators/:name", appoint)
  router.write("DELETE /moderators/:name", dismiss)

  // These hash a password, so they get a longer time limit.
  router.with(members.slow, group => {
    group.write("POST /join", join)
    group.write("POST /login", log_in)
  })
}

// Both cases are listed, since some lookalikes, such as the Kelvin sign, have an ordinary lower
// case.
const name_letters = "àáèéìíòóùúńǹṅẹịọụṣɓɗƙƴÀÁÈÉÌÍÒÓÙÚŃǸṄẸỊỌỤṢƁƊƘƳ"

// server/members has rules of its own for ASCII, such as that a name has no slash.
fn is_name_char(c: Char) -> Bool {
  Int(c) < 128 or name_letters.chars.any(letter => letter == c)
}

// server/members limits the rate of these two itself.
fn join(_: Anyone<NoLimit>, request: Request) -> Response {
  login = members.login_in(request, "name")
  if not login.name.chars.all(c => is_name_char(c)) {
    fail error.bad_request("that isn't a valid name", code: "bad_name")
  }

  members.sign_up_and_log_in(request, login, database, (_, new) => new.to_member().to_response())
}

fn log_in(_: Anyone<NoLimit>, request: Request) -> Response {
  members.log_in_by_name(request, database)
}

fn log_out(caller: SignedIn<Text>, request: Request) -> Response {
  members.log_out(request, caller, database)
}

fn appoint(admin: Staff<Text>, request: Request, name: Str) -> Response {
  set_role(admin, request, name, roles.moderator)
}

fn dismiss(admin: Staff<Text>, request: Request, name: Str) -> Response {
  set_role(admin, request, name, roles.member)
}

fn set_role(admin: Staff<Text>, request: Request, name: Str, role: Int) -> Response {
  database.write(request, admin, (state, tx) => {
    member = error.found(tx.members.any_by_name(name))
    members.set_role(edit tx, member.id, role, members.as_staff(admin), database)
    if role >= roles.moderator { bans.set_banned(edit state, tx, member.id, false) }
    http.empty(204)
  })
}
