// Banning a member, which stops their new posts and reactions and nothing else.
import error
import server/http { Request, Response }
import server/saved_state { Tx }
import server/verbs { HasRole, Verbs }
import ./roles
import ./state { Ban, database, State }

pub fn add_routes(edit router: http.Router<Text>) {
  router.write("PUT /bans/:name", ban)
  router.write("DELETE /bans/:name", lift)
}

fn ban(by: HasRole<Text, roles.moderator>, request: Request, name: Str) -> Response {
  database.write(request, by.caller, (state, tx) => {
    member = error.found(tx.members.any_by_name(name))
    if member.role >= roles.moderator { fail error.forbidden() }
    set_banned(edit state, tx, member.id, true)
    tx.allow_when_full()
    http.empty(204)
  })
}

fn lift(by: HasRole<Text, roles.moderator>, request: Request, name: Str) -> Response {
  database.write(request, by.caller, (state, tx) => {
    member = error.found(tx.members.any_by_name(name))
    set_banned(edit state, tx, member.id, false)
    tx.allow_when_full()
    http.empty(204)
  })
}

pub fn set_banned(edit state: State, tx: Tx, member_id: Str, is_banned: Bool) {
  // A moderator is never refused, and no other member's ban changes.
  claim succeeds == (tx.role >= roles.moderator)
  claim if succeeds { (state.bans.row(member_id) is not none) == is_banned }
  claim state.bans.differs_only_at((old state).bans, member_id)

  if tx.role < roles.moderator { fail error.forbidden() }
  if is_banned { state.bans.put(member_id, Ban {}) } else { state.bans.remove(member_id) }
}

// Call this inside the write. Then a request that's under way can't slip past a new ban, and a
// retry of one that was saved still gets its reply.
pub fn refuse_if_banned(state: State, tx: Tx) {
  claim succeeds == (state.bans.row(tx.user_id) is none)

  if state.bans.has(tx.user_id) {
    fail error.forbidden("you're banned from posting and reacting")
  }
}
