// The routes for reacting to a post. Each member has at most one reaction to it.
import error
import server/http { Request, Response, SignedIn }
import server/verbs { Verbs }
import ./bans
import ./card { PostId }
import ./ranking { Standing }
import ./state { database, Reaction }

pub fn add_routes(edit router: http.Router<Text>) {
  router.write("PUT /posts/:id/reaction", react)
  router.write("DELETE /posts/:id/reaction", take_back)
}

fn react(caller: SignedIn<Text>, request: Request, id: PostId) -> Response {
  database.write(request, caller, (state, tx) => {
    bans.refuse_if_banned(state, tx)
    standing = error.found(state.standings.get(id))
    if not state.reactions.has((id, tx.user_id)) {
      state.reactions.insert((id, tx.user_id), Reaction {})
      state.standings.put(id, Standing { ..standing, reactions: standing.reactions + 1 })
    }

    http.empty(204)
  })
}

fn take_back(caller: SignedIn<Text>, request: Request, id: PostId) -> Response {
  database.write(request, caller, (state, tx) => {
    standing = error.found(state.standings.get(id))
    if state.reactions.has((id, tx.user_id)) {
      state.reactions.remove((id, tx.user_id))
      state.standings.put(id, Standing { ..standing, reactions: standing.reactions - 1 })
    }

    http.empty(204)
  })
}
