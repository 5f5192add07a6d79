// Removing a post, and clearing away its reactions afterward.
import error
import server/http { Request, Response, SignedIn }
import server/jobs
import server/saved_state { Tx }
import server/verbs { Verbs }
import ./access
import ./card { PostId }
import ./state { database, State, Sweep }

pub fn add_routes(edit router: http.Router<Text>) {
  router.write("DELETE /posts/:id", remove)
  router.background(() => jobs.when_due(database, state => state.sweeps.times(it => it.due), sweep))
}

fn remove(caller: SignedIn<Text>, request: Request, id: PostId) -> Response {
  database.write(request, caller, (state, tx) => {
    post = error.found(state.posts.get(id))
    if not access.may_remove(tx, post) { fail error.forbidden() }
    tx.allow_when_full()
    take_down(edit state, id, tx.now)
    http.empty(204)
  })
}

// A popular post may have too many reactions for one change, so those are left to `sweep`.
fn take_down(edit state: State, id: PostId, now: Moment) {
  state.posts.remove(id)
  state.standings.remove(id)
  if state.reactions.count_under(id) > 0 { state.sweeps.insert(id, Sweep { due: now }) }
}

const sweep_batch = 1_000

fn sweep(edit state: State, edit _tx: Tx, id: PostId) {
  _ = state.reactions.remove_range(:under(id), limit: sweep_batch)
  if state.reactions.count_under(id) == 0 {
    state.sweeps.remove(id)
  } else {
    _ = state.sweeps.update(id, pending => { pending.due += 1ms })
  }
}
