// Removing a post, and clearing away its reactions afterward.
import error
import server/http { Request, Response, SignedIn }
import server/jobs
import server/saved_state { Tx }
import server/verbs { Verbs }
import ./access
import ./card { PostId }
import ./roles
import ./state { database, State, Sweep }

pub fn add_routes(edit router: http.Router<Text>) {
  router.write("DELETE /posts/:id", remove)
  router.background(() => jobs.when_due(database, state => state.sweeps.times(it => it.due), sweep))
}

fn remove(caller: SignedIn<Text>, request: Request, id: PostId) -> Response {
  database.write(request, caller, (state, tx) => {
    remove_as_caller(edit state, tx, id)
    tx.allow_when_full()
    http.empty(204)
  })
}

fn remove_as_caller(edit state: State, tx: Tx, id: PostId) {
  // The author or a moderator is never refused, and that post alone is then gone.
  claim succeeds
    == ((old state).posts.row(id) is some(post)
      and (post.author_id == tx.user_id or tx.role >= roles.moderator))
  claim if succeeds {
    state.posts.row(id) is none and state.posts.differs_only_at((old state).posts, id)
  }

  post = error.found(state.posts.get(id))
  if not access.may_remove(tx, post) { fail error.forbidden() }
  take_down(edit state, id, tx.now)
}

// A popular post may have too many reactions for one change, so those are left to `sweep`.
fn take_down(edit state: State, id: PostId, now: Moment) {
  state.posts.remove(id)
  state.standings.remove(id)
  if state.reactions.count_under(id) > 0 { state.sweeps.insert(id, Sweep { due: now }) }
}

const sweep_batch = 1_000

fn sweep(edit state: State, edit _tx: Tx, id: PostId) {
  require state.sweeps.has(id)

  _ = state.reactions.remove_range(:under(id), limit: sweep_batch)
  if state.reactions.count_under(id) == 0 {
    state.sweeps.remove(id)
  } else {
    _ = state.sweeps.update(id, pending => { pending.due += 1ms })
  }
}
