// Fills in what an earlier build didn't save, as the server starts.
import server/rules
import ./ranking { PostTime }
import ./state { database, State }

// Earlier builds didn't save the last post's time, so the next post goes on from the latest that's
// stored. Call this at the start, before one can be removed.
pub fn recover_last_post_time() {
  database.change(rules.no_caller(), (state, tx) => {
    if state.last_post_time is none { go_on_from_latest(edit state) }
    tx.allow_when_full()
  })
}

fn go_on_from_latest(edit state: State) {
  claim state.has_no_post_after_last_time()

  stored = state.standings.all().values()
  latest = stored.max_by(standing => standing.time().ranked_at) else return
  state.last_post_time = PostTime(latest.time().ranked_at)
}
