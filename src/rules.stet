// The rules that every change to the stored data follows, whichever route or job made it.
//
// `guard_rule` and `keeps_rule` both test a rule as the server runs, and save nothing if it's
// broken. `keeps_rule` also returns whether it held, so that a `proved require` can have every
// route and job prove that. Such a line only works in `rules` itself, and not in a helper.
part of state

pub State is saved_state.Stored {
  keeps_members = true

  fn rules(before: State, after: State, edit tx: Tx) {
    // A new table won't compile until it's listed here. Decide then whether it needs a rule.
    State {
      posts: _,
      standings: _,
      sweeps: _,
      reactions: _,
      last_post_id: _,
      last_post_time: _,
      devices: _,
      interests: _,
      recent_posts: _,
      bans: _,
      admin_hashes: _,
    } = after

    // These are proved whatever rows are stored, so they use `keeps_rule`. Patches rely on the
    // first two, since they never resend a post that a phone holds.
    kept_ids = tx.keeps_rule("a post's id is never used again", are_ids_new(before, after))
    proved require kept_ids

    kept_posts = tx.keeps_rule("a post is never edited", edits_no_post(before, after))
    proved require kept_posts

    kept_texts = tx.keeps_rule("a new post isn't blank", adds_no_blank_post(before, after))
    proved require kept_texts

    kept_authors = tx.keeps_rule(
      "a post's author is the member who wrote it",
      adds_only_own_posts(before, after, tx),
    )
    proved require kept_authors

    kept_removals = tx.keeps_rule(
      "only its author or a moderator can remove a post",
      removes_by_right(before, after, tx),
    )
    proved require kept_removals

    kept_devices = tx.keeps_rule(
      "a member can change only their own devices",
      changes_only_own_devices(before, after, tx),
    )
    proved require kept_devices

    kept_topics = tx.keeps_rule(
      "a member can change only their own topics",
      changes_only_own_topics(before, after, tx),
    )
    proved require kept_topics

    kept_bans =
      tx.keeps_rule("a banned member adds no post and no reaction", respects_bans(before, after))
    proved require kept_bans

    kept_banning =
      tx.keeps_rule("only a moderator can ban or lift a ban", bans_by_right(before, after, tx))
    proved require kept_banning

    // These are proved only if the tables agreed before the change. `keeps_rule` has no place for
    // that condition, so they use `guard_rule`, and the next `proved require` states it.
    all_ranked = are_posts_ranked(before, after)
    counts_are_true = are_counts_true(before, after)
    only_own_reactions = changes_only_own_reactions(before, after, tx)
    tx.guard_rule("a post is ranked for as long as it's stored", all_ranked)
    tx.guard_rule("a post's count is the number of its reactions", counts_are_true)
    tx.guard_rule("a member can change only their own reactions", only_own_reactions)
    if not tx.skips_proof {
      proved require if before.is_valid() { all_ranked and counts_are_true and only_own_reactions }

      // These are only proved, since testing them would read every row on each change.
      proved require if before.is_valid() { after.is_valid() }
      proved require if before.is_valid() { ranks_new_posts_on_top(before, after) }
      proved require keeps_sent_posts_good(before, after)
    }

    guard_quotas(before, after, edit tx)
  }
}

// ---- Posts ----

fn are_ids_new(before: State, after: State) -> Bool {
  after.last_post_id >= before.last_post_id
    and after.posts.all_changes(before.posts, (id, old_post, _) => {
      old_post is not none or before.last_post_id < id <= after.last_post_id
    })
}

fn edits_no_post(before: State, after: State) -> Bool {
  after.posts.all_changes(before.posts, (_, was, now) => was is none or now is none)
    and after.standings.all_changes(before.standings, (_, old_row, new_row) => {
      (some(was), some(now)) = (old_row, new_row) else return true
      now == Standing { ..was, reactions: now.reactions }
    })
}

fn adds_no_blank_post(before: State, after: State) -> Bool {
  after.posts.all_new_values(before.posts, post => post.text, text => not is_blank(text))
}

// A post on a phone stays good, however long ago it was sent.
spec fn keeps_sent_posts_good(before: State, after: State) -> Bool {
  every card: Card {
    if before.could_have_sent(card) { after.could_have_sent(card) }
  }
}

// ---- Ranks and counts ----

fn are_posts_ranked(before: State, after: State) -> Bool {
  State { posts, standings, .. } = after
  posts.all_changes(before.posts, (id, _, _) => posts.has(id) == standings.has(id))
    and standings.all_changes(before.standings, (id, _, _) => posts.has(id) == standings.has(id))
}

fn are_counts_true(before: State, after: State) -> Bool {
  after.reactions.all_changes(before.reactions, ((id, _), _, _) => after.is_counted(id))
    and after.standings.all_changes(before.standings, (id, _, _) => after.is_counted(id))
}

fn State.is_counted(self, id: PostId) -> Bool {
  standing = @standings.get(id) else return true
  standing.reactions == @reactions.count_under(id)
}

// Whatever the clock did, a new post outranks every earlier one that has no more reactions.
spec fn ranks_new_posts_on_top(before: State, after: State) -> Bool {
  every id: PostId {
    if before.standings.row(id) is none and after.standings.row(id) is some(new) {
      before.is_every_post_outranked_by(id, new)
    }
  }
}

// ---- Rights ----

fn adds_only_own_posts(before: State, after: State, tx: Tx) -> Bool {
  after.posts.all_new_values(before.posts, post => post.author_id, id => id == tx.user_id)
}

fn removes_by_right(before: State, after: State, tx: Tx) -> Bool {
  after.posts.all_old_rows(before.posts, post => {
    post.author_id == tx.user_id or tx.role >= roles.moderator
  })
}

// The exception is for sweeping up after a removed post.
fn changes_only_own_reactions(before: State, after: State, tx: Tx) -> Bool {
  after.reactions.all_changes(before.reactions, ((id, member), _, new_row) => {
    member == tx.user_id or (new_row is none and not after.posts.has(id))
  })
}

fn changes_only_own_devices(before: State, after: State, tx: Tx) -> Bool {
  after.devices.all_changes(before.devices, ((member, _), _, new_row) => {
    member == tx.user_id and (new_row?.owner else member) == member
  })
}

fn changes_only_own_topics(before: State, after: State, tx: Tx) -> Bool {
  after.interests.all_changes(before.interests, (member, _, new_row) => {
    member == tx.user_id and (new_row?.owner else member) == member
  })
}

fn respects_bans(before: State, after: State) -> Bool {
  after.posts.all_new_values(before.posts, post => post.author_id, id => not before.bans.has(id))
    and after.reactions.all_changes(before.reactions, ((_, member), _, new_row) => {
      new_row is none or not before.bans.has(member)
    })
}

fn bans_by_right(before: State, after: State, tx: Tx) -> Bool {
  after.bans.all_changes(before.bans, (_, _, _) => tx.role >= roles.moderator)
}

// ---- Quotas ----

const max_posts_per_member = 10_000
const max_reactions_per_member = 100_000
const max_devices_per_member = 20
const max_total_limit_per_member = 400

// A rule's message has to be a Literal, which can't interpolate, so a test keeps the two in step.
const over_total_limit: Literal = "Your devices' limits can't add up to over 400."
expect over_total_limit.ends_with(" {max_total_limit_per_member}.")

// An honest request can go over a quota, so there's nothing to prove. The routes don't test these,
// and the member gets 409 with the message of the first that's broken.
fn guard_quotas(before: State, after: State, edit tx: Tx) {
  State { posts, reactions, devices, .. } = after

  within_quota = posts.all_new_values(
    before.posts,
    post => post.author_id,
    id => posts.count_by(it => it.author, id) <= max_posts_per_member,
  )
  tx.guard_rule("a member's posts are limited", within_quota, message: "You have too many posts.")

  tx.guard_rule(
    "a member's reactions are limited",
    reactions.count_by(it => it.member, tx.user_id) <= max_reactions_per_member,
    message: "You have too many reactions.",
  )

  tx.guard_rule(
    "a member's devices are limited",
    devices.count_under(tx.user_id) <= max_devices_per_member,
    message: "You have too many devices.",
  )

  // An earlier build may have saved more, and then the total only mustn't rise.
  total_limit = devices.sum_by(it => it.limits, tx.user_id)
  tx.guard_rule(
    "a member's devices' limits are limited in total",
    total_limit <= max_total_limit_per_member
      or total_limit <= before.devices.sum_by(it => it.limits, tx.user_id),
    message: over_total_limit,
  )
}
