// The stored data, and the rules that it follows. Rows are kept in memory, and each change is
// synced to a log on disk before its response is sent.
import server/private_rows { Private }
import server/saved_state { Tx }
import server/store
import ./card { Card, is_blank, PostId, PostText }
import ./device { Device }
import ./ranking { Interests, PostTime, Standing }
import ./recent_posts { RecentPosts }
import ./roles

pub const max_posts_per_member = 10_000
pub const max_devices_per_member = 20
pub const max_total_limit_per_member = 400
pub const max_reactions_per_member = 100_000

pub data Post { author_id: Text, author_name: Text, text: PostText }

pub data PostIndexes { author: store.Index<Text> }

pub PostIndexes is store.Indexes<PostId, Post> {
  fn add_keys(edit self, _id: PostId, post: Post) { @author.add(post.author_id) }
}

pub data StandingIndexes {
  score: store.Index<(Moment, PostId)>,
  topic_score: store.Index<(Text, Moment, PostId)>,
}

pub StandingIndexes is store.Indexes<PostId, Standing> {
  fn add_keys(edit self, id: PostId, standing: Standing) {
    @score.add((standing.score(), id))
    @topic_score.add((standing.topic, standing.score(), id))
  }
}

pub data Reaction {}
pub data ReactionIndexes { member: store.Index<Text> }

pub ReactionIndexes is store.Indexes<(PostId, Text), Reaction> {
  fn add_keys(edit self, key: (PostId, Text), _reaction: Reaction) { @member.add(key.1) }
}

// A removed post whose reactions are still stored.
pub data Sweep { due: Moment }
pub data SweepIndexes { due: store.Due }

pub SweepIndexes is store.Indexes<PostId, Sweep> {
  fn add_keys(edit self, _id: PostId, sweep: Sweep) { @due.add(sweep.due) }
}

// The total of each member's limits, which bounds the memory that their phones' versions take.
pub data DeviceIndexes { limits: store.Index<Text> }

pub DeviceIndexes is store.Indexes<(Text, Text), Private<Device>> {
  fn add_keys(edit self, key: (Text, Text), stored: Private<Device>) {
    @limits.add_amount(key.0, stored.read_for_index(@limits).limit)
  }
}

pub data Ban {}

pub type State {
  pub posts: store.Table<PostId, Post, store.InMemory, PostIndexes> = store.Table(),
  pub standings: store.Table<PostId, Standing, store.InMemory, StandingIndexes> = store.Table(),
  pub sweeps: store.Table<PostId, Sweep, store.InMemory, SweepIndexes> = store.Table(),

  // By post and member.
  pub reactions: store.Table<(PostId, Text), Reaction, store.InMemory, ReactionIndexes> =
    store.Table(),

  // Posts are numbered in turn, since a random id would cost a reader 30 more bytes for each.
  pub last_post_id: PostId = 0,

  // This outlasts the post, if that's removed.
  pub last_post_time: PostTime? = none,

  // By member and name.
  pub devices: store.Table<(Text, Text), Private<Device>, store.InMemory, DeviceIndexes> =
    store.Table(),

  // By member.
  pub interests: store.Table<Text, Private<Interests>> = store.Table(),
  pub recent_posts: store.Table<Text, RecentPosts> = store.Table(),
  pub bans: store.Table<Text, Ban> = store.Table(),

  // By admin, a hash of the password that a start last gave them. server/members keeps its own to
  // itself, so a start couldn't otherwise tell whether ADMIN_PASSWORD has changed.
  pub admin_hashes: store.Table<Text, Text> = store.Table(),
}

pub State is store.Tables

pub const database = saved_state.Database<State>.new()

// `card` is a stored post, just as it is now, though it may have only the start of the text.
pub spec fn State.stores(self, card: Card) -> Bool {
  @posts.row(card.id) is some(post)
    and @standings.row(card.id) is some(standing)
    and card.author == post.author_name
    and card.text.bytes.is_prefix_of(post.text.bytes)
    and post.text.is_boundary(card.text.size)
    and card.text.size + card.left_out == post.text.size
    and card.topic == standing.topic
    and card.time == standing.posted_at.seconds()
    and card.reactions == standing.reactions
}

// `card` may be an earlier copy of a post: that post has been removed, or only its count differs.
pub spec fn State.could_have_sent(self, card: Card) -> Bool {
  card.id <= @last_post_id
    and if @posts.row(card.id) is not none and @standings.row(card.id) is some(standing) {
      @stores(Card { ..card, reactions: standing.reactions })
    } else {
      true
    }
}

// Topics aside, `new` outranks each stored post whenever it has at least as many reactions.
spec fn State.is_all_below(self, id: PostId, new: Standing) -> Bool {
  every earlier_id: PostId, fewer: Size, more: Size {
    if @standings.row(earlier_id) is some(earlier) and fewer <= more {
      (Standing { ..new, reactions: more }.score(), id)
        > (Standing { ..earlier, reactions: fewer }.score(), earlier_id)
    }
  }
}

// No stored post counts as made after the last one.
pub spec fn State.is_in_time(self) -> Bool {
  every id: PostId {
    if @standings.row(id) is some(standing) {
      @last_post_time is some(last) and standing.ranked_at() <= last.ranked_at
    }
  }
}

// What's true of a new server, and after every change.
pub spec fn State.is_valid(self) -> Bool {
  @is_in_time() and every id: PostId {
    count = @reactions.count_in(:under(id))
    (@posts.row(id) is none) == (@standings.row(id) is none)
      and (if @standings.row(id) is some(standing) {
        standing.reactions == count and @sweeps.row(id) is none
      } else {
        true
      })
      and (id <= @last_post_id
        or (@posts.row(id) is none and @sweeps.row(id) is none and count == 0))
  }
}

pub proof fn new_state_is_valid() { claim State {}.is_valid() }

fn State.is_counted(self, id: PostId) -> Bool {
  standing = @standings.get(id) else return true
  standing.reactions == @reactions.count_under(id)
}

pub State is saved_state.Stored {
  keeps_members = true

  // This runs after every change, whichever route or job made it. If a rule is broken, nothing is
  // saved.
  fn rules(before: State, after: State, edit tx: Tx) {
    // A new table won't compile until it's listed here. Give it a rule, or write `name: _`.
    State {
      posts,
      standings,
      sweeps: _,
      reactions,
      last_post_id,
      last_post_time: _,
      devices,
      interests,
      recent_posts: _,
      bans,
      admin_hashes: _,
    } = after

    // Patches rely on the next two rules, since they never resend a post that a phone holds.
    ids_are_new = last_post_id >= before.last_post_id
      and posts.all_changes(before.posts, (id, old_post, _) => {
        old_post is not none or before.last_post_id < id <= last_post_id
      })

    kept_ids_are_new = tx.keeps_rule("a post's id is never used again", ids_are_new)
    proved require kept_ids_are_new

    never_edited = posts.all_changes(before.posts, (_, old_post, new_post) => {
      old_post is none or new_post is none
    })
      and standings.all_changes(before.standings, (_, old_row, new_row) => {
        (some(was), some(now)) = (old_row, new_row) else return true
        now == Standing { ..was, reactions: now.reactions }
      })

    kept_never_edited = tx.keeps_rule("a post is never edited", never_edited)
    proved require kept_never_edited

    true_author = posts.all_new_values(before.posts, post => post.author_id, id => id == tx.user_id)
    kept_true_author = tx.keeps_rule("a post's author is the member who wrote it", true_author)
    proved require kept_true_author

    not_blank = posts.all_new_values(before.posts, post => post.text, text => not is_blank(text))
    kept_not_blank = tx.keeps_rule("a new post isn't blank", not_blank)
    proved require kept_not_blank

    removed_by_right = posts.all_old_rows(before.posts, post => {
      post.author_id == tx.user_id or tx.role >= roles.moderator
    })

    kept_removed_by_right =
      tx.keeps_rule("only its author or a moderator can remove a post", removed_by_right)
    proved require kept_removed_by_right

    within_quota = posts.all_new_values(
      before.posts,
      post => post.author_id,
      id => posts.count_by(it => it.author, id) <= max_posts_per_member,
    )
    tx.guard_rule("a member's posts are limited", within_quota, message: "You have too many posts.")

    all_ranked = posts.all_changes(before.posts, (id, _, _) => posts.has(id) == standings.has(id))
      and standings.all_changes(before.standings, (id, _, _) => posts.has(id) == standings.has(id))
    tx.guard_rule("a post is ranked for as long as it's stored", all_ranked)

    counts_are_true = reactions.all_changes(
      before.reactions,
      ((id, _), _, _) => after.is_counted(id),
    ) and standings.all_changes(before.standings, (id, _, _) => after.is_counted(id))
    tx.guard_rule("a post's count is the number of its reactions", counts_are_true)

    // The exception is for sweeping up after a removed post.
    only_own_reactions = reactions.all_changes(before.reactions, ((id, member), _, new_row) => {
      member == tx.user_id or (new_row is none and not posts.has(id))
    })

    tx.guard_rule("a member can change only their own reactions", only_own_reactions)

    tx.guard_rule(
      "a member's reactions are limited",
      reactions.count_by(it => it.member, tx.user_id) <= max_reactions_per_member,
      message: "You have too many reactions.",
    )

    only_own_devices = devices.all_changes(before.devices, ((member, _), _, new_row) => {
      member == tx.user_id and (new_row?.owner else member) == member
    })

    kept_only_own_devices =
      tx.keeps_rule("a member can change only their own devices", only_own_devices)
    proved require kept_only_own_devices

    tx.guard_rule(
      "a member's devices are limited",
      devices.count_under(tx.user_id) <= max_devices_per_member,
      message: "You have too many devices.",
    )

    // An earlier build may have saved more, and then the total only mustn't rise.
    total_limit = devices.sum_by(it => it.limits, tx.user_id)
    tx.guard_rule(
      "a member's devices' limits are limited in total",
      total_limit <= max_total_limit_per_member
        or total_limit <= before.devices.sum_by(it => it.limits, tx.user_id),
      message: "Your devices' limits can't add up to over 400.",
    )

    only_own_interests = interests.all_changes(before.interests, (member, _, new_row) => {
      member == tx.user_id and (new_row?.owner else member) == member
    })

    kept_only_own_interests =
      tx.keeps_rule("a member can change only their own topics", only_own_interests)
    proved require kept_only_own_interests

    banned_add_nothing = posts.all_new_values(
      before.posts,
      post => post.author_id,
      id => not before.bans.has(id),
    )
      and reactions.all_changes(before.reactions, ((_, member), _, new_row) => {
        new_row is none or not before.bans.has(member)
      })

    kept_banned_add_nothing =
      tx.keeps_rule("a banned member adds no post and no reaction", banned_add_nothing)
    proved require kept_banned_add_nothing

    banned_by_right = bans.all_changes(before.bans, (_, _, _) => tx.role >= roles.moderator)
    kept_banned_by_right = tx.keeps_rule("only a moderator can ban or lift a ban", banned_by_right)
    proved require kept_banned_by_right

    if not tx.skips_proof {
      proved require if before.is_valid() { after.is_valid() }
      proved require if before.is_valid() { all_ranked and counts_are_true and only_own_reactions }

      // Whatever the clock did, a new post outranks every earlier one that has no more reactions.
      proved require every id: PostId {
        if before.is_valid()
            and before.standings.row(id) is none
            and standings.row(id) is some(new) {
          before.is_all_below(id, new)
        }
      }

      // A post on a phone stays good, however long ago it was sent.
      proved require every card: Card {
        if before.could_have_sent(card) { after.could_have_sent(card) }
      }
    }
  }
}
