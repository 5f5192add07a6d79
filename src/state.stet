// The stored data. Rows are kept in memory, and each change is synced to a log on disk before its
// response is sent. rules.stet has the rules that every change follows.
import server/private_rows { Private }
import server/saved_state { Tx }
import server/store
import ./card { Card, is_blank, PostId, PostText }
import ./device { Device }
import ./ranking { Interests, PostTime, Standing }
import ./recent_posts { RecentPosts }
import ./roles

part rules

pub data Post { author_id: Text, author_name: Text, text: PostText }

pub data PostIndexes { author: store.Index<Text> }

pub PostIndexes is store.Indexes<PostId, Post> {
  fn add_keys(edit self, _id: PostId, post: Post) { @author.add(post.author_id) }
}

pub data StandingIndexes {
  score: store.Index<(Moment, PostId)>,
  topic_score: store.Index<(Text, Moment, PostId)>,
}

pub StandingIndexes is store.Indexes<PostId, Standing> {
  fn add_keys(edit self, id: PostId, standing: Standing) {
    @score.add((standing.score(), id))
    @topic_score.add((standing.topic, standing.score(), id))
  }
}

pub data Reaction {}
pub data ReactionIndexes { member: store.Index<Text> }

pub ReactionIndexes is store.Indexes<(PostId, Text), Reaction> {
  fn add_keys(edit self, key: (PostId, Text), _reaction: Reaction) { @member.add(key.1) }
}

// A removed post whose reactions are still stored.
pub data Sweep { due: Moment }
pub data SweepIndexes { due: store.Due }

pub SweepIndexes is store.Indexes<PostId, Sweep> {
  fn add_keys(edit self, _id: PostId, sweep: Sweep) { @due.add(sweep.due) }
}

// The total of each member's limits, which bounds the memory that their phones' versions take.
pub data DeviceIndexes { limits: store.Index<Text> }

pub DeviceIndexes is store.Indexes<(Text, Text), Private<Device>> {
  fn add_keys(edit self, key: (Text, Text), stored: Private<Device>) {
    @limits.add_amount(key.0, stored.read_for_index(@limits).limit)
  }
}

pub data Ban {}

pub type State {
  pub posts: store.Table<PostId, Post, store.InMemory, PostIndexes> = store.Table(),
  pub standings: store.Table<PostId, Standing, store.InMemory, StandingIndexes> = store.Table(),
  pub sweeps: store.Table<PostId, Sweep, store.InMemory, SweepIndexes> = store.Table(),

  // By post and member.
  pub reactions: store.Table<(PostId, Text), Reaction, store.InMemory, ReactionIndexes> =
    store.Table(),

  // Posts are numbered in turn, since a random id would cost a reader 30 more bytes for each.
  pub last_post_id: PostId = 0,

  // This outlasts the post, if that's removed.
  pub last_post_time: PostTime? = none,

  // By member and name.
  pub devices: store.Table<(Text, Text), Private<Device>, store.InMemory, DeviceIndexes> =
    store.Table(),

  // By member.
  pub interests: store.Table<Text, Private<Interests>> = store.Table(),
  pub recent_posts: store.Table<Text, RecentPosts> = store.Table(),
  pub bans: store.Table<Text, Ban> = store.Table(),

  // By admin, a hash of the password that a start last gave them. server/members keeps its own to
  // itself, so a start couldn't otherwise tell whether ADMIN_PASSWORD has changed.
  pub admin_hashes: store.Table<Text, Text> = store.Table(),
}

pub State is store.Tables

pub const database = saved_state.Database<State>.new()

// `card` is a stored post, just as it is now, though it may have only the start of the text.
pub spec fn State.stores(self, card: Card) -> Bool {
  @posts.row(card.id) is some(post)
    and @standings.row(card.id) is some(standing)
    and card.author == post.author_name
    and card.text.bytes.is_prefix_of(post.text.bytes)
    and post.text.is_boundary(card.text.size)
    and card.text.size + card.left_out == post.text.size
    and card.topic == standing.topic
    and card.time == standing.posted_at.seconds()
    and card.reactions == standing.reactions
}

// `card` may be an earlier copy of a post: that post has been removed, or only its count differs.
pub spec fn State.could_have_sent(self, card: Card) -> Bool {
  card.id <= @last_post_id
    and if @posts.row(card.id) is not none and @standings.row(card.id) is some(standing) {
      @stores(Card { ..card, reactions: standing.reactions })
    } else {
      true
    }
}

// Topics aside, `new` outranks each stored post whenever it has at least as many reactions.
spec fn State.is_every_post_outranked_by(self, id: PostId, new: Standing) -> Bool {
  every earlier_id: PostId, fewer: Size, more: Size {
    if @standings.row(earlier_id) is some(earlier) and fewer <= more {
      (Standing { ..new, reactions: more }.score(), id)
        > (Standing { ..earlier, reactions: fewer }.score(), earlier_id)
    }
  }
}

// No stored post counts as made after the last one.
pub spec fn State.has_no_post_after_last_time(self) -> Bool {
  every id: PostId {
    if @standings.row(id) is some(standing) {
      @last_post_time is some(last) and standing.time().ranked_at <= last.ranked_at
    }
  }
}

// What's true of a new server, and after every change.
pub spec fn State.is_valid(self) -> Bool {
  @has_no_post_after_last_time() and every id: PostId {
    count = @reactions.count_in(:under(id))
    (@posts.row(id) is none) == (@standings.row(id) is none)
      and (if @standings.row(id) is some(standing) {
        standing.reactions == count and @sweeps.row(id) is none
      } else {
        true
      })
      and (id <= @last_post_id
        or (@posts.row(id) is none and @sweeps.row(id) is none and count == 0))
  }
}

pub proof fn new_state_is_valid() { claim State {}.is_valid() }
