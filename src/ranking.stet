// How posts are ranked.
//
// A score is a time: when the post was made, plus a boost. The clock going on doesn't change any
// score, so a quiet community costs its readers no patches.
import server/store
import ./card { Topic }

// `posted_at` is what the clock said, and `ranked_at` is when the post counts as made.
pub data PostTime { posted_at: Moment, ranked_at: Moment }

pub PostTime is store.Row { posted_at as "clock" }  // the name that saved data has

pub fn PostTime.new(now: Moment) -> PostTime { PostTime { posted_at: now, ranked_at: now } }

// The time of the next post. There's no knowing which reading was right, so the ranking follows the
// clock forward, and never back.
pub fn PostTime.next(self, now: Moment) -> PostTime {
  PostTime { posted_at: now, ranked_at: @ranked_at + max(now - @posted_at, 0s) }
}

// The part of a post that it's ranked by. It's stored apart from the text, which a reaction would
// otherwise write to disk again.
//
// `setback` is only how `ranked_at` is saved, so that older rows, which lack it, can default to 0.
// Give a Standing its PostTime with `new`, and read it back with `time`.
pub data Standing { topic: Topic, posted_at: Moment, reactions: Size = 0, setback: Duration = 0s }

pub fn Standing.new(topic: Topic, time: PostTime) -> Standing {
  claim result.time() == time and result.posted_at == time.posted_at

  Standing { topic, posted_at: time.posted_at, setback: time.ranked_at - time.posted_at }
}

pub fn Standing.time(self) -> PostTime {
  PostTime { posted_at: @posted_at, ranked_at: @posted_at + @setback }
}

// The square root keeps a popular post from staying at the top for months.
pub fn Standing.score(self) -> Moment { @time().ranked_at + 30m * @reactions.isqrt() }

// Being newer, or getting a reaction, never lowers a post.
pub proof fn never_lowered(post: Standing, other: Standing) {
  require post.time().ranked_at >= other.time().ranked_at, post.reactions >= other.reactions
  claim post.score() >= other.score()
}

// Topics aside, no post with up to 10,000 reactions stays above one made over 50 hours later.
pub proof fn popular_posts_sink(popular: Standing, later: Standing) {
  require popular.reactions <= 10_000, later.time().ranked_at - popular.time().ranked_at > 50h
  claim later.score() > popular.score()
}

pub type Topics = List<Topic> where it.size <= 50, "can't be more than 50 topics"

// The topics that one reader follows.
pub data Interests { topics: Topics = [] }

// What a reader adds to the score of a post in a topic that they follow.
pub const followed_boost = 12h
