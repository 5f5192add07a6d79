// How posts are ranked.
//
// A score is a time: when the post was made, plus a boost. The clock going on doesn't change any
// score, so a quiet community costs its readers no patches.
import ./card { Topic }

// The part of a post that it's ranked by. It's stored apart from the text, which a reaction would
// otherwise write to disk again.
//
// `posted_at` is what the clock said, and `setback` is how far the clock had gone back in all,
// between the posts up to this one.
pub data Standing { topic: Topic, posted_at: Moment, reactions: Size = 0, setback: Duration = 0s }

// When the post counts as made.
pub fn Standing.ranked_at(self) -> Moment { @posted_at + @setback }

// The square root keeps a popular post from staying at the top for months.
pub fn Standing.score(self) -> Moment { @ranked_at() + 30m * @reactions.isqrt() }

// Being newer, or getting a reaction, never lowers a post.
pub proof fn never_lowered(post: Standing, other: Standing) {
  require post.ranked_at() >= other.ranked_at(), post.reactions >= other.reactions
  claim post.score() >= other.score()
}

// Topics aside, no post with up to 10,000 reactions stays above one made over 50 hours later.
pub proof fn popular_posts_sink(popular: Standing, later: Standing) {
  require popular.reactions <= 10_000, later.ranked_at() - popular.ranked_at() > 50h
  claim later.score() > popular.score()
}

// What the clock said when a post was made, and when it counts as made.
pub data PostTime { clock: Moment, ranked_at: Moment }

pub fn PostTime.new(clock: Moment) -> PostTime { PostTime { clock, ranked_at: clock } }

// The time of the next post. There's no knowing which reading was right, so the ranking follows the
// clock forward, and never back.
pub fn PostTime.next(self, now: Moment) -> PostTime {
  PostTime { clock: now, ranked_at: @ranked_at + max(now - @clock, 0s) }
}

pub fn Standing.new(topic: Topic, time: PostTime) -> Standing {
  claim result.posted_at == time.clock and result.ranked_at() == time.ranked_at

  Standing { topic, posted_at: time.clock, setback: time.ranked_at - time.clock }
}

pub type Topics = List<Topic> where it.size <= 50, "can't be more than 50 topics"

// The topics that one reader follows.
pub data Interests { topics: Topics = [] }

// What a reader adds to the score of a post in a topic that they follow.
pub const followed_boost = 12h
