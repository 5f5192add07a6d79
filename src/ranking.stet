// How posts are ranked.
//
// A score is a time: when the post was made, plus a boost. The clock going on doesn't change any
// score, so a quiet community costs its readers no patches.
import ./card { Topic }

// The part of a post that it's ranked by. It's stored apart from the text, which a reaction would
// otherwise write to disk again.
pub data Standing { topic: Topic, posted_at: Moment, reactions: Size = 0 }

// The square root keeps a popular post from staying at the top for months.
pub fn Standing.score(self) -> Moment { @posted_at + 30m * @reactions.isqrt() }

// Being newer, or getting a reaction, never lowers a post.
pub proof fn never_lowered(post: Standing, other: Standing) {
  require post.posted_at >= other.posted_at, post.reactions >= other.reactions
  claim post.score() >= other.score()
}

// Topics aside, no post with up to 10,000 reactions stays above one made over 50 hours later.
pub proof fn popular_posts_sink(popular: Standing, later: Standing) {
  require popular.reactions <= 10_000, later.posted_at - popular.posted_at > 50h
  claim later.score() > popular.score()
}

pub type Topics = List<Topic> where it.size <= 50, "can't be more than 50 topics"

// The topics that one reader follows.
pub data Interests { topics: Topics = [] }

// What a reader adds to the score of a post in a topic that they follow.
pub const followed_boost = 12h
