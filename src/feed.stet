// Chooses the posts that a reader should see.
import ./card { Card, PostId }
import ./ranking { followed_boost, Interests }
import ./state { State }

// Returns the reader's best `limit` posts, best first. A tie goes to the later post.
//
// Following a topic only lifts posts, and lifts all of that topic's alike. So a post can't be in
// the feed unless it's among the best `limit` overall, or in one of the followed topics.
pub fn current_feed(state: State, interests: Interests, limit: Size) -> List<Card> {
  claim result.size <= limit

  followed = Set.of(interests.topics)
  var best = List<Entry>()
  for topic in followed {
    for row in state.standings.all_by(it => it.topic_score).under(topic).reversed() {
      if not offer(edit best, (row.value().score() + followed_boost, row.key()), limit) { break }
    }
  }

  for row in state.standings.all_by(it => it.score).reversed().limit(limit) {
    standing = row.value()
    if followed.has(standing.topic) { continue }
    if not offer(edit best, (standing.score(), row.key()), limit) { break }
  }

  best.map(((_, id)) => card_for(state, id))
}

// A post with its score for one reader.
type Entry = (Moment, PostId)

// Keeps the best `limit` entries, best first. Returns false if `entry` isn't one of them.
fn offer(edit best: List<Entry>, entry: Entry, limit: Size) -> Bool {
  claim if (old best).size <= limit { best.size <= limit }

  at = best.partition_point(other => other > entry)
  if at >= limit { return false }
  best.insert(at, entry)
  best.truncate(limit)
  true
}

fn card_for(state: State, id: PostId) -> Card {
  post = state.posts.get(id) else panic("a ranked post is stored")
  standing = state.standings.get(id) else panic("a post is ranked")
  Card {
    id,
    reactions: standing.reactions,
    author: post.author_name,
    topic: standing.topic,
    time: standing.posted_at.seconds(),
    text: post.text,
  }
}
