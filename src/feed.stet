// Chooses the posts that a reader should see.
import ./card { Card, PostId }
import ./ranking { followed_boost, Interests }
import ./state { State }

// Returns the reader's best `limit` posts, best first. A tie goes to the later post.
//
// Following a topic only lifts posts, and lifts all of that topic's alike. So a post can't be in
// the feed unless it's among the best `limit` overall, or in one of the followed topics.
pub fn current_feed(state: State, interests: Interests, limit: Size) -> List<Card> {
  var scores = Map<PostId, Moment>()
  for row in state.standings.all_by(it => it.score).reversed().limit(limit) {
    scores[row.key()] = row.value().score()
  }

  for topic in interests.topics {
    for row in state.standings.all_by(it => it.topic_score).under(topic).reversed().limit(limit) {
      scores[row.key()] = row.value().score() + followed_boost
    }
  }

  ranked = scores.map((id, score) => (score, id)).sorted()
  ranked.last_items(limit).reversed().map(((_, id)) => card_for(state, id))
}

fn card_for(state: State, id: PostId) -> Card {
  post = state.posts.get(id) else panic("a ranked post is stored")
  standing = state.standings.get(id) else panic("a post is ranked")
  Card {
    id,
    reactions: standing.reactions,
    author: post.author_name,
    topic: standing.topic,
    time: standing.posted_at.seconds(),
    text: post.text,
  }
}
