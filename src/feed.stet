// Chooses the posts that a reader should see.
import ./card { Card, PostId }
import ./state { State }

// Returns at most `limit` posts, best first.
pub fn current_feed(state: State, limit: Size) -> List<Card> {
  state.standings
    .all_by(it => it.score)
    .reversed()
    .limit(limit)
    .keys()
    .map(id => card_for(state, id))
}

fn card_for(state: State, id: PostId) -> Card {
  post = state.posts.get(id) else panic("a ranked post is stored")
  standing = state.standings.get(id) else panic("a post is ranked")
  Card {
    id,
    reactions: standing.reactions,
    author: post.author_name,
    topic: standing.topic,
    time: standing.posted_at.seconds(),
    text: post.text,
  }
}
