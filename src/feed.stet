// Chooses the posts that a reader should see.
import ./card { Card, PostId }
import ./state { State }

// Returns at most `limit` posts, newest first.
pub fn current_feed(state: State, limit: Size) -> List<Card> {
  state.posts.all().reversed().limit(limit).keys().map(id => card_for(state, id))
}

fn card_for(state: State, id: PostId) -> Card {
  post = state.posts.get(id) else panic("a ranked post is stored")
  Card {
    id,
    reactions: 0,
    author: post.author_name,
    topic: post.topic,
    time: post.posted_at.seconds(),
    text: post.text,
  }
}
