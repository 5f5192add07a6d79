// The route for the rest of a post, which a phone shows but doesn't store.
import error
import json { Json }
import server/compression
import server/http { Request, Response, SignedIn }
import server/verbs { Verbs }
import ./card { Card, PostId }
import ./state { database, State }

pub fn add_routes(edit router: http.Router<Text>) { router.read("GET /posts/:id/text", show) }

data Wanted is http.Query { from: Int = 0 }
data Rest { text: Text }
Rest is Json { text as "t" }

fn show(_: SignedIn<Text>, request: Request, id: PostId, wanted: Wanted) -> Response {
  text = database.read(request, state => text_from(state, id, wanted.from))
  var response = http.json_of(200, Rest { text })
  compression.gzip(request, edit response)
  response
}

fn text_from(state: State, id: PostId, from: Int) -> Text {
  claim succeeds == (state.posts.row(id) is some(post) and post.text.is_boundary(from))
  claim if succeeds {
    state.posts.row(id) is some(post) and result == post.text[from..]
  }

  // Whenever a phone was sent its text, that text followed by its rest is exactly the post.
  claim if state.posts.row(id) is some(post) and state.standings.row(id) is not none {
    every card: Card {
      if state.could_have_sent(card) and card.id == id and card.text.size == from {
        succeeds and card.text + result == post.text
      }
    }
  }

  post = error.found(state.posts.get(id))
  post.text.slice(from, post.text.size)
    else fail error.with_field(error.bad_request("must be at a character or at the end"), "from")
}
