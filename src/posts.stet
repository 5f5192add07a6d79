// The routes for posts.
import json { Json }
import server/http { Created, Reply, Request, Response, SignedIn }
import server/rate
import server/verbs { Verbs }
import ./card { PostId, PostText, Topic }
import ./ranking { Standing }
import ./state { database, Post }

pub fn add_routes(edit router: http.Router<Text>) { router.write("POST /posts", create) }

// Every reader pays to download a new post, so one member mustn't be able to flood the feed.
const posting_rate = rate.Rate { name: "posts", n: 120, per: 1h }

data NewPost is Json { topic: Topic, text: PostText }
data Posted is Json { id: PostId }

fn create(caller: SignedIn<Text>, request: Request, new: NewPost) -> Response {
  rate.enforce(posting_rate, caller.id)
  database.write(request, caller, (state, tx) => {
    author = tx.members.get(tx.user_id) else panic("a caller is a member")
    state.last_post_id += 1
    id = state.last_post_id
    state.posts.insert(id, Post { author_id: tx.user_id, author_name: author.name, text: new.text })

    state.standings.insert(id, Standing { topic: new.topic, posted_at: tx.now })
    Created(Posted { id }).respond()
  })
}
