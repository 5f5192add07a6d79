// The routes for posts.
import error
import json { Json }
import server/http { Created, Reply, Request, Response, SignedIn }
import server/verbs { Verbs }
import ./bans
import ./card { is_blank, PostId, PostText, Topic }
import ./ranking { PostTime, Standing }
import ./recent_posts { RecentPosts }
import ./state { database, Post, State }

pub fn add_routes(edit router: http.Router<Text>) { router.write("POST /posts", create) }

data NewPost is Json { topic: Topic, text: PostText }
data Posted is Json { id: PostId }

fn create(caller: SignedIn<Text>, request: Request, new: NewPost) -> Response {
  database.write(request, caller, (state, tx) => {
    // This is inside the write, so that a retry of a post that was saved still gets its reply.
    if is_blank(new.text) {
      fail error.with_field(error.bad_request("can't be blank"), "text")
    }

    bans.refuse_if_banned(state, tx)
    var recent = state.recent_posts.get(tx.user_id) else RecentPosts()
    recent.add(tx.now)
    state.recent_posts.put(tx.user_id, recent)

    author = tx.members.get(tx.user_id) else panic("a caller is a member")
    state.last_post_id += 1
    id = state.last_post_id
    state.posts.insert(id, Post { author_id: tx.user_id, author_name: author.name, text: new.text })

    time = state.last_post_time?.next(tx.now) else PostTime(tx.now)
    state.last_post_time = time
    state.standings.insert(id, Standing(new.topic, time))
    Created(Posted { id }).respond()
  })
}
