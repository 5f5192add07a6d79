// The routes for the topics that a reader follows.
import json { Json }
import server/http { Request, Response, SignedIn }
import server/verbs { Verbs }
import ./access
import ./ranking { Interests, Topics }
import ./state { database }

pub fn add_routes(edit router: http.Router<Text>) {
  router.read("GET /topics", show)
  router.write("PUT /topics", follow)
}

data Followed is Json { topics: Topics }

fn show(caller: SignedIn<Text>, request: Request) -> Followed {
  database.read(request, state => {
    Followed { topics: access.interests(state, access.viewer_for(caller)).topics }
  })
}

fn follow(caller: SignedIn<Text>, request: Request, followed: Followed) -> Response {
  database.write(request, caller, (state, tx) => {
    var topics = followed.topics.sorted()
    topics.dedup()
    access.save_interests(edit state, access.writer_for(tx), Interests { topics })
    http.empty(204)
  })
}
