// A phone, written from README.md's description of the API. It uses none of the service's code.
import gzip
import json
import server/scenarios { Reply, TestClient }

pub data Shown { id: Int, reactions: Int, author: Text, topic: Text, time: Int, text: Text }

pub type Received = nothing | whole | patch

pub data Phone {
  owner: TestClient,
  name: Text,
  limit: Int,
  version: Text = "",
  posts: List<Shown> = [],
}

// Registers the phone too.
pub fn Phone.new(owner: TestClient, limit: Int, name: Str = "itel") -> Phone {
  var phone = Phone { owner, name, limit }
  phone.set_limit(limit)
  phone
}

pub fn Phone.set_limit(edit self, limit: Int) {
  expect @owner.put("/devices/{@name}", json.object().put("limit", limit).finish()).status() == 204
  @limit = limit
}

pub fn Phone.ids(self) -> List<Int> { @posts.map(post => post.id) }

pub fn Phone.ask(self) -> Reply { @owner.post("/devices/{@name}/sync?have={@version}", "") }

pub fn Phone.sync(edit self) -> Received { @receive(@ask()) }

pub fn Phone.receive(edit self, reply: Reply) -> Received {
  if reply.status() == 204 { return :nothing }
  expect reply.status() == 200
  if not reply.contains("content-encoding") { return @apply(reply.body) }
  @apply(gzip.decompress(reply.bytes(), 1 << 20).utf8() else panic("a reply is text"))
}

fn Phone.apply(edit self, body: Str) -> Received {
  update = json.parse(body)
  if body.starts_with(`{"whole"`) {
    @posts.clear()
    for post in update.at("whole").item(1).items() { @insert(@posts.size, shown_in(post)) }
    @version = update.at("whole").item(0).text()
    return :whole
  }

  expect update.at("patch").item(0).text() == @version
  held = @ids()
  for step in update.at("patch").item(2).items() {
    if step.at("r").opt_int() is some(at) {
      @posts.remove(at)
    } else if step.at("c").item(0).opt_int() is some(at) {
      @posts[at].reactions = step.at("c").item(1).int()
    } else if step.at("m").item(0).opt_int() is some(from) {
      moved = @posts.remove(from)
      @insert(step.at("m").item(1).int(), moved)
    } else {
      post = shown_in(step.at("i").item(1))
      expect not held.has(post.id)
      @insert(step.at("i").item(0).int(), post)
    }
  }

  @version = update.at("patch").item(1).text()
  :patch
}

fn Phone.insert(edit self, at: Int, take post: Shown) {
  expect @posts.size < @limit
  @posts.insert(at, post)
}

fn shown_in(post: json.Node) -> Shown {
  Shown {
    id: post.at("i").int(),
    reactions: post.at("n").int(),
    author: post.at("a").text(),
    topic: post.at("o").text(),
    time: post.at("w").int(),
    text: post.at("t").text(),
  }
}
