// A phone, written from README.md's description of the API. It uses none of the service's code.
import gzip
import json
import server/scenarios { Reply, TestClient }

pub data Shown {
  id: Int,
  reactions: Int,
  author: Text,
  topic: Text,
  time: Int,
  text: Text,
  left_out: Int = 0,
}

pub type Received = nothing | whole | patch

pub data Phone {
  owner: TestClient,
  name: Text,
  limit: Int,
  preview: Int? = none,
  version: Text = "",
  posts: List<Shown> = [],
}

// Registers the phone too.
pub fn Phone.new(owner: TestClient, limit: Int, name: Str = "itel", preview: Int? = none) -> Phone {
  var phone = Phone { owner, name, limit, preview }
  phone.set_limit(limit)
  phone
}

pub fn Phone.set_limit(edit self, limit: Int) {
  @limit = limit
  @register()
}

pub fn Phone.set_preview(edit self, preview: Int?) {
  @preview = preview
  @register()
}

fn Phone.register(self) {
  var settings = json.object().put("limit", @limit)
  if @preview is some(bytes) { settings = settings.put("preview", bytes) }
  expect @owner.put("/devices/{@name}", settings.finish()).status() == 204
}

// The post at `at`, once the reader has asked for the rest of it.
pub fn Phone.read_on(self, at: Int) -> Text {
  post = @posts[at]
  post.text + @owner.get("/posts/{post.id}/text?from={post.text.size}").text_at("t")
}

pub fn Phone.ids(self) -> List<Int> { @posts.map(post => post.id) }

pub fn Phone.ask(self) -> Reply { @owner.post("/devices/{@name}/sync?have={@version}", "") }

pub fn Phone.ask_for_at_most(self, bytes: Int) -> Reply {
  @owner.post("/devices/{@name}/sync?have={@version}&max={bytes}", "")
}

// Asks for a sync that's over `bytes`, and returns what it would cost.
pub fn Phone.quote(self, bytes: Int = 0) -> Int {
  refusal = @ask_for_at_most(bytes)
  cost = refusal.int_at("cost")
  expect refusal.status() == 412 and refusal.body == "\{\"cost\":{cost}}" and cost > bytes
  cost
}

// Syncs with a cap of `cost`, which has to be the reply's exact size.
pub fn Phone.pay(edit self, cost: Int) -> Received {
  reply = @ask_for_at_most(cost)
  expect reply.bytes().size == cost
  @receive(reply)
}

pub fn Phone.sync(edit self) -> Received { @receive(@ask()) }

pub fn Phone.receive(edit self, reply: Reply) -> Received {
  if reply.status() == 204 { return :nothing }
  expect reply.status() == 200
  if not reply.contains("content-encoding") { return @apply(reply.body) }
  @apply(gzip.decompress(reply.bytes(), 1 << 20).utf8() else panic("a reply is text"))
}

fn Phone.apply(edit self, body: Str) -> Received {
  update = json.parse(body)
  if body.starts_with(`{"whole"`) {
    @posts.clear()
    for post in update.at("whole").item(1).items() { @insert(@posts.size, shown_in(post)) }
    @version = update.at("whole").item(0).text()
    return :whole
  }

  expect update.at("patch").item(0).text() == @version
  held = @ids()
  steps = update.at("patch").item(2).items()
  is_insert = steps.map(step => step.at("i").item(0).opt_int() is not none)
  var recut = Set<Int>(), inserted = List<Int>()
  for i, step in steps {
    if step.at("r").opt_int() is some(at) {
      if is_insert[i..].has(true) { expect @posts.size == @limit and is_insert[i + 1] }
      @posts.remove(at)
    } else if step.at("c").item(0).opt_int() is some(at) {
      @posts[at].reactions = step.at("c").item(1).int()
    } else if step.at("e").item(0).opt_int() is some(at) {
      added = step.at("e").item(1).text()
      expect not added.is_empty() and recut.add(@posts[at].id)
      @posts[at].text += added
      @posts[at].left_out -= added.size
    } else if step.at("k").item(0).opt_int() is some(at) {
      bytes = step.at("k").item(1).int()
      expect bytes < @posts[at].text.size and recut.add(@posts[at].id)
      @posts[at].left_out += @posts[at].text.size - bytes
      @posts[at].text.truncate(bytes)
    } else if step.at("m").item(0).opt_int() is some(from) {
      moved = @posts.remove(from)
      @insert(step.at("m").item(1).int(), moved)
    } else {
      post = shown_in(step.at("i").item(1))
      expect not held.has(post.id)
      inserted.push(post.id)
      @insert(step.at("i").item(0).int(), post)
    }
  }

  expect inserted == @ids().filter(id => not held.has(id))
  @version = update.at("patch").item(1).text()
  :patch
}

fn Phone.insert(edit self, at: Int, take post: Shown) {
  expect @posts.size < @limit
  @posts.insert(at, post)
}

fn shown_in(post: json.Node) -> Shown {
  Shown {
    id: post.at("i").int(),
    reactions: post.at("n").int(),
    author: post.at("a").text(),
    topic: post.at("o").text(),
    time: post.at("w").int(),
    text: post.at("t").text(),
    left_out: post.at("x").opt_int(min: 1) else 0,
  }
}
