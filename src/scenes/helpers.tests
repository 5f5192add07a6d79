// The helpers for every scene, which is a test that runs the real server on a simulated network,
// disk and clock.
import json
import unicode
import server/access_test { Customer }
import server/scenarios { BodyType, Reply, TestClient, anonymous, as_user, kill, start }
import ../main
import ../phone { Phone }

// ---- The server ----

pub fn with_server(scenario: fn()) {
  scenarios.run(
    main.main,
    settings: ["ADMIN_NAME=chief", "ADMIN_PASSWORD=chief password"],
    scenario,
  )
}

pub fn kill_and_start() {
  kill()
  start([])
}

// ---- Accounts ----

fn send_password(path: Str, name: Str, password: Str, body_type: BodyType) -> Reply {
  body = if body_type is :form {
    "name={name.percent_encode()}&password={password.percent_encode()}".replace("%20", "+")
  } else {
    json.object().put("name", name).put("password", password).finish()
  }

  anonymous().post(path, body, body_type)
}

pub fn send_join(name: Str, password: Str = "a long one", body_type: BodyType = :json) -> Reply {
  send_password("/join", name, password, body_type)
}

pub fn send_login(name: Str, password: Str, body_type: BodyType = :json) -> Reply {
  send_password("/login", name, password, body_type)
}

// These two return a client who is signed in.
pub fn sign_up(name: Str) -> TestClient {
  as_user(name).with_login(send_join(name, "{name} password", :form))
}

pub fn log_in(name: Str) -> TestClient {
  as_user(name).with_login(send_login(name, "{name} password", :form))
}

pub fn is_signed_in(member: TestClient) -> Bool {
  status = member.get("/devices").status()
  expect status is 200 | 401
  status == 200
}

pub fn is_bad_name(reply: Reply) -> Bool {
  reply.status() == 400 and reply.text_at("error") == "bad_name"
}

// Whether `c` becomes `letters` when its case is changed, or its width or style is dropped.
pub fn is_form_of(c: Char, letters: Set<Text>) -> Bool {
  forms = ["{unicode.lower_char(c)}", "{unicode.fold_char(c)}", unicode.nfkc("{c}")]
  forms.any(form => letters.has(form)) or letters.has(unicode.lower(unicode.upper("{c}")))
}

// ---- Moderators and bans ----

pub fn sign_up_moderator(name: Str) -> TestClient {
  moderator = sign_up(name)
  expect log_in("chief").put("/moderators/{name}", "").status() == 204
  moderator
}

pub fn ban(caller: TestClient, name: Str) -> Reply {
  caller.put("/bans/{name.percent_encode()}", "")
}

pub fn lift_ban(caller: TestClient, name: Str) -> Reply {
  caller.delete("/bans/{name.percent_encode()}")
}

// ---- Posts, reactions and topics ----

pub fn send_post(author: TestClient, text: Str, topic: Str = "news") -> Reply {
  author.post("/posts", json.object().put("topic", topic).put("text", text).finish())
}

// Returns the new post's id.
pub fn post(author: TestClient, text: Str, topic: Str = "news") -> Int {
  send_post(author, text, topic).int_at("id")
}

pub fn post_many(author: TestClient, count: Int) {
  for i in 0..count { _ = post(author, "Post {i}") }
}

pub fn react(member: TestClient, id: Int) -> Reply { member.put("/posts/{id}/reaction", "") }

pub fn follow(reader: TestClient, names: [Text]) -> Reply {
  reader.put("/topics", json.object().put("topics", names).finish())
}

// ---- Phones ----

pub fn register(owner: TestClient, name: Str, limit: Int) -> Reply {
  owner.put("/devices/{name}", json.object().put("limit", limit).finish())
}

// The limit of each of a member's phones, by name.
pub fn limits_of(owner: TestClient) -> Map<Text, Int> {
  var limits = Map<Text, Int>()
  for phone in json.parse(owner.get("/devices").body).at("devices").items() {
    limits[phone.at("name").text()] = phone.at("limit").int()
  }

  limits
}

// The text of each post on the phone, and how many bytes are left out of it.
pub fn texts_on(phone: Phone) -> List<(Text, Int)> {
  phone.posts.map(shown => (shown.text, shown.left_out))
}

// Gives the phone a reply that has to be a patch. Returns its steps, with "5 at 0" for an insert of
// post 5, and the JSON of any other.
pub fn receive_patch(edit phone: Phone, reply: Reply) -> List<Text> {
  expect phone.receive(reply) == :patch
  json.parse(reply.body).at("patch").item(2).items().map(step => {
    at = step.at("i").item(0).opt_int() else return copy step.json()
    "{step.at("i").item(1).at("i").int()} at {at}"
  })
}

// ---- Sample data ----

pub const light = "Light don come for Surulere since morning"
pub const fuel = "Fuel don reach now ₦900 per litre"
pub const eagles = "Eagles win the match"

pub const cut_to_20: List<(Text, Int)> = [
  (eagles, 0),
  ("Fuel don reach now ", 16),
  ("Light don come for S", 21),
]

// Returns Ada, who has written posts 1 to 3.
pub fn post_the_news() -> TestClient {
  ada = sign_up("ada")
  for text in [light, fuel, eagles] { _ = post(ada, text) }
  ada
}

// Returns Ada's phone, synced once she has written posts 1 to 4.
pub fn phone_with_the_news(limit: Int = 10) -> Phone {
  ada = post_the_news()
  _ = post(ada, "Rain dey fall for Ikeja, carry umbrella")
  var phone = Phone(ada, limit)
  expect phone.sync() == :whole
  phone
}

const later_news = ["Market go open by eight", "Bridge don clear", "Water don rush"]

pub fn change_the_news(ada: TestClient, removed: [Int], added: [Int]) {
  for id in removed { expect ada.delete("/posts/{id}").status() == 204 }
  for id in added { expect post(ada, later_news[id - 5]) == id }
}

pub const long_text = "a".repeat(300)

// Returns Ada's phone of three, synced once she has written posts 1 to 3.
pub fn phone_with_long_posts() -> Phone {
  ada = sign_up("ada")
  for _ in 0..3 { _ = post(ada, long_text) }
  var phone = Phone(ada, limit: 3)
  expect phone.sync() == :whole
  phone
}

// The tests that try every route find them by themselves, starting from the requests sent here.
pub fn set_up_customer(name: Str) -> Customer {
  (owner, spare) = (sign_up(name), log_in(name))
  _ = react(owner, post(owner, "{name} says hello"))
  _ = follow(owner, ["{name}-fans"])
  _ = register(owner, "{name}-phone", 2)
  _ = owner.post("/devices/{name}-phone/sync", "")
  _ = owner.post("/devices/{name}-phone/sync?max=100000", "")
  Customer {
    people: [owner],
    staff: [log_in("chief")],
    staff_only: ["/moderators/*", "/bans/*"],
    leavers: [(spare, spare.new_request("POST", "/logout", ""))],
  }
}
