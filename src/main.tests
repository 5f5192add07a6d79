// These tests run the real server on a simulated network, disk and clock.
import json
import server/access_test { Customer }
import server/request_search
import server/scenarios { Reply, TestClient, anonymous, as_user, kill, start, wait }

fn with_server(scenario: fn()) { scenarios.run(main, scenario) }

fn sign_up(name: Str) -> TestClient {
  as_user(name).with_login(anonymous().post("/join", "name={name}&password={name}+password", :form))
}

fn log_in(name: Str) -> TestClient {
  as_user(name)
    .with_login(anonymous().post("/login", "name={name}&password={name}+password", :form))
}

fn send_post(author: TestClient, text: Str, topic: Str = "news") -> Reply {
  author.post("/posts", json.object().put("topic", topic).put("text", text).finish())
}

// Returns the new post's id.
fn post(author: TestClient, text: Str, topic: Str = "news") -> Int {
  send_post(author, text, topic).int_at("id")
}

test "a post is saved once for each idempotency key, and survives a crash" with scenarios {
  with_server(() => {
    ada = sign_up("ada")
    for _ in 0..2 {
      expect post(ada.with_header("idempotency-key", "k"), "Light don come") == 1
    }

    kill()
    start([])
    expect post(ada, "Light don go") == 2
  })
}

test "a post needs a member, a topic and some text" with scenarios {
  with_server(() => {
    ada = sign_up("ada")
    expect send_post(anonymous(), "hello").status() == 401
    for text in ["", " \n", "a".repeat(2_001)] { expect send_post(ada, text).status() == 400 }
    for topic in ["", "News", "a b", "a".repeat(33)] {
      expect send_post(ada, "hello", topic).status() == 400
    }

    expect send_post(ada, "a".repeat(2_000), "a".repeat(32)).status() == 201
  })
}

test "a member can post 120 times an hour" with scenarios {
  with_server(() => {
    (ada, bayo) = (sign_up("ada"), sign_up("bayo"))
    for _ in 0..120 { _ = post(ada, "Buy my phone") }
    expect send_post(ada, "Buy my phone").status() == 429
    expect send_post(bayo, "No").status() == 201

    wait(2h)
    expect send_post(ada, "Buy my phone").status() == 201
  })
}

fn register(owner: TestClient, name: Str, limit: Int) -> Reply {
  owner.put("/devices/{name}", json.object().put("limit", limit).finish())
}

test "a member registers, changes and forgets their own devices" with scenarios {
  with_server(() => {
    (ada, bayo) = (sign_up("ada"), sign_up("bayo"))
    for limit in [1, 200] { expect register(ada, "itel", limit).status() == 204 }
    for limit in [0, 201] { expect register(ada, "itel", limit).status() == 400 }
    expect bayo.delete("/devices/itel").status() == 404
    expect register(bayo, "itel", 5).status() == 204
    expect ada.get("/devices").body == `{"devices":[{"name":"itel","limit":200}]}`

    expect ada.delete("/devices/itel").status() == 204
    expect ada.get("/devices").int_at("devices.size") == 0
    expect bayo.get("/devices").int_at("devices.0.limit") == 5
  })
}

test "a member has at most 20 devices" with scenarios {
  with_server(() => {
    ada = sign_up("ada")
    for i in 0..20 { expect register(ada, "phone-{i}", 30).status() == 204 }
    expect register(ada, "spare", 30).status() == 409
    expect register(ada, "phone-0", 40).status() == 204
  })
}

// The next two tests find each route by themselves, starting from the requests that are sent here.
fn set_up_customer(name: Str) -> Customer {
  (owner, spare) = (sign_up(name), log_in(name))
  _ = post(owner, "{name} says hello")
  _ = register(owner, "{name}-phone", 2)
  Customer { people: [owner], leavers: [(spare, spare.new_request("POST", "/logout", ""))] }
}

test "each route keeps members apart" with scenarios {
  set_time_limit(5m)
  access_test.run(with_server, set_up_customer)
}

// This sends thousands of generated requests, and fails if one breaks a rule in state.stet, causes
// a panic or gets a 500.
test "no sequence of requests breaks a rule" (seed: request_search.Seed) with scenarios {
  request_search.run(with_server, seed, set_up_customer)
}
