// These tests run the real server on a simulated network, disk and clock.
import random
import sim
import tasks
import server/request_search
import server/scenarios { day, move_clock, wait }
import ./community { Community }
import ./phone { Phone }
import ./scenes/helpers {
  ban, change_the_news, follow, kill_and_start, lift_ban, log_in, phone_with_the_news, post,
  post_many, react, receive_patch, send_post, set_up_customer, sign_up, texts_on, with_server,
}

test "a reaction costs one count and one move, and can be taken back" with scenarios {
  with_server(() => {
    (ada, bayo) = (sign_up("ada"), sign_up("bayo"))
    post_many(ada, 4)
    var phone = Phone(ada, limit: 4)
    _ = phone.sync()
    for _ in 0..2 { expect react(bayo, 1).status() == 204 }
    reply = phone.ask()
    expect reply.json_at("patch.2") == `[{"c":[3,1]},{"m":[3,0]}]`
    expect phone.receive(reply) == :patch and phone.ids() == [1, 4, 3, 2]

    expect ada.delete("/posts/1/reaction").status() == 204
    wait(72h)
    expect phone.sync() == :nothing
    for _ in 0..2 { expect bayo.delete("/posts/1/reaction").status() == 204 }
    expect phone.sync() == :patch and phone.ids() == [4, 3, 2, 1] and phone.posts[3].reactions == 0
    expect react(bayo, 5).status() == 404
  })
}

test "reactions at the same time are each counted once" with scenarios {
  with_server(() => {
    readers = [sign_up("ada"), sign_up("bayo")]
    id = post(readers[0], "Goal!")
    _ = simulate(only: [], () => tasks.map_index(4, i => react(readers[i % 2], id)))
    var phone = Phone(readers[0], limit: 1)
    expect phone.sync() == :whole and phone.posts[0].reactions == 2
  })
}

test "following a topic lifts its posts by twelve hours, for that reader alone" with scenarios {
  with_server(() => {
    (ada, bayo) = (sign_up("ada"), sign_up("bayo"))
    _ = post(ada, "Eagles lose", "sport")
    wait(2h)
    _ = post(ada, "Eagles win", "sport")
    wait(11h)
    _ = post(ada, "Fuel is up")
    var fan = Phone(bayo, limit: 3), other = Phone(ada, limit: 3)
    _ = fan.sync()
    expect follow(bayo, ["sport", "music", "sport"]).status() == 204
    expect bayo.get("/topics").body == `{"topics":["music","sport"]}`
    expect fan.sync() == :patch and fan.ids() == [2, 3, 1]
    expect other.sync() == :whole and other.ids() == [3, 2, 1]

    expect follow(bayo, List.filled_by(50, i => "topic-{i}")).status() == 204
    expect follow(bayo, List.filled_by(51, i => "topic-{i}")).status() == 400
  })
}

test "new posts go on top after a clock that was a year ahead is put right" with scenarios {
  with_server(() => {
    move_clock(365 * day)
    post_many(sign_up("ada"), 30)
    move_clock(-365 * day)
    wait(7 * day)
    kill_and_start()

    bayo = sign_up("bayo")
    var phone = Phone(bayo, limit: 30)
    expect phone.sync() == :whole and phone.ids() == List.filled_by(30, i => 30 - i)
    expect post(bayo, "Light don come") == 31
    expect phone.sync() == :patch and phone.ids() == List.filled_by(30, i => 31 - i)
    expect phone.posts[0].time == Clock.now().seconds()

    _ = react(bayo, 31)
    wait(20m)
    post_many(bayo, 1)
    expect phone.sync() == :patch and phone.ids()[..3] == [31, 32, 30]
    wait(20m)
    post_many(bayo, 1)
    expect phone.sync() == :patch and phone.ids()[..4] == [33, 31, 32, 30]
  })
}

test "however the clock is moved, the feed is what a plain model says it should be" with scenarios {
  sim.set_max_delay(0ms)  // so that the model gives a post the same time as the server does
  var rng = random.new(each(1, 2, 3))
  with_server(() => {
    var ada = sign_up("ada")
    var phone = Phone(ada, limit: 30), model = Community {}, last_id = 0
    for _ in 0..120 {
      recent_id = last_id - rng.below(3)
      match rng.below(12) {
        0..=3 => {
          // The model reads the clock a few milliseconds after the server, in the same second.
          if Clock.now().ms() % 1_000 > 950 { wait(50ms) }
          last_id = post(ada, "Light don come")
          model.post(last_id, "ada", "news", "Light don come", Clock.now())
        }
        4 | 5 => if model.set_reaction(recent_id, "ada", true) { _ = react(ada, recent_id) }
        6 => if model.remove(recent_id) { _ = ada.delete("/posts/{recent_id}") }
        7 | 8 => move_clock(10m * (1 + rng.below(4)))
        9 | 10 => {
          move_clock(-10m * (1 + rng.below(if rng.below(4) == 0 { 10_000 } else { 4 })))
          ada = log_in("ada")  // A token that's dated far ahead is refused.
          phone.owner = ada
        }
        else => kill_and_start()
      }

      _ = phone.sync()
      expect phone.posts == model.feed("ada", phone.limit, none)
    }
  })
}

test "through a busy day, each phone shows what a plain model says it should" with scenarios {
  sim.set_max_delay(0ms)  // so that the model gives a post the same time as the server does
  var rng = random.new(each(1, 2, 3))
  with_server(() => {
    names = ["ada", "bayo", "chidi", "dele"]
    subjects = ["news", "sport", "market"]
    characters = "a \"\né₦🌍".char_list()
    people = names.map(name => sign_up(name))
    chief = log_in("chief")
    var phones = people.map(person => Phone(person, limit: 8))
    phones[0].owner = people[0].with_header("accept-encoding", "gzip")
    var model = Community {}, last_id = 0, patches = 0, refusals = 0
    for turn in 0..800 {
      who = rng.below(names.size)
      topic = subjects[rng.below(subjects.size)]
      recent_id = last_id - rng.below(12)
      is_banned = model.banned.has(names[who])
      match rng.below(25) {
        0..=3 if is_banned => expect send_post(people[who], "Turn {turn}", topic).status() == 403
        0..=3 => {
          // The model reads the clock a few milliseconds after the server, in the same second.
          if Clock.now().ms() % 1_000 > 950 { wait(50ms) }
          var text = "Turn {turn}"
          for _ in 0..rng.below(20) { text.push_char(characters[rng.below(characters.size)]) }
          last_id = post(people[who], text, topic)
          model.post(last_id, names[who], topic, text, Clock.now())
        }
        4..=9 => {
          is_on = rng.below(4) > 0
          reply = people[who].call(
            if is_on { "PUT" } else { "DELETE" },
            "/posts/{recent_id}/reaction",
            "",
          )
          if is_on and is_banned {
            expect reply.status() == 403
          } else {
            expect reply.status()
              == if model.set_reaction(recent_id, names[who], is_on) { 204 } else { 404 }
          }
        }
        10 => expect chief.delete("/posts/{recent_id}").status()
          == if model.remove(recent_id) { 204 } else { 404 }
        11 => {
          expect follow(people[who], [topic]).status() == 204
          model.follow(names[who], topic)
        }
        12 => phones[who].set_limit(1 + rng.below(15))
        13 => wait(1m * rng.below(90))
        14 => { _ = phones[who].ask() }  // The reply is lost.
        15 => {
          is_on = rng.below(3) == 0
          reply = if is_on { ban(chief, names[who]) } else { lift_ban(chief, names[who]) }
          expect reply.status() == 204
          model.set_banned(names[who], is_on)
        }
        16 | 17 => phones[who].set_preview(if rng.below(4) > 0 { 20 + rng.below(20) } else { none })
        18 | 19 => {
          edit phone = phones[who]
          cap = rng.below(600)
          reply = phone.ask_for_at_most(cap)
          if reply.status() == 412 {
            expect reply.int_at("cost") > cap
            refusals += 1
            if rng.below(2) == 0 { continue }  // The reader won't pay.
            _ = phone.pay(reply.int_at("cost"))
          } else {
            expect reply.bytes().size <= cap
            _ = phone.receive(reply)
          }

          expect phone.posts == model.feed(names[who], phone.limit, phone.preview)
        }
        else => {
          edit phone = phones[who]
          reply = phone.ask()
          expect reply.bytes().size <= Phone { ..phone, version: "" }.ask().bytes().size
          feed = model.feed(names[who], phone.limit, phone.preview)
          if phone.posts == feed and not phone.posts.is_empty() { expect reply.status() == 204 }
          if phone.receive(reply) is :patch { patches += 1 }
          expect phone.posts == feed
          for at, shown in phone.posts {
            expect phone.read_on(at) == model.posts[shown.id].shown.text
          }
        }
      }
    }

    expect patches > 50 and refusals > 10
  })
}

test "a new post comes before a removal" with scenarios {
  with_server(() => {
    var phone = phone_with_the_news()
    change_the_news(phone.owner, removed: [2], added: [5])
    reply = phone.ask()
    expect reply.bytes().size == 139 and receive_patch(edit phone, reply) == ["5 at 0", `{"r":3}`]
    expect phone.ids() == [5, 4, 3, 1]
  })
}

test "new posts come best first, and a removal goes ahead of one only to make its room"
    with scenarios {
  (limit, steps) = each(
    (10, ["7 at 0", "6 at 1", "5 at 2", `{"r":5}`, `{"r":5}`]),
    (7, ["7 at 0", "6 at 1", "5 at 2", `{"r":5}`, `{"r":5}`]),
    (6, ["7 at 0", "6 at 1", `{"r":4}`, "5 at 2", `{"r":5}`]),
    (5, ["7 at 0", `{"r":3}`, "6 at 1", `{"r":4}`, "5 at 2"]),
  )
  with_server(() => {
    var phone = phone_with_the_news(limit)
    change_the_news(phone.owner, removed: [1, 2], added: [5, 6, 7])
    expect receive_patch(edit phone, phone.ask()) == steps.map(step => copy step)
    expect phone.ids() == [7, 6, 5, 4, 3]
  })
}

test "a full phone gives up one post at a time, each just before a new one" with scenarios {
  with_server(() => {
    var phone = phone_with_the_news(limit: 4)
    change_the_news(phone.owner, removed: [], added: [5, 6])
    expect receive_patch(edit phone, phone.ask()) == [`{"r":2}`, "6 at 0", `{"r":3}`, "5 at 1"]
    expect phone.ids() == [6, 5, 4, 3]
  })
}

test "a count and a move allow for a post that's still to be removed" with scenarios {
  with_server(() => {
    var phone = phone_with_the_news()
    change_the_news(phone.owner, removed: [3], added: [5])
    _ = react(sign_up("bayo"), 1)
    expect receive_patch(edit phone, phone.ask())
      == [`{"c":[3,1]}`, `{"m":[3,0]}`, "5 at 1", `{"r":3}`]
    expect phone.posts.map(shown => (shown.id, shown.reactions)) == [(1, 1), (5, 0), (4, 0), (2, 0)]
  })
}

test "a new preview costs nothing for a post that's still to be removed" with scenarios {
  with_server(() => {
    var phone = phone_with_the_news()
    phone.set_preview(20)
    change_the_news(phone.owner, removed: [3], added: [5])
    expect phone.quote(180) == 181
    reply = phone.ask_for_at_most(181)
    expect reply.bytes().size == 181
    expect receive_patch(edit phone, reply)
      == [`{"k":[0,20]}`, `{"k":[2,19]}`, `{"k":[3,20]}`, "5 at 0", `{"r":2}`]
    expect phone.ids() == [5, 4, 2, 1]
    expect texts_on(phone)[0] == ("Market go open by ei", 3)
  })
}

test "a limit that was raised gives the inserts room at once" with scenarios {
  with_server(() => {
    var phone = phone_with_the_news(limit: 3)
    phone.set_limit(10)
    change_the_news(phone.owner, removed: [3], added: [5])
    expect receive_patch(edit phone, phone.ask()) == ["5 at 0", "1 at 4", `{"r":2}`]
    expect phone.ids() == [5, 4, 2, 1]
  })
}

test "new posts come first after a lost reply and a restart" with scenarios {
  with_server(() => {
    var phone = phone_with_the_news()
    change_the_news(phone.owner, removed: [2], added: [5])
    _ = phone.ask()  // The reply is lost.
    change_the_news(phone.owner, removed: [4], added: [6])
    kill_and_start()

    expect receive_patch(edit phone, phone.ask()) == ["6 at 0", "5 at 1", `{"r":2}`, `{"r":3}`]
    expect phone.ids() == [6, 5, 3, 1]
  })
}

test "a removal or a new post by itself is one step" with scenarios {
  with_server(() => {
    var phone = phone_with_the_news()
    change_the_news(phone.owner, removed: [2], added: [])
    expect receive_patch(edit phone, phone.ask()) == [`{"r":2}`]
    change_the_news(phone.owner, removed: [], added: [5])
    expect receive_patch(edit phone, phone.ask()) == ["5 at 0"]
    expect phone.sync() == :nothing
  })
}

// This sends thousands of generated requests, and fails if one breaks a rule in state.stet, causes
// a panic or gets a 500.
test "no sequence of requests breaks a rule" (seed: request_search.Seed) with scenarios {
  request_search.run(with_server, seed, set_up_customer)
}
