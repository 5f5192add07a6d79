// The scenes that mix every kind of request. Those about one subject are in scenes/.
import random
import sim
import server/request_search
import server/scenarios { wait }
import ./community { Community }
import ./phone { Phone }
import ./scenes/helpers {
  ban, follow, lift_ban, log_in, post, send_post, set_up_customer, sign_up, with_server,
}

test "through a busy day, each phone shows what a plain model says it should" with scenarios {
  sim.set_max_delay(0ms)  // so that the model gives a post the same time as the server does
  var rng = random.new(each(1, 2, 3))
  with_server(() => {
    names = ["ada", "bayo", "chidi", "dele"]
    subjects = ["news", "sport", "market"]
    characters = "a \"\né₦🌍".char_list()
    people = names.map(name => sign_up(name))
    chief = log_in("chief")
    var phones = people.map(person => Phone(person, limit: 8))
    phones[0].owner = people[0].with_header("accept-encoding", "gzip")
    var model = Community {}, last_id = 0, patches = 0, refusals = 0
    for turn in 0..800 {
      who = rng.below(names.size)
      topic = subjects[rng.below(subjects.size)]
      recent_id = last_id - rng.below(12)
      is_banned = model.banned.has(names[who])
      match rng.below(25) {
        0..=3 if is_banned => expect send_post(people[who], "Turn {turn}", topic).status() == 403
        0..=3 => {
          // The model reads the clock a few milliseconds after the server, in the same second.
          if Clock.now().ms() % 1_000 > 950 { wait(50ms) }
          var text = "Turn {turn}"
          for _ in 0..rng.below(20) { text.push_char(characters[rng.below(characters.size)]) }
          last_id = post(people[who], text, topic)
          model.post(last_id, names[who], topic, text, Clock.now())
        }
        4..=9 => {
          is_on = rng.below(4) > 0
          reply = people[who].call(
            if is_on { "PUT" } else { "DELETE" },
            "/posts/{recent_id}/reaction",
            "",
          )
          if is_on and is_banned {
            expect reply.status() == 403
          } else {
            expect reply.status()
              == if model.set_reaction(recent_id, names[who], is_on) { 204 } else { 404 }
          }
        }
        10 => expect chief.delete("/posts/{recent_id}").status()
          == if model.remove(recent_id) { 204 } else { 404 }
        11 => {
          expect follow(people[who], [topic]).status() == 204
          model.follow(names[who], topic)
        }
        12 => phones[who].set_limit(1 + rng.below(15))
        13 => wait(1m * rng.below(90))
        14 => { _ = phones[who].ask() }  // The reply is lost.
        15 => {
          is_on = rng.below(3) == 0
          reply = if is_on { ban(chief, names[who]) } else { lift_ban(chief, names[who]) }
          expect reply.status() == 204
          model.set_banned(names[who], is_on)
        }
        16 | 17 => phones[who].set_preview(if rng.below(4) > 0 { 20 + rng.below(20) } else { none })
        18 | 19 => {
          edit phone = phones[who]
          cap = rng.below(600)
          reply = phone.ask_for_at_most(cap)
          if reply.status() == 412 {
            expect reply.int_at("cost") > cap
            refusals += 1
            if rng.below(2) == 0 { continue }  // The reader won't pay.
            _ = phone.pay(reply.int_at("cost"))
          } else {
            expect reply.bytes().size <= cap
            _ = phone.receive(reply)
          }

          expect phone.posts == model.feed(names[who], phone.limit, phone.preview)
        }
        else => {
          edit phone = phones[who]
          reply = phone.ask()
          expect reply.bytes().size <= Phone { ..phone, version: "" }.ask().bytes().size
          feed = model.feed(names[who], phone.limit, phone.preview)
          if phone.posts == feed and not phone.posts.is_empty() { expect reply.status() == 204 }
          if phone.receive(reply) is :patch { patches += 1 }
          expect phone.posts == feed
          for at, shown in phone.posts {
            expect phone.read_on(at) == model.posts[shown.id].shown.text
          }
        }
      }
    }

    expect patches > 50 and refusals > 10
  })
}

// This sends thousands of generated requests, and fails if one breaks a rule in rules.stet, causes
// a panic or gets a 500.
test "no sequence of requests breaks a rule" (seed: request_search.Seed) with scenarios {
  request_search.run(with_server, seed, set_up_customer)
}
