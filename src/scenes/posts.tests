// Writing a post: what's valid, retries, and the hourly limit.
import random
import server/scenarios { anonymous, day, set_disk_fault, wait }
import ../phone { Phone }
import ./helpers {
  kill_and_start, log_in, long_text, phone_with_long_posts, post, post_many, react, send_post,
  sign_up, with_server,
}

test "a post needs a member, a topic and some text" with scenarios {
  with_server(() => {
    ada = sign_up("ada")
    expect send_post(anonymous(), "hello").status() == 401
    for text in ["", " \n", "a".repeat(2_001)] { expect send_post(ada, text).status() == 400 }
    for topic in ["", "News", "a b", "a".repeat(33)] {
      expect send_post(ada, "hello", topic).status() == 400
    }

    expect send_post(ada, "a".repeat(2_000), "a".repeat(32)).status() == 201
  })
}

test "a post that shows nothing is refused as a space is, and any other is kept as it was sent"
    with scenarios {
  with_server(() => {
    ada = sign_up("ada")
    space = send_post(ada, " ")
    expect space.text_at("message") == "text: can't be blank"
    for text in ["\u{200b}", "\u{0}", "\u{feff} \u{ad}\n", "\u{3164}", "\u{2800}"] {
      reply = send_post(ada, text)
      expect reply.status() == 400 and reply.body == space.body
    }

    var phone = Phone(ada, limit: 1)
    for text in ["\u{200b}hi", "\u{1f468}\u{200d}\u{1f469}\u{200d}\u{1f467}"] {
      expect send_post(ada, text).status() == 201
      _ = phone.sync()
      expect phone.posts[0].text == text
    }
  })
}

test "a post is saved once for each idempotency key, and survives a crash" with scenarios {
  with_server(() => {
    ada = sign_up("ada")
    for _ in 0..2 {
      expect post(ada.with_header("idempotency-key", "k"), "Light don come") == 1
    }

    kill_and_start()
    expect post(ada, "Light don go") == 2
  })
}

test "a retry is safe for seven days, through a restart" with scenarios {
  with_server(() => {
    ada = sign_up("ada")
    (posting, reacting) =
      (ada.with_header("idempotency-key", "k1"), ada.with_header("idempotency-key", "k2"))
    var phone = Phone(ada, limit: 3)
    first = send_post(posting, "Light don come")
    expect first.status() == 201 and first.body == `{"id":1}`
    expect react(reacting, 1).status() == 204 and ada.delete("/posts/1/reaction").status() == 204

    // The last retry is an hour short of seven days.
    for gap in [25h, 5 * day + 22h] {
      wait(gap)
      retry = send_post(posting, "Light don come")
      expect retry.status() == 201 and retry.body == first.body
      expect react(reacting, 1).status() == 204
      kill_and_start()
    }

    expect phone.sync() == :whole and phone.ids() == [1] and phone.posts[0].reactions == 0
    wait(2h)
    expect post(posting, "Light don come") == 2
  })
}

test "a retry doesn't bring back a post that was removed" with scenarios {
  with_server(() => {
    phone = phone_with_long_posts()
    ada = phone.owner
    retrying = ada.with_header("idempotency-key", "k1")
    expect post(retrying, long_text) == 4
    expect log_in("chief").delete("/posts/4").status() == 204

    retry = send_post(retrying, long_text)
    expect retry.status() == 201 and retry.body == `{"id":4}`
    expect ada.get("/posts/4/text").status() == 404 and phone.ask().status() == 204
    expect post(ada, long_text) == 5
  })
}

test "a member can post 120 times an hour" with scenarios {
  with_server(() => {
    (ada, bayo) = (sign_up("ada"), sign_up("bayo"))
    for _ in 0..120 { _ = post(ada, "Buy my phone") }
    expect send_post(ada, "Buy my phone").status() == 429
    expect send_post(bayo, "No").status() == 201

    wait(20m)
    refused = send_post(ada, "Buy my phone")
    expect refused.text_at("error") == "too_many" and refused.header("retry-after") == "2400"

    wait(2h)
    expect send_post(ada, "Buy my phone").status() == 201
  })
}

test "retrying a post costs none of the hour's 120, and is answered even at the limit"
    with scenarios {
  with_server(() => {
    ada = sign_up("ada")
    retrying = ada.with_header("idempotency-key", "k")
    for _ in 0..3 { expect post(retrying, "Network dey slow") == 1 }
    for _ in 1..120 { expect send_post(ada, "Buy my phone").status() == 201 }
    expect send_post(ada, "Buy my phone").status() == 429
    expect post(retrying, "Network dey slow") == 1
  })
}

test "a restart doesn't give a member another 120 posts" with scenarios {
  with_server(() => {
    ada = sign_up("ada")
    post_many(ada, 120)
    kill_and_start()
    expect send_post(ada, "Buy my phone").status() == 429
  })
}

type Interlude = retry | full_disk | removal | restart | pause

test "only the posts that a member saved in the last hour decide whether they may post"
    with scenarios {
  var rng = random.new(each(1, 2, 3))
  with_server(() => {
    ada = sign_up("ada")
    var saved_at = List<Moment>(), refusals = 0  // Post n is at n - 1, and its key is n.
    for _ in 0..30 {
      for _ in 0..=rng.below(40) {
        id = saved_at.size + 1
        reply = send_post(ada.with_header("idempotency-key", "{id}"), "Buy my phone")
        if saved_at.count(time => Clock.now() - time < 1h) < 120 {
          expect reply.status() == 201 and reply.int_at("id") == id
          saved_at.push(Clock.now())
        } else {
          expect reply.status() == 429
          refusals += 1
        }
      }

      earlier = 1 + rng.below(saved_at.size)
      match Interlude.all[rng.below(Interlude.all.size)] {
        :retry =>
          expect post(ada.with_header("idempotency-key", "{earlier}"), "Buy my phone") == earlier
        :full_disk => {
          set_disk_fault(:full, optional: true)
          has_room = saved_at.count(time => Clock.now() - time < 1h) < 120
          expect send_post(ada, "Never saved").status() == if has_room { 507 } else { 429 }
          set_disk_fault(:ok)
        }
        :removal => { _ = ada.delete("/posts/{earlier}") }
        :restart => kill_and_start()
        :pause => wait(25m)
      }
    }

    expect refusals > 0 and saved_at.size > 120
  })
}
