// A cap on what a sync costs, and the quote for one that's over it.
import tasks
import server/scenarios
import ../phone { Phone, Received }
import ./helpers {
  kill_and_start, phone_with_long_posts, post, post_the_news, texts_on, with_server,
}

test "a cap is any whole number, and a phone that's current is within it" with scenarios {
  with_server(() => {
    ada = post_the_news()
    var phone = Phone(ada, limit: 3, preview: 20)
    _ = phone.sync()
    expect phone.ask_for_at_most(0).status() == 204

    path = "/devices/itel/sync?have={phone.version}&max="
    for cap in ["-1", "abc", "", "1.5", "1e3", "%205", "0&max=999"] {
      expect ada.post(path + cap, "").status() == 400
    }

    expect ada.post("/devices/tecno/sync?max=0", "").status() == 404
    _ = post(ada, "Rain dey fall")
    expect ada.post(path + "0".repeat(30) + "7", "").status() == 412
    expect phone.receive(ada.post(path + "9".repeat(30), "")) == :patch
  })
}

test "a sync that's a byte over the cap is quoted, and then sent at that cost" with scenarios {
  (limit, cost, kind) = each((3, 145, Received.patch), (1, 113, Received.whole))
  with_server(() => {
    ada = post_the_news()
    var phone = Phone(ada, limit, preview: 20)
    _ = phone.sync()
    _ = post(ada, "a".repeat(2_000))
    expect phone.quote(cost - 1) == cost
    expect phone.pay(cost) == kind and phone.ids() == [4, 3, 2].first_items(limit)
    expect texts_on(phone)[0] == ("a".repeat(20), 1_980)
  })
}

test "a feed with no posts left is quoted like any other" with scenarios {
  with_server(() => {
    var phone = phone_with_long_posts()
    for id in 1..=3 { expect phone.owner.delete("/posts/{id}").status() == 204 }
    expect phone.quote(27) == 28
    expect phone.pay(28) == :whole and phone.posts.is_empty()
    expect phone.ask_for_at_most(0).status() == 204
  })
}

test "a quote is the size after gzip, and holds through a restart" with scenarios {
  with_server(() => {
    ada = post_the_news()
    _ = post(ada, "a".repeat(2_000))
    var phone = Phone(ada, limit: 4, name: "tecno")
    expect phone.quote(1_000) > 2_000

    // Another name for the version would often compress to another size.
    phone.owner = ada.with_header("accept-encoding", "gzip")
    cost = phone.quote()
    for _ in 0..30 { expect phone.quote(cost - 1) == cost }
    kill_and_start()
    expect cost < 1_000 and phone.ask_for_at_most(cost).header("content-encoding") == "gzip"
    expect phone.pay(cost) == :whole and phone.ids() == [4, 3, 2, 1]
  })
}

test "whatever fails, syncs at the same time get one quote, which is then honored" with scenarios {
  with_server(() => {
    ada = post_the_news()
    var phone = Phone(ada.with_header("accept-encoding", "gzip"), limit: 4)
    _ = phone.sync()
    _ = post(ada, "a".repeat(2_000))
    replies = simulate(() => tasks.map_index(3, _ => phone.ask_for_at_most(50)))

    cost = phone.quote()
    for reply in replies {
      expect reply.end is not :status(200)
      if reply.end is :status(412) { expect reply.int_at("cost") == cost }
    }

    expect phone.pay(cost) == :patch
  })
}
