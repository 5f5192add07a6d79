// Which versions a device keeps, so that its phone can be sent a patch.
import tasks
import server/scenarios { set_disk_fault }
import ../phone { Phone }
import ./helpers {
  kill_and_start, phone_with_long_posts, post, post_many, post_the_news, react, send_post, sign_up,
  with_server,
}

test "a version that isn't this device's gets the whole list" with scenarios {
  with_server(() => {
    (ada, bayo) = (sign_up("ada"), sign_up("bayo"))
    post_many(ada, 3)
    var phone = Phone(ada, limit: 3)
    _ = phone.sync()
    expect Phone { ..phone, owner: bayo }.ask().status() == 404

    var other = Phone { ..Phone(ada, limit: 3, name: "tecno"), version: phone.version }
    expect other.sync() == :whole

    expect ada.delete("/devices/itel").status() == 204
    expect phone.ask().status() == 404
    phone.set_limit(3)
    expect phone.sync() == :whole
  })
}

test "a phone's limit can rise or fall" with scenarios {
  with_server(() => {
    ada = sign_up("ada")
    post_many(ada, 6)
    var phone = Phone(ada, limit: 4)
    _ = phone.sync()
    phone.set_limit(5)
    expect phone.sync() == :patch and phone.ids() == [6, 5, 4, 3, 2]
    phone.set_limit(2)
    expect phone.sync() == :whole and phone.ids() == [6, 5]
  })
}

test "a version that a lower limit forgot doesn't come back when the limit does" with scenarios {
  with_server(() => {
    var phone = phone_with_long_posts()
    forgotten = phone.version
    expect phone.sync() == :nothing
    phone.set_limit(2)
    phone.set_limit(3)
    expect phone.sync() == :whole and phone.ids() == [3, 2, 1] and phone.version != forgotten
  })
}

test "a phone still gets a patch after many lost replies and a restart" with scenarios {
  with_server(() => {
    ada = sign_up("ada")
    post_many(ada, 40)
    var phone = Phone(ada, limit: 40)
    _ = phone.sync()
    for _ in 0..12 {
      post_many(ada, 1)
      _ = phone.ask()
    }

    kill_and_start()
    expect phone.sync() == :patch and phone.ids() == List.filled_by(40, i => 52 - i)
  })
}

test "a feed that goes back to an old list can be patched from, after a late request"
    with scenarios {
  with_server(() => {
    ada = sign_up("ada")
    post_many(ada, 30)
    var phone = Phone(ada, limit: 30)
    for _ in 0..8 {
      post_many(ada, 1)
      _ = phone.sync()
    }

    // The feed goes back to the first of those eight lists.
    for id in 32..=38 { expect ada.delete("/posts/{id}").status() == 204 }

    // The phone's first try is held up in the network, and arrives after its second.
    first_try = copy phone
    expect phone.sync() == :patch
    post_many(ada, 1)
    _ = first_try.ask()
    expect phone.sync() == :patch
  })
}

// `simulate` runs this many times, with a crash, a power loss or a bad disk at each write in turn,
// and with the requests in different orders.
test "whatever fails, any reply that arrives can be patched from" with scenarios {
  with_server(() => {
    ada = sign_up("ada")
    post_many(ada, 5)
    var phone = Phone(ada, limit: 5)
    _ = phone.sync()
    post_many(ada, 1)
    replies = simulate(() => tasks.map_index(3, i => {
      if i == 1 { send_post(ada, "Late news") } else { phone.ask() }
    }))

    post_many(ada, 1)
    var fresh = Phone(ada, limit: 5, name: "tecno")
    _ = fresh.sync()
    for i in [0, 2] {
      var twin = copy phone
      if replies[i].end is :status(200) { expect twin.receive(replies[i]) == :patch }
      expect twin.sync() == :patch and twin.posts == fresh.posts
    }
  })
}

test "a phone can be patched however often it's refused" with scenarios {
  with_server(() => {
    ada = post_the_news()
    var phone = Phone(ada, limit: 3, preview: 20)
    _ = phone.sync()
    for _ in 0..10 {
      post_many(ada, 1)
      _ = phone.quote()
    }

    for id in 4..13 { expect ada.delete("/posts/{id}").status() == 204 }
    reply = phone.ask()
    expect reply.int_at("patch.2.size") == 2 and reply.int_at("patch.2.0.r") == 2
    expect phone.receive(reply) == :patch and phone.ids() == [13, 3, 2]
  })
}

test "asking for a whole list, or what it costs, doesn't lose the phone's version" with scenarios {
  (query, status) = each(("?max=0", 412), ("?have=nonsense&max=0", 412), ("", 200))
  restart = each("never", "before", "after")
  with_server(() => {
    ada = sign_up("ada")
    for _ in 0..40 { _ = post(ada, "a".repeat(300)) }
    var phone = Phone(ada, limit: 40)
    _ = phone.sync()
    for id in 1..=7 {
      _ = react(ada, id)
      _ = phone.quote()
    }

    _ = react(ada, 8)
    if restart == "before" { kill_and_start() }
    expect ada.post("/devices/itel/sync{query}", "").status() == status
    if restart == "after" { kill_and_start() }
    reply = phone.ask()
    expect reply.bytes().size == 249 and phone.receive(reply) == :patch
  })
}

test "a version that was only named by a sync that got 204 is kept too" with scenarios {
  with_server(() => {
    ada = sign_up("ada")
    post_many(ada, 40)
    var phone = Phone(ada, limit: 40)
    expect phone.sync() == :whole and phone.sync() == :nothing
    kill_and_start()
    for _ in 0..12 {
      post_many(ada, 1)
      _ = Phone { ..phone, version: "" }.quote()
    }

    expect phone.sync() == :patch
  })
}

test "whatever fails, a version whose sync was quoted outlasts the syncs that race it"
    with scenarios {
  with_server(() => {
    ada = post_the_news()
    var phone = Phone(ada, limit: 3)
    _ = phone.sync()
    forgetful = Phone { ..phone, version: "" }
    _ = react(ada, 1)
    replies = simulate(() => tasks.map_index(3, i => match i {
      0 => phone.ask_for_at_most(0)
      1 => forgetful.ask_for_at_most(0)
      else => react(ada, 2)
    }))

    if replies[0].end is not :status(412) { return }
    for _ in 0..8 {
      id = post(ada, "Gone soon")
      _ = forgetful.quote()
      _ = ada.delete("/posts/{id}")
    }

    expect phone.sync() == :patch
  })
}

test "on a full disk, only a sync that has something to save is refused" with scenarios {
  with_server(() => {
    ada = sign_up("ada")
    post_many(ada, 5)
    var phone = Phone(ada, limit: 5)
    _ = phone.sync()
    post_many(ada, 1)
    _ = phone.ask()  // The reply is lost.

    set_disk_fault(:full, optional: true)
    expect phone.quote() > 0
    expect phone.sync() == :patch and phone.sync() == :nothing
    set_disk_fault(:ok)

    expect ada.delete("/posts/4").status() == 204
    set_disk_fault(:full)
    expect phone.ask().status() == 507
    set_disk_fault(:ok)
    expect phone.sync() == :patch and phone.ids() == [6, 5, 3, 2, 1]
  })
}
