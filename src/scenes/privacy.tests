// Nobody else can see or change a member's phones or topics.
import server/access_test
import server/scenarios { anonymous }
import server/two_worlds
import ../phone { Phone }
import ./helpers { follow, log_in, post, post_many, register, set_up_customer, with_server }

// This runs in two worlds, and Ada acts in only one. Then Bayo, the admin and a guest try every
// route, and the test fails if they're sent anything different.
test "nobody else can tell what Ada follows, or what phones she has" with scenarios {
  two_worlds.run(with_server, worlds => {
    (ada, bayo) = (set_up_customer("ada").people[0], set_up_customer("bayo").people[0])
    outsiders = [bayo, log_in("chief"), anonymous()]
    _ = worlds.secretly(owner: ada, outsiders: outsiders, () => follow(ada, ["news"]))
    _ = worlds.secretly(owner: ada, outsiders: outsiders, () => register(ada, "hidden", 5))
  })
}

type PhoneSecret = first_sync | later_sync | new_limit | new_preview | forgotten | last_allowed

// Bayo's phone has the same name as Ada's, and he knows her versions. Each secret has a run of its
// own, since forgetting a phone would hide the others.
test "nobody else can tell that Ada synced, changed a setting or forgot a phone" with scenarios {
  set_time_limit(2m)
  secret = each(PhoneSecret.all)
  two_worlds.run(with_server, worlds => {
    (ada, bayo) = (set_up_customer("ada").people[0], set_up_customer("bayo").people[0])
    var hers = Phone(ada, limit: 3), his = Phone(bayo, limit: 3)
    _ = his.sync()
    if secret is not :first_sync { _ = hers.sync() }
    if secret is :last_allowed {
      for i in 2..19 { _ = register(ada, "spare-{i}", 1) }
    }

    post_many(ada, 1)
    reply = worlds.secretly(
      owner: ada,
      outsiders: [bayo, log_in("chief"), anonymous()],
      () => match secret {
        :first_sync | :later_sync => hers.ask()
        :new_limit => register(ada, "itel", 1)
        :new_preview => ada.put("/devices/itel", `{"limit":3,"preview":20}`)
        :forgotten => ada.delete("/devices/itel")
        :last_allowed => register(ada, "last", 1)
      },
    )

    // Only another sync shows Ada that she synced. The post makes it save a version in both worlds,
    // so that their clocks stay level.
    if secret is :first_sync | :later_sync {
      _ = hers.receive(reply)
      post_many(ada, 1)
      _ = hers.ask()
    }

    for name in ["itel", "ada-phone"] { _ = Phone { ..hers, owner: bayo, name }.ask() }
    _ = his.sync()
    _ = post(bayo, "Anything new?")
    _ = register(bayo, "last", 1)
  })
}

test "each route keeps members apart" with scenarios {
  set_time_limit(5m)
  access_test.run(with_server, set_up_customer, [
    :shared_reply("POST /devices/:name/sync"),
    :shared("/posts/:id/reaction"),
    :shared("/posts/:id/text"),
  ])
}
