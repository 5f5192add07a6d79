// The order of a patch's steps.
import server/scenarios
import ./helpers {
  change_the_news, kill_and_start, phone_with_the_news, react, receive_patch, sign_up, texts_on,
  with_server,
}

test "a removal or a new post by itself is one step" with scenarios {
  with_server(() => {
    var phone = phone_with_the_news()
    change_the_news(phone.owner, removed: [2], added: [])
    expect receive_patch(edit phone, phone.ask()) == [`{"r":2}`]
    change_the_news(phone.owner, removed: [], added: [5])
    expect receive_patch(edit phone, phone.ask()) == ["5 at 0"]
    expect phone.sync() == :nothing
  })
}

test "a new post comes before a removal" with scenarios {
  with_server(() => {
    var phone = phone_with_the_news()
    change_the_news(phone.owner, removed: [2], added: [5])
    reply = phone.ask()
    expect reply.bytes().size == 139 and receive_patch(edit phone, reply) == ["5 at 0", `{"r":3}`]
    expect phone.ids() == [5, 4, 3, 1]
  })
}

test "new posts come best first, and a removal goes ahead of one only to make its room"
    with scenarios {
  (limit, steps) = each(
    (10, ["7 at 0", "6 at 1", "5 at 2", `{"r":5}`, `{"r":5}`]),
    (7, ["7 at 0", "6 at 1", "5 at 2", `{"r":5}`, `{"r":5}`]),
    (6, ["7 at 0", "6 at 1", `{"r":4}`, "5 at 2", `{"r":5}`]),
    (5, ["7 at 0", `{"r":3}`, "6 at 1", `{"r":4}`, "5 at 2"]),
  )
  with_server(() => {
    var phone = phone_with_the_news(limit)
    change_the_news(phone.owner, removed: [1, 2], added: [5, 6, 7])
    expect receive_patch(edit phone, phone.ask()) == steps.map(step => copy step)
    expect phone.ids() == [7, 6, 5, 4, 3]
  })
}

test "a full phone gives up one post at a time, each just before a new one" with scenarios {
  with_server(() => {
    var phone = phone_with_the_news(limit: 4)
    change_the_news(phone.owner, removed: [], added: [5, 6])
    expect receive_patch(edit phone, phone.ask()) == [`{"r":2}`, "6 at 0", `{"r":3}`, "5 at 1"]
    expect phone.ids() == [6, 5, 4, 3]
  })
}

test "a count and a move allow for a post that's still to be removed" with scenarios {
  with_server(() => {
    var phone = phone_with_the_news()
    change_the_news(phone.owner, removed: [3], added: [5])
    _ = react(sign_up("bayo"), 1)
    expect receive_patch(edit phone, phone.ask())
      == [`{"c":[3,1]}`, `{"m":[3,0]}`, "5 at 1", `{"r":3}`]
    expect phone.posts.map(shown => (shown.id, shown.reactions)) == [(1, 1), (5, 0), (4, 0), (2, 0)]
  })
}

test "a new preview costs nothing for a post that's still to be removed" with scenarios {
  with_server(() => {
    var phone = phone_with_the_news()
    phone.set_preview(20)
    change_the_news(phone.owner, removed: [3], added: [5])
    expect phone.quote(180) == 181
    reply = phone.ask_for_at_most(181)
    expect reply.bytes().size == 181
    expect receive_patch(edit phone, reply)
      == [`{"k":[0,20]}`, `{"k":[2,19]}`, `{"k":[3,20]}`, "5 at 0", `{"r":2}`]
    expect phone.ids() == [5, 4, 2, 1]
    expect texts_on(phone)[0] == ("Market go open by ei", 3)
  })
}

test "a limit that was raised gives the inserts room at once" with scenarios {
  with_server(() => {
    var phone = phone_with_the_news(limit: 3)
    phone.set_limit(10)
    change_the_news(phone.owner, removed: [3], added: [5])
    expect receive_patch(edit phone, phone.ask()) == ["5 at 0", "1 at 4", `{"r":2}`]
    expect phone.ids() == [5, 4, 2, 1]
  })
}

test "new posts come first after a lost reply and a restart" with scenarios {
  with_server(() => {
    var phone = phone_with_the_news()
    change_the_news(phone.owner, removed: [2], added: [5])
    _ = phone.ask()  // The reply is lost.
    change_the_news(phone.owner, removed: [4], added: [6])
    kill_and_start()

    expect receive_patch(edit phone, phone.ask()) == ["6 at 0", "5 at 1", `{"r":2}`, `{"r":3}`]
    expect phone.ids() == [6, 5, 3, 1]
  })
}
