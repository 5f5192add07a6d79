// Whether a sync gets nothing, a patch or the whole list.
import server/scenarios
import ../phone { Phone }
import ./helpers {
  change_the_news, phone_with_the_news, post, post_many, react, sign_up, with_server,
}

test "a phone gets a whole list, then nothing, then a patch with only the new text" with scenarios {
  with_server(() => {
    ada = sign_up("ada")
    post_many(ada, 4)
    var phone = Phone(sign_up("bayo"), limit: 3)
    expect phone.sync() == :whole and phone.ids() == [4, 3, 2]
    expect phone.sync() == :nothing

    text = `Ẹ káàárọ̀, "Èkó" \ 🌍`
    _ = post(ada, text, "lagos")
    reply = phone.ask()
    expect not reply.contains("Post ")
    expect phone.receive(reply) == :patch and phone.ids() == [5, 4, 3]
    top = phone.posts[0]
    expect (top.author, top.topic, top.text, top.time)
      == ("ada", "lagos", text, Clock.now().seconds())
  })
}

test "the whole list is sent when it's smaller than the patch" with scenarios {
  with_server(() => {
    ada = sign_up("ada")
    post_many(ada, 10)
    var phone = Phone(ada, limit: 10)
    _ = phone.sync()

    // Keeping one short post saves less than the steps for the other nine would cost.
    post_many(ada, 9)
    expect phone.sync() == :whole and phone.ids()[9] == 10
    post_many(ada, 5)
    expect phone.sync() == :patch
  })
}

test "a phone that keeps none of its posts gets the whole list" with scenarios {
  with_server(() => {
    var phone = phone_with_the_news()
    change_the_news(phone.owner, removed: [1, 2, 3, 4], added: [5])
    reply = phone.ask()
    expect reply.bytes().size == 107 and phone.receive(reply) == :whole and phone.ids() == [5]
  })
}

test "the patch is sent when it ties with the whole list, but not when it's a byte more"
    with scenarios {
  is_tie = each(true, false)
  with_server(() => {
    ada = sign_up("ada")
    for text in ["x", "x", "x", if is_tie { "Good market" } else { "Bad market" }] {
      _ = post(ada, text)
    }

    var phone = Phone(ada, limit: 4)
    _ = phone.sync()
    for _ in 0..3 { _ = post(ada, "x") }

    reply = phone.ask()
    whole = Phone { ..phone, version: "" }.ask()
    size = if is_tie { 269 } else { 268 }
    expect reply.bytes().size == size and whole.bytes().size == size
    expect phone.receive(reply) == if is_tie { :patch } else { :whole }
  })
}

test "a phone that accepts gzip gets the reply that's smaller once compressed" with scenarios {
  with_server(() => {
    ada = sign_up("ada")
    for _ in 0..60 { _ = post(ada, "Amen") }
    var plain = Phone(ada, limit: 100)
    _ = plain.sync()
    var zipped = Phone { ..plain, owner: ada.with_header("accept-encoding", "gzip") }

    // These posts are all alike, so the list compresses much better than the steps do.
    for id in 1..=60 {
      if id * 7 % 11 < 5 { _ = react(ada, id) }
    }

    (plain_reply, zipped_reply) = (plain.ask(), zipped.ask())
    expect zipped_reply.bytes().size < plain_reply.bytes().size
    expect plain.receive(plain_reply) == :patch and zipped.receive(zipped_reply) == :whole
    expect zipped.posts == plain.posts
  })
}
