// Who may ban whom, and what a ban stops.
import tasks
import unicode
import server/scenarios { Reply, as_user, set_disk_fault, wait }
import ../phone { Phone }
import ./helpers {
  ban, follow, kill_and_start, lift_ban, log_in, long_text, phone_with_long_posts, post, react,
  send_join, send_post, sign_up, sign_up_moderator, with_server,
}

test "a banned member can't post or react, and can do everything else" with scenarios {
  with_server(() => {
    (ada, bayo) = (sign_up("ada"), sign_up("bayo"))
    retrying = bayo.with_header("idempotency-key", "k")
    expect post(ada, "Light don come") == 1 and post(retrying, "Buy my phone") == 2
    expect react(bayo, 1).status() == 204
    musa = sign_up_moderator("musa")
    for _ in 0..2 { expect ban(musa, "bayo").status() == 204 }

    expect send_post(bayo, "Buy my other phone").status() == 403
    for id in [2, 1, 99] { expect react(bayo, id).status() == 403 }
    retry = send_post(retrying, "Buy my phone")
    expect retry.status() == 201 and retry.int_at("id") == 2

    var phone = Phone(bayo, limit: 10)
    _ = phone.sync()
    expect phone.posts.map(shown => (shown.id, shown.reactions)) == [(1, 1), (2, 0)]
    expect follow(bayo, ["news"]).status() == 204
    expect bayo.delete("/posts/1/reaction").status() == 204
    expect bayo.delete("/posts/2").status() == 204
    expect post(ada, "Peace at last") == 3
  })
}

test "a ban lasts through a restart and a new login, until a moderator lifts it" with scenarios {
  with_server(() => {
    _ = sign_up("bayo")
    chief = log_in("chief")
    expect ban(chief, "bayo").status() == 204
    kill_and_start()
    bayo = log_in("bayo")
    expect send_post(bayo, "Buy my phone").status() == 403
    expect lift_ban(bayo, "bayo").status() == 403
    for _ in 0..2 { expect lift_ban(chief, "bayo").status() == 204 }
    expect post(bayo, "Sorry") == 1
  })
}

test "a ban leaves a blank post its 400, and doesn't use up a refused post's key" with scenarios {
  with_server(() => {
    (ada, chief) = (phone_with_long_posts().owner, log_in("chief"))
    retrying = ada.with_header("idempotency-key", "k1")
    expect ban(chief, "ada").status() == 204
    expect send_post(ada, "\u{200b}").status() == 400
    expect send_post(retrying, long_text).status() == 403

    expect lift_ban(chief, "ada").status() == 204
    retry = send_post(retrying, long_text)
    expect retry.status() == 201 and retry.body == `{"id":4}`
  })
}

test "only a moderator can ban, and only an ordinary member can be banned" with scenarios {
  with_server(() => {
    (ada, _) = (sign_up("ada"), sign_up("bayo"))
    (musa, chief) = (sign_up_moderator("musa"), log_in("chief"))
    for name in ["bayo", "nobody"] {
      expect ban(ada, name).status() == 403 and lift_ban(ada, name).status() == 403
    }

    expect ban(musa, "nobody").status() == 404 and lift_ban(musa, "nobody").status() == 404
    for name in ["chief", "musa"] {
      expect ban(musa, name).status() == 403 and ban(chief, name).status() == 403
      expect lift_ban(musa, name).status() == 204
    }

    expect chief.delete("/moderators/musa").status() == 204
    expect ban(musa, "bayo").status() == 403
  })
}

test "no choice of name lets a member escape a ban" with scenarios {
  with_server(() => {
    chief = log_in("chief")
    punctuation =
      List.filled_by(95, i => "{Char(u8(32 + i))}").filter(c => c != "/" and not c[0].is_letter())
    odd_names = ["ada@example.ng", "Ọlá", "...", "%2F", "%2e%2e", "%00"]
    for name in punctuation.map(c => "a{c}b") + odd_names.map(odd => copy odd) {
      member = as_user("member").with_login(send_join(name))
      expect ban(chief, unicode.upper(name)).status() == 204
      expect send_post(member, "Buy my phone").status() == 403
    }
  })
}

test "appointing a banned member lifts the ban, and dismissing one doesn't" with scenarios {
  with_server(() => {
    ada = sign_up("ada")
    (musa, chief) = (sign_up_moderator("musa"), log_in("chief"))
    expect ban(musa, "ada").status() == 204
    expect chief.delete("/moderators/ada").status() == 204
    expect send_post(ada, "Let me in").status() == 403

    expect chief.put("/moderators/ada", "").status() == 204
    expect chief.delete("/moderators/ada").status() == 204
    expect send_post(ada, "Thank you").status() == 201
  })
}

test "a member who is banned and appointed at the same time ends up free to post" with scenarios {
  with_server(() => {
    ada = sign_up("ada")
    (musa, chief) = (sign_up_moderator("musa"), log_in("chief"))
    replies = simulate(only: [], () => tasks.map_index(2, i => {
      if i == 0 { ban(musa, "ada") } else { chief.put("/moderators/ada", "") }
    }))

    expect replies[1].status() == 204 and send_post(ada, "Thank you").status() == 201
  })
}

test "a ban that can't be saved isn't confirmed, and can be sent again" with scenarios {
  with_server(() => {
    (bayo, musa) = (sign_up("bayo"), sign_up_moderator("musa"))
    set_disk_fault(:full)  // This leaves no room even for the store's reserve.
    expect ban(musa, "bayo").status() == 507
    set_disk_fault(:ok)
    wait(5s)
    expect post(bayo, "Buy my phone") == 1
    expect ban(musa, "bayo").status() == 204
    expect send_post(bayo, "Buy my phone").status() == 403
  })
}

test "whatever fails, nothing that a member sends is saved after their ban is confirmed"
    with scenarios {
  with_server(() => {
    (bayo, chief) = (sign_up("bayo"), log_in("chief"))
    _ = post(chief, "Welcome")
    var phone = Phone(chief, limit: 5)

    // The admin looks at the feed as soon as the ban is answered, while Bayo's requests race it.
    replies = simulate(() => tasks.map_index(3, i => {
      var received = List<Reply>()
      received.push(match i {
        0 => send_post(bayo, "Buy my phone")
        1 => react(bayo, 1)
        else => ban(chief, "bayo")
      })

      if i == 2 { received.push(phone.ask()) }
      received
    }))

    (banned, seen) = (replies[2][0], replies[2][1])
    if banned.end is :status(204) {
      expect send_post(bayo, "Buy my phone").status() == 403 and react(bayo, 1).status() == 403
      if seen.end is :status(200) {
        expect phone.receive(seen) == :whole and phone.sync() == :nothing
      }
    }
  })
}
