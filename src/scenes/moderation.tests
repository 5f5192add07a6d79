// Removing posts, and appointing and dismissing moderators.
import tasks
import server/scenarios { stored_rows, wait }
import ../phone { Phone }
import ./helpers {
  log_in, post, post_many, react, send_post, sign_up, sign_up_moderator, with_server,
}

test "a removed post leaves the phone, and the next best takes its place" with scenarios {
  with_server(() => {
    (ada, bayo) = (sign_up("ada"), sign_up("bayo"))
    post_many(ada, 3)
    scam = post(ada, "Send your PIN")
    _ = react(bayo, scam)
    expect stored_rows("reactions").size == 1
    var phone = Phone(bayo.with_header("idempotency-key", "always-the-same"), limit: 3)
    _ = phone.receive(phone.ask())
    expect bayo.delete("/posts/{scam}").status() == 403
    expect ada.delete("/posts/{scam}").status() == 204

    expect not Phone { ..phone, version: "" }.ask().contains("PIN")
    expect phone.sync() == :patch and phone.ids() == [3, 2, 1]
    expect ada.delete("/posts/{scam}").status() == 404 and react(bayo, scam).status() == 404
    expect post(ada, "Sorry") == scam + 1

    wait(1m)
    expect stored_rows("reactions").is_empty() and stored_rows("sweeps").is_empty()
  })
}

test "whatever fails, a removal that was confirmed reaches the phone at its next sync"
    with scenarios {
  with_server(() => {
    (ada, chief) = (sign_up("ada"), log_in("chief"))
    post_many(ada, 5)
    var phone = Phone(ada, limit: 4)
    _ = phone.sync()
    replies = simulate(() => tasks.map_index(3, i => match i {
      0 => chief.delete("/posts/4")
      1 => react(ada, 4)
      else => phone.ask()
    }))

    if replies[2].end is :status(200) { _ = phone.receive(replies[2]) }
    _ = phone.sync()
    var fresh = Phone(ada, limit: 4, name: "tecno")
    _ = fresh.sync()
    expect phone.posts == fresh.posts
    if replies[0].end is :status(204) { expect phone.ids() == [5, 3, 2, 1] }
  })
}

test "a moderator can remove any post, until the admin dismisses them" with scenarios {
  with_server(() => {
    (ada, bayo, chief) = (sign_up("ada"), sign_up("bayo"), log_in("chief"))
    post_many(ada, 2)
    expect bayo.put("/moderators/bayo", "").status() == 403
    expect chief.put("/moderators/nobody", "").status() == 404
    expect chief.put("/moderators/bayo", "").status() == 204
    expect bayo.put("/moderators/ada", "").status() == 403
    expect bayo.delete("/posts/1").status() == 204

    expect chief.delete("/moderators/chief").status() == 403
    expect chief.delete("/moderators/bayo").status() == 204
    expect bayo.delete("/posts/2").status() == 403
    expect chief.delete("/posts/2").status() == 204
  })
}

test "a member can be made a moderator, whatever their name" with scenarios {
  name = each("ada@example.ng", "Ọlá")
  with_server(() => {
    _ = sign_up(name)
    expect log_in("chief").put("/moderators/{name.percent_encode()}", "").status() == 204
  })
}

test "a dismissed moderator's retry gets 409, and saves nothing" with scenarios {
  with_server(() => {
    retrying = sign_up_moderator("musa").with_header("idempotency-key", "k")
    expect post(retrying, "Light don come") == 1
    expect log_in("chief").delete("/moderators/musa").status() == 204
    expect send_post(retrying, "Light don come").status() == 409
    expect stored_rows("posts").size == 1
  })
}
