// These tests break each rule in `State.rules` on purpose. The routes never do, so nothing else
// would notice if a rule were weakened or removed.

// Returns whether the rules let `user_id` make this edit, starting from a State in which Ada has
// post 2, a phone and a topic, and post 1 has been removed.
fn is_allowed(user_id: Str, make_edit: fn(edit State)) -> Bool {
  is_allowed_after(_ => {}, user_id, roles.member, make_edit)
}

fn is_allowed_after(
  set_up: fn(edit State),
  user_id: Str,
  role: Int,
  make_edit: fn(edit State),
) -> Bool {
  var before = State { last_post_id: 1 }
  add_post(edit before, "ada")
  before.devices.put(("ada", "tecno"), Private("ada", Device(30)))
  before.interests.put("ada", Private("ada", Interests { topics: ["news"] }))
  set_up(edit before)
  var after = copy before, tx = saved_state.fake_tx(user_id, Moment.epoch(), role)
  make_edit(edit after)
  saved_state.run_rules(before, after, edit tx)
  tx.broken_rule is none
}

fn post_by(author: Str) -> Post { Post { author_id: author, author_name: author, text: "hi" } }

fn new_standing() -> Standing { Standing { topic: "news", posted_at: Moment.epoch() } }

fn put_post(edit state: State, id: PostId, author: Str) {
  state.posts.insert(id, post_by(author))
  state.standings.insert(id, new_standing())
}

fn add_post(edit state: State, author: Str) {
  state.last_post_id += 1
  put_post(edit state, state.last_post_id, author)
}

fn add_reaction(edit state: State, member: Str) {
  state.reactions.insert((2, member), Reaction {})
  _ = state.standings.update(2, standing => { standing.reactions += 1 })
}

test "a post's id is never used again" {
  expect is_allowed("ada", state => add_post(edit state, "ada"))
  expect not is_allowed("ada", state => put_post(edit state, each(1, 3), "ada"))
  expect not is_allowed("ada", state => { state.last_post_id = 1 })
}

test "a post is never edited" {
  expect not is_allowed("ada", state => state.posts.put(2, Post { ..post_by("ada"), text: "bye" }))
  expect not is_allowed("ada", state => state.standings.put(2, Standing {
    ..new_standing(),
    topic: "sport",
  }))

  expect not is_allowed("ada", state => state.standings.put(2, Standing {
    ..new_standing(),
    posted_at: Moment.epoch() + 1s,
  }))

  expect not is_allowed("ada", state => state.standings.put(2, Standing {
    ..new_standing(),
    setback: 1s,
  }))
}

test "a post's author is the member who wrote it" {
  expect not is_allowed("bayo", state => add_post(edit state, "ada"))
}

test "a new post isn't blank, but one that's already stored can be reacted to or removed" {
  blank = Post { ..post_by("ada"), text: "\u{200b}" }
  expect not is_allowed("ada", state => {
    add_post(edit state, "ada")
    state.posts.put(3, blank)
  })

  is_removal = each(true, false)
  expect is_allowed_after(state => state.posts.put(2, blank), "ada", roles.member, state => {
    if not is_removal { return add_reaction(edit state, "ada") }
    state.posts.remove(2)
    state.standings.remove(2)
  })
}

test "a member has at most 10,000 posts" {
  expect is_allowed("ada", state => for _ in 1..10_000 { add_post(edit state, "ada") })
  expect not is_allowed("ada", state => for _ in 1..10_001 { add_post(edit state, "ada") })
}

test "a member can change only their own devices" {
  phone = Private("ada", Device(30))
  expect is_allowed("ada", state => state.devices.put(("ada", "itel"), phone))
  expect not is_allowed("bayo", state => state.devices.put((each("ada", "bayo"), "itel"), phone))
  expect not is_allowed("bayo", state => state.devices.remove(("ada", "tecno")))
}

test "a member's limits can't rise to over 400 in all, but may stay there or fall" {
  (others, was, now) = (each(200, 201, 400), each(1, 200), each(1, 199, 200))
  allowed = is_allowed_after(
    state => {
      state.devices.put(("ada", "itel"), Private("ada", Device(was)))
      state.devices.put(("ada", "tecno"), Private("ada", Device(others / 2)))
      state.devices.put(("ada", "nokia"), Private("ada", Device(others - others / 2)))
      state.devices.put(("bayo", "itel"), Private("bayo", Device(200)))
    },
    "ada",
    roles.member,
    state => state.devices.put(("ada", "itel"), Private("ada", Device(now))),
  )

  expect allowed == (others + now <= 400 or now <= was)
}

test "a post is ranked for as long as it's stored" {
  expect not is_allowed("ada", state => state.posts.remove(2))
  expect not is_allowed("ada", state => state.standings.remove(2))
}

test "a post's count is the number of its reactions" {
  expect not is_allowed("bayo", state => state.reactions.insert((2, "bayo"), Reaction {}))
  expect not is_allowed("bayo", state => state.standings.put(2, Standing {
    ..new_standing(),
    reactions: 1,
  }))
}

test "a member can change only their own reactions" {
  expect is_allowed("bayo", state => add_reaction(edit state, "bayo"))
  expect not is_allowed("ada", state => add_reaction(edit state, "bayo"))
}

test "nobody else can take a reaction back while its post is stored" {
  member = each("ada", "bayo", "")
  allowed = is_allowed_after(
    state => add_reaction(edit state, "bayo"),
    member,
    roles.moderator,
    state => {
      state.reactions.remove((2, "bayo"))
      state.standings.put(2, new_standing())
    },
  )

  expect allowed == (member == "bayo")
}

test "a member has at most 100,000 reactions" {
  count = each(100_000, 100_001)
  allowed = is_allowed("bayo", state => {
    for id in 3..count + 3 { state.reactions.insert((id, "bayo"), Reaction {}) }
  })

  expect allowed == (count == 100_000)
}

test "a member can change only their own topics" {
  followed = Private("ada", Interests { topics: ["sport"] })
  expect is_allowed("ada", state => state.interests.put("ada", followed))
  expect not is_allowed("bayo", state => state.interests.put(each("ada", "bayo"), followed))
  expect not is_allowed("bayo", state => state.interests.remove("ada"))
}

test "only its author or a moderator can remove a post" {
  (member, role) = (each("ada", "bayo", ""), each(roles.member, roles.moderator, roles.admin))
  allowed = is_allowed_after(_ => {}, member, role, state => {
    state.posts.remove(2)
    state.standings.remove(2)
  })

  expect allowed == (member == "ada" or role != roles.member)
}

test "a banned member adds no post and no reaction" {
  banned = each("ada", "bayo")
  is_post = each(true, false)
  allowed = is_allowed_after(
    state => state.bans.put(banned, Ban {}),
    "bayo",
    roles.member,
    state => {
      if is_post { add_post(edit state, "bayo") } else { add_reaction(edit state, "bayo") }
    },
  )

  expect allowed == (banned != "bayo")
}

test "only a moderator can ban or lift a ban" {
  (member, role) = (each("ada", "bayo", ""), each(roles.member, roles.moderator, roles.admin))
  is_lift = each(true, false)
  allowed = is_allowed_after(state => state.bans.put("bayo", Ban {}), member, role, state => {
    if is_lift { state.bans.remove("bayo") } else { state.bans.put("chidi", Ban {}) }
  })

  expect allowed == (role != roles.member)
}
