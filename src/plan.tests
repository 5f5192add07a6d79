import random
import server/saved_state
import ./card { Seen }
import ./device { Device }
import ./ranking { Standing }
import ./state { Post }

test "a phone isn't current just because its unknown version has the name that's drawn next" {
  var state = State {}
  ada = access.writer_for(saved_state.fake_tx("ada", Moment.epoch()))
  access.save_device(edit state, ada, "itel", Device(3))
  first = plan_sync(edit state, ada, "itel", have: "v1", new_name: "v1")
  expect first.held is none and not first.is_current()
  expect plan_sync(edit state, ada, "itel", have: first.version, new_name: "v2").is_current()
}

// The feed is one post with one of twelve counts, so it often goes back to an earlier list. A
// request may name any version that was ever sent, as a late one would.
test "a device keeps the last seven versions that were sent, and at most eight" (seed: u32) {
  var state = State {}, rng = random.new(seed)
  ada = access.writer_for(saved_state.fake_tx("ada", Moment.epoch()))
  access.save_device(edit state, ada, "itel", Device(1))
  state.posts.insert(1, Post { author_id: "ada", author_name: "ada", text: "hi" })
  var sent = List<Text>()
  for turn in 0..60 {
    state.standings.put(1, Standing {
      topic: "news",
      posted_at: Moment.epoch(),
      reactions: rng.below(12),
    })

    plan = plan_sync(edit state, ada, "itel", have: rng.choice(sent) else "", new_name: "v{turn}")
    if not plan.is_current() {
      sent.retain(version => version != plan.version)
      sent.push(plan.version)
    }

    device = access.device(state, ada, "itel") else panic("it was saved")
    expect sent.last_items(7).all(version => device.versions.has(version))
    expect device.versions.size == min(sent.size, 8)
  }
}

// The feed keeps changing, and most syncs name no version or an unknown one. Each is checked
// against the stored row, so a change that isn't saved doesn't count.
test "a device keeps the version that was last named, for as long as it fits" (seed: u32) {
  var state = State {}, rng = random.new(seed)
  ada = access.writer_for(saved_state.fake_tx("ada", Moment.epoch()))
  access.save_device(edit state, ada, "itel", Device(2))
  for id in 1..=2 {
    state.posts.insert(id, Post { author_id: "ada", author_name: "ada", text: "hi" })
    state.standings.insert(id, Standing { topic: "news", posted_at: Moment.epoch() })
  }

  var sent = List<Text>(), named: (Text, List<Seen>)? = none
  for turn in 0..100 {
    var device = access.device(state, ada, "itel") else panic("it was saved")
    expect device.versions.size <= 8
    if named is some((version, list)) { expect device.versions.get(version) == list }

    if rng.below(4) > 0 {
      _ = state.standings.update(1, it => { it.reactions = rng.below(40) })
    }

    have = match rng.below(16) {
      0 => copy (sent.last() else "")  // The phone may be current.
      1 => copy (rng.choice(sent) else "")
      2 => {
        device.set_limit(1 + rng.below(2))
        if named is some((_, list)) and list.size > device.limit { named = none }
        access.save_device(edit state, ada, "itel", device)
        continue
      }
      3..=8 => "nonsense"
      else => ""
    }

    if device.versions.get(have) is some(list) { named = (have, list) }
    sent.push(plan_sync(edit state, ada, "itel", have, new_name: "v{turn}").version)
  }
}
