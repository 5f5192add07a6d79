// The part of a sync that reads and changes the stored data.
import error
import ./access { Viewer }
import ./card { Card, Seen }
import ./device { Limit }
import ./feed { current_feed, is_cut_to, is_feed }
import ./patch { is_remembered_as }
import ./state { State }

// All that a reply is made from, as it was at one moment. `held` is the list that `have` names, and
// `version` is the name of `feed`.
pub data Plan { have: Text, held: List<Seen>?, version: Text, feed: List<Card>, limit: Limit }

pub fn Plan.is_current(self) -> Bool {
  claim result == (@held is some(held) and is_list_of(held, @feed))

  @held == some(@feed.map(card => card.seen()))
}

// `list` has the ids, counts and cuts of `cards`, in order.
pub spec fn is_list_of(list: [Seen], cards: [Card]) -> Bool {
  list.size == cards.size and every i in 0..list.size {
    list[i].id == cards[i].id
      and list[i].reactions == cards[i].reactions
      and list[i].left_out == cards[i].left_out
  }
}

// `phone` is what a phone holds if it was sent `list`, now or at any earlier time.
pub spec fn was_sent(phone: [Card], list: [Seen], state: State) -> Bool {
  is_list_of(list, phone) and every card in phone { state.could_have_sent(card) }
}

pub fn plan_sync(edit state: State, viewer: Viewer, name: Str, have: Str, new_name: Str) -> Plan {
  claim succeeds == (access.device(old state, viewer, name) is not none)

  // It starts from the list that the phone named, and ends at this reader's feed.
  claim if succeeds {
    access.device(old state, viewer, name) is some(was)
      and result.have == have
      and result.held == was.versions.get(have)
      and result.limit == was.limit
      and is_feed(result.feed, old state, access.interests(old state, viewer), was.limit)
      and every card in result.feed { is_cut_to(card, was.preview, old state) }
  }

  // A phone that holds that list meets the condition of `patch_json`'s claim. And if it's told that
  // it's current, it has exactly the feed.
  claim if succeeds and result.held is some(held) {
    every phone: [Card] {
      if was_sent(phone, held, old state) {
        is_remembered_as(phone, held, result.feed) and result.is_current() == (phone == result.feed)
      }
    }
  }

  // The feed is saved under the name that the phone is told, so the next sync can start from it.
  claim if succeeds and (old state).is_valid() {
    access.device(state, viewer, name) is some(now)
      and now.versions.get(result.version) is some(list)
      and was_sent(result.feed, list, state)
  }

  // No setting changes, and no other name comes to mean another list.
  claim if access.device(old state, viewer, name) is some(was) {
    access.device(state, viewer, name) is some(now)
      and now.limit == was.limit
      and now.preview == was.preview
      and every version, list in now.versions {
        version == new_name or was.versions.get(version) == some(list)
      }
  }

  // The reply may be lost, so the version that the phone last named is kept. That's `have`, if it's
  // remembered.
  claim if access.device(old state, viewer, name) is some(was) {
    access.device(state, viewer, name) is some(now)
      and now.last_named == (if was.versions.has(have) { have } else { was.last_named })
      and if was.versions.get(now.last_named) is some(list) {
        now.versions.get(now.last_named) == some(list)
      } else {
        true
      }
  }

  // It leaves no trace outside this device's row.
  claim identical(state, State { ..old state, devices: state.devices })
  claim state.devices.differs_only_at((old state).devices, (viewer.id(), name))

  var device = error.found(access.device(state, viewer, name))
  feed = current_feed(state, access.interests(state, viewer), device.limit, device.preview)

  // The next sync relies on this, and stating it here keeps the proof quick.
  prove if state.is_valid() {
    every card in feed { state.could_have_sent(card) }
  }

  held = copy device.versions.get(have)
  saved_names = device.version_names()
  device.note_named(have)
  posts = feed.map(card => card.seen())
  version = if held == some(posts) { copy have } else { device.remember(posts, new_name) }
  plan = Plan { have, held, version, feed, limit: device.limit }

  // A sync changes no setting and gives no name another list, so the row has changed only if its
  // names have. A phone that's asking again, while it's current or for a lost reply, costs no
  // write.
  if device.version_names() != saved_names { access.save_device(edit state, viewer, name, device) }

  plan
}
