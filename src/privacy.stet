// Proves that what a member is shown doesn't depend on anyone else's phones or topics. Nothing
// calls this code. A new route that reads private rows needs a function here.
import error
import server/private_rows { Private }
import ./access { Viewer }
import ./device { Device }
import ./devices { devices_of }
import ./plan { Plan, plan_sync }
import ./ranking { Interests }
import ./state { State }

// Any change to one of a member's private rows. A sync and new settings both replace a device's
// row, and none removes it.
pub type Secret = device(name: Text, row: Private<Device>?) | interests(row: Private<Interests>?)

fn change(edit state: State, owner: Str, secret: Secret) {
  match secret {
    :device(name, some(row)) => state.devices.put((owner, name), row)
    :device(name, none) => state.devices.remove((owner, name))
    :interests(some(row)) => state.interests.put(owner, row)
    :interests(none) => state.interests.remove(owner)
  }
}

// These are all that the routes for one device, and for topics, read.
pub fn own_rows_ignore_others(
  edit state: State,
  viewer: Viewer,
  name: Str,
  owner: Str,
  secret: Secret,
) -> ProofOnly<Bool> fails nothing {
  claim result

  if owner == viewer.id() { return proof_only(true) }
  before = (access.device(state, viewer, name), access.interests(state, viewer))
  change(edit state, owner, secret)
  after = (access.device(state, viewer, name), access.interests(state, viewer))
  proof_only(identical(before, after))
}

pub fn device_list_ignores_others(
  edit state: State,
  viewer: Viewer,
  owner: Str,
  secret: Secret,
) -> Bool fails nothing {
  claim result

  if owner == viewer.id() { return true }
  before = devices_of(state, viewer)
  keys = state.devices.keys_in(:under(viewer.id()))
  change(edit state, owner, secret)
  keys_after = state.devices.keys_in(:under(viewer.id()))
  prove every key in keys { keys_after.has(key) }
  prove every key in keys_after { keys.has(key) }
  proof same_members_sorted(keys, keys_after, (a, b) => a < b)
  prove every key in keys {
    identical(access.device(state, viewer, key.1), access.device(old state, viewer, key.1))
  }

  before == devices_of(state, viewer)
}

type Outcome = planned(Plan) | refused(error.Error)

fn sync_outcome(edit state: State, viewer: Viewer, name: Str, have: Str, new_name: Str) -> Outcome {
  plan = plan_sync(edit state, viewer, name, have, new_name) catch refusal {
    return :refused(refusal)
  }

  :planned(plan)
}

pub fn sync_ignores_others(
  edit state: State,
  viewer: Viewer,
  name: Str,
  have: Str,
  new_name: Str,
  owner: Str,
  secret: Secret,
) -> ProofOnly<Bool> fails nothing {
  claim result

  if owner == viewer.id() { return proof_only(true) }

  var other = copy state

  // allow(lost-edit): `other` is only a second world to compare with.
  change(edit other, owner, secret)
  before = sync_outcome(edit state, viewer, name, have, new_name)

  after = sync_outcome(edit other, viewer, name, have, new_name)
  proof_only(identical(before, after))
}
