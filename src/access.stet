// Who may do what. Handlers look inside private rows only through these functions.
import server/http
import server/private_rows { Private, Reader }
import server/saved_state { Tx }
import ./device { Device }
import ./ranking { Interests }
import ./roles
import ./state { Post, State }

// Who is asking. The field is private, so that handlers can't read a row themselves.
pub check Viewer { reader: Reader }

pub fn viewer_for(caller: http.SignedIn<Text>) -> Viewer {
  claim result.reader.owner == caller.id

  Viewer { reader: private_rows.read_as(caller.id) }
}

// Who a change is for, which a handler can't set.
pub fn writer_for(tx: Tx) -> Viewer {
  claim result.reader.owner == tx.user_id

  Viewer { reader: private_rows.read_as(tx.user_id) }
}

pub fn Viewer.id(self) -> Str {
  claim result == @reader.owner

  @reader.owner
}

// Returns none if the row is someone else's.
fn read_device(viewer: Viewer, stored: Private<Device>) -> Device? {
  claim if result is not none { stored.owner == viewer.reader.owner }

  stored.read(viewer.reader)
}

// Each member names their own devices, so one name can't lead to someone else's.
pub fn device(state: State, viewer: Viewer, name: Str) -> Device? {
  claim match state.devices.row((viewer.reader.owner, name)) {
    some(stored) => identical(result, stored.read(viewer.reader))
    none => result is none
  }

  read_device(viewer, try state.devices.get((viewer.id(), name)))
}

pub fn save_device(edit state: State, viewer: Viewer, name: Str, take changed: Device) {
  state.devices.put((viewer.id(), name), Private(viewer.id(), changed))
}

pub fn interests(state: State, viewer: Viewer) -> Interests {
  claim match state.interests.row(viewer.reader.owner) {
    some(stored) => stored.read(viewer.reader) == some(result)
    none => result.topics.is_empty()
  }

  stored = state.interests.get(viewer.id()) else return Interests {}
  stored.read(viewer.reader) else panic("a member's interests are stored under their own id")
}

pub fn save_interests(edit state: State, viewer: Viewer, take changed: Interests) {
  state.interests.put(viewer.id(), Private(viewer.id(), changed))
}

pub fn may_remove(tx: Tx, post: Post) -> Bool {
  post.author_id == tx.user_id or tx.role >= roles.moderator
}
