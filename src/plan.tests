import server/saved_state
import ./device { Device }

test "a phone isn't current just because its unknown version has the name that's drawn next" {
  var state = State {}
  ada = access.writer_for(saved_state.fake_tx("ada", Moment.epoch()))
  access.save_device(edit state, ada, "itel", Device(3))
  first = plan_sync(edit state, ada, "itel", have: "v1", new_name: "v1")
  expect first.held is none and not first.is_current()
  expect plan_sync(edit state, ada, "itel", have: first.version, new_name: "v2").is_current()
}
