// The routes for registering phones.
import error
import json { Json }
import server/http { Request, Response, SignedIn }
import server/verbs { Verbs }
import ./access { Viewer }
import ./device { Device, DeviceName, Limit, Preview }
import ./state { database, State }

pub fn add_routes(edit router: http.Router<Text>) {
  router.read("GET /devices", list)
  router.write("PUT /devices/:name", register)
  router.write("DELETE /devices/:name", forget)
}

pub data Listed is Json { name: Text, limit: Int, preview: Int? }
pub data Devices is Json { devices: List<Listed> }

fn list(caller: SignedIn<Text>, request: Request) -> Devices {
  database.read(request, state => devices_of(state, access.viewer_for(caller)))
}

pub fn devices_of(state: State, viewer: Viewer) -> Devices {
  devices = state.devices.keys_in(:under(viewer.id())).map(((_, name)) => {
    device = access.device(state, viewer, name) else panic("a device is under its owner's id")
    Listed { name, limit: device.limit, preview: device.preview }
  })

  Devices { devices }
}

data Capacity { limit: Limit, preview: Preview? }
Capacity is Json { null_is_none = false }

// Adds a device, or changes its limit and preview.
fn register(caller: SignedIn<Text>, request: Request, name: DeviceName, new: Capacity) -> Response {
  database.write(request, caller, (state, tx) => {
    viewer = access.writer_for(tx)
    var device = access.device(state, viewer, name) else Device(new.limit)
    device.set_limit(new.limit)
    device.preview = new.preview
    access.save_device(edit state, viewer, name, device)
    http.empty(204)
  })
}

fn forget(caller: SignedIn<Text>, request: Request, name: DeviceName) -> Response {
  database.write(request, caller, (state, tx) => {
    viewer = access.writer_for(tx)
    _ = error.found(access.device(state, viewer, name))
    state.devices.remove((viewer.id(), name))
    http.empty(204)
  })
}
