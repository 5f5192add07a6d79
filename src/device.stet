// What the service knows about one phone.
import server/store
import ./card { is_slug }

pub type DeviceName = Text where is_slug(it)

// How many posts a phone can hold.
pub type Limit = Int where 1 <= it <= 200

pub type Device { pub readonly limit: Limit }
pub Device is store.Row

pub fn Device.new(limit: Limit) -> Device { Device { limit } }

pub fn Device.set_limit(edit self, limit: Limit) { @limit = limit }
