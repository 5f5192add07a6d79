// What the service knows about one phone: its settings, and the lists that it may be holding.
import server/store
import ./card { is_slug, Seen }

pub type DeviceName = Text where is_slug(it)

// How many posts a phone can hold.
pub type Limit = Int where 1 <= it <= 200

// How many bytes of each text a phone takes.
pub type Preview = Int where 20 <= it <= 2_000

const max_versions = 8

pub type Device {
  pub readonly limit: Limit,
  pub preview: Preview? = none,  // none for whole texts
  pub readonly versions: Map<Text, List<Seen>> = Map(),  // by name, in the order last offered
  pub readonly last_named: Text = "",  // the last remembered version that the phone said it held
}
  // A patch never starts from a list that's already too long for the phone.
  claim every _, posts in @versions { posts.size <= @limit }

pub Device is store.Row

pub fn Device.new(limit: Limit) -> Device { Device { limit } }

// The order matters, since it decides which version is dropped next. Comparing two Devices would
// miss that, as `==` ignores a Map's order.
pub data VersionNames { oldest_first: List<Text>, last_named: Text }

pub fn Device.version_names(self) -> VersionNames {
  VersionNames { oldest_first: @versions.keys(), last_named: @last_named }
}

// Forgets the versions that no longer fit, so a phone that names one gets a whole list.
pub fn Device.set_limit(edit self, limit: Limit) {
  claim @limit == limit and @preview == old @preview and @last_named == old @last_named
  claim every name: Text {
    @versions.get(name)
      == if (old @versions).get(name) is some(posts) and posts.size <= limit {
        some(posts)
      } else {
        none
      }
  }

  @versions.retain((_, posts) => posts.size <= limit)
  @limit = limit
}

// A phone that names no version, or an unknown one, may still hold the last one that it named.
pub fn Device.note_named(edit self, have: Str) {
  if @versions.has(have) { @last_named = have }
}

// Returns the name of the version that has `posts`, which is `new_name` unless there's one already.
// Either way it becomes the newest, since the phone may be about to hold it.
//
// The version that the phone last named is never dropped to make room, so the phone can still be
// sent a patch however many replies are lost or refused.
pub fn Device.remember(edit self, take posts: List<Seen>, new_name: Str) -> Text {
  require posts.size <= @limit, not @versions.has(new_name)
  proved require posts.all_distinct(seen => seen.id)
  claim @versions.get(result) == some(old posts)
    and @limit == old @limit
    and @preview == old @preview
    and @last_named == old @last_named
  claim result == new_name or @versions == old @versions
  claim if (old @versions).has(@last_named) { @versions.has(@last_named) }

  // A name never comes to mean another list.
  claim every name, listed in @versions {
    name == new_name or (old @versions).get(name) == some(listed)
  }

  version = copy (@versions.keys().first_where(name => @versions[name] == posts) else new_name)
  if @versions.has(version) {
    @versions.retain((name, _) => name != version)
  } else if @versions.size >= max_versions {
    oldest =
      @versions.keys().first_where(name => name != @last_named) else panic("there are several")
    @versions.retain((name, _) => name != oldest)
  }

  @versions[version] = posts
  version
}
