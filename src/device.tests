fn list_of(ids: [Int]) -> List<Seen> { ids.map(id => Seen { id, reactions: 0 }) }

test "a list that's sent again keeps its name, and becomes the newest" {
  var device = Device(3)
  expect device.remember(list_of([1, 2]), "a") == "a"
  expect device.remember(list_of([2, 1]), "b") == "b"
  expect device.remember(list_of([1, 2]), "c") == "a"
  expect device.versions.keys() == ["b", "a"]
}

test "the version that was last named is kept, along with the latest seven others" {
  var device = Device(3)
  for id in 0..20 {
    device.note_named(if id == 3 { "v2" } else { "unknown" })
    _ = device.remember(list_of([id]), "v{id}")
  }

  expect device.versions.keys() == ["v2", "v13", "v14", "v15", "v16", "v17", "v18", "v19"]
}

test "a lower limit forgets only the versions that don't fit" {
  var device = Device(3)
  _ = device.remember(list_of([1, 2]), "short")
  _ = device.remember(list_of([1, 2, 3]), "long")
  device.set_limit(2)
  expect device.versions.keys() == ["short"]
}
