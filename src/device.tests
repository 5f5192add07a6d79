fn list_of(ids: [Int]) -> List<Seen> { ids.map(id => Seen { id, reactions: 0 }) }

test "a list that's sent again keeps its name, and becomes the newest" {
  var device = Device(3)
  expect device.remember(list_of([1, 2]), "a", in_use: "") == "a"
  expect device.remember(list_of([2, 1]), "b", in_use: "a") == "b"
  expect device.remember(list_of([1, 2]), "c", in_use: "b") == "a"
  expect device.versions.keys() == ["b", "a"]
}

test "the version in use is kept, along with the latest seven others" {
  var device = Device(3)
  for id in 0..20 { _ = device.remember(list_of([id]), "v{id}", in_use: "v2") }
  expect device.versions.keys() == ["v2", "v13", "v14", "v15", "v16", "v17", "v18", "v19"]
}

test "a lower limit forgets only the versions that don't fit" {
  var device = Device(3)
  _ = device.remember(list_of([1, 2]), "short", in_use: "")
  _ = device.remember(list_of([1, 2, 3]), "long", in_use: "")
  device.set_limit(2)
  expect device.versions.keys() == ["short"]
}
