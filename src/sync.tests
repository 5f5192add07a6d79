// A forgotten device leaves no record of its versions, so only chance keeps an old name from coming
// to mean a new list.
test "version names are 11 characters long, and don't repeat" {
  var names = Set<Text>()
  for _ in 0..20_000 {
    name = new_version_name()
    expect name.size == 11
    names.add(name)
  }

  expect names.size == 20_000
}
