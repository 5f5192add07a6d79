// One post at `first`, and the other 119 ten minutes later.
fn at_limit(first: Moment) -> RecentPosts {
  var recent = RecentPosts {}
  recent.add(first)
  for _ in 1..120 { recent.add(first + 10m) }
  recent
}

test "each post counts for exactly an hour" {
  first = Moment.epoch()
  var recent = at_limit(first)
  expect recent.add(first + 1h - 1us) fails error.Error { status: 429, .. }
  recent.add(first + 1h)
  expect recent.add(first + 1h) fails error.Error { status: 429, .. }
}

test "the limit outlasts a small correction of the clock, but not a large one" {
  first = Moment.epoch() + 1_000h
  var recent = at_limit(first)
  expect recent.add(first - 1m) fails error.Error { status: 429, .. }
  recent.add(first - 24h)
}
