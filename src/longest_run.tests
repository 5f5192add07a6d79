expect longest_run([]) == []
expect longest_run([0, 1, 2]) == [0, 1, 2]
expect longest_run([2, 1, 0]).size == 1

// The first post fell to the bottom, so it's the one to move, and not all of the others.
expect longest_run([3, 0, 1, 2]) == [1, 2, 3]

// A run may have gaps.
expect longest_run([0, 5, 1, 4, 2, 3]) == [0, 2, 4, 5]

type Rank = Int where 0 <= it < 10

test "it's as long as the best of every choice of positions" (drawn: [Rank]) {
  ranks: List<Size> = drawn.first_items(9).map(rank => Size(rank))
  var longest = 0
  for choice in 0..(1 << ranks.size) {
    var chosen = List<Size>()
    for at, rank in ranks {
      if ((choice >> at) & 1) == 1 { chosen.push(rank) }
    }

    if rises(chosen) { longest = max(longest, chosen.size) }
  }

  run = longest_run(ranks)
  expect run.size == longest and rises(run) and rises(run.map(at => ranks[at]))
}

fn rises(numbers: [Size]) -> Bool {
  every i in 1..numbers.size { numbers[i - 1] < numbers[i] }
}
