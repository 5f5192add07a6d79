// Finds the most posts that can stay where they are while the others move around them.

// A run is some positions in `ranks`, from left to right, whose ranks rise. It may have gaps.
pub spec fn is_run(ranks: [Size], run: [Size]) -> Bool {
  (every at in run { at < ranks.size }) and every a in 0..run.size {
    every b in a + 1..run.size { run[a] < run[b] and ranks[run[a]] < ranks[run[b]] }
  }
}

// The longest run that ends at some position: its length, and the position before its last.
data Ending { length: Size, previous: Size? }

// Returns a longest run. This takes quadratic time, which suits a list that fits on a phone.
pub fn longest_run(ranks: [Size]) -> List<Size> {
  claim is_run(ranks, result)
  claim every other: [Size] {
    if is_run(ranks, other) { other.size <= result.size }
  }

  var endings = List<Ending>()
  for at in 0..ranks.size { endings.push(best_ending(ranks, endings)) }

  var at = endings.find_max_by(ending => ending.length) else return []
  spec longest = endings[at].length
  prove every other: [Size] {
    if is_run(ranks, other) { other.size <= longest }
  } by {
    if is_run(ranks, other) and other.size > 0 {
      none_longer(ranks, endings, other, other.size - 1)
    }
  }

  var run: List<Size> = [at]
  while endings[at].previous is some(previous) {
    invariant at < ranks.size and run.size > 0 and run[0] == at
    invariant is_run(ranks, run) and run.size + endings[at].length == longest + 1

    at = previous
    run.insert(0, at)
  }

  run
}

// Returns the Ending for the first position that doesn't have one yet.
fn best_ending(ranks: [Size], endings: [Ending]) -> Ending {
  require endings.size < ranks.size
  proved require every ending in endings { ending.length <= endings.size }
  claim result.length <= endings.size + 1
  claim is_best(ranks, endings, endings.size, result)

  rank = ranks[endings.size]
  var best = Ending { length: 1, previous: none }
  for at, ending in endings {
    if ranks[at] < rank and ending.length >= best.length {
      best = Ending { length: ending.length + 1, previous: at }
    }
  }

  best
}

spec fn extends(ranks: [Size], endings: [Ending], at: Int, ending: Ending) -> Bool {
  match ending.previous {
    some(i) => i < at and ranks[i] < ranks[at] and ending.length == endings[i].length + 1
    none => ending.length == 1
  }
}

spec fn is_best(ranks: [Size], endings: [Ending], at: Int, ending: Ending) -> Bool {
  extends(ranks, endings, at, ending) and every i in 0..at {
    if ranks[i] < ranks[at] { endings[i].length < ending.length }
  }
}

// Lengths rise along any run, so its nth position ends a run that's longer than n.
proof fn none_longer(ranks: [Size], endings: [Ending], run: [Size], n: Int) {
  require endings.size == ranks.size, is_run(ranks, run), 0 <= n < run.size
  require every i in 0..ranks.size { is_best(ranks, endings, i, endings[i]) }
  claim endings[run[n]].length > n

  if n > 0 { none_longer(ranks, endings, run, n - 1) }
}
