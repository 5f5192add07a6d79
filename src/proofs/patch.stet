// Terms and lemmas for the proof of patch.stet.
part of patch

// Positions in a feed of `count` posts, none of them twice.
spec fn are_ranks(ranks: [Size], count: Int) -> Bool {
  (every rank in ranks { rank < count }) and ranks.all_distinct(rank => rank)
}

spec fn cards_at(ranks: [Size], feed: [Card]) -> [Card] {
  ranks.map(rank => feed.get(rank)
    else Card { id: 0, reactions: 0, author: "", topic: "", time: 0, text: "" })
}

spec fn inserts_only_others(steps: [Step], ranks: [Size], feed: [Card]) -> Bool {
  every step in steps {
    if step is :insert(_, card) {
      any rank in 0..feed.size { card == feed[rank] and not ranks.has(rank) }
    }
  }
}

// The settled posts are all shown, and in the feed's order, though others may be between them.
spec fn is_settled(shown: [Size], settled: [Size], count: Int) -> Bool {
  are_ranks(shown, count)
    and are_ranks(settled, count)
    and (every rank in settled { shown.has(rank) })
    and every j in 0..shown.size {
      every i in 0..j {
        if settled.has(shown[i]) and settled.has(shown[j]) { shown[i] < shown[j] }
      }
    }
}

proof fn placed(shown: [Size], settled: [Size], to: Int, rank: Size, count: Int) {
  require is_settled(shown, settled, count),
    0 <= to <= shown.size,
    rank < count,
    not shown.has(rank)
  require if to == 0 { rank == 0 } else { shown[to - 1] == rank - 1 and settled.has(shown[to - 1]) }
  claim is_settled(with_inserted(shown, to, rank), settled + [rank], count)
  claim every other in shown { with_inserted(shown, to, rank).has(other) }
}

// Once every post is settled, each is at its own rank.
proof fn all_settled(shown: [Size], settled: [Size], count: Size) {
  require is_settled(shown, settled, count), every rank in 0..count { settled.has(rank) }
  claim shown.size == count and settled.size <= count and every i in 0..count { shown[i] == i }

  pigeonhole_in_range(settled, rank => rank, 0, count)
  pigeonhole_in_range(shown, rank => rank, 0, count)
  prove every i in 0..count { i < shown.size and shown[i] == i }
}
