// Terms and lemmas for the proof of patch.stet.
part of patch

// Positions in a feed of `count` posts, none of them twice.
spec fn are_ranks(ranks: [Size?], count: Int) -> Bool {
  every j in 0..ranks.size {
    if ranks[j] is some(rank) {
      rank < count and every i in 0..j { ranks[i] != ranks[j] }
    }
  }
}

spec fn staying(ranks: [Size?]) -> [Size] { ranks.filter_map(rank => rank) }

spec fn leaving(ranks: [Size?]) -> Int { ranks.count(rank => rank is none) }

// The phone has the feed's post for each rank, and any post at all where there's none.
spec fn shows(phone: [Card], ranks: [Size?], feed: [Card]) -> Bool {
  phone.size == ranks.size and every i in 0..ranks.size {
    if ranks[i] is some(rank) { rank < feed.size and phone[i] == feed[rank] }
  }
}

// `steps` take any phone from `ranks` to `shown`, within the limit.
spec fn leads_to(ranks: [Size?], steps: [Step], shown: [Size?], feed: [Card], limit: Int) -> Bool {
  every phone: [Card] {
    if shows(phone, ranks, feed) {
      replay(phone, steps, limit) is some(after) and shows(after, shown, feed)
    }
  }
}

spec fn inserts_only_others(steps: [Step], ranks: [Size?], feed: [Card]) -> Bool {
  every step in steps {
    if step is :insert(_, card) {
      any rank in 0..feed.size { card == feed[rank] and not ranks.has(rank) }
    }
  }
}

// The settled posts are all shown, and in the feed's order, though others may be between them.
spec fn is_settled(shown: [Size?], settled: [Size], count: Int) -> Bool {
  are_ranks(shown, count)
    and settled.all_distinct(rank => rank)
    and (every rank in settled { shown.has(rank) })
    and every j in 0..shown.size {
      every i in 0..j {
        if shown[i] is some(a) and shown[j] is some(b) and settled.has(a) and settled.has(b) {
          a < b
        }
      }
    }
}

proof fn staying_are_ranks(ranks: [Size?], count: Int) {
  require are_ranks(ranks, count)
  claim staying(ranks).size == ranks.size - leaving(ranks)
  claim staying(ranks).all_distinct(rank => rank)
  claim every rank: Size { staying(ranks).has(rank) == ranks.has(rank) }

  if ranks.size > 0 { staying_are_ranks(ranks[..ranks.size - 1], count) }
}

// The posts that stay fill the feed just when every rank is among them.
proof fn staying_fit(ranks: [Size?], count: Size) {
  require are_ranks(ranks, count)
  claim staying(ranks).size == ranks.size - leaving(ranks) <= count
  claim (staying(ranks).size == count) == every rank in 0..count { ranks.has(rank) }

  staying_are_ranks(ranks, count)
  pigeonhole_in_range(staying(ranks), rank => rank, 0, count)
  if every rank in 0..count { ranks.has(rank) } {
    pigeonhole(range_list(0, count), rank => rank, staying(ranks).map(rank => Int(rank)))
  }
}

proof fn run_is_settled(ranks: [Size?], run: [Size], count: Int) {
  require are_ranks(ranks, count), is_run(staying(ranks), run)
  claim is_settled(ranks, run.map(at => staying(ranks)[at]), count)

  staying_are_ranks(ranks, count)
}

proof fn placed(shown: [Size?], settled: [Size], to: Int, rank: Size, count: Int) {
  require is_settled(shown, settled, count),
    0 <= to <= shown.size,
    rank < count,
    not shown.has(rank)
  require if to == 0 {
    rank == 0
  } else {
    shown[to - 1] is some(above) and above == rank - 1 and settled.has(above)
  }

  claim is_settled(with_inserted(shown, to, some(rank)), settled + [rank], count)
  claim every other in shown { with_inserted(shown, to, some(rank)).has(other) }
}

// Once every post is settled and the others are gone, each is at its own rank.
proof fn all_settled(shown: [Size?], settled: [Size], count: Size) {
  require is_settled(shown, settled, count), every rank in 0..count { settled.has(rank) }
  require leaving(shown) == 0
  claim shown.size == count and settled.size <= count and every i in 0..count { shown[i] == i }

  staying_fit(shown, count)
  pigeonhole_in_range(settled, rank => rank, 0, count)
  prove every i in 0..count { i < shown.size and shown[i] == i }
}

// The posts that the phone lacks, among the feed's first `count`.
spec fn new_cards(ranks: [Size?], feed: [Card], count: Int) -> [Card] {
  if count <= 0 or count > feed.size { return [] }
  above = new_cards(ranks, feed, count - 1)
  if ranks.any(each => each is some(rank) and rank == count - 1) {
    above
  } else {
    above + [feed[count - 1]]
  }
}

proof fn new_cards_are(ranks: [Size?], held: [Seen], feed: [Card], count: Size) {
  require count <= feed.size
  require every rank in 0..count {
    ranks.has(rank) == held.any(seen => seen.id == feed[rank].id)
  }

  claim new_cards(ranks, feed, count)
    == feed[..count].filter(card => not held.any(seen => seen.id == card.id))

  if count > 0 { new_cards_are(ranks, held, feed, count - 1) }
}

// Each removal is from a full phone, and an insert is next.
spec fn only_makes_room(size: Int, steps: [Step], limit: Int) -> Bool {
  every at in 0..steps.size {
    if steps[at] is :remove(_) {
      size_after(size, steps[..at]) == limit and steps.get(at + 1) is some(:insert(_, _))
    }
  }
}

spec fn ends_with_removals(steps: [Step], start: [Step]) -> Bool {
  start.is_prefix_of(steps) and every at in start.size..steps.size { steps[at] is :remove(_) }
}

proof fn room_made(size: Int, before: [Step], steps: [Step], limit: Int) {
  require only_makes_room(size, before, limit), before.is_prefix_of(steps)
  require every at in before.size..steps.size {
    if steps[at] is :remove(_) {
      at == before.size
        and size_after(size, before) == limit
        and steps.get(at + 1) is some(:insert(_, _))
    }
  }

  claim only_makes_room(size, steps, limit)
}

proof fn removed_last(size: Int, start: [Step], steps: [Step], limit: Int, end: Int) {
  require only_makes_room(size, start, limit), ends_with_removals(steps, start)
  require size_after(size, steps) == end
  claim removes_late(size, steps, limit)
  claim never_holds_under(size, steps, fewest_held(size, end, limit))
}

// Steps that neither add nor remove a post can go first.
proof fn after_updates(size: Int, updates: [Step], rest: [Step], limit: Int, least: Int) {
  require every step in updates { step is not :insert(_, _) | :remove(_) }
  require removes_late(size, rest, limit), never_holds_under(size, rest, least)
  claim removes_late(size, updates + rest, limit), never_holds_under(size, updates + rest, least)
  claim inserted_by(updates + rest) == inserted_by(rest)
}
