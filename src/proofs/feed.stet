// Terms and lemmas for the proof of feed.stet.
part of feed

spec fn is_best_first(best: [Entry]) -> Bool {
  every j in 0..best.size {
    every i in 0..j { best[i] > best[j] }
  }
}

// Up to `limit` stored posts with their true scores, best first.
spec fn is_shortlist(best: [Entry], state: State, interests: Interests, limit: Int) -> Bool {
  best.size <= limit and is_best_first(best) and every entry in best {
    state.standings.row(entry.1) is some(standing) and entry.0 == score_for(interests, standing)
  }
}

// There are already `limit` better posts.
spec fn is_beaten(best: [Entry], entry: (Int, Int), limit: Int) -> Bool {
  best.size == limit and limit > 0 and best[limit - 1] > entry
}

// It's in `best`, or can never be.
spec fn is_decided(best: [Entry], entry: (Int, Int), limit: Int) -> Bool {
  is_beaten(best, entry, limit) or any kept in best { kept == entry }
}

spec fn is_source_for(interests: Interests, source: Source) -> Bool {
  if source is :topic(name) { interests.topics.has(name) } else { true }
}

spec fn lists(source: Source, standing: Standing) -> Bool {
  if source is :topic(name) { standing.topic == name } else { true }
}

// Two sources list a post in a followed topic, and it's that topic's that has to offer it.
spec fn belongs_to(source: Source, interests: Interests, standing: Standing) -> Bool {
  if source is :topic(name) {
    standing.topic == name
  } else {
    not interests.topics.has(standing.topic)
  }
}

spec fn is_done_with(
  source: Source,
  best: [Entry],
  state: State,
  interests: Interests,
  limit: Int,
) -> Bool {
  every id: PostId {
    if state.standings.row(id) is some(standing) and belongs_to(source, interests, standing) {
      is_decided(best, (score_for(interests, standing), id), limit)
    }
  }
}
