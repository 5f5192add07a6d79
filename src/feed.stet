// Chooses the posts that a reader should see.
import ./card { Card, PostId, Topic }
import ./device { Limit, Preview }
import ./ranking { followed_boost, Interests, Standing }
import ./state { State }

part proofs/feed

// `feed` is the reader's best `limit` posts, best first, or all the posts if there are fewer.
pub spec fn is_feed(feed: [Card], state: State, interests: Interests, limit: Int) -> Bool {
  feed.size <= limit
    and (every card in feed { state.stores(card) })
    and (every j in 0..feed.size {
      every i in 0..j { outranks(state, interests, feed[i].id, feed[j].id) }
    })
    and every id: PostId {
      if state.standings.row(id) is not none and not feed.any(card => card.id == id) {
        feed.size == limit and every card in feed { outranks(state, interests, card.id, id) }
      }
    }
}

// `card` has the longest start of its post that fits in `preview` and splits no character.
pub spec fn is_cut_to(card: Card, preview: Preview?, state: State) -> Bool {
  state.posts.row(card.id) is some(post) and match preview {
    none => card.text == post.text
    some(bytes) => card.text.size <= bytes
      and every end in card.text.size + 1..=bytes { not post.text.is_boundary(end) }
  }
}

// Post `a` has the higher score for this reader, or it's a tie and `a` is the later post.
pub spec fn outranks(state: State, interests: Interests, a: PostId, b: PostId) -> Bool {
  state.standings.row(a) is some(first)
    and state.standings.row(b) is some(second)
    and (score_for(interests, first), a) > (score_for(interests, second), b)
}

// In microseconds.
pub spec fn score_for(interests: Interests, standing: Standing) -> Int {
  standing.score().micros() + if interests.topics.has(standing.topic) { 12h.micros() } else { 0 }
}

// Following a topic only lifts posts, and lifts all of that topic's alike. So it's enough to read
// from the top of each followed topic, and from the top of all the posts.
pub fn current_feed(
  state: State,
  interests: Interests,
  limit: Limit,
  preview: Preview?,
) -> List<Card> {
  claim is_feed(result, state, interests, limit)
  claim every card in result { is_cut_to(card, preview, state) }

  // Whatever the ranking is, a reader is never shown a removed post, or one post twice.
  claim every card in result { state.posts.row(card.id) is not none }
  claim result.all_distinct(card => card.id)

  best_entries(state, interests, limit).map(((_, id)) => card_for(state, id, preview))
}

// A post with its score for one reader, in microseconds.
type Entry = (Int, PostId)

// Posts that an index lists in order of score.
type Source = all | topic(Topic)

// Reads a share of the feed from each source, and then twice as much from any that may have more.
// One `for` over each walk would be simpler, but a proof only knows the order of a walk's list.
fn best_entries(state: State, interests: Interests, limit: Limit) -> List<Entry> {
  claim is_shortlist(result, state, interests, limit)
  claim is_done_with(:all, result, state, interests, limit)
  claim every topic in interests.topics {
    is_done_with(:topic(topic), result, state, interests, limit)
  }

  followed = Set.of(interests.topics)
  var sources = interests.topics.map(topic => Source.topic(topic))
  sources.push(:all)
  var best = List<Entry>(), count = limit / max(followed.size, 1) + 1
  while not sources.is_empty() {
    invariant every source in sources { is_source_for(interests, source) }

    // A source is only dropped once nothing further down it can be in the feed.
    invariant every source: Source {
      if is_source_for(interests, source) {
        sources.has(source) or is_done_with(source, best, state, interests, limit)
      }
    }

    var unfinished = List<Source>()
    for at, next in sources {
      invariant every source: Source {
        if is_source_for(interests, source) {
          unfinished.has(source)
            or sources[at..].has(source)
            or is_done_with(source, best, state, interests, limit)
        }
      }

      if not offer_top(edit best, state, next, count, followed, limit, proof_only(interests)) {
        unfinished.push(next)
      }
    }

    sources = unfinished
    count *= 2
  }

  best
}

// Offers the top `count` posts of a source. Returns true if none below them can be in the feed.
fn offer_top(
  edit best: List<Entry>,
  state: State,
  source: Source,
  count: Size,
  followed: Set<Topic>,
  limit: Limit,
  interests: ProofOnly<Interests>,
) -> Bool {
  proved require is_shortlist(best, state, interests, limit) and is_source_for(interests, source)
  proved require every topic: Topic { followed.has(topic) == interests.topics.has(topic) }
  claim is_shortlist(best, state, interests, limit)
  claim every entry: Entry {
    if is_decided(old best, entry, limit) { is_decided(best, entry, limit) }
  }

  claim if result { is_done_with(source, best, state, interests, limit) }

  boost = if source is :all { 0 } else { followed_boost.micros() }
  rows = top_rows(state, source, count)
  var is_done = rows.size < count
  for at, (id, standing) in rows {
    invariant every row in rows[..at] {
      if belongs_to(source, interests, row.1) {
        is_decided(best, (row.1.score().micros() + boost, row.0), limit)
      }
    }

    invariant if is_done {
      rows.size < count or any row in rows {
        is_beaten(best, (row.1.score().micros() + boost, row.0), limit)
      }
    }

    // A followed post is left to its topic, which gives it the boost. But even without that, it
    // shows how low the posts after it are.
    entry = (standing.score().micros() + boost, id)
    if best.size == limit and best[limit - 1] > entry {
      is_done = true
    } else if source is not :all or not followed.has(standing.topic) {
      keep(edit best, entry, limit)
    }
  }

  is_done
}

fn top_rows(state: State, source: Source, count: Size) -> List<(PostId, Standing)> {
  claim every (id, standing) in result {
    state.standings.row(id) == some(standing) and lists(source, standing)
  }

  claim every id: PostId {
    if state.standings.row(id) is some(standing)
        and lists(source, standing)
        and not result.has((id, standing)) {
      result.size == count
        and every row in result { (row.1.score(), row.0) > (standing.score(), id) }
    }
  }

  match source {
    :all => state.standings.all_by(it => it.score).reversed().limit(count).to_list()
    :topic(name) =>
      state.standings.all_by(it => it.topic_score).under(name).reversed().limit(count).to_list()
  }
}

// Adds `entry` unless it's there already, and keeps the best `limit`.
fn keep(edit best: List<Entry>, entry: Entry, limit: Limit) {
  proved require is_best_first(best) and best.size <= limit
  claim is_best_first(best) and best.size <= limit
  claim every kept in best { kept == entry or (old best).has(kept) }
  claim is_decided(best, entry, limit)
  claim every other: Entry {
    if is_decided(old best, other, limit) { is_decided(best, other, limit) }
  }

  claim every other: Entry {
    if is_beaten(old best, other, limit) { is_beaten(best, other, limit) }
  }

  at = best.partition_point(other => other > entry)
  if best.get(at) == some(entry) { return }
  best.insert(at, entry)
  best.truncate(limit)
}

fn card_for(state: State, id: PostId, preview: Preview?) -> Card {
  claim result.id == id and state.stores(result) and is_cut_to(result, preview, state)

  post = state.posts.get(id) else panic("a ranked post is stored")
  standing = state.standings.get(id) else panic("a post is ranked")
  text = post.text.first_bytes(preview else post.text.size)
  Card {
    id,
    reactions: standing.reactions,
    author: post.author_name,
    topic: standing.topic,
    time: standing.posted_at.seconds(),
    text,
    left_out: post.text.size - text.size,
  }
}
