// Works out the steps that turn the list on a phone into the current feed.
//
// A post's "rank" here is its position in the feed. One that has left the feed has none.
import ./card { Card, PostId, Seen }
import ./longest_run { is_run, longest_run }
import ./step {
  after_step, extended, replay, replay_joined, replay_with_more_room, shortened, size_after, Step,
  with_inserted,
}

part proofs/patch

// `phone` is a list of posts that the service remembers as `held`. Since posts aren't edited, one
// that's still in the feed differs from it only in its count, and in where its text is cut.
pub spec fn is_remembered_as(phone: [Card], held: [Seen], feed: [Card]) -> Bool {
  phone.size == held.size and every i in 0..held.size {
    phone[i].id == held[i].id
      and phone[i].reactions == held[i].reactions
      and phone[i].left_out == held[i].left_out
      and every card in feed {
        if card.id == held[i].id { is_same_post(phone[i], card) }
      }
  }
}

spec fn is_same_post(a: Card, b: Card) -> Bool {
  b == Card { ..a, reactions: b.reactions, text: b.text, left_out: b.left_out }
    and a.text.size + a.left_out == b.text.size + b.left_out
    and (a.text.bytes.is_prefix_of(b.text.bytes) or b.text.bytes.is_prefix_of(a.text.bytes))
}

// The ranks of the held posts that are still in the feed, in the order that the phone has them.
pub spec fn ranks_kept(held: [Seen], feed: [Card]) -> [Size] {
  held.filter_map(seen => Size.of(try feed.find_where(card => card.id == seen.id)))
}

spec fn has_left(seen: Seen, feed: [Card]) -> Bool {
  every card in feed { card.id != seen.id }
}

spec fn has_new_count(seen: Seen, feed: [Card]) -> Bool {
  any card in feed { card.id == seen.id and card.reactions != seen.reactions }
}

spec fn bytes_added(step: Step) -> Int {
  if step is :extend(_, text) { text.size } else { 0 }
}

spec fn bytes_lacking(seen: Seen, feed: [Card]) -> Int {
  rank = feed.find_where(card => card.id == seen.id) else return 0
  max(seen.left_out - feed[rank].left_out, 0)
}

spec fn has_new_cut(seen: Seen, feed: [Card]) -> Bool {
  any card in feed { card.id == seen.id and card.left_out != seen.left_out }
}

spec fn inserted_by(steps: [Step]) -> [Card] {
  steps.filter_map(step => if step is :insert(_, card) { some(card) } else { none })
}

// A removal comes ahead of an insert only when the phone is full, and then an insert is next.
spec fn removes_late(size: Int, steps: [Step], limit: Int) -> Bool {
  every later in 0..steps.size {
    every at in 0..later {
      if steps[at] is :remove(_) and steps[later] is :insert(_, _) {
        size_after(size, steps[..at]) == limit and steps[at + 1] is :insert(_, _)
      }
    }
  }
}

// The fewest posts that a phone may hold partway through a patch: as many as it began with or will
// end with, or else just one short of full.
spec fn fewest_held(size: Int, final_size: Int, limit: Int) -> Int {
  min(min(size, final_size), limit - 1)
}

spec fn never_holds_under(size: Int, steps: [Step], least: Int) -> Bool {
  every done in 0..=steps.size { size_after(size, steps[..done]) >= least }
}

// Proofs say this with `all_distinct`. But that's a spec function, which can't run, and a plain
// `require` has to.
fn has_no_repeats(ids: [PostId]) -> Bool {
  every i in 0..ids.size {
    every j in 0..i { ids[i] != ids[j] }
  }
}

// Where a held text is shorter than the feed's, it ends between two of that one's characters.
fn is_cut_cleanly(seen: Seen, feed: [Card]) -> Bool {
  seen.left_out == 0 or feed.all(card => {
    lacking = seen.left_out - card.left_out
    card.id != seen.id or lacking <= 0 or card.text.is_boundary(card.text.size - lacking)
  })
}

// New posts come best first, and ahead of every removal that isn't needed to stay within `limit`.
pub fn steps_between(held: [Seen], feed: [Card], limit: Size) -> List<Step> {
  require held.size <= limit, feed.size <= limit
  require has_no_repeats(held.map(seen => seen.id)), has_no_repeats(feed.map(card => card.id))
  require every seen in held { is_cut_cleanly(seen, feed) }

  claim never panics

  // The phone ends with exactly the feed, and is never over its limit on the way.
  claim every phone: [Card] {
    if is_remembered_as(phone, held, feed) { replay(phone, result, limit) == some(feed) }
  }

  // Only inserts and extends have text. The extends have just as many bytes as the phone's texts
  // lack, and an insert is never of a post that the phone has.
  claim result.sum(step => bytes_added(step)) == held.sum(seen => bytes_lacking(seen, feed))
  claim every step in result {
    if step is :insert(_, card) {
      every seen in held { seen.id != card.id }
    }
  }

  // There's one step for each post that has left, has a new count, is cut elsewhere or has come,
  // and none to spare.
  claim result.count(step => step is :remove(_)) == held.count(seen => has_left(seen, feed))
  claim result.count(step => step is :recount(_, _))
    == held.count(seen => has_new_count(seen, feed))
  claim result.count(step => step is :extend(_, _) | :keep(_, _))
    == held.count(seen => has_new_cut(seen, feed))
  claim result.count(step => step is :insert(_, _))
    == feed.size - held.count(seen => not has_left(seen, feed))

  // However many of the kept posts are already in order, at least that many aren't moved.
  claim every run: [Size] {
    if is_run(ranks_kept(held, feed), run) {
      result.count(step => step is :move(_, _)) <= ranks_kept(held, feed).size - run.size
    }
  }

  // The new posts come in the feed's order, and none waits for a removal that could have come
  // later.
  claim inserted_by(result) == feed.filter(card => not held.any(seen => seen.id == card.id))
  claim removes_late(held.size, result, limit)

  // Wherever the line drops, the phone isn't left short of posts.
  claim never_holds_under(held.size, result, fewest_held(held.size, feed.size, limit))

  Updated { updates, ranks } = update_in_place(held, feed)
  rearranging = rearrange(ranks, feed, limit)
  spec fewest = fewest_held(held.size, feed.size, limit)
  proof after_updates(held.size, updates, rearranging, limit, fewest)
  proof new_cards_are(ranks, held, feed, feed.size)
  prove every phone: [Card] {
    if is_remembered_as(phone, held, feed) {
      replay(phone, updates + rearranging, limit) == some(feed)
    }
  } by {
    replay_with_more_room(phone, updates, held.size, limit)
    if replay(phone, updates, limit) is some(updated) {
      replay_joined(phone, updates, updated, rearranging, limit)
    }
  }

  updates + rearranging
}

// The steps that change counts and texts, and the rank of each held post.
data Updated { updates: List<Step>, ranks: List<Size?> }

fn update_in_place(held: [Seen], feed: [Card]) -> Updated {
  proved require held.all_distinct(seen => seen.id), feed.all_distinct(card => card.id)
  proved require every seen in held { is_cut_cleanly(seen, feed) }
  claim result.ranks.size == held.size and are_ranks(result.ranks, feed.size)
  claim staying(result.ranks) == ranks_kept(held, feed)
  claim every rank in 0..feed.size {
    result.ranks.has(rank) == held.any(seen => seen.id == feed[rank].id)
  }

  claim every step in result.updates { step is not :move(_, _) | :insert(_, _) | :remove(_) }
  claim result.updates.count(step => step is :recount(_, _))
    == held.count(seen => has_new_count(seen, feed))
  claim result.updates.count(step => step is :extend(_, _) | :keep(_, _))
    == held.count(seen => has_new_cut(seen, feed))
  claim result.updates.sum(step => bytes_added(step)) == held.sum(seen => bytes_lacking(seen, feed))
  claim leaving(result.ranks) == held.count(seen => has_left(seen, feed))
  claim staying(result.ranks).size == held.count(seen => not has_left(seen, feed))
  claim every phone: [Card] {
    if is_remembered_as(phone, held, feed) {
      replay(phone, result.updates, held.size) is some(updated)
        and shows(updated, result.ranks, feed)
    }
  }

  var steps = List<Step>(), ranks = List<Size?>()
  for at, seen in held {
    invariant ranks.size == at
      and staying(ranks) == ranks_kept(held[..at], feed)
      and are_ranks(ranks, feed.size)
    invariant steps.sum(step => bytes_added(step))
      == held[..at].sum(each => bytes_lacking(each, feed))

    invariant every phone: [Card] {
      if is_remembered_as(phone, held, feed) {
        replay(phone, steps, held.size) is some(updated)
          and updated.size == held.size
          and shows(updated[..at], ranks, feed)
          and updated[at..] == phone[at..]
      }
    }

    match feed.find_where(card => card.id == seen.id) {
      none => ranks.push(none)
      some(rank) => {
        reactions = feed[rank].reactions
        if reactions != seen.reactions { steps.push(:recount(at, reactions)) }
        if feed[rank].left_out != seen.left_out { steps.push(recut(at, seen, feed[rank])) }
        ranks.push(rank)
      }
    }
  }

  Updated { updates: steps, ranks }
}

// The step that turns the text that was sent as `seen` into `card`'s.
fn recut(at: Size, seen: Seen, card: Card) -> Step {
  proved require seen.left_out <= card.left_out
    or card.text.is_boundary(card.text.size - (seen.left_out - card.left_out))
  claim result is :extend(_, _) | :keep(_, _)
  claim bytes_added(result) == max(seen.left_out - card.left_out, 0)
  claim every held: Card {
    if held.left_out == seen.left_out
        and held.reactions == card.reactions
        and is_same_post(held, card) {
      match result {
        :extend(to, text) => to == at and extended(held, text) == some(card)
        :keep(to, bytes) => to == at and shortened(held, bytes) == some(card)
        else => false
      }
    }
  }

  lacking = seen.left_out - card.left_out
  if lacking > 0 {
    :extend(at, card.text[card.text.size - lacking..])
  } else {
    :keep(at, card.text.size)
  }
}

// Leaves a longest run alone. Going down the feed, it puts each other post just below the one that
// ranks above it. The posts that have left stay until the end, unless a new one needs the room.
fn rearrange(ranks: [Size?], feed: [Card], limit: Size) -> List<Step> {
  proved require are_ranks(ranks, feed.size), ranks.size <= limit, feed.size <= limit
  claim every phone: [Card] {
    if shows(phone, ranks, feed) { replay(phone, result, limit) == some(feed) }
  }

  claim inserts_only_others(result, ranks, feed)
  claim every step in result { step is :move(_, _) | :insert(_, _) | :remove(_) }
  claim result.count(step => step is :remove(_)) == leaving(ranks)
  claim result.count(step => step is :insert(_, _)) == feed.size - staying(ranks).size
  claim every run: [Size] {
    if is_run(staying(ranks), run) {
      result.count(step => step is :move(_, _)) <= staying(ranks).size - run.size
    }
  }

  claim inserted_by(result) == new_cards(ranks, feed, feed.size)
  claim removes_late(ranks.size, result, limit)
  claim never_holds_under(ranks.size, result, fewest_held(ranks.size, feed.size, limit))

  kept = ranks.filter_map(rank => rank)
  unmoved = longest_run(kept)
  var steps = List<Step>(), shown = copy ranks, settled = unmoved.map(at => kept[at])
  proof staying_fit(ranks, feed.size)
  proof run_is_settled(ranks, unmoved, feed.size)
  for rank in 0..feed.size {
    // The settled posts are always in the feed's order, and by the end every post is settled.
    invariant is_settled(shown, settled, feed.size)
      and every above in 0..rank { settled.has(above) }
    invariant every each in ranks { each is none or shown.has(each) }

    invariant shown.size <= limit and leads_to(ranks, steps, shown, feed, limit)
    invariant inserts_only_others(steps, ranks, feed)
    invariant steps.count(step => step is :move(_, _)) + steps.count(step => step is :insert(_, _))
      == settled.size - unmoved.size
    invariant steps.count(step => step is :insert(_, _)) == shown.size - leaving(shown) - kept.size
    invariant steps.count(step => step is :remove(_)) == leaving(ranks) - leaving(shown)
    invariant inserted_by(steps) == new_cards(ranks, feed, rank)
    invariant every each in rank..feed.size {
      if shown.has(each) { ranks.has(each) }
    }

    invariant only_makes_room(ranks.size, steps, limit)

    if settled.has(rank) { continue }
    spec before = steps
    proof staying_fit(shown, feed.size)
    if shown.size == limit and not shown.has(rank) {
      steps.push(remove_one(edit shown, proof_only(feed), proof_only(settled)))
    }

    step = settle(edit shown, rank, feed, proof_only(settled))
    steps.push(step)
    settled.push(rank)
    proof room_made(ranks.size, before, steps, limit)
  }

  proof staying_fit(shown, feed.size)
  spec placing = steps
  while shown.size > feed.size {
    invariant is_settled(shown, settled, feed.size) and shown.size == feed.size + leaving(shown)
    invariant shown.size <= limit and leads_to(ranks, steps, shown, feed, limit)
    invariant inserts_only_others(steps, ranks, feed)
    invariant steps.count(step => step is :move(_, _)) + steps.count(step => step is :insert(_, _))
      == settled.size - unmoved.size
    invariant steps.count(step => step is :insert(_, _)) == feed.size - kept.size
    invariant steps.count(step => step is :remove(_)) == leaving(ranks) - leaving(shown)
    invariant ends_with_removals(steps, placing) and inserted_by(steps) == inserted_by(placing)

    steps.push(remove_one(edit shown, proof_only(feed), proof_only(settled)))
  }

  proof all_settled(shown, settled, feed.size)
  proof removed_last(ranks.size, placing, steps, limit, feed.size)
  steps
}

// Removes the top one of the posts that have left the feed, and returns the step that does so.
fn remove_one(
  edit shown: List<Size?>,
  feed: ProofOnly<List<Card>>,
  settled: ProofOnly<List<Size>>,
) -> Step {
  proved require leaving(shown) > 0 and is_settled(shown, settled, feed.size)
  claim result is :remove(_) and is_settled(shown, settled, feed.size)
  claim shown.size == (old shown).size - 1 and leaving(shown) == leaving(old shown) - 1
  claim every kept in old shown { kept is none or shown.has(kept) }
  claim every kept in shown { (old shown).has(kept) }
  claim every phone: [Card] {
    if shows(phone, old shown, feed) {
      after_step(phone, result) is some(after) and shows(after, shown, feed)
    }
  }

  at = shown.find(none) else panic("the feed fits, so some post has left it")
  shown.remove(at)
  :remove(at)
}

// Puts one post just below the one that ranks above it, and returns the step that does so.
fn settle(
  edit shown: List<Size?>,
  rank: Size,
  feed: [Card],
  settled: ProofOnly<List<Size>>,
) -> Step {
  proved require rank < feed.size and is_settled(shown, settled, feed.size)
  proved require not settled.has(rank) and (rank == 0 or settled.has(rank - 1))
  claim is_settled(shown, settled + [rank], feed.size) and leaving(shown) == leaving(old shown)
  claim every kept in old shown { shown.has(kept) }
  claim every kept in shown { kept == rank or (old shown).has(kept) }
  claim every phone: [Card] {
    if shows(phone, old shown, feed) {
      after_step(phone, result) is some(after) and shows(after, shown, feed)
    }
  }

  claim match result {
    :move(_, _) => shown.size == (old shown).size and (old shown).has(rank)
    :insert(_, card) =>
      shown.size == (old shown).size + 1 and card == feed[rank] and not (old shown).has(rank)
    else => false
  }

  from = shown.find(rank)
  if from is some(at) { shown.remove(at) }

  to = place_for(shown, rank)
  proof placed(shown, settled, to, rank, feed.size)
  shown.insert(to, rank)
  if from is some(at) { :move(at, to) } else { :insert(to, feed[rank]) }
}

fn place_for(shown: [Size?], rank: Size) -> Size {
  if rank == 0 { return 0 }
  above = shown.find(rank - 1) else panic("the post above is already in place")
  above + 1
}
