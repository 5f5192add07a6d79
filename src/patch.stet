// Works out the steps that turn the list on a phone into the current feed.
//
// A post's "rank" here is its position in the feed.
import ./card { Card, has_no_repeats, Seen }
import ./longest_run { longest_run }
import ./step { Step }

// Every removal comes before any insert, which is what keeps the phone within `limit`.
pub fn steps_between(held: [Seen], feed: [Card], limit: Size) -> List<Step> {
  require held.size <= limit, feed.size <= limit
  require has_no_repeats(held.map(seen => seen.id)), has_no_repeats(feed.map(card => card.id))

  var steps = List<Step>()
  ranks = remove_and_recount(held, feed, edit steps)
  move_and_insert(ranks, feed, edit steps)
  steps
}

// Returns the ranks of the posts that are left, in the order that the phone has them.
fn remove_and_recount(held: [Seen], feed: [Card], edit steps: List<Step>) -> List<Size> {
  var ranks = List<Size>()
  for seen in held {
    match feed.find_where(card => card.id == seen.id) {
      none => steps.push(:remove(ranks.size))
      some(rank) => {
        reactions = feed[rank].reactions
        if reactions != seen.reactions { steps.push(:recount(ranks.size, reactions)) }
        ranks.push(rank)
      }
    }
  }

  ranks
}

// Leaves a longest run alone. Going down the feed, it puts each other post just below the one that
// ranks above it.
fn move_and_insert(ranks: [Size], feed: [Card], edit steps: List<Step>) {
  var shown = copy ranks, settled = longest_run(ranks).map(at => ranks[at])
  for rank, card in feed {
    if settled.has(rank) { continue }

    from = shown.find(rank)
    if from is some(at) { _ = shown.remove(at) }
    to = place_for(shown, rank)
    shown.insert(to, rank)
    settled.push(rank)
    steps.push(if from is some(at) { :move(at, to) } else { :insert(to, card) })
  }
}

fn place_for(shown: [Size], rank: Size) -> Size {
  if rank == 0 { return 0 }
  above = shown.find(rank - 1) else panic("the post above is already in place")
  above + 1
}
