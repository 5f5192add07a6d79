// The steps that a patch is made of.
import json { Json }
import ./card { Card }

// A position counts from 0, in the list as the earlier steps have left it.
pub type Step =
  | remove(at: Size)
  | recount(at: Size, reactions: Size)
  | extend(at: Size, text: Text)
  | keep(at: Size, bytes: Size)
  | move(from: Size, to: Size)  // `to` is where the post ends up.
  | insert(at: Size, card: Card)

pub Step is Json {
  remove as "r"
  recount as "c"
  extend as "e"
  keep as "k"
  move as "m"
  insert as "i"
}

// What a phone holds after one step, or none if the step names a position that isn't there, adds
// more text than was left out, or splits a character.
pub spec fn after_step(cards: [Card], step: Step) -> [Card]? {
  match step {
    :remove(at) if at < cards.size => cards.without(at)
    :recount(at, reactions) if at < cards.size =>
      cards.with_item_at(at, Card { ..cards[at], reactions })
    :extend(at, text) if at < cards.size => cards.with_item_at(at, try extended(cards[at], text))
    :keep(at, bytes) if at < cards.size => cards.with_item_at(at, try shortened(cards[at], bytes))
    :move(from, to) if from < cards.size and to < cards.size =>
      with_inserted(cards.without(from), to, cards[from])
    :insert(at, card) if at <= cards.size => with_inserted(cards, at, card)
    else => none
  }
}

// A proof's texts and numbers have no limit, so these two also say that the result fits in a Card.
pub spec fn extended(card: Card, text: Str) -> Card? {
  if text.size > card.left_out or card.text.size + text.size > Size.max_items() { return none }
  Card { ..card, text: card.text + text, left_out: card.left_out - text.size }
}

pub spec fn shortened(card: Card, bytes: Size) -> Card? {
  if not card.text.is_boundary(bytes) { return none }
  left_out = card.left_out + card.text.size - bytes
  if left_out > Size.largest() { return none }
  Card { ..card, text: card.text[..bytes], left_out }
}

pub spec fn with_inserted<T: Exact>(items: [T], at: Int, item: T) -> [T] {
  require 0 <= at <= items.size

  items[..at] + [item] + items[at..]
}

// What a phone holds after all of the steps. It's none if a step can't be applied, or if the phone
// holds more than `limit` posts at any point on the way.
pub spec fn replay(cards: [Card], steps: [Step], limit: Int) -> [Card]? {
  last = steps.last() else return if cards.size <= limit { cards } else { none }
  before = try replay(cards, steps[..steps.size - 1], limit)
  after = try after_step(before, last)
  if after.size <= limit { after } else { none }
}

// How many posts a phone holds after the steps, if it began with `size`.
pub spec fn size_after(size: Int, steps: [Step]) -> Int {
  size + steps.count(step => step is :insert(_, _)) - steps.count(step => step is :remove(_))
}

// patch.stet's claims about how full a phone is use `size_after`, which only counts steps. This
// shows that it's what the phone really holds. So keep it, though no other proof calls it.
pub proof fn size_after_matches_replay(cards: [Card], steps: [Step], limit: Int) {
  claim if replay(cards, steps, limit) is some(after) {
    after.size == size_after(cards.size, steps)
  }

  if steps.size > 0 {
    size_after_matches_replay(cards, steps[..steps.size - 1], limit)
  }
}

pub proof fn replay_with_more_room(cards: [Card], steps: [Step], limit: Int, larger: Int) {
  require limit <= larger, replay(cards, steps, limit) is not none
  claim replay(cards, steps, larger) == replay(cards, steps, limit)

  if steps.size > 0 {
    replay_with_more_room(cards, steps[..steps.size - 1], limit, larger)
  }
}

pub proof fn replay_joined(
  cards: [Card],
  earlier: [Step],
  between: [Card],
  later: [Step],
  limit: Int,
) {
  require replay(cards, earlier, limit) == some(between)
  claim replay(cards, earlier + later, limit) == replay(between, later, limit)

  if later.size > 0 {
    replay_joined(cards, earlier, between, later[..later.size - 1], limit)
  }
}
