import random
import ./samples { card_for, cards_for, feed_of, Sample, with_start_of }

// `spare` is how many more posts the phone could hold than the longer list has.
fn steps_for(before: [Card], after: [Card], spare: Size = 0) -> List<Step> {
  steps_between(before.map(card => card.seen()), after, max(before.size, after.size) + spare)
}

fn steps_for_ids(before: [Int], after: [Int], spare: Size = 0) -> List<Step> {
  steps_for(cards_for(before), cards_for(after), spare)
}

expect steps_for_ids([], []) == []
expect steps_for_ids([1, 2, 3], [1, 2, 3]) == []
expect steps_for_ids([1, 2, 3], [1, 3]) == [:remove(1)]
expect steps_for_ids([1, 2, 3, 4], [2, 3, 4, 1]) == [:move(0, 3)]
expect steps_for_ids([1, 2, 3, 4], [4, 1, 2, 3]) == [:move(3, 0)]
expect steps_for([card_for(1)], [card_for(1, reactions: 7)]) == [:recount(0, 7)]

fn price(chars: Int) -> Card { with_start_of(card_for(1), "now ₦900", chars) }

expect steps_for([price(4)], [price(4)]) == []
expect steps_for([price(4)], [price(6)]) == [:extend(0, "₦9")]
expect steps_for([price(8)], [price(5)]) == [:keep(0, 7)]

// A full phone makes room first.
expect steps_for_ids([3, 2, 1], [4, 3, 2]) == [:remove(2), :insert(0, card_for(4))]

test "a removal waits for the inserts, unless the next one needs its room" {
  (five, four) = (Step.insert(0, card_for(5)), Step.insert(1, card_for(4)))
  expect steps_for_ids([3, 2, 1], [5, 4, 3], spare: 2) == [five, four, :remove(3), :remove(3)]
  expect steps_for_ids([3, 2, 1], [5, 4, 3], spare: 1) == [five, :remove(2), four, :remove(3)]
  expect steps_for_ids([3, 2, 1], [5, 4, 3]) == [:remove(1), five, :remove(2), four]
  expect steps_for_ids([3, 2, 1], [5]) == [:remove(0), five, :remove(1), :remove(1)]
  expect steps_for_ids([1], [5]) == [:remove(0), five]
}

// A move needs no room.
expect steps_for_ids([4, 3, 2, 1], [1, 4, 3, 5])
  == [:move(3, 0), :remove(3), :insert(3, card_for(5))]

// The length of the longest common subsequence, by the textbook's table.
fn most_in_order(before: [Card], after: [Card]) -> Int {
  var row = List.filled(after.size + 1, 0)
  for old_card in before {
    var next: List<Int> = [0]
    for i, new_card in after {
      next.push(if old_card.id == new_card.id { row[i] + 1 } else { max(row[i + 1], next[i]) })
    }

    row = next
  }

  row[after.size]
}

fn check_patch(before: [Card], after: [Card], spare: Size) {
  limit = max(before.size, after.size) + spare
  steps = steps_for(before, after, spare)
  var phone = copy before, moves = 0, recut_ids = List<Int>()
  var awaited = after.filter(card => not before.any(held => held.id == card.id))
  for i, step in steps {
    match step {
      :remove(at) => {
        if not awaited.is_empty() { expect phone.size == limit and steps[i + 1] is :insert(_, _) }
        removed = phone.remove(at)
        expect not after.any(card => card.id == removed.id)
      }
      :recount(at, reactions) => {
        expect phone[at].reactions != reactions
        phone[at].reactions = reactions
      }
      :extend(at, text) => {
        expect not text.is_empty()
        phone[at].text += text
        phone[at].left_out -= text.size
        recut_ids.push(phone[at].id)
      }
      :keep(at, bytes) => {
        expect bytes < phone[at].text.size
        phone[at].left_out += phone[at].text.size - bytes
        phone[at].text.truncate(bytes)
        recut_ids.push(phone[at].id)
      }
      :move(from, to) => {
        moved = phone.remove(from)
        phone.insert(to, moved)
        moves += 1
      }
      :insert(at, card) => {
        expect not before.any(held => held.id == card.id)
        expect awaited.remove(0) == card
        phone.insert(at, card)
      }
    }

    expect phone.size <= limit
  }

  expect phone == after
  expect has_no_repeats(recut_ids) and recut_ids.all(id => after.any(card => card.id == id))
  kept = before.count(held => after.any(card => card.id == held.id))
  expect moves == kept - most_in_order(before, after)
}

test "a patch gives the feed, within the limit, new posts first, with no step to spare" (
  before: [Sample],
  after: [Sample],
) {
  for spare in [0, 1, 2, 12] { check_patch(feed_of(before), feed_of(after), spare) }
}

test "so does one between long, shuffled lists" {
  var rng = random.new(each(1, 2, 3)), ids = List.filled_by(260, i => Int(i))
  rng.shuffle(edit ids)
  before = cards_for(ids[..200])
  rng.shuffle(edit ids)
  check_patch(before, cards_for(ids[..200]), spare: each(0, 20, 60))
}
