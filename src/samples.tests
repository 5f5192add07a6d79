// Small feeds for tests.
import ./card { Card }

// Few ids and counts, so that two generated feeds overlap.
pub type SampleId = Int where 0 <= it < 12
pub type SampleCount = Int where 0 <= it < 3
pub type SampleCut = Int where 0 <= it < 8
pub data Sample { id: SampleId, reactions: SampleCount, chars_left_out: SampleCut }

pub fn card_for(id: Int, reactions: Size = 0) -> Card {
  Card { id, reactions, author: "ada", topic: "news", time: 0, text: "text of {id}." }
}

// `card`, with only the first `count` characters of `text`.
pub fn with_start_of(card: Card, text: Str, count: Int) -> Card {
  start = text.first_chars(count)
  Card { ..card, text: start, left_out: text.size - start.size }
}

pub fn cards_for(ids: [Int]) -> List<Card> { ids.map(id => card_for(id)) }

// Leaves out a sample whose id has already been used.
pub fn feed_of(samples: [Sample]) -> List<Card> {
  var feed = List<Card>()
  for sample in samples {
    if not feed.any(card => card.id == sample.id) {
      text = "{sample.id} aé₦🌍\"z"
      count = text.char_count() - sample.chars_left_out
      feed.push(with_start_of(card_for(sample.id, sample.reactions), text, count))
    }
  }

  feed
}
