// Small feeds for tests.
import ./card { Card }

// Few ids and counts, so that two generated feeds overlap.
pub type SampleId = Int where 0 <= it < 12
pub type SampleCount = Int where 0 <= it < 3
pub data Sample { id: SampleId, reactions: SampleCount }

pub fn card_for(id: Int, reactions: Size = 0) -> Card {
  Card { id, reactions, author: "ada", topic: "news", time: 0, text: "text of {id}." }
}

pub fn cards_for(ids: [Int]) -> List<Card> { ids.map(id => card_for(id)) }

// Leaves out a sample whose id has already been used.
pub fn feed_of(samples: [Sample]) -> List<Card> {
  var feed = List<Card>()
  for sample in samples {
    if not feed.any(card => card.id == sample.id) {
      feed.push(card_for(sample.id, sample.reactions))
    }
  }

  feed
}
