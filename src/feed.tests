import random
import ./card { Topic }
import ./ranking { Standing }
import ./samples { SampleCount }
import ./state { Post }

type Subject = news | sport | market
type HalfHour = Int where 0 <= it <= 30
type SmallLimit = Int where 1 <= it <= 5
data Drawn { subject: Subject, half_hour: HalfHour, reactions: SampleCount }

// Every score here is a whole number of half hours, so there are many ties.
fn check_feed(drawn: [Drawn], followed: [Subject], limit: Limit) {
  var state = State {}, scored = List<(Int, Int)>()
  for id, post in drawn {
    posted_at = Moment.epoch() + 30m * post.half_hour
    reactions = post.reactions * post.reactions
    state.posts.insert(id, Post { author_id: "ada", author_name: "ada", text: "hi" })
    state.standings.insert(id, Standing { topic: post.subject.name, posted_at, reactions })
    boost = if followed.has(post.subject) { 24 } else { 0 }
    scored.push((post.half_hour + post.reactions + boost, id))
  }

  interests = Interests { topics: Subject.all.filter(s => followed.has(s)).map(s => Topic(s.name)) }
  expected = scored.sorted().reversed().first_items(limit).map(((_, id)) => id)
  expect current_feed(state, interests, limit, none).map(card => card.id) == expected
}

test "a feed is the top of all the posts, sorted by the reader's scores" (
  drawn: [Drawn],
  followed: [Subject],
  limit: SmallLimit,
) {
  check_feed(drawn, followed, limit)
}

test "so is a long one, when one topic has far more than its share" {
  var rng = random.new(1)
  drawn = List.filled_by(600, i => Drawn {
    subject: if i % 20 < 2 { Subject.all[i % 20 + 1] } else { :news },
    half_hour: rng.below(31),
    reactions: rng.below(3),
  })

  for followed in [Subject.all[..], Subject.all[..1], Subject.all[1..]] {
    check_feed(drawn, followed, each(40, 200))
  }
}
