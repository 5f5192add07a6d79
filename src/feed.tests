import ./card { Topic }
import ./ranking { Standing }
import ./samples { SampleCount }
import ./state { Post }

type Subject = news | sport | market
type HalfHour = Int where 0 <= it <= 30
type SmallLimit = Int where 1 <= it <= 5
data Drawn { subject: Subject, half_hour: HalfHour, reactions: SampleCount }

// Every score here is a whole number of half hours, so there are many ties.
test "a feed is the top of all the posts, sorted by the reader's scores" (
  drawn: [Drawn],
  followed: [Subject],
  limit: SmallLimit,
) {
  var state = State {}, scored = List<(Int, Int)>()
  for id, post in drawn {
    posted_at = Moment.epoch() + 30m * post.half_hour
    reactions = post.reactions * post.reactions
    state.posts.insert(id, Post { author_id: "ada", author_name: "ada", text: "hi" })
    state.standings.insert(id, Standing { topic: post.subject.name, posted_at, reactions })
    boost = if followed.has(post.subject) { 24 } else { 0 }
    scored.push((post.half_hour + post.reactions + boost, id))
  }

  interests = Interests { topics: Subject.all.filter(s => followed.has(s)).map(s => Topic(s.name)) }
  expected = scored.sorted().reversed().first_items(limit).map(((_, id)) => id)
  expect current_feed(state, interests, limit).map(card => card.id) == expected
}
