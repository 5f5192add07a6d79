// The two replies to a sync, as the JSON that a phone reads.
import json { Json }
import ./card { Card, Seen }
import ./patch { is_remembered_as, steps_between }
import ./step { replay, Step }

// A case's values are written in order, so a phone learns which kind it has before any post comes.
pub type Update =
  | whole(version: Text, posts: List<Card>)
  | patch(from: Text, to: Text, steps: List<Step>)

pub Update is Json

pub fn whole_json(version: Str, feed: [Card]) -> Text {
  claim json.try_decode<Update>(result) is some(:whole(named, posts))
    and named == version
    and posts == feed

  json.encode(Update.whole(version, feed))
}

// `from` is the name of `held`, and `to` is the name of `feed`.
pub fn patch_json(from: Str, held: [Seen], to: Str, feed: [Card], limit: Size) -> Text {
  claim json.try_decode<Update>(result) is some(:patch(named_from, named_to, steps))
    and named_from == from
    and named_to == to
    and steps == steps_between(held, feed, limit)
    and every phone: [Card] {
      if is_remembered_as(phone, held, feed) { replay(phone, steps, limit) == some(feed) }
    }

  json.encode(Update.patch(from, to, steps_between(held, feed, limit)))
}
