// A post as a phone holds it.
import json { Json }
import unicode

pub type PostId = Int

pub type PostText = Text
  where it.size <= 2_000, "can't be over 2,000 bytes",
    not unicode.trim(it).is_empty(), "can't be blank"

// Whether a text shows nothing. An earlier build saved such posts, and they have to go on being
// read, so this is a rule for new posts and not part of PostText.
pub fn is_blank(text: Str) -> Bool { text.chars.all(c => is_invisible(c)) }

fn is_invisible(c: Char) -> Bool {
  c.is_space()
    or unicode.category(c) is :control
    or unicode.is_default_ignorable(c)
    or c == '\u{2800}'  // a Braille cell with no dots
}

pub type Topic = Text where is_slug(it), "must be 1 to 32 lower-case letters, digits or hyphens"

pub fn is_slug(text: Str) -> Bool {
  1 <= text.size <= 32 and text.bytes.all(byte => byte is 'a'..='z' | '0'..='9' | '-')
}

pub data Card {
  id: PostId,
  reactions: Size,
  author: Text,
  topic: Text,
  time: Int,
  text: Text,
  left_out: Size = 0,  // how many bytes of the post come after `text`
}

// Readers pay for every byte, so each name is one letter. `time` is in seconds since 1970.
pub Card is Json {
  id as "i"
  reactions as "n"
  author as "a"
  topic as "o"
  time as "w"
  text as "t"
  left_out as "x"
  omits_defaults = true
}

// What the service remembers of a Card that it sent. The rest of a post never changes.
pub data Seen { id: PostId, reactions: Size, left_out: Size = 0 }

pub fn Card.seen(self) -> Seen { Seen { id: @id, reactions: @reactions, left_out: @left_out } }
