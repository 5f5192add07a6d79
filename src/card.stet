// A post as a phone holds it.
import unicode

pub type PostId = Int

pub type PostText = Text
  where it.size <= 2_000, "can't be over 2,000 bytes",
    not unicode.trim(it).is_empty(), "can't be blank"

pub type Topic = Text where is_slug(it), "must be 1 to 32 lower-case letters, digits or hyphens"

pub fn is_slug(text: Str) -> Bool {
  1 <= text.size <= 32 and text.bytes.all(byte => byte is 'a'..='z' | '0'..='9' | '-')
}
