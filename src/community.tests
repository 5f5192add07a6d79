// A plain model of the community, written from README.md. It uses none of the service's code.
import ./phone { Shown }

pub data Written { shown: Shown, counts_from: Moment, reactors: Set<Text> = Set() }

pub data Community {
  posts: Map<Int, Written> = Map(),
  followed: Map<Text, Text> = Map(),
  banned: Set<Text> = Set(),
  last_post: (Moment, Moment)? = none,  // what the clock said, and when it counts as made
}

pub fn Community.post(edit self, id: Int, author: Str, topic: Str, text: Str, now: Moment) {
  shown = Shown { id, reactions: 0, author, topic, time: now.seconds(), text }
  counts_from = match @last_post {
    some((clock, counted)) => if now > clock { counted + (now - clock) } else { counted }
    none => now
  }

  @posts[id] = Written { shown, counts_from }
  @last_post = (now, counts_from)
}

// These two return false if there's no such post.
pub fn Community.remove(edit self, id: Int) -> Bool { @posts.swap_remove(id) is not none }

pub fn Community.set_reaction(edit self, id: Int, member: Str, is_on: Bool) -> Bool {
  edit written = @posts.get(id) else return false
  if is_on { written.reactors.add(member) } else { _ = written.reactors.swap_remove(member) }
  written.shown.reactions = written.reactors.size
  true
}

pub fn Community.set_banned(edit self, member: Str, is_banned: Bool) {
  if is_banned { @banned.add(member) } else { _ = @banned.swap_remove(member) }
}

pub fn Community.follow(edit self, reader: Str, topic: Str) { @followed[reader] = topic }

pub fn Community.feed(self, reader: Str, limit: Int, preview: Int?) -> List<Shown> {
  ranked = @posts.values().sorted_by(written => {
    half_hours = written.reactors.size.isqrt()
      + if @followed.get(reader) == written.shown.topic { 24 } else { 0 }
    (written.counts_from + 30m * half_hours, written.shown.id)
  })

  ranked.reversed().first_items(limit).map(written => cut(written.shown, preview))
}

fn cut(whole: Shown, preview: Int?) -> Shown {
  var shown = copy whole
  while preview is some(bytes) and shown.text.size > bytes { _ = shown.text.pop() }
  shown.left_out = whole.text.size - shown.text.size
  shown
}
