// Every reader pays to download a new post, so one member mustn't be able to flood the feed.
import error
import server/store

const max_posts_per_hour = 120

// When a member made their latest posts, including any that have been removed.
pub type RecentPosts { times: List<Moment> = [] }

pub RecentPosts is store.Row

pub fn RecentPosts.new() -> RecentPosts { RecentPosts {} }

// Counts a post, or fails with 429. Call it in the change that saves the post, so that a retry or
// a post that isn't saved costs nothing.
pub fn RecentPosts.add(edit self, now: Moment) {
  // A time far ahead came from a wrong clock, and mustn't silence the member until then.
  @times.retain(time => (now - time).abs() < 1h)
  if @times.size >= max_posts_per_hour {
    oldest = @times.min() else panic("there are many")
    fail error.with_retry_after(error.new(429, "too_many", code: "too_many"), oldest + 1h - now)
  }

  @times.push(now)
}
