// How reactions, followed topics and the clock rank the posts.
import random
import sim
import tasks
import server/scenarios { day, move_clock, wait }
import ../community { Community }
import ../phone { Phone }
import ./helpers {
  follow, kill_and_start, log_in, long_text, phone_with_long_posts, post, post_many, react,
  receive_patch, sign_up, with_server,
}

test "a reaction costs one count and one move, and can be taken back" with scenarios {
  with_server(() => {
    (ada, bayo) = (sign_up("ada"), sign_up("bayo"))
    post_many(ada, 4)
    var phone = Phone(ada, limit: 4)
    _ = phone.sync()
    for _ in 0..2 { expect react(bayo, 1).status() == 204 }
    reply = phone.ask()
    expect reply.json_at("patch.2") == `[{"c":[3,1]},{"m":[3,0]}]`
    expect phone.receive(reply) == :patch and phone.ids() == [1, 4, 3, 2]

    expect ada.delete("/posts/1/reaction").status() == 204
    wait(72h)
    expect phone.sync() == :nothing
    for _ in 0..2 { expect bayo.delete("/posts/1/reaction").status() == 204 }
    expect phone.sync() == :patch and phone.ids() == [4, 3, 2, 1] and phone.posts[3].reactions == 0
    expect react(bayo, 5).status() == 404
  })
}

test "reactions at the same time are each counted once" with scenarios {
  with_server(() => {
    readers = [sign_up("ada"), sign_up("bayo")]
    id = post(readers[0], "Goal!")
    _ = simulate(only: [], () => tasks.map_index(4, i => react(readers[i % 2], id)))
    var phone = Phone(readers[0], limit: 1)
    expect phone.sync() == :whole and phone.posts[0].reactions == 2
  })
}

test "following a topic lifts its posts by twelve hours, for that reader alone" with scenarios {
  with_server(() => {
    (ada, bayo) = (sign_up("ada"), sign_up("bayo"))
    _ = post(ada, "Eagles lose", "sport")
    wait(2h)
    _ = post(ada, "Eagles win", "sport")
    wait(11h)
    _ = post(ada, "Fuel is up")
    var fan = Phone(bayo, limit: 3), other = Phone(ada, limit: 3)
    _ = fan.sync()
    expect follow(bayo, ["sport", "music", "sport"]).status() == 204
    expect bayo.get("/topics").body == `{"topics":["music","sport"]}`
    expect fan.sync() == :patch and fan.ids() == [2, 3, 1]
    expect other.sync() == :whole and other.ids() == [3, 2, 1]

    expect follow(bayo, List.filled_by(50, i => "topic-{i}")).status() == 204
    expect follow(bayo, List.filled_by(51, i => "topic-{i}")).status() == 400
  })
}

test "a reader who stops following a topic gets the post that it had kept out" with scenarios {
  with_server(() => {
    var phone = phone_with_long_posts()
    ada = phone.owner
    expect post(ada, long_text, "sport") == 4 and follow(ada, ["news"]).status() == 204
    expect phone.sync() == :nothing

    expect follow(ada, []).status() == 204 and ada.get("/topics").body == `{"topics":[]}`
    expect receive_patch(edit phone, phone.ask()) == [`{"r":2}`, "4 at 0"]
    expect phone.ids() == [4, 3, 2]
  })
}

test "new posts go on top after a clock that was a year ahead is put right" with scenarios {
  with_server(() => {
    move_clock(365 * day)
    post_many(sign_up("ada"), 30)
    move_clock(-365 * day)
    wait(7 * day)
    kill_and_start()

    bayo = sign_up("bayo")
    var phone = Phone(bayo, limit: 30)
    expect phone.sync() == :whole and phone.ids() == List.filled_by(30, i => 30 - i)
    expect post(bayo, "Light don come") == 31
    expect phone.sync() == :patch and phone.ids() == List.filled_by(30, i => 31 - i)
    expect phone.posts[0].time == Clock.now().seconds()

    _ = react(bayo, 31)
    wait(20m)
    post_many(bayo, 1)
    expect phone.sync() == :patch and phone.ids()[..3] == [31, 32, 30]
    wait(20m)
    post_many(bayo, 1)
    expect phone.sync() == :patch and phone.ids()[..4] == [33, 31, 32, 30]
  })
}

test "a new post goes on from a removed one's time, after the clock goes back and a restart"
    with scenarios {
  with_server(() => {
    ada = sign_up("ada")
    expect react(ada, post(ada, long_text)).status() == 204
    wait(20m)
    expect post(ada, long_text) == 2 and ada.delete("/posts/2").status() == 204
    move_clock(-2h)
    kill_and_start()

    expect post(ada, long_text) == 3
    var phone = Phone(ada, limit: 5)
    expect phone.sync() == :whole and phone.ids() == [1, 3]
    expect phone.posts[1].time < phone.posts[0].time

    // That makes 31 minutes since post 1, whose reaction is worth 30.
    wait(11m)
    expect post(ada, long_text) == 4
    expect phone.sync() == :patch and phone.ids() == [4, 1, 3]
  })
}

test "however the clock is moved, the feed is what a plain model says it should be" with scenarios {
  sim.set_max_delay(0ms)  // so that the model gives a post the same time as the server does
  var rng = random.new(each(1, 2, 3))
  with_server(() => {
    var ada = sign_up("ada")
    var phone = Phone(ada, limit: 30), model = Community {}, last_id = 0
    for _ in 0..120 {
      recent_id = last_id - rng.below(3)
      match rng.below(12) {
        0..=3 => {
          // The model reads the clock a few milliseconds after the server, in the same second.
          if Clock.now().ms() % 1_000 > 950 { wait(50ms) }
          last_id = post(ada, "Light don come")
          model.post(last_id, "ada", "news", "Light don come", Clock.now())
        }
        4 | 5 => if model.set_reaction(recent_id, "ada", true) { _ = react(ada, recent_id) }
        6 => if model.remove(recent_id) { _ = ada.delete("/posts/{recent_id}") }
        7 | 8 => move_clock(10m * (1 + rng.below(4)))
        9 | 10 => {
          move_clock(-10m * (1 + rng.below(if rng.below(4) == 0 { 10_000 } else { 4 })))
          ada = log_in("ada")  // A token that's dated far ahead is refused.
          phone.owner = ada
        }
        else => kill_and_start()
      }

      _ = phone.sync()
      expect phone.posts == model.feed("ada", phone.limit, none)
    }
  })
}
