// Previews, and reading the rest of a post.
import gzip
import tasks
import server/scenarios { anonymous }
import ../phone { Phone }
import ./helpers {
  ban, cut_to_20, eagles, fuel, kill_and_start, light, log_in, post, post_the_news, react,
  receive_patch, sign_up, texts_on, with_server,
}

test "a phone with a preview gets the start of each text, and the owner's others get all of it"
    with scenarios {
  with_server(() => {
    ada = post_the_news()
    var itel = Phone(ada, limit: 3, preview: 20), tecno = Phone(ada, limit: 3, name: "tecno")
    (cut, whole) = (itel.ask(), tecno.ask())
    expect cut.bytes().size == 271 and itel.receive(cut) == :whole and texts_on(itel) == cut_to_20
    expect whole.bytes().size == 294 and tecno.receive(whole) == :whole
    expect texts_on(tecno) == [(eagles, 0), (fuel, 0), (light, 0)]
    expect ada.get("/devices").body
      == `{"devices":[{"name":"itel","limit":3,"preview":20},{"name":"tecno","limit":3}]}`

    for preview in ["19", "2001", `"20"`, "20.5", "null"] {
      expect ada.put("/devices/itel", `{"limit":1,"preview":` + preview + "}").status() == 400
    }

    expect itel.sync() == :nothing
    itel.set_preview(2_000)
    expect itel.sync() == :patch and itel.posts == tecno.posts
  })
}

test "a preview may be blank, and may end inside what a reader sees as one letter" with scenarios {
  with_server(() => {
    ada = sign_up("ada")
    (spaces, letters) = (" ".repeat(20), "a".repeat(19))
    texts = ["{spaces}hi", "{letters}e\u{301}", "{letters}🌍"]
    for text in reverse texts { _ = post(ada, text) }
    var phone = Phone(ada, limit: 3, preview: 20)
    _ = phone.sync()
    expect texts_on(phone) == [(spaces, 2), ("{letters}e", 2), (letters, 4)]
    for at, text in texts { expect phone.read_on(at) == text }
  })
}

test "a new preview costs one step for each text that changes" with scenarios {
  with_server(() => {
    ada = post_the_news()
    var phone = Phone(ada, limit: 3, preview: 20)
    _ = phone.sync()
    phone.set_preview(21)
    expect receive_patch(edit phone, phone.ask()) == [`{"e":[2,"u"]}`]

    phone.set_preview(none)
    expect ada.get("/devices").body == `{"devices":[{"name":"itel","limit":3}]}`
    expect receive_patch(edit phone, phone.ask())
      == [`{"e":[1,"₦900 per litre"]}`, `{"e":[2,"rulere since morning"]}`]
    expect texts_on(phone) == [(eagles, 0), (fuel, 0), (light, 0)]

    phone.set_preview(41)
    expect phone.sync() == :nothing
    phone.set_preview(20)
    expect receive_patch(edit phone, phone.ask()) == [`{"k":[1,19]}`, `{"k":[2,20]}`]
    expect texts_on(phone) == cut_to_20
  })
}

test "a patch starts from the texts that the phone holds, after a lost reply and a restart"
    with scenarios {
  with_server(() => {
    var phone = Phone(post_the_news(), limit: 3, preview: 20)
    _ = phone.sync()
    phone.set_preview(30)
    _ = phone.ask()  // The reply is lost.
    phone.set_preview(22)
    _ = react(sign_up("bayo"), 1)
    kill_and_start()

    expect receive_patch(edit phone, phone.ask())
      == [`{"e":[1,"₦"]}`, `{"c":[2,1]}`, `{"e":[2,"ur"]}`, `{"m":[2,0]}`]
    expect texts_on(phone)
      == [("Light don come for Sur", 19), (eagles, 0), ("Fuel don reach now ₦", 13)]
    expect phone.posts[0].reactions == 1
  })
}

test "a preview that changes during a sync leaves a version that can be patched from"
    with scenarios {
  with_server(() => {
    ada = post_the_news()
    var phone = Phone(ada, limit: 3, preview: 20)
    _ = phone.sync()
    phone.set_preview(22)
    replies = simulate(() => tasks.map_index(3, i => {
      if i == 1 { ada.put("/devices/itel", `{"limit":3,"preview":30}`) } else { phone.ask() }
    }))

    phone.set_preview(none)
    for i in [0, 2] {
      var twin = copy phone
      if replies[i].end is :status(200) { expect twin.receive(replies[i]) == :patch }
      expect twin.sync() == :patch and texts_on(twin) == [(eagles, 0), (fuel, 0), (light, 0)]
    }
  })
}

test "any member can read a post from any character on, until it's removed" with scenarios {
  with_server(() => {
    (ada, bayo) = (post_the_news(), sign_up("bayo"))
    var phone = Phone(ada, limit: 3, preview: 20)
    _ = phone.sync()
    expect ban(log_in("chief"), "bayo").status() == 204
    for reader in [ada, bayo] {
      expect reader.get("/posts/2/text?from=19").body == `{"t":"₦900 per litre"}`
    }

    expect ada.get("/posts/2/text").text_at("t") == fuel
    expect ada.get("/posts/2/text?from=35").body == `{"t":""}`
    for from in ["20", "21", "36", "-1", "abc", "", "1.5", "9".repeat(30)] {
      expect ada.get("/posts/2/text?from={from}").status() == 400
    }

    expect ada.get("/posts/99/text").status() == 404
    expect anonymous().get("/posts/2/text").status() == 401
    expect phone.sync() == :nothing

    expect ada.delete("/posts/2").status() == 204
    expect ada.get("/posts/2/text?from=19").status() == 404
  })
}

test "the rest of a post is compressed as a sync would be" with scenarios {
  with_server(() => {
    ada = sign_up("ada")
    _ = post(ada, "a".repeat(2_000))
    zipping = ada.with_header("accept-encoding", "gzip")
    (plain, zipped) = (ada.get("/posts/1/text?from=20"), zipping.get("/posts/1/text?from=20"))
    expect plain.text_at("t") == "a".repeat(1_980)
    expect zipped.header("content-encoding") == "gzip"
    expect gzip.decompress(zipped.bytes(), 1 << 20) == plain.bytes()
    expect zipping.get("/posts/1/text?from=1999").body == `{"t":"a"}`

    // A cache mustn't go on showing a post that has been removed.
    expect plain.header("cache-control") == "no-store"
  })
}
