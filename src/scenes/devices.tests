// Registering phones, and the quotas on them.
import random
import tasks
import server/scenarios
import ./helpers { limits_of, register, sign_up, with_server }

test "a member registers, changes and forgets their own devices" with scenarios {
  with_server(() => {
    (ada, bayo) = (sign_up("ada"), sign_up("bayo"))
    for limit in [1, 200] { expect register(ada, "itel", limit).status() == 204 }
    for limit in [0, 201] { expect register(ada, "itel", limit).status() == 400 }
    expect bayo.delete("/devices/itel").status() == 404
    expect register(bayo, "itel", 5).status() == 204
    expect ada.get("/devices").body == `{"devices":[{"name":"itel","limit":200}]}`

    expect ada.delete("/devices/itel").status() == 204
    expect ada.get("/devices").int_at("devices.size") == 0
    expect bayo.get("/devices").int_at("devices.0.limit") == 5
  })
}

test "a member has at most 20 devices" with scenarios {
  with_server(() => {
    ada = sign_up("ada")
    for i in 0..20 { expect register(ada, "phone-{i}", 10).status() == 204 }
    expect register(ada, "spare", 10).status() == 409
    expect register(ada, "phone-0", 40).status() == 204
  })
}

test "a member's phones can hold 400 posts between them" with scenarios {
  with_server(() => {
    (ada, bayo) = (sign_up("ada"), sign_up("bayo"))
    for (name, limit) in [("a", 200), ("b", 160), ("itel", 40)] {
      expect register(ada, name, limit).status() == 204
    }

    expect register(ada, "d", 1).status() == 409
    expect ada.put("/devices/itel", `{"limit":41,"preview":20}`).status() == 409
    listed = ada.get("/devices")
    expect listed.int_at("devices.size") == 3
    expect listed.json_at("devices.2") == `{"name":"itel","limit":40}`
    expect ada.put("/devices/itel", `{"limit":40,"preview":20}`).status() == 204

    expect register(ada, "a", 199).status() == 204 and register(ada, "d", 1).status() == 204
    expect ada.delete("/devices/b").status() == 204 and register(ada, "e", 160).status() == 204
    for name in ["a", "b"] { expect register(bayo, name, 200).status() == 204 }
  })
}

test "a refusal names its quota, which is the number of devices if both are broken" with scenarios {
  with_server(() => {
    ada = sign_up("ada")
    for i in 0..20 { _ = register(ada, "phone-{i}", 20) }
    expect register(ada, "phone-0", 21).text_at("message")
      == "Your devices' limits can't add up to over 400."
    expect register(ada, "spare", 1).text_at("message") == "You have too many devices."
  })
}

test "a phone's limit is refused just when it would take its owner's total over 400"
    with scenarios {
  var rng = random.new(each(1, 2, 3))
  with_server(() => {
    owners = [sign_up("ada"), sign_up("bayo")]
    var saved = List.filled(2, Map<Text, Int>()), refusals = 0
    for _ in 0..150 {
      (who, name) = (rng.below(2), "phone-{rng.below(6)}")
      edit limits = saved[who]
      if rng.below(5) == 0 {
        status = if limits.swap_remove(name) is none { 404 } else { 204 }
        expect owners[who].delete("/devices/{name}").status() == status
      } else {
        // Half of these are within one of the most that fits.
        room = 400 - limits.values().sum() + (limits.get(name) else 0)
        limit = if rng.below(2) == 0 { rng.below(201) } else { room - 1 + rng.below(3) }
        if not (1 <= limit <= 200) { continue }
        expect register(owners[who], name, limit).status() == if limit <= room { 204 } else { 409 }
        if limit <= room { limits[name] = limit } else { refusals += 1 }
      }

      expect limits_of(owners[who]) == limits
    }

    expect refusals > 10
  })
}

test "limits that are raised at the same time can't add up to over 400" with scenarios {
  with_server(() => {
    ada = sign_up("ada")
    for name in ["a", "b"] { _ = register(ada, name, 100) }
    names = ["a", "b", "c"]
    replies = simulate(only: [], () => tasks.map_index(3, i => register(ada, names[i], 200)))
    expect replies.any(reply => reply.status() == 409) and limits_of(ada).values().sum() == 400
  })
}
