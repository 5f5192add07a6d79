// What a start does with ADMIN_NAME and ADMIN_PASSWORD.
import random
import server/scenarios { TestClient, as_user, checkpoint, kill, power_loss, start }
import ../main
import ./helpers { is_signed_in, log_in, post, send_login, sign_up, sign_up_moderator, with_server }

test "the operator may give the admin a name that a new member couldn't have" with scenarios {
  scenarios.run(main.main, settings: ["ADMIN_NAME=шеф", "ADMIN_PASSWORD=шеф password"], () => {
    expect log_in("шеф").get("/devices").status() == 200
  })
}

test "a start with a new password replaces the admin's, and ends only the admin's tokens"
    with scenarios {
  scenarios.run(main.main, settings: ["ADMIN_NAME=chief", "ADMIN_PASSWORD=a long secret"], () => {
    (ada, musa) = (sign_up("ada"), sign_up("musa"))
    leaked = as_user("chief").with_login(send_login("chief", "a long secret"))
    expect leaked.put("/moderators/musa", "").status() == 204
    start([])
    expect is_signed_in(leaked)

    start(["ADMIN_PASSWORD=another long secret"])
    expect not is_signed_in(leaked) and send_login("chief", "a long secret").status() == 401
    chief = as_user("chief").with_login(send_login("chief", "another long secret"))
    expect musa.delete("/posts/{post(ada, "Send your PIN")}").status() == 204
    expect chief.put("/moderators/ada", "").status() == 204

    since = checkpoint()
    start(["ADMIN_PASSWORD=x"])
    expect since.was_logged("the admin's password wasn't changed") and is_signed_in(chief)
    expect send_login("chief", "another long secret").status() == 200
  })
}

test "the admin's settings can't take over a member's account" with scenarios {
  with_server(() => {
    ada = sign_up("ada")
    start(["ADMIN_NAME=ada", "ADMIN_PASSWORD=another long secret"])
    expect is_signed_in(ada) and send_login("ada", "another long secret").status() == 401
    expect log_in("ada").put("/moderators/ada", "").status() == 403
  })
}

data Account { role: Int, password: Text, tokens: List<TestClient> = [] }

test "after any starts, only each admin's last good password and the tokens since then work"
    with scenarios {
  var rng = random.new(each(1, 2, 3))
  names = ["chief", "CHIEF", "deputy", "musa", "ada", ""]
  good = ["chief password", "another long secret", " another long secret"]
  passwords = good[..] + ["x", "password", ""]
  with_server(() => {
    _ = (sign_up("ada"), sign_up_moderator("musa"))
    start(["ADMIN_NAME=deputy", "ADMIN_PASSWORD=deputy password"])
    var accounts = Map<Text, Account>(), ended = List<TestClient>()
    for (name, role) in [("ada", 0), ("musa", 1), ("chief", 2), ("deputy", 2)] {
      accounts[name] = Account { role, password: "{name} password" }
    }

    for _ in 0..18 {
      (named, password) = (names[rng.below(names.size)], passwords[rng.below(passwords.size)])
      if rng.below(2) == 0 { power_loss() }
      start(["ADMIN_NAME={named}", "ADMIN_PASSWORD={password}"])
      if edit accounts.get(named.lower_ascii()) is some(account)
          and account.role == 2
          and good.has(password)
          and password != account.password {
        expect send_login(named, account.password).status() == 401
        account.password = password
        ended.append(replace(edit account.tokens, []))
      }

      expect not ended.any(token => is_signed_in(token))
      for name in accounts.keys() {
        edit account = accounts[name]
        expect account.tokens.all(token => is_signed_in(token))
        login = send_login(name, account.password)
        expect login.int_at("role") == account.role
        account.tokens.push(as_user(name).with_login(login))
      }
    }

    expect not ended.is_empty()
  })
}

test "whatever fails as the admin's password is replaced, the old token is never served"
    with scenarios {
  with_server(() => {
    leaked = log_in("chief")
    kill()
    reply = simulate(() => {
      start(["ADMIN_PASSWORD=another long secret"])
      leaked.get("/devices")
    })

    expect reply.end is not :status(200) and not is_signed_in(leaked)
    expect send_login("chief", "chief password").status() == 401
    expect send_login("chief", "another long secret").status() == 200
  })
}
