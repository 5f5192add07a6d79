// Joining, logging in and out, and which names may join.
import unicode
import server/scenarios { BodyType, as_user, day, wait }
import ../phone { Phone }
import ./helpers {
  is_bad_name, is_form_of, is_signed_in, kill_and_start, log_in, phone_with_long_posts, send_join,
  send_login, with_server,
}

test "a member can join by form or by JSON, and log in by either" with scenarios {
  (joins_by, logs_in_by) = (each(BodyType.form, BodyType.json), each(BodyType.form, BodyType.json))
  with_server(() => {
    (name, password) = ("Ọlá Obi", "rice & beans + 100%")
    for reply in [send_join(name, password, joins_by), send_login(name, password, logs_in_by)] {
      expect is_signed_in(as_user(name).with_login(reply))
    }
  })
}

test "logging out ends that token and no other, through a restart" with scenarios {
  with_server(() => {
    first = phone_with_long_posts()
    second = Phone { ..first, owner: log_in("ada") }
    expect first.owner.post("/logout", "").status() == 204
    expect first.ask().status() == 401 and second.ask().status() == 204
    kill_and_start()
    expect first.ask().status() == 401 and second.ask().status() == 204
  })
}

test "a token lasts 30 days, and the phone's version outlasts it" with scenarios {
  with_server(() => {
    var phone = phone_with_long_posts()
    wait(29 * day + 23h)
    expect phone.ask().status() == 204
    wait(2h)
    expect phone.ask().status() == 401
    phone.owner = log_in("ada")
    expect phone.ask().status() == 204
  })
}

test "a stranger can't join under a copy of the admin's name" with scenarios {
  with_server(() => {
    for name in ["\u{1ecc}l\u{e1}", "Ɗanjuma", "Tunde Bakare", "ada@example.ng", "chlef"] {
      expect send_join(name).status() == 200
    }

    // The last is another spelling of a name that's now taken.
    for name in ["ch\u{456}ef", "ch\u{131}ef", "ｃｈｉｅｆ", "\u{1ecc}la\u{301}"] {
      expect is_bad_name(send_join(name))
    }

    expect send_join("Chief").status() == 409
  })
}

// It tries the Latin letters and accents, every other form of an allowed letter, such as the Kelvin
// sign, and a sample of the rest of Unicode.
test "a new name is accepted just when each of its characters is allowed" with scenarios {
  set_time_limit(2m)
  listed = "à á è é ì í ò ó ù ú ń ǹ ṅ ẹ ị ọ ụ ṣ ɓ ɗ ƙ ƴ"
  letters = Set.of("{listed} {unicode.upper(listed)}".words().map(word => copy word))
  imitated = letters.union(Set.of(List.filled_by(26, i => "{Char(u8(97 + i))}")))
  with_server(() => {
    for code in 1..=0x10_ffff {
      c = Char.of(u32(code)) else continue
      is_latin = code < 0x370 or 0x1e00 <= code < 0x1f00
      if not (is_latin or code % 4_999 == 0 or is_form_of(c, imitated)) { continue }

      reply = send_join("{code}{c}a")
      if (c is ' '..='~' and c != '/') or letters.has("{c}") {
        expect reply.status() == 200
      } else {
        expect is_bad_name(reply)
      }
    }
  })
}
