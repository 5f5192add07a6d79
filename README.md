# Feed patches for small phones

An HTTP service that keeps a short ranked feed current on a low-end phone. It remembers the recent versions of each phone's list, and sends only the inserts, moves, removals and changed counts that lead to the current one. If the whole list is smaller, it sends that. A reader can take only previews of posts, buy the rest of one, and cap what a sync costs.

## Running it

    stet build
    ADMIN_NAME=chief ADMIN_PASSWORD='a long secret' tmp/main

It listens on 127.0.0.1:8080 and keeps its data in data/. `HOST`, `PORT` and `DATA` change those. In another shell:

    TOKEN=$(curl -s 127.0.0.1:8080/join --json '{"name":"ada","password":"a long password"}' | sed 's/.*"token":"\([^"]*\)".*/\1/')
    api() { to=$1; shift; curl -s "127.0.0.1:8080$to" -H "Authorization: Bearer $TOKEN" "$@"; }

    api /posts --json '{"topic":"lagos","text":"Light don come"}'
    api /posts --json '{"topic":"sport","text":"Eagles win"}'
    api /devices/itel -X PUT --json '{"limit":30}'
    VERSION=$(api /devices/itel/sync -X POST | cut -d '"' -f 4)
    api /posts/1/reaction -X PUT
    api "/devices/itel/sync?have=$VERSION" -X POST

The last reply changes one count and moves one post:

    {"patch":["H5hZpCG-wjQ","q0Zt3xk9B1c",[{"c":[1,1]},{"m":[1,0]}]]}

## The API
Every route but `/join`, `/login` and `/healthz` needs a bearer token.

| Route | Body | What it does |
|-|-|-|
| `POST /join`, `POST /login` | `name`, `password` | Returns a `token`, which `POST /logout` ends |
| `POST /posts` | `topic`, `text` | Returns the post's `id`. Send an `Idempotency-Key` header to make a retry safe |
| `GET /posts/:id/text?from=N` | | Returns a post's text from byte N on, or from 0 if that's left out |
| `DELETE /posts/:id` | | Removes a post, for its author or a moderator |
| `PUT`, `DELETE /posts/:id/reaction` | | Adds or takes back your one reaction |
| `PUT /topics` | `topics` | Sets the topics that you follow, which `GET /topics` lists |
| `PUT /devices/:name` | `limit`, `preview` | Registers a phone that holds 1 to 200 posts, or changes its settings. `preview` is 20 to 2,000 bytes. Leave it out for whole texts, which clears an earlier one |
| `GET /devices`, `DELETE /devices/:name` | | Lists your phones, each with its `limit` and any `preview`, or forgets one |
| `POST /devices/:name/sync?have=VERSION&max=BYTES` | | Brings a phone up to date. Leave out `have` the first time, and `max` for no cap |
| `PUT`, `DELETE /moderators/:name` | | Appoints or dismisses a moderator, for the admin |
| `PUT`, `DELETE /bans/:name` | | Bans a member or lifts the ban, for a moderator. A banned member's new posts and reactions get 403 |

A new member's name is up to 64 bytes. It may hold printable ASCII other than `/`, with no space at either end, and these letters, in either case, each as a single code point:

    à á è é ì í ò ó ù ú ń ǹ ṅ ẹ ị ọ ụ ṣ ɓ ɗ ƙ ƴ

Any other name gets 400 `bad_name`. That keeps out "chief" with a Cyrillic "і", but no rule catches every lookalike: "chlef" can still join. Earlier members keep their names, and the admin's is the operator's choice.

A post's score is the time that it was made, plus half an hour times the square root of its reactions (rounded down), plus twelve hours if the reader follows its topic. A feed is the highest scores, and a tie goes to the later post.

## What a phone does
A sync has one of four replies. With `Accept-Encoding: gzip`, one of 1 KB or more is compressed, unless the request comes from another site's page, or the reply is over 256 KB and the server is too busy.

- **204:** nothing has changed.
- **`{"whole":[VERSION,[POST,…]]}`:** empty the list first, and then store these posts.
- **`{"patch":[FROM,TO,[STEP,…]]}`:** apply the steps to version FROM, which gives version TO.
- **412 and `{"cost":BYTES}`:** the list or the patch is over `max`, so keep what you hold.

Apply the steps in order, each as it's read. A position counts from 0, in the list as the earlier steps have left it.

| Step | Meaning |
|-|-|
| `{"r":AT}` | Remove the post at AT |
| `{"c":[AT,N]}` | The post at AT now has N reactions |
| `{"e":[AT,TEXT]}` | Add TEXT to the end of the post at AT. Its `x` falls by that many bytes, and goes at 0 |
| `{"k":[AT,BYTES]}` | Keep only the first BYTES of the post at AT. Its `x` rises by the bytes dropped |
| `{"m":[FROM,TO]}` | Take out the post at FROM, and put it back so that it's at TO |
| `{"i":[AT,POST]}` | Insert POST so that it's at AT |

A POST is `{"i":id,"n":reactions,"a":author,"o":topic,"w":seconds since 1970,"t":text}`. One that was cut also has `"x"`, the number of bytes left out.

The steps come in an order that keeps the list as full as it can be:

- The inserts come in the feed's order, best first.
- The inserts come before the removals, except that a phone never holds more than its limit. When it's at its limit, one removal comes just before the insert that needs the room. So a full phone gets a removal and an insert in turn.
- Counts, moves, `e` and `k` may come anywhere, and the removals may be in any order among themselves.

If a reply is lost, sync again with the same `have`. Ignore a patch whose FROM isn't the version that you hold. Clear your saved version before you change the list, and save the new one when you're done, so that a phone which dies halfway gets a whole list.

### Previews
A phone with a `preview` gets the same posts, order and counts. Each `t` is the longest start of the text that fits in that many bytes of UTF-8 without splitting a code point. Nothing is trimmed or added.

After you change the preview, sync with the version that you hold. A patch has one `e` or `k` step for each post that stays and whose text has to change. If the phone would show just what it shows now, the reply is 204.

To show the rest of a post, call `GET /posts/:id/text?from=N`, where N is the size of its `t` in bytes. The reply is `{"t":TEXT}`, compressed as a sync's would be. **Don't store it,** since later patches start from the text that was synced. A removed or unknown post gets 404. An N that's negative, not a whole number, past the end or inside a code point gets 400.

### A cap
Add `max=BYTES` to a sync, with or without a preview. Anything but a whole number, 0 or more, gets 400. If the body would be larger, after any gzip, the reply is 412 with its size. That isn't a successful sync, so the phone keeps its list and its version, which can still be patched however often it's refused.

Ask the reader, and if they agree, send the same sync with `max` set to the cost. If nothing has changed, it succeeds with exactly that many bytes, and otherwise it may get a new quote. A phone that's current gets 204, even with `max=0`.

## How sure it is
### Proved
- **The feed** (src/feed.stet) is the reader's highest-scoring posts, best first, and is short of the limit only if there are no more. Each is a stored post with its current count, so none has been removed, and none comes twice. Its text is the longest start of the post that fits the preview and splits no code point, or all of it if there's no preview, and it has the true number of bytes left out. Being newer or getting a reaction never lowers a score.
- **A sync** (src/plan.stet, src/sync.stet) starts from the list that `have` names on that device, and saves the feed under the version that it sends, before it replies. It keeps the version in use, and may forget others but never alters one. It changes nothing outside that device. It answers 204 just when a phone that holds the named list has exactly the feed. Otherwise it chooses the whole list or the patch, whichever has the smaller body, and the patch if they tie. It sends that unless the body is over the cap, and then it answers 412. Every remembered list fits the limit.
- **A patch** (src/patch.stet, src/update.stet), as read back from its JSON, turns the phone's list into exactly the feed, and the phone is within its limit after every step. It inserts no post that the phone holds, and adds to the held texts only as many bytes as they lack. It has one step for each post that left, came, has a new count or is cut elsewhere, and otherwise only moves, and no larger set of posts could have been left unmoved. Its inserts are in the feed's order. A removal comes ahead of an insert only when the phone is at its limit, and then the next step is an insert. So after any step, the phone has at least as many posts as it began with or will end with, or is just one short of its limit. A whole list reads back as the feed.
- **The rest of a post** (src/rest.stet): a text that a phone was sent, followed by the rest from that text's size, is exactly the post. It's refused just when the post isn't stored, or the position is outside the text or inside a code point.
- **Every route and job** (src/state.stet) keeps these rules. A post is never edited and its id is never reused, so a copy on a phone can differ only in its count and in where it's cut, however old it is. Only its author or a moderator removes a post. It's ranked for as long as it's stored, and its count matches its reactions. A post is stored under its writer's id, and a new one isn't blank. Members change only their own phones and topics, and their own reactions to a stored post. The code that removes a post lets its author or a moderator do so, and removes no other.
- **Bans** (src/state.stet, src/bans.stet): no route or job adds a post or a reaction for a member whose ban is stored, and only a moderator's change can add or remove a ban. The code that sets a ban lets any moderator do so, and changes nobody else's.
- **Privacy** (src/privacy.stet): adding, changing or removing someone else's phone or topics makes no difference to the phones or topics that are read for you, or to your sync's feed, versions or refusal.

### Where the proofs stop
- They're about calls that return. That a sync finishes, and doesn't panic, is only tested.
- They take the store's word for its tables and indexes, and trust the server library to say who is calling, and to compress and send the reply. That each handler passes on its caller, and does nothing besides calling the proved code, is only tested.
- No one claim spans a phone's life. Each sync is proved to leave what the next one needs, if the phone follows "What a phone does" and no random version name is drawn twice.
- The rules about ranked posts, counts and others' reactions, and that a sync leaves what the next one needs, assume `State.is_valid`. That's proved of a new server and kept by every change, but isn't checked of data that an earlier build saved.
- The privacy proof leaves out timing, the quotas, and any trace that registering a phone, forgetting one or following a topic might leave in public data.

### Checked on every call
Every change is also tested against `State.rules` as it runs, so a bug would save nothing. The quotas on posts, reactions and devices have only that check. That a list read from the store repeats no post, and that no text to be extended ends inside a code point, is checked before a patch is made from it.

### Only tested
- The formula for a post's score, apart from the twelve hours for a followed topic.
- That a device keeps the versions that were sent or quoted most recently, and no more than eight.
- That a patch changes counts and texts first, and removes posts from the top down.
- That the JSON uses the letters shown above, is put into the reply unchanged, and is measured correctly when the smaller reply is chosen and the cap is applied.
- That `max` and `from` are read correctly, that a 412's JSON has the cost, that the same sync then costs just what was quoted, and that a 204 is within any cap.
- The limit of 120 posts an hour.
- Which names may join, and which characters count as blank.
- That the other routes accept a valid request and save what was asked, such as a phone's limit and preview or a post's text and author's name, and that only the admin appoints moderators.
- That a ban falls on the member who was named and never on a moderator, that an appointment lifts it, and that a banned member can still do everything else.
- That version names are long enough not to repeat, among 20,000.
- Crashes, lost replies and requests at the same time, including a removal or a new preview that races a sync, and a ban that races a post.
- That no reply on any route shows an outsider, even the admin, what a member follows, or that they synced, changed a limit or a preview, or registered or forgot a phone.

The tests use a separate phone and a plain model of the community. test/largest.py syncs the largest feed that the limits allow, among 10,000 posts. test/upgrade.py opens data that earlier builds saved.
