# Feed patches for small phones

This HTTP service keeps a short ranked feed current on a low-end phone. It's for a Nigerian community app, whose readers pay for every kilobyte, and whose phones can store only a few dozen posts.

Members post and react, and moderators remove things, so each reader's feed keeps shifting. Downloading it again would mean paying for posts that the phone already holds. So the service remembers the recent versions of each phone's list, and sends a *patch*: only the inserts, moves, removals and changed counts that lead to the current feed. If the whole list is smaller, it sends that. To spend even less, a reader can take only previews of posts, and cap what a sync costs.

## Try it
Build the service and start it. It listens on 127.0.0.1:8080, and keeps its data in data/.

    stet build
    tmp/main

Then run these commands in another shell. Ada joins, writes two posts, and registers and syncs a phone. Then she reacts to the older post, and syncs again.

    TOKEN=$(curl -s 127.0.0.1:8080/join --json '{"name":"ada","password":"a long password"}' | sed 's/.*"token":"\([^"]*\)".*/\1/')
    api() { to=$1; shift; curl -s -w '\n' "127.0.0.1:8080$to" -H "Authorization: Bearer $TOKEN" "$@"; }

    api /posts --json '{"topic":"lagos","text":"Light don come"}'
    api /posts --json '{"topic":"sport","text":"Eagles win"}'
    api /devices/itel -X PUT --json '{"limit":30}'
    VERSION=$(api /devices/itel/sync -X POST | cut -d '"' -f 4)
    api /posts/1/reaction -X PUT
    api "/devices/itel/sync?have=$VERSION" -X POST

The last reply is a patch that changes one count and moves one post, and resends no text. Its two version names are random, so yours will differ.

    {"patch":["H5hZpCG-wjQ","q0Zt3xk9B1c",[{"c":[1,1]},{"m":[1,0]}]]}

## The API
Every route but `/join`, `/login` and `/healthz` needs a bearer token.

| Route | Body | What it does |
|-|-|-|
| `POST /join`, `POST /login` | `name`, `password` | Returns a `token`, which `POST /logout` ends |
| `POST /posts` | `topic`, `text` | Returns the post's `id`. Send an `Idempotency-Key` header to make a retry safe. A key lasts seven days |
| `GET /posts/:id/text?from=N` | | Returns a post's text from byte N on, or from 0 if that's left out |
| `DELETE /posts/:id` | | Removes a post, for its author or a moderator |
| `PUT`, `DELETE /posts/:id/reaction` | | Adds or takes back your one reaction |
| `PUT /topics` | `topics` | Sets the topics that you follow, which `GET /topics` lists |
| `PUT /devices/:name` | `limit`, `preview` | Registers a phone that holds 1 to 200 posts, or changes its settings. `preview` is 20 to 2,000 bytes. Leave it out for whole texts, which clears an earlier one |
| `GET /devices`, `DELETE /devices/:name` | | Lists your phones, each with its `limit` and any `preview`, or forgets one |
| `POST /devices/:name/sync?have=VERSION&max=BYTES` | | Brings a phone up to date. Leave out `have` the first time, and `max` for no cap |
| `PUT`, `DELETE /moderators/:name` | | Appoints or dismisses a moderator, for the admin. An appointment lifts any ban |
| `PUT`, `DELETE /bans/:name` | | Bans a member or lifts the ban, for a moderator. A banned member's new posts and reactions get 403. A moderator or the admin can't be banned |

One member may have 20 phones, whose limits may add up to 400. A `PUT /devices/:name` that adds a 21st, or raises the total to over 400, gets 409 and changes nothing. NOTES.md gives the other limits.

A new member's name is up to 64 bytes. It may hold printable ASCII other than `/`, with no space at either end, and these letters, in either case, each as a single code point:

    à á è é ì í ò ó ù ú ń ǹ ṅ ẹ ị ọ ụ ṣ ɓ ɗ ƙ ƴ

Any other name gets 400 `bad_name`. That keeps out "chief" with a Cyrillic "і", but no rule catches every lookalike: "chlef" can still join. The admin's name is the operator's choice.

## How posts are ranked
A post's score is the time that it was made, plus half an hour times the square root of its reactions (rounded down), plus twelve hours if the reader follows its topic. A feed is the highest scores, and a tie goes to the later post.

The server's clock may be wrong, and it can't know which time was right. So in the ranking, each new post counts as made after the one before it, removed or not, by as much as the clock went forward between the two, or by nothing if it went back. That holds across a restart. A post's `w` is still what the clock said.

## What a phone does
A sync has one of four replies. With `Accept-Encoding: gzip`, one of 1 KB or more is compressed, unless the request comes from another site's page, or the reply is over 256 KB and the server is too busy.

- **204:** nothing has changed.
- **`{"whole":[VERSION,[POST,…]]}`:** empty the list first, and then store these posts.
- **`{"patch":[FROM,TO,[STEP,…]]}`:** apply the steps to version FROM, which gives version TO.
- **412 and `{"cost":BYTES}`:** the list or the patch is over `max`, so keep what you hold.

### Applying a patch
Apply the steps in order, each as it's read. A position counts from 0, in the list as the earlier steps have left it.

| Step | Meaning |
|-|-|
| `{"r":AT}` | Remove the post at AT |
| `{"c":[AT,N]}` | The post at AT now has N reactions |
| `{"e":[AT,TEXT]}` | Add TEXT to the end of the post at AT. Its `x` falls by that many bytes, and goes at 0 |
| `{"k":[AT,BYTES]}` | Keep only the first BYTES of the post at AT. Its `x` rises by the bytes dropped |
| `{"m":[FROM,TO]}` | Take out the post at FROM, and put it back so that it's at TO |
| `{"i":[AT,POST]}` | Insert POST so that it's at AT |

A POST is `{"i":id,"n":reactions,"a":author,"o":topic,"w":seconds since 1970,"t":text}`. One that was cut also has `"x"`, the number of bytes left out.

The steps come in an order that keeps the list as full as it can be:

- The inserts come in the feed's order, best first.
- The inserts come before the removals, except that a phone never holds more than its limit. When it's at its limit, one removal comes just before the insert that needs the room. So a full phone gets a removal and an insert in turn.
- Counts, moves, `e` and `k` may come anywhere, and the removals may be in any order among themselves.

### Versions and lost replies
If a reply is lost, sync again with the same `have`. Ignore a patch whose FROM isn't the version that you hold. Clear your saved version before you change the list, and save the new one when you're done, so that a phone which dies halfway gets a whole list.

A device remembers up to eight versions, and a sync that names any other gets the whole list. It keeps the one that its phone last named through any number of syncs with no `have` or an unknown one, refused or not, so asking what a whole list costs loses nothing. That ends only when the phone names another remembered version, the limit is lowered so that it no longer fits, or the device is forgotten. If the server has no room to save, a sync doesn't count as naming its version, though a phone that's current still gets 204.

### Previews
A phone with a `preview` gets the same posts, order and counts. Each `t` is the longest start of the text that fits in that many bytes of UTF-8 without splitting a code point. Nothing is trimmed or added.

After you change the preview, sync with the version that you hold. A patch has one `e` or `k` step for each post that stays and whose text has to change. If the phone would show just what it shows now, the reply is 204.

To show the rest of a post, call `GET /posts/:id/text?from=N`, where N is the size of its `t` in bytes. The reply is `{"t":TEXT}`, compressed as a sync's would be. **Don't store it,** since later patches start from the text that was synced. A removed or unknown post gets 404. An N that's negative, not a whole number, past the end or inside a code point gets 400.

### A cap
Add `max=BYTES` to a sync, with or without a preview. Anything but a whole number, 0 or more, gets 400. If the body would be larger, after any gzip, the reply is 412 with its size. That isn't a successful sync, so the phone keeps its list and its version, which can still be patched however often it's refused.

Ask the reader, and if they agree, send the same sync with `max` set to the cost. If nothing has changed, it succeeds with exactly that many bytes, and otherwise it may get a new quote. So may a reply of over 256 KB that a busy server doesn't compress. A phone that's current gets 204, even with `max=0`.

## Running a server
`HOST` and `PORT` say where the server listens, and `DATA` is the folder for its data. A community needs an admin to appoint its moderators, so name one as you start it:

    ADMIN_NAME=chief ADMIN_PASSWORD='a long secret' tmp/main

### Changing the admin's password
Restart with the same `ADMIN_NAME` and a new `ADMIN_PASSWORD`. The start replaces the password and ends all of that admin's tokens before it serves any request, and stops if it can't save that. A start with the same password, or with neither setting, ends no token.

A password that's too weak, such as one of under 8 characters or a very common one, changes nothing, and the log says so. These settings never change the password or role of a member or a moderator.

### Memory
The versions of one member's phones can take about 100 KB of memory. Enough accounts can fill any server: once three quarters of `STET_MEMORY` is in use, posts and syncs get 507.

### Upgrading
Take a backup, since an earlier build may refuse data that a later one has saved. Then start the new build on the same data. Every member and post stays, even a name or a blank post that would now be refused. If the data is older than one of today's rules, expect these differences:

- An admin who was added before passwords could be changed has to log in again, once. The first start with both settings counts as a change, even with the same password.
- A member whose limits already add up to over 400 keeps every phone, and may make any change that doesn't raise the total. Their versions can take ten times the usual memory.
- Posts from before the rule about a wrong clock keep their scores, and the first new one goes on from the latest time among them.
- An `Idempotency-Key` that was saved when keys lasted one day still ends after its day.
- If the earlier build didn't save which version a phone last named, that's kept from the next sync that names one.

## How sure it is
Stet's prover has shown that the main promises hold for every input. A patch turns the version that it names into exactly the current feed. The phone never holds more than its limit on the way, and the patch never resends text that the phone holds. It's also proved that the feed has the reader's highest-scoring posts, that only an author or a moderator removes a post, that a ban stops posts and reactions, and that members change only their own phones and topics.

Most of the HTTP around that core is only tested, and so are accounts, crashes, races and upgrades. The quotas are checked as the server runs.

### What is proved
**The feed** is the reader's highest-scoring posts, best first, and it's short of the limit only if there are no more. Each post has its current count, none has been removed, and none comes twice. Each text is the longest start of the post that fits the preview and splits no code point, or the whole post if there's no preview. The number of bytes left out is right. See src/feed.stet.

**A score** is never lowered by counting as made later, or by getting a reaction. Whatever the clock did, a new post outranks every earlier one that has no more reactions, followed topics aside. See src/ranking.stet and src/rules.stet.

**A sync** starts from the list that `have` names on that device. Before it replies, it saves the feed under the version that it sends. It keeps the remembered version that the phone last named, in this sync or an earlier one. It may forget any other, but never alters one, and changes nothing outside that device. Every remembered list fits the device's limit. See src/plan.stet and src/device.stet.

**The reply** is 204 if the named list is remembered and is exactly the feed, and only then. Otherwise the sync chooses the smaller of the whole list and the patch, and the patch if they tie. If the named list isn't remembered, it chooses the whole list. It sends what it chose, or 412 if that's over the cap. See src/sync.stet.

**A patch,** read back from its JSON, turns the phone's list into exactly the feed, and a whole list reads back as the feed too. The phone is within its limit after every step. Partway through, the list is never shorter than both the old list and the new one, except that a full phone may be one post short. The inserts come best first. A removal comes before an insert only when the phone is at its limit, and then the next step is an insert. See src/patch.stet and src/update.stet.

**A patch has no step to spare.** It inserts no post that the phone holds, adds to the held texts only the bytes that they lack, and moves as few posts as it can. Apart from moves, it has just one step for each post that left, each post that came, each new count and each text that's cut at a new place.

**The rest of a post,** added to the text that a phone was sent, is exactly the post. It's refused if the post isn't stored, or the position is outside the text or inside a code point, and only then. See src/rest.stet.

**A post** is never edited, and its id is never reused, by any route or background job. So a phone's copy of a stored post can differ only in its count and in where it's cut. A post is stored under the account that wrote it, and a new one isn't blank. Every stored post is ranked, and its count is the number of its reactions. Members change only their own reactions to a stored post. A post's author or a moderator can remove it, and nobody else can. That removes no other post. See src/rules.stet and src/removals.stet.

**A ban,** for as long as it's stored, stops every route and job from adding a post or a reaction for that member. Any moderator can set or lift one, and nobody else can. That changes no other member's ban. See src/rules.stet and src/bans.stet.

**Your phones and topics** can be changed only by you. Other members' phones and topics make no difference to the ones that are read for you. Nor do they affect your sync's feed, its versions, or whether your device is found. See src/rules.stet and src/privacy.stet.

### Where the proofs stop
- They're about calls that return. It's only tested that a sync finishes, and doesn't panic. A request can also get an error, as when the disk is full.
- They leave out a sync that gets 204 when there's no room to save the version that it named. It's only tested that no other sync is answered without being saved.
- They trust the store to keep its tables and indexes, and the server library to say who is calling, and to compress and send the reply.
- They don't cover restoring a backup, after which a post's id can be used again. Until a phone syncs, the rest of a post that it holds may then come from another post.
- They cover one sync at a time. Each is proved to leave what the next one needs, if the phone follows "What a phone does" and no random version name is drawn twice.
- Some assume that the stored posts, rankings and counts already agree (`State.is_valid`). That's proved of a new server and kept by every change, but isn't checked of data that an earlier build saved, apart from finding its latest post. The rules about ranked posts, counts, others' reactions, a new post's rank and what a sync leaves for the next all rely on it.
- The privacy proof leaves out timing, the quotas, and any trace that registering a phone, forgetting one or following a topic might leave in public data.

### What is checked on every call
Every change is also tested against the rules in src/rules.stet as it runs, so one that broke a rule would save nothing. The quotas on posts, reactions, devices and the total of their limits have only that check. Before a patch is made, the server checks that neither list repeats a post, and that no text to be extended ends inside a code point.

### What is only tested
The tests compare the service with a separate phone and a plain model of the community. test/largest.py syncs the largest feed that the limits allow, among 10,000 posts. test/crowd.py has 500 members fill their phones' quotas in 256 MB, and test/upgrade.py opens data that earlier builds saved.

**The routes** are tested to pass their own caller to the proved code, and to do nothing besides. They accept a valid request and save what was asked, such as a phone's limit and preview, or a post's text and author's name. No reply on any route shows an outsider, even the admin, what a member follows, or that they synced, changed a limit or a preview, or registered or forgot a phone.

**A sync's JSON** is tested to use the letters shown above, and the finer order of steps in NOTES.md. It's put into the reply unchanged, and measured correctly when the smaller reply is chosen and the cap is applied. Tests also show that `max` and `from` are read correctly, that a 412's JSON has the cost, that the same sync then costs just what was quoted, and that a 204 is within any cap.

**A device** is tested to keep the versions that were sent or quoted most recently, and no more than eight. Registering it again keeps the one that was last named, if that fits. Version names don't repeat among 20,000.

**Posts** have tests for the formula for a score, apart from the twelve hours for a followed topic, which are proved. Tests also cover how much later than the last a post counts as made, which characters count as blank, the hourly limit, and the seven days that a key lasts.

**Accounts** have tests for which names may join, logging out, and how long a token lasts. A new member isn't a moderator, only the admin appoints one, and a dismissed one loses the right. A ban falls on the member who was named and never on a moderator, an appointment lifts it, and a banned member can still do everything else.

**A start** is tested to replace only the named admin's password, and to end their tokens just when it does. It looks for the latest post in an earlier build's data before any request is served.

**Crashes, lost replies and requests at the same time** are simulated. That includes a removal or a new preview that races a sync, and a ban that races a post.
