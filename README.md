# Feed patches for small phones

An HTTP service that keeps a short ranked feed current on a low-end phone. It remembers the recent versions of each phone's list, and sends only the removals, changed counts, moves and inserts that lead to the current one. If the whole list is smaller, it sends that.

## Running it

    stet build
    ADMIN_NAME=chief ADMIN_PASSWORD='a long secret' tmp/main

It listens on 127.0.0.1:8080 and keeps its data in data/. `HOST`, `PORT` and `DATA` change those. In another shell:

    TOKEN=$(curl -s 127.0.0.1:8080/join --json '{"name":"ada","password":"a long password"}' | sed 's/.*"token":"\([^"]*\)".*/\1/')
    api() { to=$1; shift; curl -s "127.0.0.1:8080$to" -H "Authorization: Bearer $TOKEN" "$@"; }

    api /posts --json '{"topic":"lagos","text":"Light don come"}'
    api /posts --json '{"topic":"sport","text":"Eagles win"}'
    api /devices/itel -X PUT --json '{"limit":30}'
    VERSION=$(api /devices/itel/sync -X POST | cut -d '"' -f 4)
    api /posts/1/reaction -X PUT
    api "/devices/itel/sync?have=$VERSION" -X POST

The last reply changes one count and moves one post:

    {"patch":["H5hZpCG-wjQ","q0Zt3xk9B1c",[{"c":[1,1]},{"m":[1,0]}]]}

## The API
Every route but `/join`, `/login` and `/healthz` needs a bearer token.

| Route | Body | What it does |
|-|-|-|
| `POST /join`, `POST /login` | `name`, `password` | Returns a `token`, which `POST /logout` ends |
| `POST /posts` | `topic`, `text` | Returns the post's `id`. Send an `Idempotency-Key` header to make a retry safe |
| `DELETE /posts/:id` | | Removes a post, for its author or a moderator |
| `PUT`, `DELETE /posts/:id/reaction` | | Adds or takes back your one reaction |
| `PUT /topics` | `topics` | Sets the topics that you follow, which `GET /topics` lists |
| `PUT /devices/:name` | `limit` | Registers a phone that holds 1 to 200 posts, or changes its limit |
| `GET /devices`, `DELETE /devices/:name` | | Lists your phones, or forgets one |
| `POST /devices/:name/sync?have=VERSION` | | Brings a phone up to date. Leave out `have` the first time |
| `PUT`, `DELETE /moderators/:name` | | Appoints or dismisses a moderator, for the admin |

A post's score is the time that it was made, plus half an hour times the square root of its reactions (rounded down), plus twelve hours if the reader follows its topic. A feed is the highest scores, and a tie goes to the later post.

## What a phone does
A sync has one of three replies. With `Accept-Encoding: gzip`, one of 1 KB or more is compressed.

- **204:** nothing has changed.
- **`{"whole":[VERSION,[POST,…]]}`:** empty the list first, and then store these posts.
- **`{"patch":[FROM,TO,[STEP,…]]}`:** apply the steps to version FROM, which gives version TO.

Apply the steps in order, each as it's read. A position counts from 0, in the list as the earlier steps have left it.

| Step | Meaning |
|-|-|
| `{"r":AT}` | Remove the post at AT |
| `{"c":[AT,N]}` | The post at AT now has N reactions |
| `{"m":[FROM,TO]}` | Take out the post at FROM, and put it back so that it's at TO |
| `{"i":[AT,POST]}` | Insert POST so that it's at AT |

A POST is `{"i":id,"n":reactions,"a":author,"o":topic,"w":seconds since 1970,"t":text}`.

If a reply is lost, sync again with the same `have`. Ignore a patch whose FROM isn't the version that you hold. Clear your saved version before you change the list, and save the new one when you're done, so that a phone which dies halfway gets a whole list.

## How sure it is
**Proved,** for any remembered list and any feed that fit the limit and repeat no post:
- The patch, as read back from its JSON, turns the phone's list into exactly the feed, and the phone is within its limit after every step. A whole list reads back as the feed.
- The patch has no text of a post that the phone holds.
- No larger set of the held posts could have been left unmoved.

It's also proved that a feed and every remembered version fit the limit, that remembering a list neither alters another version nor drops the one in use, and that the comparison of two replies picks one with the smaller body. A device's row can only be read for its owner.

**Checked on every call,** so that a bug would refuse the request and save nothing: a post is never edited and its id is never reused, which the first proof assumes; only its author or a moderator removes it; its count matches its reactions; and members change only their own phones, topics and reactions. That no list repeats a post is checked before each patch is made.

**Only tested:** the ranking; that a removed post leaves the feed; that the route hands the right version and feed to the proved code, and compares both replies as they're sent; that nobody learns of another member's phones or topics; and crashes, lost replies and requests at the same time. The tests use a separate phone and a plain model of the community. test/largest.py syncs the largest feed that the limits allow, among 10,000 posts.
