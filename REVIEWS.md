# Reviews

## 2027-01-08, at commit 3aaf067
One small bug, which costs a reader bytes. No patch gave a wrong feed, went over a limit or resent text.

### What I tried
All of it was against the built server.
- 60,000 random actions against a separate model and phone, with previews, caps, gzip, odd text, lost replies and 173 kills. About 8,000 patches were checked for the feed, the limit, the order of steps, the fewest moves and their size.
- Twelve callers syncing six devices while others posted, reacted, removed posts and changed previews, through five kills. One post sent 32 times under one key, and races at the limits of 120 posts and 20 devices.
- The largest feed, with 50 followed topics among 50,000 posts, and 200 readers at once.
- A stranger, a dismissed moderator, an ended token, and about 60 odd names, of which each that could join was banned and appointed. The edges of `max`, `from`, `have`, `limit`, a post's text and `Accept-Encoding`.
- Data files cut short, damaged, missing, linked, restored, or opened by a second server. The server kept the feed, refused to start, or logged that it had dropped a torn end.

I didn't try a full disk, a changed clock, or the quotas of 10,000 posts and 100,000 reactions.

### Bugs
1. **A sync without `have` can forget the version that the phone last named, even if that sync is refused.**
   - **Input:** On fresh data, "ada" writes 40 posts in "news", each of 300 letters "a". She registers "itel" with `{"limit":40}`, and syncs it to version V. For each of posts 1 to 7, she reacts to it, and syncs with `have=V&max=0` (412). She reacts to post 8, and asks what a whole list would cost, with `max=0` and no `have` (412). Then she syncs with `have=V`.
   - **Right answer:** A patch of 249 bytes, which she gets if she skips the sync without `have`. NOTES.md says that a device remembers "the one that the phone last named", and V is the only one that it ever named. README.md says that after a 412 the phone's version "can still be patched however often it's refused".
   - **What it did:** It sent the whole list, of 14,338 bytes.

### For the owner to decide
These are gaps that the documents name or allow. I saw each of them.
1. **Should a cap hold back a moderator's removal?** A full phone's sync with `max=100` got 412 and a cost of 417, since the patch also brings the next best post. The removed post stays until the reader pays.
2. **How is a leaked admin password dealt with?** After a restart with a new `ADMIN_PASSWORD`, the old one still logged in, and the new one got 401. A second admin, added by a new `ADMIN_NAME`, got 403 for dismissing or banning the first, who could still remove posts.
3. **Should an email address be shown to everyone?** "bayo@example.ng" was the author on another member's phone, and anyone may join.
4. **Should a lower limit cost a whole list?** Going from 40 posts to 39 cost 13,981 bytes, all for posts that the phone held. If a cap refuses that, the phone still holds 40.
5. **Should a new post wait behind longer previews?** After a preview of 20 was cleared on 40 posts, the one new post began at byte 11,504 of 11,589. The ticket allows that, but a slow line shows the new post last.
6. **May a full phone lose a post before each new one?** Three new posts came as a removal and an insert, three times over. This is NOTES.md's open question, and SPEC.md's limit leaves no way to put those inserts first.
7. **May a busy server break a quote?** Of 900 syncs at once, each with `max` set to its quote of about 135 KB, 65 got 412 and a cost of 411,669, though the feed hadn't changed. Rule 12 has no such exception, but a later line of NOTES.md does. With 400 at once, every quote held.
8. **May a restored backup give a post's id to another post?** A phone held "Light don come for S" as post 1. After an older copy of the data was put back, a new post got id 1, and the rest from byte 20 was "eja, carry umbrella". A sync from a version that the backup lacks does get the whole list.

## 2027-01-08, second review, at commit 48bc005
Three bugs: one needs a wrong clock, and two are in retries. No patch gave a wrong feed, and no confirmed post was lost. The code hasn't changed since the review above, so its bug and its questions still stand.

### What I tried
I looked where that review didn't. Whatever needed another date or days of waiting was a scenario test of the real `main`, which I didn't commit. The rest was against the built server.
- A clock set ahead, set back and set to 1970. A token at 30 days, and a 21st login, also after a kill.
- The quotas of 10,000 posts and 100,000 reactions, the second with 16 callers at once. Removing a post with 2,401 reactions, and then a kill.
- A full disk (simulated), writes that really failed (by a limit on file size), and full memory.
- 51 kills and shutdowns under 16 callers, 15 of them while the store was rewriting its file. About 158,000 patches were applied, and after each restart every confirmed post, removal and phone was checked.
- Data from the build at 0d8d144, carried through e4eae16 to this one. Both older builds then refused the new data, and left it intact.
- A reply of 2.4 MB read at 500 bytes to 8 KB a second for four minutes or more, or with a pause of 45 s. Texts that are hard to compress.
- Retries that were late, under odd keys, from another login or after a change of role. Two admins, and an `ADMIN_NAME` that a member already had. Repeated or odd fields and headers.

I didn't try a reverse proxy, or the toolchain's backup command.

### Bugs
1. **Posts made while the clock was ahead keep all new posts off the phone, long after it's put right.**
   - **Input:** In a scenario, `move_clock(8_760h)`, and "ada" writes 30 posts. Move the clock back, wait a week, and restart the server. "bayo" joins, registers `{"limit":30}` and syncs. He follows "lagos", posts in it, reacts to that post, and syncs again.
   - **Right answer:** A patch that puts his post, 31, on top. README.md ranks by the time that a post was made, and the others were made a week before his. The hourly posting limit already recovers from a clock like this.
   - **What it did:** It answered 204, and the phone still showed posts 30 to 1. By their scores, they stay on top for a year unless each is removed. With a clock just one hour ahead and a phone of three posts, a post made 30 minutes after the correction also got 204.
2. **A retry after a day makes the post twice.**
   - **Input:** In a scenario, "ada" sends `{"topic":"news","text":"Light don come"}` with `Idempotency-Key: k1`, and gets id 1. She sends the same request 25 hours later, as a phone would that lost the reply and then ran out of data.
   - **Right answer:** `{"id":1}`, which she gets after 23 hours. README.md says that the key makes a retry safe, and neither it nor NOTES.md gives a time limit.
   - **What it did:** It answered `{"id":2}`, and the feed had the post twice.
3. **A dismissed moderator's retry doesn't get its first reply.**
   - **Input:** The admin appoints "musa", who posts with `Idempotency-Key: k1` and gets id 1. The admin dismisses him and bans him. He sends the same request again.
   - **Right answer:** 201 and `{"id":1}`. NOTES.md says that a banned member's retry of a saved post "gets its first reply", and posting needs no role.
   - **What it did:** It answered 409 `role_lowered`. So did a retried reaction, and a retried post after a dismissal with no ban. Nothing was saved twice.

### For the owner to decide
These are gaps that the documents name or allow. I saw each of them.
1. **May one stranger stop everyone's syncs by filling memory?** With `STET_MEMORY=256M`, 300 accounts from one address each registered 20 phones of 200 posts, and asked for eight quotes on each. That's within every quota, and took under three minutes. Then all 50 other readers got 507 for a post and for a sync, so a removed post stayed on their phones, while `/healthz` said 200. Banning the 300 freed nothing, and no route lets staff remove their phones. A restart helped until the banned accounts synced again, and then every post got 507. An account can take nearly 1 MB, so more memory only takes more accounts.
2. **Should a ban take a flood off the phones?** A new member wrote 120 posts in under a second, and was banned. A phone of 40 then held only that member's posts, which a moderator has to remove one by one. Each was "a" and 1,999 control characters, so without gzip the sync cost 482,227 bytes, where a list of 100-byte posts had cost 6,338. The same person joined under a new name at once, and posted.
3. **Should names that differ by an accent or a second space be allowed?** "chíef" joined beside the admin "chief", and `Ada  Obi` beside `Ada Obi`. A web page would show those last two alike. Each appeared as an author.
