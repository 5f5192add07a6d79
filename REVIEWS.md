# Reviews

## 2027-01-08, at commit 3aaf067
One small bug, which costs a reader bytes. No patch gave a wrong feed, went over a limit or resent text.

### What I tried
All of it was against the built server.
- 60,000 random actions against a separate model and phone, with previews, caps, gzip, odd text, lost replies and 173 kills. About 8,000 patches were checked for the feed, the limit, the order of steps, the fewest moves and their size.
- Twelve callers syncing six devices while others posted, reacted, removed posts and changed previews, through five kills. One post sent 32 times under one key, and races at the limits of 120 posts and 20 devices.
- The largest feed, with 50 followed topics among 50,000 posts, and 200 readers at once.
- A stranger, a dismissed moderator, an ended token, and about 60 odd names, of which each that could join was banned and appointed. The edges of `max`, `from`, `have`, `limit`, a post's text and `Accept-Encoding`.
- Data files cut short, damaged, missing, linked, restored, or opened by a second server. The server kept the feed, refused to start, or logged that it had dropped a torn end.

I didn't try a full disk, a changed clock, or the quotas of 10,000 posts and 100,000 reactions.

### Bugs
1. **A sync without `have` can forget the version that the phone last named, even if that sync is refused.**
   - **Input:** On fresh data, "ada" writes 40 posts in "news", each of 300 letters "a". She registers "itel" with `{"limit":40}`, and syncs it to version V. For each of posts 1 to 7, she reacts to it, and syncs with `have=V&max=0` (412). She reacts to post 8, and asks what a whole list would cost, with `max=0` and no `have` (412). Then she syncs with `have=V`.
   - **Right answer:** A patch of 249 bytes, which she gets if she skips the sync without `have`. NOTES.md says that a device remembers "the one that the phone last named", and V is the only one that it ever named. README.md says that after a 412 the phone's version "can still be patched however often it's refused".
   - **What it did:** It sent the whole list, of 14,338 bytes.

### For the owner to decide
These are gaps that the documents name or allow. I saw each of them.
1. **Should a cap hold back a moderator's removal?** A full phone's sync with `max=100` got 412 and a cost of 417, since the patch also brings the next best post. The removed post stays until the reader pays.
2. **How is a leaked admin password dealt with?** After a restart with a new `ADMIN_PASSWORD`, the old one still logged in, and the new one got 401. A second admin, added by a new `ADMIN_NAME`, got 403 for dismissing or banning the first, who could still remove posts.
3. **Should an email address be shown to everyone?** "bayo@example.ng" was the author on another member's phone, and anyone may join.
4. **Should a lower limit cost a whole list?** Going from 40 posts to 39 cost 13,981 bytes, all for posts that the phone held. If a cap refuses that, the phone still holds 40.
5. **Should a new post wait behind longer previews?** After a preview of 20 was cleared on 40 posts, the one new post began at byte 11,504 of 11,589. The ticket allows that, but a slow line shows the new post last.
6. **May a full phone lose a post before each new one?** Three new posts came as a removal and an insert, three times over. This is NOTES.md's open question, and SPEC.md's limit leaves no way to put those inserts first.
7. **May a busy server break a quote?** Of 900 syncs at once, each with `max` set to its quote of about 135 KB, 65 got 412 and a cost of 411,669, though the feed hadn't changed. Rule 12 has no such exception, but a later line of NOTES.md does. With 400 at once, every quote held.
8. **May a restored backup give a post's id to another post?** A phone held "Light don come for S" as post 1. After an older copy of the data was put back, a new post got id 1, and the rest from byte 20 was "eja, carry umbrella". A sync from a version that the backup lacks does get the whole list.
