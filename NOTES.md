# Notes

## What must always hold
1. After my phone applies a patch to the version that it names, it shows exactly my current feed, cut to my preview.
2. My phone never holds more posts than its limit, even partway through a patch.
3. A patch never resends a byte of text that my phone holds, whatever my preview was or is.
4. A patch moves as few posts as it can, so the unmoved ones needn't be next to each other, and it has no other step that it doesn't need.
5. I'm never sent a patch when the whole list would be smaller.
6. A removed post is gone from my phone at its next successful sync, and only its author or a moderator can remove it.
7. Nobody else can see or change my phones, their limits and previews, or the topics that I follow.
8. Once a ban is confirmed, that member adds no post and no reaction until it's lifted, and only a moderator can ban or lift a ban.
9. Data that an earlier build saved still opens, with every member and post as it was.
10. After any successful sync, each text on my phone is within my preview, and that text followed by its rest is exactly the post.
11. I'm never sent a list or a patch that's larger than my `max`.
12. If nothing changes after a sync is refused, the same sync with `max` set to the quoted cost succeeds, with exactly that many bytes. The exception is a reply of over 256 KB, if the server is too busy to compress it for just one of the two.
13. A patch doesn't make me wait for a new post behind a removal that could have come later. Its inserts come before its removals, except that when my phone is at its limit, one removal comes just before the insert that needs the room. So a full phone may lose one post just before each new one comes.
14. New posts reach my phone best first.
15. Nobody can raise their phones' limits to over 400 in all.
16. Whatever the clock did, a new post outranks every earlier one that has no more reactions, followed topics aside.
17. The version that my phone last named can be patched, whatever was asked or refused in between. A sync that gets an error other than 412 may not count as naming it. Nor does one count that gets 204 when there's no room to save.

## Other rules
- Anyone may join, and every member can be shown every post. A removal is final.
- An account can't be deleted. One address may sign up 600 members an hour.
- A post's text is up to 2,000 bytes, is kept exactly as it was sent, and can't be blank. It's blank if each character is white space, a control character, a Unicode Default_Ignorable_Code_Point or U+2800.
- If the clock is set back by a minute or less while the server runs, the time for new posts stands still until it has caught up.
- A topic or a device's name is 1 to 32 lower-case letters, digits or hyphens.
- A member may post 120 times an hour (then 429), follow 50 topics (400), and have 10,000 posts and 100,000 reactions (409).
- The 120 are posts that were saved, even if they've since been removed. A retry or a refused post isn't counted, and a restart doesn't reset the count.
- An `Idempotency-Key` lasts as long on any write that takes one as it does on a post, and a member may have 100,000 at once (then 429).
- A retry under the key of a request that was saved gets its first reply, even if the member has since been banned. But a dismissed moderator's may get 409, and saves nothing.
- A token lasts 30 days from its login. A member has up to 20, and another login ends the least recently used. Moving the clock by weeks, either way, can end one early.
- A post shows its author's sign-in name, even if that's an email address. A member may react to their own post.
- A quoted version is remembered like one that was sent, since its name affects the size after gzip.
- Lowering a device's limit forgets every version that no longer fits, but changing its preview forgets none. Forgetting a device forgets them all.
- A patch changes counts and texts first, and removes posts from the top down. One that's cut off may leave a removed post on the phone until the next successful sync.
- "Smaller" compares the bytes of the two bodies, after gzip if the phone accepts it.
- A sync ignores `Idempotency-Key`, and always answers with the feed as it is now.
- A sync that can't save which version it's sending or quoting, as when the disk is full (507), gets an error. That or a 412 leaves even a removed post on the phone.
- A `preview` of null gets 400. A `max` may have any number of digits.
- A dismissal takes effect at once. The admin is a moderator too, and can't be dismissed.
- A new `ADMIN_NAME` that nobody has adds another admin. The earlier one stays, so a leaked password is replaced under its own name.
- Dismissing a member changes no ban.
- A ban is on one account, and its owner may join again under a new name.
- A ban lasts through any restart, and covers every token. The member's earlier posts and reactions stay.
- A banned member's post that's invalid anyway gets its 400. Otherwise the ban's 403 comes before a 404, a 409 or a 429.
