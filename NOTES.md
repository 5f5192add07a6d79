# Notes

## Open questions
- SPEC.md doesn't say how a feed is ranked. I chose age, reactions and the topics that a reader follows. Is that the ranking you want?
- I read "the longest possible run of posts unmoved" as the most posts that keep their order, even if others come or go between them. That gives the fewest moves. An unbroken block would give more.
- I read a phone's "limit" as a number of posts, and not of bytes.
- Moderators "remove things", and I took those to be posts. Should they also be able to ban a member? And should a member be able to delete their account? SPEC.md asks for neither, so there's no route for them. Without a ban, one member's 120 posts an hour can fill every phone, at up to 12 KB each before gzip.
- While the disk is full, a phone whose feed has changed gets 507, and so keeps showing a removed post, despite rule 6. Should it get the feed anyway? That version couldn't be saved, so every later sync would cost it a whole list until there's room.
- One address may sign up 600 members an hour, and each one's reaction lifts a post. Is that the right limit? A lower one hinders fake accounts, but a mobile network puts many readers behind one address.
- A post of nothing but invisible characters, such as a zero-width space, isn't counted as blank. And a name can imitate another, as "chief" with a Cyrillic "i" does. Should either be refused?

## What must always hold
1. After my phone applies a patch to the version that it names, it shows exactly my current feed.
2. My phone never holds more posts than its limit, even partway through a patch.
3. A patch never makes me pay again for the text of a post that my phone holds.
4. A patch moves as few posts as it can, and has no other step that it doesn't need.
5. I'm never sent a patch when the whole list would be smaller.
6. A removed post is gone from my phone at its next sync, and only its author or a moderator can remove it.
7. Nobody else can see or change my phones, or the topics that I follow.

## Other rules
- Anyone may join, and every member can be shown every post. A post can't be edited, and a removal is final.
- A post's text is up to 2,000 bytes, and can't be blank. A topic or a device's name is 1 to 32 lower-case letters, digits or hyphens.
- A member may post 120 times an hour (then 429), follow 50 topics (400), and have 10,000 posts, 100,000 reactions and 20 devices (409).
- The 120 are posts that were saved, even if they've since been removed. A retry or a refused post isn't counted, and a restart doesn't reset the count.
- A token lasts 30 days from its login. A member has up to 20, and another login ends the least recently used.
- A post shows its author's sign-in name, even if that's an email address. A member may react to their own post.
- A device has up to eight remembered versions: the one that the phone last named, and the others that were sent most recently. A version that's unknown gets the whole list.
- Lowering a device's limit forgets the versions that no longer fit. Forgetting a device forgets them all.
- "Smaller" compares the bytes of the two bodies, after gzip if the phone accepts it. A tie goes to the patch.
- A sync ignores `Idempotency-Key`, and always answers with the feed as it is now.
- A sync that can't save which version it's sending, as when the disk is full, gets an error, and the phone keeps the list that it has.
- A dismissed moderator loses the right at once. The admin is a moderator too, and can't be dismissed.
