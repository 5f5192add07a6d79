# Notes

## Open questions
- SPEC.md doesn't say how a feed is ranked. I chose age, reactions and the topics that a reader follows. Is that the ranking you want?
- I read "the longest possible run of posts unmoved" as the most posts that keep their order, even if others come or go between them. That gives the fewest moves. An unbroken block would give more.
- I read a phone's "limit" as a number of posts, and not of bytes.

## What must always hold
1. After my phone applies a patch to the version that it names, it shows exactly my current feed.
2. My phone never holds more posts than its limit, even partway through a patch.
3. A patch never makes me pay again for the text of a post that my phone holds.
4. A patch moves as few posts as it can.
5. I'm never sent a patch when the whole list would be smaller.
6. A removed post is gone from my phone at its next sync, and only its author or a moderator can remove it.
7. Nobody else can see or change my phones, or the topics that I follow.
