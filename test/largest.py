#!/usr/bin/env python3
"""Syncs the largest feed that the limits allow through the built server, and prints the times.

The phone here reads the replies with Python's own JSON and gzip.
"""
import random
import time
from concurrent.futures import ThreadPoolExecutor

from server import Client, join, running

LIMIT, TOPICS, POSTS_EACH, TEXT_BYTES = 200, 50, 100, 2000


def join_and_follow_all(name):
    reader = join(name)
    reader.call(204, "PUT", "/topics", {"topics": [f"topic-{i}" for i in range(TOPICS)]})
    return reader


class Phone:
    def __init__(self, owner, name, encoding):
        self.client, self.name = Client(owner.token, encoding), name
        self.version, self.posts = "", []
        self.register()

    def register(self, **settings):
        self.client.call(204, "PUT", f"/devices/{self.name}", {"limit": LIMIT, **settings})

    def quote(self, is_whole=False):
        path = f"/devices/{self.name}/sync?have={'' if is_whole else self.version}&max=0"
        return self.client.call(412, "POST", path)["cost"]

    def sync(self, cost=None):
        start = time.monotonic()
        path = f"/devices/{self.name}/sync?have={self.version}" + (f"&max={cost}" if cost else "")
        update, size = self.client.call_with_size([200, 204], "POST", path)
        assert cost in (None, size)
        kind = next(iter(update)) if update else "nothing"
        print(f"{self.name}: {kind}, {size} bytes, {(time.monotonic() - start) * 1000:.0f} ms")
        if kind == "whole":
            self.version, self.posts = update["whole"]
        elif kind == "patch":
            base, version, steps = update["patch"]
            assert base == self.version
            held = {post["i"] for post in self.posts}
            for step in steps:
                self.apply(step)
                # This phone is always full, so it gives up only one post at a time.
                assert LIMIT - 1 <= len(self.posts) <= LIMIT
            inserted = [step["i"][1] for step in steps if "i" in step]
            assert inserted == [post for post in self.posts if post["i"] not in held]
            self.version = version
        return kind

    def apply(self, step):
        if "r" in step:
            del self.posts[step["r"]]
        elif "c" in step:
            self.posts[step["c"][0]]["n"] = step["c"][1]
        elif "e" in step:
            post, added = self.posts[step["e"][0]], step["e"][1]
            post["t"] += added
            post["x"] -= len(added.encode())
            if post["x"] == 0:
                del post["x"]
        elif "k" in step:
            post, size = self.posts[step["k"][0]], step["k"][1]
            held = post["t"].encode()
            post["t"], post["x"] = held[:size].decode(), post.get("x", 0) + len(held) - size
        elif "m" in step:
            self.posts.insert(step["m"][1], self.posts.pop(step["m"][0]))
        else:
            self.posts.insert(*step["i"])


def write_posts(number, is_long):
    author, rng = join(f"author{number}"), random.Random(number)
    for i in range(POSTS_EACH):
        # JSON takes six bytes for each of these, and they compress badly. Alone they'd be blank.
        controls = "\x01\x02\x03\x04\x05\x06"
        text = "".join(rng.choices(controls, k=TEXT_BYTES - 1)) + "!" if is_long else "hi"
        author.call(201, "POST", "/posts", {"topic": f"topic-{i % TOPICS}", "text": text})


def check(pool):
    # Every followed topic has a phone's worth of posts, and the newest 300 are as long as can be.
    authors = LIMIT * TOPICS // POSTS_EACH
    list(pool.map(lambda number: write_posts(number, False), range(3, authors)))
    list(pool.map(lambda number: write_posts(number, True), range(3)))
    reader = join_and_follow_all("reader")
    phones = [Phone(reader, "plain", "identity"), Phone(reader, "zipped", "gzip")]
    assert [phone.sync() for phone in phones] == ["whole", "whole"]
    assert [phone.sync() for phone in phones] == ["nothing", "nothing"]

    # Reactions to a random half of the long posts shuffle the feed, and bring in others.
    last_id = LIMIT * TOPICS
    for post_id in random.Random(1).sample(range(last_id - 299, last_id + 1), 150):
        reader.call(204, "PUT", f"/posts/{post_id}/reaction")
    assert list(pool.map(Phone.sync, phones)) == ["patch", "patch"]
    fresh = Phone(join_and_follow_all("other reader"), "fresh", "identity")
    fresh.sync()
    assert len(fresh.posts) == LIMIT and all(phone.posts == fresh.posts for phone in phones)

    # Every text is cut as short as can be, and then bought back, each time at the quoted cost.
    for phone in phones:
        phone.register(preview=20)
        assert phone.sync(phone.quote()) == "patch"
        assert phone.posts == [{**post, "t": post["t"][:20], "x": 1980} for post in fresh.posts]
        top = phone.posts[0]
        rest = phone.client.call(200, "GET", f"/posts/{top['i']}/text?from=20")
        assert top["t"] + rest["t"] == fresh.posts[0]["t"]
        phone.register()
        cost, whole_cost = phone.quote(), phone.quote(is_whole=True)
        kind = phone.sync(cost)
        assert cost <= whole_cost and phone.posts == fresh.posts
        # After gzip, the order in which the authors' posts were saved decides which is smaller.
        assert kind == "patch" or (phone.client.encoding == "gzip" and cost == whole_cost)


with running(), ThreadPoolExecutor(8) as threads:
    check(threads)
