#!/usr/bin/env python3
"""Checks that 500 strangers who fill their phones' quotas leave a 256 MB server room to work."""
from concurrent.futures import ThreadPoolExecutor

from server import join, log_in, running

STRANGERS, POSTS = 500, 220


def post(author):
    author.call(201, "POST", "/posts", {"topic": "news", "text": "Light don come"})


def fill_quota(number):
    stranger = join(f"stranger{number}")
    for phone in range(20):
        stranger.call(204 if phone < 2 else 409, "PUT", f"/devices/p{phone}", {"limit": 200})

    # Each reaction gives both phones another version to remember.
    reactions = [f"/posts/{post_id}/reaction" for post_id in range(1, 9)]
    for reaction in reactions:
        stranger.call(204, "PUT", reaction)
        for phone in range(2):
            stranger.call(412, "POST", f"/devices/p{phone}/sync?max=0")
    for reaction in reactions:
        stranger.call(204, "DELETE", reaction)
    stranger.hang_up()


def check(pool):
    authors = [join("bayo"), join("chidi")]
    for i in range(POSTS):
        post(authors[i % 2])
    ada = join("ada")
    ada.call(204, "PUT", "/devices/itel", {"limit": 40})
    version, posts = ada.call(200, "POST", "/devices/itel/sync")["whole"]
    assert posts[0]["i"] == POSTS
    ada.hang_up()

    list(pool.map(fill_quota, range(STRANGERS)))

    log_in("chief", "a long secret").call(204, "DELETE", f"/posts/{POSTS}")
    _, _, (removal, insert) = ada.call(200, "POST", f"/devices/itel/sync?have={version}")["patch"]
    assert removal == {"r": 0} and insert["i"][1]["i"] == POSTS - 40
    post(ada)


with running(STET_MEMORY="256M", ADMIN_NAME="chief", ADMIN_PASSWORD="a long secret"):
    with ThreadPoolExecutor(4) as threads:
        check(threads)
