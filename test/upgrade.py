#!/usr/bin/env python3
"""Opens data that earlier builds saved. Each archive is a data folder, less its empty reserve file.

before_bans.tar.gz is from commit f9e6219, before names and blank posts were refused, and before
bans. In it, NAME has joined, posted one zero-width space, and synced a phone to VERSION.

before_previews.tar.gz is from commit e4eae16. In it, "ada" has written three posts, of 41, 35 and
20 bytes, and synced a phone to NEWS_VERSION.

before_total_limit.tar.gz is from commit 3e53dee. In it, "ada" has written three posts of 300
letters, and synced three phones of 200 to LARGE_VERSIONS. The admin is "chief".

before_clock_rule.tar.gz is from that commit too, built to date two posts wrongly. In it, "ada" has
written four posts, of which 2 is dated 100 years ahead and 3 is 50 years ahead. She has reacted to
3, and synced a phone of five to MISDATED_VERSION.
"""
import http.client
import json
import os
import subprocess
import tarfile
import time
from pathlib import Path
from urllib.parse import quote

NAME, VERSION = "\u0430da", "HimTlYz9gi0"  # The first letter is Cyrillic.
POST = {"i": 1, "n": 0, "a": NAME, "o": "news", "w": 1799385639, "t": "\u200b"}
NEWS_VERSION = "-Nu5Whqy2h0"
MISDATED_VERSION = "pFjdBFJtcoI"
LARGE_VERSIONS = {"a": "WWnDjR6JCNQ", "b": "z1GumWHfa9U", "c": "ae_s4WmESH4"}


def call(status, token, method, path, body=None):
    headers = {"content-type": "application/json"}
    if token:
        headers["authorization"] = "Bearer " + token
    connection = http.client.HTTPConnection("127.0.0.1", int(os.environ["PORT"]), timeout=60)
    connection.request(method, path, body and json.dumps(body), headers)
    reply = connection.getresponse()
    text = reply.read()
    connection.close()
    assert reply.status == status, (method, path, reply.status, text)
    return json.loads(text) if text else None


def log_in(name, password):
    return call(200, None, "POST", "/login", {"name": name, "password": password})["token"]


def check_before_bans():
    ada, chief = log_in(NAME, "a long password"), log_in("chief", "chief password")
    sync = f"/devices/itel/sync?have={VERSION}"
    call(204, ada, "POST", sync)
    assert call(200, ada, "POST", "/devices/itel/sync") == {"whole": [VERSION, [POST]]}

    call(204, chief, "PUT", f"/bans/{quote(NAME)}")
    call(403, ada, "POST", "/posts", {"topic": "news", "text": "hi"})
    call(204, chief, "DELETE", "/posts/1")
    assert call(200, ada, "POST", sync)["whole"][1] == []


def check_before_previews():
    ada = log_in("ada", "a long password")
    sync = f"/devices/itel/sync?have={NEWS_VERSION}"
    assert call(200, ada, "GET", "/devices") == {"devices": [{"name": "itel", "limit": 3}]}
    call(204, ada, "POST", sync)

    call(204, ada, "PUT", "/devices/itel", {"limit": 3, "preview": 20})
    base, _, steps = call(200, ada, "POST", sync)["patch"]
    assert base == NEWS_VERSION and steps == [{"k": [1, 19]}, {"k": [2, 20]}]


def check_member_over_the_total():
    ada = log_in("ada", "a long password")
    call(204, ada, "PUT", "/posts/1/reaction")
    for name, version in LARGE_VERSIONS.items():
        base, _, steps = call(200, ada, "POST", f"/devices/{name}/sync?have={version}")["patch"]
        assert base == version and steps == [{"c": [2, 1]}, {"m": [2, 0]}]

    call(204, ada, "PUT", "/devices/a", {"limit": 200, "preview": 50})
    call(204, ada, "PUT", "/devices/b", {"limit": 150})
    call(409, ada, "PUT", "/devices/b", {"limit": 151})
    call(409, ada, "PUT", "/devices/d", {"limit": 1})


def check_new_admin_password():
    call(401, None, "POST", "/login", {"name": "chief", "password": "chief password"})
    call(204, log_in("chief", "another long secret"), "PUT", "/moderators/ada")
    log_in("ada", "a long password")


def check_misdated_posts():
    ada = log_in("ada", "a long password")
    call(204, ada, "POST", f"/devices/itel/sync?have={MISDATED_VERSION}")

    # The next post goes on from post 2's time even once that's removed, so a reaction can't keep
    # post 3 above it.
    call(204, ada, "DELETE", "/posts/2")
    call(201, ada, "POST", "/posts", {"topic": "news", "text": "Light don come"})
    _, posts = call(200, ada, "POST", "/devices/itel/sync")["whole"]
    assert [post["i"] for post in posts] == [5, 3, 4, 1]
    assert abs(posts[0]["w"] - time.time()) < 60


def run_on(name, check, **settings):
    folder = check.__name__
    with tarfile.open(Path(__file__).with_name(f"{name}.tar.gz")) as archive:
        archive.extractall(folder)
    server = subprocess.Popen(
        [os.environ["PROGRAM"]],
        cwd=folder,
        env=os.environ | settings,
        stdout=subprocess.PIPE,
        stderr=open(f"{folder}.log", "w"),
    )
    try:
        assert server.stdout.readline().startswith(b"ready")
        check()
    finally:
        server.terminate()
        server.wait()


run_on("before_bans", check_before_bans)
run_on("before_previews", check_before_previews)
run_on("before_total_limit", check_member_over_the_total)
run_on(
    "before_total_limit",
    check_new_admin_password,
    ADMIN_NAME="chief",
    ADMIN_PASSWORD="another long secret",
)
run_on("before_clock_rule", check_misdated_posts)
