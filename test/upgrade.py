#!/usr/bin/env python3
"""Opens data that earlier builds saved.

Each archive is a data folder, less its empty reserve file.
"""
import tarfile
import tempfile
import time
from pathlib import Path
from urllib.parse import quote

from server import Client, log_in, running


def running_on(archive_name, **settings):
    folder = tempfile.mkdtemp(prefix=f"{archive_name}-", dir=".")
    with tarfile.open(Path(__file__).with_name(f"{archive_name}.tar.gz")) as archive:
        archive.extractall(folder)
    return running(folder, **settings)


def check_before_bans():
    """From commit f9e6219, before names and blank posts were refused, and before bans.

    A member has posted one zero-width space, and synced a phone.
    """
    name, version = "\u0430da", "HimTlYz9gi0"  # The first letter is Cyrillic.
    blank_post = {"i": 1, "n": 0, "a": name, "o": "news", "w": 1799385639, "t": "\u200b"}
    with running_on("before_bans"):
        ada, chief = log_in(name), log_in("chief", "chief password")
        sync = f"/devices/itel/sync?have={version}"
        ada.call(204, "POST", sync)
        assert ada.call(200, "POST", "/devices/itel/sync") == {"whole": [version, [blank_post]]}

        chief.call(204, "PUT", f"/bans/{quote(name)}")
        ada.call(403, "POST", "/posts", {"topic": "news", "text": "hi"})
        chief.call(204, "DELETE", "/posts/1")
        assert ada.call(200, "POST", sync)["whole"][1] == []


def check_before_previews():
    """From commit e4eae16. Ada has written posts of 41, 35 and 20 bytes, and synced a phone."""
    version = "-Nu5Whqy2h0"
    with running_on("before_previews"):
        ada = log_in("ada")
        sync = f"/devices/itel/sync?have={version}"
        assert ada.call(200, "GET", "/devices") == {"devices": [{"name": "itel", "limit": 3}]}
        ada.call(204, "POST", sync)

        ada.call(204, "PUT", "/devices/itel", {"limit": 3, "preview": 20})
        base, _, steps = ada.call(200, "POST", sync)["patch"]
        assert base == version and steps == [{"k": [1, 19]}, {"k": [2, 20]}]


def check_member_over_the_total():
    """From commit 3e53dee. Ada has three posts of 300 letters, synced to three phones of 200."""
    versions = {"a": "WWnDjR6JCNQ", "b": "z1GumWHfa9U", "c": "ae_s4WmESH4"}
    with running_on("before_total_limit"):
        ada = log_in("ada")
        ada.call(204, "PUT", "/posts/1/reaction")
        for name, version in versions.items():
            base, _, steps = ada.call(200, "POST", f"/devices/{name}/sync?have={version}")["patch"]
            assert base == version and steps == [{"c": [2, 1]}, {"m": [2, 0]}]

        ada.call(204, "PUT", "/devices/a", {"limit": 200, "preview": 50})
        ada.call(204, "PUT", "/devices/b", {"limit": 150})
        ada.call(409, "PUT", "/devices/b", {"limit": 151})
        ada.call(409, "PUT", "/devices/d", {"limit": 1})


def check_new_admin_password():
    """From commit 3e53dee. Ada has joined, and the admin's password is "chief password"."""
    with running_on("before_total_limit", ADMIN_NAME="chief", ADMIN_PASSWORD="another long secret"):
        Client().call(401, "POST", "/login", {"name": "chief", "password": "chief password"})
        log_in("chief", "another long secret").call(204, "PUT", "/moderators/ada")
        log_in("ada")


def check_misdated_posts():
    """From commit 3e53dee, built to date two posts wrongly.

    Ada has written four posts, of which 2 is dated 100 years ahead and 3 is 50 years ahead. She has
    reacted to 3, and synced a phone of five.
    """
    version = "pFjdBFJtcoI"
    with running_on("before_clock_rule"):
        ada = log_in("ada")
        ada.call(204, "POST", f"/devices/itel/sync?have={version}")

        # The next post goes on from post 2's time even once that's removed, so a reaction can't
        # keep post 3 above it.
        ada.call(204, "DELETE", "/posts/2")
        ada.call(201, "POST", "/posts", {"topic": "news", "text": "Light don come"})
        _, posts = ada.call(200, "POST", "/devices/itel/sync")["whole"]
        assert [post["i"] for post in posts] == [5, 3, 4, 1]
        assert abs(posts[0]["w"] - time.time()) < 60


def check_saved_post_time():
    """From commit 2044102, which opened before_clock_rule.

    Ada then removed post 2, wrote posts 5 and 6, and removed those too. So only the saved time of
    the last post can put her next one above post 3.
    """
    with running_on("before_shared_post_time"):
        ada = log_in("ada")
        ada.call(201, "POST", "/posts", {"topic": "news", "text": "Light don come"})
        _, posts = ada.call(200, "POST", "/devices/itel/sync")["whole"]
        assert [post["i"] for post in posts] == [7, 3, 4, 1]


check_before_bans()
check_before_previews()
check_member_over_the_total()
check_new_admin_password()
check_misdated_posts()
check_saved_post_time()
