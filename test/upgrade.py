#!/usr/bin/env python3
"""Opens data that was saved before names and blank posts were refused, and before bans.

before_bans.tar.gz is the data folder of the build at commit f9e6219, less its empty reserve file.
In it, NAME has joined, posted one zero-width space, and synced a phone to VERSION.
"""
import http.client
import json
import os
import subprocess
import tarfile
from pathlib import Path
from urllib.parse import quote

NAME, VERSION = "\u0430da", "HimTlYz9gi0"  # The first letter is Cyrillic.
POST = {"i": 1, "n": 0, "a": NAME, "o": "news", "w": 1799385639, "t": "\u200b"}


def call(status, token, method, path, body=None):
    headers = {"content-type": "application/json"}
    if token:
        headers["authorization"] = "Bearer " + token
    connection = http.client.HTTPConnection("127.0.0.1", int(os.environ["PORT"]), timeout=60)
    connection.request(method, path, body and json.dumps(body), headers)
    reply = connection.getresponse()
    text = reply.read()
    connection.close()
    assert reply.status == status, (method, path, reply.status, text)
    return json.loads(text) if text else None


def log_in(name, password):
    return call(200, None, "POST", "/login", {"name": name, "password": password})["token"]


def check():
    ada, chief = log_in(NAME, "a long password"), log_in("chief", "chief password")
    sync = f"/devices/itel/sync?have={VERSION}"
    call(204, ada, "POST", sync)
    assert call(200, ada, "POST", "/devices/itel/sync") == {"whole": [VERSION, [POST]]}

    call(204, chief, "PUT", f"/bans/{quote(NAME)}")
    call(403, ada, "POST", "/posts", {"topic": "news", "text": "hi"})
    call(204, chief, "DELETE", "/posts/1")
    assert call(200, ada, "POST", sync)["whole"][1] == []


with tarfile.open(Path(__file__).with_name("before_bans.tar.gz")) as archive:
    archive.extractall()
server = subprocess.Popen([os.environ["PROGRAM"]], stdout=subprocess.PIPE, stderr=open("log", "w"))
try:
    assert server.stdout.readline().startswith(b"ready")
    check()
finally:
    server.terminate()
    server.wait()
