#!/usr/bin/env python3
"""Checks that 500 strangers who fill their phones' quotas leave a 256 MB server room to work."""
import http.client
import json
import os
import subprocess
from concurrent.futures import ThreadPoolExecutor

STRANGERS, POSTS = 500, 220


def connect():
    return http.client.HTTPConnection("127.0.0.1", int(os.environ["PORT"]), timeout=60)


class Member:
    def __init__(self, name, way_in="/join"):
        self.connection, self.headers = connect(), {"content-type": "application/json"}
        token = self.call(200, "POST", way_in, {"name": name, "password": "a long secret"})["token"]
        self.headers["authorization"] = "Bearer " + token

    def call(self, status, method, path, body=None):
        self.connection.request(method, path, body and json.dumps(body), self.headers)
        reply = self.connection.getresponse()
        text = reply.read()
        assert reply.status == status, (method, path, reply.status, text)
        return json.loads(text) if text else None

    def post(self):
        self.call(201, "POST", "/posts", {"topic": "news", "text": "Light don come"})


def fill_quota(number):
    stranger = Member(f"stranger{number}")
    for phone in range(20):
        stranger.call(204 if phone < 2 else 409, "PUT", f"/devices/p{phone}", {"limit": 200})

    # Each reaction gives both phones another version to remember.
    reactions = [f"/posts/{post_id}/reaction" for post_id in range(1, 9)]
    for reaction in reactions:
        stranger.call(204, "PUT", reaction)
        for phone in range(2):
            stranger.call(412, "POST", f"/devices/p{phone}/sync?max=0")
    for reaction in reactions:
        stranger.call(204, "DELETE", reaction)
    stranger.connection.close()


def check(pool):
    authors = [Member("bayo"), Member("chidi")]
    for i in range(POSTS):
        authors[i % 2].post()
    ada = Member("ada")
    ada.call(204, "PUT", "/devices/itel", {"limit": 40})
    version, posts = ada.call(200, "POST", "/devices/itel/sync")["whole"]
    assert posts[0]["i"] == POSTS
    ada.connection.close()  # It would be idle for too long. Her next call opens it again.

    list(pool.map(fill_quota, range(STRANGERS)))

    Member("chief", "/login").call(204, "DELETE", f"/posts/{POSTS}")
    _, _, (removal, insert) = ada.call(200, "POST", f"/devices/itel/sync?have={version}")["patch"]
    assert removal == {"r": 0} and insert["i"][1]["i"] == POSTS - 40
    ada.post()


settings = {"STET_MEMORY": "256M", "ADMIN_NAME": "chief", "ADMIN_PASSWORD": "a long secret"}
server = subprocess.Popen(
    [os.environ["PROGRAM"]], env=os.environ | settings, stdout=subprocess.PIPE, stderr=open("log", "w")
)
try:
    assert server.stdout.readline().startswith(b"ready")
    with ThreadPoolExecutor(4) as threads:
        check(threads)
finally:
    server.terminate()
    server.wait()
