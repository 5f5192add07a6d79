"""Runs the built server and calls it, for the scripts in this folder."""
import gzip
import http.client
import json
import os
import subprocess
from contextlib import contextmanager
from pathlib import Path


@contextmanager
def running(folder=".", **settings):
    """Runs the server in `folder`, with `settings` added to its environment."""
    with open(Path(folder, "log"), "w") as log:
        server = subprocess.Popen(
            [os.environ["PROGRAM"]],
            cwd=folder,
            env=os.environ | settings,
            stdout=subprocess.PIPE,
            stderr=log,
        )
    try:
        assert server.stdout.readline().startswith(b"ready")
        yield
    finally:
        server.terminate()
        server.wait()


class Client:
    """A caller with one connection, so for one thread at a time."""

    def __init__(self, token=None, encoding="identity"):
        self.token, self.encoding = token, encoding
        port = int(os.environ["PORT"])
        self.connection = http.client.HTTPConnection("127.0.0.1", port, timeout=60)

    def call(self, status, method, path, body=None):
        """Returns the JSON of a reply that has to have `status`, or None if it has no body."""
        return self.call_with_size([status], method, path, body)[0]

    def call_with_size(self, statuses, method, path, body=None):
        """Also returns the size of the body as it was sent."""
        headers = {"content-type": "application/json", "accept-encoding": self.encoding}
        if self.token:
            headers["authorization"] = "Bearer " + self.token
        self.connection.request(method, path, body and json.dumps(body), headers)
        reply = self.connection.getresponse()
        sent = reply.read()
        assert reply.status in statuses, (method, path, reply.status, sent)
        is_zipped = self.encoding == "gzip" and reply.getheader("content-encoding")
        text = gzip.decompress(sent) if is_zipped else sent
        return (json.loads(text) if text else None), len(sent)

    def hang_up(self):
        """Call this before a long pause, or the server will. The next call connects again."""
        self.connection.close()


def join(name, password="a long password"):
    return _sign_in("/join", name, password)


def log_in(name, password="a long password"):
    return _sign_in("/login", name, password)


def _sign_in(path, name, password):
    client = Client()
    client.token = client.call(200, "POST", path, {"name": name, "password": password})["token"]
    return client
