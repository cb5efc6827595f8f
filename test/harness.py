"""How the scripts start the built server and call it. This has no #! line, so it isn't run as one.

PROGRAM is the server's path, and PORT a free port. The server's log goes to server.log.
"""
import http.client
import json
import os
import subprocess
import threading
from contextlib import contextmanager

ADMIN = "a-token-for-this-script-only"
_local = threading.local()


@contextmanager
def serving(**settings):
    """Gives the server's process, started with these environment variables, and then kills it."""
    env = dict(os.environ, ADMIN_TOKENS=f"root:{ADMIN}", **settings)
    with open("server.log", "a") as log:
        server = subprocess.Popen([env["PROGRAM"]], env=env, stdout=subprocess.PIPE, stderr=log)
    try:
        assert server.stdout.readline(), "the server didn't start"
        yield server
    finally:
        hang_up()
        server.kill()
        server.wait()


class Connection:
    """Sending and receiving are apart, so that one thread can keep many of these busy."""

    def __init__(self):
        self.http = http.client.HTTPConnection("127.0.0.1", os.environ["PORT"], timeout=600)

    def send(self, token, method, path, body=None, headers=()):
        """Each of `headers` is a name and a value, and is sent on a line of its own."""
        text = b"" if body is None else json.dumps(body).encode()
        self.http.putrequest(method, path)
        usual = [("authorization", f"Bearer {token}"), ("content-type", "application/json"),
                 ("content-length", len(text))]
        for name, value in [*usual, *headers]:
            self.http.putheader(name, value)
        self.http.endheaders(text)

    def receive(self):
        """Returns the reply's status and its bytes."""
        response = self.http.getresponse()
        return response.status, response.read()


def request(token, method, path, body=None, headers=()):
    """Returns the reply's status and its bytes. Each thread keeps a connection for this."""
    if not getattr(_local, "connection", None):
        _local.connection = Connection()
    _local.connection.send(token, method, path, body, headers)
    return _local.connection.receive()


def hang_up():
    """Drops this thread's connection, so that its next request makes a new one."""
    _local.connection = None


def call_for_bytes(token, method, path, body=None, status=200, headers=()):
    """Returns the reply's bytes. It has to have this status."""
    got, text = request(token, method, path, body, headers)
    assert got == status, (method, path, headers, got, text[:300])
    return text


def call(token, method, path, body=None, status=200, headers=()):
    """Returns the reply's JSON, or None if it's empty. It has to have this status."""
    return json.loads(call_for_bytes(token, method, path, body, status, headers) or "null")


def keyed(key):
    return [("idempotency-key", key)]


def issue(name, role):
    return call(ADMIN, "POST", "/tokens", {"name": name, "role": role}, 201)["token"]
