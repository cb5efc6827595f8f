#!/usr/bin/env python3
"""Has one network import 100,050 solutions, each under an idempotency key of its own, and checks
that it can still use new keys and old ones, before and after a restart.

It isn't in test/, whose scripts run side by side, because its load can push test/largest.py's
largest merge over the store's limit on CPU time.

Run it in an empty folder. PROGRAM is the server's path, and PORT a free port.
"""
import json
import os
import socket
import subprocess
from datetime import datetime, timedelta, timezone

ADMIN = "a-token-for-this-script-only"
SOLUTIONS = 100_050
AT_ONCE = 100


def start():
    env = dict(os.environ, ADMIN_TOKENS=f"root:{ADMIN}")
    with open("server.log", "a") as log:
        server = subprocess.Popen([env["PROGRAM"]], env=env, stdout=subprocess.PIPE, stderr=log)
    assert server.stdout.readline(), "the server didn't start"
    return server


class Client:
    def __init__(self, token):
        self.token = token
        self.socket = socket.create_connection(("127.0.0.1", os.environ["PORT"]), timeout=60)
        self.replies = self.socket.makefile("rb")

    def post(self, path, body, key):
        text = json.dumps(body)
        self.socket.sendall(
            f"POST {path} HTTP/1.1\r\nhost: 127.0.0.1\r\nauthorization: Bearer {self.token}\r\n"
            f"idempotency-key: {key}\r\ncontent-length: {len(text)}\r\n\r\n{text}".encode())
        return self

    def submit(self, i):
        at = datetime(2024, 1, 1, tzinfo=timezone.utc) + timedelta(seconds=100 * i)
        body = {"code": f"q{i}", "time": at.isoformat(), "latitude": 35.77, "longitude": -117.6,
                "depth_km": 10, "magnitude": 3}
        return self.post("/solutions", body, f"import-{i}")

    def reply(self, status):
        status_line = self.replies.readline()
        while line := self.replies.readline().strip():
            if line.startswith(b"content-length:"):
                size = int(line.split(b":")[1])
        body = self.replies.read(size)
        assert int(status_line.split()[1]) == status, (status_line, body)
        return body


server = start()
try:
    issued = Client(ADMIN).post("/tokens", {"name": "ci", "role": "network"}, "issue").reply(201)
    token = json.loads(issued)["token"]
    clients = [Client(token) for _ in range(AT_ONCE)]
    ci = clients[0]
    first_reply = ci.submit(0).reply(201)
    for first in range(1, SOLUTIONS, AT_ONCE):
        waiting = [client.submit(i) for client, i in zip(clients, range(first, SOLUTIONS))]
        for client in waiting:
            client.reply(201)

    ci.post("/solutions/ci.q1/withdraw", {"reason": "noise"}, "withdrawal").reply(200)
    assert ci.submit(0).reply(201) == first_reply

    server.kill()
    server.wait()
    server = start()
    ci = Client(token)
    ci.submit(SOLUTIONS).reply(201)
    assert ci.submit(0).reply(201) == first_reply
finally:
    server.kill()
