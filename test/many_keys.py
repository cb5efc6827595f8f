#!/usr/bin/env python3
"""Has one network import 100,050 solutions, each under an idempotency key of its own, and checks
that it can still use new keys and old ones, before and after a restart.

PROGRAM is the server's path, and PORT a free port.
"""
import http.client
import json
import os
import subprocess
from concurrent.futures import ThreadPoolExecutor
from datetime import datetime, timedelta, timezone

ADMIN = "a-token-for-this-script-only"
SOLUTIONS = 100_050
SENDERS = 32


def start():
    env = dict(os.environ, ADMIN_TOKENS=f"root:{ADMIN}")
    with open("server.log", "a") as log:
        server = subprocess.Popen([env["PROGRAM"]], env=env, stdout=subprocess.PIPE, stderr=log)
    assert server.stdout.readline(), "the server didn't start"
    return server


def connect(token):
    connection = http.client.HTTPConnection("127.0.0.1", os.environ["PORT"], timeout=60)

    def post(path, body, key, status):
        headers = {"authorization": f"Bearer {token}", "content-type": "application/json",
                   "idempotency-key": key}
        connection.request("POST", path, json.dumps(body).encode(), headers)
        response = connection.getresponse()
        reply = response.read()
        assert response.status == status, (key, response.status, reply)
        return reply

    return post


def submit(post, i):
    at = datetime(2024, 1, 1, tzinfo=timezone.utc) + timedelta(seconds=100 * i)
    body = {"code": f"q{i}", "time": at.isoformat(), "latitude": 35.77, "longitude": -117.6,
            "depth_km": 10, "magnitude": 3}
    return post("/solutions", body, f"import-{i}", 201)


def submit_share(sender):
    post = connect(ci)
    for i in range(1 + sender, SOLUTIONS, SENDERS):
        submit(post, i)


server = start()
try:
    issued = connect(ADMIN)("/tokens", {"name": "ci", "role": "network"}, "issue", 201)
    ci = json.loads(issued)["token"]
    first_reply = submit(connect(ci), 0)
    with ThreadPoolExecutor(SENDERS) as pool:
        list(pool.map(submit_share, range(SENDERS)))

    post = connect(ci)
    post("/solutions/ci.q1/withdraw", {"reason": "noise"}, "withdrawal", 200)
    assert submit(post, 0) == first_reply

    server.kill()
    server.wait()
    server = start()
    post = connect(ci)
    submit(post, SOLUTIONS)
    assert submit(post, 0) == first_reply
finally:
    server.kill()
