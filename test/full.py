#!/usr/bin/env python3
"""Has a network fill the built server's memory, and checks that its tokens can still be revoked.

PROGRAM is the server's path, and PORT a free port.
"""
import http.client
import itertools
import json
import os
import subprocess
from concurrent.futures import ThreadPoolExecutor

ADMIN = "a-token-for-this-script-only"


def connect():
    connection = http.client.HTTPConnection("127.0.0.1", os.environ["PORT"], timeout=60)

    def call(token, method, path, body=None, key=None):
        headers = {"authorization": f"Bearer {token}", "content-type": "application/json"}
        if key:
            headers["idempotency-key"] = key
        connection.request(method, path, body and json.dumps(body), headers)
        response = connection.getresponse()
        return response.status, json.loads(response.read() or "null")

    return call


def flood(issued):
    """Submits until it has been refused many times, since the first refusals may not last."""
    call, refusals = connect(), 0
    for i in itertools.count():
        body = {"code": f"{issued['id']}-{i:030}", "time": f"{i % 10_000:04}-01-01T00:00:00Z",
                "latitude": 0, "longitude": 0, "depth_km": 10, "magnitude": 3}
        status, reply = call(issued["token"], "POST", "/solutions", body)
        assert status in (201, 507), (status, reply)
        refusals += status == 507
        if refusals == 200:
            return


env = dict(os.environ, ADMIN_TOKENS=f"root:{ADMIN}", STET_MEMORY="32M")
with open("server.log", "a") as log:
    server = subprocess.Popen([env["PROGRAM"]], env=env, stdout=subprocess.PIPE, stderr=log)
try:
    assert server.stdout.readline(), "the server didn't start"
    call = connect()
    leaked = [call(ADMIN, "POST", "/tokens", {"name": "us", "role": "network"})[1] for _ in range(8)]
    with ThreadPoolExecutor(len(leaked)) as pool:
        list(pool.map(flood, leaked))

    call = connect()
    for i, issued in enumerate(leaked):
        key = issued["id"] if i % 2 else None
        status, reply = call(ADMIN, "DELETE", f"/tokens/{issued['id']}", key=key)
        assert status == 204, (key, status, reply)
        assert call(issued["token"], "GET", "/events")[0] == 401
finally:
    server.kill()
