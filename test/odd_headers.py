#!/usr/bin/env python3
"""Checks that a write is refused for conditional headers that a scene's client can't send: those
that are empty or aren't UTF-8, on one line or two.

PROGRAM is the server's path, and PORT a free port.
"""
import http.client
import itertools
import json
import os
import subprocess

ADMIN = "a-token-for-this-script-only"


def revoke_unknown_token(header_lines):
    connection = http.client.HTTPConnection("127.0.0.1", os.environ["PORT"], timeout=60)
    connection.putrequest("DELETE", "/tokens/unknown")
    for name, value in [("authorization", f"Bearer {ADMIN}"), *header_lines]:
        connection.putheader(name, value)
    connection.endheaders()
    response = connection.getresponse()
    return response.status, json.load(response)["error"]


env = dict(os.environ, ADMIN_TOKENS=f"root:{ADMIN}")
with open("server.log", "a") as log:
    server = subprocess.Popen([env["PROGRAM"]], env=env, stdout=subprocess.PIPE, stderr=log)
try:
    assert server.stdout.readline(), "the server didn't start"
    assert revoke_unknown_token([]) == (404, "not_found")
    names = ["If-Match", "If-None-Match", "If-Unmodified-Since"]
    for name, value, count in itertools.product(names, [b"", b"\xff"], [1, 2]):
        answer = revoke_unknown_token([(name, value)] * count)
        assert answer == (400, "unsupported_header"), (name, value, count, answer)
finally:
    server.kill()
