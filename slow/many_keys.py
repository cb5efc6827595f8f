#!/usr/bin/env python3
"""Has one network import 100,050 solutions, each under an idempotency key of its own, and checks
that it can still use new keys and old ones, before and after a restart.

It isn't in test/, whose scripts run side by side, because its load can push test/largest.py's
largest merge over the store's limit on CPU time.

Run it in an empty folder. PROGRAM is the server's path, and PORT a free port.
"""
import sys
from datetime import datetime, timedelta, timezone
from pathlib import Path

sys.path.insert(0, str(Path(__file__).resolve().parent.parent / "test"))
from harness import Connection, call, call_for_bytes, issue, keyed, serving

SOLUTIONS = 100_050
AT_ONCE = 100


def solution(i):
    at = datetime(2024, 1, 1, tzinfo=timezone.utc) + timedelta(seconds=100 * i)
    return {"code": f"q{i}", "time": at.isoformat(), "latitude": 35.77, "longitude": -117.6,
            "depth_km": 10, "magnitude": 3}


def submit(token, i):
    return call_for_bytes(token, "POST", "/solutions", solution(i), 201, keyed(f"import-{i}"))


with serving():
    ci = issue("ci", "network")
    first_reply = submit(ci, 0)
    connections = [Connection() for _ in range(AT_ONCE)]
    for first in range(1, SOLUTIONS, AT_ONCE):
        batch = list(zip(connections, range(first, SOLUTIONS)))
        for connection, i in batch:
            connection.send(ci, "POST", "/solutions", solution(i), keyed(f"import-{i}"))
        for connection, i in batch:
            status, reply = connection.receive()
            assert status == 201, (i, status, reply)

    call(ci, "POST", "/solutions/ci.q1/withdraw", {"reason": "noise"}, headers=keyed("withdrawal"))
    assert submit(ci, 0) == first_reply

with serving():
    submit(ci, SOLUTIONS)
    assert submit(ci, 0) == first_reply
