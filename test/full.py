#!/usr/bin/env python3
"""Has a network fill the built server's memory, and checks that its tokens can still be revoked."""
import itertools
from concurrent.futures import ThreadPoolExecutor

from harness import ADMIN, call, hang_up, keyed, request, serving


def flood(issued):
    """Submits until it has been refused many times, since the first refusals may not last."""
    refusals = 0
    for i in itertools.count():
        body = {"code": f"{issued['id']}-{i:030}", "time": f"{i % 10_000:04}-01-01T00:00:00Z",
                "latitude": 0, "longitude": 0, "depth_km": 10, "magnitude": 3}
        status, reply = request(issued["token"], "POST", "/solutions", body)
        assert status in (201, 507), (status, reply)
        refusals += status == 507
        if refusals == 200:
            return


with serving(STET_MEMORY="32M"):
    leaked = [call(ADMIN, "POST", "/tokens", {"name": "us", "role": "network"}, 201) for _ in range(8)]
    with ThreadPoolExecutor(len(leaked)) as pool:
        list(pool.map(flood, leaked))

    hang_up()  # An administrator has to be able to connect once the server is full.
    for i, issued in enumerate(leaked):
        headers = keyed(issued["id"]) if i % 2 else []
        call(ADMIN, "DELETE", f"/tokens/{issued['id']}", status=204, headers=headers)
        call(issued["token"], "GET", "/events", status=401)
