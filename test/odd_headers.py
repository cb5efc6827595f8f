#!/usr/bin/env python3
"""Checks that a write is refused for conditional headers that a scene's client can't send: those
that are empty or aren't UTF-8, on one line or two.
"""
import itertools

from harness import ADMIN, call, serving

with serving():
    assert call(ADMIN, "DELETE", "/tokens/unknown", status=404)["error"] == "not_found"
    names = ["If-Match", "If-None-Match", "If-Unmodified-Since"]
    for name, value, count in itertools.product(names, [b"", b"\xff"], [1, 2]):
        headers = [(name, value)] * count
        refusal = call(ADMIN, "DELETE", "/tokens/unknown", status=400, headers=headers)
        assert refusal["error"] == "unsupported_header", (headers, refusal)
