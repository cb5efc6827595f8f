#!/usr/bin/env python3
"""Opens data that earlier servers saved, and checks that it means what it did.

before_outline_and_grouping_checks.zip is the DATA folder of the server at commit f096396. It has two
regions of ci's: `socal`, a box with two corners swapped, and `ring`, a bare ring around Antarctica.
It also has one event, with both ci.fore and ci.main. Today's rules wouldn't let anyone save those.

before_withdrawals.zip is that of the server at commit b6bdc4f. It has ci.a, revised once and alone
in its event, and us.b, whose history has every other kind of entry and is still owed its last.
replies.json has the revisions and histories as that server gave them, by path.
"""
import json
import zipfile
from pathlib import Path

from harness import ADMIN, call, call_for_bytes, issue, serving


def estimate(latitude=35.77, longitude=-117.6):
    return {"time": "2024-01-01T00:00:00Z", "latitude": latitude, "longitude": longitude,
            "depth_km": 8, "magnitude": 3}


def submit(token, code, *place):
    """Returns the event that the solution lands in."""
    return event_of(call(token, "POST", "/solutions", dict(estimate(*place), code=code), 201)["id"])


def event_of(solution):
    return call(ADMIN, "GET", "/events/" + call(ADMIN, "GET", f"/solutions/{solution}")["event"])


def members(event):
    return [solution["id"] for solution in event["solutions"]]


def unpack(name):
    with zipfile.ZipFile(Path(__file__).with_name(f"{name}.zip")) as saved:
        saved.extractall(name)
    return Path(name)


with serving(DATA=unpack("before_outline_and_grouping_checks")):
    event = event_of("ci.main")
    assert members(event) == ["ci.fore", "ci.main"]
    assert event["preferred"]["id"] == "ci.fore" and event["authority"]["region"] == "socal"

    # The event can still be revised and joined, though not by a third of ci's solutions.
    ci, us = issue("ci", "network"), issue("us", "network")
    call(ci, "PUT", "/solutions/ci.main", estimate())
    assert members(submit(us, "a")) == ["ci.fore", "ci.main", "us.a"]
    assert members(submit(ci, "third")) == ["ci.third"]

    # The regions cover what they did, and no more.
    assert submit(ci, "west", 34.5, -120.5)["authority"] is None
    assert submit(ci, "coast", -61, 0)["authority"]["region"] == "ring"
    assert submit(ci, "inland", -80, 0)["authority"] is None

    # The crossed outline can't be saved again, and doesn't get in the way of other changes.
    corners = call(ADMIN, "GET", "/regions/ci/socal")["corners"]
    refusal = call(ADMIN, "PUT", "/regions/ci/socal", {"corners": corners}, 400)
    assert refusal["error"] == "crosses_itself"
    call(ADMIN, "DELETE", "/regions/ci/ring", status=204)
    call(ADMIN, "PUT", "/regions/ci/socal", {"corners": corners[:2] + corners[:1:-1]})
    assert event_of("ci.west")["authority"]["region"] == "socal"

folder = unpack("before_withdrawals")
replies = json.loads((folder / "replies.json").read_text())
with serving(DATA=folder):
    for path, reply in replies.items():
        assert call_for_bytes(ADMIN, "GET", path) == reply.encode(), path
    for solution in ["ci.a", "ci.b", "ci.c", "us.b"]:
        assert call(ADMIN, "GET", f"/solutions/{solution}")["withdrawn"] is False

    ci, us = issue("ci", "network"), issue("us", "network")
    assert call(ci, "POST", "/solutions/ci.a/withdraw", {"reason": "checked"})["revision"] == 3
    call(us, "POST", "/solutions/us.b/withdraw", {"reason": "checked"})

# After a restart, each list has gained the withdrawal, and all that came before reads as it did.
with serving(DATA=folder):
    assert event_of("ci.a")["status"] == "withdrawn"
    for path, reply in replies.items():
        now = call_for_bytes(ADMIN, "GET", path).decode()
        if "items" in json.loads(reply):
            assert now.startswith(reply.removesuffix('],"next":null}') + ","), path
            assert len(json.loads(now)["items"]) == len(json.loads(reply)["items"]) + 1, path
        else:
            assert now == reply, path
