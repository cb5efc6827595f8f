#!/usr/bin/env python3
"""Sends the built server the largest requests that its limits allow, and a catalog that takes
several batches to settle. Then kills it, and checks that it comes back with the same answers.
Last, several administrators redraw that catalog's regions at once.

QUAKES sets the size of the catalog.
"""
import json
import math
import os
import time
from concurrent.futures import ThreadPoolExecutor
from contextlib import ExitStack, contextmanager
from datetime import datetime, timezone

from harness import ADMIN, call, issue, request, serving

QUAKES = int(os.environ.get("QUAKES", 2000))


def every_page(path):
    items, cursor = [], ""
    while cursor is not None:
        page = call(ADMIN, "GET", f"{path}limit=1000&cursor={cursor}")
        items += page["items"]
        cursor = page["next"]
    return items


@contextmanager
def timed(what):
    began = time.monotonic()
    yield
    print(f"{time.monotonic() - began:7.2f} s  {what}", flush=True)


def submit(token, code, second, latitude=0.0, stations=0):
    at = datetime.fromtimestamp(1_500_000_000 + second, timezone.utc).isoformat()
    body = {"code": code, "time": at, "latitude": latitude, "longitude": 0.0, "depth_km": 10,
            "magnitude": 3, "stations": stations}
    return call(token, "POST", "/solutions", body, 201)


def circle(latitude, priority=0):
    angles = [i * math.tau / 1000 for i in range(1000)]
    corners = [{"latitude": latitude + math.sin(a), "longitude": math.cos(a)} for a in angles]
    return {"priority": priority, "corners": corners}


def full_event():
    """Returns the event that's started by a solution with no room in a full one."""
    networks = [issue(f"{i:064}", "network") for i in range(1001)]
    with timed("1,000 networks' solutions in one event"):
        events = {submit(network, "c" * 64, -1000)["event"] for network in networks[:1000]}
    assert len(events) == 1
    # A withdrawn solution keeps its place, so this makes no room.
    call(networks[0], "POST", f"/solutions/{0:064}.{'c' * 64}/withdraw", {"reason": "noise"})
    with timed("one more, which starts another event"):
        overflow = submit(networks[1000], "c" * 64, -1000)["event"]
    assert overflow not in events
    return overflow


def largest_event(overflow):
    """Its solutions are all one network's, so that one set of regions is tested for them all."""
    name = "n" * 64
    network, analyst = issue(name, "network"), issue("ann", "analyst")
    with timed("1,000 solutions from one network, merged into one event"):
        replies = [submit(network, f"{i:064}", -2000) for i in range(1000)]
        event, *duplicates = [reply["event"] for reply in replies]
        call(analyst, "POST", f"/events/{event}/merge", {"duplicates": duplicates})

    # Rising priorities are the worst case, since every region has to be tested for every solution.
    with timed("100 overlapping regions of 1,000 corners"):
        for i in range(100):
            call(ADMIN, "PUT", f"/regions/{name}/r{i:03}", circle(0, priority=i), 201)
    with timed("a revision in that event"):
        body = {key: replies[0][key] for key in ["time", "latitude", "longitude", "depth_km"]}
        call(network, "PUT", f"/solutions/{replies[0]['id']}", dict(body, magnitude=4))
    with timed("one that's too far from all 999 others"):
        far = dict(body, magnitude=4, latitude=10)
        assert call(network, "PUT", f"/solutions/{replies[0]['id']}", far, 409)["error"] == "too_far"

    reason = "x" * 2000
    with timed("a split into 1,000 parts"):
        body = {"parts": [[reply["id"]] for reply in replies], "reason": reason}
        parts = call(analyst, "POST", f"/events/{event}/split", body)["current_events"]
    assert len(parts) == 1000
    body = {"duplicates": parts[1:] + [overflow]}
    assert call(analyst, "POST", f"/events/{parts[0]}/merge", body, 409)["error"] == "event_too_large"
    with timed("a merge of them all"):
        body = {"duplicates": parts[1:], "reason": reason}
        merged = call(analyst, "POST", f"/events/{parts[0]}/merge", body)
    assert merged["authority"]["region"] == "r099"
    with timed("their history"):
        history = every_page(f"/events/{event}/history?")
    assert len(history) == 1000 + 1000 + 1 + 1001 + 1000
    told = [{key: entry[key] for key in entry.keys() - {"change", "at"}} for entry in history[2001:3002]]
    common = {"by": "ann", "reason": reason}
    assert told[0] == dict(common, event=event, action="split_into", parts=parts, preferred=None)
    for i, reply in enumerate(replies):
        preferred = {"solution": reply["id"], "revision": 2 if i == 0 else 1}
        assert told[1 + i] == dict(common, event=parts[i], action="split_from", source=event,
                                   solutions=[reply["id"]], preferred=preferred)
    with timed("the largest event, and every region"):
        assert len(call(ADMIN, "GET", f"/events/{parts[0]}")["solutions"]) == 1000
        assert len(every_page("/regions?")) == len(every_page("/regions/history?")) == 100
    return event, largest_withdrawn(network, analyst, parts[0], [reply["id"] for reply in replies])


def largest_withdrawn(network, analyst, event, solutions):
    """They're withdrawn while they're apart, which is far quicker. Returns their event afterward."""
    body = {"reason": "x" * 2000}
    with timed("1,000 withdrawn solutions, merged into one event"):
        apart = {"parts": [[solution] for solution in solutions]}
        event, *duplicates = call(analyst, "POST", f"/events/{event}/split", apart)["current_events"]
        for solution in solutions:
            call(network, "POST", f"/solutions/{solution}/withdraw", body)
        merged = call(analyst, "POST", f"/events/{event}/merge", {"duplicates": duplicates})
    assert merged["status"] == "withdrawn" and len(merged["solutions"]) == 1000
    with timed("a reinstatement and a withdrawal in that event"):
        for verb in ["reinstate", "withdraw"]:
            call(network, "POST", f"/solutions/{solutions[-1]}/{verb}", body)
    with timed("a search for withdrawn events"):
        [found] = every_page("/events?status=withdrawn&")
    assert found["id"] == event and found["best_withdrawn"]["id"] == solutions[0]
    with timed("reinstating one, and being refused another"):
        call(network, "POST", f"/solutions/{solutions[-1]}/reinstate", body)
        refusal = call(network, "POST", f"/solutions/{solutions[0]}/reinstate", body, 409)
    assert refusal["error"] == "network_already_in_event"
    assert call(ADMIN, "GET", f"/events/{event}")["preferred"]["id"] == solutions[-1]
    return event


def busy_catalog():
    ci, us = issue("ci", "network"), issue("us", "network")
    with timed("20 more regions, far from any quake"):
        for i in range(20):
            call(ADMIN, "PUT", f"/regions/ci/far{i}", circle(-60 + i, priority=i), 201)
    with timed("one of them redrawn without its priority"):
        moved = call(ADMIN, "PUT", "/regions/ci/far19", {"corners": circle(-70)["corners"]})
    assert moved["priority"] == 19

    def submit_twice(i):
        event = submit(us, f"q{i}", i * 60, latitude=40, stations=9)["event"]
        assert submit(ci, f"q{i}", i * 60 + 1, latitude=40)["event"] == event
        return event

    with timed(f"{QUAKES:,} quakes, each reported twice"), ThreadPoolExecutor(8) as pool:
        events = list(pool.map(submit_twice, range(QUAKES)))
    with timed("a region that changes every choice"):
        call(ADMIN, "PUT", "/regions/ci/home", circle(40), 201)
    with timed("a search that finds them all"):
        found = every_page("/events?network=ci&")
    assert len(found) == QUAKES
    with timed("the same with every filter, by its standard name"):
        filters = ("starttime=0000-01-01&endtime=9999-12-31T23:59:59.999999&minlat=-90&maxlat=90&"
                   "minlon=-180&maxlon=180&mindepth=-100&maxdepth=1000&minmag=-10&maxmag=12&")
        assert every_page(f"/events?network=ci&orderby=time-asc&{filters}") == found[::-1]
    with timed("a search that finds none"):
        assert every_page("/events?network=us&") == []
    with timed("a search that finds none withdrawn"):
        assert every_page("/events?status=withdrawn&") == []
    with timed("erasing the region, which first saves their histories"):
        call(ADMIN, "DELETE", "/regions/ci/home", status=204)
    return events


def rival_administrators(events):
    """Each region takes every choice from the other network, if it's drawn after the lower ones."""
    def draw(priority):
        path = f"/regions/{['us', 'ci'][priority % 2]}/rival{priority}"
        while True:
            status, reply = request(ADMIN, "PUT", path, circle(40, priority))
            if status == 201:
                return
            assert (status, json.loads(reply)["error"]) == (409, "regions_busy"), (path, reply)

    with timed("6 regions at once, which overtake each other"), ThreadPoolExecutor(6) as pool:
        list(pool.map(draw, range(6)))

    expected, highest, preferred = [], -1, "us"
    for drawn in every_page("/regions/history?")[-6:]:
        if drawn["priority"] > highest and drawn["network"] != preferred:
            preferred = drawn["network"]
            expected.append((drawn["change"], preferred, drawn["name"]))
        highest = max(highest, drawn["priority"])
    for event in events:
        history = every_page(f"/events/{event}/history?")[4:]
        assert [(entry["change"], entry["network"], entry["region"]) for entry in history] == expected


with serving():
    retired, current = largest_event(full_event())
    events = busy_catalog()

with ExitStack() as stack:
    with timed("a restart"):
        server = stack.enter_context(serving())
    assert call(ADMIN, "GET", f"/events/{retired}")["current_events"] == [current]
    sample = events[:: max(QUAKES // 500, 1)]
    for event in sample:
        history = every_page(f"/events/{event}/history?")
        assert [entry["preferred"]["solution"][:2] for entry in history] == ["us", "us", "ci", "us"]
    rival_administrators(sample)
    server.terminate()
    assert server.wait(30) == 0, "the server didn't stop cleanly"
