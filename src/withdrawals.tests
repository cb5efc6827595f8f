// Withdrawing and reinstating: the revisions that they add, their refusals, and what they do to
// events.
import json
import tasks
import server/scenarios { TestClient, anonymous, kill, start }
import ./scenes {
  Quake, admin, draw, event_at, event_of, every_item, hits, issue_token, leads_to, merge_into,
  outcome, preferred_in, reinstate, revise, signed_in, socal, split_into, story, submit,
  with_server, withdraw,
}

with scenarios

// The scene is given the networks ci, which has authority in socal, and us.
fn in_socal(scene: fn(TestClient, TestClient)) {
  with_server(() => {
    (ci, us) = (signed_in("ci", "network"), signed_in("us", "network"))
    expect draw("ci", "socal", socal).status() == 201
    scene(ci, us)
  })
}

fn status_of(event: Str) -> Text { admin().get("/events/{event}").text_at("status") }

// The events that a search finds.
fn found(query: Str) -> List<Text> {
  every_item("/events", query: query).map(item => json.parse(item).at("id").text())
}

test "withdrawing and reinstating each add a revision and an entry, with the reason" {
  with_server(() => {
    ci = signed_in("ci", "network")
    event = submit(ci, "a", Quake { magnitude: 6.8, stations: 7 }).text_at("event")
    reasons: List<Text> = ["é".repeat(1_000), "x"]
    replies = [withdraw(ci, "ci.a", reasons[0]), reinstate(ci, "ci.a", reasons[1])]
    expect revise(ci, "ci.a", Quake {}).json_at("withdrawn") == "false"

    (revisions, history) = (ci.get("/solutions/ci.a/revisions"), ci.get("/events/{event}/history"))
    expect revisions.int_at("items.size") == 4 and history.int_at("items.size") == 4
    for i, (action, withdrawn) in [("withdrawn", "true"), ("reinstated", "false")] {
      (reply, item) = (replies[i], "items.{i + 1}")
      expect reply.status() == 200 and reply.text_at("event") == event
      expect reply.int_at("revision") == i + 2 and reply.json_at("withdrawn") == withdrawn
      expect revisions.json_at("{item}.withdrawn") == withdrawn
      expect revisions.json_at("{item}.magnitude") == "6.8"
      expect revisions.int_at("{item}.stations") == 7
      expect history.text_at("{item}.action") == action and history.text_at("{item}.by") == "ci"
      for list in [revisions, history] {
        expect list.text_at("{item}.solution") == "ci.a" and list.int_at("{item}.revision") == i + 2
        expect list.text_at("{item}.reason") == reasons[i]
      }
    }

    for other in [revisions.json_at("items.0"), revisions.json_at("items.3")] {
      expect not other.contains("withdrawn") and not other.contains("reason")
    }
  })
}

test "a withdrawal or a reinstatement that's refused changes nothing" {
  with_server(() => {
    (ci, us) = (signed_in("ci", "network"), signed_in("us", "network"))
    others = [signed_in("ann", "analyst"), signed_in("rae", "reader"), admin()]
    event = submit(ci, "a", Quake {}).text_at("event")
    checked = `{"reason":"checked"}`
    for verb in ["withdraw", "reinstate"] {
      path = "/solutions/ci.a/{verb}"
      expect outcome(us.post(path, checked)) == "403 not_your_solution"
      for other in others {
        expect outcome(other.post(path, checked)) == "403 wrong_role"
      }

      for body in [`{}`, `{"reason":""}`, checked.replace("checked", "é".repeat(1_000) + "x")] {
        refused = ci.post(path, body)
        expect refused.status() == 400 and refused.text_at("field") == "reason"
      }

      expect ci.post("/solutions/ci.none/{verb}", checked).status() == 404
    }

    stale = `{"based_on":1,"reason":"checked"}`
    expect outcome(reinstate(ci, "ci.a")) == "409 not_withdrawn"
    expect outcome(ci.post("/solutions/ci.a/reinstate", stale.replace("1", "2")))
      == "409 stale_revision"

    expect withdraw(ci, "ci.a").status() == 200
    expect outcome(withdraw(ci, "ci.a")) == "409 solution_withdrawn"
    expect outcome(revise(ci, "ci.a", Quake {})) == "409 solution_withdrawn"
    expect outcome(revise(us, "ci.a", Quake {})) == "403 not_your_solution"
    expect outcome(submit(ci, "a", Quake {})) == "409 code_taken"
    delayed = [
      ci.post("/solutions/ci.a/withdraw", stale),
      ci.post("/solutions/ci.a/reinstate", stale),
      ci.put("/solutions/ci.a", "\{\"based_on\":1,{Quake {}.members()}}"),
    ]

    for reply in delayed { expect outcome(reply) == "409 stale_revision" }
    expect ci.get("/solutions/ci.a").json_at("withdrawn") == "true"
    expect ci.get("/solutions/ci.a/revisions").int_at("items.size") == 2
    expect ci.get("/events/{event}/history").int_at("items.size") == 2
  })
}

test "an update that races a withdrawal doesn't bring the false alarm back" {
  with_server(() => {
    ci = signed_in("ci", "network")
    _ = submit(ci, "a", Quake {})
    replies = simulate(only: [], () => {
      tasks.map_index(2, i => if i == 0 {
        withdraw(ci, "ci.a")
      } else {
        revise(ci, "ci.a", Quake { magnitude: 6.0 })
      })
    })

    expect replies[0].json_at("withdrawn") == "true"
    expect ci.get("/solutions/ci.a").body == replies[0].body
    if replies[0].int_at("revision") == 2 {
      expect outcome(replies[1]) == "409 solution_withdrawn"
    } else {
      expect replies[1].int_at("revision") == 2 and replies[0].json_at("magnitude") == "6"
    }
  })
}

test "a false alarm's event is withdrawn, and comes back under the same identifier" {
  in_socal((ci, _) => {
    event = submit(ci, "a", Quake { magnitude: 6.8 }).text_at("event")
    cited = ci.get("/solutions/ci.a/revisions/1").body
    withdrawn = ci.post("/solutions/ci.a/withdraw", `{"reason":"test signal","based_on":1}`)
    expect withdrawn.status() == 200 and withdrawn.int_at("revision") == 2
    expect withdrawn.json_at("withdrawn") == "true"

    shown = ci.get("/events/{event}")
    expect shown.text_at("status") == "withdrawn" and leads_to(event) == [event]
    expect shown.json_at("solutions") == "[{withdrawn.body}]"
    expect shown.json_at("preferred") == "null" and shown.json_at("authority") == "null"

    expect found("") == [] and found("status=withdrawn&min_magnitude=6") == [event]
    expect ci.get("/events?status=withdrawn").json_at("items.0")
      == "\{\"id\":\"{event}\",\"preferred\":null,\"authority\":null,\"best_withdrawn\":{withdrawn.body}}"

    reinstated = reinstate(ci, "ci.a", "it was real")
    expect reinstated.int_at("revision") == 3 and reinstated.json_at("withdrawn") == "false"
    expect status_of(event) == "current"
      and found("") == [event]
      and found("status=withdrawn") == []
    expect not ci.get("/events").contains("best_withdrawn")

    expect ci.get("/solutions/ci.a/revisions/1").body == cited
    for (number, reason, flag) in [(2, "test signal", "true"), (3, "it was real", "false")] {
      revision = ci.get("/solutions/ci.a/revisions/{number}")
      expect revision.json_at("magnitude") == "6.8" and revision.text_at("reason") == reason
      expect revision.json_at("withdrawn") == flag
    }

    expect story(event) == [
      "ci created, preferring ci.a/1",
      "ci withdrawn, preferring nothing",
      "ci reinstated, preferring ci.a/3",
    ]
  })
}

test "once the authority withdraws, the next solution is preferred, found and joined" {
  in_socal((ci, us) => {
    event = event_at(ci, "a", 0)
    expect event_at(us, "a", 10, stations: 50) == event
    expect event_at(signed_in("nc", "network"), "a", 5, stations: 20) == event
    expect preferred_in(event) == "ci.a"

    _ = withdraw(ci, "ci.a")
    shown = ci.get("/events/{event}")
    expect shown.text_at("status") == "current" and shown.int_at("solutions.size") == 3
    expect shown.text_at("preferred.id") == "us.a" and shown.json_at("authority") == "null"
    expect found("network=ci") == [] and found("status=withdrawn") == []
    expect event_at(signed_in("nn", "network"), "a", 25) == event
  })
}

test "a revoked token's false report stays preferred, until a new token withdraws it" {
  with_server(() => {
    (us, issued) = (signed_in("us", "network"), issue_token("nc", "network"))
    leaked = anonymous().with_login(issued, token_at: "token")
    event = submit(us, "a", Quake { magnitude: 8.0, stations: 400 }).text_at("event")
    _ = submit(leaked, "a", Quake { magnitude: 1.0, stations: 900 })
    expect admin().delete("/tokens/{issued.text_at("id")}").status() == 204
    expect preferred_in(event) == "nc.a" and hits("minmag=8") == ""
    expect withdraw(leaked, "nc.a").status() == 401

    expect withdraw(signed_in("nc", "network"), "nc.a").status() == 200
    expect found("minmag=8") == [event] and hits("minmag=8") == "us.a"
  })
}

test "a reinstated solution stays in its event, though another has begun beside it" {
  with_server(() => {
    (ci, us) = (signed_in("ci", "network"), signed_in("us", "network"))
    first = event_at(ci, "a", 0)
    _ = withdraw(ci, "ci.a")
    second = event_at(us, "a", 0)
    expect second != first and reinstate(ci, "ci.a").text_at("event") == first
    expect found("") == [second, first] and hits("") == "us.a ci.a"
  })
}

test "a replacement joins the event, and the original can't come back until they're split" {
  in_socal((ci, us) => {
    ann = signed_in("ann", "analyst")
    event = event_at(ci, "a", 0)
    expect event_at(us, "a", 1) == event
    _ = withdraw(ci, "ci.a")
    expect event_at(ci, "b", 2) == event and preferred_in(event) == "ci.b"

    refused = reinstate(ci, "ci.a")
    expect refused.status() == 409 and refused.text_at("error") == "network_already_in_event"
    expect ci.get("/solutions/ci.a/revisions").int_at("items.size") == 2
    partial = split_into(ann, event, [["us.a"], ["ci.b"]])
    expect partial.status() == 409 and partial.text_at("error") == "parts_mismatch"

    expect split_into(ann, event, [["ci.a"], ["us.a", "ci.b"]]).status() == 200
    (alone, rest) = (event_of("ci.a"), event_of("us.a"))
    expect status_of(alone) == "withdrawn"
    expect story(alone).last() == "ann split_from, preferring nothing"
    expect status_of(rest) == "current" and leads_to(event) == [alone, rest]
    expect reinstate(ci, "ci.a").status() == 200 and found("") == [rest, alone]
  })
}

test "a solution that a merge brought also keeps its network's other from being reinstated" {
  in_socal((ci, _) => {
    _ = merge_into(signed_in("ann", "analyst"), event_at(ci, "a", 0), [event_at(ci, "b", 100)])
    expect reinstate(ci, "ci.a").text_at("error") == "not_withdrawn"
    expect withdraw(ci, "ci.a").status() == 200
    expect reinstate(ci, "ci.a").text_at("error") == "network_already_in_event"
    expect withdraw(ci, "ci.b").status() == 200 and reinstate(ci, "ci.a").status() == 200
  })
}

test "of a reinstatement and a replacement at the same moment, only one stands in the event" {
  in_socal((ci, us) => {
    event = event_at(ci, "a", 0)
    _ = event_at(us, "a", 1)
    _ = withdraw(ci, "ci.a")
    got_in = simulate(only: [], () => {
      tasks.map_index(2, i => {
        if i == 0 { reinstate(ci, "ci.a").status() == 200 } else { event_at(ci, "b", 2) == event }
      })
    })

    expect got_in.sorted() == [false, true]
    expect preferred_in(event) == if got_in[0] { "ci.a" } else { "ci.b" }
  })
}

test "a merge revives a withdrawn event, and a retired identifier leads to it either way" {
  in_socal((ci, us) => {
    first = event_at(ci, "a", 0)
    _ = withdraw(ci, "ci.a")
    second = event_at(us, "a", 0, stations: 50)
    expect second != first
    expect merge_into(signed_in("ann", "analyst"), first, [second]).text_at("status") == "current"
    expect preferred_in(first) == "us.a"

    _ = withdraw(us, "us.a")
    expect status_of(first) == "withdrawn"
    expect status_of(second) == "merged" and leads_to(second) == [first]
    expect found("status=withdrawn") == [first] and found("status=withdrawn&network=us") == []
    expect us.get("/events?status=withdrawn").text_at("items.0.best_withdrawn.id") == "ci.a"
    expect us.get("/events?status=merged").status() == 400 and found("status=") == []
  })
}

test "a withdrawn event that's merged away is retired, unless the reason is too long" {
  with_server(() => {
    (ci, us) = (signed_in("ci", "network"), signed_in("us", "network"))
    ann = signed_in("ann", "analyst")
    (duplicate, survivor) = (event_at(ci, "a", 0), event_at(us, "a", 100))
    _ = withdraw(ci, "ci.a")

    path = "/events/{survivor}/merge"
    body = "\{\"duplicates\":[\"{duplicate}\"],\"reason\":\"{"é".repeat(1_000)}\"}"
    expect outcome(ann.post(path, body.replace(`é"`, `éx"`))) == "400 bad_request reason"
    expect found("status=withdrawn") == [duplicate]

    expect ann.post(path, body).status() == 200 and found("status=withdrawn") == []
    expect status_of(duplicate) == "merged" and leads_to(duplicate) == [survivor]
  })
}

test "a change of region is told before a withdrawal, and adds nothing to a withdrawn event" {
  in_socal((ci, us) => {
    event = event_at(us, "a", 0, stations: 50)
    expect event_at(ci, "a", 1) == event
    expect admin().delete("/regions/ci/socal").status() == 204
    expect withdraw(us, "us.a").status() == 200 and withdraw(ci, "ci.a").status() == 200
    expect draw("ci", "socal", socal).status() == 201
    expect story(event).size == 5
    expect reinstate(us, "us.a").status() == 200 and reinstate(ci, "ci.a").status() == 200
    expect story(event) == [
      "us created, preferring us.a/1",
      "ci joined, preferring ci.a/1",
      "admin:root region_changed, preferring us.a/1",
      "us withdrawn, preferring ci.a/1",
      "ci withdrawn, preferring nothing",
      "us reinstated, preferring us.a/3",
      "ci reinstated, preferring ci.a/3",
    ]

    told = ci.get("/events/{event}/history").body
    kill()
    start([])
    expect ci.get("/events/{event}/history").body == told
  })
}
