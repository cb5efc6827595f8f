import json
import tasks
import server/scenarios { kill, start }
import ./scenes {
  Area, Quake, admin, disputed_quakes, draw, event_at, event_of, merge_into, revise, signed_in,
  split_into, story, submit, triangle, with_server,
}

with scenarios

test "an identifier's history follows its solutions through merges and splits" {
  with_server(() => {
    (ci, us) = (signed_in("ci", "network"), signed_in("us", "network"))
    a = event_at(ci, "a", 0)
    b = event_at(us, "b", 100)
    _ = event_at(us, "unrelated", 200)
    _ = submit(us, "a", Quake { stations: 5 })
    _ = revise(ci, "ci.a", Quake { stations: 6 })
    _ = merge_into(signed_in("ann", "analyst"), a, [b])
    _ = split_into(signed_in("bo", "analyst"), a, [["ci.a", "us.a"], ["us.b"]])

    whole: List<Text> = [
      "ci created, preferring ci.a/1",
      "us created, preferring us.b/1",
      "us joined, preferring us.a/1",
      "ci revised, preferring ci.a/2",
      "ann merged_into, preferring nothing",
      "ann absorbed, preferring ci.a/2",
      "bo split_into, preferring nothing",
      "bo split_from, preferring ci.a/2",
      "bo split_from, preferring us.b/1",
    ]

    for limit in [1, 2, 8, 9, 100] { expect story(a, limit) == whole }

    // b's solution never reached the first part.
    expect story(b) == whole[..7] + whole[8..]
    expect story(event_of("us.b")) == story(b)
    expect us.get("/events/unknown/history").status() == 404
  })
}

test "an entry says what was changed, when and why" {
  with_server(() => {
    (us, ann) = (signed_in("us", "network"), signed_in("ann", "analyst"))
    (a, b) = (event_at(us, "a", 0), event_at(us, "b", 100))
    _ = ann.post("/events/{a}/merge", "\{\"duplicates\":[\"{b}\"],\"reason\":\"a slow clock\"}")
    _ = ann.post("/events/{a}/split", `{"parts":[["us.a"],["us.b"]],"reason":"two after all"}`)

    history = us.get("/events/{a}/history")
    expect history.text_at("items.0.solution") == "us.a" and history.is_time_near("items.0.at", 0s)
    expect history.text_at("items.2.event") == b and history.text_at("items.2.survivor") == a
    expect history.text_at("items.3.duplicates.0") == b
    for i in 2..=3 { expect history.text_at("items.{i}.reason") == "a slow clock" }
    expect history.text_at("items.4.parts.1") == event_of("us.b")
    expect history.text_at("items.6.source") == a
      and history.text_at("items.6.solutions.0") == "us.b"
    for i in 4..=6 {
      expect history.text_at("items.{i}.reason") == "two after all"
    }
  })
}

test "a split's history names every part, in the analyst's order" {
  with_server(() => {
    for name in ["ci", "nc", "us"] { _ = submit(signed_in(name, "network"), "a", Quake {}) }
    whole = event_of("ci.a")
    ids: List<Text> = ["us.a", "ci.a", "nc.a"]
    expect split_into(signed_in("ann", "analyst"), whole, ids.map(id => [copy id])).status() == 200

    history = admin().get("/events/{whole}/history")
    expect history.int_at("items.size") == 3 + 1 + 3
    expect history.text_at("items.3.action") == "split_into"
    expect history.json_at("items.3.parts") == json.encode(ids.map(id => event_of(id)))
    for i, id in ids {
      entry = "items.{4 + i}"
      expect history.text_at("{entry}.action") == "split_from"
      expect history.text_at("{entry}.event") == event_of(id)
      expect history.text_at("{entry}.source") == whole
      expect history.json_at("{entry}.solutions") == json.encode([id])
    }
  })
}

test "a region that changes the choice is in the history, and reads the same once it's saved" {
  next_change = each("join", "revise", "absorb", "be absorbed", "split", "redraw")
  with_server(() => {
    (ci, us) = (signed_in("ci", "network"), signed_in("us", "network"))
    ann = signed_in("ann", "analyst")
    event = event_at(ci, "a", 0)
    _ = submit(us, "a", Quake { stations: 5 })
    _ = draw("ci", "south", Area {})
    other = event_at(us, "other", 100)

    expect story(event, limit: 1)[2..] == ["admin:root region_changed, preferring ci.a/1"]
    owed = us.get("/events/{event}/history").json_at("items.2")
    expect owed.contains(us.get("/regions/history").text_at("items.0.change"))
    expect owed.contains(`"network":"ci","region":"south"`)

    kill()
    start([])
    reply = match next_change {
      "join" => submit(signed_in("nc", "network"), "b", Quake { stations: 9 })
      "revise" => revise(ci, "ci.a", Quake { latitude: 43.0 })
      "absorb" => merge_into(ann, event, [other])
      "be absorbed" => merge_into(ann, other, [event])
      "split" => split_into(ann, event, [["ci.a"], ["us.a"]])
      else => admin().delete("/regions/ci/south")
    }

    expect reply.status() < 300
    expect us.get("/events/{event}/history").json_at("items.2") == owed
  })
}

test "each administrator answers for their own region, whoever's change saves the entry" {
  with_server(() => {
    event = event_at(signed_in("ci", "network"), "a", 0)
    _ = submit(signed_in("us", "network"), "a", Quake { stations: 5 })
    _ = admin("deputy").put("/regions/ci/south", Area {}.body())
    _ = admin().delete("/regions/ci/south")
    expect story(event)[2..] == [
      "admin:deputy region_changed, preferring ci.a/1",
      "admin:root region_changed, preferring us.a/1",
    ]
  })
}

test "a region that changes no choice isn't in an event's history" {
  with_server(() => {
    event = event_at(signed_in("ci", "network"), "a", 0)
    for name in ["first", "second"] { _ = draw("ci", name, Area {}) }
    expect story(event).size == 1
  })
}

test "regions that are drawn at the same moment each answer for their own effect" {
  with_server(() => {
    names = ["ci", "nc"]
    event = submit(signed_in("us", "network"), "a", Quake { stations: 5 }).text_at("event")
    for name in names { _ = submit(signed_in(name, "network"), "a", Quake {}) }
    statuses = simulate(only: [], () => {
      tasks.map_index(2, i => draw(names[i], "home", Area { priority: i }).status())
    })

    expect statuses == [201, 201]
    first = admin().get("/regions/history").text_at("items.0.network")
    winners = if first == "ci" { names[..] } else { names[1..] }
    expect story(event)[3..]
      == winners.map(name => "admin:root region_changed, preferring {name}.a/1")
  })
}

test "settling in batches reaches every event once" {
  var state = disputed_quakes(5), tx = saved_state.fake_tx("root", Moment.epoch() + 1h)
  region = triangle()
  state.regions.put(("ci", "north"), region)
  state.redrawings.insert(tx.new_id(), Redrawing {
    by: "root",
    at: tx.now,
    network: "ci",
    name: "north",
    region,
  })

  state.unsettled_from = ""

  batch = each(1, 3, 4, 10)
  var batches = 1
  while not settle_some(edit state, batch) { batches += 1 }
  expect batches == 5.ceil_div(batch.ceil_div(2))
  expect state.events.all().keys().all(id => state.history.count_under(id) == 3)
}
