import tasks
import server/scenarios { Reply }
import ./scenes {
  Area, Quake, admin, disputed_quakes, event_at, outcome, preferred_in, signed_in, socal, submit,
  triangle, with_server,
}

with scenarios

test "an administrator draws, redraws and erases a region, and anyone can see who did" {
  with_server(() => {
    ci = signed_in("ci", "network")
    expect scenes.draw("ci", "south", Area {}).status() == 201
    expect scenes.draw("ci", "south", Area { south: 32.5, priority: 7 }).status() == 200

    shown = ci.get("/regions/ci/south")
    expect shown.int_at("priority") == 7 and shown.json_at("corners.0.latitude") == "32.5"
    expect ci.get("/regions").json_at("items") == "[{shown.body}]"

    expect admin().delete("/regions/ci/south").status() == 204
    expect admin().delete("/regions/ci/south").status() == 404
    expect ci.get("/regions/ci/south").status() == 404

    history = ci.get("/regions/history")
    expect history.int_at("items.size") == 3 and history.text_at("items.0.by") == "admin:root"
    expect history.json_at("items.0.corners.0.latitude") == "30"
    expect history.json_at("items.2.is_erased") == "true"
  })
}

test "moving a border keeps the region's priority, and so its past events" {
  moved = Area { ..socal, north: 37.5 }.body()
  body = each(moved, moved.replace(`"corners"`, `"priority":null,"corners"`))
  with_server(() => {
    (ci, nc) = (signed_in("ci", "network"), signed_in("nc", "network"))
    _ = scenes.draw("ci", "socal", Area { ..socal, priority: 500 })
    _ = scenes.draw("nc", "norcal", Area { ..socal, priority: 1 })
    event = event_at(ci, "a", 0)
    expect event_at(nc, "a", 0) == event

    reply = admin().put("/regions/ci/socal", body)
    expect reply.status() == 200 and reply.int_at("priority") == 500
    expect reply.json_at("corners.2.latitude") == "37.5"
    expect ci.get("/regions/ci/socal").body == reply.body
    expect ci.get("/regions/history").int_at("items.2.priority") == 500
    expect preferred_in(event) == "ci.a"
    expect ci.get("/events/{event}/history").int_at("items.size") == 2

    _ = scenes.draw("ci", "socal", Area { ..socal, priority: 0 })
    expect preferred_in(event) == "nc.a"

    _ = scenes.draw("ci", "socal", Area { ..socal, priority: 500 })
    _ = admin().delete("/regions/ci/socal")
    drawn = admin().put("/regions/ci/socal", body)
    expect drawn.status() == 201 and drawn.int_at("priority") == 0
  })
}

test "a border that's moved just as the priority is changed doesn't bring the old one back" {
  with_server(() => {
    ci = signed_in("ci", "network")
    _ = scenes.draw("ci", "socal", Area { ..socal, priority: 500 })
    replies = simulate(only: [], () => {
      tasks.map_index(2, i => if i == 0 {
        admin("deputy").put("/regions/ci/socal", Area { ..socal, priority: 7 }.body())
      } else {
        scenes.draw("ci", "socal", Area { ..socal, north: 37.5 })
      })
    })

    expect ci.get("/regions/ci/socal").int_at("priority") == 7
    history = ci.get("/regions/history")
    was_moved_first = history.text_at("items.1.by") == "admin:root"
    expect replies[1].int_at("priority") == if was_moved_first { 500 } else { 7 }
    expect history.int_at("items.1.priority") == replies[1].int_at("priority")
  })
}

test "nobody else changes a region" {
  with_server(() => {
    others = ["network", "analyst", "reader"].map(role => signed_in(role, role))
    _ = scenes.draw("network", "home", Area {})
    for other in others {
      expect other.put("/regions/network/home", Area {}.body()).status() == 403
      expect other.delete("/regions/network/home").status() == 403
    }
  })
}

test "a region needs a known network and a sound outline" {
  with_server(() => {
    _ = signed_in("ci", "network")
    _ = signed_in("ann", "analyst")
    expect scenes.draw("cj", "south", Area {}).status() == 404
    expect scenes.draw("ann", "south", Area {}).status() == 404
    expect scenes.draw("ci", "fiji", Area { west: 170.0, east: -170.0 }).text_at("error")
      == "long_edge"
    expect scenes.draw("ci", "line", Area { south: 40.0 }).text_at("error") == "no_area"
    expect scenes.draw("ci", "south", Area { north: 91.0 }).status() == 400
    expect admin().get("/regions/history").int_at("items.size") == 0
  })
}

test "a network at its limit of regions can still have one redrawn" {
  with_server(() => {
    _ = signed_in("ci", "network")
    for i in 0..100 { expect scenes.draw("ci", "r{i}", Area {}).status() == 201 }
    expect scenes.draw("ci", "more", Area {}).text_at("error") == "too_many_regions"
    expect scenes.draw("ci", "r0", Area {}).status() == 200

    _ = signed_in("us", "network")
    expect scenes.draw("us", "first", Area {}).status() == 201
  })
}

test "regions are listed in pages, with priorities from 0 to 1,000" {
  with_server(() => {
    ci = signed_in("ci", "network")
    for priority in [-1, 0, 1_000, 1_001] {
      _ = scenes.draw("ci", "r{priority}", Area { priority })
    }

    first = ci.get("/regions?limit=1")
    second = ci.get("/regions?limit=1&cursor={first.text_at("next")}")
    expect first.int_at("items.0.priority") == 0 and second.int_at("items.0.priority") == 1_000
    expect second.json_at("next") == "null"
  })
}

// Two administrators have both got past `settle_history`, and the first one's change has just been
// saved. Each quake has two solutions, so 500 of them are as many as one change settles.
test "a redrawing that's overtaken saves what the other owes, or is refused if that's too much" {
  set_time_limit(120s)
  quakes = each(500, 501)
  var state = disputed_quakes(quakes), tx = saved_state.fake_tx("root", Moment.epoch() + 1h)
  region = triangle()
  redraw(edit state, edit tx, "ci", "first", region)

  if quakes > 500 {
    expect redraw(edit state, edit tx, "ci", "second", region) fails e
      and e.status == 409
      and e.code == "regions_busy"
  } else {
    redraw(edit state, edit tx, "ci", "second", region)
    blamed = state.history.all().values().count(entry => {
      entry.action is :region_changed(cause) and cause.region == "first"
    })

    expect blamed == quakes
  }
}

// Draws a region of ci's. Each pair is a latitude and a longitude.
fn draw_through(name: Str, pairs: [(Int, Int)]) -> Reply {
  corners =
    pairs.map(((latitude, longitude)) => "\{\"latitude\":{latitude},\"longitude\":{longitude}}")
  admin().put("/regions/ci/{name}", "\{\"corners\":[{corners.join(",")}]}")
}

// Maps that stop at the date line write a corner on it twice, as 180 and then as -180.
test "a region that jumps across the date line is refused, and not taken for the rest of the world" {
  with_server(() => {
    _ = signed_in("ci", "network")
    south: List<(Int, Int)> = [(-25, 170), (-25, 180), (-25, -180), (-25, -170)]
    north: List<(Int, Int)> = [(-10, -170), (-10, -180), (-10, 180), (-10, 170)]
    expect outcome(draw_through("socal", south + north)) == "400 long_edge"
  })
}

test "a box with swapped corners, or written twice, is refused and leaves the region as it was" {
  with_server(() => {
    ci = signed_in("ci", "network")
    box: List<(Int, Int)> = [(32, -121), (32, -114), (37, -114), (37, -121)]
    drawn = draw_through("socal", box + box[..1])
    expect drawn.status() == 201 and drawn.int_at("corners.size") == 5

    expect outcome(draw_through("socal", [(32, -121), (32, -114), (37, -121), (37, -114)]))
      == "400 crosses_itself"
    expect outcome(draw_through("socal", box + box)) == "400 crosses_itself"
    expect ci.get("/regions/ci/socal").body == drawn.body
    expect ci.get("/regions/history").int_at("items.size") == 1
  })
}

test "an outline may come close to its own edge, but not touch it" {
  with_server(() => {
    _ = signed_in("ci", "network")
    expect outcome(draw_through("socal", [(0, 0), (0, 10), (10, 10), (0, 5), (10, 0)]))
      == "400 crosses_itself"
    expect draw_through("notched", [(0, 0), (0, 10), (10, 10), (1, 5), (10, 0)]).status() == 201
    expect outcome(draw_through("socal", [(0, 0), (1, 1), (2, 2)])) == "400 no_area"
  })
}

test "a ring around Antarctica is refused unless it's closed along the pole" {
  with_server(() => {
    ci = signed_in("ci", "network")
    ring: List<(Int, Int)> = [(-60, -180), (-65, -90), (-62, 0), (-65, 90), (-60, 180)]
    expect outcome(draw_through("socal", ring)) == "400 long_edge"
    expect draw_through("cap", ring + [(-90, 180), (-90, -180)]).status() == 201
    event = submit(ci, "a", Quake { latitude: -80.0, longitude: 0.0 }).text_at("event")
    expect ci.get("/events/{event}").text_at("authority.region") == "cap"

    expect draw_through("band", [(0, -180), (0, 180), (10, 180), (10, -180)]).status() == 201
  })
}
