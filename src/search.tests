import tasks
import server/scenarios { Reply, TestClient }
import ./estimate { Estimate }
import ./lists { own_name, parameters_of, standard_names }
import ./scenes {
  Area, Quake, admin, draw, event_at, hits, merge_into, outcome, revise, signed_in, split_into,
  submit, time_at, with_server, withdraw,
}
import ./state { Event }

with scenarios

test "each filter narrows the catalog, and pages leave nothing out" {
  with_server(() => {
    (ci, us) = (signed_in("ci", "network"), signed_in("us", "network"))
    usual = Quake { latitude: 35.0, longitude: -118.0, depth_km: 10.0, magnitude: 5.0 }
    deep = Quake { ..usual, latitude: -18.0, longitude: -180.0, depth_km: 600.0 }
    large = Quake { ..usual, latitude: 38.0, longitude: 142.0, magnitude: 9.1 }
    _ = submit(us, "deep", Quake { ..deep, time: time_at(200) })
    _ = submit(ci, "small", Quake { ..usual, magnitude: 2.0 })
    _ = submit(us, "large", Quake { ..large, time: time_at(100) })

    expect hits("", limit: 1) == "us.deep us.large ci.small"
    expect hits("order=oldest", limit: 2) == "ci.small us.large us.deep"
    expect hits("start={time_at(100)}") == "us.deep us.large"
    expect hits("start={time_at(0)}&end={time_at(200)}", limit: 1) == "us.large ci.small"
    expect hits("start={time_at(200)}&end={time_at(0)}") == ""
    expect hits("min_magnitude=5") == "us.deep us.large"
    expect hits("max_magnitude=5") == "us.deep ci.small"
    expect hits("min_depth_km=11") == "us.deep" and hits("max_depth_km=10") == "us.large ci.small"
    expect hits("min_latitude=0&max_latitude=35") == "ci.small"
    expect hits("min_longitude=-120&max_longitude=0") == "ci.small"
    expect hits("min_longitude=140&max_longitude=-170") == "us.deep us.large"
    expect hits("min_longitude=142&max_longitude=-118") == "us.deep us.large ci.small"
    expect hits("min_longitude=142.1&max_longitude=-118.1") == "us.deep"
    expect hits("min_longitude=-118&max_longitude=142") == "us.large ci.small"
    expect hits("min_longitude=170&max_longitude=180") == "us.deep"
    expect hits("network=ci") == "ci.small"
  })
}

test "events with the same time come in falling order of id, unless the oldest come first" {
  limit: Int? = each(none, some(1))
  with_server(() => {
    ci = signed_in("ci", "network")
    for code in ["b", "c", "a"] { _ = submit(ci, code, Quake {}) }
    expect hits("", limit) == "ci.c ci.b ci.a"
    for query in ["order=oldest", "orderby=time-asc"] {
      expect hits(query, limit) == "ci.a ci.b ci.c"
    }
  })
}

test "an event is found once, by its preferred solution alone, and only while it's current" {
  with_server(() => {
    (ci, us) = (signed_in("ci", "network"), signed_in("us", "network"))
    ann = signed_in("ann", "analyst")
    event = submit(ci, "a", Quake { magnitude: 4.0 }).text_at("event")
    _ = submit(us, "a", Quake { time: time_at(5), magnitude: 6.0, stations: 9 })
    expect hits("") == "us.a" and hits("max_magnitude=5") == ""

    _ = draw("ci", "south", Area {})
    expect hits("max_magnitude=5") == "ci.a" and hits("min_magnitude=5") == ""
    _ = revise(ci, "ci.a", Quake { time: time_at(-50) })
    expect hits("end={time_at(0)}") == "ci.a" and hits("start={time_at(0)}") == ""

    _ = merge_into(ann, event, [event_at(us, "b", 100)])
    expect hits("") == "ci.a" and us.get("/events").text_at("items.0.id") == event
    _ = split_into(ann, event, [["ci.a"], ["us.a", "us.b"]])
    expect hits("") == "us.a ci.a"
  })
}

test "an event is found with the same solution and authority that it shows" {
  with_server(() => {
    ci = signed_in("ci", "network")
    _ = draw("ci", "south", Area { priority: 7 })
    inside = event_at(ci, "inside", 100)
    outside = submit(ci, "outside", Quake { latitude: 50.0 }).text_at("event")

    found = ci.get("/events")
    expect found.json_at("items.0.authority") == `{"region":"south","priority":7}`
    expect found.json_at("items.1.authority") == "null"
    for i, event in [inside, outside] {
      shown = ci.get("/events/{event}")
      for field in ["id", "preferred", "authority"] {
        expect found.json_at("items.{i}.{field}") == shown.json_at(field)
      }
    }
  })
}

test "withdrawn events are filtered, ordered and paged by their best solutions" {
  with_server(() => {
    (ci, us) = (signed_in("ci", "network"), signed_in("us", "network"))
    _ = submit(ci, "a", Quake { magnitude: 4.0 })
    _ = submit(us, "a", Quake { time: time_at(10), magnitude: 6.0, stations: 9 })
    _ = submit(us, "far", Quake { time: time_at(5), latitude: 0.0, magnitude: 5.0 })
    _ = event_at(us, "real", 100)
    for (network, id) in [(ci, "ci.a"), (us, "us.a"), (us, "us.far")] { _ = withdraw(network, id) }

    expect hits("") == "us.real" and hits("status=current") == "us.real"
    expect hits("status=withdrawn", limit: 1) == "us.a us.far"
    expect hits("status=withdrawn&order=oldest") == "us.far us.a"
    expect hits("status=withdrawn&max_magnitude=4") == ""

    _ = draw("ci", "south", Area {})
    expect hits("status=withdrawn", limit: 1) == "us.far ci.a"
    expect hits("status=withdrawn&max_magnitude=4") == "ci.a"
    expect hits("status=withdrawn&start={time_at(1)}") == "us.far"
  })
}

test "a filter that makes no sense is refused" {
  with_server(() => {
    for query in ["start=today", "min_magnitude=NaN", "max_latitude=91", "order=big", "limit=0"] {
      expect admin().get("/events?{query}").status() == 400
    }
  })
}

// Each is an event of its own. The scene is given the network ci.
fn with_three_quakes(scene: fn(TestClient)) {
  with_server(() => {
    (ci, us) = (signed_in("ci", "network"), signed_in("us", "network"))
    a = Quake { latitude: 35.0, longitude: -118.0, depth_km: 8.0, magnitude: 7.1 }
    b = Quake { latitude: -18.0, longitude: 179.0, depth_km: 550.0, magnitude: 5.0 }
    c = Quake { latitude: -20.0, longitude: -175.0, depth_km: 30.0, magnitude: 3.0 }
    expect submit(ci, "a", Quake { ..a, time: "2024-01-01T12:00:00Z" }).status() == 201
    expect submit(us, "b", Quake { ..b, time: "2024-01-02T00:00:00Z" }).status() == 201
    expect submit(us, "c", Quake { ..c, time: "2024-01-03T06:30:00.5Z" }).status() == 201
    scene(ci)
  })
}

test "a network that can't be a name is refused, and not answered with an empty list" {
  with_three_quakes(ci => {
    for network in ["CI", "ci,us", "c*", "ci%20", "c".repeat(65)] {
      expect outcome(ci.get("/events?network={network}")) == "400 bad_request network"
      expect ci.get("/events?network={network}")
        .contains("1 to 64 lower-case letters, digits, - or _")
    }

    expect hits("network=ci") == "ci.a" and hits("network=") == "us.c us.b ci.a"
    expect hits("network=zz") == "" and hits("network={"c".repeat(64)}") == ""
  })
}

test "a search takes just the networks that could be issued a token" (before: Text, after: Text) {
  with_server(() => {
    for name in ["{before}ci", "ci{after}", "{before}c{after}"] {
      could_exist = scenes.issue_token(name, "network").status() == 201
      query = "network={name.percent_encode()}"
      if could_exist {
        expect hits(query) == ""
      } else {
        expect outcome(admin().get("/events?{query}")) == "400 bad_request network"
      }
    }
  })
}

test "a search's time may be a date or have no zone, but a solution's may not" {
  with_three_quakes(ci => {
    expect hits("start=2024-01-02") == "us.c us.b" and hits("end=2024-01-02") == "ci.a"
    expect hits("start=2024-01-03T06:30:00.5") == "us.c"
    expect hits("end=2024-01-03T06:30:00.5") == "us.b ci.a"
    expect hits("end=2024-01-03T06:30:01") == "us.c us.b ci.a"
    expect hits("end=9999-12-31T23:59:59-08:00") == "us.c us.b ci.a"
    expect outcome(ci.get("/events?start=2024-02-30")) == "400 bad_request start"
    expect outcome(ci.get("/events?end=2024-01")) == "400 bad_request end"

    for time in ["2024-01-05", "2024-01-05T00:00:00"] {
      reply = submit(ci, "d", Quake { time })
      expect reply.status() == 400 and reply.text_at("field") == "time"
    }
  })
}

test "magnitude and depth have standard names" {
  with_three_quakes(_ => {
    expect hits("minmagnitude=5") == "us.b ci.a" and hits("minmag=5") == "us.b ci.a"
    expect hits("maxmagnitude=5") == "us.c us.b" and hits("maxmag=5") == "us.c us.b"
    expect hits("mindepth=30") == "us.c us.b" and hits("maxdepth=30") == "us.c ci.a"
    expect hits("minmag=") == "us.c us.b ci.a"
    expect hits("minmag=4&max_depth_km=100") == "ci.a"
  })
}

test "latitude and longitude have standard names, which may cross the date line" {
  with_three_quakes(_ => {
    expect hits("minlatitude=-18") == "us.b ci.a" and hits("minlat=-18") == "us.b ci.a"
    expect hits("maxlatitude=-18") == "us.c us.b" and hits("maxlat=-18") == "us.c us.b"
    expect hits("minlongitude=170&maxlongitude=-170") == "us.c us.b"
    expect hits("minlon=170&maxlon=-170") == "us.c us.b"
    expect hits("minlon=170&max_longitude=-170") == "us.c us.b"
  })
}

test "starttime and endtime include a quake at exactly that time, and none beyond it" {
  with_three_quakes(_ => {
    expect hits("starttime=2024-01-02") == "us.c us.b"
    expect hits("starttime=2024-01-01T16:00:00-08:00") == "us.c us.b"
    expect hits("starttime=2024-01-02T00:00:00.000001") == "us.c"
    expect hits("endtime=2024-01-02") == "us.b ci.a"
    expect hits("endtime=2024-01-03T06:30:00") == "us.b ci.a"
    expect hits("endtime=2024-01-03T06:30:00.4999999") == "us.b ci.a"
    expect hits("endtime=2024-01-03T06:30:00.5") == "us.c us.b ci.a"
    expect hits("starttime=2024-01-02&endtime=2024-01-02") == "us.b"
  })
}

test "endtime reaches the last time that a solution may have" {
  with_three_quakes(ci => {
    expect submit(ci, "last", Quake { time: "9999-12-31T23:59:59.999999Z" }).status() == 201
    expect hits("endtime=9999-12-31T23:59:59.999999") == "ci.last us.c us.b ci.a"
  })
}

test "orderby sorts by time, either way, and its pages follow on" {
  with_three_quakes(ci => {
    expect hits("orderby=time") == "us.c us.b ci.a"

    target = "/events?orderby=time-asc&minmag=5&limit=1"
    first = ci.get(target)
    expect first.int_at("items.size") == 1 and first.text_at("items.0.preferred.id") == "ci.a"
    second = ci.get("{target}&cursor={first.text_at("next")}")
    expect second.int_at("items.size") == 1 and second.text_at("items.0.preferred.id") == "us.b"
    expect second.json_at("next") == "null"
  })
}

test "a bad value is refused under the name that was sent" {
  with_three_quakes(ci => {
    queries = [
      "minmag=13", "maxlat=north", "starttime=2024-02-30", "endtime=2024-01", "orderby=magnitude",
      "orderby=oldest", "orderby=time_asc", "order=time-asc", "order=time",
    ]
    for query in queries {
      expect outcome(ci.get("/events?{query}")) == "400 bad_request {query.cut('=').0}"
    }
  })
}

test "standard names find withdrawn events only when those are asked for" {
  with_three_quakes(ci => {
    _ = withdraw(ci, "ci.a")
    expect hits("minmag=7") == ""
    found = ci.get("/events?status=withdrawn&minmag=7&endtime=2024-01-01T12:00:00")
    expect found.int_at("items.size") == 1 and found.text_at("items.0.best_withdrawn.id") == "ci.a"
  })
}

test "a filter can't have values under two names, since one would be ignored" {
  with_three_quakes(ci => {
    expect outcome(ci.get("/events?minmag=5&min_magnitude=6")) == "400 bad_request minmag"
    expect outcome(ci.get("/events?end=2024-01-02&endtime=2024-01-03")) == "400 bad_request endtime"
    expect outcome(ci.get("/events?order=oldest&orderby=time")) == "400 bad_request orderby"
    expect hits("minmag=5&min_magnitude=") == "us.b ci.a"
  })
}

test "two of a search's parameters clash just if they name one filter, and both have values" {
  with_server(() => {
    all = parameters_of("/events")
    for i, (first, a) in all {
      for (second, b) in all[i + 1..] {
        reply = admin().get("/events?{second}={b}&{first}={a}")
        if own_name(first) != own_name(second) {
          expect reply.status() == 200
          continue
        }

        expect reply.status() == 400 and reply.text_at("field") == second
        expect admin().get("/events?{first}=&{second}={b}").status() == 200
        expect admin().get("/events?{first}={a}&{second}=").status() == 200
      }
    }
  })
}

test "each standard name takes and refuses the same values as this catalog's own" {
  // These are at and just past each limit. No quake is at any of the times.
  values = """
    -180.1 -180 -100.1 -100 -90.1 -90 -10.1 -10 5 12 12.1 90 90.1 180 180.1 1000 1000.1 NaN x
    2024-01 2024-01-03 2024-01-01T13:00:00 2024-01-01T13:00:00-12:00 9999-12-31T23:59:60Z
    """
  with_three_quakes(ci => {
    for (name, own) in standard_names {
      for value in values.words() {
        (reply, due) = (ci.get("/events?{name}={value}"), ci.get("/events?{own}={value}"))
        expect reply.status() == due.status() and reply.body == due.body.replace(own, name)
      }
    }
  })
}

// The u8s pick a standard name, and a value for it.
type Filter { name: u8, value: u8, is_standard: Bool }
type Filters = List<Filter> where it.size <= 5

// Values on and between the three quakes', each as the standard's name and our own would take it.
fn values_for(own: Str) -> List<(Text, Text)> {
  match own {
    "order" => [("time", "newest"), ("time-asc", "oldest")]
    "start" => [("2024-01-01", "2024-01-01T00:00:00Z"), ("2024-01-02", "2024-01-02T00:00:00Z")]
    "end" => [("2024-01-03", "2024-01-03T00:00:00Z"), ("2024-01-04", "2024-01-04T00:00:00Z")]
    "min_magnitude" | "max_magnitude" => [("3", "3"), ("5", "5"), ("7.1", "7.1")]
    else => [("-18", "-18"), ("8", "8"), ("30", "30")]
  }
}

test "any mix of names finds the same events in the same order" (filters: Filters) {
  var seen = Set<Text>(), mixed = "", plain = ""
  for filter in filters {
    (name, own) = standard_names[filter.name % standard_names.size]
    if seen.has(own) { continue }
    seen.add(own)
    values = values_for(own)
    (value, own_value) = values[filter.value % values.size]
    mixed += if filter.is_standard { "{name}={value}&" } else { "{own}={own_value}&" }
    plain += "{own}={own_value}&"
  }

  with_three_quakes(ci => {
    expect hits(mixed, limit: 1) == hits(plain, limit: 1)
    _ = withdraw(ci, "ci.a")
    expect hits("{mixed}status=withdrawn", limit: 1) == hits("{plain}status=withdrawn", limit: 1)
  })
}

// A request has 256 MiB, and a real catalog has millions of events. This is the same in small.
test "a search's memory doesn't grow with the events that it passes over" {
  set_time_limit(120s)
  var state = State {}
  for i in 0..10_000 {
    time = Moment.epoch() + 1h * i
    estimate = Estimate { time, latitude: 0.0, longitude: 0.0, depth_km: 0.0, magnitude: 1.0 }
    for network in ["ci", "us"] {
      solution = Solution { network, revision: 1, estimate, event: "{i}" }
      state.solutions.insert("{network}.{i}", solution)
    }

    state.events.insert("{i}", Event { solutions: ["ci.{i}", "us.{i}"] })
  }

  // Every event has a solution that matches, and prefers its other one.
  asked = Search {
    network: "us",
    start: none,
    end: none,
    min_latitude: none,
    max_latitude: none,
    min_longitude: none,
    max_longitude: none,
    min_depth_km: none,
    max_depth_km: none,
    min_magnitude: none,
    max_magnitude: none,
    status: none,
    order: none,
    limit: none,
  }

  page = tasks.isolated(limits: tasks.Limits { memory: 1 << 20 }, () => find(state, asked))
  expect page.items.is_empty() and page.next is none
}
