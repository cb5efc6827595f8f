import tasks
import server/scenarios { TestClient }
import ./scenes {
  Area, Quake, admin, draw, event_at, event_of, leads_to, merge_into, preferred_in, revise,
  signed_in, split_into, submit, time_at, with_server,
}

with scenarios

test "the authority is preferred whether it reports first or last" {
  with_server(() => {
    (ci, us) = (signed_in("ci", "network"), signed_in("us", "network"))
    _ = draw("ci", "south", Area {})
    first = submit(ci, "a", Quake {}).text_at("event")
    expect event_at(us, "a", 2, stations: 90) == first

    second = event_at(us, "b", 600, stations: 90)
    expect us.get("/events/{second}").json_at("authority") == "null"
    expect event_at(ci, "b", 602) == second

    expect preferred_in(first) == "ci.a" and preferred_in(second) == "ci.b"
    shown = us.get("/events/{second}")
    expect shown.text_at("authority.region") == "south" and shown.int_at("solutions.size") == 2
    expect us.get("/events/unknown").status() == 404
  })
}

test "the choice follows each revision and each change of region" {
  with_server(() => {
    (ci, us) = (signed_in("ci", "network"), signed_in("us", "network"))
    event = submit(ci, "a", Quake {}).text_at("event")
    _ = submit(us, "a", Quake { stations: 90 })
    expect preferred_in(event) == "us.a"

    _ = draw("ci", "south", Area {})
    expect preferred_in(event) == "ci.a"

    // It stays in its event, though it's now too far away to have joined it.
    expect revise(ci, "ci.a", Quake { latitude: 43.0 }).text_at("event") == event
    expect preferred_in(event) == "us.a"
    _ = revise(ci, "ci.a", Quake { latitude: 40.0 })
    expect preferred_in(event) == "ci.a"

    _ = admin().delete("/regions/ci/south")
    expect preferred_in(event) == "us.a"
  })
}

test "networks that report at the same moment get one event" {
  with_server(() => {
    networks = ["us", "ci", "nc"].map(name => signed_in(name, "network"))
    _ = draw("nc", "north", Area {})
    events = simulate(only: [], () => {
      tasks.map(networks, network => submit(network, "a", Quake {}).text_at("event"))
    })

    expect events.all(event => event == events[0]) and preferred_in(events[0]) == "nc.a"
  })
}

test "a foreshock doesn't hide the main shock that its network reports next" {
  with_server(() => {
    (ci, us) = (signed_in("ci", "network"), signed_in("us", "network"))
    fore = event_at(ci, "fore", 0, stations: 40)
    main_shock = Quake { time: time_at(10), magnitude: 7.1, stations: 20 }
    main = submit(ci, "main", main_shock).text_at("event")

    found = us.get("/events?min_magnitude=7")
    expect found.int_at("items.size") == 1 and found.text_at("items.0.preferred.id") == "ci.main"
    expect main != fore

    expect event_at(us, "a", 9) == main
    expect event_at(us, "b", 8) == fore
    expect not [fore, main].has(event_at(us, "c", 9))
  })
}

test "a solution passes over an event that has its network's, even if that isn't preferred" {
  with_server(() => {
    (ci, us) = (signed_in("ci", "network"), signed_in("us", "network"))
    ann = signed_in("ann", "analyst")
    first = event_at(us, "a", 0, stations: 50)
    expect event_at(ci, "a", 1) == first and preferred_in(first) == "us.a"
    second = event_at(ci, "b", 2)
    expect second != first

    merged = merge_into(ann, first, [second])
    expect merged.status() == 200 and merged.int_at("solutions.size") == 3

    // What counts is the solutions that an event has now.
    expect split_into(ann, first, [["us.a"], ["ci.a", "ci.b"]]).status() == 200
    expect event_at(ci, "c", 2) == event_of("us.a")
  })
}

test "a merge chooses again, and the duplicates' identifiers lead to the survivor" {
  with_server(() => {
    (ci, us) = (signed_in("ci", "network"), signed_in("us", "network"))
    ann = signed_in("ann", "analyst")
    _ = draw("ci", "south", Area {})
    (a, b, c) = (event_at(us, "a", 0), event_at(ci, "b", 100), event_at(us, "c", 200))

    merged = merge_into(ann, a, [b])
    expect merged.text_at("preferred.id") == "ci.b" and merged.int_at("solutions.size") == 2
    expect merge_into(ann, c, [a]).text_at("preferred.id") == "ci.b"

    for id in [a, b, c] { expect leads_to(id) == [c] }
    retired = us.get("/events/{b}")
    expect retired.text_at("status") == "merged" and retired.json_at("preferred") == "null"
    expect us.get("/solutions/ci.b").text_at("event") == c
    expect event_at(signed_in("nc", "network"), "late", 101) == c
  })
}

test "a merge that can't be done whole changes nothing" {
  with_server(() => {
    (us, ann) = (signed_in("us", "network"), signed_in("ann", "analyst"))
    (a, b, c) = (event_at(us, "a", 0), event_at(us, "b", 100), event_at(us, "c", 200))
    _ = merge_into(ann, a, [c])

    for other in [us, admin(), signed_in("rae", "reader")] {
      expect merge_into(other, a, [b]).status() == 403
    }

    expect merge_into(ann, a, []).status() == 400
    expect merge_into(ann, a, [b, a]).text_at("error") == "repeated_event"
    expect merge_into(ann, a, [b, b]).text_at("error") == "repeated_event"
    expect merge_into(ann, a, [b, "unknown"]).status() == 404
    expect merge_into(ann, a, [b, c]).text_at("error") == "event_retired"
    expect merge_into(ann, c, [b]).text_at("error") == "event_retired"
    expect leads_to(b) == [b]
  })
}

test "two analysts can't merge two events into each other" {
  with_server(() => {
    us = signed_in("us", "network")
    analysts = [signed_in("ann", "analyst"), signed_in("bo", "analyst")]
    ids = [event_at(us, "a", 0), event_at(us, "b", 100)]
    statuses = simulate(only: [], () => {
      tasks.map_index(2, i => merge_into(analysts[i], ids[i], [ids[1 - i]]).status())
    })

    expect statuses.sorted() == [200, 409]
    expect leads_to(ids[0]) == leads_to(ids[1])
  })
}

test "a split chooses again in each part, and the identifier leads to them all" {
  with_server(() => {
    (ci, us) = (signed_in("ci", "network"), signed_in("us", "network"))
    _ = draw("ci", "south", Area {})
    joined = event_at(ci, "a", 0)
    _ = event_at(us, "a", 1, stations: 90)
    nc = signed_in("nc", "network")
    _ = event_at(nc, "b", 12)

    reply = split_into(signed_in("ann", "analyst"), joined, [["us.a", "ci.a"], ["nc.b"]])
    expect reply.text_at("status") == "split"
    (first, second) = (event_of("ci.a"), event_of("nc.b"))
    expect leads_to(joined) == [first, second] and first != joined and second != joined
    expect preferred_in(first) == "ci.a" and preferred_in(second) == "nc.b"

    // Neither a revision nor a newcomer undoes the analyst's work.
    expect revise(nc, "nc.b", Quake {}).text_at("event") == second
    _ = submit(signed_in("uw", "network"), "c", Quake {})
    expect leads_to(joined) == [first, second]
  })
}

test "after a wrong merge is undone, the duplicate's identifier leads only to its own quake" {
  with_server(() => {
    (us, ann) = (signed_in("us", "network"), signed_in("ann", "analyst"))
    (a, b) = (event_at(us, "a", 0), event_at(us, "b", 100))
    _ = merge_into(ann, a, [b])
    _ = split_into(ann, a, [["us.a"], ["us.b"]])
    expect leads_to(b) == [event_of("us.b")]
    expect leads_to(a) == [event_of("us.a"), event_of("us.b")]
  })
}

test "a split has to account for each solution once" {
  with_server(() => {
    (us, ann) = (signed_in("us", "network"), signed_in("ann", "analyst"))
    event = event_at(us, "a", 0)
    _ = merge_into(ann, event, [event_at(us, "b", 20), event_at(us, "c", 40)])
    _ = event_at(us, "far", 100)

    expect split_into(us, event, [["us.a"], ["us.b", "us.c"]]).status() == 403
    expect split_into(ann, event, [["us.a", "us.b", "us.c"]]).status() == 400
    expect split_into(ann, event, [["us.a", "us.b", "us.c"], []]).status() == 400
    wrong: List<List<Text>> = [
      ["us.b"],
      ["us.b", "us.a"],
      ["us.b", "us.far"],
      ["us.b", "us.c", "us.c"],
      ["us.b", "us.b"],
    ]
    for rest in wrong {
      expect split_into(ann, event, [["us.a"], rest]).text_at("error") == "parts_mismatch"
    }

    expect leads_to(event) == [event]
    expect split_into(ann, event, [["us.a"], ["us.b", "us.c"]]).status() == 200
    expect split_into(ann, event, [["us.a"], ["us.b", "us.c"]]).text_at("error") == "event_retired"
  })
}

test "a solution that arrives during a split isn't lost" {
  with_server(() => {
    (us, ann) = (signed_in("us", "network"), signed_in("ann", "analyst"))
    event = event_at(us, "a", 0)
    _ = event_at(signed_in("ci", "network"), "b", 1)
    nc = signed_in("nc", "network")
    (arrived_in, status) = simulate(only: [], () => {
      tasks.all(
        () => event_at(nc, "c", 2),
        () => split_into(ann, event, [["us.a"], ["ci.b"]]).status(),
      )
    })

    expect status == if arrived_in == event { 409 } else { 200 }
    expect leads_to(arrived_in) == [arrived_in] and event_of("nc.c") == arrived_in
  })
}
