import tasks
import server/scenarios
import ./scenes { Area, Quake, admin, correct, grant, preferred_in, report, signed_in, with_server }

with scenarios

test "the authority is preferred whether it reports first or last" {
  with_server(() => {
    (ci, us) = (signed_in("ci", "network"), signed_in("us", "network"))
    _ = grant("ci", "south", Area {})
    first = report(ci, "a", Quake {}).text_at("event")
    expect report(us, "a", Quake { second: 2, stations: 90 }).text_at("event") == first

    second = report(us, "b", Quake { second: 600, stations: 90 }).text_at("event")
    expect us.get("/events/{second}").json_at("authority") == "null"
    expect report(ci, "b", Quake { second: 602 }).text_at("event") == second

    expect preferred_in(first) == "ci.a" and preferred_in(second) == "ci.b"
    shown = us.get("/events/{second}")
    expect shown.text_at("authority.region") == "south" and shown.int_at("solutions.size") == 2
    expect us.get("/events/unknown").status() == 404
  })
}

test "the choice follows each revision and each change of region" {
  with_server(() => {
    (ci, us) = (signed_in("ci", "network"), signed_in("us", "network"))
    event = report(ci, "a", Quake {}).text_at("event")
    _ = report(us, "a", Quake { stations: 90 })
    expect preferred_in(event) == "us.a"

    _ = grant("ci", "south", Area {})
    expect preferred_in(event) == "ci.a"

    // It stays in its event, however far it moves.
    expect correct(ci, "ci.a", Quake { latitude: 45.0 }).text_at("event") == event
    expect preferred_in(event) == "us.a"
    _ = correct(ci, "ci.a", Quake { latitude: 40.0 })
    expect preferred_in(event) == "ci.a"

    _ = admin().delete("/regions/ci/south")
    expect preferred_in(event) == "us.a"
  })
}

test "networks that report at the same moment get one event" {
  with_server(() => {
    networks = ["us", "ci", "nc"].map(name => signed_in(name, "network"))
    _ = grant("nc", "north", Area {})
    events = simulate(only: [], () => {
      tasks.map(networks, network => report(network, "a", Quake {}).text_at("event"))
    })

    expect events.all(event => event == events[0]) and preferred_in(events[0]) == "nc.a"
  })
}
