// Scenes about how far a revision may take a solution from the rest of its event.
import tasks
import server/scenarios { TestClient }
import ./scenes {
  Quake, admin, draw, outcome, preferred_in, reinstate, revise, signed_in, socal, submit,
  with_server, withdraw,
}

with scenarios

const japan = Quake { latitude: 38.0, longitude: 142.0, magnitude: 7.8 }
const california = Quake { magnitude: 1.0 }

// The scene is given ci, which has a region in California, us, and the event of ci.a and us.a.
fn with_quake_off_japan(scene: fn(TestClient, TestClient, Text)) {
  with_server(() => {
    (ci, us) = (signed_in("ci", "network"), signed_in("us", "network"))
    _ = draw("ci", "socal", socal)
    event = submit(us, "a", Quake { ..japan, magnitude: 8.0, stations: 400 }).text_at("event")
    expect submit(ci, "a", japan).text_at("event") == event
    scene(ci, us, event)
  })
}

test "a revision can't hide another network's quake by moving far from it" {
  with_quake_off_japan((ci, us, event) => {
    refused = revise(ci, "ci.a", california)
    expect refused.status() == 409 and refused.text_at("error") == "too_far"
    expect refused.text_at("message").contains("withdraw it and submit a new code")

    stale = ci.put("/solutions/ci.a", "\{\"based_on\":5,{california.members()}}")
    expect stale.status() == 409 and stale.text_at("error") == "stale_revision"
    expect outcome(revise(us, "ci.a", california)) == "403 not_your_solution"
    expect ci.get("/solutions/ci.a").int_at("revision") == 1
    expect ci.get("/events/{event}/history").int_at("items.size") == 2
    expect ci.get("/events?minmag=8").text_at("items.0.id") == event

    expect withdraw(ci, "ci.a").status() == 200
    expect outcome(revise(ci, "ci.a", california)) == "409 solution_withdrawn"
    expect submit(ci, "b", california).text_at("event") != event
    expect ci.get("/events?minmag=8").text_at("items.0.id") == event
  })
}

test "a revision may go up to 1,000 km and 10 minutes from another standing solution" {
  with_quake_off_japan((ci, us, event) => {
    expect outcome(revise(ci, "ci.a", Quake { ..japan, latitude: 46.9 })) == "200"
    expect outcome(revise(ci, "ci.a", Quake { ..japan, latitude: 47.1 })) == "409 too_far"
    expect outcome(revise(ci, "ci.a", Quake { ..japan, time: "2024-01-01T00:10:00Z" })) == "200"
    expect outcome(revise(ci, "ci.a", Quake { ..japan, time: "2024-01-01T00:10:00.000001Z" }))
      == "409 too_far"

    expect preferred_in(event) == "us.a"
    expect outcome(revise(us, "us.a", Quake { ..japan, time: "2023-12-31T23:59:59Z" }))
      == "409 too_far"
    for time in ["0000-01-01T00:00:00Z", "9999-12-31T23:59:59Z"] {
      expect outcome(revise(us, "us.a", Quake { ..japan, time })) == "409 too_far"
    }
  })
}

test "a solution that's near no standing one may go anywhere, until it comes near one" {
  with_quake_off_japan((ci, us, _) => {
    expect withdraw(us, "us.a").status() == 200
    expect outcome(revise(ci, "ci.a", california)) == "200"
    expect reinstate(us, "us.a").status() == 200
    expect outcome(revise(ci, "ci.a", Quake { ..california, magnitude: 1.2 })) == "200"

    expect outcome(revise(ci, "ci.a", japan)) == "200"
    expect outcome(revise(ci, "ci.a", california)) == "409 too_far"
  })
}

test "of two revisions that together would part an event's solutions, only one is saved" {
  with_quake_off_japan((ci, us, event) => {
    answers = simulate(only: [], () => {
      tasks.map_index(2, i => if i == 0 {
        outcome(revise(ci, "ci.a", Quake { ..japan, latitude: 44.0 }))
      } else {
        outcome(revise(us, "us.a", Quake { ..japan, latitude: 32.0 }))
      })
    })

    expect answers.sorted() == ["200", "409 too_far"]
    expect admin().get("/events/{event}/history").int_at("items.size") == 3
  })
}
