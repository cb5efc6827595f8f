import server/scenarios
import ./scenes { admin, event_at, signed_in, with_server }

with scenarios

// Gives each list something to show, and returns their paths.
fn set_up_lists() -> List<Text> {
  ci = signed_in("ci", "network")
  event = event_at(ci, "a", 0)
  _ = event_at(ci, "b", 100)
  _ = scenes.grant("ci", "south", scenes.Area {})
  [
    "/events",
    "/events/{event}/history",
    "/regions",
    "/regions/history",
    "/solutions/ci.a/revisions",
    "/tokens",
  ]
}

// The parameter that the request is refused for, as one that its list doesn't take.
fn unknown_in(target: Str) -> Text {
  reply = admin().get(target)
  expect reply.status() == 400 and reply.text_at("error") == "unknown_name"
  reply.text_at("field")
}

test "a misspelled filter is refused, and isn't answered with the whole list" {
  with_server(() => {
    for path in set_up_lists() { expect unknown_in("{path}?limt=5") == "limt" }
    expect unknown_in("/events?minmagnitude=7") == "minmagnitude"
    expect unknown_in("/events?min_magnitude=7&starttime=2024-01-01T00:00:00Z") == "starttime"
    expect unknown_in("/regions?network=us") == "network"
    expect admin().get("/events?min_magnitude=&cursor=").int_at("items.size") == 2
  })
}
