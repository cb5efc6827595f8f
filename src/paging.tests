import json
import server/scenarios
import ./scenes {
  Area, admin, draw, event_at, outcome, signed_in, standard_names, time_at, with_server,
}

with scenarios

// Gives each list something to show, and returns their paths.
fn set_up_lists() -> List<Text> {
  ci = signed_in("ci", "network")
  event = event_at(ci, "a", 0)
  _ = event_at(ci, "b", 100)
  _ = draw("ci", "south", Area {})
  [
    "/events",
    "/events/{event}/history",
    "/regions",
    "/regions/history",
    "/solutions/ci.a/revisions",
    "/tokens",
  ]
}

test "a misspelled filter is refused, and isn't answered with the whole list" {
  with_server(() => {
    for path in set_up_lists() {
      expect outcome(admin().get("{path}?limt=5")) == "400 unknown_name limt"
    }

    expect outcome(admin().get("/events?min_mag=7")) == "400 unknown_name min_mag"
    expect outcome(admin().get("/events?min_magnitude=7&start_time=2024-01-01T00:00:00Z"))
      == "400 unknown_name start_time"
    expect outcome(admin().get("/events?minmag=7&maxradius=5")) == "400 unknown_name maxradius"
    expect outcome(admin().get("/regions?network=us")) == "400 unknown_name network"
    expect admin().get("/events?min_magnitude=&cursor=").int_at("items.size") == 2
  })
}

// What README.md says that the list takes, each with a value that it accepts.
fn parameters_of(path: Str) -> List<(Text, Text)> {
  var taken: List<(Text, Text)> = [("cursor", "z"), ("limit", "1")]
  if path != "/events" { return taken }

  taken.append([("start", time_at(0)), ("end", time_at(9)), ("network", "ci"), ("order", "oldest")])
  taken.push(("status", "withdrawn"))
  for measure in ["latitude", "longitude", "depth_km", "magnitude"] {
    taken.append([("min_{measure}", "1"), ("max_{measure}", "2")])
  }

  values = Map.of_pairs(taken)
  for (name, own) in standard_names {
    taken.push((name, if name == "orderby" { "time-asc" } else { values[own] }))
  }

  taken
}

fn own_name(name: Str) -> Text { Map.of_pairs(standard_names).get(name) else name }

test "a parameter with an empty value counts as left out" {
  with_server(() => {
    for path in set_up_lists() {
      whole = admin().get(path).body
      for (name, _) in parameters_of(path) { expect admin().get("{path}?{name}=").body == whole }
      expect outcome(admin().get("{path}?limt=")) == "400 unknown_name limt"
    }
  })
}

test "a parameter that's sent twice is refused, so that neither value is ignored" {
  with_server(() => {
    for path in set_up_lists() {
      for (name, value) in parameters_of(path) {
        for (first, second) in [(value, value), (value, ""), ("", value)] {
          reply = admin().get("{path}?{name}={first}&{name}={second}")
          expect reply.status() == 400 and reply.text_at("field") == name
        }
      }
    }
  })
}

test "two of a search's parameters clash just if they name one filter, and both have values" {
  with_server(() => {
    all = parameters_of("/events")
    for i, (first, a) in all {
      for (second, b) in all[i + 1..] {
        reply = admin().get("/events?{second}={b}&{first}={a}")
        if own_name(first) != own_name(second) {
          expect reply.status() == 200
          continue
        }

        expect reply.status() == 400 and reply.text_at("field") == second
        expect admin().get("/events?{first}=&{second}={b}").status() == 200
        expect admin().get("/events?{first}={a}&{second}=").status() == 200
      }
    }
  })
}

// A u8 picks one of a search's parameters, or a place in its name.
type Spelling = right(u8) | capitals(u8) | dropped_letter(u8, u8) | suffixed(u8, Text) | any(Text)

fn search_parameter(pick: u8) -> Text {
  all = parameters_of("/events")
  all[pick % all.size].0
}

fn Spelling.name(self) -> Text {
  match self {
    :right(pick) => search_parameter(pick)
    :capitals(pick) => search_parameter(pick).upper_ascii()
    :dropped_letter(pick, place) => {
      name = search_parameter(pick)
      name[..place % name.size] + name[place % name.size + 1..]
    }
    :suffixed(pick, suffix) => search_parameter(pick) + suffix
    :any(name) => name
  }
}

type Sent = List<Spelling> where 1 <= it.size <= 4

test "each list answers only if it takes every parameter that was sent" (sent: Sent, other: Text) {
  with_server(() => {
    names = Set.of(sent.map(spelling => spelling.name())).keys()
    for path in set_up_lists() {
      taken = Map.of_pairs(parameters_of(path))
      query =
        names.map(name => "{name.percent_encode()}={(taken.get(name) else other).percent_encode()}")
      reply = admin().get("{path}?{query.join("&")}")
      if names.all(name => taken.has(name)) {
        if Set.of(names.map(name => own_name(name))).size == names.size {
          expect reply.status() == 200
        } else {
          expect reply.status() == 400 and reply.text_at("error") == "bad_request"
        }

        continue
      }

      // As for a body, an empty name has no `field`.
      expect reply.status() == 400 and reply.text_at("error") == "unknown_name"
      field = json.parse(reply.body).at("field").opt_text() else ""
      expect names.has(field) and not taken.has(field)
    }
  })
}
