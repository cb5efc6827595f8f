// The lists and the parameters that they take, for the scenes that try them all.
import ./scenes { Area, draw, event_at, signed_in, time_at }

// Gives each list something to show, and returns their paths.
pub fn set_up_lists() -> List<Text> {
  ci = signed_in("ci", "network")
  event = event_at(ci, "a", 0)
  _ = event_at(ci, "b", 100)
  _ = draw("ci", "south", Area {})
  [
    "/events",
    "/events/{event}/history",
    "/regions",
    "/regions/history",
    "/solutions/ci.a/revisions",
    "/tokens",
  ]
}

// Each of a search's standard names, with this catalog's own name for that filter.
pub const standard_names: List<(Text, Text)> = [
  ("starttime", "start"),
  ("endtime", "end"),
  ("minlatitude", "min_latitude"),
  ("minlat", "min_latitude"),
  ("maxlatitude", "max_latitude"),
  ("maxlat", "max_latitude"),
  ("minlongitude", "min_longitude"),
  ("minlon", "min_longitude"),
  ("maxlongitude", "max_longitude"),
  ("maxlon", "max_longitude"),
  ("mindepth", "min_depth_km"),
  ("maxdepth", "max_depth_km"),
  ("minmagnitude", "min_magnitude"),
  ("minmag", "min_magnitude"),
  ("maxmagnitude", "max_magnitude"),
  ("maxmag", "max_magnitude"),
  ("orderby", "order"),
]

// What README.md says that the list takes, each with a value that it accepts.
pub fn parameters_of(path: Str) -> List<(Text, Text)> {
  var taken: List<(Text, Text)> = [("cursor", "z"), ("limit", "1")]
  if path != "/events" { return taken }

  taken.append([("start", time_at(0)), ("end", time_at(9)), ("network", "ci"), ("order", "oldest")])
  taken.push(("status", "withdrawn"))
  for measure in ["latitude", "longitude", "depth_km", "magnitude"] {
    taken.append([("min_{measure}", "1"), ("max_{measure}", "2")])
  }

  values = Map.of_pairs(taken)
  for (name, own) in standard_names {
    taken.push((name, if name == "orderby" { "time-asc" } else { values[own] }))
  }

  taken
}

pub fn own_name(name: Str) -> Text { Map.of_pairs(standard_names).get(name) else name }
