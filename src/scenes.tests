// What the scenes share. They run the real server on a simulated network, disk and clock.
import json
import time
import server/saved_state
import server/scenarios { Reply, TestClient, as_user }
import ./entry { Cited }
import ./estimate { Estimate }
import ./main
import ./outline { Corner, Outline }
import ./solution_changes
import ./state { Region, State }

fn admin_token(name: Str) -> Text { "the-token-of-administrator-{name}" }

pub fn with_server(scene: fn()) {
  administrators = "root:{admin_token("root")},deputy:{admin_token("deputy")}"
  scenarios.run(main.main, settings: ["ADMIN_TOKENS={administrators}"], scene)
}

pub fn admin(name: Str = "root") -> TestClient {
  as_user(name).with_header("authorization", "Bearer {admin_token(name)}")
}

pub fn issue_token(name: Str, role: Str) -> Reply {
  admin().post("/tokens", json.object().put("name", name).put("role", role).finish())
}

pub fn signed_in(name: Str, role: Str) -> TestClient {
  as_user(name).with_login(issue_token(name, role), token_at: "token")
}

// A reply's status, and for a refusal its code and any field that it names, as in
// "400 unknown_name limt".
pub fn outcome(reply: Reply) -> Text {
  if reply.status() < 400 { return "{reply.status()}" }
  field = json.parse(reply.body).at("field").opt_text().map(name => " {name}") else ""
  "{reply.status()} {reply.text_at("error")}{field}"
}

// `second` counts from the start of 2024.
pub fn time_at(second: Int) -> Text { time.format(Moment.from_seconds(1_704_067_200 + second)) }

// An estimate as it's sent, so its `time` needn't be valid. By default it's a small quake at
// Ridgecrest, California. A `stations` of none is left out.
pub data Quake {
  time: Text = "2024-01-01T00:00:00Z",
  latitude: F64 = 35.77,
  longitude: F64 = -117.6,
  depth_km: F64 = 8.0,
  magnitude: F64 = 3.0,
  stations: Int? = none,
}

// The members of a JSON object, without its braces.
pub fn Quake.members(self) -> Text {
  stations = @stations.map(count => ",\"stations\":{count}") else ""
  """
    "time":"{@time}","latitude":{@latitude},"longitude":{@longitude},
    "depth_km":{@depth_km},"magnitude":{@magnitude}{stations}
    """
}

pub fn submit(network: TestClient, code: Str, quake: Quake) -> Reply {
  network.post("/solutions", "\{\"code\":\"{code}\",{quake.members()}}")
}

pub fn revise(network: TestClient, id: Str, quake: Quake) -> Reply {
  network.put("/solutions/{id}", "\{{quake.members()}}")
}

pub fn withdraw(network: TestClient, id: Str, reason: Str = "checked") -> Reply {
  network.post("/solutions/{id}/withdraw", json.object().put("reason", reason).finish())
}

pub fn reinstate(network: TestClient, id: Str, reason: Str = "checked") -> Reply {
  network.post("/solutions/{id}/reinstate", json.object().put("reason", reason).finish())
}

// A box, which by default is around a default Quake. A `priority` of none is left out.
pub data Area {
  south: F64 = 30.0,
  north: F64 = 40.0,
  west: F64 = -125.0,
  east: F64 = -110.0,
  priority: Int? = 0,
}

// Southern California, which has a default Quake too.
pub const socal = Area { south: 32.0, north: 37.0, west: -121.0, east: -114.0, priority: none }

pub fn Area.body(self) -> Text {
  corners = [(@south, @west), (@south, @east), (@north, @east), (@north, @west)].map(
    ((latitude, longitude)) => "\{\"latitude\":{latitude},\"longitude\":{longitude}}"
  )
  priority = @priority.map(number => "\"priority\":{number},") else ""
  "\{{priority}\"corners\":[{corners.join(",")}]}"
}

pub fn draw(network: Str, name: Str, area: Area) -> Reply {
  admin().put("/regions/{network}/{name}", area.body())
}

pub fn preferred_in(event: Str) -> Text { admin().get("/events/{event}").text_at("preferred.id") }

// Submits the default Quake at that second, and returns its event.
pub fn event_at(network: TestClient, code: Str, second: Int, stations: Int? = none) -> Text {
  submit(network, code, Quake { time: time_at(second), stations }).text_at("event")
}

pub fn merge_into(analyst: TestClient, survivor: Str, duplicates: List<Text>) -> Reply {
  analyst.post("/events/{survivor}/merge", json.object().put("duplicates", duplicates).finish())
}

pub fn leads_to(event: Str) -> List<Text> {
  json.decode<List<Text>>(admin().get("/events/{event}").json_at("current_events"))
}

pub fn split_into(analyst: TestClient, event: Str, parts: List<List<Text>>) -> Reply {
  analyst.post("/events/{event}/split", json.object().put("parts", parts).finish())
}

pub fn event_of(solution: Str) -> Text { admin().get("/solutions/{solution}").text_at("event") }

// Reads every page of a list, and gives each item's JSON. No page may be over the limit, and only
// an empty list may have an empty page.
pub fn every_item(path: Str, limit: Int? = none, query: Str = "") -> List<Text> {
  sent_limit = limit.map(size => "&limit={size}") else ""
  var items = List<Text>(), cursor = ""
  loop {
    page = admin().get("{path}?cursor={cursor}{sent_limit}&{query}")
    (size, is_last) = (page.int_at("items.size"), page.json_at("next") == "null")
    expect size <= (limit else 100) and (size > 0 or (items.is_empty() and is_last))
    parsed = json.parse(page.body)
    for item in parsed.at("items").items() { items.push("{item.json()}") }
    if is_last { return items }
    cursor = page.text_at("next")
  }
}

// The solutions that a search finds its events by, as in "us.b ci.a".
pub fn hits(query: Str, limit: Int? = none) -> Text {
  ids = every_item("/events", limit, query).map(item => {
    found = json.parse(item)
    found.at("best_withdrawn").at("id").opt_text() else found.at("preferred").at("id").text()
  })

  ids.join(" ")
}

// Each entry in an event's history, as its author, its action and what was then preferred.
pub fn story(event: Str, limit: Int? = none) -> List<Text> {
  every_item("/events/{event}/history", limit).map(item => {
    entry = json.parse(item)
    cited = entry.at("preferred").decode<Cited?>()
    preferred = cited.map(it => "{it.solution}/{it.revision}") else "nothing"
    "{entry.at("by").text()} {entry.at("action").text()}, preferring {preferred}"
  })
}

// A region that has a corner at (0, 0), and nothing south of there.
pub fn triangle() -> Region {
  corners =
    [(0.0, 0.0), (1.0, 0.0), (0.0, 1.0)].map(((y, x)) => Corner { latitude: y, longitude: x })
  Region { priority: 0, outline: Outline.through(corners) }
}

// A catalog in which ci places each quake at (0, 0), and then us, with more stations, just south of
// there. Its history ends within a minute of the epoch.
pub fn disputed_quakes(count: Int) -> State {
  var state = State {}
  var ci = saved_state.fake_tx("ci", Moment.epoch())
  var us = saved_state.fake_tx("us", Moment.epoch() + 30s)
  for i in 0..count {
    time = Moment.epoch() + 1h * i
    inside = Estimate { time, latitude: 0.0, longitude: 0.0, depth_km: 0.0, magnitude: 1.0 }
    outside = Estimate { ..inside, latitude: -0.1, stations: 1 }
    _ = solution_changes.submit(edit state, edit ci, "inside{i}", inside)
    _ = solution_changes.submit(edit state, edit us, "outside{i}", outside)
  }

  state
}
