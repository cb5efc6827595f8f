import json
import server/scenarios { Reply, TestClient, anonymous }
import ./lists { own_name, parameters_of, set_up_lists }
import ./scenes {
  Area, Quake, admin, event_at, issue_token, outcome, revise, signed_in, submit, with_server,
}

with scenarios

test "a guard or a citation in the wrong place is refused, and nothing is saved" {
  with_server(() => {
    ci = signed_in("ci", "network")
    small = Quake { magnitude: 4.0 }
    _ = submit(ci, "a", small)
    latest = revise(ci, "ci.a", Quake { magnitude: 7.0 }).body

    expect outcome(revise(ci, "ci.a?based_on=1", small)) == "400 unknown_name based_on"
    expect outcome(ci.post("/solutions/ci.a/withdraw?based_on=2", `{"reason":"noise"}`))
      == "400 unknown_name based_on"
    expect outcome(ci.get("/solutions/ci.a?revision=1")) == "400 unknown_name revision"
    expect outcome(ci.get("/solutions/ci.none?limit=")) == "400 unknown_name limit"
    box = Area { priority: none }.body()
    expect outcome(admin().put("/regions/ci/socal?priority=500", box))
      == "400 unknown_name priority"

    expect outcome(revise(ci.with_header("If-Match", `"1"`), "ci.a", small))
      == "400 unsupported_header"
    expect outcome(admin().with_header("If-None-Match", "*").put("/regions/ci/socal", box))
      == "400 unsupported_header"

    expect outcome(revise(ci.with_header("If-Match", `"1"`), "ci.a?based_on=1", small))
      == "400 unknown_name based_on"

    expect ci.get("/solutions/ci.a").body == latest
    expect ci.get("/regions").int_at("items.size") == 0
  })
}

test "an empty query, a conditional read and a health check's query are let through" {
  with_server(() => {
    ci = signed_in("ci", "network")
    _ = submit(ci, "a", Quake {})
    expect ci.get("/solutions/ci.a?").status() == 200
    expect ci.with_header("If-None-Match", `"1"`).get("/solutions/ci.a").status() == 200
    expect anonymous().get("/healthz?probe=1").status() == 200

    expect revise(anonymous(), "ci.a?based_on=1", Quake {}).status() == 401
    expect outcome(revise(signed_in("ann", "analyst"), "ci.a?based_on=1", Quake {}))
      == "403 wrong_role"
  })
}

// A request that its caller may make, once those before it in `every_route` have been made.
data Fair { caller: TestClient, method: Text, path: Text, body: Text = "" }

fn Fair.send(self, query: Str = "") -> Reply { @caller.call(@method, @path + query, @body) }

// There's one for each route but /healthz. The callers are ci, ann and an administrator.
fn every_route() -> List<Fair> {
  (ci, ann) = (signed_in("ci", "network"), signed_in("ann", "analyst"))
  (a, b) = (event_at(ci, "a", 0), event_at(ci, "b", 100))
  token = issue_token("rae", "reader").text_at("id")
  (estimate, reason) = (Quake {}.members(), `{"reason":"checked"}`)
  requests: List<(TestClient, Text, Text)> = [
    (admin(), "POST /tokens", `{"name":"us","role":"network"}`),
    (admin(), "GET /tokens", ""),
    (admin(), "DELETE /tokens/{token}", ""),
    (admin(), "PUT /regions/ci/south", Area {}.body()),
    (ann, "GET /regions/ci/south", ""),
    (ann, "GET /regions", ""),
    (ann, "GET /regions/history", ""),
    (admin(), "DELETE /regions/ci/south", ""),
    (ci, "POST /solutions", "\{\"code\":\"c\",{estimate}}"),
    (ci, "PUT /solutions/ci.a", "\{{estimate}}"),
    (ci, "POST /solutions/ci.a/withdraw", reason),
    (ci, "POST /solutions/ci.a/reinstate", reason),
    (ann, "GET /solutions/ci.a", ""),
    (ann, "GET /solutions/ci.a/revisions", ""),
    (ann, "GET /solutions/ci.a/revisions/1", ""),
    (ann, "POST /events/{a}/merge", "\{\"duplicates\":[\"{b}\"]}"),
    (ann, "POST /events/{a}/split", `{"parts":[["ci.a"],["ci.b"]]}`),
    (ann, "GET /events", ""),
    (ann, "GET /events/{a}", ""),
    (ann, "GET /events/{a}/history", ""),
  ]

  requests.map(((caller, line, body)) => {
    (method, path) = line.cut(' ')
    Fair { caller, method, path: path else panic("each has a path"), body }
  })
}

// The same request with other faults that would be refused: a bad body, or a path to nothing.
fn Fair.with_other_faults(self) -> List<Fair> {
  elsewhere = [("ci.a", "ci.none"), ("south", "NORTH"), ("revisions/1", "revisions/first")]
  elsewhere.map(((right, wrong)) => Fair { ..self, path: @path.replace(right, wrong) })
    + [Fair { ..self, body: if @body == "" { "" } else { "\{" } }]
}

// All that a write could change shows in one of these.
fn everything() -> List<Text> {
  ["/tokens", "/regions/history", "/events", "/events?status=withdrawn"].map(
    path => admin().get(path).body
  )
}

test "a misspelled filter is refused, and isn't answered with the whole list" {
  with_server(() => {
    for path in set_up_lists() {
      expect outcome(admin().get("{path}?limt=5")) == "400 unknown_name limt"
      expect outcome(admin().get("{path}?limt=")) == "400 unknown_name limt"
    }

    expect outcome(admin().get("/events?min_mag=7")) == "400 unknown_name min_mag"
    expect outcome(admin().get("/events?min_magnitude=7&start_time=2024-01-01T00:00:00Z"))
      == "400 unknown_name start_time"
    expect outcome(admin().get("/events?minmag=7&maxradius=5")) == "400 unknown_name maxradius"
    expect outcome(admin().get("/regions?network=us")) == "400 unknown_name network"
    expect admin().get("/events?min_magnitude=&cursor=").int_at("items.size") == 2
  })
}

// A u8 picks one of a search's parameters, or a place in its name.
type Spelling = right(u8) | capitals(u8) | dropped_letter(u8, u8) | suffixed(u8, Text) | any(Text)

fn search_parameter(pick: u8) -> Text {
  all = parameters_of("/events")
  all[pick % all.size].0
}

fn Spelling.name(self) -> Text {
  match self {
    :right(pick) => search_parameter(pick)
    :capitals(pick) => search_parameter(pick).upper_ascii()
    :dropped_letter(pick, place) => {
      name = search_parameter(pick)
      name[..place % name.size] + name[place % name.size + 1..]
    }
    :suffixed(pick, suffix) => search_parameter(pick) + suffix
    :any(name) => name
  }
}

type Spellings = List<Spelling> where 1 <= it.size <= 4

test "each list answers only if it takes every parameter that was sent" (
  sent: Spellings,
  other: Text,
) {
  with_server(() => {
    names = Set.of(sent.map(spelling => spelling.name())).keys()
    for path in set_up_lists() {
      taken = Map.of_pairs(parameters_of(path))
      query =
        names.map(name => "{name.percent_encode()}={(taken.get(name) else other).percent_encode()}")
      reply = admin().get("{path}?{query.join("&")}")
      if names.all(name => taken.has(name)) {
        if Set.of(names.map(name => own_name(name))).size == names.size {
          expect reply.status() == 200
        } else {
          expect reply.status() == 400 and reply.text_at("error") == "bad_request"
        }

        continue
      }

      // As for a body, an empty name has no `field`.
      expect reply.status() == 400 and reply.text_at("error") == "unknown_name"
      field = json.parse(reply.body).at("field").opt_text() else ""
      expect names.has(field) and not taken.has(field)
    }
  })
}

// A body's fields, since they're the likeliest to be misplaced, or any other name.
type Stray = based_on | priority | revision | reason | code | other(Text)

test "every route refuses a parameter that it doesn't take" (stray: Stray, value: Text) {
  name = if stray is :other(suffix) { "x{suffix}" } else { "{stray}".trim_prefix(":") }
  query = "?{name.percent_encode()}={value.percent_encode()}&second=1"
  with_server(() => {
    reader = signed_in("rae", "reader")
    for fair in every_route() {
      before = everything()
      for sent in fair.with_other_faults() + [fair] {
        expect outcome(sent.send(query)) == "400 unknown_name {name}"
      }

      expect Fair { ..fair, caller: anonymous() }.send(query).status() == 401
      if fair.method != "GET" or fair.path == "/tokens" {
        expect outcome(Fair { ..fair, caller: reader }.send(query)) == "403 wrong_role"
      }

      expect everything() == before and fair.send("?").status() < 300
    }
  })
}

test "every write refuses a conditional header, even as a retry, and no read does" {
  header = each("If-Match", "if-none-match", "IF-UNMODIFIED-SINCE")
  values: List<Text> = each(["*"], ["Mon, 01 Jan 2024 00:00:00 GMT", `"1"`])
  with_server(() => {
    reader = signed_in("rae", "reader")
    for i, fair in every_route() {
      keyed = Fair { ..fair, caller: fair.caller.with_header("idempotency-key", "{i}") }
      guarded = keyed.with_header(header, values)
      if fair.method == "GET" {
        expect guarded.send().body == fair.send().body
        continue
      }

      before = everything()
      for sent in guarded.with_other_faults() + [guarded] {
        expect outcome(sent.send()) == "400 unsupported_header"
      }

      expect Fair { ..fair, caller: anonymous() }.with_header(header, values).send().status() == 401
      expect outcome(Fair { ..fair, caller: reader }.with_header(header, values).send())
        == "403 wrong_role"
      expect everything() == before and keyed.send().status() < 300
      expect outcome(guarded.send()) == "400 unsupported_header"
    }
  })
}

// Each value is sent on a line of its own.
fn Fair.with_header(take self, name: Str, values: [Text]) -> Fair {
  for value in values { @caller.headers.push((name, value)) }
  self
}
