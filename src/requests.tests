import server/scenarios { Reply, TestClient, anonymous }
import ./scenes { Area, Quake, admin, correct, report, signed_in, with_server }

with scenarios

// A refusal's status and code, and its field if it has to name a parameter.
fn refusal(reply: Reply) -> Text {
  if reply.status() < 400 { return "{reply.status()}" }
  code = reply.text_at("error")
  "{reply.status()} {code}" + if code == "unknown_name" { " {reply.text_at("field")}" } else { "" }
}

test "a guard or a citation in the wrong place is refused, and nothing is saved" {
  with_server(() => {
    ci = signed_in("ci", "network")
    small = Quake { magnitude: 4.0 }
    _ = report(ci, "a", small)
    latest = correct(ci, "ci.a", Quake { magnitude: 7.0 }).body

    expect refusal(correct(ci, "ci.a?based_on=1", small)) == "400 unknown_name based_on"
    expect refusal(ci.post("/solutions/ci.a/withdraw?based_on=2", `{"reason":"noise"}`))
      == "400 unknown_name based_on"
    expect refusal(ci.get("/solutions/ci.a?revision=1")) == "400 unknown_name revision"
    expect refusal(ci.get("/solutions/ci.none?limit=")) == "400 unknown_name limit"
    box = Area { priority: none }.body()
    expect refusal(admin().put("/regions/ci/socal?priority=500", box))
      == "400 unknown_name priority"

    expect refusal(correct(ci.with_header("If-Match", `"1"`), "ci.a", small))
      == "400 unsupported_header"
    expect refusal(admin().with_header("If-None-Match", "*").put("/regions/ci/socal", box))
      == "400 unsupported_header"

    expect ci.get("/solutions/ci.a").body == latest
    expect ci.get("/regions").int_at("items.size") == 0
  })
}

test "an empty query, a conditional read and a health check's query are let through" {
  with_server(() => {
    ci = signed_in("ci", "network")
    _ = report(ci, "a", Quake {})
    expect ci.get("/solutions/ci.a?").status() == 200
    expect ci.with_header("If-None-Match", `"1"`).get("/solutions/ci.a").status() == 200
    expect anonymous().get("/healthz?probe=1").status() == 200

    expect correct(anonymous(), "ci.a?based_on=1", Quake {}).status() == 401
    expect refusal(correct(signed_in("ann", "analyst"), "ci.a?based_on=1", Quake {}))
      == "403 wrong_role"
  })
}
