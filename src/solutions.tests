import server/scenarios { anonymous }
import ./scenes { Quake, admin, report, signed_in, with_server }

with scenarios

const ridgecrest = `{"code":"38457511","time":"2019-07-05T20:19:53.04-07:00","latitude":35.7695,`
  + `"longitude":-117.5993333,"depth_km":8,"magnitude":7.1,"stations":77}`

test "a solution reads back as it was sent, to anyone who is signed in" {
  with_server(() => {
    created = signed_in("ci", "network").post("/solutions", ridgecrest)
    expect created.status() == 201 and created.text_at("id") == "ci.38457511"

    shown = signed_in("rae", "reader").get("/solutions/ci.38457511")
    expect shown.body == created.body
    expect shown.text_at("time") == "2019-07-06T03:19:53.040Z"
    expect shown.json_at("longitude") == "-117.5993333" and shown.json_at("magnitude") == "7.1"
    expect shown.text_at("network") == "ci" and shown.int_at("revision") == 1

    expect anonymous().get("/solutions/ci.38457511").status() == 401
    expect admin().get("/solutions/ci.1").status() == 404
  })
}

test "only a network submits, and each has its own codes" {
  with_server(() => {
    for other in [admin(), signed_in("ann", "analyst"), signed_in("rae", "reader")] {
      expect report(other, "a", Quake {}).status() == 403
    }

    ci = signed_in("ci", "network")
    expect report(ci, "a", Quake {}).status() == 201
    expect report(ci, "a", Quake { magnitude: 2.0 }).text_at("error") == "code_taken"
    expect report(signed_in("us", "network"), "a", Quake {}).text_at("id") == "us.a"
    expect ci.get("/solutions/ci.a").json_at("magnitude") == "5"
  })
}

test "a bad solution is refused, and the reply names its field" {
  with_server(() => {
    ci = signed_in("ci", "network")
    mistakes = [
      ("code", "38457511", "a.b"),
      ("time", "-07:00", ""),
      ("latitude", "35.7695", "90.1"),
      ("longitude", "-117.5993333", "242.4"),
      ("depth_km", ":8,", ":8000,"),
      ("magnitude", "7.1", "71"),
      ("stations", ":77", ":-1"),
      ("network", `"stations":77`, `"network":"us"`),
    ]

    for (field, right, wrong) in mistakes {
      refused = ci.post("/solutions", ridgecrest.replace(right, wrong))
      expect refused.status() == 400 and refused.text_at("field") == field
    }
  })
}
