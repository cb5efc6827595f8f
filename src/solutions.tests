import tasks
import server/scenarios { anonymous, day, power_loss, start, wait }
import ./scenes { Quake, admin, event_at, hits, preferred_in, signed_in, story, with_server }

with scenarios

const ridgecrest = `{"code":"38457511","time":"2019-07-05T20:19:53.04-07:00","latitude":35.7695,`
  + `"longitude":-117.5993333,"depth_km":8,"magnitude":7.1,"stations":77}`

test "a solution reads back as it was sent, to anyone who is signed in" {
  with_server(() => {
    created = signed_in("ci", "network").post("/solutions", ridgecrest)
    expect created.status() == 201 and created.text_at("id") == "ci.38457511"

    shown = signed_in("rae", "reader").get("/solutions/ci.38457511")
    expect shown.body == created.body
    expect shown.text_at("time") == "2019-07-06T03:19:53.040Z"
    expect shown.json_at("longitude") == "-117.5993333" and shown.json_at("magnitude") == "7.1"
    expect shown.text_at("network") == "ci" and shown.int_at("revision") == 1

    expect anonymous().get("/solutions/ci.38457511").status() == 401
    expect admin().get("/solutions/ci.1").status() == 404
  })
}

test "only a network submits, and each has its own codes" {
  with_server(() => {
    for other in [admin(), signed_in("ann", "analyst"), signed_in("rae", "reader")] {
      expect scenes.submit(other, "a", Quake {}).status() == 403
    }

    ci = signed_in("ci", "network")
    expect scenes.submit(ci, "a", Quake {}).status() == 201
    expect scenes.submit(ci, "a", Quake { magnitude: 2.0 }).text_at("error") == "code_taken"
    expect scenes.submit(signed_in("us", "network"), "a", Quake {}).text_at("id") == "us.a"
    expect ci.get("/solutions/ci.a").json_at("magnitude") == "3"
  })
}

test "a code keeps its capitals, and a leap second is the first second of the next day" {
  with_server(() => {
    ci = signed_in("ci", "network")
    created = scenes.submit(ci, "Ab", Quake { time: "2016-12-31T23:59:60.5Z" })
    expect created.status() == 201 and created.text_at("id") == "ci.Ab"
    expect created.text_at("time") == "2017-01-01T00:00:00.500Z"
    expect hits("start=2017-01-01") == "ci.Ab" and hits("endtime=2017-01-01") == ""
    expect ci.get("/solutions/ci.ab").status() == 404
  })
}

test "a bad solution is refused, and the reply names its field" {
  with_server(() => {
    ci = signed_in("ci", "network")
    mistakes = [
      ("code", "38457511", "a.b"),
      ("time", "-07:00", ""),
      ("time", "2019-07-05", "9999-12-31"),
      ("time", "2019-07-05T20:19:53.04-07:00", "0000-01-01T00:00:00+01:00"),
      ("latitude", "35.7695", "90.1"),
      ("longitude", "-117.5993333", "242.4"),
      ("depth_km", ":8,", ":8000,"),
      ("magnitude", "7.1", "71"),
      ("stations", ":77", ":-1"),
      ("network", `"stations":77`, `"network":"us"`),
    ]

    for (field, right, wrong) in mistakes {
      refused = ci.post("/solutions", ridgecrest.replace(right, wrong))
      expect refused.status() == 400 and refused.text_at("field") == field
    }
  })
}

test "a cited revision reads the same after later ones and a power failure" {
  with_server(() => {
    ci = signed_in("ci", "network")
    _ = scenes.submit(ci, "a", Quake { magnitude: 6.9 })
    cited = ci.get("/solutions/ci.a/revisions/1").body

    wait(day)
    expect scenes.revise(ci, "ci.a", Quake { magnitude: 7.1 }).int_at("revision") == 2
    power_loss()
    start([])

    expect ci.get("/solutions/ci.a/revisions/1").body == cited
    expect ci.get("/solutions/ci.a").json_at("magnitude") == "7.1"
    listed = ci.get("/solutions/ci.a/revisions")
    expect listed.int_at("items.size") == 2 and listed.json_at("items.0") == cited
    expect ci.get("/solutions/ci.a/revisions/3").status() == 404
    expect ci.get("/solutions/ci.b/revisions").status() == 404
  })
}

test "each revision says what was sent, and when it arrived" {
  with_server(() => {
    ci = signed_in("ci", "network")
    _ = scenes.submit(ci, "a", Quake { magnitude: 6.9 })
    wait(day)
    _ = scenes.revise(ci, "ci.a", Quake { magnitude: 7.1 })

    (first, second) = (ci.get("/solutions/ci.a/revisions/1"), ci.get("/solutions/ci.a/revisions/2"))
    expect first.json_at("magnitude") == "6.9" and first.is_time_near("received_at", -day)
    expect second.json_at("magnitude") == "7.1" and second.is_time_near("received_at", 0s)
    expect second.text_at("solution") == "ci.a" and second.int_at("revision") == 2
  })
}

test "every part of an estimate is kept, at either end of its range" {
  ends = [
    `"time":"0000-01-01T00:00:00.000Z","latitude":-90,"longitude":-180,"depth_km":-100,"magnitude":-10,"stations":0`,
    `"time":"9999-12-31T23:59:59.999999Z","latitude":90,"longitude":180,"depth_km":1000,"magnitude":12,"stations":9000`,
  ]

  (first, second) = each((ends[0], ends[1]), (ends[1], ends[0]))
  with_server(() => {
    ci = signed_in("ci", "network")
    expect ci.post("/solutions", "\{\"code\":\"a\",{first}}").status() == 201
    expect ci.put("/solutions/ci.a", "\{{second}}").status() == 200
    for (path, sent) in [("/revisions/1", first), ("/revisions/2", second), ("", second)] {
      shown = ci.get("/solutions/ci.a{path}")
      for member in sent.split(',') {
        expect shown.body.contains(member + ",") or shown.body.contains(member + "}")
      }
    }
  })
}

test "a revision that leaves out its stations has none, which can change the choice" {
  with_server(() => {
    (ci, us) = (signed_in("ci", "network"), signed_in("us", "network"))
    event = event_at(ci, "a", 0, stations: 50)
    _ = event_at(us, "a", 0, stations: 10)

    expect scenes.revise(ci, "ci.a", Quake { stations: none }).int_at("stations") == 0
    expect preferred_in(event) == "us.a" and story(event).last() == "ci revised, preferring us.a/1"
    expect ci.get("/solutions/ci.a/revisions/1").int_at("stations") == 50
  })
}

test "only its own network revises a solution" {
  with_server(() => {
    ci = signed_in("ci", "network")
    _ = scenes.submit(ci, "a", Quake {})
    for other in [signed_in("us", "network"), signed_in("ann", "analyst"), admin()] {
      expect scenes.revise(other, "ci.a", Quake { magnitude: 1.0 }).status() == 403
    }

    expect ci.get("/solutions/ci.a").int_at("revision") == 1
    expect scenes.revise(ci, "ci.b", Quake {}).status() == 404
  })
}

test "of two revisions that are based on the same one, only one is saved" {
  with_server(() => {
    ci = signed_in("ci", "network")
    _ = ci.post("/solutions", ridgecrest)
    body = ridgecrest.replace(`"code":"38457511"`, `"based_on":1`)
    statuses = simulate(only: [], () => {
      tasks.map_index(2, _ => ci.put("/solutions/ci.38457511", body).status())
    })

    expect statuses.sorted() == [200, 409]
    expect ci.get("/solutions/ci.38457511").int_at("revision") == 2
  })
}
