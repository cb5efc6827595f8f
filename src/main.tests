// Scenes about the whole server: crashes, long chains of changes, and every route at once.
import server/access_test { Customer }
import server/request_search
import server/scenarios { Reply, TestClient, kill, start, wait }
import ./scenes {
  Area, Quake, admin, draw, event_at, event_of, leads_to, merge_into, preferred_in, reinstate,
  revise, signed_in, split_into, submit, time_at, with_server, withdraw,
}

with scenarios

test "the first identifiers still resolve after a long chain of merges and splits" {
  set_time_limit(120s)
  with_server(() => {
    (us, ann) = (signed_in("us", "network"), signed_in("ann", "analyst"))
    (a, b) = (event_at(us, "a", 0), event_at(us, "b", 100))
    for _ in 0..100 {
      survivor = event_of("us.a")
      expect merge_into(ann, survivor, [event_of("us.b")]).status() == 200
      expect split_into(ann, survivor, [["us.a"], ["us.b"]]).status() == 200
    }

    kill()
    start([])
    expect leads_to(a) == [event_of("us.a"), event_of("us.b")] and leads_to(b) == [event_of("us.b")]
    expect us.get("/events/{a}/history?limit=1000").int_at("items.size") == 2 + 100 * 5
  })
}

// The larger size is over the library's limit on an address, and the store's on a key.
test "a huge identifier or cursor gets an ordinary answer" {
  (size, refusal) = each((4_000, 404), (10_000, 414))
  with_server(() => {
    (us, ann) = (signed_in("us", "network"), signed_in("ann", "analyst"))
    event = event_at(us, "a", 0)
    _ = event_at(signed_in("ci", "network"), "b", 0)
    huge = "z".repeat(size)
    paths = [
      "/events/*", "/events/*/history", "/solutions/*", "/solutions/*/revisions/1", "/regions/*/a",
    ]
    for path in paths { expect us.get(path.replace("*", huge)).status() == refusal }

    expect revise(us, huge, Quake {}).status() == refusal
    expect withdraw(us, huge).status() == refusal and reinstate(us, huge).status() == refusal
    expect draw(huge, "a", Area {}).status() == refusal
    expect admin().delete("/regions/{huge}/a").status() == refusal
    expect admin().delete("/tokens/{huge}").status() == refusal
    expect merge_into(ann, event, [huge]).status() == 404
    expect split_into(ann, event, [["us.a"], [huge]]).text_at("error") == "parts_mismatch"
    expect us.get("/events/{event}/history?cursor={huge}").int_at("items.size") == 0
  })
}

fn keyed(client: TestClient, key: Str) -> TestClient { client.with_header("idempotency-key", key) }

test "a key lasts 24 hours, and after that only based_on stops a retry" {
  with_server(() => {
    ci = signed_in("ci", "network")
    _ = submit(ci, "a", Quake {})
    (client, body) = (keyed(ci, "revise"), "\{\"based_on\":1,{Quake {}.members()}}")
    first = client.put("/solutions/ci.a", body)
    _ = revise(ci, "ci.a", Quake { magnitude: 7.0 })

    wait(24h - 1m)
    expect first.status() == 200 and client.put("/solutions/ci.a", body).body == first.body
    wait(2m)
    expect client.put("/solutions/ci.a", body).text_at("error") == "stale_revision"
    expect ci.get("/solutions/ci.a").json_at("magnitude") == "7"
  })
}

// This runs many times, with a crash, a power loss or a bad disk at each write and sync in turn.
test "whatever fails, what was acknowledged is kept, and a retry does nothing twice" {
  set_time_limit(5m)
  with_server(() => {
    (ci, us) = (signed_in("ci", "network"), signed_in("us", "network"))
    ann = signed_in("ann", "analyst")
    a = event_at(ci, "a", 0)
    b = event_at(us, "b", 100, stations: 9)

    first_tries = simulate(() => make_changes(us, ann, a, b))
    retries = make_changes(us, ann, a, b)
    for i, retry in retries {
      expect retry.status() < 300
      if first_tries[i].end is :status(200 | 201) { expect retry.body == first_tries[i].body }
    }

    expect leads_to(b) == [a] and preferred_in(a) == "ci.a"
    expect us.get("/solutions/us.b").int_at("revision") == 2
    expect us.get("/regions/history").int_at("items.size") == 2
    history = us.get("/events/{a}/history").body
    expect ["absorbed", "merged_into", "revised"].all(action => history.count(action) == 1)
  })
}

fn make_changes(us: TestClient, ann: TestClient, a: Text, b: Text) -> List<Reply> {
  [
    merge_into(keyed(ann, "merge"), a, [b]),
    keyed(admin(), "first").put("/regions/ci/first", Area {}.body()),
    keyed(admin(), "second").put("/regions/ci/second", Area {}.body()),
    revise(keyed(us, "revise"), "us.b", Quake { time: time_at(100), stations: 10 }),
  ]
}

test "whatever fails, a withdrawal or a reinstatement that's retried is saved just once" {
  set_time_limit(5m)
  with_server(() => {
    us = signed_in("us", "network")
    (a, b) = (event_at(us, "a", 0), event_at(us, "b", 100))
    _ = withdraw(us, "us.b")

    first_tries = simulate(() => give_notices(us))
    for i, retry in give_notices(us) {
      expect retry.status() == 200
      if first_tries[i].end is :status(200) { expect retry.body == first_tries[i].body }
    }

    expect us.get("/events/{a}").text_at("status") == "withdrawn" and preferred_in(b) == "us.b"
    expect us.get("/events/{a}/history").int_at("items.size") == 2
    expect us.get("/events/{b}/history").int_at("items.size") == 3
  })
}

fn give_notices(us: TestClient) -> List<Reply> {
  [withdraw(keyed(us, "withdraw"), "us.a"), reinstate(keyed(us, "reinstate"), "us.b")]
}

// Everyone shares one catalog, so a "customer" here is just one caller in each role.
fn set_up_callers(name: Str) -> Customer {
  network = signed_in("{name}-net", "network")
  analyst = signed_in("{name}-analyst", "analyst")
  reader = signed_in("{name}-reader", "reader")

  _ = draw("{name}-net", "home", Area {})
  second = (access_test.names.find(name) else panic("it's one of those")) * 1_000
  (a, b) = (event_at(network, "a", second), event_at(network, "b", second + 100))
  _ = revise(network, "{name}-net.a", Quake { time: time_at(second), stations: 1 })
  revision = `{"based_on":1,"time":"2020-01-01T00:00:00Z","latitude":1,"longitude":2,"depth_km":3,"magnitude":4}`
  _ = network.put("/solutions/{name}-net.b", revision)

  // The first withdrawal and the first reinstatement are sent again, so each is undone afterward.
  _ = event_at(network, "c", second + 200)
  for code in ["a", "c"] { _ = withdraw(network, "{name}-net.{code}") }
  for code in ["c", "a"] { _ = reinstate(network, "{name}-net.{code}") }
  _ = withdraw(network, "{name}-net.c")
  _ = network.post("/solutions/{name}-net.b/withdraw", `{"based_on":2,"reason":"noise"}`)
  _ = network.post("/solutions/{name}-net.b/reinstate", `{"based_on":3,"reason":"real"}`)

  _ = merge_into(analyst, a, [b])
  _ = split_into(analyst, a, [["{name}-net.a"], ["{name}-net.b"]])

  Customer {
    people: [admin(), analyst, network, reader],
    refused: [
      (reader, "POST PUT DELETE /*"),
      (network, "POST PUT DELETE /* except /solutions/*"),
      (analyst, "POST PUT DELETE /* except /events/*"),
      (admin(), "POST PUT DELETE /* except /regions/* /tokens/*"),
      (reader, "/tokens/*"),
      (network, "/tokens/*"),
      (analyst, "/tokens/*"),
    ],
  }
}

test "each route refuses strangers, and the roles that it isn't for" {
  set_time_limit(5m)
  access_test.run(with_server, set_up_callers, [:shared("/*")])
}

test "no sequence of requests breaks a rule or gets a 500" (seed: request_search.Seed) {
  request_search.run(with_server, seed, set_up_callers)
}
