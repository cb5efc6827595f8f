import codec
import sha256
import tasks
import server/scenarios { anonymous, checkpoint, count_writes_containing, kill, start, wait }
import server/two_worlds
import ./scenes {
  Area, Quake, admin, event_at, issue_token, merge_into, signed_in, split_into, submit, with_server,
}

with scenarios

test "only an administrator issues tokens" {
  with_server(() => {
    body = `{"name":"eve","role":"analyst"}`
    expect anonymous().post("/tokens", body).status() == 401
    forger = anonymous().with_header("authorization", "Bearer [REDACTED]")
    expect forger.post("/tokens", body).status() == 401
    for role in ["reader", "network", "analyst"] {
      expect signed_in(role, role).post("/tokens", body).status() == 403
    }
  })
}

test "a token outlasts a crash, and isn't itself stored" {
  with_server(() => {
    issued = issue_token("us", "network")
    expect issued.status() == 201 and issued.text_at("issued_by") == "admin:root"
    expect count_writes_containing(issued.text_at("token")) == 0

    kill()
    start([])
    us = anonymous().with_login(issued, token_at: "token")
    expect us.post("/tokens", "\{}").text_at("error") == "wrong_role"
  })
}

test "a name has one spelling and one role, which is never an administrator's" {
  with_server(() => {
    expect issue_token("us", "network").status() == 201
    expect issue_token("us", "network").status() == 201
    expect issue_token("us", "analyst").text_at("error") == "name_taken"
    for name in ["US", "", "admin:root", "u.s"] {
      expect issue_token(name, "network").status() == 400
    }

    expect issue_token("eve", "administrator").status() == 400
  })
}

test "a revoked token stops working, and the name keeps its role and its other tokens" {
  with_server(() => {
    first = issue_token("us", "network")
    second = signed_in("us", "network")
    path = "/tokens/{first.text_at("id")}"
    expect second.delete(path).status() == 403
    expect admin().delete(path).status() == 204
    expect admin().delete("/tokens/unknown").status() == 404

    expect anonymous().with_login(first, token_at: "token").get("/tokens").status() == 401
    expect second.get("/tokens").status() == 403
    expect issue_token("us", "reader").status() == 409
  })
}

// A request is signed in before its body is read, so it's `check_caller` that gives the 401. After
// a long wait, the server library refuses the request before it gets that far.
test "a token that's revoked while its request is arriving saves nothing" {
  (upload_time, refusal) = each((400ms, 401), (10s, 503))
  is_revoked = each(true, false)
  with_server(() => {
    (used, spare) = (issue_token("us", "network"), issue_token("us", "network"))
    slow = anonymous().with_login(used, token_at: "token").with_slow_body(upload_time)
    revoked = if is_revoked { used.text_at("id") } else { spare.text_at("id") }
    (reply, _) = tasks.all(
      () => submit(slow, "a", Quake {}),
      () => {
        wait(upload_time / 2)
        expect admin().delete("/tokens/{revoked}").status() == 204
      },
    )

    expect reply.status() == if is_revoked { refusal } else { 201 }
    expect admin().get("/events").int_at("items.size") == if is_revoked { 0 } else { 1 }
  })
}

test "the list says when a token was issued, and when it was first revoked" {
  with_server(() => {
    path = "/tokens/{issue_token("us", "network").text_at("id")}"
    for _ in 0..2 {
      wait(1h)
      expect admin().delete(path).status() == 204
    }

    listed = admin().get("/tokens")
    expect listed.is_time_near("items.0.issued_at", -2h)
      and listed.is_time_near("items.0.revoked_at", -1h)
  })
}

test "tokens are listed in pages, without their secrets" {
  with_server(() => {
    secret = issue_token("us", "network").text_at("token")
    _ = issue_token("ann", "analyst")

    first = admin().get("/tokens?limit=1")
    expect first.text_at("items.0.name") == "us"
    expect not first.contains(secret) and not first.contains("hash")

    second = admin().get("/tokens?limit=1&cursor={first.text_at("next")}")
    expect second.text_at("items.0.name") == "ann" and second.json_at("next") == "null"
  })
}

test "a token is shown once, and neither it nor its hash is in another reply or the log" {
  with_server(() => {
    since = checkpoint()
    retrying = admin().with_header("idempotency-key", "once")
    body = `{"name":"us","role":"network"}`
    issued = retrying.post("/tokens", body)
    secret = issued.text_at("token")
    hash = codec.hex(sha256.sha256(secret))
    expect count_writes_containing(hash) > 0 and not issued.contains(hash)

    us = anonymous().with_login(issued, token_at: "token")
    later = [
      retrying.post("/tokens", body),
      issue_token("us", "analyst"),
      submit(us, "a", Quake {}),
      us.get("/tokens"),
      admin().delete("/tokens/{issued.text_at("id")}"),
      submit(us, "b", Quake {}),
      admin().get("/tokens"),
    ]

    expect later.map(reply => reply.status()) == [409, 409, 201, 403, 204, 401, 200]
    for text in [secret, hash] {
      expect not later.any(reply => reply.contains(text)) and since.places_reached(text).is_empty()
    }

    expect count_writes_containing(secret) == 0
  })
}

test "only an administrator can tell who has been issued a token" {
  set_time_limit(120s)
  two_worlds.run(with_server, worlds => {
    outsiders = ["network", "analyst", "reader"].map(role => signed_in(role, role))
    event = event_at(outsiders[0], "a", 0)
    other = event_at(outsiders[0], "b", 100)
    _ = worlds.secretly_either(
      owner: admin(),
      outsiders: outsiders + [anonymous()],
      () => issue_token("eve", "analyst"),
      () => issue_token("joe", "network"),
    )

    for outsider in outsiders + [anonymous()] {
      _ = outsider.put("/regions/joe/home", Area {}.body())
      _ = merge_into(outsider, event, [other])
      _ = split_into(outsider, event, [["network.a"], ["network.b"]])
    }
  })
}
