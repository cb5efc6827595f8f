import server/scenarios { anonymous, count_writes_containing, kill, start }
import ./scenes { issue_token, signed_in, with_server }

with scenarios

test "only an administrator issues tokens" {
  with_server(() => {
    body = `{"name":"eve","role":"analyst"}`
    expect anonymous().post("/tokens", body).status() == 401
    forger = anonymous().with_header("authorization", "Bearer [REDACTED]")
    expect forger.post("/tokens", body).status() == 401
    for role in ["reader", "network", "analyst"] {
      expect signed_in(role, role).post("/tokens", body).status() == 403
    }
  })
}

test "a token outlasts a crash, and isn't itself stored" {
  with_server(() => {
    issued = issue_token("us", "network")
    expect issued.status() == 201 and issued.text_at("issued_by") == "admin:root"
    expect count_writes_containing(issued.text_at("token")) == 0

    kill()
    start([])
    us = anonymous().with_login(issued, token_at: "token")
    expect us.post("/tokens", "\{}").text_at("error") == "wrong_role"
  })
}

test "a name has one spelling and one role, which is never an administrator's" {
  with_server(() => {
    expect issue_token("us", "network").status() == 201
    expect issue_token("us", "network").status() == 201
    expect issue_token("us", "analyst").text_at("error") == "name_taken"
    for name in ["US", "", "admin:root", "u.s"] {
      expect issue_token(name, "network").status() == 400
    }

    expect issue_token("eve", "administrator").status() == 400
  })
}
