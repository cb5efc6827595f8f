// What the scenes share. They run the real server on a simulated network, disk and clock.
import json
import server/scenarios { Reply, TestClient, as_user }
import ./main

const admin_token = "an-administrators-token"

pub fn with_server(scene: fn()) {
  scenarios.run(main.main, settings: ["ADMIN_TOKENS=root:{admin_token}"], scene)
}

pub fn admin() -> TestClient {
  as_user("root").with_header("authorization", "Bearer {admin_token}")
}

pub fn issue_token(name: Str, role: Str) -> Reply {
  admin().post("/tokens", json.object().put("name", name).put("role", role).finish())
}

pub fn signed_in(name: Str, role: Str) -> TestClient {
  as_user(name).with_login(issue_token(name, role), token_at: "token")
}
