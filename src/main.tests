// Runs the real server on a simulated network, disk and clock, and lets callers in. The scenes that
// use it are in src/scenes/, with a file for each subject. Each begins on 2027-03-01, just after
// 09:00 UTC.
import json
import server/scenarios { as_user, TestClient }

const admin_token = "a-long-token-for-tests"

pub fn with_server(scene: fn()) { with_server_at("25", scene) }

pub fn with_server_at(frame_rate: Str, scene: fn()) {
  scenarios.run(
    main,
    settings: ["ADMIN_TOKENS=root:{admin_token}", "FRAME_RATE={frame_rate}"],
    scene,
  )
}

pub fn admin() -> TestClient {
  as_user("root").with_header("authorization", "Bearer {admin_token}")
}

pub fn key_for(role: Str, name: Str) -> Text {
  json.object().put("role", role).put("name", name).finish()
}

pub fn client(role: Str, name: Str) -> TestClient {
  as_user(name).with_login(admin().post("/keys", key_for(role, name)))
}
