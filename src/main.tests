// These tests run the real server on a simulated network, disk and clock. Each begins on
// 2027-03-01, just after 09:00 UTC.
import json
import server/scenarios { TestClient, anonymous, as_user, kill, start }

const admin_token = "a-long-token-for-tests"

fn with_server(scene: fn()) {
  scenarios.run(main, settings: ["ADMIN_TOKENS=root:{admin_token}", "FRAME_RATE=25"], scene)
}

fn admin() -> TestClient {
  as_user("root").with_header("authorization", "Bearer {admin_token}")
}

fn key_for(role: Str, name: Str) -> Text {
  json.object().put("role", role).put("name", name).finish()
}

fn client(role: Str, name: Str) -> TestClient {
  as_user(name).with_login(admin().post("/keys", key_for(role, name)))
}

test "only an admin issues keys, and a key outlasts a crash" with scenarios {
  with_server(() => {
    sam = client("scheduler", "sam")
    kill()
    start([])
    expect sam.post("/keys", key_for("staff", "eve")).status() == 403
    expect anonymous().post("/keys", key_for("staff", "eve")).status() == 401
    expect admin().post("/keys", key_for("admin", "eve")).status() == 400
  })
}

test "a revoked key stops working, and a token is shown only once" with scenarios {
  with_server(() => {
    issued = admin().post("/keys", key_for("staff", "eve"))
    listed = admin().get("/keys")
    expect listed.text_at("keys.0.name") == "eve" and not listed.contains(issued.text_at("token"))

    expect admin().delete("/keys/{issued.text_at("id")}").status() == 204
    expect admin().delete("/keys/{issued.text_at("id")}").status() == 404
    expect as_user("eve").with_login(issued).get("/keys").status() == 401
  })
}
