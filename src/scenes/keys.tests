// Issuing and revoking keys, and keeping their tokens secret.
import tasks
import server/scenarios { anonymous, as_user, kill, start }
import /src/main { admin, client, key_for, with_server }
import ./helpers/requests { report, schedule, spot, switch }

with scenarios

test "only an admin issues keys, and a key outlasts a crash" {
  with_server(() => {
    sam = client("scheduler", "sam")
    kill()
    start([])
    expect sam.post("/keys", key_for("staff", "eve")).status() == 403
    expect anonymous().post("/keys", key_for("staff", "eve")).status() == 401
    expect admin().post("/keys", key_for("admin", "eve")).status() == 400
  })
}

test "a revoked key stops working, and a token is shown only once" {
  with_server(() => {
    issued = admin().post("/keys", key_for("staff", "eve"))
    listed = admin().get("/keys")
    expect listed.text_at("keys.0.name") == "eve" and not listed.contains(issued.text_at("token"))

    expect admin().delete("/keys/{issued.text_at("id")}").status() == 204
    expect admin().delete("/keys/{issued.text_at("id")}").status() == 404
    expect as_user("eve").with_login(issued).get("/keys").status() == 401
  })
}

test "a token isn't logged, wherever it's put in a request" {
  with_server(() => {
    token = admin().post("/keys", key_for("staff", "eve")).text_at("token")
    since = scenarios.checkpoint()
    expect admin().delete("/keys/{token}").status() == 404
    expect admin().delete("/plan/{token}").status() == 404
    expect admin().post("/keys", key_for(token, token)).status() == 400
    for caller in [
      admin(),
      as_user("eve").with_header("authorization", "Bearer {token}"),
      anonymous(),
    ] {
      for path in ["/keys", "/{token}", "/advertisers/{token}/spots", "/owed?from={token}"] {
        _ = caller.get(path)
      }
    }

    scenarios.wait(10s)
    expect since.places_reached(token) == []
  })
}

test "the log names what was removed, so that it can be redone after a restore" {
  with_server(() => {
    key_id = admin().post("/keys", key_for("staff", "eve")).text_at("id")
    expect schedule(admin(), [spot("soap-1", "19:00:00")]).status() == 204
    since = scenarios.checkpoint()
    expect admin().delete("/keys/{key_id}").status() == 204
    expect admin().delete("/plan/soap-1").status() == 204
    expect since.was_logged(key_id) and since.was_logged("soap-1")
  })
}

test "a key that's revoked while its request is arriving saves nothing" {
  with_server(() => {
    issued = admin().post("/keys", key_for("scheduler", "sam"))
    slow = as_user("sam").with_login(issued).with_slow_body(10s)
    statuses = tasks.map_index(2, i => {
      if i == 0 { return schedule(slow, [spot("a", "19:00:00")]).status() }
      scenarios.wait(2s)
      admin().delete("/keys/{issued.text_at("id")}").status()
    })

    expect statuses == [401, 204] and admin().get("/plan").int_at("items.size") == 0
  })
}

test "a report that races with its key's revocation is either saved or refused" {
  with_server(() => {
    issued = admin().post("/keys", key_for("machine", "main"))
    revoked = as_user("main").with_login(issued)
    statuses = simulate(only: [], () => tasks.map_index(2, i => {
      if i == 0 {
        return admin().delete("/keys/{issued.text_at("id")}").status()
      }

      report(revoked, [switch("08:00:00", "main")]).status()
    }))

    // Another switch at that frame is a contradiction just if the first was saved.
    other = report(client("machine", "backup"), [switch("08:00:00", "backup")]).status()
    expect statuses[0] == 204 and (statuses[1], other) is (204, 409) | (401, 204)
  })
}
