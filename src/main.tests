// These tests run the real server on a simulated network, disk and clock.
import json
import server/scenarios { Reply, TestClient, anonymous, as_user }

// Olga is the compliance officer. The clock starts just after 2027-03-01T09:00:00Z.
fn with_server(scene: fn()) {
  scenarios.run(main, settings: ["OFFICER_NAME=olga", "OFFICER_PASSWORD=olga password"], scene)
}

fn credentials(name: Str) -> Text {
  json.object().put("name", name).put("password", "{name} password").finish()
}

fn log_in(name: Str) -> TestClient {
  as_user(name).with_login(anonymous().post("/login", credentials(name)))
}

fn add_engineer(officer: TestClient, name: Str) -> TestClient {
  expect officer.post("/members", credentials(name)).status() == 201
  log_in(name)
}

fn put_band(client: TestClient, name: Str, low_hz: Int, high_hz: Int, limit_ms: Int) -> Reply {
  body = json.object().put("low_hz", low_hz).put("high_hz", high_hz).put("limit_ms", limit_ms)
  client.put("/bands/{name}", body.finish())
}

test "an officer enters a band, and nonsense is refused" with scenarios {
  with_server(() => {
    olga = log_in("olga")
    expect put_band(olga, "g1", 100, 200, 36_000).int_at("limit_ms") == 36_000
    expect put_band(anonymous(), "g1", 100, 200, 36_000).status() == 401

    expect put_band(olga, "G1", 100, 200, 36_000).status() == 400
    expect put_band(olga, "g1", 200, 200, 36_000).status() == 400
    expect put_band(olga, "g1", 100, 200, -1).status() == 400
    expect put_band(olga, "g1", 100, 200, 3_600_001).status() == 400
  })
}

test "an engineer can't change a limit or an account" with scenarios {
  with_server(() => {
    olga = log_in("olga")
    ann = add_engineer(olga, "ann")
    expect put_band(ann, "g1", 100, 200, 36_000).status() == 403
    expect ann.post("/members", credentials("bo")).status() == 403
    expect ann.get("/members").status() == 403
    expect ann.delete("/members/{olga.get("/members").text_at("members.0.id")}").status() == 403
  })
}

test "an engineer changes their password, and is shut out when they leave" with scenarios {
  with_server(() => {
    olga = log_in("olga")
    id = olga.post("/members", credentials("ann")).text_at("id")
    changed =
      log_in("ann").post("/password", `{"old_password":"ann password","password":"only mine now"}`)
    expect anonymous().post("/login", credentials("ann")).status() == 401

    expect olga.delete("/members/{id}").status() == 204
    expect as_user("ann").with_login(changed).post("/logout", "").status() == 401
    expect anonymous().post("/login", `{"name":"ann","password":"only mine now"}`).status() == 403
  })
}

test "the officer can't shut herself out" with scenarios {
  with_server(() => {
    olga = log_in("olga")
    expect olga.delete("/members/{olga.get("/members").text_at("members.0.id")}").status() == 403
    expect olga.delete("/members/nobody").status() == 404
  })
}
