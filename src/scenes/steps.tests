// The steps that the scenes in this folder share. A scene runs the real server on a simulated
// network, disk and clock.
import json
import server/scenarios { Reply, TestClient, anonymous, as_user }
import ../main
import ../plain_site { PlainSite, closed, days, ms_of, open_on }
import ../stopped_clock
import ./asked { march }

pub fn officer_settings(name: Str) -> List<Text> {
  ["OFFICER_NAME={name}", "OFFICER_PASSWORD={name} password"]
}

// Olga is the compliance officer. The clock starts just after 2027-03-01T09:00:00Z.
pub fn with_server(scene: fn()) {
  scenarios.run(main.main, settings: officer_settings("olga"), scene)
}

// The same, with a clock that shows just what `Dial` is set to.
pub fn with_stopped_clock(scene: fn()) {
  scenarios.run(
    () => with Clock = stopped_clock.ReadsDial {} { main.main() },
    settings: officer_settings("olga"),
    scene,
  )
}

// Returns "ok", or the reply's error.
pub fn outcome(reply: Reply) -> Text {
  if reply.status() < 300 { "ok" } else { reply.text_at("error") }
}

pub fn credentials(name: Str) -> Text {
  json.object().put("name", name).put("password", "{name} password").finish()
}

pub fn login_reply(name: Str) -> Reply { anonymous().post("/login", credentials(name)) }

pub fn log_in(name: Str) -> TestClient { as_user(name).with_login(login_reply(name)) }

pub fn add_engineer(officer: TestClient, name: Str) -> TestClient {
  expect officer.post("/members", credentials(name)).status() == 201
  log_in(name)
}

pub fn put_band(client: TestClient, name: Str, low_hz: Int, high_hz: Int, limit_ms: Int) -> Reply {
  body = json.object().put("low_hz", low_hz).put("high_hz", high_hz).put("limit_ms", limit_ms)
  client.put("/bands/{name}", body.finish())
}

pub fn limit_g1(client: TestClient, limit_ms: Int) -> Reply {
  put_band(client, "g1", 868_000_000, 868_600_000, limit_ms)
}

// Sets up just the band g1, of 36 s an hour, and returns Olga.
pub fn open_g1() -> TestClient {
  olga = log_in("olga")
  expect limit_g1(olga, 36_000).status() == 200
  olga
}

// Sets up g1 and its neighbor g2, of 3.6 s an hour, and returns Olga and the engineer Ann.
pub fn open_lab() -> (TestClient, TestClient) {
  olga = open_g1()
  expect put_band(olga, "g2", 868_600_000, 869_200_000, 3600).status() == 200
  (olga, add_engineer(olga, "ann"))
}

pub fn usual_site(until: Str = "18:00") -> PlainSite {
  PlainSite { hours: open_on(days[..5], "08:00", until) }
}

// The usual site, with one closure. Both times are as `march` takes them.
pub fn usual_site_but(from: Str, until: Str) -> PlainSite {
  PlainSite { ..usual_site(), closures: [closed(ms_of(march(from)), ms_of(march(until)))] }
}

pub fn put_site(client: TestClient, site: PlainSite) -> Reply {
  client.put("/site", json.encode(site))
}

pub fn open_site(site: PlainSite = usual_site()) -> (TestClient, TestClient) {
  (olga, ann) = open_lab()
  expect put_site(olga, site).status() == 200
  (olga, ann)
}

pub fn test_path(approved: Reply) -> Text { "/tests/{approved.text_at("id")}" }

pub fn cancel(client: TestClient, approved: Reply) -> Reply {
  client.post("{test_path(approved)}/cancel", "")
}

pub fn delete(client: TestClient, approved: Reply) -> Reply { client.delete(test_path(approved)) }

pub fn test_ids(refused: Reply) -> List<Text> {
  json.decode<List<Text>>(refused.json_at("test_ids")).sorted()
}

pub fn listed_ids(page: Reply) -> List<Text> {
  listed = json.parse(page.body)
  listed.at("tests").items().map(test => test.at("id").text())
}

pub fn all_data(officer: TestClient) -> List<Text> {
  ["/bands", "/site", "/tests", "/members"].map(path => officer.get(path).body)
}
