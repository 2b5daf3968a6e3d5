// Tries the built server, with real sockets and files, on the largest tests and with its memory
// full. It's run in an empty folder, with the program's path in PROGRAM, a free port in PORT, and
// its address in URL.
import exec
import json { Json }
import settings
import tasks
import web

data Session is Json { token: Text }

// Starts the server, and waits until it says that it's ready.
fn start(more_settings: List<exec.EnvVar> = []) -> exec.Child {
  program = settings.program("PROGRAM") else panic("PROGRAM isn't set")
  options = exec.Start {
    output: :pipe,
    error: :inherit,
    overrides: exec.any_environment(),
    settings: [
      exec.EnvVar { name: "OFFICER_NAME", value: "olga" },
      exec.EnvVar { name: "OFFICER_PASSWORD", value: "a long password" },
    ] + more_settings,
  }

  :started(server) = exec.start(program, options) else panic("the server didn't start")
  if Exec.stream(server, :output)?.next() is none { panic("the server didn't start") }
  server
}

fn log_in() -> web.Client {
  url = settings.url("URL") else panic("URL isn't set")
  var api = web.Client { site: web.site(url) }
  session = api.post_json<Session>("/login", `{"name":"olga","password":"a long password"}`)
  api.auth = web.bearer_from_secret(copy session.token, url)
  api
}

fn send(api: web.Client, method: Str, path: Url, body: Str) -> web.Response {
  request = web.Request { method, body: :bytes("application/json", body), timeout: 60s }
  :response(response) = api.send(path, request) else panic("there was no response")
  response
}

// Sends JSON, prints how long the reply took, and panics unless it has this status.
fn call(api: web.Client, method: Str, path: Url, body: Str, status: Int) -> json.Doc {
  began = Clock.monotonic()
  response = send(api, method, path, body)
  if response.status != status { panic("expected {status}, and got {response.status}") }
  if method == "POST" { Console.print("{status} after {Clock.monotonic() - began}") }
  json.parse(response.body)
}

// The most bursts and hops that a test may have, spread over this many of the bands.
fn largest_test(period_ms: Int, band_count: Int, begins: Str = "2200-01-01T00:00:00Z") -> Text {
  json.object()
    .put("name", "endurance")
    .put("start", begins)
    .put("burst_ms", 1)
    .put("period_ms", period_ms)
    .put("count", 1_000_000)
    .put("width_hz", 100)
    .put("hops_hz", List.filled_by(1000, hop => hop % band_count * 1000 + 500))
    .finish()
}

// Only on a real server does a search take time, which comes out of the proposal's notice.
fn submit_at_short_notice(api: web.Client, notice: Duration) {
  soon = Moment.from_ms(Clock.now().ms() + notice.ms())
  refused = call(api, "POST", "/tests", largest_test(1, 1, "{soon}"), 409)
  replied = Clock.now()
  if refused.at("error").text() == "start_passed" and soon < replied { return }

  if refused.at("proposals").item(0).at("kind").text() != "later_and_slower" {
    panic("the proposal didn't move")
  }

  for proposal in refused.at("proposals").items() {
    if proposal.at("test").at("start").decode<Moment>() < replied + 1m {
      panic("there's no time to accept a proposal")
    }

    _ = call(api, "POST", "/checks", proposal.at("test").json(), 200)
  }
}

data Hours is Json { day: Text, from: Text, until: Text }
data Closure is Json { from: Moment, until: Moment }

// The most entries and closures, with most entries just before the clocks change on a Sunday, where
// a search can't skip them.
fn largest_calendar() -> Text {
  var hours = ["mon", "tue", "wed"].map(day => Hours { day, from: "00:00", until: "24:00" })
  for i in 0..47 {
    tens = "{(i / 2).zero_pad(2)}:{i % 2 * 3}"
    hours.push(Hours { day: "sat", from: "{tens}0", until: "{tens}5" })
  }

  closures = List.filled_by(1000, day => {
    from = Moment.from_seconds(7_258_118_400) + 24h * day  // from the start of 2200
    Closure { from, until: from + 1s }
  })

  json.object()
    .put("time_zone", "Europe/Berlin")
    .put("hours", hours)
    .put("closures", closures)
    .finish()
}

// Slowed to fit its band, the test takes over 11 days, so the hours have no room for it in any
// year.
fn submit_under_largest_calendar(api: web.Client) {
  _ = call(api, "PUT", "/site", largest_calendar(), 200)
  dense = largest_test(1, 1)
  if call(api, "POST", "/tests", dense, 409).at("proposals").json() != "[]" {
    panic("a proposal is outside the hours")
  }

  refused = call(api, "POST", "/tests", dense.replace("]}", `],"unattended":true}`), 409)
  _ = call(api, "POST", "/tests", refused.at("proposals").item(0).at("test").json(), 201)
}

fn delete(api: web.Client, id: Str) {
  status = send(api, "DELETE", "/tests/{id}", "").status
  if status != 204 { panic("expected 204, and got {status}") }
}

fn one_burst(begins: Moment) -> Text {
  largest_test(1000, 1, "{Moment.from_ms(begins.ms())}").replace(`"count":1000000`, `"count":1`)
}

// Submits and cancels `count` tests, or fewer if one gets 507, and returns their ids.
fn add_canceled(api: web.Client, count: Int) -> List<Text> {
  body = one_burst(Clock.now() + 24h)
  var ids = List<Text>()
  while ids.size < count {
    response = send(api, "POST", "/tests", body)
    if response.status == 507 { break }
    if response.status != 201 { panic("expected 201 or 507, and got {response.status}") }

    id = json.parse(response.body).at("id").text()
    if send(api, "POST", "/tests/{id}/cancel", "\{}").status != 200 { panic("it wasn't canceled") }
    ids.push(id)
  }

  ids
}

fn delete_to_make_room() {
  server = start([
    exec.EnvVar { name: "DATA", value: "small" },
    exec.EnvVar { name: "STET_MEMORY", value: "64M" },
  ])

  api = log_in()
  _ = call(api, "PUT", "/bands/b0", `{"low_hz":0,"high_hz":1000,"limit_ms":3600}`, 200)
  soon = Clock.now() + 5s
  just_ended = call(api, "POST", "/tests", one_burst(soon), 201)
  canceled = add_canceled(api, 10_000)
  if canceled.size == 10_000 { panic("the memory didn't fill") }

  while Clock.now() < soon + 1s { _ = tasks.sleep(1s) }
  delete(api, just_ended.at("id").text())
  for id in canceled[..2000] { delete(api, id) }

  // The room can take a few seconds to show.
  var added = 0
  for _ in 0..30 {
    added += add_canceled(api, 1000 - added).size
    if added < 1000 { _ = tasks.sleep(1s) }
  }

  if added < 1000 { panic("deleting 2,000 tests made room for only {added}") }
  if exec.stop(server, :term, 10s) is not :exited(0) { panic("the server didn't stop cleanly") }
}

fn main() {
  delete_to_make_room()

  var server = start()
  api = log_in()

  for i in 0..100 {
    band =
      json.object().put("low_hz", i * 1000).put("high_hz", i * 1000 + 1000).put("limit_ms", 3600)
    _ = call(api, "PUT", "/bands/b{i}", band.finish(), 200)
  }

  for notice in [100ms, 1m] { submit_at_short_notice(api, notice) }

  // Hopping over every band is the slowest to expand, and staying in one makes the longest curves.
  for band_count in [100, 1] {
    first = call(api, "POST", "/tests", largest_test(1500 / band_count, band_count), 201)

    // One like it can wait or slow down. One that's far denser still gets a proposal.
    refused = call(api, "POST", "/tests", largest_test(1501 / band_count, band_count), 409)
    if refused.at("proposals").item(1).at("kind").text() != "slower_repetition" {
      panic("a proposal is missing")
    }

    _ = call(api, "POST", "/checks", refused.at("proposals").item(1).at("test").json(), 200)
    dense = call(api, "POST", "/tests", largest_test(1, band_count), 409)
    _ = call(api, "POST", "/checks", dense.at("proposals").item(0).at("test").json(), 200)
    second = call(api, "POST", "/tests", refused.at("proposals").item(0).at("test").json(), 201)

    // The schedule is full now, and it's really on the disk.
    _ = exec.stop(server, :kill, 0s)
    server = start()
    if call(api, "POST", "/tests", largest_test(10_000, 1), 409).at("error").text()
        != "over_quota" {
      panic("a test is lost")
    }

    _ = api.get("/bands")

    for id in [first.at("id").text(), second.at("id").text()] {
      _ = call(api, "POST", "/tests/{id}/cancel", "\{}", 200)
      delete(api, id)
    }
  }

  submit_under_largest_calendar(api)
  if exec.stop(server, :term, 10s) is not :exited(0) { panic("the server didn't stop cleanly") }
}
