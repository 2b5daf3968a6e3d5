// Starts and calls the built server. A script is run in an empty folder, with the program's path in
// PROGRAM, a free port in PORT, and its address in URL.
import exec
import json { Json }
import settings
import web

data Session is Json { token: Text }

// Starts the server, and waits until it says that it's ready.
pub fn start(more_settings: List<exec.EnvVar> = []) -> exec.Child {
  program = settings.program("PROGRAM") else panic("PROGRAM isn't set")
  options = exec.Start {
    output: :pipe,
    error: :inherit,
    overrides: exec.any_environment(),
    settings: [
      exec.EnvVar { name: "OFFICER_NAME", value: "olga" },
      exec.EnvVar { name: "OFFICER_PASSWORD", value: "a long password" },
    ] + more_settings,
  }

  :started(server) = exec.start(program, options) else panic("the server didn't start")
  if Exec.stream(server, :output)?.next() is none { panic("the server didn't start") }
  server
}

pub fn stop(take server: exec.Child) {
  if exec.stop(server, :term, 10s) is not :exited(0) { panic("the server didn't stop cleanly") }
}

pub fn log_in() -> web.Client {
  url = settings.url("URL") else panic("URL isn't set")
  var api = web.Client { site: web.site(url) }
  session = api.post_json<Session>("/login", `{"name":"olga","password":"a long password"}`)
  api.auth = web.bearer_from_secret(copy session.token, url)
  api
}

pub fn send(
  api: web.Client,
  method: Str,
  path: Url,
  body: Str,
  headers: [(Str, Str)] = [],
) -> web.Response {
  request = web.Request { method, headers, body: :bytes("application/json", body), timeout: 60s }
  :response(response) = api.send(path, request) else panic("there was no response")
  response
}

// Sends JSON, prints how long the reply took, and panics unless it has this status.
pub fn call(api: web.Client, method: Str, path: Url, body: Str, status: Int) -> json.Doc {
  began = Clock.monotonic()
  response = send(api, method, path, body)
  if response.status != status { panic("expected {status}, and got {response.status}") }
  if method == "POST" { Console.print("{status} after {Clock.monotonic() - began}") }
  json.parse(response.body)
}

// A test as a client sends it.
pub data Asked {
  name: Text,
  start: Moment,
  burst_ms: Int,
  period_ms: Int,
  count: Int,
  width_hz: Int,
  hops_hz: List<Int>,
  unattended: Bool = false,
}

pub Asked is Json { omits_defaults = true }

pub const start_of_2200 = Moment.from_seconds(7_258_118_400)

// The most bursts and hops that a test may have, spread over this many of the bands.
pub fn largest_test(period_ms: Int, band_count: Int) -> Asked {
  Asked {
    name: "endurance",
    start: start_of_2200,
    burst_ms: 1,
    period_ms,
    count: 1_000_000,
    width_hz: 100,
    hops_hz: List.filled_by(1000, hop => hop % band_count * 1000 + 500),
  }
}

// The time this far from now, in whole milliseconds.
pub fn from_now(wait: Duration) -> Moment { Moment.from_ms(Clock.now().ms() + wait.ms()) }

pub fn submit(api: web.Client, test: Asked, status: Int) -> json.Doc {
  call(api, "POST", "/tests", json.encode(test), status)
}

// Submits and cancels the test `count` times, or fewer if one gets 507, and returns the ids. The
// cancellations that `has_key` picks by their index have their test's id as a key.
pub fn add_canceled(
  api: web.Client,
  test: Asked,
  count: Int,
  has_key: fn(Int) -> Bool,
) -> List<Text> {
  body = json.encode(test)
  var ids = List<Text>()
  while ids.size < count {
    response = send(api, "POST", "/tests", body)
    if response.status == 507 { break }
    if response.status != 201 { panic("expected 201 or 507, and got {response.status}") }

    id = json.parse(response.body).at("id").text()
    var status = cancel(api, id, key: if has_key(ids.size) { id } else { none })
    if status == 507 and has_key(ids.size) { status = cancel(api, id) }  // as README.md advises
    if status != 200 { panic("it wasn't canceled") }
    ids.push(id)
  }

  ids
}

// Returns the reply's status.
pub fn cancel(api: web.Client, id: Str, key: Str? = none) -> Int {
  headers: List<(Str, Str)> = if key is some(text) { [("idempotency-key", text)] } else { [] }
  send(api, "POST", "/tests/{id}/cancel", "\{}", headers).status
}

pub fn delete(api: web.Client, id: Str) {
  status = send(api, "DELETE", "/tests/{id}", "").status
  if status != 204 { panic("expected 204, and got {status}") }
}
