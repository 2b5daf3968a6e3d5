// Once its memory is half full, the built server keeps no large reply for a retry.
import exec
import json
import tasks
import web
import ./lab { call, cancel, delete, log_in, send, start }

fn submit(api: web.Client) -> Text {
  body = json.object()
    .put("name", "range walk")
    .put("start", "2040-03-01T10:00:00Z")
    .put("burst_ms", 1000)
    .put("period_ms", 10_000)
    .put("count", 10)
    .put("width_hz", 125_000)
    .put("hops_hz", List.filled(1000, 868_100_000))
  json.parse(send(api, "POST", "/tests", body.finish()).body).at("id").text()
}

fn main() {
  server = start([exec.EnvVar { name: "STET_MEMORY", value: "128M" }])
  api = log_in()
  band = `{"low_hz":868000000,"high_hz":868600000,"limit_ms":36000}`
  _ = call(api, "PUT", "/bands/g1", band, 200)
  _ = tasks.map_index(2, _ => {
    for _ in 0..4000 {
      if cancel(api, submit(api)) != 200 { panic("it wasn't canceled") }
    }
  })

  id = submit(api)
  if cancel(api, id, key: "b") != 200 { panic("it wasn't canceled") }
  if cancel(api, id, key: "b") != 409 { panic("the memory isn't half full") }

  delete(api, id)
  status = cancel(api, id, key: "b")
  if status != 404 { panic("expected 404, and got {status}") }
  if exec.stop(server, :term, 10s) is not :exited(0) { panic("the server didn't stop cleanly") }
}
