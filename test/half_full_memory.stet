// Once its memory is half full, the built server keeps no large reply for a retry.
import exec
import tasks
import ./lab {
  Asked, add_canceled, call, cancel, delete, log_in, start, start_of_2200, stop, submit,
}

fn main() {
  server = start([exec.EnvVar { name: "STET_MEMORY", value: "128M" }])
  api = log_in()
  band = `{"low_hz":868000000,"high_hz":868600000,"limit_ms":36000}`
  _ = call(api, "PUT", "/bands/g1", band, 200)
  test = Asked {
    name: "range walk",
    start: start_of_2200,
    burst_ms: 1000,
    period_ms: 10_000,
    count: 10,
    width_hz: 125_000,
    hops_hz: List.filled(1000, 868_100_000),
  }

  added = tasks.map_index(2, _ => add_canceled(api, test, 4000, _ => false).size)
  if added.sum() < 8000 { panic("the memory is full") }

  id = submit(api, test, 201).at("id").text()
  if cancel(api, id, key: "b") != 200 { panic("it wasn't canceled") }
  if cancel(api, id, key: "b") != 409 { panic("the memory isn't half full") }

  delete(api, id)
  status = cancel(api, id, key: "b")
  if status != 404 { panic("expected 404, and got {status}") }
  stop(server)
}
