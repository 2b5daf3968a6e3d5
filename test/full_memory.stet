// Fills the built server's memory with tests, and deletes some to make room.
import exec
import json
import tasks
import web
import ./lab { call, cancel, delete, largest_test, log_in, send, start }

fn one_burst(begins: Moment) -> Text {
  largest_test(1000, 1, "{Moment.from_ms(begins.ms())}").replace(`"count":1000000`, `"count":1`)
}

// Some of the cancellations, at every level of the memory, have their test's id as a key.
fn has_key(index: Int) -> Bool { index % 50 == 0 }

// Submits and cancels `count` tests, or fewer if one gets 507, and returns their ids.
fn add_canceled(api: web.Client, count: Int) -> List<Text> {
  body = one_burst(Clock.now() + 24h)
  var ids = List<Text>()
  while ids.size < count {
    response = send(api, "POST", "/tests", body)
    if response.status == 507 { break }
    if response.status != 201 { panic("expected 201 or 507, and got {response.status}") }

    id = json.parse(response.body).at("id").text()
    var status = cancel(api, id, key: if has_key(ids.size) { id } else { none })
    if status == 507 and has_key(ids.size) { status = cancel(api, id) }  // as README.md advises
    if status != 200 { panic("it wasn't canceled") }
    ids.push(id)
  }

  ids
}

fn main() {
  server = start([exec.EnvVar { name: "STET_MEMORY", value: "64M" }])
  api = log_in()
  _ = call(api, "PUT", "/bands/b0", `{"low_hz":0,"high_hz":1000,"limit_ms":3600}`, 200)
  soon = Clock.now() + 5s
  just_ended = call(api, "POST", "/tests", one_burst(soon), 201)
  canceled = add_canceled(api, 10_000)
  if canceled.size == 10_000 { panic("the memory didn't fill") }

  _ = tasks.sleep(max(0s, soon + 1s - Clock.now()))
  delete(api, just_ended.at("id").text())

  // Those with keys go first, while the memory is fullest.
  for index in List.filled_by(canceled.size, i => i).sorted_by(i => not has_key(i))[..2000] {
    id = canceled[index]
    delete(api, id)
    status = cancel(api, id, key: id)
    if status != 404 { panic("a retry for deleted test {index} got {status}") }
  }

  // The room can take a few seconds to show.
  var added = 0
  for _ in 0..30 {
    added += add_canceled(api, 1000 - added).size
    if added < 1000 { _ = tasks.sleep(1s) }
  }

  if added < 1000 { panic("deleting 2,000 tests made room for only {added}") }
  if exec.stop(server, :term, 10s) is not :exited(0) { panic("the server didn't stop cleanly") }
}
