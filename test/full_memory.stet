// Fills the built server's memory with tests, and deletes some to make room.
import exec
import tasks
import ./lab {
  Asked, add_canceled, call, cancel, delete, from_now, largest_test, log_in, start, stop, submit,
}

fn one_burst(begins: Moment) -> Asked { Asked { ..largest_test(1000, 1), start: begins, count: 1 } }

// Some of the cancellations, at every level of the memory, have their test's id as a key.
fn has_key(index: Int) -> Bool { index % 50 == 0 }

fn main() {
  server = start([exec.EnvVar { name: "STET_MEMORY", value: "64M" }])
  api = log_in()
  _ = call(api, "PUT", "/bands/b0", `{"low_hz":0,"high_hz":1000,"limit_ms":3600}`, 200)
  soon = from_now(5s)
  just_ended = submit(api, one_burst(soon), 201)
  tomorrows = one_burst(from_now(24h))
  canceled = add_canceled(api, tomorrows, 10_000, has_key)
  if canceled.size == 10_000 { panic("the memory didn't fill") }

  _ = tasks.sleep(max(0s, soon + 1s - Clock.now()))
  delete(api, just_ended.at("id").text())

  // Those with keys go first, while the memory is fullest.
  for index in List.filled_by(canceled.size, i => i).sorted_by(i => not has_key(i))[..2000] {
    id = canceled[index]
    delete(api, id)
    status = cancel(api, id, key: id)
    if status != 404 { panic("a retry for deleted test {index} got {status}") }
  }

  // The room can take a few seconds to show.
  var added = 0
  for _ in 0..30 {
    added += add_canceled(api, tomorrows, 1000 - added, has_key).size
    if added < 1000 { _ = tasks.sleep(1s) }
  }

  if added < 1000 { panic("deleting 2,000 tests made room for only {added}") }
  stop(server)
}
