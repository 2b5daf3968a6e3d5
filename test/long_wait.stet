// The largest test is offered a slower start today, beside another that lasts for over a year.
import ./lab { Asked, call, largest_test, log_in, start, stop, submit }

fn main() {
  server = start()
  api = log_in()
  _ = call(api, "PUT", "/bands/b0", `{"low_hz":0,"high_hz":1000,"limit_ms":3600}`, 200)
  _ = submit(api, Asked { ..largest_test(36_000, 1), count: 990_000 }, 201)

  // This takes what's left of the first hour.
  _ = submit(api, Asked { ..largest_test(1, 1), count: 3500 }, 201)

  refused = submit(api, largest_test(1000, 1), 409)
  slower_start = refused.at("proposals").item(1)
  if slower_start.at("kind").text() != "later_and_slower"
      or slower_start.at("test").at("start").text() != "2200-01-01T01:00:00Z" {
    panic("the test has to wait for over an hour")
  }

  _ = call(api, "POST", "/tests", slower_start.at("test").json(), 201)
  stop(server)
}
