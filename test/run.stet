// Tries the built server, with real sockets and files, on the largest tests.
import exec
import json { Json }
import web
import ./lab {
  Asked, call, cancel, delete, from_now, largest_test, log_in, start, start_of_2200, stop, submit,
}

// Only on a real server does a search take time, which comes out of the proposal's notice.
fn submit_at_short_notice(api: web.Client, notice: Duration) {
  soon = from_now(notice)
  refused = submit(api, Asked { ..largest_test(1, 1), start: soon }, 409)
  replied = Clock.now()
  if refused.at("error").text() == "start_passed" and soon < replied { return }

  if refused.at("proposals").item(0).at("kind").text() != "later_and_slower" {
    panic("the proposal didn't move")
  }

  for proposal in refused.at("proposals").items() {
    if proposal.at("test").at("start").decode<Moment>() < replied + 1m {
      panic("there's no time to accept a proposal")
    }

    _ = call(api, "POST", "/checks", proposal.at("test").json(), 200)
  }
}

data Hours is Json { day: Text, from: Text, until: Text }
data Closure is Json { from: Moment, until: Moment }

// The most entries and closures, with most entries just before the clocks change on a Sunday, where
// a search can't skip them.
fn largest_calendar() -> Text {
  var hours = ["mon", "tue", "wed"].map(day => Hours { day, from: "00:00", until: "24:00" })
  for i in 0..47 {
    tens = "{(i / 2).zero_pad(2)}:{i % 2 * 3}"
    hours.push(Hours { day: "sat", from: "{tens}0", until: "{tens}5" })
  }

  closures = List.filled_by(1000, day => {
    from = start_of_2200 + 24h * day
    Closure { from, until: from + 1s }
  })

  json.object()
    .put("time_zone", "Europe/Berlin")
    .put("hours", hours)
    .put("closures", closures)
    .finish()
}

// Slowed to fit its band, the test takes over 11 days, so the hours have no room for it in any
// year.
fn submit_under_largest_calendar(api: web.Client) {
  _ = call(api, "PUT", "/site", largest_calendar(), 200)
  dense = largest_test(1, 1)
  if submit(api, dense, 409).at("proposals").json() != "[]" {
    panic("a proposal is outside the hours")
  }

  refused = submit(api, Asked { ..dense, unattended: true }, 409)
  _ = call(api, "POST", "/tests", refused.at("proposals").item(0).at("test").json(), 201)
}

fn main() {
  var server = start()
  api = log_in()

  for i in 0..100 {
    band =
      json.object().put("low_hz", i * 1000).put("high_hz", i * 1000 + 1000).put("limit_ms", 3600)
    _ = call(api, "PUT", "/bands/b{i}", band.finish(), 200)
  }

  for notice in [100ms, 1m] { submit_at_short_notice(api, notice) }

  // Hopping over every band is the slowest to expand, and staying in one makes the longest curves.
  for band_count in [100, 1] {
    first = submit(api, largest_test(1500 / band_count, band_count), 201)

    // One like it can wait or slow down. One that's far denser still gets a proposal.
    refused = submit(api, largest_test(1501 / band_count, band_count), 409)
    if refused.at("proposals").item(1).at("kind").text() != "slower_repetition" {
      panic("a proposal is missing")
    }

    _ = call(api, "POST", "/checks", refused.at("proposals").item(1).at("test").json(), 200)
    dense = submit(api, largest_test(1, band_count), 409)
    _ = call(api, "POST", "/checks", dense.at("proposals").item(0).at("test").json(), 200)
    second = call(api, "POST", "/tests", refused.at("proposals").item(0).at("test").json(), 201)

    // The schedule is full now, and it's really on the disk.
    _ = exec.stop(server, :kill, 0s)
    server = start()
    if submit(api, largest_test(10_000, 1), 409).at("error").text() != "over_quota" {
      panic("a test is lost")
    }

    _ = api.get("/bands")

    for id in [first.at("id").text(), second.at("id").text()] {
      if cancel(api, id) != 200 { panic("it wasn't canceled") }
      delete(api, id)
    }
  }

  submit_under_largest_calendar(api)
  stop(server)
}
