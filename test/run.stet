// Tries the built server, with real sockets and files, on the largest tests.
import exec
import json { Json }
import web
import ./lab { call, delete, largest_test, log_in, start }

// Only on a real server does a search take time, which comes out of the proposal's notice.
fn submit_at_short_notice(api: web.Client, notice: Duration) {
  soon = Moment.from_ms(Clock.now().ms() + notice.ms())
  refused = call(api, "POST", "/tests", largest_test(1, 1, "{soon}"), 409)
  replied = Clock.now()
  if refused.at("error").text() == "start_passed" and soon < replied { return }

  if refused.at("proposals").item(0).at("kind").text() != "later_and_slower" {
    panic("the proposal didn't move")
  }

  for proposal in refused.at("proposals").items() {
    if proposal.at("test").at("start").decode<Moment>() < replied + 1m {
      panic("there's no time to accept a proposal")
    }

    _ = call(api, "POST", "/checks", proposal.at("test").json(), 200)
  }
}

data Hours is Json { day: Text, from: Text, until: Text }
data Closure is Json { from: Moment, until: Moment }

// The most entries and closures, with most entries just before the clocks change on a Sunday, where
// a search can't skip them.
fn largest_calendar() -> Text {
  var hours = ["mon", "tue", "wed"].map(day => Hours { day, from: "00:00", until: "24:00" })
  for i in 0..47 {
    tens = "{(i / 2).zero_pad(2)}:{i % 2 * 3}"
    hours.push(Hours { day: "sat", from: "{tens}0", until: "{tens}5" })
  }

  closures = List.filled_by(1000, day => {
    from = Moment.from_seconds(7_258_118_400) + 24h * day  // from the start of 2200
    Closure { from, until: from + 1s }
  })

  json.object()
    .put("time_zone", "Europe/Berlin")
    .put("hours", hours)
    .put("closures", closures)
    .finish()
}

// Slowed to fit its band, the test takes over 11 days, so the hours have no room for it in any
// year.
fn submit_under_largest_calendar(api: web.Client) {
  _ = call(api, "PUT", "/site", largest_calendar(), 200)
  dense = largest_test(1, 1)
  if call(api, "POST", "/tests", dense, 409).at("proposals").json() != "[]" {
    panic("a proposal is outside the hours")
  }

  refused = call(api, "POST", "/tests", dense.replace("]}", `],"unattended":true}`), 409)
  _ = call(api, "POST", "/tests", refused.at("proposals").item(0).at("test").json(), 201)
}

fn main() {
  var server = start()
  api = log_in()

  for i in 0..100 {
    band =
      json.object().put("low_hz", i * 1000).put("high_hz", i * 1000 + 1000).put("limit_ms", 3600)
    _ = call(api, "PUT", "/bands/b{i}", band.finish(), 200)
  }

  for notice in [100ms, 1m] { submit_at_short_notice(api, notice) }

  // Hopping over every band is the slowest to expand, and staying in one makes the longest curves.
  for band_count in [100, 1] {
    first = call(api, "POST", "/tests", largest_test(1500 / band_count, band_count), 201)

    // One like it can wait or slow down. One that's far denser still gets a proposal.
    refused = call(api, "POST", "/tests", largest_test(1501 / band_count, band_count), 409)
    if refused.at("proposals").item(1).at("kind").text() != "slower_repetition" {
      panic("a proposal is missing")
    }

    _ = call(api, "POST", "/checks", refused.at("proposals").item(1).at("test").json(), 200)
    dense = call(api, "POST", "/tests", largest_test(1, band_count), 409)
    _ = call(api, "POST", "/checks", dense.at("proposals").item(0).at("test").json(), 200)
    second = call(api, "POST", "/tests", refused.at("proposals").item(0).at("test").json(), 201)

    // The schedule is full now, and it's really on the disk.
    _ = exec.stop(server, :kill, 0s)
    server = start()
    if call(api, "POST", "/tests", largest_test(10_000, 1), 409).at("error").text()
        != "over_quota" {
      panic("a test is lost")
    }

    _ = api.get("/bands")

    for id in [first.at("id").text(), second.at("id").text()] {
      _ = call(api, "POST", "/tests/{id}/cancel", "\{}", 200)
      delete(api, id)
    }
  }

  submit_under_largest_calendar(api)
  if exec.stop(server, :term, 10s) is not :exited(0) { panic("the server didn't stop cleanly") }
}
