// Compares the whole server with the plain model in plain_lab.tests, through random steps.
import json
import random
import server/scenarios { Reply, TestClient, move_clock, start }
import ../plain_lab { PlainBand, PlainBurst, PlainLab, PlainTest }
import ../plain_site { PlainSite, closed, days, minute_ms, ms_of, open_on }
import ./asked { Asked, submit, today, written }
import ./steps {
  add_engineer, listed_ids, log_in, outcome, put_band, put_site, test_ids, with_server,
}

fn Asked.plain(self, engineer: Str, id: Str = "") -> PlainTest {
  all = List.filled_by(@count, number => {
    begins = ms_of(@start) + number * @period_ms
    center = @hops_hz[number % @hops_hz.size]
    PlainBurst {
      start: begins,
      end: begins + @burst_ms,
      low_hz: center - @width_hz / 2,
      high_hz: center + @width_hz / 2,
    }
  })

  PlainTest { id, engineer, end: all[@count - 1].end, bursts: all, unattended: @unattended }
}

// Bursts begin on the ten minutes and last up to three, and the clock is kept at five past. So the
// moments that the requests themselves take change no answer.
fn random_test(edit rng: random.Rng, now: Int) -> Asked {
  Asked {
    name: "drawn",
    start: written(now + (rng.below(10) * 10 - 5) * minute_ms),
    burst_ms: (1 + rng.below(3)) * minute_ms,
    period_ms: (1 + rng.below(3)) * 10 * minute_ms,
    count: 1 + rng.below(6),
    width_hz: 4,
    hops_hz: List.filled_by(1 + rng.below(2), _ => 15 + 5 * rng.below(3)),
    unattended: rng.below(2) == 0,
  }
}

fn random_band(edit rng: random.Rng) -> PlainBand {
  (name, low_hz) = [("low", 10), ("middle", 16), ("high", 20)][rng.below(3)]
  PlainBand {
    name,
    low_hz,
    high_hz: low_hz + if rng.below(5) == 0 { 6 } else { 10 },
    limit_ms: (2 + rng.below(14)) * minute_ms,
  }
}

// It closes for a few hours each day, and once more within three hours, all on the ten minutes.
fn random_site(edit rng: random.Rng, now: Int) -> PlainSite {
  closes = 1 + rng.below(20)
  opens = closes + 1 + rng.below(3)
  from = now + (rng.below(18) * 10 - 15) * minute_ms
  PlainSite {
    hours: open_on(days, "00:00", "{closes.zero_pad(2)}:30")
      + open_on(days, "{opens.zero_pad(2)}:00", "24:00"),
    closures: [closed(from, from + (1 + rng.below(6)) * 10 * minute_ms)],
  }
}

fn expect_same_bands(client: TestClient, lab: PlainLab) {
  listed = client.get("/bands")
  expect listed.int_at("bands.size") == lab.bands.size
  for i, band in lab.bands.sorted_by(band => band.name[..]) {
    expect listed.int_at("bands.{i}.limit_ms") == band.limit_ms and lab.peak(band) <= band.limit_ms
    is_quiet = listed.json_at("bands.{i}.busiest_hour") == "null"
    expect lab.peak(band)
      == if is_quiet { 0 } else { listed.int_at("bands.{i}.busiest_hour.airtime_ms") }
  }
}

fn expect_same_tests(client: TestClient, lab: PlainLab) {
  expect listed_ids(client.get("/tests?limit=200"))
    == lab.tests.filter(test => not test.is_deleted).map(test => test.id).reversed()
}

fn expect_proposals_fit(client: TestClient, refused: Reply, lab: PlainLab) {
  for i in 0..refused.int_at("proposals.size") {
    body = refused.json_at("proposals.{i}.test")
    var trial = copy lab
    expect trial.submit(json.decode<Asked>(body).plain("")) == "ok"
    expect client.post("/checks", body).status() == 200
  }
}

// Takes random steps on the server and the model, and returns each kind of outcome that came up.
fn compare_with_model(seed: u32, steps: Int) -> Set<Text> {
  olga = log_in("olga")
  people = [("olga", olga), ("ann", add_engineer(olga, "ann")), ("bo", add_engineer(olga, "bo"))]
  move_clock(5m)

  var rng = random.new(seed), seen = Set<Text>()
  var lab = PlainLab { now: ms_of(today("09:05:00")) }
  for step in 0..steps {
    (name, client) = people[rng.below(3)]
    match if step < 4 { 0 } else { rng.below(21) } {
      0..=2 => {
        band = random_band(edit rng)
        reply = put_band(olga, band.name, band.low_hz, band.high_hz, band.limit_ms)
        expect outcome(reply) == lab.put_band(band)
        seen.add("put {outcome(reply)}")
      }
      3 => {
        band = random_band(edit rng)
        reply = olga.delete("/bands/{band.name}")
        expect outcome(reply) == lab.remove_band(band.name)
        seen.add("remove {outcome(reply)}")
      }
      4..=9 => {
        asked = random_test(edit rng, lab.now)
        reply = submit(client, asked)
        id = if reply.status() == 201 { reply.text_at("id") } else { "" }
        expect outcome(reply) == lab.submit(asked.plain(name, id))
        if outcome(reply) is "over_limit" | "site_closed" {
          expect_proposals_fit(client, reply, lab)
        }

        seen.add("submit {outcome(reply)}")
      }
      10..=12 => {
        if lab.tests.is_empty() { continue }
        index = max(0, lab.tests.size - 1 - rng.below(4))
        reply = client.post("/tests/{lab.tests[index].id}/cancel", "")
        expect outcome(reply) == lab.cancel(index, name)
        seen.add("cancel {outcome(reply)}")
      }
      13..=14 => {
        wait_ms = (1 + rng.below(6)) * 10 * minute_ms
        move_clock(Duration.from_ms(wait_ms))
        lab.now += wait_ms
      }
      15..=16 => {
        site = random_site(edit rng, lab.now)
        reply = put_site(olga, site)
        expect outcome(reply) == lab.put_site(site)
        if reply.status() == 409 { expect test_ids(reply) == lab.in_the_way_of(site).sorted() }
        seen.add("site {outcome(reply)}")
      }
      17..=19 => {
        if lab.tests.is_empty() { continue }
        index = max(0, lab.tests.size - 1 - rng.below(4))
        (deleter, as_deleter) = people[rng.below(5) / 4]  // It's usually Olga.
        reply = as_deleter.delete("/tests/{lab.tests[index].id}")
        expect outcome(reply) == lab.delete(index, deleter)
        seen.add("delete {outcome(reply)}")
      }
      else => {
        scenarios.power_loss()
        start([])
      }
    }

    expect_same_bands(client, lab)
    expect_same_tests(client, lab)
  }

  seen
}

test "the server agrees with a plain model, through changes, waits and power losses" (seed: u32)
    with scenarios {
  with_server(() => { _ = compare_with_model(seed, 30) })
}

test "a long comparison with the model meets every kind of answer" with scenarios {
  set_time_limit(120s)
  with_server(() => {
    expect compare_with_model(1, 400).keys().sorted() == [
      "cancel already_canceled",
      "cancel ended",
      "cancel forbidden",
      "cancel not_found",
      "cancel ok",
      "delete forbidden",
      "delete not_found",
      "delete ok",
      "delete still_to_run",
      "put ok",
      "put outside_bands",
      "put over_limit",
      "remove not_found",
      "remove ok",
      "remove outside_bands",
      "site ok",
      "site tests_in_the_way",
      "submit ok",
      "submit outside_bands",
      "submit over_limit",
      "submit site_closed",
      "submit start_passed",
    ]
  })
}
