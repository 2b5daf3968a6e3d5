// These tests run the real server on a simulated network, disk and clock.
import json
import random
import time
import server/access_test { Customer }
import server/request_search
import server/scenarios { Reply, TestClient, move_clock, start }
import ./plain_lab { PlainBand, PlainBurst, PlainLab, PlainTest }
import ./plain_site { PlainSite, closed, days, ms_of, open_on }
import ./stopped_clock { Dial, StoppedDial }
import ./scenes/steps {
  add_engineer, cancel, credentials, delete, listed_ids, log_in, open_lab, outcome, put_band,
  put_site, test_ids, with_server, with_stopped_clock,
}

with Dial = StoppedDial()

// A test of one-second bursts that starts at `time` on the first day. By default it's in g1 alone.
fn bursts(
  time: Str,
  count: Int,
  period_ms: Int = 10_000,
  hops_hz: List<Int> = [868_300_000],
) -> Text {
  json.object()
    .put("name", "range walk")
    .put("start", "2027-03-01T{time}Z")
    .put("burst_ms", 1000)
    .put("period_ms", period_ms)
    .put("count", count)
    .put("width_hz", 125_000)
    .put("hops_hz", hops_hz)
    .finish()
}

fn unattended(body: Str, value: Str = "true") -> Text {
  body.replace("]}", "],\"unattended\":{value}}")
}

// A time in March 2040, such as "01T07:00:00". The 1st is a Thursday, when the usual site is open
// from 07:00 until 17:00 UTC. Its clocks go forward on the 25th.
fn march(time: Str) -> Int { ms_of("2040-03-{time}Z") }

fn march_bursts(time: Str, count: Int, period_ms: Int = 10_000) -> Text {
  bursts(time, count, period_ms).replace("2027-03-01T", "2040-03-")
}

test "paging goes on from a test that has been deleted" with scenarios {
  (query, order) = each(("limit=1", [2, 1, 0]), ("limit=1&pending=true", [0, 1, 2]))
  with_server(() => {
    (olga, ann) = open_lab()
    approved = ["01", "05", "06"].map(day => ann.post("/tests", march_bursts("{day}T10:00:00", 10)))
    first = ann.get("/tests?{query}")
    expect first.text_at("tests.0.id") == approved[order[0]].text_at("id")

    for i in order[..2] {
      expect cancel(ann, approved[i]).status() == 200 and delete(olga, approved[i]).status() == 204
    }

    // This one comes before the others in both orders, so it would show if the paging began again.
    expect ann.post("/tests", march_bursts("01T08:00:00", 10)).status() == 201
    rest = ann.get("/tests?{query}&from={first.text_at("next")}")
    expect rest.text_at("tests.0.id") == approved[order[2]].text_at("id")
    expect rest.json_at("next") == "null"
  })
}

fn lasting(body: Str, burst_ms: Int) -> Text {
  body.replace(`"burst_ms":1000`, "\"burst_ms\":{burst_ms}")
}

fn light_test(time: Str, count: Int) -> Text { lasting(march_bursts(time, count, 1000), 1) }

fn expect_too_many_bursts(refused: Reply, to_cancel: List<Text>) {
  expect outcome(refused) == "over_quota" and refused.text_at("quota") == "bursts"
  expect refused.json_at("test_ids") == json.encode(to_cancel)
}

test "over_quota says which tests to cancel" with scenarios {
  set_time_limit(120s)
  with_server(() => {
    (_, ann) = open_lab()
    a = ann.post("/tests", light_test("01T10:00:00", 999_995))
    b = ann.post("/tests", light_test("21T10:00:00", 1_000_000))
    body = march_bursts("20T10:00:00", 10).replace("2040-03", "2040-02")
    expect_too_many_bursts(ann.post("/tests", body), [b.text_at("id"), a.text_at("id")])

    expect cancel(ann, b).status() == 200
    expect ann.post("/tests", body).status() == 201
  })
}

test "over_quota names no test if there are too many bands" with scenarios {
  with_server(() => {
    olga = log_in("olga")
    for i in 0..100 {
      expect put_band(olga, "b{i}", 100, 200, 1000).status() == 200
    }

    refused = put_band(olga, "another", 100, 200, 1000)
    expect outcome(refused) == "over_quota" and refused.text_at("quota") == "bands"
    expect not refused.contains("test_ids")
  })
}

data Booked { id: Text, count: Int, is_in_g2: Bool }

// Takes the first of the largest, ten times.
fn plain_ten_largest(take left: List<Booked>, g1_bands: Int, g2_bands: Int) -> List<Text> {
  var ids = List<Text>()
  while ids.size < 10 {
    counted = left.map(test => test.count * if test.is_in_g2 { g2_bands } else { g1_bands })
    largest = counted.find_where(bursts => counted.all(other => other <= bursts)) else break
    ids.push(left.remove(largest).id)
  }

  ids
}

test "on every route, the tests to cancel are the ten that would count the most" with scenarios {
  set_time_limit(120s)
  (seed, test_count) = each((1, 0), (2, 8), (3, 30))
  with_stopped_clock(() => {
    var rng = random.new(seed), booked = List<Booked>()
    (olga, ann) = open_lab()
    for i in 0..test_count {
      (count, is_in_g2) = (2 + rng.below(4), rng.below(2) == 0)
      hop_hz = if is_in_g2 { 868_900_000 } else { 868_300_000 }
      minute = "09:{i.zero_pad(2)}"
      fate = ["ends", "is canceled", "is deleted", "runs", "waits", "waits"][rng.below(6)]
      begins = if fate == "waits" { "{10 + rng.below(10)}:00:00" } else { "{minute}:10" }
      period_ms = if fate == "ends" { 1000 } else { 3_600_000 }
      reply = ann.post("/tests", lasting(bursts(begins, count, period_ms, [hop_hz]), 1))

      Dial.set("{minute}:30")
      if fate is "is canceled" | "is deleted" { expect cancel(ann, reply).status() == 200 }
      if fate == "is deleted" { expect delete(olga, reply).status() == 204 }
      if fate is "runs" | "waits" {
        booked.push(Booked { id: reply.text_at("id"), count, is_in_g2 })
      }
    }

    // This has ended by 09:59, but still counts. Each of its bursts is in both bands.
    across: List<Int> = [868_600_000]
    expect put_band(olga, "g2", 868_600_000, 869_200_000, 3_600_000).status() == 200
    expect put_band(olga, "g1", 868_000_000, 868_600_000, 3_600_000).status() == 200
    expect ann.post("/tests", lasting(bursts("09:40:00", 700_000, 1, across), 1)).status() == 201
    Dial.set("09:59:00")

    for path in ["/tests", "/checks"] {
      refused = ann.post(path, lasting(bursts("23:00:00", 700_000, 1, across), 1))
      expect_too_many_bursts(refused, plain_ten_largest(booked, 1, 1))
    }

    over_g2 = put_band(olga, "over-g2", 868_600_000, 869_200_000, 3_600_000)
    expect_too_many_bursts(over_g2, plain_ten_largest(booked, 1, 2))
  })
}

test "a from that isn't this list's next gets 400, and a real one outlasts a restart"
    with scenarios {
  with_server(() => {
    (_, ann) = open_lab()
    ids = ["01", "02", "03"].map(
      day => ann.post("/tests", march_bursts("{day}T10:00:00", 10)).text_at("id")
    )
    first = ann.get("/tests?limit=1")
    expect listed_ids(first) == [ids[2]] and ann.get("/tests?limit=1&from=").body == first.body

    next = first.text_at("next")
    expect ann.get("/tests?from=null").status() == 400
    expect ann.get("/tests?from={next[..next.size - 3]}").status() == 400
    expect ann.get("/tests?from={next}&pending=true").status() == 400

    start([])
    expect listed_ids(ann.get("/tests?from={next}&limit=2")) == [ids[1], ids[0]]
  })
}

// Near misses: every way to cut it short, and some ways to change or lengthen it.
fn damaged(next: Str, edit rng: random.Rng) -> List<Text> {
  var texts: List<Text> = ["{next}{next}"]
  for at in 1..next.size { texts.push(next[..at]) }
  for letter in ["", "0", "a", "A", "-", "_", "%20", "%C3%A9"] {
    at = rng.below(next.size)
    texts.extend(["{next[..at]}{letter}{next[at + 1..]}", "{letter}{next}", "{next}{letter}"])
  }

  texts.filter(text => text != next)
}

test "in either list, only a real next is taken, and it gives just what comes after" (seed: u32)
    with scenarios {
  with_server(() => {
    var rng = random.new(seed)
    (olga, ann) = open_lab()
    for _ in 0..8 {
      expect ann.post("/tests", bursts("1{rng.below(4)}:00:00", 1)).status() == 201
    }

    pending = rng.below(2) == 0
    path = "/tests?pending={pending}"
    all = listed_ids(ann.get(path))
    seen = 1 + rng.below(7)
    next = ann.get("{path}&limit={seen}").text_at("next")
    for from in damaged(next, edit rng) + all {
      refused = ann.get("{path}&from={from}")
      expect refused.status() == 400 and all.all(id => not refused.contains(id))
    }

    expect ann.get("/tests?pending={not pending}&from={next}").status() == 400

    // Some tests end, and some are deleted, before the next page is asked for.
    for id in all.filter(_ => rng.below(3) == 0) {
      expect delete(olga, ann.post("/tests/{id}/cancel", "")).status() == 204
    }

    move_clock(50m * rng.below(6))
    start([])
    left = listed_ids(ann.get(path))
    limit = 1 + rng.below(8)
    expect listed_ids(ann.get("{path}&from={next}&limit={limit}"))
      == all[seen..].filter(id => left.has(id)).first_items(limit)
  })
}

const minute_ms = 60_000

data Asked is json.Json {
  name: Text,
  start: Moment,
  burst_ms: Int,
  period_ms: Int,
  count: Int,
  width_hz: Int,
  hops_hz: List<Int>,
  unattended: Bool = false,
}

fn Asked.plain(self, engineer: Str, id: Str = "") -> PlainTest {
  all = List.filled_by(@count, number => {
    begins = @start.ms() + number * @period_ms
    center = @hops_hz[number % @hops_hz.size]
    PlainBurst {
      start: begins,
      end: begins + @burst_ms,
      low_hz: center - @width_hz / 2,
      high_hz: center + @width_hz / 2,
    }
  })

  PlainTest { id, engineer, end: all[@count - 1].end, bursts: all, unattended: @unattended }
}

// Bursts begin on the ten minutes and last up to three, and the clock is kept at five past. So the
// moments that the requests themselves take change no answer.
fn random_test(edit rng: random.Rng, now: Int) -> Asked {
  Asked {
    name: "drawn",
    start: Moment.from_ms(now + (rng.below(10) * 10 - 5) * minute_ms),
    burst_ms: (1 + rng.below(3)) * minute_ms,
    period_ms: (1 + rng.below(3)) * 10 * minute_ms,
    count: 1 + rng.below(6),
    width_hz: 4,
    hops_hz: List.filled_by(1 + rng.below(2), _ => 15 + 5 * rng.below(3)),
    unattended: rng.below(2) == 0,
  }
}

fn random_band(edit rng: random.Rng) -> PlainBand {
  (name, low_hz) = [("low", 10), ("middle", 16), ("high", 20)][rng.below(3)]
  PlainBand {
    name,
    low_hz,
    high_hz: low_hz + if rng.below(5) == 0 { 6 } else { 10 },
    limit_ms: (2 + rng.below(14)) * minute_ms,
  }
}

// It closes for a few hours each day, and once more within three hours, all on the ten minutes.
fn random_site(edit rng: random.Rng, now: Int) -> PlainSite {
  closes = 1 + rng.below(20)
  opens = closes + 1 + rng.below(3)
  from = now + (rng.below(18) * 10 - 15) * minute_ms
  PlainSite {
    hours: open_on(days, "00:00", "{closes.zero_pad(2)}:30")
      + open_on(days, "{opens.zero_pad(2)}:00", "24:00"),
    closures: [closed(from, from + (1 + rng.below(6)) * 10 * minute_ms)],
  }
}

fn expect_same_bands(client: TestClient, lab: PlainLab) {
  listed = client.get("/bands")
  expect listed.int_at("bands.size") == lab.bands.size
  for i, band in lab.bands.sorted_by(band => band.name[..]) {
    expect listed.int_at("bands.{i}.limit_ms") == band.limit_ms and lab.peak(band) <= band.limit_ms
    is_quiet = listed.json_at("bands.{i}.busiest_hour") == "null"
    expect lab.peak(band)
      == if is_quiet { 0 } else { listed.int_at("bands.{i}.busiest_hour.airtime_ms") }
  }
}

fn expect_same_tests(client: TestClient, lab: PlainLab) {
  expect listed_ids(client.get("/tests?limit=200"))
    == lab.tests.filter(test => not test.is_deleted).map(test => test.id).reversed()
}

fn expect_proposals_fit(client: TestClient, refused: Reply, lab: PlainLab) {
  for i in 0..refused.int_at("proposals.size") {
    body = refused.json_at("proposals.{i}.test")
    var trial = copy lab
    expect trial.submit(json.decode<Asked>(body).plain("")) == "ok"
    expect client.post("/checks", body).status() == 200
  }
}

// Takes random steps on the server and the model, and returns each kind of outcome that came up.
fn compare_with_model(seed: u32, steps: Int) -> Set<Text> {
  olga = log_in("olga")
  people = [("olga", olga), ("ann", add_engineer(olga, "ann")), ("bo", add_engineer(olga, "bo"))]
  move_clock(5m)

  var rng = random.new(seed), seen = Set<Text>()
  var lab = PlainLab { now: time.Timestamp.parse("2027-03-01T09:05:00Z").moment().ms() }
  for step in 0..steps {
    (name, client) = people[rng.below(3)]
    match if step < 4 { 0 } else { rng.below(21) } {
      0..=2 => {
        band = random_band(edit rng)
        reply = put_band(olga, band.name, band.low_hz, band.high_hz, band.limit_ms)
        expect outcome(reply) == lab.put_band(band)
        seen.add("put {outcome(reply)}")
      }
      3 => {
        band = random_band(edit rng)
        reply = olga.delete("/bands/{band.name}")
        expect outcome(reply) == lab.remove_band(band.name)
        seen.add("remove {outcome(reply)}")
      }
      4..=9 => {
        asked = random_test(edit rng, lab.now)
        reply = client.post("/tests", json.encode(asked))
        id = if reply.status() == 201 { reply.text_at("id") } else { "" }
        expect outcome(reply) == lab.submit(asked.plain(name, id))
        if outcome(reply) is "over_limit" | "site_closed" {
          expect_proposals_fit(client, reply, lab)
        }

        seen.add("submit {outcome(reply)}")
      }
      10..=12 => {
        if lab.tests.is_empty() { continue }
        index = max(0, lab.tests.size - 1 - rng.below(4))
        reply = client.post("/tests/{lab.tests[index].id}/cancel", "")
        expect outcome(reply) == lab.cancel(index, name)
        seen.add("cancel {outcome(reply)}")
      }
      13..=14 => {
        wait_ms = (1 + rng.below(6)) * 10 * minute_ms
        move_clock(Duration.from_ms(wait_ms))
        lab.now += wait_ms
      }
      15..=16 => {
        site = random_site(edit rng, lab.now)
        reply = put_site(olga, site)
        expect outcome(reply) == lab.put_site(site)
        if reply.status() == 409 { expect test_ids(reply) == lab.in_the_way_of(site).sorted() }
        seen.add("site {outcome(reply)}")
      }
      17..=19 => {
        if lab.tests.is_empty() { continue }
        index = max(0, lab.tests.size - 1 - rng.below(4))
        (deleter, as_deleter) = people[rng.below(5) / 4]  // It's usually Olga.
        reply = as_deleter.delete("/tests/{lab.tests[index].id}")
        expect outcome(reply) == lab.delete(index, deleter)
        seen.add("delete {outcome(reply)}")
      }
      else => {
        scenarios.power_loss()
        start([])
      }
    }

    expect_same_bands(client, lab)
    expect_same_tests(client, lab)
  }

  seen
}

test "the server agrees with a plain model, through changes, waits and power losses" (seed: u32)
    with scenarios {
  with_server(() => { _ = compare_with_model(seed, 30) })
}

test "a long comparison with the model meets every kind of answer" with scenarios {
  set_time_limit(120s)
  with_server(() => {
    expect compare_with_model(1, 400).keys().sorted() == [
      "cancel already_canceled",
      "cancel ended",
      "cancel forbidden",
      "cancel not_found",
      "cancel ok",
      "delete forbidden",
      "delete not_found",
      "delete ok",
      "delete still_to_run",
      "put ok",
      "put outside_bands",
      "put over_limit",
      "remove not_found",
      "remove ok",
      "remove outside_bands",
      "site ok",
      "site tests_in_the_way",
      "submit ok",
      "submit outside_bands",
      "submit over_limit",
      "submit site_closed",
      "submit start_passed",
    ]
  })
}

// The next two tests find each route by themselves. This shows them a request that works for each.
fn set_up_engineer(name: Str) -> Customer {
  olga = log_in("olga")
  _ = put_band(olga, "g1", 868_000_000, 868_600_000, 36_000)
  _ = put_band(olga, "spare-{name}", 100, 200, 1000)
  for day in days {
    hours = open_on([day, "mon"], "08:00", "18:00")
    _ = put_site(olga, PlainSite { hours, closures: [closed(1, 2), closed(3, 4)] })
  }

  same_password =
    json.object().put("old_password", "{name} password").put("password", "{name} password")
  _ = add_engineer(olga, name).post("/password", same_password.finish())
  engineer = log_in(name)
  _ = engineer.post("/checks", bursts("10:00:00", 10))
  _ = engineer.post("/tests", bursts("10:00:00", 10))
  _ = cancel(engineer, engineer.post("/tests", bursts("10:30:00", 10)))
  _ = delete(olga, cancel(engineer, engineer.post("/tests", bursts("10:30:00", 10))))

  leaver_id = olga.post("/members", credentials("{name}-leaver")).text_at("id")
  leaver = log_in("{name}-leaver")
  _ = olga.delete("/members/{leaver_id}")

  Customer {
    people: [engineer],
    staff: [olga],
    staff_only: ["/members/*", "PUT DELETE /bands/:name", "PUT /site", "DELETE /tests/:id"],
    refused: [(leaver, "/* except /login /healthz")],
  }
}

test "one engineer can't change another's tests, or use an officer's routes" with scenarios {
  set_time_limit(5m)
  access_test.run(with_server, set_up_engineer, [
    :shared("GET /tests/*"),
    :shared("GET /bands"),
    :shared("GET /site"),
    :shared_reply("POST /checks"),
    :shared_reply("POST /tests"),
  ])
}

test "no sequence of requests breaks a rule or causes a panic" (seed: request_search.Seed)
    with scenarios {
  request_search.run(with_server, seed, set_up_engineer)
}
