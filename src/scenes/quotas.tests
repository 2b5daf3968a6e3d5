// The quotas on a schedule, and the tests that `over_quota` says to cancel.
import json
import random
import server/scenarios { Reply }
import ../stopped_clock { Dial, StoppedDial }
import ./asked { Asked, approve_daily, bursts, check_only, march, submit, ten_bursts, today }
import ./steps {
  cancel, delete, limit_g1, log_in, open_g1, open_lab, outcome, put_band, with_server,
  with_stopped_clock,
}

with Dial = StoppedDial()

fn expect_too_many_bursts(refused: Reply, to_cancel: List<Text>) {
  expect outcome(refused) == "over_quota" and refused.text_at("quota") == "bursts"
  expect refused.json_at("test_ids") == json.encode(to_cancel)
}

test "over_quota says which tests to cancel" with scenarios {
  set_time_limit(120s)
  with_server(() => {
    (_, ann) = open_lab()
    a = submit(ann, bursts(march("01T10:00:00"), 999_995, period_ms: 1000, burst_ms: 1))
    b = submit(ann, bursts(march("21T10:00:00"), 1_000_000, period_ms: 1000, burst_ms: 1))
    body = bursts("2040-02-20T10:00:00Z", 10)
    expect_too_many_bursts(submit(ann, body), [b.text_at("id"), a.text_at("id")])

    expect cancel(ann, b).status() == 200
    expect submit(ann, body).status() == 201
  })
}

test "over_quota names no test if there are too many bands" with scenarios {
  with_server(() => {
    olga = log_in("olga")
    for i in 0..100 {
      expect put_band(olga, "b{i}", 100, 200, 1000).status() == 200
    }

    refused = put_band(olga, "another", 100, 200, 1000)
    expect outcome(refused) == "over_quota" and refused.text_at("quota") == "bands"
    expect not refused.contains("test_ids")
  })
}

test "over_quota names no test if there are too many tests, and canceling one makes room"
    with scenarios {
  set_time_limit(120s)
  with_server(() => {
    olga = open_g1()
    approved = approve_daily(olga, 1000)
    another = ten_bursts(march("01T12:00:00"))
    for refused in [submit(olga, another), check_only(olga, another)] {
      expect outcome(refused) == "over_quota" and refused.text_at("quota") == "tests"
      expect not refused.contains("test_ids") and not refused.contains("proposals")
    }

    expect cancel(olga, approved[999]).status() == 200
    expect submit(olga, another).status() == 201
  })
}

data Booked { id: Text, count: Int, is_in_g2: Bool }

// Takes the first of the largest, ten times.
fn plain_ten_largest(take left: List<Booked>, g1_bands: Int, g2_bands: Int) -> List<Text> {
  var ids = List<Text>()
  while ids.size < 10 {
    counted = left.map(test => test.count * if test.is_in_g2 { g2_bands } else { g1_bands })
    largest = counted.find_where(bursts => counted.all(other => other <= bursts)) else break
    ids.push(left.remove(largest).id)
  }

  ids
}

test "on every route, the tests to cancel are the ten that would count the most" with scenarios {
  set_time_limit(120s)
  (seed, test_count) = each((1, 0), (2, 8), (3, 30))
  with_stopped_clock(() => {
    var rng = random.new(seed), booked = List<Booked>()
    (olga, ann) = open_lab()
    for i in 0..test_count {
      (count, is_in_g2) = (2 + rng.below(4), rng.below(2) == 0)
      hop_hz = if is_in_g2 { 868_900_000 } else { 868_300_000 }
      minute = "09:{i.zero_pad(2)}"
      fate = ["ends", "is canceled", "is deleted", "runs", "waits", "waits"][rng.below(6)]
      begins = if fate == "waits" { "{10 + rng.below(10)}:00:00" } else { "{minute}:10" }
      period_ms = if fate == "ends" { 1000 } else { 3_600_000 }
      reply = submit(
        ann,
        bursts(today(begins), count, period_ms: period_ms, hops_hz: [hop_hz], burst_ms: 1),
      )

      Dial.set("{minute}:30")
      if fate is "is canceled" | "is deleted" { expect cancel(ann, reply).status() == 200 }
      if fate == "is deleted" { expect delete(olga, reply).status() == 204 }
      if fate is "runs" | "waits" {
        booked.push(Booked { id: reply.text_at("id"), count, is_in_g2 })
      }
    }

    // This has ended by 09:59, but still counts. Each of its bursts is in both bands.
    across = bursts(today("09:40:00"), 700_000, period_ms: 1, hops_hz: [868_600_000], burst_ms: 1)
    expect put_band(olga, "g2", 868_600_000, 869_200_000, 3_600_000).status() == 200
    expect limit_g1(olga, 3_600_000).status() == 200
    expect submit(ann, across).status() == 201
    Dial.set("09:59:00")

    for path in ["/tests", "/checks"] {
      refused = ann.post(path, Asked { ..across, start: today("23:00:00") }.json())
      expect_too_many_bursts(refused, plain_ten_largest(booked, 1, 1))
    }

    over_g2 = put_band(olga, "over-g2", 868_600_000, 869_200_000, 3_600_000)
    expect_too_many_bursts(over_g2, plain_ten_largest(booked, 1, 2))
  })
}
