// Setting and removing bands.
import tasks
import server/scenarios { anonymous, move_clock }
import ./asked { Asked, bursts, submit, ten_bursts, today }
import ./steps { cancel, limit_g1, log_in, open_g1, open_lab, outcome, put_band, with_server }

test "an officer enters a band, and nonsense is refused" with scenarios {
  with_server(() => {
    olga = log_in("olga")
    expect put_band(olga, "g1", 100, 200, 36_000).int_at("limit_ms") == 36_000
    expect put_band(anonymous(), "g1", 100, 200, 36_000).status() == 401

    expect put_band(olga, "G1", 100, 200, 36_000).status() == 400
    expect put_band(olga, "g1", 200, 200, 36_000).status() == 400
    expect put_band(olga, "g1", 100, 200, -1).status() == 400
    expect put_band(olga, "g1", 100, 200, 3_600_001).status() == 400
  })
}

test "a band's name has up to 64 letters" with scenarios {
  with_server(() => {
    olga = open_g1()
    expect put_band(olga, "a".repeat(64), 100, 200, 1000).status() == 200
    expect put_band(olga, "a".repeat(65), 100, 200, 1000).status() == 400
  })
}

test "a limit of 0 has no room for a millisecond" with scenarios {
  with_server(() => {
    olga = open_g1()
    expect limit_g1(olga, 0).status() == 200

    refused = submit(olga, Asked { ..ten_bursts(), count: 1, burst_ms: 1 })
    expect outcome(refused) == "over_limit" and refused.json_at("proposals") == "[]"
    expect refused.int_at("bands.0.busiest_hour.airtime_ms") == 1
  })
}

test "a band that a test uses can be removed while another covers the test" with scenarios {
  with_server(() => {
    olga = open_g1()
    expect put_band(olga, "wide", 867_000_000, 869_000_000, 10_000).status() == 200
    expect submit(olga, ten_bursts()).status() == 201
    expect olga.delete("/bands/g1").status() == 204
    expect outcome(olga.delete("/bands/wide")) == "outside_bands"

    listed = olga.get("/bands")
    expect listed.int_at("bands.size") == 1 and listed.text_at("bands.0.name") == "wide"
    expect listed.int_at("bands.0.busiest_hour.airtime_ms") == 10_000
  })
}

test "a band can't be changed so that an approved test no longer fits" with scenarios {
  with_server(() => {
    (olga, ann) = open_lab()
    approved = submit(ann, bursts(today("10:00:00"), 20))
    expect limit_g1(olga, 19_999).text_at("error") == "over_limit"
    expect put_band(olga, "inner", 868_290_000, 868_310_000, 19_999).text_at("error")
      == "over_limit"
    expect put_band(olga, "g1", 868_250_000, 868_600_000, 36_000).text_at("error")
      == "outside_bands"
    expect olga.delete("/bands/g1").text_at("error") == "outside_bands"
    expect ann.get("/bands").int_at("bands.size") == 2
      and ann.get("/bands").int_at("bands.0.limit_ms") == 36_000

    expect limit_g1(olga, 20_000).int_at("busiest_hour.airtime_ms") == 20_000
    expect olga.get("/tests?pending=true").text_at("tests.0.id") == approved.text_at("id")
    expect cancel(olga, approved).status() == 200
    expect olga.get("/tests?pending=true").int_at("tests.size") == 0
    expect olga.delete("/bands/g1").status() == 204
    expect olga.delete("/bands/g1").status() == 404
  })
}

test "what's been sent doesn't block a lower limit, but counts against it" with scenarios {
  with_server(() => {
    (olga, ann) = open_lab()
    expect submit(ann, bursts(today("09:10:00"), 30)).status() == 201
    move_clock(20m)

    // Not even removing the band makes it forget.
    expect olga.delete("/bands/g1").status() == 204
    expect limit_g1(olga, 10_000).status() == 200
    expect submit(ann, bursts(today("10:00:00"), 1)).int_at("bands.0.busiest_hour.airtime_ms")
      == 31_000
    expect submit(ann, bursts(today("10:15:00"), 1)).status() == 201
  })
}

test "when a limit is lowered as a test is submitted, only one of them goes through"
    with scenarios {
  with_server(() => {
    (olga, ann) = open_lab()
    statuses = simulate(only: [], () => tasks.map_index(2, i => {
      if i == 0 {
        limit_g1(olga, 10_000).status()
      } else {
        submit(ann, bursts(today("10:00:00"), 20)).status()
      }
    }))

    expect statuses == [200, 409] or statuses == [409, 201]
  })
}
