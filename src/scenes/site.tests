// Setting the site's calendar, and the tests that it forbids.
import json
import tasks
import server/scenarios { Reply, anonymous, start }
import ../plain_site { PlainClosure, PlainSite, closed, days, ms_of, open_on }
import ../stopped_clock { Dial, StoppedDial }
import ./asked { Asked, bursts, check_only, expect_closed_until, march, submit, today }
import ./steps {
  cancel, log_in, open_g1, open_lab, open_site, outcome, put_site, test_ids, usual_site,
  usual_site_but, with_server, with_stopped_clock,
}

with Dial = StoppedDial()

test "the site is always open until an officer sets its calendar, which is shown as it was sent"
    with scenarios {
  with_server(() => {
    (olga, ann) = open_lab()
    expect ann.get("/site").body
      == json.encode(PlainSite { time_zone: "UTC", hours: open_on(days, "00:00", "24:00") })

    var site = usual_site_but("26T00:00:00", "26T09:30:00")
    site.hours = open_on(["sun", "mon", "mon"], "07:05", "24:00") + site.hours
    site.closures.push(PlainClosure {
      from: "2040-03-25T12:00:00+02:00",
      until: "2040-03-26T00:00:00.5Z",
    })

    expect put_site(ann, site).status() == 403 and anonymous().get("/site").status() == 401
    expect put_site(olga, site).body == json.encode(site)
    expect ann.get("/site").body == json.encode(site)
  })
}

test "a calendar that makes no sense changes nothing" with scenarios {
  with_server(() => {
    (olga, _) = open_site()
    body = json.encode(usual_site_but("26T00:00:00", "26T09:30:00"))
    for (right, wrong) in [
      ("Berlin", "Atlantis"),
      ("Europe/Berlin", "CET-1CEST"),
      (`"mon"`, `"monday"`),
      (`"08:00","until":"18:00"`, `"18:00","until":"08:00"`),
      (`"18:00"`, `"08:00"`),
      (`"18:00"`, `"24:01"`),
      ("T09:30", "T00:00"),
      ("09:30:00.000", "09:30:00.0001"),
      ("2040-03-26T00", "1969-03-26T00"),
    ] {
      expect olga.put("/site", body.replace(right, wrong)).status() == 400
    }

    for incomplete in [
      `{"time_zone":"UTC","hours":[]}`,
      `{"time_zone":"UTC","closures":[]}`,
      `{"hours":[],"closures":[]}`,
      `{"time_zone":"UTC","hours":null,"closures":[]}`,
    ] {
      expect olga.put("/site", incomplete).status() == 400
    }

    expect olga.get("/site").body == json.encode(usual_site())
  })
}

test "a time zone may have one of its old names, but not in lower case" with scenarios {
  with_server(() => {
    olga = open_g1()
    expect put_site(olga, PlainSite { time_zone: "US/Eastern", hours: [] }).status() == 200
    expect put_site(olga, PlainSite { time_zone: "europe/berlin", hours: [] }).status() == 400
    expect olga.get("/site").text_at("time_zone") == "US/Eastern"
  })
}

test "a calendar has up to 50 entries of hours and 1,000 closures" with scenarios {
  (entries, closures, status) = each((50, 1000, 200), (51, 1000, 400), (50, 1001, 400))
  with_server(() => {
    site = PlainSite {
      hours: List.filled(entries, usual_site().hours[0]),
      closures: List.filled(closures, closed(1, 2)),
    }

    expect put_site(log_in("olga"), site).status() == status
  })
}

fn expect_in_the_way(refused: Reply, approved: [Reply]) {
  expect refused.status() == 409 and refused.text_at("error") == "tests_in_the_way"
  expect test_ids(refused) == approved.map(reply => reply.text_at("id")).sorted()
}

test "a calendar is refused until the tests in its way are canceled" with scenarios {
  with_server(() => {
    (olga, ann) = open_site()
    a = submit(ann, bursts(march("01T16:30:00"), 10))
    b = submit(ann, bursts(march("01T16:40:00"), 10, unattended: true))
    expect_in_the_way(put_site(olga, usual_site_but("01T00:00:00", "02T00:00:00")), [a, b])
    expect_in_the_way(put_site(olga, usual_site("17:00")), [a])
    expect olga.get("/site").body == json.encode(usual_site())

    expect cancel(olga, a).status() == 200
    expect put_site(olga, usual_site("17:00")).status() == 200
    scenarios.power_loss()
    start([])
    expect olga.get("/site").body == json.encode(usual_site("17:00"))
  })
}

test "only a test's time from now on is in a calendar's way" with scenarios {
  with_stopped_clock(() => {
    approved = submit(open_lab().1, bursts(march("01T06:00:00"), 2, period_ms: 7_200_000))
    Dial.set_ms(ms_of(march(each("01T06:59:59", "01T06:59:59.999"))))
    olga = log_in("olga")
    expect_in_the_way(put_site(olga, usual_site()), [approved])

    Dial.set_ms(ms_of(march("01T07:00:00")))
    expect put_site(olga, usual_site()).status() == 200
  })
}

test "a canceled test isn't in the way, even while its last burst is on the air" with scenarios {
  with_stopped_clock(() => {
    (olga, ann) = open_lab()
    approved = submit(ann, bursts(today("10:00:00"), 2))
    Dial.set("10:00:00.500")
    expect cancel(ann, approved).int_at("canceled.bursts_begun") == 1
    expect put_site(olga, PlainSite { hours: [] }).status() == 200
  })
}

test "a test has to end by closing time, unless it's unattended" with scenarios {
  with_server(() => {
    (_, ann) = open_site()
    expect check_only(ann, bursts(march("01T16:58:29"), 10)).status() == 200

    late = bursts(march("01T16:58:29.001"), 10)
    refused = check_only(ann, late)
    expect_closed_until(refused, bursts(march("02T07:00:00"), 10))
    expect refused.int_at("bands.0.busiest_hour.airtime_ms") == 10_000
    expect submit(ann, late).body == refused.body

    unattended = Asked { ..late, unattended: true }
    approved = submit(ann, unattended)
    expect approved.status() == 201
    scenarios.power_loss()
    start([])
    expect ann.get("/tests/{approved.text_at("id")}").json_at("test") == unattended.json()
  })
}

test "any other refusal comes before site_closed" with scenarios {
  with_server(() => {
    (_, ann) = open_site(PlainSite { hours: [] })
    expect outcome(submit(ann, bursts(today("08:00:00"), 1))) == "start_passed"
    expect outcome(submit(ann, bursts(today("10:00:00"), 1, hops_hz: [1]))) == "outside_bands"
    expect outcome(submit(ann, bursts(today("10:00:00"), 37))) == "over_limit"
  })
}

test "when the site is closed as tests are submitted, none is left in the closure" with scenarios {
  with_server(() => {
    (olga, ann) = open_site()
    outcomes = simulate(only: [], () => tasks.map_index(3, i => {
      if i == 0 {
        outcome(put_site(olga, usual_site_but("01T00:00:00", "02T00:00:00")))
      } else {
        outcome(submit(ann, bursts(march("01T10:00:00"), 10)))
      }
    }))

    expect outcomes == ["ok", "site_closed", "site_closed"]
      or outcomes == ["tests_in_the_way", "ok", "ok"]
  })
}

test "hours that touch at midnight act as one, and no hours leave nothing to propose"
    with scenarios {
  with_server(() => {
    friday = open_on(["fri"], "00:00", "06:00")
    (olga, ann) = open_site(PlainSite { hours: friday + open_on(["thu"], "22:00", "24:00") })
    body = bursts(march("01T22:30:00"), 2, period_ms: 3_600_000)
    expect check_only(ann, body).status() == 200

    with_gap = PlainSite { hours: friday + open_on(["thu"], "22:00", "23:59") }
    expect put_site(olga, with_gap).status() == 200
    expect_closed_until(
      check_only(ann, body),
      bursts(march("01T23:00:00"), 2, period_ms: 3_600_000),
    )

    expect put_site(olga, PlainSite { hours: [] }).status() == 200
    refused = check_only(ann, body)
    expect outcome(refused) == "site_closed" and refused.json_at("proposals") == "[]"
  })
}
