// The proposals that a refused test gets. notice.tests has those for a test that starts soon.
import tasks
import server/scenarios { TestClient, move_clock }
import ../plain_site { PlainSite, open_on }
import ./asked {
  Asked, bursts, check_only, expect_closed_until, expect_only_proposal, march, offers, send_back,
  submit, today,
}
import ./steps {
  cancel, log_in, open_lab, open_site, outcome, put_band, put_site, usual_site, usual_site_but,
  with_server,
}

test "each proposal is approved when it's submitted as it stands" with scenarios {
  chosen = each(0, 1)
  with_server(() => {
    (_, ann) = open_lab()
    expect submit(ann, bursts(today("10:50:00"), 20)).status() == 201

    refused = submit(ann, bursts(today("11:05:00"), 17))
    expect refused.int_at("proposals.size") == 2
    expect refused.text_at("proposals.0.kind") == "later_start"
    expect refused.json_at("proposals.0.test") == bursts(today("11:47:20"), 17).json()
    expect refused.text_at("proposals.1.kind") == "slower_repetition"
    expect refused.json_at("proposals.1.test")
      == bursts(today("11:05:00"), 17, period_ms: 168_750).json()

    move_clock(2h)
    approved = send_back(ann, refused, chosen)
    expect approved.status() == 201 and approved.int_at("bands.0.busiest_hour.airtime_ms") == 36_000
  })
}

test "a test may need both changes, and nothing helps a burst that's too long" with scenarios {
  with_server(() => {
    (_, ann) = open_lab()
    expect submit(ann, bursts(today("10:00:00"), 36)).status() == 201

    too_long = bursts(today("10:10:00"), 1, period_ms: 40_000, burst_ms: 36_001)
    expect submit(ann, too_long).json_at("proposals") == "[]"

    refused = submit(ann, bursts(today("10:10:00"), 50))
    expect refused.int_at("proposals.size") == 1
      and refused.text_at("proposals.0.kind") == "later_and_slower"
    expect refused.json_at("proposals.0.test")
      == bursts(today("11:00:00"), 50, period_ms: 100_000).json()
    expect send_back(ann, refused, 0).status() == 201
  })
}

test "a proposal with the longest name, the most hops and the last year can be sent back"
    with scenarios {
  with_server(() => {
    olga = log_in("olga")
    expect put_band(olga, "top", 0, 3_000_000_000_000, 1000).status() == 200

    name = "\"\\\n📡".repeat(50)
    hops_hz = List.filled(1000, 2_999_999_000_000)
    body = Asked { ..bursts("9999-03-01T10:00:00.001Z", 1, hops_hz: hops_hz), name }
    expect submit(olga, body).status() == 201

    approved = send_back(olga, submit(olga, body), 0)
    expect approved.status() == 201 and approved.text_at("test.name") == name
    expect approved.text_at("test.start") == "9999-03-01T11:00:00.001Z"
  })
}

// The search in main.tests found this one, which went over the route's limit on CPU time.
test "the longest test gets a proposal" with scenarios {
  set_time_limit(120s)
  with_server(() => {
    refused = submit(open_lab().1, bursts(today("10:00:00"), 1_000_000, period_ms: 20_000))
    expect refused.status() == 409 and refused.text_at("proposals.0.kind") == "slower_repetition"
  })
}

test "unattended is shown only if it's true, and a proposal keeps it" with scenarios {
  with_server(() => {
    (_, ann) = open_lab()
    body = bursts(today("10:00:00"), 36)
    nonsense = body.json_with("unattended", each("null", "1", `"true"`))
    expect ann.post("/tests", nonsense).status() == 400
    expect ann.post("/tests", body.json_with("unattended", "false")).json_at("test") == body.json()

    refused = submit(ann, Asked { ..body, unattended: true })
    proposed = refused.json_at("proposals.0.test")
    expect proposed == bursts(today("11:00:00"), 36, unattended: true).json()
    expect send_back(ann, refused, 0).json_at("test") == proposed
    expect ann.get("/tests").json_at("tests.0.test") == proposed
  })
}

test "a test that's submitted as room is made is either approved or given a proposal"
    with scenarios {
  with_server(() => {
    (_, ann) = open_lab()
    first = submit(ann, bursts(today("10:00:00"), 36))
    replies = simulate(only: [], () => tasks.map_index(2, i => {
      if i == 0 {
        submit(ann.with_header("idempotency-key", "k"), bursts(today("10:30:00"), 1))
      } else {
        cancel(ann, first)
      }
    }))

    is_approved = replies[0].status() == 201
    expect is_approved or replies[0].int_at("proposals.size") == 1
    expect ann.get("/tests?pending=true").int_at("tests.size") == if is_approved { 1 } else { 0 }
  })
}

test "a test that's over a limit waits for the morning, unless it's unattended" with scenarios {
  with_server(() => {
    (_, ann) = open_site()
    long = bursts(march("01T16:00:00"), 1, period_ms: 36_000, burst_ms: 36_000)
    expect submit(ann, long).status() == 201

    body = bursts(march("01T16:10:00"), 10)
    expect_only_proposal(submit(ann, body), "later_start", bursts(march("02T07:00:00"), 10))

    tonight = bursts(march("01T17:00:00"), 10, unattended: true)
    expect_only_proposal(submit(ann, Asked { ..body, unattended: true }), "later_start", tonight)
    expect submit(ann, tonight).status() == 201
  })
}

test "a slower repetition moves if it would pass closing time, and may fit no day" with scenarios {
  with_server(() => {
    (_, ann) = open_site()
    for (asked, count, kind, proposed) in [
      ("01T14:00:00", 100, "slower_repetition", "01T14:00:00"),
      ("01T15:00:00", 100, "later_and_slower", "02T07:00:00"),
      ("01T15:00:00", 360, "later_and_slower", "02T07:00:00"),
    ] {
      refused = check_only(ann, bursts(march(asked), count))
      expect_only_proposal(refused, kind, bursts(march(proposed), count, period_ms: 100_000))
    }

    too_long = check_only(ann, bursts(march("01T15:00:00"), 361))
    expect outcome(too_long) == "over_limit" and too_long.json_at("proposals") == "[]"
  })
}

test "a proposal waits out a weekend, a change of the clocks and a closure" with scenarios {
  with_server(() => {
    (olga, ann) = open_site()
    friday = bursts(march("23T17:30:00"), 10)
    expect_closed_until(submit(ann, friday), bursts(march("26T06:00:00"), 10))

    expect put_site(olga, usual_site_but("26T00:00:00", "26T09:30:00")).status() == 200
    expect_closed_until(submit(ann, friday), bursts(march("26T09:30:00"), 10))

    // Neither burst is in the closure, but the gap between them is.
    expect_closed_until(
      submit(ann, bursts(march("25T23:00:00"), 2, period_ms: 43_200_000, unattended: true)),
      bursts(march("26T09:30:00"), 2, period_ms: 43_200_000, unattended: true),
    )
  })
}

// It leaves 6 s of each hour in g1.
fn year_long_test() -> Asked {
  bursts(march("01T10:00:00"), 8760, period_ms: 3_600_000, burst_ms: 30_000, unattended: true)
}

fn site_with_short_saturday() -> PlainSite {
  PlainSite { time_zone: "UTC", hours: usual_site().hours + open_on(["sat"], "08:00", "09:00") }
}

fn expect_slower_start(client: TestClient, asked: Str, proposed: Str) {
  refused = submit(client, bursts(march(asked), 10))
  expect outcome(refused) == "over_limit"
  expect offers(refused).map(offer => offer.kind) == ["later_start", "later_and_slower"]
  expect refused.json_at("proposals.0.test") == bursts("2041-03-01T09:59:00Z", 10).json()
  expect refused.json_at("proposals.1.test")
    == bursts(march(proposed), 10, period_ms: 600_000).json()
  expect send_back(client, refused, 1).status() == 201
}

test "beside a long test, one is slowed from the first opening that has room" with scenarios {
  (asked, proposed) = each(("02T07:59:00", "02T08:00:00"), ("02T17:30:00", "05T08:00:00"))
  with_server(() => {
    (_, ann) = open_site(site_with_short_saturday())
    early = submit(ann, bursts(march("02T07:59:00"), 10))
    expect_closed_until(early, bursts(march("02T08:00:00"), 10))

    expect submit(ann, year_long_test()).status() == 201
    expect_slower_start(ann, asked, proposed)
  })
}

test "beside a long test, one is slowed from when its first burst fits" with scenarios {
  with_server(() => {
    (_, ann) = open_lab()
    expect submit(ann, year_long_test()).status() == 201
    expect submit(ann, bursts(march("02T08:10:00"), 1, burst_ms: 6000)).status() == 201
    expect_slower_start(ann, "02T08:30:00", "02T09:10:00")
  })
}
