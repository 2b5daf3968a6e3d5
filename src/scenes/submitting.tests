// Submitting and checking a test, and what its airtime counts against.
import tasks
import server/scenarios { anonymous, move_clock }
import ./asked { Asked, bursts, check_only, submit, ten_bursts, today }
import ./steps { open_g1, open_lab, with_server }

test "a limit holds in an hour that straddles the top of the hour" with scenarios {
  with_server(() => {
    (_, ann) = open_lab()
    approved = submit(ann, bursts(today("10:50:00"), 20))
    expect approved.status() == 201 and approved.int_at("bands.0.busiest_hour.airtime_ms") == 20_000
    expect approved.json_at("bands.1.busiest_hour") == "null"
    expect ann.get("/tests/{approved.text_at("id")}").json_at("test")
      == bursts(today("10:50:00"), 20).json()

    refused = submit(ann, bursts(today("11:05:00"), 17))
    expect refused.status() == 409 and refused.text_at("error") == "over_limit"
    expect refused.json_at("bands.0.busiest_hour")
      == `{"start":"2027-03-01T10:07:41.000Z","end":"2027-03-01T11:07:41.000Z","airtime_ms":37000}`

    expect submit(ann, bursts(today("11:05:00"), 16)).status() == 201
    first_page = ann.get("/tests?limit=1")
    expect first_page.int_at("tests.0.test.count") == 16
    expect ann.get("/tests?from={first_page.text_at("next")}").int_at("tests.0.test.count") == 20
    expect anonymous().get("/tests").status() == 401
  })
}

test "a burst across two bands counts whole in both" with scenarios {
  with_server(() => {
    (_, ann) = open_lab()
    approved = submit(ann, bursts(today("10:00:00"), 6, hops_hz: [868_300_000, 868_550_000]))
    expect approved.int_at("bands.0.busiest_hour.airtime_ms") == 6000
    expect approved.int_at("bands.1.busiest_hour.airtime_ms") == 3000

    refused = submit(ann, bursts(today("10:30:00"), 1, hops_hz: [868_550_000]))
    expect refused.text_at("message") == "An hour would be over the limit in g2."
  })
}

test "a test that makes no sense, is late or has no band isn't saved" with scenarios {
  with_server(() => {
    (_, ann) = open_lab()
    for body in [
      bursts(today("10:00:00"), 0),
      bursts(today("10:00:00"), 2, period_ms: 999),
      bursts(today("10:00:00"), 2, hops_hz: []),
      bursts(today("10:00:00.0000001"), 2),
      bursts(today("10:00:00"), 1_000_000, period_ms: 31_622_400_000),
      bursts("1969-03-01T10:00:00Z", 2),
    ] {
      expect submit(ann, body).status() == 400
    }

    expect ann.post("/tests", bursts(today("10:00:00"), 2).json_with("burst_ms", "0.5")).status()
      == 400
    expect submit(ann, bursts(today("08:59:59"), 2)).text_at("error") == "start_passed"
    expect submit(ann, bursts(today("10:00:00"), 2, hops_hz: [868_050_000])).text_at("error")
      == "outside_bands"
    expect ann.get("/tests").int_at("tests.size") == 0
  })
}

test "a test's name has 1 to 200 letters" with scenarios {
  with_server(() => {
    olga = open_g1()
    for (letters, status) in [(0, 400), (1, 201), (200, 201), (201, 400)] {
      expect submit(olga, Asked { ..ten_bursts(), name: "a".repeat(letters) }).status() == status
    }
  })
}

test "a start is shown in UTC, and its digits beyond the ninth decimal are ignored" with scenarios {
  with_server(() => {
    olga = open_g1()
    for start in ["2040-03-01T11:00:00+01:00", "2040-03-01T10:00:00.0000000001Z"] {
      approved = submit(olga, ten_bursts(start))
      expect approved.status() == 201 and approved.text_at("test.start") == "2040-03-01T10:00:00Z"
    }

    expect submit(olga, ten_bursts("2040-03-01T10:00:00.000000001Z")).status() == 400
  })
}

test "a check answers as a submission would, and saves nothing" with scenarios {
  with_server(() => {
    (_, ann) = open_lab()
    checked = check_only(ann, bursts(today("10:00:00"), 36))
    expect checked.status() == 200 and ann.get("/tests").int_at("tests.size") == 0
    expect checked.json_at("bands") == submit(ann, bursts(today("10:00:00"), 36)).json_at("bands")

    body = bursts(today("10:30:00"), 1)
    expect check_only(ann, body).status() == 409
    expect check_only(ann, body).body == submit(ann, body).body
  })
}

test "of tests that are submitted at once, only those that fit together are approved"
    with scenarios {
  with_server(() => {
    (_, ann) = open_lab()
    statuses = simulate(
      only: [],
      () => tasks.map_index(4, _ => submit(ann, bursts(today("10:00:00"), 15)).status()),
    )
    expect statuses.sorted() == [201, 201, 409, 409]
  })
}

// The proof of rule 1 from one change to the next supposes that the clock only goes forward.
test "when the clock is set back, a test that had ended counts again" with scenarios {
  with_server(() => {
    (_, ann) = open_lab()
    expect submit(ann, bursts(today("09:10:00"), 36)).status() == 201
    move_clock(3h)
    expect submit(ann, bursts(today("13:00:00"), 1)).status() == 201

    move_clock(-3h)
    expect submit(ann, bursts(today("09:30:00"), 1)).text_at("error") == "over_limit"
  })
}
