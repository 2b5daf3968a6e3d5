// Deleting a test, which frees none of the airtime that it used.
import tasks
import server/scenarios { Reply, TestClient, anonymous, move_clock, start }
import ../plain_site { ms_of }
import ../stopped_clock { Dial, StoppedDial }
import ./asked { bursts, march, submit, today }
import ./steps {
  all_data, cancel, delete, limit_g1, log_in, open_lab, outcome, test_path, with_server,
  with_stopped_clock,
}

with Dial = StoppedDial()

fn expect_gone(officer: TestClient, approved: Reply) {
  for path in ["/tests", "/tests?pending=true"] {
    expect not officer.get(path).json_at("tests").contains(approved.text_at("id"))
  }

  never_was = officer.get("/tests/nothing")
  for reply in [
    officer.get(test_path(approved)),
    cancel(officer, approved),
    delete(officer, approved),
  ] {
    expect reply.status() == 404 and reply.text_at("message") == never_was.text_at("message")
  }
}

test "an officer deletes a canceled test for good, and its engineer can't" with scenarios {
  with_server(() => {
    (olga, ann) = open_lab()
    a = submit(ann, bursts(march("01T10:00:00"), 10))
    canceled = cancel(ann, a)
    expect delete(ann, a).status() == 403 and delete(anonymous(), a).status() == 401
    expect olga.delete("/tests/nothing").status() == 404
    expect ann.get("/tests").json_at("tests") == "[{canceled.body}]"

    deleted = delete(olga, a)
    expect deleted.status() == 204 and deleted.body == ""
    expect ann.get("/tests").json_at("tests") == "[]"
    expect_gone(olga, a)

    scenarios.power_loss()
    start([])
    expect_gone(olga, a)
  })
}

test "deleting a test that has ended leaves the other tests and the bands alone" with scenarios {
  with_stopped_clock(() => {
    (_, ann) = open_lab()
    a = submit(ann, bursts(march("01T10:00:00"), 10))
    b = ann.get(test_path(submit(ann, bursts(march("05T10:00:00"), 10))))

    Dial.set_ms(ms_of(march("03T12:00:00")))
    olga = log_in("olga")
    bands = olga.get("/bands")
    expect delete(olga, a).status() == 204
    expect olga.get(each("/tests", "/tests?pending=true")).json_at("tests") == "[{b.body}]"
    expect olga.get("/bands").body == bands.body
    expect bands.int_at("bands.0.busiest_hour.airtime_ms") == 10_000
  })
}

test "a test that isn't canceled can't be deleted until its last burst ends" with scenarios {
  with_stopped_clock(() => {
    Dial.set_ms(ms_of(march("01T09:00:00")))
    (olga, ann) = open_lab()
    a = submit(ann, bursts(march("01T10:00:00"), 10))
    for now in ["01T09:00:00", "01T10:00:05", "01T10:01:30.999"] {
      Dial.set_ms(ms_of(march(now)))
      before = all_data(olga)
      refused = delete(olga, a)
      expect refused.status() == 409 and refused.text_at("error") == "still_to_run"
      expect all_data(olga) == before
    }

    Dial.set_ms(ms_of(march("01T10:01:31")))
    expect delete(olga, a).status() == 204
  })
}

test "a canceled test can't be deleted until its last begun burst ends" with scenarios {
  with_stopped_clock(() => {
    Dial.set_ms(ms_of(march("01T09:00:00")))
    (olga, ann) = open_lab()
    expect limit_g1(olga, 3_600_000).status() == 200
    long = submit(ann, bursts(march("01T10:00:00"), 1, period_ms: 28_800_000, burst_ms: 28_800_000))
    Dial.set_ms(ms_of(march("01T10:05:00")))
    canceled = cancel(ann, long)

    for now in ["01T10:05:00", "01T17:59:00", "01T17:59:59.999"] {
      Dial.set_ms(ms_of(march(now)))
      refused = delete(olga, long)
      expect refused.status() == 409 and refused.text_at("error") == "still_to_run"
      for path in ["/tests", "/tests?pending=true"] {
        expect ann.get(path).json_at("tests") == "[{canceled.body}]"
      }
    }

    Dial.set_ms(ms_of(march(each("01T18:00:00", "01T18:01:00"))))
    expect delete(olga, long).status() == 204
    expect_gone(olga, long)
  })
}

test "a deleted test's airtime keeps counting, even that of a burst that it was canceled in"
    with scenarios {
  // It's canceled during a burst, is canceled between two, or has ended.
  (now, sent) = each(("10:01:30.500", 10), ("10:01:35", 10), ("10:10:00", 30))
  with_stopped_clock(() => {
    (olga, ann) = open_lab()
    approved = submit(ann, bursts(today("10:00:00"), 30))
    Dial.set(now)
    if sent < 30 {
      expect cancel(ann, approved).int_at("canceled.bursts_begun") == sent
    }

    if now == "10:01:30.500" {
      expect outcome(delete(olga, approved)) == "still_to_run"
      Dial.set("10:01:31")
    }

    bands = ann.get("/bands")
    refused = submit(ann, bursts(today("10:20:00"), 37 - sent))
    expect outcome(refused) == "over_limit"

    expect delete(olga, approved).status() == 204
    scenarios.power_loss()
    start([])
    expect_gone(olga, approved)
    expect ann.get("/bands").body == bands.body
    expect submit(ann, bursts(today("10:20:00"), 37 - sent)).body == refused.body
    expect submit(ann, bursts(today("10:20:00"), 36 - sent)).status() == 201
    expect outcome(limit_g1(olga, 35_999)) == "over_limit"
  })
}

test "nothing of a deleted test is stored once it stops counting, and other tests stay"
    with scenarios {
  with_server(() => {
    (olga, ann) = open_lab()
    approved = ["09:10:00", "09:10:00", "10:10:00"].map(at => submit(ann, bursts(today(at), 1)))
    move_clock(80m)
    for reply in approved[1..] { expect delete(olga, reply).status() == 204 }
    expect scenarios.stored_rows("leftovers").size == 1

    start([])
    scenarios.wait(49m)
    expect scenarios.stored_rows("leftovers").size == 1
    scenarios.wait(2m)
    expect scenarios.stored_rows("leftovers").is_empty()
    expect ann.get(test_path(approved[0])).status() == 200
  })
}

test "whatever fails, an acknowledged deletion lasts, and frees no airtime" with scenarios {
  with_server(() => {
    (olga, ann) = open_lab()
    approved = List.filled_by(2, _ => submit(ann, bursts(today("09:10:00"), 18)))
    move_clock(15m)
    replies = simulate(() => tasks.map_index(2, i => delete(olga, approved[i])))

    scenarios.power_loss()
    start([])
    for i, reply in replies {
      if reply.end is :status(204) { expect_gone(olga, approved[i]) }
    }

    expect outcome(submit(ann, bursts(today("10:09:00"), 1))) == "over_limit"
  })
}

test "when a test is deleted twice as it's canceled, at most one deletion goes through"
    with scenarios {
  with_server(() => {
    (olga, ann) = open_lab()
    approved = submit(ann, bursts(today("10:00:00"), 10))
    outcomes = simulate(only: [], () => tasks.map_index(3, i => {
      outcome(if i == 0 { cancel(ann, approved) } else { delete(olga, approved) })
    }))

    expect outcomes[0] == "ok"
    if outcomes[1..].has("ok") {
      expect outcomes[1..].sorted() is ["not_found", "ok"] | ["ok", "still_to_run"]
      expect_gone(olga, approved)
    } else {
      expect outcomes[1..] == ["still_to_run", "still_to_run"]
      expect ann.get(test_path(approved)).int_at("canceled.bursts_begun") == 0
    }
  })
}
