// The proposals for a test that starts soon, which have to leave time to send them back.
import random
import server/scenarios { TestClient }
import ../plain_site { ms_of }
import ../stopped_clock { Dial, StoppedDial }
import ./asked {
  Asked, bursts, check_only, expect_closed_until, expect_only_proposal, march, offers, send_back,
  submit, today, written,
}
import ./steps { open_lab, open_site, outcome, with_stopped_clock }

with Dial = StoppedDial()

test "a test that fits needs no notice" with scenarios {
  begins = each("10:00:02", "10:00:00")
  with_stopped_clock(() => {
    (_, ann) = open_lab()
    Dial.set("10:00:00")
    approved = submit(ann, bursts(today(begins), 36))
    expect approved.status() == 201 and approved.json_at("test") == bursts(today(begins), 36).json()
  })
}

test "a proposal for a test at short notice is approved a minute later" with scenarios {
  with_stopped_clock(() => {
    (_, ann) = open_lab()
    Dial.set("10:00:00")
    refused = submit(ann, bursts(today("10:00:02"), 100))

    Dial.set("10:01:00")
    expect outcome(send_back(ann, refused, 0)) == "ok"
    expect_only_proposal(
      refused,
      "later_and_slower",
      bursts(today("10:02:00"), 100, period_ms: 100_000),
    )
  })
}

test "a slower repetition keeps the test's start only if that's two minutes off" with scenarios {
  with_stopped_clock(() => {
    (_, ann) = open_lab()
    slower = bursts(today("10:02:00"), 100, period_ms: 100_000)
    Dial.set("10:00:00")
    expect_only_proposal(submit(ann, bursts(today("10:02:00"), 100)), "slower_repetition", slower)
    Dial.set("10:00:00")
    expect_only_proposal(
      submit(ann, bursts(today("10:01:59.999"), 100)),
      "later_and_slower",
      slower,
    )
  })
}

test "a later start waits for the notice or for room, whichever comes last" with scenarios {
  (sent, asked, proposed) =
    each(("09:59:30", "09:59:35", "10:01:30"), ("09:50:00", "09:50:05", "10:00:10"))
  with_stopped_clock(() => {
    (_, ann) = open_lab()
    long = bursts(today("09:00:10"), 1, period_ms: 36_000, burst_ms: 36_000)
    expect submit(ann, long).status() == 201

    Dial.set(sent)
    refused = submit(ann, bursts(today(asked), 1))
    expect refused.int_at("bands.0.busiest_hour.airtime_ms") == 37_000
    expect_only_proposal(refused, "later_start", bursts(today(proposed), 1))
  })
}

test "a slower repetition that had to move is offered beside a later start" with scenarios {
  with_stopped_clock(() => {
    (_, ann) = open_lab()
    expect submit(ann, bursts(today("10:50:00"), 20)).status() == 201

    Dial.set("11:03:00")
    refused = submit(ann, bursts(today("11:03:01"), 17))
    expect refused.int_at("proposals.size") == 2
    expect refused.text_at("proposals.0.kind") == "later_start"
    expect refused.json_at("proposals.0.test") == bursts(today("11:47:20"), 17).json()
    expect refused.text_at("proposals.1.kind") == "later_and_slower"
    expect refused.json_at("proposals.1.test")
      == bursts(today("11:05:00"), 17, period_ms: 168_750).json()
  })
}

test "a proposal keeps both its notice and the hours, and is approved a minute later"
    with scenarios {
  (sent, asked, proposed) = each(
    ("01T06:59:00", "01T06:59:30", "01T07:01:00"),
    ("01T16:58:00", "01T16:59:00", "02T07:00:00"),
  )
  with_stopped_clock(() => {
    Dial.set_ms(ms_of(march(sent)))
    (_, ann) = open_site()
    expect_closed_until(submit(ann, bursts(march(asked), 10)), bursts(march(proposed), 10))

    Dial.set_ms(ms_of(march(sent)) + 60_000)
    expect submit(ann, bursts(march(proposed), 10)).status() == 201
  })
}

// What 100 bursts from `begins` get at 10:00, if the clock jumps 90 s at each point of the request.
fn answers_when_clock_jumps(client: TestClient, path: Str, begins: Str) -> List<Text> {
  var answers = Set<Text>()
  for readings in 0..20 {
    Dial.set("10:00:00")
    Dial.set_after(readings, "10:01:30")
    reply = client.post(path, bursts(today(begins), 100).json())
    is_over = outcome(reply) == "over_limit"
    answers.add(if is_over { reply.text_at("proposals.0.test.start") } else { outcome(reply) })
  }

  answers.keys().sorted()
}

test "when the clock jumps during a search, a test gets a new proposal unless its start has passed"
    with scenarios {
  path = each("/tests", "/checks")
  with_stopped_clock(() => {
    (_, ann) = open_lab()
    expect answers_when_clock_jumps(ann, path, "10:02:00")
      == ["2027-03-01T10:02:00Z", "2027-03-01T10:03:30Z"]
    expect answers_when_clock_jumps(ann, path, "10:00:02")
      == ["2027-03-01T10:02:00Z", "start_passed"]
  })
}

test "at any notice, the proposals are those for two minutes' notice, and last a minute" (seed: u32)
    with scenarios {
  with_stopped_clock(() => {
    var rng = random.new(seed)
    (_, ann) = open_lab()
    expect submit(ann, bursts(today("09:00:30"), 36, period_ms: 1000 + rng.below(5000))).status()
      == 201

    Dial.set("10:00:00")
    ten = Dial.at.ms()
    var proposed = List<Asked>()
    for _ in 0..10 {
      (count, period_ms) = (1 + rng.below(50), 1000 + rng.below(3000))
      begins = ten + rng.below(150_000)
      asked = bursts(written(begins), count, period_ms: period_ms)
      reply = check_only(ann, asked)
      if reply.status() == 200 { continue }
      expect submit(ann, asked).body == reply.body

      moved = Asked { ..asked, start: written(max(begins, ten + 120_000)) }
      if_moved = check_only(ann, moved)
      expected: List<Asked> = if if_moved.status() == 200 {
        [moved]
      } else {
        offers(if_moved).map(offer => offer.test)
      }

      expect not expected.is_empty() and offers(reply).map(offer => offer.test) == expected

      for offer in offers(reply) {
        expect ms_of(offer.test.start) >= ten + 120_000
        expect offer.kind.contains("later") == (ms_of(offer.test.start) != begins)
        expect offer.kind.contains("slower") == (offer.test.period_ms != period_ms)
        proposed.push(offer.test)
      }
    }

    Dial.set("10:01:00")
    for test in proposed { expect check_only(ann, test).status() == 200 }

    chosen = rng.choice(proposed) else return
    expect submit(ann, chosen).status() == 201
  })
}
