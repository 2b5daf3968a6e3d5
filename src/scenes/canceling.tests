// Canceling a test.
import server/scenarios { move_clock }
import ./asked { bursts, submit, today }
import ./steps { add_engineer, cancel, open_lab, with_server }

test "canceling frees the bursts to come, but not those that were sent" with scenarios {
  with_server(() => {
    (_, ann) = open_lab()
    approved = submit(ann, bursts(today("09:10:00"), 36, period_ms: 60_000))
    move_clock(19m + 30s)
    expect cancel(ann, approved).int_at("canceled.bursts_begun") == 10

    move_clock(5m)
    expect cancel(ann, approved).text_at("error") == "already_canceled"
    expect submit(ann, bursts(today("09:30:00"), 27)).status() == 409
    expect submit(ann, bursts(today("09:30:00"), 26)).status() == 201
  })
}

test "an officer may cancel anyone's test until it ends, and an engineer only their own"
    with scenarios {
  with_server(() => {
    (olga, ann) = open_lab()
    first = submit(ann, bursts(today("10:00:00"), 36))
    expect cancel(add_engineer(olga, "bo"), first).status() == 403
    expect cancel(olga, first).int_at("canceled.bursts_begun") == 0

    second = submit(ann, bursts(today("10:00:00"), 36))
    move_clock(2h)
    expect cancel(olga, second).text_at("error") == "ended"
    expect olga.post("/tests/nothing/cancel", "").status() == 404
  })
}
