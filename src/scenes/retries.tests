// Requests that are sent again under the same idempotency key.
import tasks
import server/scenarios { TestClient, start }
import ./asked { bursts, submit, today }
import ./steps { cancel, delete, open_lab, with_server }

fn with_key(client: TestClient, key: Str) -> TestClient {
  client.with_header("idempotency-key", key)
}

test "whatever fails, an approval is kept and a retry isn't counted twice" with scenarios {
  with_server(() => {
    (_, ann) = open_lab()

    // Three of these just fit together, so a retry that was counted twice would be refused.
    third = bursts(today("23:00:00"), 12)
    replies = simulate(() => tasks.map_index(3, i => submit(with_key(ann, "key-{i}"), third)))

    saved = ann.get("/tests")
    for reply in replies {
      if reply.end is :status(201) { expect saved.contains(reply.text_at("id")) }
    }

    retried = tasks.map_index(3, i => submit(with_key(ann, "key-{i}"), third))
    expect retried.all(reply => reply.status() == 201)
    expect ann.get("/tests").int_at("tests.size") == 3
    expect submit(ann, bursts(today("23:00:00"), 1)).status() == 409
  })
}

test "an idempotency key that was used for another test is refused" with scenarios {
  with_server(() => {
    keyed = with_key(open_lab().1, "k")
    expect submit(keyed, bursts(today("10:00:00"), 37)).text_at("error") == "over_limit"
    expect submit(keyed, bursts(today("10:00:00"), 1)).status() == 201
    expect submit(keyed, bursts(today("10:00:00"), 2)).text_at("error") == "key_reused"
  })
}

test "a retry neither shows a deleted test nor brings it back" with scenarios {
  with_server(() => {
    (olga, ann) = open_lab()
    submitter = with_key(ann, "submit")
    canceler = with_key(ann, "cancel")
    deleter = with_key(olga, "delete")

    body = bursts(today("10:00:00"), 10)
    approved = submit(submitter, body)
    canceled = cancel(canceler, approved)
    expect submit(submitter, body).body == approved.body
    expect cancel(canceler, approved).body == canceled.body

    expect delete(deleter, approved).status() == 204
    if each(false, true) { start([]) }

    retried = submit(submitter, body)
    expect retried.status() == 409 and retried.text_at("error") == "already_done"
    expect cancel(canceler, approved).status() == 404
    expect delete(deleter, approved).status() == 404
    expect ann.get("/tests").json_at("tests") == "[]"
  })
}

test "a retry that comes while its test is being saved isn't taken for a deleted test's"
    with scenarios {
  with_server(() => {
    keyed = with_key(open_lab().1, "k")
    body = bursts(today("23:00:00"), 12)
    scenarios.set_disk_fault(:slow(100ms))
    replies = simulate(only: [], () => tasks.map_index(3, _ => submit(keyed, body)))
    expect replies.all(reply => reply.status() == 201 and reply.body == replies[0].body)
  })
}
