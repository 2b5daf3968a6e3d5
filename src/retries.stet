// The store keeps a write's reply for its idempotency key, and that can outlast the test that the
// reply shows. A deleted test mustn't be shown again (rule 7).
import error
import json
import server/http { Response }
import ./state { database }

// Makes a write whose reply shows a test, but fails with `if_deleted` if it's a retry, and the test
// has since been deleted. `id` is the test's, if the request names it.
pub fn unless_deleted(
  id: Str?,
  if_deleted: error.Error,
  write: fn() -> Response fails error.Error,
) -> Response {
  response = write() catch e {
    // A retry fails like this if the store was too full to keep its reply.
    if e.cause is :already_done and id is some(named) and is_deleted(named) { fail if_deleted }
    fail e
  }

  if response.is_repeat and response.status < 300 and is_deleted(id_shown(response)) {
    fail if_deleted
  }

  response
}

fn is_deleted(id: Str) -> Bool { not database.state().tests.has(id) }

fn id_shown(kept: Response) -> Text {
  view = json.parse(kept.bytes() else panic("a kept reply has its bytes"))
  view.at("id").text()
}
