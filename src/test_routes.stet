// The routes for radio tests. The airtime is everyone's, so every member sees every test.
import error
import server/http { Request, Response, SignedIn, Staff }
import server/rules
import server/saved_state
import server/verbs { Verbs }
import ./advice { Advice }
import ./paging { Wanted }
import ./pattern { Pattern }
import ./replies
import ./retries
import ./state { RadioTest, TestName, database, forget_leftovers }
import ./test_body { TestBody }
import ./test_views { TestPage, TestView, approval, test_view }

pub fn add_routes(edit router: http.Router<Text>) {
  router.write("POST /tests", submit)
  router.read("POST /checks", check_only)
  router.read("GET /tests", list)
  router.read("GET /tests/:id", show)
  router.write("POST /tests/:id/cancel", cancel)
  router.write("DELETE /tests/:id", delete)
  router.background(() => forget_leftovers())
}

// Checking and saving are one change, so two tests can't both take the same airtime. The search for
// proposals can take seconds, so it's left until after the change, when no writer has to wait.
fn submit(caller: SignedIn<Text>, request: Request, body: TestBody) -> Response {
  pattern = body.pattern()
  loop {
    if approve(caller, request, body.name, pattern) is some(response) { return response }

    // If the test fits after all, then room was made just now, and it's tried again.
    response = check_and_propose(request, body.name, pattern)
    if response.status != 200 { return response }
  }
}

// Returns none if the test is refused, and the reply needs proposals. A change can give back only a
// finished reply or an error, so it says that with `needs_proposals`, which no client ever sees.
fn approve(
  caller: SignedIn<Text>,
  request: Request,
  name: TestName,
  pattern: Pattern,
) -> Response? {
  deleted =
    error.conflict("The test was approved, and has since been deleted.", code: "already_done")
  retries.unless_deleted(none, deleted, () => database.write(request, caller, (state, tx) => {
    id = tx.new_id()
    test = RadioTest { name, pattern, engineer_id: tx.user_id, approved_at: tx.now }
    match state.approve(id, test) {
      :fits(loads) => http.json_of(201, approval(id, test, loads))
      :refused(refusal) if refusal.gets_proposals() => {
        tx.rollback()  // This lets the request write again.
        fail error.conflict(code: "needs_proposals")
      }
      :refused(refusal) => replies.refused(refusal)
    }
  })) catch error.Error { code: "needs_proposals", .. } {
    return none
  }
}

fn check_only(_: SignedIn<Text>, request: Request, body: TestBody) -> Response {
  check_and_propose(request, body.name, body.pattern())
}

// Checks the test without saving it.
fn check_and_propose(request: Request, name: TestName, pattern: Pattern) -> Response {
  // The reply is as of a time that's read after the search.
  claim before replies.advised(_, _, now) {
    last Clock.now returned latest
      and latest == now
      and after saved_state.Database.read returned _ { Clock.now called }
  }

  // If the search outlasts all of its proposals, as when the clock jumps, the test is checked
  // again.
  loop {
    began = Clock.now()
    found = database.read(request, state => Advice(state.schedule(began), pattern))
    ended = Clock.now()
    if not found.has_lapsed(ended) { return replies.advised(found, name, ended) }
  }
}

// The newest come first. With `pending`, it's just the tests that still have something to send, in
// the order that they end.
fn list(_: SignedIn<Text>, request: Request, wanted: Wanted) -> TestPage {
  cursor = wanted.cursor()
  now = Clock.now()
  database.read(request, state => {
    page = if wanted.pending {
      state.pending(now).page(cursor, wanted.limit, (id, test) => test_view(id, test))
    } else {
      state.tests.all().reversed().page(cursor, wanted.limit, (id, test) => test_view(id, test))
    }

    TestPage { tests: page.items, next: page.next.map(next => wanted.with_checksum(next)) }
  })
}

fn show(_: SignedIn<Text>, id: Str) -> TestView {
  test_view(id, error.found(database.state().tests.get(id)))
}

fn cancel(caller: SignedIn<Text>, request: Request, id: Str) -> Response {
  retries.unless_deleted(id, error.not_found(), () => {
    database.write(request, caller, (state, tx) => {
      http.json_of(200, test_view(id, state.cancel(tx, id)))
    })
  })
}

// Saving an idempotency key could take more memory than the deletion frees, and a retry is
// harmless.
fn delete(caller: Staff<Text>, request: Request, id: Str) -> Response {
  database.write(request, rules.staff(caller).ignore_idempotency_key(), (state, tx) => {
    tx.allow_when_full()
    state.delete(tx, id)
    http.empty(204)
  })
}
