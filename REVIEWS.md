# Reviews

## 2027-01-08, at 0ab3099

One minor bug. No lost data, panic or wrong verdict was seen while the clock was right.

Tried on the built server: deleting as a stranger, an engineer and an officer; paging past deleted
tests, across a restart; retries under keys, with odd names and the largest replies; 400 races of
submitting, canceling and deleting; kills during deletions; the previous build's data; tests of a
million bursts; and filling 64 to 256 MB with small and large tests, with keys and without, and then
deleting them. 2,000 random tests in overlapping bands, around a change of the clocks, agreed with a
separate model in their verdicts, busiest hours' airtime and proposals. Scenes tried a wrong clock and
a full disk.

### Bug

1. **Minor: once the memory is half full, a retried cancellation of a deleted test can get 409.**
   - Input: start with `STET_MEMORY=128M`, and the ticket's band. As an engineer, submit and cancel
     the ticket's test A 8,000 times, with its frequency repeated 1,000 times in `hops_hz`. Submit it
     once more, and cancel it with `idempotency-key: b` (200). An officer deletes it (204). Send that
     cancellation again.
   - Right answer: 404. NOTES.md says "A retry of its cancellation gets 404", and so it does without
     the 8,000 tests.
   - What it did: 409 `already_done`, "this write was already done, and its response isn't sent again.
     Fetch the current state instead". It showed nothing of the test, and changed nothing.

### For the owner to decide

Each of these was seen. The first four are gaps that README.md or NOTES.md names, at least in part.

1. **A wrong clock can put a real hour over its limit, in two ways.** With a limit of 36 s, a test
   sends 36 s from 09:10. Another 36 s at 09:30 is then approved, making 72 s, if either:
   - the first is deleted at 09:20, and the clock runs an hour fast for 70 s and is put right. Without
     the deletion, the second is refused.
   - the clock is set back from 09:20 to 09:05, and the first is canceled.
2. **A deleted test can block a band, where nobody can see or cancel it.** With a limit of 3,600,000
   ms, enter one burst of 366 days by mistake, and cancel and delete it once it has begun. `GET /tests`
   is empty, but the limit can't be lowered, the band can't be removed, and a new test is told to
   wait a year. Canceling alone frees nothing either, but leaves the cause in the list. Likewise, a
   test that's deleted because a fast clock shows that it has just ended holds its airtime again once
   the clock is put right.
3. **Deleting makes little room if the day's idempotency keys filled the memory.** Deleting half of
   37,369 small tests that were submitted and canceled with keys made room for 2,132 more. Without
   keys, it made room for about as many as were deleted.
4. **A full memory can keep the officer from the cure.** Logins got 503 at 64 MB, and also at 112 MB
   after lowering the limit from a full 128 MB. With 112 MB full of tests of 1,000 hops, `GET /tests`
   could get 503 until `limit` was lowered to 10. No deletion was seen to get 507 for memory.
5. **With the memory full, a cancellation that has an `idempotency-key` can get 507,** even an
   officer's. Without the key it worked. README.md recommends keys, and doesn't warn of this.
6. **`already_done` doesn't always mean that the test was deleted.** With the memory as in the bug
   above, a retried submission of a large test gets it while the test is still approved, with no id.
   Only the `message` tells the two apart.
