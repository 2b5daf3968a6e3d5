# Reviews

## 2027-01-08, at 0ab3099

One minor bug. No lost data, panic or wrong verdict was seen while the clock was right.

Tried on the built server: deleting as a stranger, an engineer and an officer; paging past deleted
tests, across a restart; retries under keys, with odd names and the largest replies; 400 races of
submitting, canceling and deleting; kills during deletions; the previous build's data; tests of a
million bursts; and filling 64 to 256 MB with small and large tests, with keys and without, and then
deleting them. 2,000 random tests in overlapping bands, around a change of the clocks, agreed with a
separate model in their verdicts, busiest hours' airtime and proposals. Scenes tried a wrong clock and
a full disk.

### Bug

1. **Minor: once the memory is half full, a retried cancellation of a deleted test can get 409.**
   - Input: start with `STET_MEMORY=128M`, and the ticket's band. As an engineer, submit and cancel
     the ticket's test A 8,000 times, with its frequency repeated 1,000 times in `hops_hz`. Submit it
     once more, and cancel it with `idempotency-key: b` (200). An officer deletes it (204). Send that
     cancellation again.
   - Right answer: 404. NOTES.md says "A retry of its cancellation gets 404", and so it does without
     the 8,000 tests.
   - What it did: 409 `already_done`, "this write was already done, and its response isn't sent again.
     Fetch the current state instead". It showed nothing of the test, and changed nothing.

### For the owner to decide

Each of these was seen. The first four are gaps that README.md or NOTES.md names, at least in part.

1. **A wrong clock can put a real hour over its limit, in two ways.** With a limit of 36 s, a test
   sends 36 s from 09:10. Another 36 s at 09:30 is then approved, making 72 s, if either:
   - the first is deleted at 09:20, and the clock runs an hour fast for 70 s and is put right. Without
     the deletion, the second is refused.
   - the clock is set back from 09:20 to 09:05, and the first is canceled.
2. **A deleted test can block a band, where nobody can see or cancel it.** With a limit of 3,600,000
   ms, enter one burst of 366 days by mistake, and cancel and delete it once it has begun. `GET /tests`
   is empty, but the limit can't be lowered, the band can't be removed, and a new test is told to
   wait a year. Canceling alone frees nothing either, but leaves the cause in the list. Likewise, a
   test that's deleted because a fast clock shows that it has just ended holds its airtime again once
   the clock is put right.
3. **Deleting makes little room if the day's idempotency keys filled the memory.** Deleting half of
   37,369 small tests that were submitted and canceled with keys made room for 2,132 more. Without
   keys, it made room for about as many as were deleted.
4. **A full memory can keep the officer from the cure.** Logins got 503 at 64 MB, and also at 112 MB
   after lowering the limit from a full 128 MB. With 112 MB full of tests of 1,000 hops, `GET /tests`
   could get 503 until `limit` was lowered to 10. No deletion was seen to get 507 for memory.
5. **With the memory full, a cancellation that has an `idempotency-key` can get 507,** even an
   officer's. Without the key it worked. README.md recommends keys, and doesn't warn of this.
6. **`already_done` doesn't always mean that the test was deleted.** With the memory as in the bug
   above, a retried submission of a large test gets it while the test is still approved, with no id.
   Only the `message` tells the two apart.

## 2027-01-08, at 0abcbe5

One trivial bug. No panic or wrong verdict was seen, and no data was lost unless its file was cut.

This looked where the review above didn't, all on the built server:

- **The calendar.** 11,960 checks in 598 zones, with closures, around changes of the clocks in five
  years from 2027 to 9998, against a separate model. They agreed in all but 13 zones, in Canada,
  Morocco, Western Sahara and Moldova. The model's zone data is older (2025b against 2026f), and those
  agreed too once it used a fixed offset, or for Moldova Romania's rules.
- **Proposals.** Beside tests that last for centuries, in hours that are barely long enough, before a
  closure for good, and sent back after a real minute and a kill.
- **Input and accounts.** Odd times, numbers, names, zones and cursors; changes of password; and
  idempotency keys that two members or two requests share.
- **Load.** 200 submissions at once near the quota of bursts, also with a stop or a shut-out among
  them. Just those that got 201 were saved.
- **The data folder.** Each file cut short, altered or removed; a second server; a link to the folder;
  and replacing it while in use.

### Bug

1. **Trivial: a fraction of a millisecond is dropped if it's under a nanosecond.**
   - Input: the ticket's band and test, with `"start": "2040-03-07T10:00:00.0000000001Z"`.
   - Right answer: 400. NOTES.md says "A fraction gets 400 and isn't rounded", and `.0001Z` gets that.
   - What it did: 201, with a start of `2040-03-07T10:00:00Z`.

### For the owner to decide

Each of these was seen. README.md or NOTES.md allows the first three. The band is the ticket's, and
times are UTC.

1. **A test can be told to wait a year, where a minute's wait and a slower period would do.** The site
   is open from 08:00 to 18:00 each day. An unattended test sends 30 s each hour, 8,760 times, from
   2040-03-01 10:00. Check the ticket's test at 07:59 the next day. Its only proposal starts on
   2041-03-01, though it fits at 08:00 with a period of 600,000 ms. `later_and_slower` isn't offered
   while there's any `later_start`, however far off.
2. **Missing a narrow run of periods can cost far more than 1%, or every proposal.** Approve 36 s every
   two hours, 1,000 times, from 2040-03-01 10:00. Check 36 s every hour, 100 times, from 11:00. A period
   of two hours fits, but `slower_repetition` has one of 83 days. If the site closes from 2,000 hours
   after 10:00 until the end of 9999, `proposals` is empty, and two hours still fits.
3. **Two light tests can block the whole laboratory for years.** Approve two tests in 2040, each of a
   million bursts of 1 ms, a second apart. A test of ten bursts tomorrow then gets `over_quota`. The
   reply doesn't say which quota is full, or which tests to cancel.
4. **After a kill, a journal that's cut short opens without its last approvals.** Approve 50 tests,
   kill the server, and cut `state.1` to 12,288 bytes, as an unfinished copy might. It starts with 39
   tests, and approves a lost test's airtime again. Its log says only that about 130 bytes weren't
   complete lines. After a clean stop, a cut journal is refused. The store documents this, but
   README.md doesn't say how to back the data up.
5. **A `from` that isn't valid gives the first page, with 200.** So it is for `from=null`, a `next`
   that's cut short, and a `next` from `pending=true` that's sent without it. A client that sends the
   last page's null back would go round for ever.
6. **A search can take longer than README.md's 4 seconds.** One took 14 to 17 s to find nothing, and
   eight at once took 37 s each on four cores. Other callers weren't held up. It had 900,000 bursts,
   and needed two bands that another test filled by turns until the site closed for good.
7. **A member's flag has two names.** It's `shut` in `GET /members`, but `disabled` in the replies to
   `POST /members`, `/login` and `/password`. README.md gives neither.
