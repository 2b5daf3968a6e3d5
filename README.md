# Test Radio Airtime

This is an HTTP service for a laboratory that may transmit for only part of any hour in each frequency
band. A compliance officer enters the limits and the site's calendar, and engineers submit tests as
repeating bursts. The service adds each test to those already approved, and finds the busiest sliding
hour in each band. It approves the test if that fits and the site is open, and otherwise proposes a
later start or a slower repetition.

[Try it](#try-it) first. The sections after that are [for engineers](#for-engineers),
[for officers](#for-officers) and [for operators](#for-operators), and the last says
[what's proved and what's only tested](#whats-proved-and-whats-only-tested). NOTES.md has the rules
that must always hold, and the finer points.

## Try it

Build the service, and start it with its first officer:

    stet build
    OFFICER_NAME=olga OFFICER_PASSWORD='a long password' tmp/main

In a second shell, log in, set a limit and submit two tests:

    TOKEN=$(curl -s 127.0.0.1:8080/login --json '{"name": "olga", "password": "a long password"}' |
      sed 's/.*"token":"\([^"]*\)".*/\1/')
    api() { curl -s -w '\n' -H "Authorization: Bearer $TOKEN" "127.0.0.1:8080$@"; }

    # The laboratory may use this band for 1% of any hour, which is 36 seconds.
    api /bands/g1 -X PUT --json '{"low_hz": 868000000, "high_hz": 868600000, "limit_ms": 36000}'

    # 20 seconds just before 11:00 are approved.
    api /tests --json '{"name": "range walk", "start": "2040-03-01T10:50:00Z", "burst_ms": 1000,
      "period_ms": 10000, "count": 20, "width_hz": 125000, "hops_hz": [868100000, 868300000]}'

    # 17 more just after it aren't. It proposes starting at 11:47:20, or a period of 168,750 ms.
    api /tests --json '{"name": "antenna B", "start": "2040-03-01T11:05:00Z", "burst_ms": 1000,
      "period_ms": 10000, "count": 17, "width_hz": 125000, "hops_hz": [868500000]}'

To accept a proposal, send its `test` to `/tests` just as it is.

## For engineers

Engineers and officers are both members, and any member may use these routes.

| Route | What it does |
|-|-|
| `POST /login` | Gives a `token` for a `name` and `password`. Send it as a bearer token |
| `POST /logout` | Ends the session |
| `POST /password` | Changes `old_password` to `password` |
| `POST /tests` | Approves and saves a test (201), or refuses it (409) |
| `POST /checks` | Answers the same way, but saves nothing, and gives 200 if the test fits |
| `GET /tests` | Lists the tests, a page at a time |
| `GET /tests/:id` | Shows one test |
| `POST /tests/:id/cancel` | Frees the bursts that haven't begun. Only its engineer or an officer may |
| `GET /bands` | Lists the bands, each with its `busiest_hour` |
| `GET /site` | Shows the site's calendar |

### Tests and refusals

A test is `count` bursts of `burst_ms`, one beginning every `period_ms` from `start`. Each is
`width_hz` wide, and is centered on the next of `hops_hz`, which repeat.

A test runs from its start until its last burst ends. All of that time, including the gaps, has to be
in the site's hours and in no closure. A test that says `"unattended": true` is free of the hours, but
not of closures.

An approved test is never edited. It can be canceled once, until it ends.

A refusal is a 409, whose `error` says why:

| `error` | What's wrong | What comes with it |
|-|-|-|
| `start_passed` | The start is in the past | |
| `over_quota` | The schedule would be too large | `quota`, and for `bursts`, `test_ids` |
| `outside_bands` | Part of a channel is in no band | |
| `over_limit` | Some hour would be over a band's limit | `proposals`, and the `bands` as they would have been |
| `site_closed` | The test breaks the calendar, and nothing else | `proposals`, and the `bands` as they would have been |

### Proposals

Each proposal has a `test` that keeps the limits and the calendar, and can be submitted as it is. Its
`kind` says how it differs from the test that was sent, and is `later_start`, `slower_repetition` or
`later_and_slower`. The service looks for proposals in these steps, and lists them in this order:

1. **A later start** is the earliest start that fits, to the millisecond.
2. **A slower repetition** keeps the start and the number of bursts, and has the shortest period that
   fits.
3. If it finds neither of those, it **changes both.** It takes the shortest period that would keep the
   limits with no other tests, and the earliest start for that period. If that period has no start, as
   when the site closes for good, it tries longer ones.
4. If it still has nothing, **the last resort** is to start after every closure and an hour after every
   other test, at no more than one burst an hour.
5. If no proposal so far is a slower repetition, it looks for **a slower start,** which is a slower
   repetition from a later start. That's added if it ends before every other proposal. Its kind is
   `later_and_slower`, even beside another of that kind.

For a slower start, it first tries the earliest time, from the test's start on, at which the first
burst alone fits. It then tries the next seven openings after that time, and takes the first start
that has a slower repetition. An opening is a moment when the calendar goes from forbidding the test
to allowing it, however briefly. So a closure that ends outside the hours is one only for an
unattended test.

**A proposal leaves time to send it back.** None starts sooner than two minutes after the test was
checked, which allows a minute for the search and a minute for you.

- If the test's own start is sooner than that, its proposals are worked out as if it had asked for just
  that time. If it fits then as it is, that's the only one. A slower repetition that had to move is
  `later_and_slower`, and may come beside a `later_start`.
- The verdict and the `bands` are still about the test as it was sent. One that fits is approved at any
  start that hasn't passed.
- If over a minute goes by during a search, a proposal that no longer leaves you a minute is left out.
  If that's all of them, the test is checked again. It then gets new proposals, or `start_passed` if
  its own start has gone by.

**A proposal isn't always the best that there is.**

- The search may miss a run of fitting periods that's under 1% wide. That can cost far more than 1%,
  since the next period that fits may be much longer. If the site closes for good, it can cost every
  proposal.
- Among tens of thousands of bursts, or thousands of gaps that are just too short, a search may settle
  for a later start or a longer period than was needed.
- Nothing is proposed with a period of over 366 days, or that runs into the year 10000. So if a closure
  lasts until the year 9999, a search that would have settled for something later or longer may propose
  nothing. It still tries the starts and periods before the closure.
- There are no proposals if one burst is over a limit by itself, or if the site is never again open for
  as long as the test needs.

### A full schedule

The schedule has quotas of 100 bands, 1,000 tests and 2,000,000 bursts, where a burst is counted once
for each band that it's in. A test leaves those totals an hour after its last burst.

`over_quota` names the first of `bands`, `tests` and `bursts` that would be exceeded. For `bursts`,
`test_ids` says what to cancel. Of the tests that can still be canceled, it lists the ten that would
count the most bursts, or all if there are fewer. The largest comes first, and of equals, the one that
was approved first.

### Listing tests

`GET /tests` lists the newest first. With `pending=true`, it lists just the tests that have more to
send, in the order that they end.

A page has up to 50 tests, unless you give a `limit` from 1 to 200. To get the following page, pass
this one's `next` as `from`. On the last page, `next` is null. An empty `from` gives the first page,
and any other that isn't a `next` of the same list gets 400. A `next` still works after tests have
been deleted, or the service has been restarted.

### Retries

Send an `idempotency-key` header to make a retry safe. A retry usually gets the first reply again. But
once the memory is half full it may get 409 `already_done`, even for a test that's still approved, so
**look in `GET /tests` before you submit it again.**

Once a test is deleted, a retry of its submission gets 409 `already_done`, and doesn't submit it again.
A retry of its cancellation gets 404, however full the memory is.

## For officers

| Route | What it does |
|-|-|
| `PUT /bands/:name` | Sets a band's `low_hz`, `high_hz` and `limit_ms` |
| `DELETE /bands/:name` | Removes a band |
| `PUT /site` | Replaces the site's calendar |
| `DELETE /tests/:id` | Deletes a test (204) |
| `POST /members` | Adds an engineer by `name` and `password` |
| `GET /members` | Lists the members |
| `DELETE /members/:id` | Shuts out any other member, including an officer, for good |

A band isn't set or removed if the approved tests would no longer fit. That gets 409 `over_quota`,
`outside_bands` or `over_limit`, as a test would, but with no proposals.

The flag that says whether a member is shut out is `shut` in the list, and `disabled` in other replies.

### The calendar

The site is always open until you set its calendar:

    api /site -X PUT --json '{"time_zone": "Europe/Berlin",
      "hours": [{"day": "thu", "from": "08:00", "until": "18:00"}],
      "closures": [{"from": "2040-03-26T00:00:00Z", "until": "2040-03-26T09:30:00Z"}]}'

All three fields are required. `time_zone` is an IANA name. There are up to 50 entries of `hours`,
with days from `mon` to `sun` and times from `00:00` to `24:00`, and up to 1,000 `closures`, in a body
of up to 512 KiB. The hours repeat weekly, and go by what the local clock shows, also when it changes.
Each range includes its `from` and excludes its `until`, and ranges that touch or overlap act as one.

If approved tests have time still to run that a new calendar forbids, it gets 409 `tests_in_the_way`,
and `test_ids` lists the tests to cancel first.

### Deleting tests

You can delete a test that has ended, or a canceled one whose last begun burst has ended. Any other
gets 409 `still_to_run`. A deleted test is in no list, and its id gets 404.

Deleting frees no airtime. The bursts that the test sent count against the limits and the quotas until
an hour after the last of them, and are then forgotten.

## For operators

The service listens on `HOST` and `PORT` (127.0.0.1:8080), and keeps its data in the folder `DATA`
(data). Starting it with another `OFFICER_NAME` and `OFFICER_PASSWORD` adds another officer.
`GET /healthz` tells anyone that it's up.

### Backups

**Back up the data only while the service is stopped.** After a kill, a journal that's cut short, as an
unfinished copy may be, opens without its last approvals. Their airtime can then be approved again.

### Memory

Every approved test stays in memory until it's deleted, even if it's canceled, at up to 10 KB each.
The memory is full when the data takes three quarters of the limit, and then:

- New tests get 507.
- Any change that has an `idempotency-key` can get 507, even a cancellation. Send it again without one.
- A large page of tests can get 503. Ask for a smaller `limit`.
- A login can get 503, so keep the limit at 112 MB or more. Even that may not be enough if the limit was
  lowered to it.

To make room, have an officer delete old tests, which still works then. Begin with the oldest. A test
that sent in the last hour frees little until that hour is up, and deleting one may get 507 too if the
memory is nearly 80% full, as after the limit was lowered. The room can take a few seconds to show,
and a reply that's kept for an `idempotency-key` stays for its day.

To raise the limit, restart with a larger `STET_MEMORY`, as in `STET_MEMORY=8G`. If that isn't set, the
limit is all of the container's or the machine's memory, so give it more of that.

### How long a search takes

A search can take over half a minute. At the quotas, a check took about a second, during which other
changes wait, and an ordinary search took up to 4 seconds. Finding that a calendar has no room in any
year took up to 2.5 seconds. But for a test of a million bursts, each of the eight times that may be
tried for a slower start can add 2.5 seconds, and the slowest search that we could contrive took 37
seconds. None took more than about 250 MB.

Searches run side by side, and hold up no change. A request that isn't done in 60 seconds gets 504, as
two of eight such contrived searches did on four cores. 40 of the largest ordinary ones at once took
2.5 GB, and one that finds no memory gets 500.

### The clock

- **Canceling after the clock was set back can free bursts that did go out.** The service follows the
  clock, so it takes them as still to be sent. Their airtime can then be approved again, and a real
  hour can go over its limit. Before you cancel such a test, wait for the clock to pass those bursts.
- **A deleted test can be forgotten too soon if the clock is fast.** That happens once the clock shows
  an hour after its last burst, and setting the clock back doesn't undo it. So if you set the clock
  back after deleting tests, let no new test start until a real hour after their last burst.
- **The time zones' rules are built into the program.** If the site's country changes its clocks, build
  it again with a newer Stet. Approved tests keep their UTC times, so then send the same calendar to
  `PUT /site`, which lists any that are now outside the hours.

## What's proved, and what's only tested

It's proved that nothing that's still to be sent falls in an hour that's over its limit, that no test
is left to run when the calendar forbids it, and that a test is approved exactly when it fits. It's
also proved that canceling or deleting a test frees no used airtime that still counts, and that only
the right people change a band, the calendar or a test. Every proposal is checked before it's offered.

It's only tested that a proposal is the earliest or the fastest, that most of the JSON is right, that
accounts work, and that the data outlasts a crash. The proofs take the libraries and the machine's
clock to be right.

`stet prove --thorough` runs the proofs, and `stet test --thorough --scripts` runs the tests. The
numbers below are those of the rules in NOTES.md.

### Proved

These are proved of the saved data, for every route, including any that's added later:

- No hour in which something is still to be sent is over its band's limit, whichever millisecond it
  begins at, and every test with more to send stays inside the bands (1).
- No test, unless it's canceled, has a millisecond still to run that the calendar forbids it (10). Both
  of those are true of a new server, and stay true through each change and as time passes.
- Nothing changes the airtime that was used in the last hour. Older airtime no longer affects any
  check, and is dropped only when a test is deleted, or its bursts are later forgotten (5).
- Only an officer changes a band or the calendar, and only an officer or its engineer cancels a test.
  An approved test changes only by being canceled, once (6). Only an officer deletes one, and only if
  none of its bursts is on the air or still to be sent (7). These are checked as each change runs, too.
- Only an officer shuts a member out, and never themselves (9). The compiler also checks that nothing
  calls the library's functions to let a member back in, change a role or remove an account.

These are proved of each operation, if there's the memory and the disk space to save it:

- **Approving.** A burst counts for its whole length in each band that its channel overlaps, and in no
  other (2). A test is saved exactly when its start hasn't passed, it keeps the calendar, and the saved
  tests with it would keep rule 1 and the quotas. A band is set or removed exactly when they would keep
  those two afterward (3).
- **Refusing.** A refusal's `error` is true, and it changes no test or band. It's `site_closed` only if
  nothing else is wrong. An `over_quota` refusal has the first quota that would be exceeded, and for
  `bursts`, the ten largest tests that can be canceled, largest first.
- **The busiest hour** has the airtime that's found for it, counting all of the saved tests and any
  that's being checked. Of the hours in which something is still to be sent, none has more (3).
- **A calendar** is saved exactly when no test would break it from now on. Otherwise nothing changes,
  and the tests that are found in its way are just those that would. A new server's forbids nothing.
- **Canceling.** Its engineer or an officer can cancel a test until it ends. That stops exactly the
  bursts that hadn't begun, and adds no airtime anywhere (5).
- **Deleting.** An officer can delete any test that has no burst on the air or still to be sent. That
  frees no airtime, and changes no other test, no band and nothing in the calendar. A refused deletion
  changes nothing (5, 7).
- **A proposal can be sent back** (4). It starts at least two minutes after its check, and at least a
  minute after the search is over. Its JSON reads back as just the test that was checked. A test that
  passed the check still does up to its start, if the bands, the tests and the calendar haven't changed.
- **There's a proposal** for `over_limit` and `site_closed`, if the test is unattended or the hours fill
  the week. The exceptions are that one burst is over a limit by itself, that the last resort, with two
  minutes' notice, would run into the year 10000, or that the saved tests already break rule 1. If a
  test fits once it's given that notice, that's its only proposal.

The searches for proposals aren't proved, and nor is it proved that they end. Instead, it's checked on
every call that each proposal fits, and is no sooner and no faster than the test.

### Where the proofs stop

- They take the libraries' word for the store's tables and index, for running changes one at a time,
  for who the caller is, and for refusing a change whose caller has just been shut out. Rules 8 and 9
  rest on that. They also take their word for a time zone's offsets, and for when those change.
- They don't cover a request that panics or runs out of time, memory or disk space. A full disk can
  refuse even a deletion with 507.
- They take the machine's clock to be right. If it's set back, each approval and change of a band is
  still checked against every saved test, but see [The clock](#the-clock).
- They share the length of an hour, and the quotas' numbers, with the code. Tests check those.
- Rules 1, 5 and 10 aren't checked again when the data is loaded.

### Only tested

- **Requests and replies.** Each route passes on what it was sent, and the time on the clock. The JSON
  of everything but a proposal's `test` is right, including `test_ids` and how a calendar's times are
  read. Of equally busy hours, the earliest is reported, and of equally large tests to cancel, the one
  that was approved first comes first.
- **The best proposals.** A later start is the earliest, a slower period is the shortest, and a slower
  start is added just when it should be. Those are compared with a model that counts each millisecond,
  and tried at real sizes. A test at short notice gets what it would with two minutes' notice.
- **Room in the hours.** A search finds the first room, and each opening. That's compared with a model
  that reads the local clock each minute, around its changes in seven zones.
- **Accounts** work as described. An officer can shut out another, who then stays out and changes
  nothing, even by a request that was under way (8).
- **Requests that arrive together** keep the rules, as when officers shut each other out (9).
- **Crashes, power losses and retries** lose no approval, and never show a deleted test again (7). A
  retried cancellation of a deleted test gets 404 when the memory is half full or full.
- **Paging.** A damaged `next`, or one from the other list, gets 400. A real one outlasts deletions and
  a restart.
- **Memory.** Deleting tests makes room in a full memory, and their bursts are forgotten once they stop
  counting.

The whole server is also compared with a plain model, through random changes, waits and power losses.
The scripts in test/ run the largest tests and calendar through the built server.
