# Test Radio Airtime

An HTTP service for a laboratory that may transmit for only part of any hour in each frequency band.
A compliance officer enters the limits and the site's calendar, and engineers submit tests as
repeating bursts. The service adds each test to those already approved, and finds the busiest sliding
hour in each band. It approves the test if that fits and the site is open, and otherwise proposes a
later start or a slower repetition.

## Running it

    stet build
    OFFICER_NAME=olga OFFICER_PASSWORD='a long password' tmp/main

It listens on `HOST` and `PORT` (127.0.0.1:8080), and keeps its data in the folder `DATA` (data).
Starting it with another `OFFICER_NAME` adds another officer. In a second shell:

    TOKEN=$(curl -s 127.0.0.1:8080/login --json '{"name": "olga", "password": "a long password"}' |
      sed 's/.*"token":"\([^"]*\)".*/\1/')
    api() { curl -s -w '\n' -H "Authorization: Bearer $TOKEN" "127.0.0.1:8080$@"; }

    # 1% of any hour.
    api /bands/g1 -X PUT --json '{"low_hz": 868000000, "high_hz": 868600000, "limit_ms": 36000}'

    # 20 seconds just before 11:00 are approved.
    api /tests --json '{"name": "range walk", "start": "2040-03-01T10:50:00Z", "burst_ms": 1000,
      "period_ms": 10000, "count": 20, "width_hz": 125000, "hops_hz": [868100000, 868300000]}'

    # 17 more just after it aren't. It proposes starting at 11:47:20, or a period of 168,750 ms.
    api /tests --json '{"name": "antenna B", "start": "2040-03-01T11:05:00Z", "burst_ms": 1000,
      "period_ms": 10000, "count": 17, "width_hz": 125000, "hops_hz": [868500000]}'

## The API

| Route | Who | What it does |
|-|-|-|
| `POST /tests` | any member | Approves and saves a test (201), or refuses it (409) |
| `POST /checks` | any member | Answers the same way, but saves nothing, and gives 200 if it fits |
| `GET /tests` | any member | Lists the tests, newest first. `pending=true` lists just those with more to send, in the order that they end. `limit` is a page's size, and `from` takes the previous page's `next`, which is null on the last page. An empty `from` gives the first page, and any other that isn't a `next` of the same list gets 400 |
| `GET /tests/:id` | any member | Shows one test |
| `POST /tests/:id/cancel` | its engineer, or an officer | Frees the bursts that haven't begun |
| `DELETE /tests/:id` | an officer | Deletes a test that has ended, or a canceled one whose last begun burst has ended (204). Any other gets 409 `still_to_run` |
| `GET /bands` | any member | Lists the bands, each with its `busiest_hour` |
| `PUT /bands/:name`, `DELETE /bands/:name` | an officer | Sets or removes a band, unless an approved test would no longer fit (409) |
| `GET /site` | any member | Shows the site's calendar |
| `PUT /site` | an officer | Replaces the calendar, unless an approved test would break it (409) |
| `POST /members`, `GET /members`, `DELETE /members/:id` | an officer | Adds an engineer by `name` and `password`, lists the members, or shuts out any other member, including an officer, for good |
| `POST /login` | anyone | Gives a `token` for a `name` and `password` |
| `POST /logout`, `POST /password` | any member | Ends the session, or changes `old_password` to `password` |
| `GET /healthz` | anyone | Says that the service is up |

A test is `count` bursts of `burst_ms`, one beginning every `period_ms` from `start`. Each is
`width_hz` wide, and is centered on the next of `hops_hz`, which repeat.

Send an `idempotency-key` header to make a retry safe. A retry usually gets the first reply again. But
once the memory is half full it may get 409 `already_done`, even for a test that's still approved, so
**look in `GET /tests` before you submit it again.** A retried cancellation of a deleted test gets 404,
however full the memory is.

A 409 for a test or a band has an `error` of `over_limit`, `outside_bands`, `start_passed` or
`over_quota`. A test that breaks nothing but the calendar gets `site_closed`. With that or
`over_limit` come the `bands` as they would have been, and for a test, its `proposals`. Each has a
`test` that keeps the limits and the calendar and can be submitted as it is, and a `kind`:

- `later_start` is the earliest start that fits, to the millisecond.
- `slower_repetition` keeps the start and the number of bursts, and has the shortest period that
  fits, though it may miss a run of such periods that's under 1% wide.
- `later_and_slower` changes both, and is offered if neither of those is found. It has the shortest
  period that would keep the limits with no other tests, and the earliest start for that period. If
  that has no start, as when the site closes for good, longer periods are tried.

When no slower repetition is found, other starts are tried for one, in this order: the earliest, from
the test's start on, at which its first burst alone fits, and then each of the next seven times that
the site opens for it, by its hours or at a closure's end. The first start that has a slower repetition
is taken. If that ends before every other proposal, it's added last, as `later_and_slower`, even beside
another of that kind.

No proposal starts sooner than two minutes after the test was checked, which leaves a minute for the
search and a minute to send it back. If the test's own start is sooner, its proposals are worked out
as if it had asked for just that time, and if it fits then as it is, that's the only one. `kind` says
what differs from the test as it was sent, so a slower repetition that had to move is
`later_and_slower`, and may come beside a `later_start`. The verdict and the `bands` are about the
test as it was sent, and one that fits is approved at any start that hasn't passed.

Among tens of thousands of bursts, or thousands of gaps that are just too short, a search may
settle for a later start or a longer period than was needed. If the searches find nothing, the last
resort is to start after every closure and an hour after every other test, at no more than one burst
an hour. There are no proposals if one burst is over a limit by itself, or if the site is never again
open for as long as the test needs.

### A full schedule

`over_quota` comes with a `quota`, which is the first of `bands`, `tests` and `bursts` that would be
exceeded. NOTES.md has their sizes. For `bursts`, `test_ids` says what to cancel: of the tests that can
still be canceled, the ten that would count the most bursts, or all if there are fewer. The largest
comes first, and of equals, the one that was approved first.

### Deleting tests

A deleted test is in no list, and its id gets 404. Someone who's paging can go on from their last
`next`. Deleting frees no airtime: the bursts that the test sent count against the limits and the
quotas until an hour after the last of them, and are then forgotten.

### The calendar

    api /site -X PUT --json '{"time_zone": "Europe/Berlin",
      "hours": [{"day": "thu", "from": "08:00", "until": "18:00"}],
      "closures": [{"from": "2040-03-26T00:00:00Z", "until": "2040-03-26T09:30:00Z"}]}'

All three fields are required. `time_zone` is an IANA name. There are up to 50 entries of `hours`,
with days from `mon` to `sun` and times from `00:00` to `24:00`, and up to 1,000 `closures`, in a body
of up to 512 KiB. The hours repeat weekly, and go by what the local clock shows, also when it changes.
Each range includes its `from` and excludes its `until`, and ranges that touch or overlap act as one.
Until the calendar is set, the site is always open.

A test runs from its start until its last burst ends. All of that time, including the gaps, has to be
in the hours and in no closure. A test that says `"unattended": true` is free of the hours, but not of
closures.

If approved tests have time still to run that a new calendar forbids, it gets `tests_in_the_way`, and
`test_ids` lists the tests to cancel first.

## Limits

- **A search can take over half a minute.** At the quotas in NOTES.md, a check took about a second,
  during which other changes wait, and an ordinary search took up to 4 seconds. Finding that a calendar
  has no room in any year took up to 2.5 seconds. But for a test of a million bursts, each of the eight
  starts that may be tried for a slower repetition can add 2.5 seconds, and the slowest search that we
  could contrive took 37 seconds. None took more than about 250 MB.
  - Searches run side by side, and hold up no change. A request that isn't done in 60 seconds gets
    504, as two of eight such contrived searches did on four cores.
  - 40 of the largest ordinary ones at once took 2.5 GB, and one that finds no memory gets 500.
- **Canceling after the clock was set back can free bursts that did go out.** The service follows the
  clock, so it takes them as still to be sent. Their airtime can then be approved again, and a real
  hour can go over its limit. Before you cancel such a test, wait for the clock to pass those bursts.
- **A deleted test can be forgotten too soon if the clock is fast.** That happens once the clock shows
  an hour after its last burst, and setting the clock back doesn't undo it. So if you set the clock
  back after deleting tests, let no new test start until a real hour after their last burst.
- **The time zones' rules are built into the program.** If the site's country changes its clocks, build
  it again with a newer Stet. Approved tests keep their UTC times, so then send the same calendar to
  `PUT /site`, which lists any that are now outside the hours.
- **Saved tests can fill the memory.** Every approved test stays in memory until it's deleted, even if
  it's canceled, at up to 10 KB each. When the data takes three quarters of the memory limit, new tests
  get 507. To make room, have an officer clear out old tests with `DELETE /tests/:id`, which still
  works then.
  - Begin with the oldest. A test that sent in the last hour frees little until that hour is up, and
    deleting one may get 507 too if the memory is nearly 80% full, as after the limit was lowered.
    The room can take a few seconds to show, and a reply that's kept for an `idempotency-key` stays
    for its day.
  - Keep the limit at 112 MB or more, or nobody can log in while the memory is full.
  - To raise the limit, restart with a larger `STET_MEMORY`, as in `STET_MEMORY=8G`. If that isn't
    set, the limit is all of the container's or the machine's memory, so give it more of that.

## What's proved, and what's tested

The numbers are those of the rules in NOTES.md. src/ledger.stet says what the saved rows mean, by
counting each burst of every saved test, however old. A deleted test's bursts count until an hour
after the last of them.

Proved of the saved data, for every route, including any that's added later:

- No hour in which something is still to be sent is over its band's limit, whichever millisecond it
  begins at, and every test with more to send stays inside the bands (1). That's true of a new
  server, and stays true through each change and as time passes.
- No test, unless it's canceled, has a millisecond still to run that's in a closure, or that's outside
  the hours if it isn't unattended (10). That too stays true through each change and as time passes.
- Nothing changes the airtime that was used in the last hour. Older airtime no longer affects any
  check, and is dropped only when a test is deleted, or its bursts are later forgotten (5).
- Only an officer changes a band or the calendar, and only an officer or its engineer cancels a test.
  An approved test changes only by being canceled, once (6). Only an officer deletes one, and only if
  none of its bursts is on the air or still to be sent (7). These are checked as each change runs, too.
- Only an officer shuts a member out, and never themselves (9). The compiler also checks that
  nothing calls the library's functions to let a member back in, change a role or remove an account.

Proved of each operation, if there's the memory and the disk space to save it:

- A burst counts for its whole length in each band that its channel overlaps, and in no other (2).
- A test is saved exactly when its start hasn't passed, it keeps the calendar, and the saved tests
  with it would keep rule 1 and the quotas. A band is set or removed exactly when they would keep
  those two afterward. A refusal's `error` is true, it's `site_closed` only if nothing else is wrong,
  and a refusal changes no test or band (3). A new server's calendar forbids nothing.
- The quota that a refusal names is the first that would be exceeded. Two steps of finding the tests to
  cancel are proved: which tests can still be canceled, and which ten of some tests count the most
  bursts, in what order. That the reply has just those is only tested.
- A calendar is saved exactly when no test would break it from now on. Otherwise nothing changes, and
  the tests that are found in its way are just those that would.
- A band's busiest hour has the airtime that's found for it, counting all of the saved tests and any
  that's being checked. Of the hours in which something is still to be sent, none has more (3).
- Its engineer or an officer can cancel a test until it ends. That stops exactly the bursts that
  hadn't begun, and adds no airtime anywhere (5).
- An officer can delete any test that has no burst on the air or still to be sent. That frees no
  airtime, and changes no other test, no band and nothing in the calendar. A refused deletion changes
  nothing (5, 7).
- If a test is unattended or the hours fill the week, `over_limit` and `site_closed` come with at least
  one proposal, unless one burst is over a limit by itself, the last resort, with two minutes' notice,
  would run into the year 10000, or the saved tests already break rule 1. Finding a test room within
  shorter hours is only tested. If a test fits once it's given that notice, that's its only proposal.
- Each proposal starts at least two minutes after the time of its check, and at least a minute after
  the time on the clock once the search is over (4).
- A proposal's JSON, when it's read back, is just the test that was checked, with the same name,
  bursts, channels and `unattended`. A test that passed the check still does at any later time up to
  its start, if the bands, the tests and the calendar haven't changed (4).

Checked on every call: each proposal is no sooner and no faster than the test, and is put through
the same check before it's offered. The searches themselves aren't proved, and nor is it proved that
they end.

Where the proofs stop:

- They take the libraries' word for the store's tables and index, for running changes one at a time,
  for who the caller is, and for refusing a change whose caller has just been shut out. Rules 8 and 9
  rest on that.
- They don't cover a request that panics or runs out of time, memory or disk space. A full disk can
  refuse even a deletion with 507. A full memory can refuse a cancellation that has an
  `idempotency-key`, so send it again without one.
- They take the libraries' word for a time zone's offsets, and for when those change.
- They take the machine's clock to be right. If it's set back, each approval and change of a band is
  still checked against every saved test, but see Limits, above.
- They share the length of an hour, and the quotas' numbers, with the code. Tests check those.
- Rules 1, 5 and 10 aren't checked again when the data is loaded.

Only tested:

- Each route passes on what it was sent, and the time on the clock.
- The JSON of everything but a proposal's `test` is right, including how a calendar's times are read.
- A later start is the earliest, and a slower period the shortest. That's compared with a model that
  counts each millisecond, and sampled at real sizes.
- A slower repetition from a later start is added just when it should be. That's compared with the
  same model among closures, and tried in the hours with examples.
- A search finds the first room in the hours, and each opening. That's compared with a model that
  reads the local clock each minute, around its changes in seven zones.
- A test at short notice gets just the proposals that it would with two minutes' notice.
- Of equally busy hours, the earliest is reported.
- Accounts work as described. An officer can shut out another, who then stays out and changes
  nothing, even by a request that was under way (8).
- The rules hold when requests arrive together, as when officers shut each other out (9).
- An approval outlasts crashes, power losses and retries (7).
- A deleted test is never shown again, even after a crash, a power loss or a retry (7). Someone who's
  paging can go on past it.
- A damaged `next`, or one from the other list, gets 400. A real one outlasts deletions and a restart.
- A retried cancellation of a deleted test gets 404 when the memory is half full or full.
- Deleting tests makes room in a full memory (test/full_memory.stet), and their bursts are forgotten
  once they stop counting.

The whole server is also compared with a plain model, through random changes, waits and power losses.
test/run.stet and test/long_wait.stet run the largest tests and calendar through the built server.
