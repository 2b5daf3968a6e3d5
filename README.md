# Test Radio Airtime

An HTTP service for a laboratory that may transmit for only part of any hour in each frequency band.
A compliance officer enters the limits, and engineers submit tests as repeating bursts. The service
adds each test to those already approved, and finds the busiest sliding hour in each band. It then
approves the test, or proposes a later start or a slower repetition.

## Running it

    stet build
    OFFICER_NAME=olga OFFICER_PASSWORD='a long password' tmp/main

It listens on `HOST` and `PORT` (127.0.0.1:8080), and keeps its data in the folder `DATA` (data).
Starting it with another `OFFICER_NAME` adds another officer. In a second shell:

    TOKEN=$(curl -s 127.0.0.1:8080/login --json '{"name": "olga", "password": "a long password"}' |
      sed 's/.*"token":"\([^"]*\)".*/\1/')
    api() { curl -s -w '\n' -H "Authorization: Bearer $TOKEN" "127.0.0.1:8080$@"; }

    # 1% of any hour.
    api /bands/g1 -X PUT --json '{"low_hz": 868000000, "high_hz": 868600000, "limit_ms": 36000}'

    # 20 seconds just before 11:00 are approved.
    api /tests --json '{"name": "range walk", "start": "2040-03-01T10:50:00Z", "burst_ms": 1000,
      "period_ms": 10000, "count": 20, "width_hz": 125000, "hops_hz": [868100000, 868300000]}'

    # 17 more just after it aren't. It proposes starting at 11:47:20, or a period of 168,750 ms.
    api /tests --json '{"name": "antenna B", "start": "2040-03-01T11:05:00Z", "burst_ms": 1000,
      "period_ms": 10000, "count": 17, "width_hz": 125000, "hops_hz": [868500000]}'

## The API

| Route | Who | What it does |
|-|-|-|
| `POST /tests` | any member | Approves and saves a test (201), or refuses it (409) |
| `POST /checks` | any member | Answers the same way, but saves nothing, and gives 200 if it fits |
| `GET /tests` | any member | Lists the tests, newest first. `pending=true` keeps those with bursts to come. `limit` is a page's size, and `from` takes the last page's `next` |
| `GET /tests/:id` | any member | Shows one test |
| `POST /tests/:id/cancel` | its engineer, or an officer | Frees the bursts that haven't begun |
| `GET /bands` | any member | Lists the bands, each with its `busiest_hour` |
| `PUT /bands/:name`, `DELETE /bands/:name` | an officer | Sets or removes a band, unless an approved test would no longer fit (409) |
| `POST /members`, `GET /members`, `DELETE /members/:id` | an officer | Adds an engineer by `name` and `password`, lists the members, or shuts an engineer out |
| `POST /login` | anyone | Gives a `token` for a `name` and `password` |
| `POST /logout`, `POST /password` | any member | Ends the session, or changes `old_password` to `password` |
| `GET /healthz` | anyone | Says that the service is up |

A test is `count` bursts of `burst_ms`, one beginning every `period_ms` from `start`. Each is
`width_hz` wide, and is centered on the next of `hops_hz`, which repeat. Send an `idempotency-key`
header to make a retry safe.

A 409 for a test or a band has an `error` of `over_limit`, `outside_bands`, `start_passed` or
`over_quota`. With `over_limit` come the `bands` as they would have been, and for a test, its
`proposals`. Each has a `test` that can be submitted as it is, and a `kind`:

- `later_start` is the earliest start that fits, to the millisecond.
- `slower_repetition` keeps the start and the number of bursts. A shorter period may fit too, if
  it happens to thread between other tests.
- `later_and_slower` is offered if neither of those is found.

Among hundreds of thousands of bursts, or thousands of gaps that are just too short, a search may
settle for a later start or a longer period than was needed. There are no proposals if one burst is
over a limit by itself.

## What's proved, and what's tested

Proved, for all bands and patterns:

- A burst counts for its whole length in each band that its channel overlaps, and in no other.
- A band's busiest hour has the airtime that's found for it. Of the hours in which something is
  still to be sent, none has more, whichever millisecond it begins at.
- The check passes a test exactly when its start hasn't passed, every test that hasn't ended stays
  inside the bands, none of those hours is over its limit, and the quotas are kept. Counting toward
  the quotas is only tested.
- A test is saved only if that check passes, and a refused test or band changes no test or band.
- Cutting a pattern short at some time keeps exactly the bursts that had begun.
- A proposal has the same bursts and channels as the test.

Checked on every call: each proposal is no sooner and no faster than the test, and is put through
the same check before it's offered. Every change to a band or a test is checked for who may make it,
and that an approved test is only ever canceled.

Only tested: finding the stored bands and tests to check against, including for a change of a band;
that a proposal is found, and that a later start is the earliest (against a model that counts each
millisecond); reading and writing JSON; accounts; requests that arrive together; crashes, power
losses and retries. test/run.stet runs the largest tests through the built server. At the quotas in
NOTES.md, a check took up to half a second, and a search under 3 seconds and about 200 MB.
