# Notes

## Open questions
SPEC.md leaves these open. Each has the safer answer for now, where there is one.

- **Do two bursts at the same moment count twice?** Yes. Airtime is added up for each test, so two
  devices that send for the same second use two seconds.
- **May a test use a frequency that's in no band?** No. The whole width of each channel has to lie
  in bands that have a limit.
- **What if a new limit is too low for the tests already approved?** The limit is refused until the
  officer cancels enough of them. No approval is withdrawn silently. What has already been sent
  never stops a band's `limit_ms` from being lowered, by itself.
- **May bursts that were already sent block another change to a band?** They can, in two ways. Until a
  test ends, all of its channels have to stay in bands, even one that it won't use again, so the
  officer sets that band's limit to 0 instead of removing it. And they count toward the quota, so a
  new or wider band over them can get `over_quota` until an hour after their test has ended or been
  canceled. The alternative is to look only at the bursts that still matter.
- **Should each engineer have a quota of their own?** They don't. One can fill the schedule with a
  test in the far future, until an officer cancels it, or hold up others' proposals with many large
  searches. And since every approved test is kept in memory for good, one who submits and cancels
  without end can fill that, at up to 10 KB a test, and then nobody can submit until it's raised.
- **Who shuts out an officer who has left?** Nobody can, so they can still change limits. Nor can a
  forgotten password be reset, or an engineer be let back in. That would take a role above officers,
  or letting them shut each other out.
- **Is the clock one of the things that can change under a proposal?** Only in one way: a test can't
  be approved once its start has passed, so a proposal lapses at its own start. One that lapses
  during the search is left out, and if they all do, the test gets `start_passed`. No time is set
  aside for the engineer to answer.
- **What if the machine's clock is set back?** We follow it, since it may have been fast. Bursts
  after the new time then count as still to be sent. So canceling frees them even if they did go out,
  and if a limit was lowered since, they block other changes until their time has passed again.
  After a step of up to a minute, `/tests` keeps to the later time, so it may refuse a start that
  `/checks` accepts. The alternative is never to follow a clock back, and then one that was a year
  fast would block every test for a year.

## Rules that must always hold
1. No approved burst that's still to be sent falls in an hour that's over its band's limit, wherever
   that hour begins, and however many people submit at once.
2. A burst counts for its whole length in every band that its channel overlaps.
3. A test that fits isn't refused for its airtime, and the busiest hour that we report is real.
4. A proposal is approved if it's submitted before anything else changes.
5. Airtime that has been used keeps counting, even if its test is canceled.
6. Only a compliance officer changes a limit, and only an officer or its engineer cancels a test.
7. An approval that was acknowledged is never lost.

## Other rules
- Times and lengths are whole milliseconds. A fraction gets 400 and isn't rounded, so an engineer
  rounds a shorter burst up.
- A limit is from 0 to 3,600,000 ms, and may be used in full.
- Bands may overlap, and then each one's limit applies. A channel that only touches a band's edge
  isn't in it.
- A band's name is 1 to 64 lower-case letters, digits, dots, hyphens or underscores, and a test's is
  1 to 200 characters.
- A burst is no longer than its period, a period is at most 366 days, frequencies and widths are at
  most 3 THz, and a test ends before the year 10000. Nothing is proposed beyond those.
- `busiest_hour` is chosen from the hours in which something is still to be sent, and is null if
  there are none. It includes what was already sent in that hour. Of equals, it's the earliest.
- An approved burst is taken to have been sent once its time comes. It counts against the bands as
  they are now, even one that was added since.
- An approved test is never edited or deleted. It can be canceled once, until it ends, and a burst
  that's on the air then counts whole. Its `test` and `end` still show what was approved.
- A test has at most 1,000,000 bursts and 1,000 hops. The schedule has at most 100 bands, 1,000 tests
  and 2,000,000 bursts, where a burst is counted once for each band that it's in. A test leaves
  those totals an hour after its last burst.
- An engineer who is shut out keeps their approved tests, until an officer cancels them.
