# Notes

## Open questions
None.

## Rules that must always hold
1. No approved burst that's still to be sent falls in an hour that's over its band's limit, wherever
   that hour begins, and however many people submit at once.
2. A burst counts for its whole length in every band that its channel overlaps.
3. A test that fits isn't refused for its airtime, and the busiest hour that we report is real.
4. A proposal that's sent back within a minute of its reply, with nothing else changed, is approved.
   So is one that's sent back later, up to its own start.
5. Airtime that has been used keeps counting, even if its test is canceled or deleted.
6. Only a compliance officer changes a limit or the site's calendar, and only an officer or its
   engineer cancels a test.
7. An approval that was acknowledged is never lost. Its test stays until an officer deletes it, which
   they can do only once it has ended or been canceled, and never while one of its bursts is on the
   air. Once that's acknowledged, the test is never shown again, not even by its id or after a crash.
8. Once a member has been shut out, they change nothing more.
9. At least one officer is always left who isn't shut out, however many requests arrive at once.
10. No approved test, unless it's canceled, has time still to run that the calendar forbids it, however
    many requests arrive at once.

## Other rules
- Times and lengths are whole milliseconds. A fraction gets 400 and isn't rounded, so an engineer
  rounds a shorter burst up. But a time's digits beyond the ninth decimal are ignored.
- A limit is from 0 to 3,600,000 ms, and may be used in full.
- Bands may overlap, and then each one's limit applies. A channel that only touches a band's edge
  isn't in it.
- Simultaneous bursts add up, so two devices that send for the same second use two seconds.
- The whole width of each channel has to lie in bands. A frequency that's in none is refused.
- A limit that the approved tests don't fit is refused until the officer cancels enough of them. What
  has already been sent never stops a band's `limit_ms` from being lowered, by itself.
- Bursts that were already sent may block another change to a band, in two ways. Until a test ends,
  all of its channels have to stay in bands, even one that it won't use again, so the officer sets
  that band's limit to 0 instead of removing it. And they count toward the quota, so a new or wider
  band over them can get `over_quota` until an hour after their test has ended or been canceled.
- A band's name is 1 to 64 lower-case letters, digits, dots, hyphens or underscores, and a test's is
  1 to 200 characters.
- A burst is no longer than its period, a period is at most 366 days, frequencies and widths are at
  most 3 THz, and a test ends before the year 10000. Nothing is proposed beyond those.
- A closure that lasts until the year 9999 comes under that allowance for the year 10000. The search
  still tries later starts and longer periods before the closure. But where it would otherwise settle
  for a later start or a longer period, it may then propose nothing.
- The seven openings that are tried for a slower repetition are counted from when the first burst
  fits. An opening is a moment when the test goes from being forbidden to being allowed, however
  briefly. So a closure that ends outside the hours is one only for an unattended test.
- If over a minute goes by on the clock during a search, a proposal that no longer leaves a minute to
  answer is left out. If that's all of them, the test is checked again, and gets new proposals, or
  `start_passed` if its own start has gone by.
- `busiest_hour` is chosen from the hours in which something is still to be sent, and is null if
  there are none. It includes what was already sent in that hour. Of equals, it's the earliest.
- An approved burst is taken to have been sent once its time comes. It counts against the bands as
  they are now, even one that was added since.
- An approved test is never edited. It can be canceled once, until it ends, and a burst that's on the
  air then counts whole. Its `test` and `end` still show what was approved.
- Once a test is deleted, a retry of its submission under the same `idempotency-key` gets 409
  `already_done`, and doesn't submit it again. A retry of its cancellation gets 404. So does a retry
  of the deletion, which ignores the key, since saving one can take more memory than a test frees.
- A test has at most 1,000,000 bursts and 1,000 hops. The schedule has at most 100 bands, 1,000 tests
  and 2,000,000 bursts, where a burst is counted once for each band that it's in. A test leaves
  those totals an hour after its last burst, whether or not it has been deleted.
- `over_quota`'s `test_ids` has anyone's tests, whoever asks, and is empty if none can be canceled. A
  test's size there includes the bursts that it has sent, and goes by the bands as they would have been.
- A time zone's name is case-sensitive, and may be one of IANA's old names, such as `US/Eastern`. A
  time of day has two digits on each side of its colon.
- A closure's times are whole milliseconds, from 1970 to 9999. Unlike a test's `start`, they're shown
  just as they were written, and aren't converted to UTC.
- Engineers are trusted staff, and have no quota of their own.
- An officer may shut out any other member, including another officer. One who tries to shut
  themselves out gets 403.
- When a member is shut out, their sessions end at once, and a login gets 403 `shut_out`. Their tests
  stay, and so do the bands that they set.
- There's no password reset and no way back in, not even as `OFFICER_NAME`. Such a member gets a new
  account, under another name.
- A clock that's set back is followed, since it may have been fast. Bursts after the new time then
  count as still to be sent, so if a limit was lowered since, they block other changes until their
  time has passed again. After a step of up to a minute, `/tests` keeps to the later time, so it may
  refuse a start that `/checks` accepts.
