# Notes

## Open questions
None.

## Rules that must always hold
1. No approved burst that's still to be sent falls in an hour that's over its band's limit, wherever
   that hour begins, and however many people submit at once.
2. A burst counts for its whole length in every band that its channel overlaps.
3. A test that fits isn't refused for its airtime, and the busiest hour that we report is real.
4. A proposal that's sent back within a minute of its reply, with nothing else changed, is approved.
   So is one that's sent back later, up to its own start.
5. Airtime that has been used keeps counting, even if its test is canceled or deleted.
6. Only a compliance officer changes a limit or the site's calendar, and only an officer or its
   engineer cancels a test.
7. An approval that was acknowledged is never lost. Its test stays until an officer deletes it, which
   they can do only once it has ended or been canceled, and never while one of its bursts is on the
   air. Once that's acknowledged, the test is never shown again, not even by its id or after a crash.
8. Once a member has been shut out, they change nothing more.
9. At least one officer is always left who isn't shut out, however many requests arrive at once.
10. No approved test, unless it's canceled, has time still to run that the calendar forbids it, however
    many requests arrive at once.

## Other rules
Times and sizes:
- Times and lengths are whole milliseconds. A fraction gets 400 and isn't rounded, so an engineer
  rounds a shorter burst up. But a time's digits beyond the ninth decimal are ignored.
- Times are from 1970 to 9999, and a test ends before the year 10000. A test's `start` is shown in UTC,
  but a closure's times are shown just as they were written.
- A time zone's name is case-sensitive, and may be one of IANA's old names, such as `US/Eastern`. A
  time of day has two digits on each side of its colon.
- A test has at most 1,000,000 bursts and 1,000 hops. A burst is no longer than its period, a period
  is at most 366 days, and frequencies and widths are at most 3 THz.
- A band's name is 1 to 64 lower-case letters, digits, dots, hyphens or underscores, and a test's is
  1 to 200 characters.

Airtime:
- A limit is from 0 to 3,600,000 ms, and may be used in full.
- Bands may overlap, and then each one's limit applies. A channel that only touches a band's edge
  isn't in it.
- Simultaneous bursts add up, so two devices that send for the same second use two seconds.
- An approved burst is taken to have been sent once its time comes. It counts against the bands as
  they are now, even one that was added since.
- `busiest_hour` is chosen from the hours in which something is still to be sent, and is null if
  there are none. It includes what was already sent in that hour. Of equals, it's the earliest.
- Bursts that were already sent never stop a band's `limit_ms` from being lowered, by themselves. They
  may block another change to a band, in two ways. Until a test ends, all of its channels have to stay
  in bands, even one that it won't use again, so the officer sets that band's limit to 0 instead of
  removing it. And they count toward the quota, so a new or wider band over them can get `over_quota`
  until an hour after their test has ended or been canceled.
- A clock that's set back is followed, since it may have been fast. Bursts after the new time then
  count as still to be sent, so if a limit was lowered since, they block other changes until their
  time has passed again. After a step of up to a minute, `/tests` keeps to the later time, so it may
  refuse a start that `/checks` accepts.

Canceling and deleting:
- A burst that's on the air when its test is canceled counts whole. The test's `test` and `end` still
  show what was approved.
- `over_quota`'s `test_ids` has anyone's tests, whoever asks, and is empty if none can be canceled. A
  test's size there includes the bursts that it has sent, and goes by the bands as they would have been.
- A deletion ignores its `idempotency-key`, since saving one can take more memory than a test frees. So
  a retry of it gets 404.

Members:
- Engineers are trusted staff, and have no quota of their own.
- An officer who tries to shut themselves out gets 403.
- When a member is shut out, their sessions end at once, and a login gets 403 `shut_out`. Their tests
  stay, and so do the bands that they set.
- There's no password reset and no way back in, not even as `OFFICER_NAME`. Such a member gets a new
  account, under another name.
