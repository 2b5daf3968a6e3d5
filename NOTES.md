# Notes

## Open questions
SPEC.md leaves these open. Each has the safer answer for now.

- **Do two bursts at the same moment count twice?** Yes. Airtime is added up for each test, so two
  devices that send for the same second use two seconds.
- **May a test use a frequency that's in no band?** No. The whole width of each channel has to lie
  in bands that have a limit.
- **What if a new limit is too low for the tests already approved?** The limit is refused until the
  officer cancels enough of them. No approval is withdrawn silently. What has already been sent
  never blocks a limit by itself.
- **Is the clock one of the things that can change under a proposal?** Only in one way: a test can't
  be approved once its start has passed, so a proposal lapses at its own start.

## Rules that must always hold
1. No approved burst that's still to be sent falls in an hour that's over its band's limit, wherever
   that hour begins, and however many people submit at once.
2. A burst counts for its whole length in every band that its channel overlaps.
3. A test that fits isn't refused for its airtime, and the busiest hour that we report is the real one.
4. A proposal is approved if it's submitted before anything else changes.
5. Airtime that has been used keeps counting, even if its test is canceled.
6. Only a compliance officer changes a limit, and only an officer or its engineer cancels a test.
7. An approval that was acknowledged is never lost.
