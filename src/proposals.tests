import random
import ./plain_site { PlainClosure, PlainSite, closed, days, open_on }
import ./small_lab { Hop, Limit, SmallTest, Start, empty_lab, plainly_fits, window_ms }
import ./spectrum { Band, hour_ms }

// A test that's refused, and the laboratory that refuses it. The tests before it were approved
// under higher limits, so what's been sent may be over today's.
data Dispute {
  lower_limit: Limit,
  upper_limit: Limit,
  earlier: List<SmallTest>,
  now: Start,
  test: SmallTest,
}

fn Dispute.set_up(self) -> (Schedule, Pattern)? {
  var lab = empty_lab(@lower_limit, @upper_limit, @now)
  for small in @earlier {
    if lab.adding(small.pattern()).check() is :fits(_) { lab.patterns.push(small.pattern()) }
  }

  test = Pattern { ..@test.pattern(), start: @now + @test.start / 4 }
  if plainly_fits(lab, test) { none } else { (lab, test) }
}

fn fits_alone(lab: Schedule, test: Pattern) -> Bool {
  plainly_fits(Schedule { ..lab, patterns: [] }, test)
}

test "the later start is the earliest that fits" (dispute: Dispute) {
  (lab, test) = dispute.set_up() else return
  var expected: Pattern? = none
  if fits_alone(lab, test) {
    var later = copy test
    while not plainly_fits(lab, later) { later.start += 1 }
    expected = later
  }

  expect Search(lab, test).later_start(test.period_ms) == expected
}

test "with no effort to spend, it still finds a start that fits" (dispute: Dispute) {
  (lab, test) = dispute.set_up() else return
  match Search(lab, test, effort: Effort.spent()).later_start(test.period_ms) {
    some(later) => expect plainly_fits(lab, later)
    none => expect not fits_alone(lab, test)
  }
}

test "a slower repetition fits, and wouldn't if it were any faster" (dispute: Dispute) {
  (lab, test) = dispute.set_up() else return
  search = Search(lab, test)
  match search.slower_repetition(test.start, search.period_alone() else test.period_ms) {
    some(slower) => {
      expect slower.start == test.start and plainly_fits(lab, slower)
      expect slower.period_ms > test.period_ms
      for period_ms in test.period_ms..slower.period_ms {
        expect not plainly_fits(lab, Pattern { ..test, period_ms })
      }
    }
    none => expect not plainly_fits(lab, Pattern { ..test, period_ms: 1000 })
  }
}

// The last resort mustn't hide a fault in a search.
fn without_last_resort(
  lab: Schedule,
  test: Pattern,
  effort: Effort = usual_effort,
) -> List<Pattern> {
  search = Search(lab, test, effort)
  later_or_slower(lab, search, search.period_alone() else return [])
}

test "there's a proposal unless a single burst is over a limit" (dispute: Dispute) {
  (lab, test) = dispute.set_up() else return
  proposals = propose(lab, test)
  expect proposals == with_plain_slower_start(lab, test, without_last_resort(lab, test))
  expect proposals.is_empty() == not fits_alone(lab, Pattern { ..test, period_ms: 1000 })
  expect proposals.all(proposal => plainly_fits(lab, proposal))
}

fn lab_with_limit(limit_ms: spectrum.LimitMs, patterns: List<Pattern>) -> Schedule {
  Schedule { bands: [Band { name: "g1", low_hz: 100, high_hz: 200, limit_ms }], patterns, now: 0 }
}

// It uses all of a limit of 1 s.
const blip = Pattern {
  start: 0,
  burst_ms: 1000,
  period_ms: 1000,
  count: 1,
  width_hz: 2,
  hops_hz: [150],
}

test "a gap between approved tests is used if it's just wide enough" {
  second_start = each(2 * hour_ms, 2 * hour_ms - 1)
  lab = lab_with_limit(1000, [blip, Pattern { ..blip, start: second_start }])
  expected = if second_start == 2 * hour_ms { hour_ms } else { second_start + hour_ms }
  expect Search(lab, blip).later_start(blip.period_ms)?.start == expected
}

test "nothing is proposed that runs into the year 10000" {
  last = Pattern { ..blip, start: pattern.last_ms - 1000 }
  expect propose(lab_with_limit(1000, [last]), last).is_empty()
}

test "a test that's too dense for any start, and can't begin on time, is both slowed and moved" {
  proposals = propose(lab_with_limit(1000, [blip]), Pattern { ..blip, count: 2 })
  expect proposals == [Pattern { ..blip, count: 2, start: hour_ms, period_ms: hour_ms }]
}

test "a test isn't slowed into the year 10000" {
  spare_ms = each(0, -1)
  test = Pattern { ..blip, count: 2, start: pattern.last_ms - hour_ms - 1000 - spare_ms }
  expected: List<Int> = if spare_ms == 0 { [hour_ms] } else { [] }
  expect propose(lab_with_limit(1000, []), test).map(slower => Int(slower.period_ms)) == expected
}

test "a rough search that would run into the year 10000 falls back on a burst an hour" {
  first = Pattern { ..blip, start: pattern.last_ms - 2 * hour_ms - 2000 }
  lab = lab_with_limit(1000, [first])
  test = Pattern { ..first, count: 2, period_ms: 1001 }  // No rough step lands on exactly an hour.
  expect without_last_resort(lab, test, effort: Effort.spent()).is_empty()
  expect propose(lab, test, effort: Effort.spent())
    == [Pattern { ..test, start: first.end() + hour_ms, period_ms: hour_ms }]
}

fn random_test(edit rng: random.Rng) -> SmallTest {
  SmallTest {
    start: rng.below(61),
    burst_ms: 1 + rng.below(4),
    gap_ms: rng.below(16),
    count: 1 + rng.below(6),
    hop: Hop.all[rng.below(3)],
    more_hops: List.filled_by(rng.below(3), _ => Hop.all[rng.below(3)]),
  }
}

fn busy_dispute(edit rng: random.Rng) -> Dispute {
  Dispute {
    lower_limit: 4 + rng.below(10),
    upper_limit: 4 + rng.below(10),
    earlier: List.filled_by(6, _ => random_test(edit rng)),
    now: rng.below(40),
    test: random_test(edit rng),
  }
}

// Generated laboratories are often empty or have no room at all, so this tries busy ones too, and
// makes sure that each kind of proposal comes up.
test "in a busy laboratory, every proposal fits and a later start is the earliest" {
  var rng = random.new(1), later_count = 0, slower_count = 0, both_count = 0
  for _ in 0..400 {
    (lab, test) = busy_dispute(edit rng).set_up() else continue
    proposals = propose(lab, test)
    expect not proposals.is_empty()
    expect proposals == with_plain_slower_start(lab, test, without_last_resort(lab, test))
    for proposal in proposals {
      expect plainly_fits(lab, proposal)
      for start in test.start..proposal.start {
        expect not plainly_fits(lab, Pattern { ..proposal, start })
      }

      if proposal.period_ms == test.period_ms {
        later_count += 1
      } else if proposal.start == test.start {
        slower_count += 1
      } else {
        both_count += 1
      }
    }
  }

  expect later_count >= 20 and slower_count >= 20 and both_count >= 20
}

test "a search that runs out of effort doesn't go further than the end of the approved tests" {
  // Each of the gaps is a millisecond too short.
  comb = Pattern { ..blip, period_ms: 2 * hour_ms - 1, count: 1000 }
  later =
    Search(lab_with_limit(1000, [comb]), blip, effort: Effort.spent()).later_start(blip.period_ms)
  expect later?.start == comb.end() + hour_ms - 1
}

test "a test of some weeks waits no longer than it has to for another" {
  approved = Pattern { ..blip, burst_ms: 400, period_ms: 480_000, count: 7000 }
  test = Pattern { ..approved, period_ms: 1_800_000, count: 700 }
  lab = lab_with_limit(3600, [approved])
  earliest = Pattern { ..test, start: 3_357_960_000 }
  expect lab.check_test(earliest) is :fits(_)
  expect propose(lab, test)[0] == earliest
}

// Up to `most` bursts, which use from 20% to 90% of a limit of 3.6 s an hour.
fn long_test(edit rng: random.Rng, most: Int) -> Pattern {
  burst_ms = [20, 100, 200, 400][rng.below(4)]
  Pattern {
    start: rng.below(8 * hour_ms),
    burst_ms,
    period_ms: burst_ms * 100_000 / (20 + rng.below(71)),
    count: 1 + rng.below(most),
    width_hz: 20,
    hops_hz: List.filled_by(1 + rng.below(3), _ => Hop.all[rng.below(3)].center_hz),
  }
}

fn fits(lab: Schedule, test: Pattern) -> Bool { lab.check_test(test) is :fits(_) }

// Two bands of 3.6 s an hour, with those of the tests that are approved.
fn real_lab(submitted: [Pattern]) -> Schedule {
  bands = empty_lab(0, 0).bands.map(band => Band { ..band, limit_ms: 3600 })
  var lab = Schedule { bands, patterns: [], now: 0 }
  for test in submitted {
    if fits(lab, test) { lab.patterns.push(test) }
  }

  lab
}

// These are too large to count each millisecond, so the schedule's proved check is the judge.
test "among thousands of bursts, no start fits before the later one" {
  set_time_limit(120s)
  var rng = random.new(1), later_count = 0
  for _ in 0..100 {
    lab = real_lab(List.filled_by(3, _ => long_test(edit rng, 10_000)))
    test = long_test(edit rng, 10_000)
    if fits(lab, test) { continue }

    later = Search(lab, test).later_start(test.period_ms) else panic("it fits by itself")
    expect fits(lab, later) and not fits(lab, Pattern { ..test, start: later.start - 1 })
    for _ in 0..10 {
      start = test.start + rng.below(later.start - test.start)
      expect not fits(lab, Pattern { ..test, start })
    }

    later_count += 1
  }

  expect later_count >= 40
}

test "a test that can be slowed and still end before a booking isn't stretched past it" {
  count = each(100, 144)  // With 144, there isn't a millisecond to spare.
  booked_week = Pattern { ..blip, start: 4 * hour_ms, period_ms: 100_000, count: 6048 }
  lab = lab_with_limit(36_000, [booked_week])
  test = Pattern { ..blip, period_ms: 10_000, count }
  expect propose(lab, test) == [Pattern { ..test, period_ms: 100_000 }]
}

test "in a laboratory of a real size, no wide run of periods fits below the slower one" {
  set_time_limit(120s)
  var rng = random.new(1), slower_count = 0
  for _ in 0..300 {
    lab = real_lab(List.filled_by(3, _ => long_test(edit rng, 300)))
    drawn = long_test(edit rng, 100)
    test = Pattern { ..drawn, start: 0, period_ms: drawn.period_ms / (1 + rng.below(10)) }
    if fits(lab, test) { continue }

    slower = propose(lab, test).first_where(proposal => proposal.start == test.start) else continue
    var period_ms = test.period_ms, run = 0
    while period_ms < slower.period_ms {
      run = if fits(lab, Pattern { ..test, period_ms }) { run + 1 } else { 0 }
      expect run < 4
      period_ms += period_ms / 100
    }

    slower_count += 1
  }

  expect slower_count >= 100
}

fn closing(lab: Schedule, closures: List<PlainClosure>) -> Schedule {
  site = PlainSite { hours: open_on(days, "00:00", "24:00"), closures }
  Schedule { ..lab, calendar: site.calendar() }
}

fn random_closures(edit rng: random.Rng) -> List<PlainClosure> {
  List.filled_by(1 + rng.below(3), _ => {
    from = rng.below(200)
    closed(from, from + 1 + rng.below(20))
  })
}

// In a small laboratory, every test and closure is over by then, unless it closes for good.
const horizon_ms = 300

fn plain_later(lab: Schedule, test: Pattern) -> Pattern? {
  for start in test.start..horizon_ms {
    if plainly_fits(lab, Pattern { ..test, start }) { return Pattern { ..test, start } }
  }

  none
}

fn plain_slower(lab: Schedule, test: Pattern) -> Pattern? {
  for period_ms in test.period_ms..horizon_ms {
    if plainly_fits(lab, Pattern { ..test, period_ms }) { return Pattern { ..test, period_ms } }
  }

  none
}

fn plain_usual(lab: Schedule, test: Pattern) -> List<Pattern> {
  found = [plain_later(lab, test), plain_slower(lab, test)].filter_map(proposal => proposal)
  if not found.is_empty() { return found }

  empty = Schedule { bands: lab.bands, patterns: [], now: lab.now, window_ms }
  alone = plain_slower(empty, test) else return []
  [plain_later(lab, alone) else return []]
}

// When the first burst alone first fits, and then each time that the site opens.
fn plain_starts(lab: Schedule, test: Pattern) -> List<Int> {
  first = plain_later(lab, Pattern { ..test, count: 1 }) else return []
  var starts: List<Int> = [first.start], was_closed = false
  for at in first.start..horizon_ms {
    is_closed = lab.calendar.closures.any(closure => closure.from.ms <= at < closure.until.ms)
    if was_closed and not is_closed { starts.push(at) }
    was_closed = is_closed
  }

  starts
}

// The first of those starts that has a slower repetition, counting from 0, and that repetition.
fn plain_slower_start(lab: Schedule, test: Pattern) -> (Int, Pattern)? {
  for i, start in plain_starts(lab, test) {
    moved = Pattern { ..test, start, period_ms: test.period_ms + 1 }
    if plain_slower(lab, moved) is some(slower) { return (i, slower) }
  }

  none
}

fn with_plain_slower_start(lab: Schedule, test: Pattern, usual: List<Pattern>) -> List<Pattern> {
  if usual.any(proposal => proposal.start == test.start) { return usual }

  (openings, slower) = plain_slower_start(lab, test) else return usual
  ends_first = usual.all(proposal => slower.end() < proposal.end())
  if openings <= 7 and ends_first { usual + [slower] } else { usual }
}

fn plain_proposals(lab: Schedule, test: Pattern) -> List<Pattern> {
  with_plain_slower_start(lab, test, plain_usual(lab, test))
}

test "among closures, the proposals are those that trying each start and period finds" {
  set_time_limit(120s)
  var rng = random.new(1), kinds = Map<(Bool, Bool), Int>()
  for _ in 0..400 {
    (open, test) = busy_dispute(edit rng).set_up() else continue
    lab = closing(open, random_closures(edit rng))
    proposals = propose(lab, test)
    expect proposals == plain_proposals(lab, test)
    for proposal in proposals {
      kinds.increment((proposal.start > test.start, proposal.period_ms > test.period_ms))
    }
  }

  expect kinds.size == 3 and kinds.all((_, count) => count >= 20)
}

test "even with no effort to spend, it finds the one period that has room in the hours" {
  site = PlainSite { time_zone: "UTC", hours: open_on(days, "08:00", "18:01") }
  lab = Schedule { ..lab_with_limit(60_000, []), calendar: site.calendar() }
  test = Pattern { ..blip, burst_ms: 60_000, period_ms: 60_001, count: 11 }
  expect propose(lab, test, effort: Effort.spent())
    == [Pattern { ..test, start: 8 * hour_ms, period_ms: hour_ms }]
}

test "if the site closes for good, a test is slowed to fit beside one that lasts until then" {
  soak = Pattern { ..blip, period_ms: 200_000, count: 180 }  // This uses half of the limit.
  lab = closing(lab_with_limit(36_000, [soak]), [
    closed(0, 2 * hour_ms),
    closed(soak.end(), last_ms),
  ])
  test = Pattern { ..blip, count: 100 }
  proposals = propose(lab, test)
  expect proposals.size == 1 and proposals[0].period_ms == 200_000 and fits(lab, proposals[0])
}

// A test that's refused, and a laboratory that has a soak, which is a long and light test.
fn beside_soak(edit rng: random.Rng, longest_period_ms: Int) -> (Schedule, Pattern)? {
  var dispute = busy_dispute(edit rng)
  dispute.earlier.truncate(1)
  (lab, test) = try dispute.set_up()

  period_ms = 5 + rng.below(longest_period_ms - 4)
  soaking = lab.adding(Pattern { ..blip, burst_ms: 1, period_ms, count: 30, width_hz: 20 })
  if soaking.check() is :fits(_) { (soaking, test) } else { none }
}

test "if the site closes for good, there's a proposal exactly when some start and period fit" {
  set_time_limit(120s)
  var rng = random.new(1), longer_count = 0, none_count = 0
  for _ in 0..1500 {
    (open, test) = beside_soak(edit rng, longest_period_ms: 14) else continue

    last_open = 80 + rng.below(60)
    lab = closing(open, random_closures(edit rng) + [closed(last_open, last_ms)])
    if not plain_usual(lab, test).is_empty() {
      expect propose(lab, test) == plain_proposals(lab, test)
      continue
    }

    var expected = List<Pattern>()
    for period_ms in test.period_ms..last_open {
      expected.push(plain_later(lab, Pattern { ..test, period_ms }) else continue)
      break
    }

    expect propose(lab, test) == with_plain_slower_start(lab, test, expected)
    if expected.is_empty() { none_count += 1 } else { longer_count += 1 }
  }

  expect longer_count >= 20 and none_count >= 20
}

test "beside a long test, the first seven openings are tried for a slower start" {
  set_time_limit(120s)
  var rng = random.new(1), openings_needed = Set<Int>()
  for _ in 0..600 {
    (open, test) = beside_soak(edit rng, longest_period_ms: 8) else continue

    // Some of these touch or overlap, and some leave less room than a burst needs.
    lab = closing(open, List.filled_by(rng.below(20), _ => {
      from = test.start + rng.below(100)
      closed(from, from + 1 + rng.below(4))
    }))

    expect propose(lab, test) == plain_proposals(lab, test)
    if plain_slower_start(lab, test) is some((openings, _)) { openings_needed.add(openings) }
  }

  expect every openings in 0..=8 { openings_needed.has(openings) }
}

test "a test that could run slowly tomorrow isn't told to wait for a month's test" (seed: u32) {
  var rng = random.new(seed)
  site = PlainSite { time_zone: "UTC", hours: open_on(days, "08:00", "18:00") }
  month = Pattern { ..blip, burst_ms: 20_000 + rng.below(12_000), period_ms: hour_ms, count: 720 }
  lab = Schedule { ..lab_with_limit(36_000, [month]), calendar: site.calendar() }
  test = Pattern { ..blip, start: rng.below(24 * hour_ms), count: 17 + rng.below(20) }

  tomorrow = Pattern { ..test, start: 32 * hour_ms, period_ms: hour_ms / 4 }
  expect not fits(lab, test) and fits(lab, tomorrow)
  expect propose(lab, test).any(proposal => proposal.end() <= tomorrow.end())
}

test "an unattended test counts only the ends of closures as openings" {
  month = Pattern { ..blip, burst_ms: 30_000, period_ms: hour_ms, count: 720 }
  reopens = 240 * hour_ms  // That's at midnight, and ten mornings on.
  site = PlainSite {
    time_zone: "UTC",
    hours: open_on(days, "08:00", "18:00"),
    closures: [closed(reopens - 1, reopens)],
  }

  lab = Schedule { ..lab_with_limit(36_000, [month]), calendar: site.calendar() }
  test = Pattern { ..blip, period_ms: 100_000, count: 2000, unattended: true }
  expect propose(lab, test)[1..] == [Pattern { ..test, start: reopens, period_ms: 600_000 }]
}

test "a slower start is added even beside another proposal that's later and slower" {
  month = Pattern { ..blip, burst_ms: 30_000, period_ms: hour_ms, count: 720 }
  lab = closing(lab_with_limit(36_000, [month]), [closed(0, 60_000)])
  test = Pattern { ..blip, count: 100 }
  proposals = propose(lab, test)
  expect proposals[0].start > 700 * hour_ms and proposals[0].period_ms == 100_000
  expect proposals[1..] == [Pattern { ..test, start: 60_000, period_ms: 600_000 }]
}

// A large search may settle for a later start than one at which the test fits as it is.
test "a slower repetition is slower even where the test would fit as it is" {
  search = Search(lab_with_limit(1000, [blip]), blip)
  expect search.slower_repetition(hour_ms, blip.period_ms)?.period_ms == blip.period_ms + 1
}
