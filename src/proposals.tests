import ./small_lab { Limit, SmallTest, Start, empty_lab, plainly_fits, window_ms }
import ./spectrum { Band, hour_ms }

// A test that's refused, and the laboratory that refuses it. The tests before it were approved
// under higher limits, so what's been sent may be over today's.
data Dispute {
  lower_limit: Limit,
  upper_limit: Limit,
  earlier: List<SmallTest>,
  now: Start,
  test: SmallTest,
}

fn Dispute.set_up(self) -> (Schedule, Pattern)? {
  var lab = empty_lab(@lower_limit, @upper_limit, @now)
  for small in @earlier {
    if lab.adding(small.pattern()).check() is :fits(_) { lab.patterns.push(small.pattern()) }
  }

  test = Pattern { ..@test.pattern(), start: @now + @test.start / 4 }
  if plainly_fits(lab, test) { none } else { (lab, test) }
}

fn fits_alone(lab: Schedule, test: Pattern) -> Bool {
  plainly_fits(Schedule { ..lab, patterns: [] }, test)
}

test "the later start is the earliest that fits" (dispute: Dispute) {
  (lab, test) = dispute.set_up() else return
  var expected: Pattern? = none
  if fits_alone(lab, test) {
    var later = copy test
    while not plainly_fits(lab, later) { later.start += 1 }
    expected = later
  }

  expect later_start(lab, test, usual_effort) == expected
}

test "with no effort to spend, it still finds a start that fits" (dispute: Dispute) {
  (lab, test) = dispute.set_up() else return
  match later_start(lab, test, 0) {
    some(later) => expect plainly_fits(lab, later)
    none => expect not fits_alone(lab, test)
  }
}

fn lab_with_limit(limit_ms: spectrum.LimitMs, patterns: List<Pattern>) -> Schedule {
  Schedule { bands: [Band { name: "g1", low_hz: 100, high_hz: 200, limit_ms }], patterns, now: 0 }
}

// It uses all of a limit of 1 s.
const blip = Pattern {
  start: 0,
  burst_ms: 1000,
  period_ms: 1000,
  count: 1,
  width_hz: 2,
  hops_hz: [150],
}

test "a gap between approved tests is used if it's just wide enough" {
  second_start = each(2 * hour_ms, 2 * hour_ms - 1)
  lab = lab_with_limit(1000, [blip, Pattern { ..blip, start: second_start }])
  expected = if second_start == 2 * hour_ms { hour_ms } else { second_start + hour_ms }
  expect later_start(lab, blip, usual_effort)?.start == expected
}

test "nothing is proposed past the end of the calendar" {
  last = Pattern { ..blip, start: pattern.last_ms - 1000 }
  expect propose(lab_with_limit(1000, [last]), last).is_empty()
}
