// Alternatives to a test that's over a limit. The searches here aren't proved, so whatever they
// find is put through the schedule's own check before it's offered.
import ./curve { Curve }
import ./pattern { Pattern, is_retiming }
import ./schedule { Schedule }

// How many corners of curves a search may visit before it settles for a rougher answer.
const usual_effort = 50_000_000

// A band that the test uses.
data Contest { limit_ms: Size, approved: Curve, test: Curve }

fn contests(schedule: Schedule, test: Pattern) -> List<Contest> {
  alone = [test]
  schedule.bands.filter_map(band => {
    bursts = pattern.bursts_in(alone, band)
    from = (try bursts.first()).start + 1 - schedule.window_ms  // the first window that it's in
    Contest {
      limit_ms: band.limit_ms,
      approved: Curve(pattern.bursts_in(schedule.patterns, band), from, schedule.window_ms),
      test: Curve(bursts, from, schedule.window_ms),
    }
  })
}

fn corner_count(bands: [Contest]) -> Int {
  bands.sum(band => band.approved.size() + band.test.size())
}

// Returns 0 if the test fits this band after `delay_ms`, and otherwise a further wait before which
// it can't. The test has to fit the band when it has it to itself.
fn Contest.least_wait(self, delay_ms: Int) -> Int {
  peak = curve.peak(@approved, @test, delay_ms)
  if peak.total_ms() <= @limit_ms { return 0 }

  // This part of the test has to get past the approved airtime that leaves it no room.
  for_part = @approved.next_at_most(peak.start, @limit_ms - peak.test_ms) - peak.start
  if peak.test_ms == 0 { return for_part }

  // And this window has to be left with a quiet enough part of the test, or with none of it.
  part = peak.start - delay_ms
  for_window = part - @test.last_at_most(part, max(@limit_ms - peak.approved_ms, 0))
  max(for_part, for_window)
}

// Returns the test with the earliest start that fits. Once the effort is spent, the steps double,
// so the start still fits but may not be the earliest.
fn later_start(schedule: Schedule, test: Pattern, effort: Int) -> Pattern? {
  claim if result is some(later) { is_retiming(later, test) }

  bands = contests(schedule, test)
  if bands.any(band => band.test.highest() > band.limit_ms) { return none }

  var delay_ms = 0, least_step = 1, effort_left = effort
  loop {
    delayed = try test.retimed(test.start + delay_ms, test.period_ms)
    wait = try bands.map(band => band.least_wait(delay_ms)).max()
    if wait == 0 { return delayed }

    delay_ms += max(wait, least_step)
    effort_left -= corner_count(bands)
    if effort_left <= 0 { least_step *= 2 }
  }
}

// Returns alternatives to a test that was refused for being over a limit.
pub fn propose(schedule: Schedule, test: Pattern, effort: Int = usual_effort) -> List<Pattern> {
  claim every proposal in result { schedule.check_test(proposal) is :fits(_) }
  claim every proposal in result { is_retiming(proposal, test) }

  var found = List<Pattern>()
  if later_start(schedule, test, effort) is some(later) { found.push(later) }
  found.filter(proposal => schedule.check_test(proposal) is :fits(_))
}
