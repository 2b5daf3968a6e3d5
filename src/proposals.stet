// Alternatives to a test that's over a limit or breaks the calendar. The searches here aren't
// proved, so whatever they find is put through the schedule's own check before it's offered.
part proofs/proposals

import ./airtime
import ./curve { Curve, Peak }
import ./effort { Effort }
import ./openings { Openings }
import ./pattern { Burst, Pattern, TimeMs, is_retiming, last_ms, max_period_ms }
import ./schedule { Schedule }
import ./spectrum { Band, shares_spectrum }
import ./week

// Each search for a start or a period gets this much.
const usual_effort = Effort(50_000_000)

// How many of the site's openings are tried for a slower start.
const openings_tried = 7

// A band that the test uses, with the test's bursts in it as they were submitted. The search for
// its first burst shares the approved curve.
data Contest { limit_ms: Size, approved: Frozen<Curve>, bursts: List<Burst> }

data Search {
  test: Pattern,
  bands: List<Contest>,
  openings: Openings,
  window_ms: pattern.LengthMs,
  effort: Effort,
}

fn Search.new(schedule: Schedule, test: Pattern, effort: Effort = usual_effort) -> Search {
  claim result.test == test

  alone = [test]
  bands = schedule.bands.filter_map(band => {
    bursts = pattern.bursts_in(alone, band)
    if bursts.is_empty() { return none }

    from = test.start + 1 - schedule.window_ms
    approved = Curve(pattern.bursts_in(schedule.patterns, band), from, schedule.window_ms)
    Contest { limit_ms: band.limit_ms, approved: Frozen.of(approved), bursts }
  })

  openings = Openings(schedule.calendar, test.unattended)
  Search { test, bands, openings, window_ms: schedule.window_ms, effort }
}

// The same search, for the test's first burst alone.
fn Search.first_burst(self) -> Search {
  bands = @bands.filter_map(band => {
    if band.bursts[0].start > @test.start { return none }
    Contest { ..band, bursts: [band.bursts[0]] }
  })

  Search { ..self, test: Pattern { ..@test, count: 1 }, bands }
}

// A burst makes up to four corners.
fn Contest.test_corners(self) -> Int { 4 * @bursts.size }

// How many periods the effort pays for, if each visits every corner. It's at least the seven that
// come within one percent.
fn Search.tries(self) -> Int {
  max(7, @effort.left / (1 + @bands.sum(band => band.approved.size() + band.test_corners())))
}

fn Search.length_ms(self, period_ms: Int) -> Int { (@test.count - 1) * period_ms + @test.burst_ms }

// The longest period at which the test lasts no more than `room_ms`. It may be below its own.
fn Search.period_filling(self, room_ms: Int) -> Int {
  if room_ms < @test.burst_ms { return 0 }
  if @test.count == 1 { return max_period_ms }
  min(max_period_ms, (room_ms - @test.burst_ms) / (@test.count - 1))
}

// The test's own curve in a band, at this period, from the first window that it's in.
fn Search.curve(self, band: Contest, period_ms: Int) -> Curve {
  bursts = band.bursts.map(burst => {
    start = @test.start + (burst.start - @test.start) / @test.period_ms * period_ms
    Burst { start, end: start + @test.burst_ms }
  })

  Curve(bursts, bursts[0].start + 1 - @window_ms, @window_ms)
}

// Returns a window that's over the limit once the test is delayed, or none if it fits this band. It
// looks first from the test's window `part` on.
fn Contest.clash(self, test: Curve, delay_ms: Int, part: Int, edit effort: Effort) -> Peak? {
  curve.clash(@approved, test, delay_ms, @limit_ms, part, edit effort)
    else curve.clash(@approved, test, delay_ms, @limit_ms, test.start(), edit effort)
}

// Returns a further wait, before which the test can't be rid of this clash. The test has to fit the
// band when it has it to itself.
fn Contest.least_wait(self, test: Curve, delay_ms: Int, peak: Peak, edit effort: Effort) -> Int {
  // This part of the test has to get past the approved airtime that leaves it no room.
  for_part = @approved.next_at_most(peak.start, @limit_ms - peak.test_ms, edit effort) - peak.start
  if peak.test_ms == 0 { return for_part }

  // And this window has to be left with a quiet enough part of the test, or with none of it.
  part = peak.start - delay_ms
  for_window = part - test.last_at_most(part, max(@limit_ms - peak.approved_ms, 0), edit effort)
  max(for_part, for_window)
}

// Returns the test at this period, with the earliest start that fits.
fn Search.later_start(self, period_ms: Int) -> Pattern? {
  claim if result is some(later) { is_retiming(later, @test) }

  var effort = @effort
  @later_start_within(period_ms, edit effort)
}

// Once the effort is spent, the steps double, so the start still fits but may not be the earliest.
fn Search.later_start_within(self, period_ms: Int, edit effort: Effort) -> Pattern? {
  claim if result is some(later) { is_retiming(later, @test) }

  curves = @bands.map(band => @curve(band, period_ms))
  var clear_ms = 0  // After this delay, it shares no window with an approved test.
  for i, band in @bands {
    if curves[i].highest() > band.limit_ms { return none }
    clear_ms = max(clear_ms, band.approved.end() - curves[i].start())
  }

  // The next clash is likely to be in the same band as the last, and in the same part of the test.
  var delay_ms = 0, least_step = 1
  loop {
    start = try @openings.next_start(@test.start + delay_ms, @length_ms(period_ms), edit effort)
    delay_ms = start - @test.start
    tried_ms = delay_ms
    for i, band in @bands {
      var part = curves[i].start()
      while band.clash(curves[i], delay_ms, part, edit effort) is some(peak) {
        part = peak.start - delay_ms
        wait = band.least_wait(curves[i], delay_ms, peak, edit effort)
        delay_ms += max(wait, min(least_step, clear_ms - delay_ms))
        if effort.is_spent() and least_step < clear_ms { least_step *= 2 }
      }
    }

    if delay_ms == tried_ms { return @test.retimed(start, period_ms) }
  }
}

// Lengthens the period from `least_ms` toward `most_ms` until it fits, and then takes up to `tries`
// to close in on where it began to. It goes by steps of one percent until `fine_effort` is spent,
// and then doubles.
fn period_where(
  least_ms: Int,
  most_ms: Int,
  fine_effort: Effort,
  tries: Int,
  fits: fn(Int, edit Effort) -> Bool,
) -> Int? {
  if least_ms > most_ms { return none }

  var too_short = least_ms - 1, enough = least_ms, effort = fine_effort
  while not fits(enough, edit effort) {
    if enough == most_ms { return none }
    too_short = enough
    step = if effort.is_spent() { enough } else { max(1, enough / 100) }
    enough = min(enough + step, most_ms)
  }

  for _ in 0..tries {
    if enough - too_short == 1 { break }
    middle = (too_short + enough) / 2
    if fits(middle, edit effort) { enough = middle } else { too_short = middle }
  }

  enough
}

fn Search.fits_all(
  self,
  period_ms: Int,
  edit effort: Effort,
  fits: fn(Contest, Curve, edit Effort) -> Bool,
) -> Bool {
  for band in @bands {
    test = @curve(band, period_ms)
    effort.spend(band.test_corners())
    if not fits(band, test, edit effort) { return false }
  }

  true
}

// Returns the shortest period at which the test would fit an empty schedule. Every longer one does
// too, so doubling passes over nothing.
fn Search.period_alone(self) -> Int? {
  if @bands.any(band => min(@test.burst_ms, @window_ms) > band.limit_ms) { return none }

  // If the site ever closes, a millisecond too many may leave the test with no room at all.
  tries = if @openings.never_close() { @tries() } else { Int.max_value() }
  most_ms = @period_filling(last_ms - @test.start)
  period_where(@test.period_ms, most_ms, Effort.spent(), tries, (period_ms, effort) => {
    @fits_all(period_ms, edit effort, (band, test, _) => test.highest() <= band.limit_ms)
  })
}

fn Search.keeps_limits(self, start: TimeMs, period_ms: Int, edit effort: Effort) -> Bool {
  @fits_all(period_ms, edit effort, (band, test, effort_left) => {
    band.clash(test, start - @test.start, test.start(), edit effort_left) is none
  })
}

// Returns the test at `start`, slowed to a period of `least_ms` or more. A slower test can run into
// others that a faster one misses, so a step may pass over a period that fits.
fn Search.slower_repetition(self, start: TimeMs, least_ms: Int) -> Pattern? {
  claim if result is some(slower) { is_retiming(slower, @test) }

  // No period moves the first burst.
  var uncounted = Effort.unlimited()
  if not @first_burst().keeps_limits(start, @test.period_ms, edit uncounted) { return none }

  most_ms = @period_filling(@openings.room_at(start))
  period_ms = try period_where(least_ms, most_ms, @effort, @tries(), (tried_ms, effort) => {
    @keeps_limits(start, tried_ms, edit effort) and tried_ms > @test.period_ms
  })

  @test.retimed(start, period_ms)
}

// Returns the test at `least_ms`, with the earliest start that fits. If the site closes for good
// before the other tests are over, there may be no such start, though a slower test would fit
// beside them. So then it tries longer periods.
fn Search.later_and_slower(self, least_ms: Int) -> Pattern? {
  claim if result is some(both) { is_retiming(both, @test) }

  var found = @later_start(least_ms)
  if found is not none or @openings.never_close() { return found }

  most_ms = @period_filling(@openings.most_room_from(@test.start))
  _ = period_where(least_ms + 1, most_ms, @effort, @tries(), (period_ms, effort) => {
    effort.spend(@bands.sum(band => band.test_corners()))
    found = @later_start_within(period_ms, edit effort) else return false
    true
  })

  found
}

// Returns a later start and a slower repetition. It changes both the start and the period only if
// it finds neither of those.
fn later_or_slower(schedule: Schedule, search: Search, alone_ms: Int) -> List<Pattern> {
  claim every proposal in result { schedule.check_test(proposal) is :fits(_) }
  claim every proposal in result { is_retiming(proposal, search.test) }

  test = search.test
  var found = List<Pattern>()
  if search.later_start(test.period_ms) is some(later) { found.push(later) }
  if search.slower_repetition(test.start, alone_ms) is some(slower) { found.push(slower) }
  if found.is_empty() and search.later_and_slower(alone_ms) is some(both) { found.push(both) }

  found.filter(proposal => schedule.check_test(proposal) is :fits(_))
}

// No burst of the test is over a limit by itself.
pub spec fn each_burst_fits(schedule: Schedule, test: Pattern) -> Bool {
  every band in schedule.bands, number in 0..test.count {
    if shares_spectrum(test.channel(number), band) {
      min(test.burst_ms, schedule.window_ms) <= band.limit_ms
    }
  }
}

// At one burst a window, and starting after every closure and a window after every other test, it
// ends before the year 10000.
pub spec fn has_time_for(schedule: Schedule, test: Pattern) -> Bool {
  length_ms = (test.count - 1) * max(test.period_ms, schedule.window_ms) + test.burst_ms
  test.start + length_ms <= last_ms
    and every other in schedule.patterns { other.end() + schedule.window_ms + length_ms <= last_ms }
    and every closure in schedule.calendar.closures { closure.until.ms + length_ms <= last_ms }
}

// Waits until the closures are over and the test shares no window with another, and slows it to one
// burst a window.
fn last_resort(schedule: Schedule, test: Pattern) -> Pattern? {
  claim (result is not none) == has_time_for(schedule, test)
  claim if result is some(apart) { is_retiming(apart, test) and is_set_apart(schedule, apart) }
  claim if result is some(apart) {
    every closure in schedule.calendar.closures { closure.until.ms <= apart.start }
  }

  var start = Int(test.start)
  for other in schedule.patterns { start = max(start, other.end() + schedule.window_ms) }
  for closure in schedule.calendar.closures { start = max(start, closure.until.ms) }
  test.retimed(start, max(test.period_ms, schedule.window_ms))
}

// Whether the last resort is sure to work. Where the hours bind a test, only a search finds it
// room.
pub spec fn can_be_helped(schedule: Schedule, test: Pattern) -> Bool {
  schedule.is_eligible(test)
    and schedule.is_permitted()
    and each_burst_fits(schedule, test)
    and has_time_for(schedule, test)
    and (test.unattended or every local: Int { week.is_open(schedule.calendar.hours, local) })
}

// Returns what was found, or if that's nothing, the last resort if it fits.
fn or_last_resort(schedule: Schedule, test: Pattern, take found: List<Pattern>) -> List<Pattern> {
  claim if (old found).is_empty() {
    every apart in result {
      is_retiming(apart, test) and schedule.check_test(apart) is :fits(_)
    }
  } else {
    result == old found
  }

  claim if can_be_helped(schedule, test) { not result.is_empty() }

  if not found.is_empty() { return found }

  apart = last_resort(schedule, test) else return []
  verdict = schedule.check_test(apart)
  prove if can_be_helped(schedule, test) { verdict is :fits(_) } by {
    apart_fits(schedule, test, apart, schedule.adding(apart))
  }

  if verdict is :fits(_) { [apart] } else { [] }
}

// Looks for a slower repetition from when the first burst fits, and then from each of the next
// openings. Returns the first that it finds, if that ends before all of the other proposals.
fn slower_start(schedule: Schedule, search: Search, alone_ms: Int, others: [Pattern]) -> Pattern? {
  claim if result is some(slower) {
    is_retiming(slower, search.test) and schedule.check_test(slower) is :fits(_)
  }

  test = search.test
  to_beat = others.map(other => Int(other.end())).min() else Int.max_value()
  var start = try search.first_burst().later_start(test.period_ms)?.start
  for _ in 0..=openings_tried {
    if start + search.length_ms(alone_ms) >= to_beat { return none }

    // The test's own start has been tried.
    if start > test.start and search.slower_repetition(start, alone_ms) is some(slower) {
      is_better = slower.end() < to_beat and schedule.check_test(slower) is :fits(_)
      return if is_better { slower } else { none }
    }

    start = try search.openings.next_opening(start)
  }

  none
}

pub type Kind = later_start | slower_repetition | later_and_slower

// A proposal's kind says how it differs from the test, whichever step found it.
pub fn kind_of(proposal: Pattern, test: Pattern) -> Kind {
  match (proposal.start > test.start, proposal.period_ms > test.period_ms) {
    (_, false) => :later_start
    (false, true) => :slower_repetition
    (true, true) => :later_and_slower
  }
}

// Returns alternatives to a test that was refused for being over a limit or breaking the calendar.
// Its steps are those in README.md, under "Proposals".
pub fn propose(schedule: Schedule, test: Pattern, effort: Effort = usual_effort) -> List<Pattern> {
  claim every proposal in result { schedule.check_test(proposal) is :fits(_) }
  claim every proposal in result { is_retiming(proposal, test) }
  claim if can_be_helped(schedule, test) { not result.is_empty() }

  search = Search(schedule, test, effort)
  alone_ms = search.period_alone() else return or_last_resort(schedule, test, [])
  found = or_last_resort(schedule, test, later_or_slower(schedule, search, alone_ms))
  if found.any(proposal => kind_of(proposal, test) is :slower_repetition) { return found }

  added = slower_start(schedule, search, alone_ms, found) else return found
  found + [added]
}
