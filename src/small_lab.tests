// A laboratory that's small enough to check by counting each millisecond, and that plain check.
// It's written from SPEC.md and NOTES.md, and calls none of the code that it's compared with.
import ./pattern { Pattern }
import ./schedule { Schedule }
import ./spectrum { Band, Hz }

pub const window_ms = 20

pub type Start = Int where 0 <= it <= 60
pub type Limit = Int where 0 <= it <= window_ms
pub type Few = Int where 1 <= it <= 6
pub type Gap = Int where 0 <= it <= 15

// With a width of 20, `edge` is in both bands and the others are in one.
pub table Hop | center_hz: Hz {
  low         | 150
  edge        | 200
  high        | 250
}

pub data SmallTest {
  start: Start,
  burst_ms: Few,
  gap_ms: Gap,
  count: Few,
  hop: Hop,
  more_hops: List<Hop>,
}

pub fn SmallTest.pattern(self) -> Pattern {
  Pattern {
    start: @start,
    burst_ms: @burst_ms,
    period_ms: @burst_ms + @gap_ms,
    count: @count,
    width_hz: 20,
    hops_hz: [@hop.center_hz] + @more_hops.map(hop => hop.center_hz),
  }
}

pub fn empty_lab(lower_limit: Limit, upper_limit: Limit, now: Start = 0) -> Schedule {
  lower = Band { name: "lower", low_hz: 100, high_hz: 200, limit_ms: lower_limit }
  upper = Band { name: "upper", low_hz: 200, high_hz: 300, limit_ms: upper_limit }
  Schedule { bands: [lower, upper], patterns: [], now, window_ms }
}

// The most airtime in any window in which something is still to be sent.
pub fn plain_peak(patterns: [Pattern], band: Band, now: Int) -> Int {
  var on_air = List<Int>()  // one item for each millisecond of each burst
  for test in patterns {
    for number in 0..test.count {
      center = test.hops_hz[number % test.hops_hz.size]
      if center + test.width_hz / 2 <= band.low_hz or center - test.width_hz / 2 >= band.high_hz {
        continue
      }

      for ms in 0..test.burst_ms { on_air.push(test.start + number * test.period_ms + ms) }
    }
  }

  var peak = 0
  for to_come in on_air.filter(ms => ms >= now) {
    nearby = on_air.filter(ms => (ms - to_come).abs() < window_ms)
    for from in to_come + 1 - window_ms..=to_come {
      peak = max(peak, nearby.count(ms => from <= ms < from + window_ms))
    }
  }

  peak
}

// A small laboratory may have closures, but its hours fill the week.
pub fn plainly_fits(lab: Schedule, test: Pattern) -> Bool {
  end = test.start + (test.count - 1) * test.period_ms + test.burst_ms
  test.start >= lab.now
    and lab.calendar.closures.all(
      closure => closure.until.ms <= test.start or end <= closure.from.ms
    )
    and lab.bands.all(band => plain_peak(lab.patterns + [test], band, lab.now) <= band.limit_ms)
}
