// Why the last resort fits.
part of proposals

spec fn is_set_apart(schedule: Schedule, test: Pattern) -> Bool {
  test.period_ms >= schedule.window_ms
    and every other in schedule.patterns { other.end() + schedule.window_ms <= test.start }
}

proof fn bursts_are_within(test: Pattern, band: Band, n: Int) {
  require 0 <= n <= test.count
  claim every burst in pattern.first_in_band(test, band, n) {
    test.start <= burst.start and burst.end <= test.end()
  }

  claim pattern.first_in_band(test, band, n).size == 0
    or any number in 0..n { shares_spectrum(test.channel(number), band) }
}

proof fn all_end_by(patterns: [Pattern], band: Band, time: Int) {
  require every test in patterns { test.end() <= time }
  claim every burst in pattern.all_in_band(patterns, band) { burst.end <= time }
  decreases patterns.size

  if patterns.last() is some(last) {
    all_end_by(patterns[..patterns.size - 1], band, time)
    bursts_are_within(last, band, last.count)
  }
}

// A window can have the end of one burst and the start of the next, which add up to one at most.
proof fn one_burst_a_window(test: Pattern, band: Band, n: Int, at: Int, window_ms: Int) {
  require 0 < n <= test.count, 0 < window_ms <= test.period_ms

  spec used = airtime.airtime(pattern.first_in_band(test, band, n), at, at + window_ms)
  claim used <= min(test.burst_ms, window_ms) and used <= max(0, test.burst(n - 1).end - at)

  decreases n

  if n > 1 { one_burst_a_window(test, band, n - 1, at, window_ms) }
}

proof fn apart_keeps_limit(schedule: Schedule, apart: Pattern, with_apart: Schedule, band: Band) {
  require with_apart.patterns == schedule.patterns + [apart],
    with_apart.now == schedule.now,
    with_apart.window_ms == schedule.window_ms
  require is_set_apart(schedule, apart), schedule.keeps_limit(band)
  require every number in 0..apart.count {
    if shares_spectrum(apart.channel(number), band) {
      min(apart.burst_ms, schedule.window_ms) <= band.limit_ms
    }
  }

  claim with_apart.keeps_limit(band)

  window_ms = schedule.window_ms
  others = pattern.all_in_band(schedule.patterns, band)
  own = pattern.first_in_band(apart, band, apart.count)
  all_end_by(schedule.patterns, band, apart.start - window_ms)
  bursts_are_within(apart, band, apart.count)
  prove every at: Int {
    if airtime.is_pending(others + own, schedule.now, at, window_ms) {
      airtime.airtime(others + own, at, at + window_ms) <= band.limit_ms
    }
  } by {
    // A window that ends before the test starts is as it was. Any other has only this test in it.
    if at + window_ms > apart.start { one_burst_a_window(apart, band, apart.count, at, window_ms) }
  }
}

proof fn apart_fits(schedule: Schedule, test: Pattern, apart: Pattern, with_apart: Schedule) {
  require with_apart.patterns == schedule.patterns + [apart],
    with_apart.bands == schedule.bands,
    with_apart.now == schedule.now,
    with_apart.window_ms == schedule.window_ms
  require can_be_helped(schedule, test), is_retiming(apart, test), is_set_apart(schedule, apart)
  claim with_apart.keeps_quotas() and with_apart.is_permitted()

  prove every number in 0..test.count { apart.channel(number) == test.channel(number) }
  prove every band in schedule.bands { with_apart.keeps_limit(band) } by {
    apart_keeps_limit(schedule, apart, with_apart, band)
  }
}
