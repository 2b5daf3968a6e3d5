// Why a check of the recent tests answers for all of them, and why each kind of change keeps rules
// 1 and 5.
part of ledger

pub proof fn counted_is_what_is_sent(test: RadioTest, time: Int) {
  claim sends_after(test, time) == (test.counted() is some(counted) and counted.end() > time)
}

spec fn airtime_of(test: Pattern, band: Band, from: Int, to: Int) -> Int {
  airtime.airtime(pattern.first_in_band(test, band, test.count), from, to)
}

proof fn first_bursts_add_up(
  test: RadioTest,
  counted: Pattern,
  band: Band,
  n: Int,
  from: Int,
  to: Int,
) {
  require test.counted() == counted, 0 <= n <= test.pattern.count
  claim airtime.airtime(pattern.first_in_band(counted, band, min(n, counted.count)), from, to)
    == range_list(0, n).sum(number => used_by_burst(test, number, band, from, to))
}

proof fn test_adds_up(test: RadioTest, band: Band, from: Int, to: Int, since: Int) {
  require since <= from
  claim used_by(test, band, from, to)
    == if sends_after(test, since) {
      airtime_of(test.counted() else test.pattern, band, from, to)
    } else {
      0
    }

  if sends_after(test, since) and test.counted() is some(counted) {
    first_bursts_add_up(test, counted, band, test.pattern.count, from, to)
  }
}

proof fn recent_adds_up(tests: [RadioTest], band: Band, now: Int, from: Int, to: Int) {
  require now - hour_ms <= from
  claim recent(tests, now).sum(test => airtime_of(test, band, from, to))
    == used(tests, band, from, to)
  decreases tests.size

  if tests.last() is some(last) {
    recent_adds_up(tests[..tests.size - 1], band, now, from, to)
    test_adds_up(last, band, from, to, now - hour_ms)
  }
}

proof fn expansion_adds_up(patterns: [Pattern], band: Band, from: Int, to: Int) {
  claim airtime.airtime(pattern.all_in_band(patterns, band), from, to)
    == patterns.sum(test => airtime_of(test, band, from, to))
}

// The schedule is what a check of these tests has to see.
pub spec fn is_loaded(loaded: Schedule, tests: [RadioTest]) -> Bool {
  loaded.window_ms == hour_ms and is_permutation(loaded.patterns, recent(tests, loaded.now))
}

proof fn same_airtime(loaded: Schedule, tests: [RadioTest], band: Band, from: Int, to: Int) {
  require is_loaded(loaded, tests), loaded.now - hour_ms <= from
  claim airtime.airtime(pattern.all_in_band(loaded.patterns, band), from, to)
    == used(tests, band, from, to)

  expansion_adds_up(loaded.patterns, band, from, to)
  recent_adds_up(tests, band, loaded.now, from, to)
}

// An hour with more to send began less than an hour ago, so only recent tests are in it.
proof fn same_hour(loaded: Schedule, tests: [RadioTest], band: Band, at: Int) {
  require is_loaded(loaded, tests)
  claim airtime.is_pending(pattern.all_in_band(loaded.patterns, band), loaded.now, at, hour_ms)
    == has_more_to_send(tests, band, loaded.now, at)
  claim if has_more_to_send(tests, band, loaded.now, at) {
    airtime.airtime(pattern.all_in_band(loaded.patterns, band), at, at + hour_ms)
      == used(tests, band, at, at + hour_ms)
  }

  same_airtime(loaded, tests, band, max(loaded.now, at), at + hour_ms)
}

proof fn same_limit(loaded: Schedule, tests: [RadioTest], band: Band) {
  require is_loaded(loaded, tests)
  claim loaded.keeps_limit(band) == keeps_limit(tests, band, loaded.now)

  bursts = pattern.all_in_band(loaded.patterns, band)
  prove every at: Int {
    airtime.is_pending(bursts, loaded.now, at, hour_ms)
        == has_more_to_send(tests, band, loaded.now, at)
      and (not has_more_to_send(tests, band, loaded.now, at)
        or airtime.airtime(bursts, at, at + hour_ms) == used(tests, band, at, at + hour_ms))
  } by {
    same_hour(loaded, tests, band, at)
  }
}

spec fn is_inside(test: Pattern, bands: [Band], now: Int) -> Bool {
  test.end() <= now or every number in 0..test.count { lies_in(test.channel(number), bands) }
}

proof fn test_stays_inside(test: RadioTest, bands: [Band], now: Int) {
  claim stays_in_bands(test, bands, now)
    == (not sends_after(test, now - hour_ms)
      or is_inside(test.counted() else test.pattern, bands, now))
}

proof fn recent_stay_inside(tests: [RadioTest], bands: [Band], now: Int) {
  claim recent(tests, now).all(test => is_inside(test, bands, now))
    == tests.all(test => stays_in_bands(test, bands, now))
  decreases tests.size

  if tests.last() is some(last) {
    recent_stay_inside(tests[..tests.size - 1], bands, now)
    test_stays_inside(last, bands, now)
  }
}

pub proof fn same_answers(loaded: Schedule, tests: [RadioTest]) {
  require is_loaded(loaded, tests)
  claim loaded.keeps_quotas() == keeps_quotas(loaded.bands, tests, loaded.now)
  claim loaded.stays_in_bands()
    == every test in tests { stays_in_bands(test, loaded.bands, loaded.now) }
  claim every band in loaded.bands {
    loaded.keeps_limit(band) == keeps_limit(tests, band, loaded.now)
  } by {
    same_limit(loaded, tests, band)
  }

  recent_stay_inside(tests, loaded.bands, loaded.now)
}

proof fn same_busiest(loaded: Schedule, tests: [RadioTest], load: Load) {
  require is_loaded(loaded, tests), loaded.is_load(load)
  claim is_busiest(load.busiest, tests, load.band, loaded.now)

  bursts = pattern.all_in_band(loaded.patterns, load.band)
  prove every at: Int {
    airtime.is_pending(bursts, loaded.now, at, hour_ms)
        == has_more_to_send(tests, load.band, loaded.now, at)
      and (not has_more_to_send(tests, load.band, loaded.now, at)
        or airtime.airtime(bursts, at, at + hour_ms) == used(tests, load.band, at, at + hour_ms))
  } by {
    same_hour(loaded, tests, load.band, at)
  }
}

pub proof fn loads_are_real(loaded: Schedule, tests: [RadioTest], loads: [Load]) {
  require is_loaded(loaded, tests), loaded.are_loads(loads)
  claim are_real(loads, loaded.bands, tests, loaded.now)

  prove every load in loads { is_busiest(load.busiest, tests, load.band, loaded.now) } by {
    same_busiest(loaded, tests, load)
  }
}

// The right verdict on a loaded schedule is the right one on all of the tests.
pub proof fn check_is_right(loaded: Schedule, tests: [RadioTest], verdict: Verdict) {
  require is_loaded(loaded, tests), loaded.is_verdict(verdict)
  claim is_right(verdict, loaded.bands, tests, loaded.now)

  same_answers(loaded, tests)
  if verdict is :fits(loads) | :refused(:over_limit(loads)) { loads_are_real(loaded, tests, loads) }
}

pub proof fn one_more_is_loaded(
  patterns: [Pattern],
  tests: [RadioTest],
  test: RadioTest,
  now: Int,
) {
  require is_permutation(patterns, recent(tests, now)),
    test.canceled is none,
    test.pattern.start >= now
  claim is_permutation(patterns + [test.pattern], recent(tests + [test], now))

  prove sends(test, 0) and sends_after(test, now - hour_ms)
  prove recent(tests + [test], now) == recent(tests, now) + [test.pattern]
}

// A table keeps its rows in another order than the check had them in.
pub proof fn order_is_ignored(
  bands: [Band],
  tests: [RadioTest],
  same_bands: [Band],
  same_tests: [RadioTest],
  now: Int,
) {
  require every band in bands { same_bands.has(band) }, every band in same_bands { bands.has(band) }
  require is_permutation(same_tests, tests), is_permitted(bands, tests, now)
  claim is_permitted(same_bands, same_tests, now)

  prove every channel: spectrum.Channel {
    if lies_in(channel, bands) { lies_in(channel, same_bands) }
  }
}

pub spec fn is_canceled(was: RadioTest, test: RadioTest, now: Int) -> Bool {
  was.canceled is none
    and test.pattern == was.pattern
    and test.canceled is some(canceled)
    and canceled.at.ms() == now
}

proof fn canceled_test_uses(
  was: RadioTest,
  test: RadioTest,
  now: Int,
  band: Band,
  from: Int,
  to: Int,
) {
  require is_canceled(was, test, now)
  claim used_by(test, band, from, to) <= used_by(was, band, from, to)
  claim if to <= now {
    used_by(test, band, from, to) == used_by(was, band, from, to)
  }
}

proof fn canceled_tests_use(
  before: [RadioTest],
  after: [RadioTest],
  now: Int,
  band: Band,
  from: Int,
  to: Int,
) {
  require before.size == after.size,
    every i, was in before { after[i] == was or is_canceled(was, after[i], now) }
  claim used(after, band, from, to) <= used(before, band, from, to)
  claim if to <= now { used(after, band, from, to) == used(before, band, from, to) }
  decreases before.size

  if before.size > 0 {
    last = before.size - 1
    canceled_tests_use(before[..last], after[..last], now, band, from, to)
    if after[last] != before[last] {
      canceled_test_uses(before[last], after[last], now, band, from, to)
    }
  }
}

pub proof fn canceling_is_safe(bands: [Band], before: [RadioTest], after: [RadioTest], now: Int) {
  require before.size == after.size,
    every i, was in before { after[i] == was or is_canceled(was, after[i], now) }
  claim adds_nothing(before, after) and keeps_past(before, after, now)
  claim if is_permitted(bands, before, now) { is_permitted(bands, after, now) }

  prove every band: Band, from: Int, to: Int {
    used(after, band, from, to) <= used(before, band, from, to)
      and (to > now or used(after, band, from, to) == used(before, band, from, to))
  } by {
    canceled_tests_use(before, after, now, band, from, to)
  }

  if is_permitted(bands, before, now) {
    prove every band in bands { keeps_limit(after, band, now) } by {
      prove every at: Int {
        if has_more_to_send(after, band, now, at) {
          used(after, band, at, at + hour_ms) <= band.limit_ms
        }
      } by {
        canceled_tests_use(before, after, now, band, max(now, at), at + hour_ms)
      }
    }
  }
}

pub proof fn adding_keeps_past(
  before: [RadioTest],
  after: [RadioTest],
  added: RadioTest,
  now: Int,
) {
  require is_permutation(after, before + [added]), added.pattern.start >= now
  claim keeps_past(before, after, now)

  prove every band: Band, from: Int, to: Int {
    if to <= now { used(after, band, from, to) == used(before, band, from, to) }
  } by {
    sum_bounds(
      range_list(0, added.pattern.count),
      number => used_by_burst(added, number, band, from, to),
      0,
      0,
    )
  }
}

pub proof fn recent_of_both(a: [RadioTest], b: [RadioTest], now: Int) {
  claim recent(a + b, now) == recent(a, now) + recent(b, now)
}

pub proof fn both_are_loaded(
  of_a: [Pattern],
  of_b: [Pattern],
  a: [RadioTest],
  b: [RadioTest],
  now: Int,
) {
  require is_permutation(of_a, recent(a, now)), of_b == recent(b, now)
  claim is_permutation(of_a + of_b, recent(a + b, now))

  recent_of_both(a, b, now)
}

proof fn recent_in_any_order(a: [RadioTest], b: [RadioTest], now: Int) {
  require is_permutation(a, b)
  claim is_permutation(recent(a, now), recent(b, now))
}

pub proof fn recent_of_one_more(fewer: [RadioTest], more: [RadioTest], test: RadioTest, now: Int) {
  require is_permutation(more, fewer + [test])
  claim if test.counted() is some(sent) and sent.end() > now - hour_ms {
    is_permutation(recent(more, now), recent(fewer, now) + [sent])
  } else {
    is_permutation(recent(more, now), recent(fewer, now))
  }

  counted_is_what_is_sent(test, now - hour_ms)
  recent_in_any_order(more, fewer + [test], now)
  recent_of_both(fewer, [test], now)
  if test.counted() is some(sent) and sent.end() > now - hour_ms {
    prove recent([test], now) == [sent]
  }
}

// So a deletion needs no check, if it leaves the same recent bursts.
pub proof fn only_recent_tests_count(
  bands: [Band],
  before: [RadioTest],
  after: [RadioTest],
  now: Int,
) {
  require is_permutation(recent(after, now), recent(before, now))
  claim counts_the_same(before, after, now)
  claim if is_permitted(bands, before, now) { is_permitted(bands, after, now) }

  prove every band: Band, from: Int, to: Int {
    if now - hour_ms <= from { used(after, band, from, to) == used(before, band, from, to) }
  } by {
    if now - hour_ms <= from {
      recent_adds_up(before, band, now, from, to)
      recent_adds_up(after, band, now, from, to)
    }
  }

  if is_permitted(bands, before, now) {
    recent_stay_inside(before, bands, now)
    recent_stay_inside(after, bands, now)
    prove every band in bands { keeps_limit(after, band, now) } by {
      prove every at: Int {
        if has_more_to_send(after, band, now, at) {
          now - hour_ms <= at and has_more_to_send(before, band, now, at)
        }
      }
    }
  }
}

proof fn shorter_uses_less(tests: [RadioTest], band: Band, from: Int, later: Int, to: Int) {
  require from <= later
  claim used(tests, band, later, to) <= used(tests, band, from, to)

  prove every test in tests {
    used_by(test, band, later, to) <= used_by(test, band, from, to)
  }
}

// As time passes, there are only fewer hours with more to send.
pub proof fn time_is_harmless(bands: [Band], tests: [RadioTest], now: Int, later: Int) {
  require is_permitted(bands, tests, now), now <= later
  claim is_permitted(bands, tests, later)

  prove every band in bands { keeps_limit(tests, band, later) } by {
    prove every at: Int {
      if has_more_to_send(tests, band, later, at) { has_more_to_send(tests, band, now, at) }
    } by {
      shorter_uses_less(tests, band, max(now, at), max(later, at), at + hour_ms)
    }
  }
}

proof fn fewer_are_recent(bands: [Band], tests: [RadioTest], now: Int, later: Int) {
  require now <= later
  claim recent(tests, later).size <= recent(tests, now).size
  claim recent(tests, later).sum(test => pattern.quota_used(test, bands))
    <= recent(tests, now).sum(test => pattern.quota_used(test, bands))
}

pub proof fn passes_later(before: Schedule, after: Schedule, tests: [RadioTest]) {
  require is_loaded(before, tests), is_loaded(after, tests)
  require before.bands == after.bands, before.now <= after.now
  require before.keeps_quotas(), before.is_permitted()
  claim after.keeps_quotas() and after.is_permitted()

  same_answers(before, tests)
  same_answers(after, tests)
  time_is_harmless(before.bands, tests, before.now, after.now)
  fewer_are_recent(before.bands, tests, before.now, after.now)
}
