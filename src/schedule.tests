import ./small_lab { Limit, SmallTest, Start, empty_lab, plain_peak, plainly_fits }

// Two bursts of 5 ms in the lower band.
const pair = Pattern {
  start: 30,
  burst_ms: 5,
  period_ms: 10,
  count: 2,
  width_hz: 20,
  hops_hz: [150],
}

test "a test may use all of the limit, but not a millisecond more" {
  expect empty_lab(10, 0).check_test(pair) is :fits(_)
  expect empty_lab(9, 0).check_test(pair) is :refused(:over_limit(_))
}

test "a test may start now, but no earlier" {
  expect empty_lab(10, 0, now: 30).check_test(pair) is :fits(_)
  expect empty_lab(10, 0, now: 31).check_test(pair) == :refused(:start_passed)
}

test "a channel has to be inside the bands until its test ends" {
  stray = Pattern { ..pair, hops_hz: [150, 295] }
  outside: Verdict = :refused(:outside_bands(Channel { center_hz: 295, width_hz: 20 }))
  expect empty_lab(10, 10).check_test(stray) == outside
  expect empty_lab(10, 10, now: 44).adding(stray).check() == outside
  expect empty_lab(10, 10, now: 45).adding(stray).check() is :fits(_)
}

test "each quota may be reached, but not passed" {
  lab = empty_lab(20, 20)
  across = Pattern { ..pair, count: 1_000_000, hops_hz: [200] }
  expect lab.adding(across).exceeded_quota() is none
  expect lab.adding(across).check_test(Pattern { ..pair, count: 1 })
    == :refused(:over_quota(:bursts, some([])))

  crowded = Schedule { ..lab, patterns: List.filled(1000, pair) }
  expect crowded.exceeded_quota() is none and crowded.adding(pair).exceeded_quota() == :tests
  expect Schedule { ..lab, bands: List.filled(100, lab.bands[0]) }.exceeded_quota() is none
  expect Schedule { ..lab, bands: List.filled(101, lab.bands[0]) }.exceeded_quota() == :bands
}

test "of several quotas that are passed, the first is named" {
  lab = Schedule {
    ..empty_lab(20, 20),
    patterns: List.filled(1001, Pattern { ..pair, count: 2000 }),
  }

  expect lab.exceeded_quota() == :tests
  expect Schedule { ..lab, bands: List.filled(101, lab.bands[0]) }.exceeded_quota() == :bands
}

test "it approves what the plain check does, and reports the same airtime" (
  lower_limit: Limit,
  upper_limit: Limit,
  submitted: List<(Start, SmallTest)>,
) {
  var lab = empty_lab(lower_limit, upper_limit)
  for (elapsed, small) in submitted {
    lab.now += elapsed / 10
    test = small.pattern()
    verdict = lab.check_test(test)
    expect (verdict is :fits(_)) == plainly_fits(lab, test)

    if verdict is :fits(loads) | :refused(:over_limit(loads)) {
      expect loads.map(load => load.busiest?.airtime_ms else 0)
        == lab.bands.map(band => plain_peak(lab.patterns + [test], band, lab.now))
    }

    if verdict is :fits(_) { lab.patterns.push(test) }
  }

  // However the clock moved between approvals, no window at all is over its limit.
  expect lab.bands.all(band => plain_peak(lab.patterns, band, 0) <= band.limit_ms)
}
