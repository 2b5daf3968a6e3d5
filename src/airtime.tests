import ./spectrum { hour_ms }

const minute_ms = 60_000

test "the busiest hour may straddle the top of the hour" {
  bursts = [
    Burst { start: 110 * minute_ms, end: 115 * minute_ms },
    Burst { start: 125 * minute_ms, end: 130 * minute_ms },
  ]

  expect busiest(bursts, 0, hour_ms) == Window { start: 70 * minute_ms, airtime_ms: 10 * minute_ms }
}

test "only the part of a burst that's inside the window counts" {
  bursts = [Burst { start: 100, end: 104 }, Burst { start: 107, end: 112 }]
  expect busiest(bursts, 0, 10)?.airtime_ms == 7
  expect busiest([Burst { start: 100, end: 150 }], 0, 10)?.airtime_ms == 10
}

test "what's been sent counts only in a window that has more to come" {
  sent = Burst { start: 100, end: 105 }
  expect busiest([sent], 105, 10) is none
  expect busiest([sent], 104, 10)?.airtime_ms == 5
  expect busiest([sent, Burst { start: 108, end: 109 }], 106, 10)?.airtime_ms == 6
  expect busiest([sent, Burst { start: 114, end: 115 }], 106, 10)?.airtime_ms == 1
}

type Small = Int where 1 <= it <= 30

test "it finds the earliest of the busiest windows, as counting each millisecond does" (
  drawn: List<(Small, Small)>,
  now: Small,
  window_ms: Small,
) {
  bursts = drawn.map(((start, length)) => Burst { start, end: start + length })
  var expected: Window? = none
  for start in -30..60 {
    var airtime_ms = 0, has_more_to_come = false
    for ms in start..start + window_ms {
      on_air = bursts.count(burst => burst.start <= ms < burst.end)
      airtime_ms += on_air
      if on_air > 0 and ms >= now { has_more_to_come = true }
    }

    if has_more_to_come and airtime_ms > (expected?.airtime_ms else 0) {
      expected = Window { start, airtime_ms }
    }
  }

  expect busiest(bursts, now, window_ms) == expected
}
