const lower = Band { name: "lower", low_hz: 100, high_hz: 200, limit_ms: 1 }
const upper = Band { name: "upper", low_hz: 200, high_hz: 300, limit_ms: 1 }

// Its second hop is on the edge between the two bands.
const hopper = Pattern {
  start: 1000,
  burst_ms: 7,
  period_ms: 10,
  count: 5,
  width_hz: 20,
  hops_hz: [150, 200, 250],
}

fn times(bursts: [Burst]) -> List<(Int, Int)> {
  bursts.map(burst => (Int(burst.start), Int(burst.end)))
}

test "hops repeat, and a burst across two bands counts whole in both" {
  expect times(bursts_in([hopper], lower))
    == [(1000, 1007), (1010, 1017), (1030, 1037), (1040, 1047)]
  expect times(bursts_in([hopper], upper)) == [(1010, 1017), (1020, 1027), (1040, 1047)]
  expect hopper.end() == 1047
}

test "a hop that's never reached counts nowhere" {
  expect bursts_in([Pattern { ..hopper, count: 1 }], upper).is_empty()
}

test "two tests at the same time both count" { expect bursts_in([hopper, hopper], upper).size == 6 }

test "a burst in two bands counts twice toward the quota, and one in no band counts once" {
  expect hopper.counted_bursts([lower, upper]) == 7
  expect hopper.counted_bursts([]) == 5
  expect Pattern { ..hopper, count: 1 }.counted_bursts([lower, upper]) == 1
}

test "a burst that has begun is kept whole" {
  expect hopper.begun_by(999) is none
  expect hopper.begun_by(1000)?.end() == 1007
  expect hopper.begun_by(1019)?.end() == 1017
  expect hopper.begun_by(last_ms) == hopper
}
