type Small = Int where 1 <= it <= 20

const window_ms = 8

fn bursts_of(drawn: [(Small, Small)]) -> List<Burst> {
  drawn.map(((start, length)) => Burst { start, end: start + length })
}

fn plain_airtime(bursts: [Burst], at: Int) -> Int {
  var total = 0
  for ms in at..at + window_ms {
    total += bursts.count(burst => burst.start <= ms < burst.end)
  }

  total
}

test "it finds the nearest quiet window on each side" (
  drawn: List<(Small, Small)>,
  at: Small,
  level: Small,
) {
  (bursts, level_ms) = (bursts_of(drawn), level - 1)
  if plain_airtime(bursts, at) <= level_ms { return }

  var next = Int(at), last = Int(at)
  while plain_airtime(bursts, next) > level_ms { next += 1 }
  while last >= 0 and plain_airtime(bursts, last) > level_ms { last -= 1 }

  curve = Curve(bursts, 0, window_ms)
  var effort = Effort.unlimited()
  expect curve.next_at_most(at, level_ms, edit effort) == next
  expect curve.last_at_most(at, level_ms, edit effort) == last
}

test "two curves clash exactly when their plain sum passes the limit" (
  drawn: List<(Small, Small)>,
  burst: (Small, Small),
  delay_ms: Small,
  later_part: Small,
) {
  (approved, test) = (bursts_of(drawn), bursts_of([burst]))
  (approved_curve, test_curve) = (Curve(approved, -10, window_ms), Curve(test, -10, window_ms))
  part = each(-10, min(later_part, test[0].end))
  var highest = 0, effort = Effort.unlimited()
  for at in part..=test[0].end {
    highest = max(highest, plain_airtime(approved, at + delay_ms) + plain_airtime(test, at))
  }

  expect clash(approved_curve, test_curve, delay_ms, highest, part, edit effort) is none
  for limit_ms in 0..highest {
    found = clash(approved_curve, test_curve, delay_ms, limit_ms, part, edit effort)
      else panic("a clash was missed")
    expect found.total_ms() > limit_ms and found.start >= part + delay_ms
    expect found.approved_ms == plain_airtime(approved, found.start)
    expect found.test_ms == plain_airtime(test, found.start - delay_ms)
  }
}
