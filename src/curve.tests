type Small = Int where 1 <= it <= 20

const window_ms = 8

fn bursts_of(drawn: [(Small, Small)]) -> List<Burst> {
  drawn.map(((start, length)) => Burst { start, end: start + length })
}

fn plain_airtime(bursts: [Burst], at: Int) -> Int {
  var total = 0
  for ms in at..at + window_ms {
    total += bursts.count(burst => burst.start <= ms < burst.end)
  }

  total
}

test "it finds the nearest quiet window on each side" (
  drawn: List<(Small, Small)>,
  at: Small,
  level: Small,
) {
  (bursts, level_ms) = (bursts_of(drawn), level - 1)
  if plain_airtime(bursts, at) <= level_ms { return }

  var next = Int(at), last = Int(at)
  while plain_airtime(bursts, next) > level_ms { next += 1 }
  while last >= 0 and plain_airtime(bursts, last) > level_ms { last -= 1 }

  curve = Curve(bursts, 0, window_ms)
  expect curve.next_at_most(at, level_ms) == next
  expect curve.last_at_most(at, level_ms) == last
}

test "two curves peak where their plain sum does" (
  drawn: List<(Small, Small)>,
  burst: (Small, Small),
  delay_ms: Small,
) {
  (approved, test) = (bursts_of(drawn), bursts_of([burst]))
  found = peak(Curve(approved, -10, window_ms), Curve(test, -10, window_ms), delay_ms)
  expect found.approved_ms == plain_airtime(approved, found.start)
  expect found.test_ms == plain_airtime(test, found.start - delay_ms)
  for at in -10..=test[0].end {
    expect plain_airtime(approved, at + delay_ms) + plain_airtime(test, at) <= found.total_ms()
  }
}
