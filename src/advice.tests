import ./spectrum { Band }

test "notice doesn't move a test into the year 10000" {
  spare_ms = each(0, -1)
  now = pattern.TimeMs(pattern.last_ms - 121_000 - spare_ms)
  asked = Pattern {
    start: now,
    burst_ms: 1000,
    period_ms: 1000,
    count: 1,
    width_hz: 2,
    hops_hz: [150],
  }

  lab = Schedule {
    bands: [Band { name: "g1", low_hz: 100, high_hz: 200, limit_ms: 1000 }],
    patterns: [Pattern { ..asked, start: now - spectrum.hour_ms + 1 }],
    now,
  }

  found = Advice(lab, asked)
  expected: List<Int> = if spare_ms == 0 { [now + 120_000] } else { [] }
  expect found.verdict is :refused(:over_limit(_))
  expect found.proposals.map(proposal => Int(proposal.start)) == expected
}
