import ./spectrum { Band }

// Two bursts of a second, of which the first begins at 125,000 ms.
const pair = Pattern {
  start: 125_000,
  burst_ms: 1000,
  period_ms: 1000,
  count: 2,
  width_hz: 2,
  hops_hz: [150],
}

// The error and the kinds of proposal that `pair` gets, if its search ends at `now_ms`.
fn answer(
  limit_ms: spectrum.LimitMs,
  approved: List<Pattern>,
  now_ms: pattern.TimeMs,
) -> List<Text> {
  band = Band { name: "g1", low_hz: 100, high_hz: 200, limit_ms }
  found = Advice(schedule.Schedule { bands: [band], patterns: approved, now: 0 }, pair)
  if found.has_lapsed(Moment.from_ms(now_ms)) { return ["checked again"] }

  reply = advised(found, "pair", Moment.from_ms(now_ms))
  view = json.decode<RefusalView>(reply.bytes() else panic("a refusal has a body"))
  [view.error] + (view.proposals else []).map(proposal => "{proposal.kind.name}")
}

test "a proposal with under a minute to go after the search is left out, and the other is kept" {
  expect answer(3000, [pair], 65_000) == ["over_limit", "later_start", "slower_repetition"]
  expect answer(3000, [pair], each(65_001, 125_001)) == ["over_limit", "later_start"]
}

test "if every proposal lapses during the search, the test is checked again" {
  expect answer(1000, [], 65_000) == ["over_limit", "slower_repetition"]
  expect answer(1000, [], each(65_001, 125_001)) == ["checked again"]
}

test "a burst that's too long is over the limit, however long the search takes" {
  expect answer(999, [], 125_001) == ["over_limit"]
}
