// The tests in state/ use these constants too.
const band = Band { name: "g1", low_hz: 100, high_hz: 200, limit_ms: 1000 }

// Ten bursts of 100 ms, a second apart.
const ten_bursts = Pattern {
  start: 1000,
  burst_ms: 100,
  period_ms: 1000,
  count: 10,
  width_hz: 2,
  hops_hz: [150],
}

const anns = RadioTest {
  name: "range",
  pattern: ten_bursts,
  engineer_id: "ann",
  approved_at: Moment.epoch(),
}

test "a test that has ended counts until it's out of the last window, even if it's deleted" {
  var state = State {}
  state.bands.put(band.name, Band { ..band, limit_ms: 1 })
  state.tests.put("t1", anns)

  // Ann's last millisecond is the first of an hour whose last is `start`.
  start = TimeMs(ten_bursts.end() + hour_ms - 2)
  if each(false, true) {
    state.delete(saved_state.fake_tx("olga", Moment.from_ms(start), officer_role), "t1")
  }

  blip = Pattern { ..ten_bursts, start, burst_ms: 1, count: 1 }
  expect state.schedule(Moment.from_ms(start)).check_test(blip) is :refused(:over_limit(_))
  expect state.schedule(Moment.from_ms(start)).check_test(Pattern { ..blip, start: start + 1 })
    is :fits(_)
}

test "a burst that an earlier release deleted while it was on the air keeps counting" {
  var state = State {}
  state.bands.put(band.name, band)
  state.leftovers.put("gone", ten_bursts)

  lowered = Band { ..band, limit_ms: 999 }
  expect state.set_band(band.name, lowered, Moment.from_ms(10_099)) is :refused(:over_limit(_))
  expect state.set_band(band.name, lowered, Moment.from_ms(10_100)) is :fits(_)
}
