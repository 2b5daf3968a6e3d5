// These tests break each rule in `State.rules` on purpose. The routes never do, so nothing else
// would notice if a rule were weakened or removed.

// Returns whether the rules let `user_id` make this edit. Only Olga is an officer.
fn is_allowed(user_id: Str, make_edit: fn(edit State), at_ms: TimeMs = 0) -> Bool {
  var before = State {}
  before.bands.put(band.name, band)
  before.tests.put("t0", canceled("olga"))
  before.tests.put("t1", anns)
  before.tests.put("cut", canceled("ann", at_ms: 2050))
  before.leftovers.put("gone", ten_bursts)

  role = if user_id == "olga" { officer_role } else { 0 }
  var after = copy before, tx = saved_state.fake_tx(user_id, Moment.from_ms(at_ms), role)
  make_edit(edit after)
  saved_state.run_rules(before, after, edit tx)
  tx.broken_rule is none
}

test "only an officer changes a band" {
  user_id = each("olga", "ann", "")
  is_officer = user_id == "olga"
  expect is_allowed(user_id, state => state.bands.remove("g1")) == is_officer
  expect is_allowed(user_id, state => state.bands.put("g2", Band { ..band, name: "g2" }))
    == is_officer
  expect is_allowed(user_id, state => state.bands.put("g1", Band { ..band, limit_ms: 2000 }))
    == is_officer
}

test "only an officer changes the calendar" {
  user_id = each("olga", "ann", "")
  expect is_allowed(user_id, state => state.calendars.put(calendar_key, Calendar.always_open()))
    == (user_id == "olga")
}

test "a band is stored under its own name" {
  expect not is_allowed("olga", state => state.bands.put("g2", band))
  expect not is_allowed("olga", state => state.bands.put("g1", Band { ..band, name: "g2" }))
}

test "a new test says who submitted it, and when" {
  expect is_allowed("ann", state => state.tests.put("t2", anns))
  expect not is_allowed("bo", state => state.tests.put("t2", anns))
  later = RadioTest { ..anns, approved_at: Moment.from_ms(1) }
  expect not is_allowed("ann", state => state.tests.put("t2", later))
}

test "a test that's still to run is never edited or removed" {
  user_id = each("olga", "ann")
  shorter = RadioTest { ..anns, pattern: Pattern { ..ten_bursts, count: 1 } }
  expect not is_allowed(user_id, state => state.tests.put("t1", shorter))
  expect not is_allowed(user_id, state => state.tests.remove("t1"))
}

fn canceled(by: Str, at_ms: TimeMs = 0) -> RadioTest {
  RadioTest { ..anns, canceled: Cancellation { by, at: Moment.from_ms(at_ms) } }
}

test "only an officer or its engineer cancels a test" {
  user_id = each("olga", "ann", "bo", "")
  expect is_allowed(user_id, state => state.tests.put("t1", canceled(user_id)))
    == (user_id == "olga" or user_id == "ann")
}

test "a cancellation says who made it and when, and is final" {
  expect not is_allowed("ann", state => state.tests.put("t1", canceled("olga")))
  expect not is_allowed("ann", state => state.tests.put("t1", canceled("ann", at_ms: 1)))
  expect not is_allowed("ann", state => state.tests.put("t0", anns))
  expect not is_allowed("ann", state => state.tests.put("t0", canceled("ann")))
}

test "only an officer deletes a test, once its last burst has ended" {
  user_id = each("olga", "ann", "")
  is_officer = user_id == "olga"
  expect is_allowed(user_id, state => state.tests.remove("t0")) == is_officer
  expect is_allowed(user_id, state => state.tests.remove("t1"), at_ms: 10_100) == is_officer
  expect not is_allowed(user_id, state => state.tests.remove("t1"), at_ms: 10_099)
  expect is_allowed(user_id, state => state.tests.remove("cut"), at_ms: 2100) == is_officer
  expect not is_allowed(user_id, state => state.tests.remove("cut"), at_ms: 2099)
}

test "a leftover is what a deleted test had sent" {
  sent = Pattern { ..ten_bursts, count: each(9, 10, 11) }
  is_whole = sent.count == 10
  expect is_whole == is_allowed("olga", state => state.leftovers.put("gone", sent))
  expect not is_allowed("olga", state => state.leftovers.put("t1", sent))
  expect not is_allowed("olga", state => state.leftovers.put("t2", sent))
  expect is_whole == is_allowed("olga", state => state.replace_test("t1", sent), at_ms: 10_100)
}

fn State.replace_test(edit self, id: Str, leftover: Pattern) {
  @tests.remove(id)
  @leftovers.put(id, leftover)
}

test "a leftover stays until an hour after its last burst" {
  expect not is_allowed("olga", state => state.leftovers.remove("gone"), at_ms: 3_610_099)
  expect is_allowed("", state => state.leftovers.remove("gone"), at_ms: 3_610_100)
}
