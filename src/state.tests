// These tests break each rule in `State.rules` on purpose. The routes never do, so nothing else
// would notice if a rule were weakened or removed.

const band = Band { name: "g1", low_hz: 100, high_hz: 200, limit_ms: 1000 }

// Returns whether the rules let `user_id` make this edit. Only Olga is an officer.
fn is_allowed(user_id: Str, make_edit: fn(edit State)) -> Bool {
  var before = State {}
  before.bands.put(band.name, band)

  role = if user_id == "olga" { officer_role } else { 0 }
  var after = copy before, tx = saved_state.fake_tx(user_id, Moment.epoch(), role)
  make_edit(edit after)
  saved_state.run_rules(before, after, edit tx)
  tx.broken_rule is none
}

test "only an officer changes a band" {
  user_id = each("olga", "ann", "")
  is_officer = user_id == "olga"
  expect is_allowed(user_id, state => state.bands.remove("g1")) == is_officer
  expect is_allowed(user_id, state => state.bands.put("g2", band)) == is_officer
  expect is_allowed(user_id, state => state.bands.put("g1", Band { ..band, limit_ms: 2000 }))
    == is_officer
}
