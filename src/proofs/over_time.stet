// What's true of a new server, and stays true as time passes.
part of state

// A new server is valid and keeps its calendar, and both stay true as time passes. `rules` says
// that each change keeps them so.
pub proof fn starts_valid(now: Int) {
  claim State {}.is_valid(now) and State {}.keeps_calendar(now)
}

pub proof fn stays_valid(state: State, now: Int, later: Int) {
  require state.is_valid(now), now <= later
  claim state.is_valid(later)

  ledger.time_is_harmless(state.saved_bands(), state.saved_tests(), now, later)
}

pub proof fn still_keeps_calendar(state: State, now: Int, later: Int) {
  require state.keeps_calendar(now), now <= later
  claim state.keeps_calendar(later)
}

// Rule 4: a test that passes the check at `now` is still approved later, up to its own start. This
// is only here to be proved.
pub fn still_fits(state: State, now: Moment, test: RadioTest) -> Bool {
  require test.canceled is none, now.ms() <= test.approved_at.ms() <= test.pattern.start
  claim result

  before = state.schedule(now)
  if before.check_test(test.pattern) is :refused(_) { return true }

  after = state.schedule(test.approved_at)
  verdict = after.check_test(test.pattern)
  spec tests = state.saved_tests()
  proof ledger.one_more_is_loaded(before.patterns, tests, test, before.now)
  proof ledger.passes_later(before.adding(test.pattern), after.adding(test.pattern), tests + [test])
  verdict is :fits(_)
}
