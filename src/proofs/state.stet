// How the tables' rows, by key, make up the lists that the ledger speaks of.
part of state

proof fn same_rows<T: Exact>(a: [(Text, T)], b: [(Text, T)]) {
  require a.all_distinct(row => row.0), b.all_distinct(row => row.0)
  require every row in a { b.has(row) }, every row in b { a.has(row) }
  claim is_permutation(a, b)
}

proof fn recent_rows(rows: [(Text, RadioTest)], now: Int) {
  claim ledger.recent(rows.map(row => row.1), now)
    == rows
      .filter(row => ledger.sends_after(row.1, now - hour_ms))
      .map(row => row.1.counted() else row.1.pattern)
}

proof fn found_all_recent(state: State, found: Map<Text, RadioTest>, now: Int) {
  require state.lists_recent(found, now)
  claim found.into_list().filter_map(row => row.1.counted())
    == found.into_list().map(row => row.1.counted() else row.1.pattern)
  claim is_permutation(
    found.into_list().filter_map(row => row.1.counted()),
    ledger.recent(state.listed_tests(), now),
  )

  rows = found.into_list()
  wanted = state.tests.entries().filter(row => ledger.sends_after(row.1, now - hour_ms))
  same_rows(rows, wanted)
  permutation_map(rows, wanted, row => row.1.counted() else row.1.pattern)
  prove every row in rows { row.1.counted() is not none } by {
    ledger.counted_is_what_is_sent(row.1, now - hour_ms)
  }

  prove rows.filter_map(row => row.1.counted())
    == rows.map(row => row.1.counted() else row.1.pattern)
  recent_rows(state.tests.entries(), now)
}

proof fn found_all_cancelable(
  state: State,
  found: Map<Text, RadioTest>,
  positions: Map<Text, Int>,
  patterns: [Pattern],
  now: Moment,
) {
  require state.lists_recent(found, now.ms()), positions == cancelable(found.into_list(), now)
  require every at, row in found.into_list() {
    patterns.get(at) == (row.1.counted() else row.1.pattern)
  }

  claim state.lists_cancelable(positions, patterns, now.ms())

  rows = found.into_list()
  prove every row in rows { state.tests.row(row.0) == row.1 }
  prove every id: Text {
    if state.tests.row(id) is some(test) and test.can_be_canceled(now.ms()) { rows.has((id, test)) }
  }
}

proof fn one_more_test(before: State, after: State, id: Text, test: RadioTest) {
  require before.tests.row(id) is none,
    after.tests.row(id) == test,
    after.tests.differs_only_at(before.tests, id)
  claim is_permutation(after.listed_tests(), before.listed_tests() + [test])

  same_rows(after.tests.entries(), before.tests.entries() + [(id, test)])
  permutation_map(after.tests.entries(), before.tests.entries() + [(id, test)], row => row.1)
}

proof fn one_more_leftover(before: State, after: State, id: Text, sent: Pattern) {
  require before.leftovers.row(id) is none,
    after.leftovers.row(id) == sent,
    after.leftovers.differs_only_at(before.leftovers, id)
  claim is_permutation(after.leftover_tests(), before.leftover_tests() + [ledger.as_test(sent)])

  rows = before.leftovers.entries() + [(id, sent)]
  same_rows(after.leftovers.entries(), rows)
  permutation_map(after.leftovers.entries(), rows, row => ledger.as_test(row.1))
}

proof fn recent_are_those_that_count(leftovers: [Pattern], now: Moment) {
  claim ledger.recent(leftovers.map(sent => ledger.as_test(sent)), now.ms())
    == leftovers.filter(sent => still_counts(sent, now))
  decreases leftovers.size

  if leftovers.last() is some(last) {
    recent_are_those_that_count(leftovers[..leftovers.size - 1], now)
    ledger.counted_is_what_is_sent(ledger.as_test(last), now.ms() - hour_ms)
  }
}

spec fn State.recent(self, now: Moment) -> [Pattern] { ledger.recent(@saved_tests(), now.ms()) }

proof fn deleting_keeps_recent(
  before: State,
  after: State,
  id: Text,
  test: RadioTest,
  now: Moment,
) {
  require before.tests.row(id) == test,
    after.tests.row(id) is none,
    after.tests.differs_only_at(before.tests, id)
  require if test.counted() is some(sent) and still_counts(sent, now) {
    before.leftovers.row(id) is none
      and after.leftovers.row(id) == sent
      and after.leftovers.differs_only_at(before.leftovers, id)
  } else {
    identical(after.leftovers, before.leftovers)
  }

  claim is_permutation(after.recent(now), before.recent(now))

  one_more_test(after, before, id, test)
  ledger.recent_of_one_more(after.listed_tests(), before.listed_tests(), test, now.ms())
  if test.counted() is some(sent) and still_counts(sent, now) {
    one_more_leftover(before, after, id, sent)
    ledger.recent_of_one_more(
      before.leftover_tests(),
      after.leftover_tests(),
      ledger.as_test(sent),
      now.ms(),
    )
  }

  ledger.recent_of_both(before.listed_tests(), before.leftover_tests(), now.ms())
  ledger.recent_of_both(after.listed_tests(), after.leftover_tests(), now.ms())
}

proof fn forgetting_keeps_recent(
  before: State,
  after: State,
  id: Text,
  sent: Pattern,
  now: Moment,
) {
  require before.leftovers.row(id) == sent,
    after.leftovers.row(id) is none,
    after.leftovers.differs_only_at(before.leftovers, id)
  require identical(after.tests, before.tests), not still_counts(sent, now)
  claim is_permutation(after.recent(now), before.recent(now))

  one_more_leftover(after, before, id, sent)
  ledger.recent_of_one_more(
    after.leftover_tests(),
    before.leftover_tests(),
    ledger.as_test(sent),
    now.ms(),
  )
  ledger.recent_of_both(before.listed_tests(), before.leftover_tests(), now.ms())
  ledger.recent_of_both(after.listed_tests(), after.leftover_tests(), now.ms())
}

proof fn bands_after_change(before: State, after: State, name: Text) {
  require before.names_its_bands(), after.bands.differs_only_at(before.bands, name)
  claim every band in after.saved_bands() {
    before.bands_but(name).has(band) or after.bands.row(name) == band
  }

  claim every band in before.bands_but(name) { after.saved_bands().has(band) }
  claim if after.bands.row(name) is some(band) { after.saved_bands().has(band) }

  if after.bands.row(name) is some(band) { prove after.bands.entries().has((name, band)) }
}
