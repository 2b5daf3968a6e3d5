part of state

proof fn same_rows<T: Exact>(a: [(Text, T)], b: [(Text, T)]) {
  require a.all_distinct(row => row.0), b.all_distinct(row => row.0)
  require every row in a { b.has(row) }, every row in b { a.has(row) }
  claim is_permutation(a, b)
}

proof fn counted_is_what_is_sent(test: RadioTest, time: Int) {
  claim ledger.sends_after(test, time) == (test.counted() is some(counted) and counted.end() > time)

  if test.counted() is some(counted) { prove ledger.sends(test, counted.count - 1) }
}

proof fn recent_rows(rows: [(Text, RadioTest)], now: Int) {
  claim ledger.recent(rows.map(row => row.1), now)
    == rows
      .filter(row => ledger.sends_after(row.1, now - hour_ms))
      .map(row => row.1.counted() else row.1.pattern)
}

proof fn found_all_recent(state: State, found: Map<Text, RadioTest>, now: Int) {
  require every id: Text {
    found.get(id)
      == if state.tests.row(id) is some(test) and ledger.sends_after(test, now - hour_ms) {
        some(test)
      } else {
        none
      }
  }

  claim is_permutation(
    found.values().filter_map(test => test.counted()),
    ledger.recent(state.saved_tests(), now),
  )

  rows = found.entry_list().map(entry => (entry.key, entry.value))
  wanted = state.tests.entries().filter(row => ledger.sends_after(row.1, now - hour_ms))
  same_rows(rows, wanted)
  permutation_map(rows, wanted, row => row.1.counted() else row.1.pattern)
  prove every test in found.values() { test.counted() is not none } by {
    counted_is_what_is_sent(test, now - hour_ms)
  }

  prove found.values().filter_map(test => test.counted())
    == rows.map(row => row.1.counted() else row.1.pattern)
  recent_rows(state.tests.entries(), now)
}
