// Loads the saved rows into a schedule, which is what a check sees.
part of state

spec fn State.lists_recent(self, found: Map<Text, RadioTest>, now: Int) -> Bool {
  every id: Text {
    found.get(id)
      == if @tests.row(id) is some(test) and ledger.sends_after(test, now - hour_ms) {
        some(test)
      } else {
        none
      }
  }
}

// A test that ended over an hour ago shares no window with anything that's still to be sent.
fn State.recent_listed(self, now: Moment) -> Map<Text, RadioTest> {
  claim @lists_recent(result, now.ms())

  prove every test: RadioTest {
    ledger.sends_after(test, now.ms() - hour_ms)
      == (test.counted() is some(counted) and counted.end() > now.ms() - hour_ms)
  } by {
    ledger.counted_is_what_is_sent(test, now.ms() - hour_ms)
  }

  @tests.all_by(it => it.end).after(now.ms() - hour_ms).to_map()
}

fn State.recent_leftovers(self, now: Moment) -> List<Pattern> {
  claim result == ledger.recent(@leftover_tests(), now.ms())

  all = @leftovers.all().values()
  proof recent_are_those_that_count(all, now)
  all.filter(sent => still_counts(sent, now))
}

// `positions` has just the tests that can still be canceled, and where each is in `patterns`.
pub spec fn State.lists_cancelable(
  self,
  positions: Map<Text, Int>,
  patterns: [Pattern],
  now: Int,
) -> Bool {
  every id: Text {
    if @tests.row(id) is some(test) and test.canceled is none and test.pattern.end() > now {
      positions.get(id) is some(at) and patterns.get(at) == test.pattern
    } else {
      not positions.has(id)
    }
  }
}

// Returns the position of each of these that can still be canceled.
fn cancelable(take rows: List<(Text, RadioTest)>, now: Moment) -> Map<Text, Int> {
  claim every row in old rows {
    if row.1.can_be_canceled(now.ms()) { result.has(row.0) }
  }

  claim every id, at in result {
    (old rows).get(at) is some(row) and row.0 == id and row.1.can_be_canceled(now.ms())
  }

  var positions = Map<Text, Int>()
  positions.reserve(rows.size)
  for at, (id, test) in take rows {
    if test.can_be_canceled(now.ms()) { positions.put(id, at) }
  }

  positions
}

fn RadioTest.can_be_canceled(self, now: Int) -> Bool { @canceled is none and @pattern.end() > now }

pub fn State.schedule(self, now: Moment) -> Schedule {
  claim result.now == now.ms() and result.window_ms == hour_ms
  claim result.bands == @saved_bands() and result.calendar == @calendar()
  claim is_permutation(result.patterns, ledger.recent(@saved_tests(), now.ms()))
  claim @lists_cancelable(result.cancelable, result.patterns, now.ms())
  claim result.is_permitted() == @is_permitted(now.ms()) by {
    ledger.same_answers(result, @saved_tests())
  }

  recent = @recent_listed(now)
  spec found = recent
  rows = recent.into_list()
  listed = rows.filter_map(row => row.1.counted())
  left = @recent_leftovers(now)
  positions = cancelable(rows, now)
  proof found_all_recent(self, found, now.ms())
  proof ledger.both_are_loaded(listed, left, @listed_tests(), @leftover_tests(), now.ms())
  proof found_all_cancelable(self, found, positions, listed + left, now)
  Schedule {
    bands: @bands.all().values(),
    patterns: listed + left,
    cancelable: Frozen.of(positions),
    now: TimeMs(now.ms()),
    calendar: @calendar(),
  }
}

// Each band, with its busiest hour.
pub fn State.loads(self, now: Moment) -> List<Load> {
  claim ledger.are_real(result, @saved_bands(), @saved_tests(), now.ms())

  loaded = @schedule(now)
  loads = loaded.loads()
  proof ledger.loads_are_real(loaded, @saved_tests(), loads)
  loads
}
