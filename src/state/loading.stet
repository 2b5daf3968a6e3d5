// Loads the saved rows into a schedule, which is what a check sees.
part of state

// A test that ended over an hour ago shares no window with anything that's still to be sent.
fn State.recent_listed(self, now: Moment) -> List<Pattern> {
  claim is_permutation(result, ledger.recent(@listed_tests(), now.ms()))

  recent = @tests.all_by(it => it.end).after(now.ms() - hour_ms).to_map()
  prove every test: RadioTest {
    ledger.sends_after(test, now.ms() - hour_ms)
      == (test.counted() is some(counted) and counted.end() > now.ms() - hour_ms)
  } by {
    ledger.counted_is_what_is_sent(test, now.ms() - hour_ms)
  }

  proof found_all_recent(self, recent, now.ms())
  recent.into_list().filter_map(row => row.1.counted())
}

fn State.recent_leftovers(self, now: Moment) -> List<Pattern> {
  claim result == ledger.recent(@leftover_tests(), now.ms())

  all = @leftovers.all().values()
  proof recent_are_those_that_count(all, now)
  all.filter(sent => still_counts(sent, now))
}

// `found` has just the tests that can still be canceled.
pub spec fn State.lists_cancelable(self, found: Map<Text, Pattern>, now: Int) -> Bool {
  every id: Text {
    found.get(id)
      == if @tests.row(id) is some(test) and test.canceled is none and test.pattern.end() > now {
        some(test.pattern)
      } else {
        none
      }
  }
}

fn State.cancelable(self, now: Moment) -> Map<Text, Pattern> {
  claim @lists_cancelable(result, now.ms())

  pending = @pending(now).to_map()
  var found = Map<Text, Pattern>()
  for id, test in pending {
    invariant every other: Text {
      found.get(other)
        == if pending.get(other) is some(seen) and seen.canceled is none and not _rest.has(other) {
          some(seen.pattern)
        } else {
          none
        }
    }

    if test.canceled is none { found[id] = test.pattern }
  }

  found
}

pub fn State.schedule(self, now: Moment) -> Schedule {
  claim result.now == now.ms() and result.window_ms == hour_ms
  claim result.bands == @saved_bands() and result.calendar == @calendar()
  claim is_permutation(result.patterns, ledger.recent(@saved_tests(), now.ms()))
  claim @lists_cancelable(result.cancelable, now.ms())
  claim result.is_permitted() == @is_permitted(now.ms()) by {
    ledger.same_answers(result, @saved_tests())
  }

  listed = @recent_listed(now)
  left = @recent_leftovers(now)
  proof ledger.both_are_loaded(listed, left, @listed_tests(), @leftover_tests(), now.ms())
  Schedule {
    bands: @bands.all().values(),
    patterns: listed + left,
    cancelable: Frozen.of(@cancelable(now)),
    now: TimeMs(now.ms()),
    calendar: @calendar(),
  }
}

// Each band, with its busiest hour.
pub fn State.loads(self, now: Moment) -> List<Load> {
  claim ledger.are_real(result, @saved_bands(), @saved_tests(), now.ms())

  loaded = @schedule(now)
  loads = loaded.loads()
  proof ledger.loads_are_real(loaded, @saved_tests(), loads)
  loads
}
