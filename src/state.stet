// The saved types and their indexes. The parts in state/ read and change them.
part state/changes, state/forgetting, state/loading, state/rules
part proofs/over_time, proofs/state

import error
import server/jobs
import server/saved_state { Tx }
import server/store
import ./calendar { Calendar }
import ./ledger
import ./pattern { Pattern, TimeMs }
import ./schedule { Load, Schedule, Verdict }
import ./spectrum { Band, hour_ms }
import ./to_cancel

// The role of a compliance officer. Every other member is an engineer.
pub const officer_role = 1

pub type TestName = Text where 1 <= it.char_count() <= 200

// Only tests that were approved are stored.
pub data RadioTest {
  name: TestName,
  pattern: Pattern,
  engineer_id: Text,
  approved_at: Moment,
  canceled: Cancellation? = none,
}

pub data Cancellation { by: Text, at: Moment }

// The part of the test that counts. Canceling it frees only the bursts that hadn't begun.
pub fn RadioTest.counted(self) -> Pattern? {
  claim every number in 0..@pattern.count {
    ledger.sends(self, number) == (result is some(kept) and number < kept.count)
  }

  claim if result is some(kept) {
    kept.count <= @pattern.count and kept == Pattern { ..@pattern, count: kept.count }
  }

  if @canceled is some(canceled) { @pattern.begun_by(canceled.at.ms()) } else { @pattern }
}

fn RadioTest.is_finished(self, now: Moment) -> Bool {
  claim result == not ledger.sends_after(self, now.ms())

  @counted() is not some(sent) or sent.end() <= now.ms()
}

fn RadioTest.is_in_the_way(self, calendar: Calendar, now: TimeMs) -> Bool {
  claim result == not ledger.keeps_calendar(self, calendar, now)

  @canceled is none
    and not calendar.permits(max(@pattern.start, now), @pattern.end(), @pattern.unattended)
}

pub data TestIndexes { end: store.Index<Int> }

TestIndexes is store.Indexes<Text, RadioTest> {
  fn add_keys(edit self, _id: Text, test: RadioTest) {
    if test.counted() is some(counted) { @end.add(counted.end()) }
  }
}

// Whether any of these bursts can share an hour with something that's still to be sent.
fn still_counts(sent: Pattern, now: Moment) -> Bool { sent.end() > now.ms() - hour_ms }

pub data LeftoverIndexes { expires: store.Due }

LeftoverIndexes is store.Indexes<Text, Pattern> {
  fn add_keys(edit self, _id: Text, sent: Pattern) {
    @expires.add(Moment.from_ms(sent.end() + hour_ms))
  }
}

// Other modules can't edit the tables, so the methods in state/changes.stet, which check the
// airtime, are the only way in. `rules` proves the outcome for every route, and doesn't run that
// check a second time.
pub type State {
  pub readonly bands: store.Table<Text, Band> = store.Table(),
  pub readonly tests: store.Table<Text, RadioTest, store.InMemory, TestIndexes> = store.Table(),

  // It has one row at most. A plain field would be copied by every change.
  pub readonly calendars: store.Table<Text, Calendar> = store.Table(),

  // What deleted tests had sent, under their ids. It still counts, but no route can show it.
  leftovers: store.Table<Text, Pattern, store.InMemory, LeftoverIndexes> = store.Table(),
}

pub State is store.Tables

pub const database = saved_state.Database<State>.new()

const calendar_key = "site"

pub fn State.calendar(self) -> Calendar { @calendars.get(calendar_key) else Calendar.always_open() }

pub spec fn State.saved_bands(self) -> [Band] { @bands.entries().map(row => row.1) }
pub spec fn State.listed_tests(self) -> [RadioTest] { @tests.entries().map(row => row.1) }

pub spec fn State.leftover_tests(self) -> [RadioTest] {
  @leftovers.entries().map(row => ledger.as_test(row.1))
}

pub spec fn State.saved_tests(self) -> [RadioTest] { @listed_tests() + @leftover_tests() }

// The tests that have more to send, in the order that they end.
pub fn State.pending(
  self,
  now: Moment,
) -> store.Iter<Text, RadioTest, store.InMemory, store.ByIndex<Int>> {
  @tests.all_by(it => it.end).after(now.ms())
}
