// Every change that a route can make to the tables.
part of state

// Saves the test if it fits.
pub fn State.approve(edit self, id: Str, take test: RadioTest) -> Verdict {
  proved require test.canceled is none
  spec now = old test.approved_at.ms()
  claim if old test.pattern.start < now {
    result is :refused(:start_passed)
  } else {
    ledger.is_right(result.if_open(), old @saved_bands(), old @saved_tests() + [old test], now)
  }

  claim (result is :fits(_))
    == (result.if_open() is :fits(_) and ledger.keeps_calendar(old test, old @calendar(), now))
  claim if (old self).keeps_calendar(now) { @keeps_calendar(now) }
  claim if result is :fits(_) { @is_permitted(now) }
  claim ledger.keeps_past(old @saved_tests(), @saved_tests(), now)
  claim if result is :fits(_) {
    is_permutation(@saved_tests(), old @saved_tests() + [old test])
  }

  claim result == (old self).schedule(old test.approved_at).check_test(old test.pattern)
  claim if result is :fits(_) { @tests.get(id) == old test } else { identical(self, old self) }

  spec before = self
  spec added = test
  loaded = @schedule(test.approved_at)
  verdict = loaded.check_test(test.pattern)
  proof {
    if test.pattern.start >= now {
      ledger.one_more_is_loaded(loaded.patterns, @saved_tests(), test, now)
      ledger.check_is_right(loaded.adding(test.pattern), @saved_tests() + [test], verdict.if_open())
    }
  }

  if verdict is :fits(_) {
    @tests.insert(id, test)
    proof one_more_test(before, self, id, added)
    proof ledger.adding_keeps_past(before.saved_tests(), @saved_tests(), added, now)
    proof ledger.order_is_ignored(
      before.saved_bands(),
      before.saved_tests() + [added],
      @saved_bands(),
      @saved_tests(),
      now,
    )
  }

  verdict
}

pub spec fn State.bands_but(self, name: Str) -> [Band] {
  @saved_bands().filter(band => band.name != name)
}

// The bands as they would be with `band` in place of any that has this name.
pub spec fn State.bands_with(self, name: Str, band: Band?) -> [Band] {
  if band is some(added) { @bands_but(name) + [added] } else { @bands_but(name) }
}

// Adds or replaces the band of this name, or removes it if `band` is none, so long as the approved
// tests would still fit.
pub fn State.set_band(edit self, name: Str, band: Band?, now: Moment) -> Verdict {
  proved require band is none or band?.name == name
  claim ledger.is_right(result, (old self).bands_with(name, band), old @saved_tests(), now.ms())
  claim if result is :fits(_) and (old self).names_its_bands() { @is_permitted(now.ms()) }
  claim if result is :fits(_) {
    @bands.row(name) == band and @bands.differs_only_at(old @bands, name)
  }

  claim if result is :refused(_) { identical(self, old self) }
  claim if result is :refused(:over_quota(_, some(ids))) {
    to_cancel.are_ten_largest(ids, Schedule {
      ..(old self).schedule(now),
      bands: (old self).bands_with(name, band),
    })
  }

  var changed = @schedule(now)
  changed.bands.retain(other => other.name != name)
  if band is some(added) { changed.bands.push(added) }

  verdict = changed.check()
  proof ledger.check_is_right(changed, @saved_tests(), verdict)
  if verdict is :refused(_) { return verdict }

  if band is some(added) { @bands.put(name, added) } else { @bands.remove(name) }
  prove if (old self).names_its_bands() { @is_permitted(now.ms()) } by {
    bands_after_change(old self, self, name)
    ledger.order_is_ignored(changed.bands, @saved_tests(), @saved_bands(), @saved_tests(), now.ms())
  }

  verdict
}

// Returns the ids of the tests that would break the calendar, and saves it if there are none.
pub fn State.put_calendar(edit self, calendar: Calendar, now: Moment) -> List<Text> {
  claim every id: Text {
    result.has(id)
      == (@tests.row(id) is some(test) and not ledger.keeps_calendar(test, calendar, now.ms()))
  }

  claim identical(@bands, old @bands) and identical(@tests, old @tests)
  claim if result.is_empty() {
    @calendars.row(calendar_key) == calendar and @keeps_calendar(now.ms())
  } else {
    identical(self, old self)
  }

  // The index leaves out only tests that have ended or been canceled.
  prove every test: RadioTest {
    ledger.keeps_calendar(test, calendar, now.ms())
      or (test.counted() is some(counted) and counted.end() > now.ms())
  }

  var in_the_way = @pending(now).to_map()
  prove every id: Text {
    if @tests.row(id) is some(test) and not ledger.keeps_calendar(test, calendar, now.ms()) {
      in_the_way.get(id) == test
    }
  }

  spec pending = in_the_way
  in_the_way.retain((_, test) => test.is_in_the_way(calendar, TimeMs(now.ms())))
  prove every id, test in pending {
    in_the_way.has(id) == not ledger.keeps_calendar(test, calendar, now.ms())
  }

  if in_the_way.is_empty() { @calendars.put(calendar_key, calendar) }
  in_the_way.keys()
}

// This needs no check, since it only takes airtime away.
pub fn State.cancel(edit self, tx: Tx, id: Str) -> RadioTest {
  spec now = tx.now.ms()
  claim succeeds
    == ((old @tests).row(id) is some(was)
      and was.canceled is none
      and was.pattern.end() > now
      and (was.engineer_id == tx.user_id or tx.role >= officer_role))
  claim if fails { identical(self, old self) }
  claim identical(@bands, old @bands)

  // It stops exactly the bursts that haven't begun.
  claim if succeeds {
    @tests.row(id) == result
      and @tests.differs_only_at(old @tests, id)
      and result.pattern == (old @tests).row(id)?.pattern
      and every number in 0..result.pattern.count {
        ledger.sends(result, number) == (result.pattern.burst(number).start <= now)
      }
  }

  claim ledger.keeps_past(old @saved_tests(), @saved_tests(), now)
  claim ledger.adds_nothing(old @saved_tests(), @saved_tests())
  claim if (old self).is_permitted(now) { @is_permitted(now) }
  claim if (old self).keeps_calendar(now) { @keeps_calendar(now) }

  var test = error.found(@tests.get(id))
  if tx.user_id != test.engineer_id and tx.role < officer_role { fail error.forbidden() }
  if test.canceled is not none {
    fail error.conflict("The test is already canceled.", code: "already_canceled")
  }

  if test.pattern.end() <= tx.now.ms() { fail error.conflict("The test has ended.", code: "ended") }

  test.canceled = Cancellation { by: tx.user_id, at: tx.now }
  @tests.put(id, test)
  proof ledger.canceling_is_safe(@saved_bands(), old @saved_tests(), @saved_tests(), now)
  test
}

// Deleting a test frees no airtime (rule 5), so any of its bursts that still count are kept.
pub fn State.delete(edit self, tx: Tx, id: Str) {
  spec now = tx.now.ms()
  claim succeeds
    == (tx.role >= officer_role
      and (old @tests).row(id) is some(was)
      and not ledger.sends_after(was, now))
  claim if fails { identical(self, old self) }
  claim if succeeds {
    @tests.row(id) is none and @tests.differs_only_at(old @tests, id)
  }

  claim identical(@bands, old @bands) and identical(@calendars, old @calendars)
  claim ledger.counts_the_same(old @saved_tests(), @saved_tests(), now)
  claim if (old self).is_permitted(now) { @is_permitted(now) }

  if tx.role < officer_role { fail error.forbidden() }
  test = error.found(@tests.get(id))
  if not test.is_finished(tx.now) {
    fail error.conflict(
      "The test has a burst that's on the air or still to come.",
      code: "still_to_run",
    )
  }

  @tests.remove(id)
  if test.counted() is some(sent) and still_counts(sent, tx.now) { @leftovers.insert(id, sent) }
  proof deleting_keeps_recent(old self, self, id, test, tx.now)
  proof ledger.only_recent_tests_count(@saved_bands(), old @saved_tests(), @saved_tests(), now)
}
