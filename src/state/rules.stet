// What every change has to keep, whichever route or job makes it.
part of state

pub spec fn State.is_permitted(self, now: Int) -> Bool {
  ledger.is_permitted(@saved_bands(), @saved_tests(), now)
}

pub spec fn State.keeps_calendar(self, now: Int) -> Bool {
  every id: Text {
    if @tests.row(id) is some(test) and @calendars.row(calendar_key) is some(calendar) {
      ledger.keeps_calendar(test, calendar, now)
    }
  }
}

pub spec fn State.names_its_bands(self) -> Bool {
  every name: Text {
    if @bands.row(name) is some(band) { band.name == name }
  }
}

pub spec fn State.is_valid(self, now: Int) -> Bool { @names_its_bands() and @is_permitted(now) }

pub State is saved_state.Stored {
  keeps_members = true

  fn rules(before: State, after: State, edit tx: Tx) {
    // A new table won't compile until it's listed here, so give it its rules too.
    State { bands: _, tests: _, calendars: _, leftovers: _ } = after

    // Each of these guards every change, and is also proved for every route.
    band_and_calendar_rules(before, after, edit tx)
    test_rules(before, after, edit tx)
    leftover_rules(before, after, edit tx)

    // The rest are only proved, since they'd take too long to test. The `if` leaves out the tests
    // that break a rule on purpose.
    if not tx.skips_proof {
      spec now = tx.now.ms()

      // Rule 1.
      proved require if before.is_valid(now) { after.is_valid(now) }

      // Rule 5 takes two steps, because deleting a test or forgetting a leftover may drop airtime
      // that's over an hour old. So every change keeps the last hour's, and one that shrinks
      // neither table keeps all of the past.
      proved require ledger.keeps_last_hour(before.saved_tests(), after.saved_tests(), now)
      proved require if after.tests.size() >= before.tests.size()
          and after.leftovers.size() >= before.leftovers.size() {
        ledger.keeps_past(before.saved_tests(), after.saved_tests(), now)
      }

      // Rule 7: no test leaves the list while a burst of it is on the air, or still to come.
      proved require every id: Text {
        if before.tests.row(id) is some(test) and ledger.sends_after(test, now) {
          after.tests.row(id) is not none
        }
      }

      // Rule 10.
      proved require if before.keeps_calendar(now) { after.keeps_calendar(now) }
    }
  }
}

// Here and below, `was` is none for a row that's added, and `becomes` for one that's removed.
fn band_and_calendar_rules(before: State, after: State, edit tx: Tx) {
  is_officer = tx.role >= officer_role

  only_officers = after.bands.all_changes(before.bands, (_, _, _) => is_officer)
  kept_only_officers = tx.keeps_rule("only an officer changes a band", only_officers)
  proved require kept_only_officers

  set_by_officer = after.calendars.all_changes(before.calendars, (_, _, _) => is_officer)
  kept_set_by_officer = tx.keeps_rule("only an officer changes the calendar", set_by_officer)
  proved require kept_set_by_officer

  under_own_name = after.bands.all_changes(
    before.bands,
    (name, _, becomes) => becomes is none or becomes?.name == name,
  )
  kept_under_own_name = tx.keeps_rule("a band is stored under its own name", under_own_name)
  proved require kept_under_own_name
}

fn test_rules(before: State, after: State, edit tx: Tx) {
  is_officer = tx.role >= officer_role

  truly_signed = after.tests.all_changes(before.tests, (_, was, becomes) => {
    was is not none or (becomes?.engineer_id == tx.user_id and becomes?.approved_at == tx.now)
  })

  kept_truly_signed = tx.keeps_rule("a new test says who submitted it, and when", truly_signed)
  proved require kept_truly_signed

  only_canceled = after.tests.all_changes(before.tests, (_, was, becomes) => {
    approved = was else return true
    if becomes is none { return true }
    approved.canceled is none
      and becomes == RadioTest { ..approved, canceled: Cancellation { by: tx.user_id, at: tx.now } }
  })

  kept_only_canceled =
    tx.keeps_rule("an approved test changes only by being canceled, once, as of now", only_canceled)
  proved require kept_only_canceled

  by_right =
    after.tests.all_old_rows(before.tests, test => is_officer or test.engineer_id == tx.user_id)
  kept_by_right = tx.keeps_rule("only an officer or its engineer cancels a test", by_right)
  proved require kept_by_right

  rightly_deleted = after.tests.all_changes(before.tests, (_, was, becomes) => {
    becomes is not none or (is_officer and was is some(test) and test.is_finished(tx.now))
  })

  kept_rightly_deleted =
    tx.keeps_rule("only an officer deletes a test, once its last burst has ended", rightly_deleted)
  proved require kept_rightly_deleted
}

fn leftover_rules(before: State, after: State, edit tx: Tx) {
  truly_left = after.leftovers.all_changes(before.leftovers, (id, was, becomes) => {
    was is not none or (not after.tests.has(id) and becomes == before.tests.get(id)?.counted())
  })

  kept_truly_left = tx.keeps_rule("a leftover is what a deleted test had sent", truly_left)
  proved require kept_truly_left

  only_expired = after.leftovers.all_changes(before.leftovers, (_, was, becomes) => {
    was is not some(sent) or (becomes is none and not still_counts(sent, tx.now))
  })

  kept_only_expired = tx.keeps_rule("a leftover stays as it is until it expires", only_expired)
  proved require kept_only_expired
}
