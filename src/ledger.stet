// What saved bands and tests mean, in the terms of NOTES.md. Only claims use this. It counts each
// burst of every saved test, however old, and knows nothing of the index or the sweep.
part proofs/ledger

import ./airtime { Window }
import ./calendar { Calendar }
import ./pattern { Pattern }
import ./schedule { Load, Schedule, Verdict }
import ./spectrum { Band, hour_ms, lies_in, shares_spectrum }
import ./state { RadioTest }

// What's left of a deleted test counts as a test of just those bursts would.
pub spec fn as_test(sent: Pattern) -> RadioTest {
  RadioTest { name: "deleted", pattern: sent, engineer_id: "", approved_at: Moment.epoch() }
}

// Whether the burst with this number has been sent or is going to be. Canceling a test stops only
// the bursts that hadn't begun.
pub spec fn sends(test: RadioTest, number: Int) -> Bool {
  0 <= number < test.pattern.count
    and (test.canceled is not some(canceled)
      or test.pattern.burst(number).start <= canceled.at.ms())
}

pub spec fn sends_after(test: RadioTest, time: Int) -> Bool {
  any number in 0..test.pattern.count {
    sends(test, number) and test.pattern.burst(number).end > time
  }
}

// The milliseconds between `from` and `to` that one burst uses in the band.
pub spec fn used_by_burst(test: RadioTest, number: Int, band: Band, from: Int, to: Int) -> Int {
  claim result >= 0

  if not (sends(test, number) and shares_spectrum(test.pattern.channel(number), band)) { return 0 }
  burst = test.pattern.burst(number)
  max(0, min(burst.end, to) - max(burst.start, from))
}

pub spec fn used_by(test: RadioTest, band: Band, from: Int, to: Int) -> Int {
  claim result >= 0

  range_list(0, test.pattern.count).sum(number => used_by_burst(test, number, band, from, to))
}

pub spec fn used(tests: [RadioTest], band: Band, from: Int, to: Int) -> Int {
  tests.sum(test => used_by(test, band, from, to))
}

// Whether something is still to be sent in the hour that begins at `at`.
pub spec fn has_more_to_send(tests: [RadioTest], band: Band, now: Int, at: Int) -> Bool {
  used(tests, band, max(now, at), at + hour_ms) > 0
}

// No hour in which something is still to be sent is over the band's limit.
pub spec fn keeps_limit(tests: [RadioTest], band: Band, now: Int) -> Bool {
  every at: Int {
    if has_more_to_send(tests, band, now, at) {
      used(tests, band, at, at + hour_ms) <= band.limit_ms
    }
  }
}

// A test that has more to send uses only frequencies that have a limit.
pub spec fn stays_in_bands(test: RadioTest, bands: [Band], now: Int) -> Bool {
  if sends_after(test, now) {
    every number in 0..test.pattern.count {
      if sends(test, number) { lies_in(test.pattern.channel(number), bands) }
    }
  } else {
    true
  }
}

// Rule 1.
pub spec fn is_permitted(bands: [Band], tests: [RadioTest], now: Int) -> Bool {
  (every band in bands { keeps_limit(tests, band, now) })
    and (every test in tests { stays_in_bands(test, bands, now) })
}

// The part of each test that counts, for those that sent something in the last hour or have more to
// send. These are the ones that a check has to see.
pub spec fn recent(tests: [RadioTest], now: Int) -> [Pattern] {
  tests
    .filter(test => sends_after(test, now - hour_ms))
    .map(test => test.counted() else test.pattern)
}

pub spec fn keeps_quotas(bands: [Band], tests: [RadioTest], now: Int) -> Bool {
  bands.size <= schedule.max_bands
    and recent(tests, now).size <= schedule.max_tests
    and recent(tests, now).sum(test => pattern.quota_used(test, bands)) <= schedule.max_bursts
}

// Rule 3: the verdict on these bands and tests is the right one, and so is each busiest hour in it.
pub spec fn is_right(verdict: Verdict, bands: [Band], tests: [RadioTest], now: Int) -> Bool {
  match verdict {
    :fits(loads) => keeps_quotas(bands, tests, now)
      and is_permitted(bands, tests, now)
      and are_real(loads, bands, tests, now)
    :refused(:over_limit(loads)) => (any band in bands { not keeps_limit(tests, band, now) })
      and are_real(loads, bands, tests, now)
    :refused(:outside_bands(_)) => any test in tests { not stays_in_bands(test, bands, now) }
    :refused(:over_quota(quota, ids)) => not keeps_quotas(bands, tests, now)
      and schedule.is_first_exceeded(quota, bands, recent(tests, now))
      and (ids is not none) == (quota is :bursts)
    :refused(:start_passed | :site_closed(_)) => false
  }
}

pub spec fn are_real(loads: [Load], bands: [Band], tests: [RadioTest], now: Int) -> Bool {
  loads.size == bands.size and every i, load in loads {
    load.band == bands[i] and is_busiest(load.busiest, tests, load.band, now)
  }
}

pub spec fn is_busiest(busiest: Window?, tests: [RadioTest], band: Band, now: Int) -> Bool {
  (if busiest is some(hour) {
    has_more_to_send(tests, band, now, hour.start)
      and hour.airtime_ms == used(tests, band, hour.start, hour.start + hour_ms)
  } else {
    true
  })
    and every at: Int {
      if has_more_to_send(tests, band, now, at) {
        busiest is some(hour) and used(tests, band, at, at + hour_ms) <= hour.airtime_ms
      }
    }
}

// Rule 5: in any band that there could ever be, the airtime that was used before `now` is the same.
pub spec fn keeps_past(before: [RadioTest], after: [RadioTest], now: Int) -> Bool {
  every band: Band, from: Int, to: Int {
    if to <= now { used(after, band, from, to) == used(before, band, from, to) }
  }
}

// Rule 5 for a change that forgets a test. No hour with more to send reaches back further than
// this.
pub spec fn keeps_last_hour(before: [RadioTest], after: [RadioTest], now: Int) -> Bool {
  every band: Band, from: Int, to: Int {
    if now - hour_ms <= from and to <= now {
      used(after, band, from, to) == used(before, band, from, to)
    }
  }
}

// In any band, the two have the same airtime from an hour ago on, and a check sees the same bursts.
pub spec fn counts_the_same(before: [RadioTest], after: [RadioTest], now: Int) -> Bool {
  (every band: Band, from: Int, to: Int {
    if now - hour_ms <= from { used(after, band, from, to) == used(before, band, from, to) }
  }) and is_permutation(recent(after, now), recent(before, now))
}

// No stretch of time, however long, has more airtime than it had.
pub spec fn adds_nothing(before: [RadioTest], after: [RadioTest]) -> Bool {
  every band: Band, from: Int, to: Int {
    used(after, band, from, to) <= used(before, band, from, to)
  }
}

// Rule 10: unless the test is canceled, the calendar allows all of the time that it has still to
// run, including the gaps between its bursts.
pub spec fn keeps_calendar(test: RadioTest, calendar: Calendar, now: Int) -> Bool {
  test.canceled is not none or every at in test.pattern.start..test.pattern.end() {
    if at >= now { calendar.allows_at(at, test.pattern.unattended) }
  }
}
