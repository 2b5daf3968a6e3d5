// The one check that every test, proposal and change of a band has to pass.
import ./airtime { Window, is_pending }
import ./calendar { Calendar }
import ./pattern { LengthMs, Pattern, TimeMs, all_in_band }
import ./spectrum { Band, Channel, hour_ms, lies_in }
import ./to_cancel { are_ten_largest, ten_largest }

// These quotas bound the work of one check. A burst is counted once for each band that it's in.
pub const max_bands = 100
pub const max_tests = 1000
pub const max_bursts = 2_000_000

pub type Quota = bands | tests | bursts

// The bands, the tests that count against them as of `now`, and when a new test may run.
pub data Schedule {
  bands: List<Band>,
  patterns: List<Pattern>,
  now: TimeMs,

  // The id of each test that can still be canceled, and its position in `patterns`. It's shared,
  // since each check copies the schedule.
  cancelable: Frozen<Map<Text, Int>> = Frozen.of(Map()),

  calendar: Calendar = Calendar.always_open(),
  window_ms: LengthMs = hour_ms,  // Only tests shorten it.
} where every _, at in cancelable { 0 <= at < patterns.size }

// A band has no busiest window if nothing is still to be sent in it.
pub data Load { band: Band, busiest: Window? }

pub type Refusal =
  | over_limit(List<Load>)
  | site_closed(List<Load>)
  | outside_bands(Channel)
  | over_quota(Quota, List<Text>?)  // For `bursts`, it has the ids of the tests to cancel.
  | start_passed

pub type Verdict = fits(List<Load>) | refused(Refusal)

// Whether another start or period might cure it.
pub fn Refusal.gets_proposals(self) -> Bool { self is :over_limit(_) | :site_closed(_) }

// What the verdict would be if the site never closed.
pub spec fn Verdict.if_open(self) -> Verdict {
  if self is :refused(:site_closed(loads)) { :fits(loads) } else { self }
}

// No window in which something is still to be sent is over the band's limit.
pub spec fn Schedule.keeps_limit(self, band: Band) -> Bool {
  bursts = all_in_band(@patterns, band)
  every at: Int {
    if is_pending(bursts, @now, at, @window_ms) {
      airtime.airtime(bursts, at, at + @window_ms) <= band.limit_ms
    }
  }
}

// Each test that hasn't ended uses only frequencies that have a limit.
pub spec fn Schedule.stays_in_bands(self) -> Bool {
  every test in @patterns {
    if test.end() > @now {
      every number in 0..test.count { lies_in(test.channel(number), @bands) }
    }
  }
}

pub spec fn Schedule.is_permitted(self) -> Bool {
  @stays_in_bands() and every band in @bands { @keeps_limit(band) }
}

pub spec fn Schedule.keeps_quotas(self) -> Bool {
  @bands.size <= max_bands
    and @patterns.size <= max_tests
    and @patterns.sum(test => pattern.quota_used(test, @bands)) <= max_bursts
}

pub spec fn is_first_exceeded(quota: Quota, bands: [Band], patterns: [Pattern]) -> Bool {
  match quota {
    :bands => bands.size > max_bands
    :tests => bands.size <= max_bands and patterns.size > max_tests
    :bursts => bands.size <= max_bands
      and patterns.size <= max_tests
      and patterns.sum(test => pattern.quota_used(test, bands)) > max_bursts
  }
}

// The load has its band's busiest window, of those in which something is still to be sent.
pub spec fn Schedule.is_load(self, load: Load) -> Bool {
  bursts = all_in_band(@patterns, load.band)
  (if load.busiest is some(window) {
    is_pending(bursts, @now, window.start, @window_ms)
      and window.airtime_ms == airtime.airtime(bursts, window.start, window.start + @window_ms)
  } else {
    true
  })
    and every at: Int {
      if is_pending(bursts, @now, at, @window_ms) {
        load.busiest is some(window)
          and airtime.airtime(bursts, at, at + @window_ms) <= window.airtime_ms
      }
    }
}

pub spec fn Schedule.are_loads(self, loads: [Load]) -> Bool {
  loads.size == @bands.size and every i, load in loads { load.band == @bands[i] and @is_load(load) }
}

// Exactly one kind of verdict is right for each schedule.
pub spec fn Schedule.is_verdict(self, verdict: Verdict) -> Bool {
  match verdict {
    :fits(loads) => @keeps_quotas() and @is_permitted() and @are_loads(loads)
    :refused(:over_limit(loads)) =>
      @keeps_quotas() and @stays_in_bands() and not @is_permitted() and @are_loads(loads)
    :refused(:outside_bands(_)) => @keeps_quotas() and not @stays_in_bands()
    :refused(:over_quota(quota, ids)) => is_first_exceeded(quota, @bands, @patterns)
      and (ids is not none) == (quota is :bursts)
      and (ids is not some(largest) or are_ten_largest(largest, self))
    :refused(:start_passed | :site_closed(_)) => false
  }
}

pub fn Load.is_over(self) -> Bool {
  @busiest is some(window) and window.airtime_ms > @band.limit_ms
}

fn Schedule.load(self, band: Band) -> Load {
  claim result.band == band and @is_load(result)
  claim result.busiest == airtime.busiest(pattern.bursts_in(@patterns, band), @now, @window_ms)
  claim result.is_over() == not @keeps_limit(band)

  Load { band, busiest: airtime.busiest(pattern.bursts_in(@patterns, band), @now, @window_ms) }
}

pub fn Schedule.loads(self) -> List<Load> {
  claim result.size == @bands.size and every i, band in @bands { result[i] == @load(band) }
  claim @are_loads(result)
  claim result.any(load => load.is_over()) == not every band in @bands { @keeps_limit(band) }

  @bands.map(band => @load(band))
}

fn Schedule.channel_outside_bands(self) -> Channel? {
  claim (result is none) == @stays_in_bands()

  for test in @patterns {
    if test.end() > @now and test.channel_outside(@bands) is some(channel) { return channel }
  }

  none
}

fn Schedule.exceeded_quota(self) -> Quota? {
  claim (result is none) == @keeps_quotas()
  claim if result is some(quota) { is_first_exceeded(quota, @bands, @patterns) }

  if @bands.size > max_bands { return :bands }
  if @patterns.size > max_tests { return :tests }
  if @patterns.sum(test => test.counted_bursts(@bands)) > max_bursts { return :bursts }
  none
}

pub fn Schedule.check(self) -> Verdict {
  claim (result is :fits(_)) == (@keeps_quotas() and @is_permitted())
  claim @is_verdict(result)
  claim if result is :fits(loads) | :refused(:over_limit(loads)) { loads == @loads() }

  if @exceeded_quota() is some(quota) {
    ids = if quota is :bursts { ten_largest(self) } else { none }
    return :refused(:over_quota(quota, ids))
  }

  if @channel_outside_bands() is some(channel) { return :refused(:outside_bands(channel)) }

  loads = @loads()
  if loads.any(load => load.is_over()) { :refused(:over_limit(loads)) } else { :fits(loads) }
}

pub fn Schedule.adding(self, test: Pattern) -> Schedule {
  claim result.patterns == @patterns + [test] and result.cancelable == @cancelable
  claim result.bands == @bands and result.now == @now and result.window_ms == @window_ms

  Schedule { ..self, patterns: @patterns + [test] }
}

// Nothing but the calendar or a limit on airtime could stand in the test's way.
pub spec fn Schedule.is_eligible(self, test: Pattern) -> Bool {
  test.start >= @now
    and @bands.size <= max_bands
    and @patterns.size < max_tests
    and @patterns.sum(other => pattern.quota_used(other, @bands)) + pattern.quota_used(test, @bands)
      <= max_bursts
    and @stays_in_bands()
    and every number in 0..test.count { lies_in(test.channel(number), @bands) }
}

pub spec fn Schedule.is_open_for(self, test: Pattern) -> Bool {
  @calendar.allows(test.start, test.end(), test.unattended)
}

// Decides whether one more test may be approved.
pub fn Schedule.check_test(self, test: Pattern) -> Verdict {
  claim (result.if_open() is :fits(_))
    == (test.start >= @now and @adding(test).keeps_quotas() and @adding(test).is_permitted())
  claim (result is :fits(_)) == (result.if_open() is :fits(_) and @is_open_for(test))
  claim (result.if_open() is :fits(_) | :refused(:over_limit(_))) == @is_eligible(test)
  claim if test.start < @now {
    result is :refused(:start_passed)
  } else {
    result.if_open() == @adding(test).check()
  }

  if test.start < @now { return :refused(:start_passed) }

  verdict = @adding(test).check()
  if verdict is :fits(loads) and not @calendar.permits(test.start, test.end(), test.unattended) {
    return :refused(:site_closed(loads))
  }

  verdict
}
