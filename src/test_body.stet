// A test as an engineer writes it.
import error
import json { Json }
import time { Timestamp }
import ./pattern { BurstCount, Hops, LengthMs, Pattern, TimeMs, last_ms }
import ./spectrum { WidthHz }
import ./state { TestName }

pub data TestBody {
  name: TestName,
  start: Timestamp,
  burst_ms: LengthMs,
  period_ms: LengthMs,
  count: BurstCount,
  width_hz: WidthHz,
  hops_hz: Hops,
  unattended: Bool = false,
}

pub TestBody is Json { omits_defaults = true }

// The body asks for just this pattern.
pub spec fn TestBody.asks_for(self, wanted: Pattern) -> Bool {
  @start.to_parts() == (wanted.start / 1000, wanted.start % 1000 * 1_000_000)
    and @burst_ms == wanted.burst_ms
    and @period_ms == wanted.period_ms
    and @count == wanted.count
    and @width_hz == wanted.width_hz
    and @hops_hz == wanted.hops_hz
    and @unattended == wanted.unattended
}

// Fails with 400 if the fields don't make a pattern.
pub fn TestBody.pattern(self) -> Pattern {
  claim if succeeds { @asks_for(result) }
  claim every wanted: Pattern {
    if @asks_for(wanted) { succeeds and result == wanted }
  }

  TestBody { burst_ms, period_ms, count, width_hz, hops_hz, unattended, .. } = self
  start = error.check_field("start", TimeMs.of(@start.moment().ms()), "must be in 1970 or later")
  error.check(Timestamp.of(Moment.from_ms(start)) == @start, "start has to be a whole millisecond.")
  error.check(burst_ms <= period_ms, "burst_ms can't be longer than period_ms.")
  error.check(
    start + (count - 1) * period_ms + burst_ms <= last_ms,
    "The test has to end before the year 10000.",
  )
  Pattern { start, burst_ms, period_ms, count, width_hz, hops_hz, unattended }
}

pub fn TestBody.of(name: TestName, pattern: Pattern) -> TestBody {
  claim result.name == name and result.asks_for(pattern)

  Pattern { start, burst_ms, period_ms, count, width_hz, hops_hz, unattended } = pattern
  TestBody {
    name,
    start: Timestamp.of(Moment.from_ms(start)),
    burst_ms,
    period_ms,
    count,
    width_hz,
    hops_hz,
    unattended,
  }
}
