// The airtime in a sliding window, and the window that has the most.
import ./pattern { Burst, LengthMs, TimeMs, last_ms, max_period_ms }

// The milliseconds that the bursts send for between `from` and `to`. Bursts that are on the air
// together each count.
pub spec fn airtime(bursts: [Burst], from: Int, to: Int) -> Int {
  bursts.sum(burst => max(0, min(burst.end, to) - max(burst.start, from)))
}

// The window that begins at `start`, and the airtime in it.
pub data Window { start: Int, airtime_ms: Int }

// Slides a window forward over some bursts. Its airtime changes at a steady rate until its front or
// its back meets the start or the end of a burst, so the sweep stops only at those corners.
pub type Sweep {
  starts: List<TimeMs>,
  ends: List<TimeMs>,
  window_ms: LengthMs,
  pub readonly window: Window,

  // How many of the starts and the ends each side of the window has passed.
  front_starts: Size,
  front_ends: Size,
  back_starts: Size,
  back_ends: Size,
}
  claim @starts.size == @ends.size and @starts.is_sorted() and @ends.is_sorted()
  claim has_passed(@starts, @front_starts, @window.start + @window_ms)
  claim has_passed(@ends, @front_ends, @window.start + @window_ms)
  claim has_passed(@starts, @back_starts, @window.start)
  claim has_passed(@ends, @back_ends, @window.start)
  claim @window.airtime_ms == airtime_at(@starts, @ends, @window_ms, @window.start)

spec fn has_passed(times: [TimeMs], count: Int, at: Int) -> Bool {
  0 <= count <= times.size
    and (every i in 0..count { times[i] <= at })
    and (every i in count..times.size { at <= times[i] })
}

// The time that has gone by since each of `times`, added up.
spec fn elapsed(times: [TimeMs], at: Int) -> Int { times.sum(time => max(0, at - time)) }

// The airtime in the window that begins at `at`, worked out from the starts and the ends alone.
spec fn airtime_at(starts: [TimeMs], ends: [TimeMs], window_ms: Int, at: Int) -> Int {
  (elapsed(starts, at + window_ms) - elapsed(ends, at + window_ms))
    - (elapsed(starts, at) - elapsed(ends, at))
}

spec fn Sweep.airtime_at(self, at: Int) -> Int { airtime_at(@starts, @ends, @window_ms, at) }

proof fn airtime_from_edges(bursts: [Burst], window_ms: LengthMs, at: Int) {
  claim airtime(bursts, at, at + window_ms)
    == airtime_at(bursts.map(burst => burst.start), bursts.map(burst => burst.end), window_ms, at)
}

proof fn elapses_steadily(times: [TimeMs], count: Int, from: Int, to: Int) {
  require has_passed(times, count, from), has_passed(times, count, to)
  claim elapsed(times, to) == elapsed(times, from) + count * (to - from)
}

pub fn Sweep.new(bursts: [Burst], from: Int, window_ms: LengthMs) -> Sweep {
  claim result.window.start == from
  claim every at: Int { result.airtime_at(at) == airtime(bursts, at, at + window_ms) }

  var starts = bursts.map(burst => burst.start), ends = bursts.map(burst => burst.end)
  starts.sort_by_int(time => time)
  ends.sort_by_int(time => time)
  prove every at: Int {
    airtime_at(starts, ends, window_ms, at) == airtime(bursts, at, at + window_ms)
  } by {
    airtime_from_edges(bursts, window_ms, at)
  }

  to = from + window_ms
  airtime_ms = bursts.sum(burst => max(0, min(burst.end, to) - max(burst.start, from)))
  Sweep {
    window_ms,
    window: Window { start: from, airtime_ms },
    front_starts: starts.partition_point(time => time <= to),
    front_ends: ends.partition_point(time => time <= to),
    back_starts: starts.partition_point(time => time <= from),
    back_ends: ends.partition_point(time => time <= from),
    starts,
    ends,
  }
}

// Later than any corner, even once a window's length is taken off.
const no_more = last_ms + max_period_ms + 1

fn next_of(times: [TimeMs], passed: Size) -> Int {
  if passed < times.size { times[passed] } else { no_more }
}

// Moves to the next corner, which may be at the same time. Returns false if there are no more.
pub fn Sweep.advance(edit self) -> Bool {
  claim @starts == old @starts and @ends == old @ends and @window_ms == old @window_ms
  claim @window.start >= old @window.start

  // No window that it skips is busier than both of those that it stops at.
  claim every at in (old @window.start)..=@window.start {
    @airtime_at(at) <= max(old @window.airtime_ms, @window.airtime_ms)
  }

  claim if not result {
    every at: Int {
      if at >= @window.start { @airtime_at(at) == @window.airtime_ms }
    }
  }

  front_start = next_of(@starts, @front_starts) - @window_ms
  front_end = next_of(@ends, @front_ends) - @window_ms
  back_start = next_of(@starts, @back_starts)
  back_end = next_of(@ends, @back_ends)
  corner = min(min(front_start, front_end), min(back_start, back_end))
  rate = (@front_starts - @front_ends) - (@back_starts - @back_ends)

  prove every at: Int {
    if @window.start <= at and (at <= corner or corner > last_ms) {
      @airtime_at(at) == @window.airtime_ms + rate * (at - @window.start)
    }
  } by {
    elapses_steadily(@starts, @front_starts, @window.start + @window_ms, at + @window_ms)
    elapses_steadily(@ends, @front_ends, @window.start + @window_ms, at + @window_ms)
    elapses_steadily(@starts, @back_starts, @window.start, at)
    elapses_steadily(@ends, @back_ends, @window.start, at)
  }

  if corner > last_ms { return false }
  @window = Window {
    start: corner,
    airtime_ms: @window.airtime_ms + rate * (corner - @window.start),
  }

  if corner == front_start { @front_starts += 1 }
  if corner == front_end { @front_ends += 1 }
  if corner == back_start { @back_starts += 1 }
  if corner == back_end { @back_ends += 1 }
  true
}

// Returns the busiest window that begins at `from` or later. Of equals, it's the earliest.
fn busiest_from(bursts: [Burst], from: Int, window_ms: LengthMs) -> Window {
  claim result.start >= from
  claim result.airtime_ms == airtime(bursts, result.start, result.start + window_ms)
  claim every at: Int {
    if at >= from { airtime(bursts, at, at + window_ms) <= result.airtime_ms }
  }

  var sweep = Sweep(bursts, from, window_ms), best = sweep.window
  spec first = sweep
  loop {
    invariant from <= best.start <= sweep.window.start
      and best.airtime_ms == first.airtime_at(best.start)
    invariant every at in from..=sweep.window.start { first.airtime_at(at) <= best.airtime_ms }

    if not sweep.advance() {
      // The airtime doesn't change after the last corner, so every window has been accounted for.
      prove every at: Int {
        if at >= from { first.airtime_at(at) <= best.airtime_ms }
      }

      return best
    }

    if sweep.window.airtime_ms > best.airtime_ms { best = sweep.window }
  }
}

// Whether something is still to be sent, as of `now`, in the window that begins at `at`.
pub spec fn is_pending(bursts: [Burst], now: Int, at: Int, window_ms: Int) -> Bool {
  any burst in bursts {
    max(max(burst.start, now), at) < min(burst.end, at + window_ms)
  }
}

// Returns the first millisecond from `now` on in which a burst is on the air.
fn next_on_air(bursts: [Burst], now: TimeMs) -> TimeMs? {
  claim (result is none) == every burst in bursts { burst.end <= now }
  claim if result is some(next) {
    (any burst in bursts { burst.end > now and next == max(burst.start, now) })
      and (every burst in bursts {
        if burst.end > now { next <= max(burst.start, now) }
      })
  }

  var next: TimeMs? = none
  for burst in bursts {
    if burst.end <= now { continue }
    start = max(burst.start, now)
    next = min(start, next else start)
  }

  next
}

// Returns the busiest of the windows in which something is still to be sent, or none if nothing is.
// What's already been sent counts too, but a window that has nothing else can't be helped any more.
pub fn busiest(bursts: [Burst], now: TimeMs, window_ms: LengthMs) -> Window? {
  claim if result is some(window) {
    is_pending(bursts, now, window.start, window_ms)
      and window.airtime_ms == airtime(bursts, window.start, window.start + window_ms)
  }

  claim every at: Int {
    if is_pending(bursts, now, at, window_ms) {
      result is some(window) and airtime(bursts, at, at + window_ms) <= window.airtime_ms
    }
  }

  next = try next_on_air(bursts, now)
  busiest_from(bursts, next + 1 - window_ms, window_ms)
}
