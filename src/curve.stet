// A window's airtime as the window slides. The search for a proposal builds one curve for the
// approved tests and one for the new test, and then moves the two against each other.
import ./airtime { Sweep, Window }
import ./effort { Effort }
import ./pattern { Burst, LengthMs }

// The airtime runs in a straight line from each corner to the next, and is 0 from the last one on.
// There's at least one corner, and no two have the same start.
pub type Curve { corners: List<Window> }

// The curve of the windows that begin at `from` or later.
pub fn Curve.new(bursts: [Burst], from: Int, window_ms: LengthMs) -> Curve {
  var sweep = Sweep(bursts, from, window_ms), corners: List<Window> = [sweep.window]
  while sweep.advance() {
    if sweep.window.start > corners[corners.size - 1].start { corners.push(sweep.window) }
  }

  Curve { corners }
}

pub fn Curve.size(self) -> Int { @corners.size }

// Where the first and the last corners are.
pub fn Curve.start(self) -> Int { @corners[0].start }
pub fn Curve.end(self) -> Int { @corners[@corners.size - 1].start }

pub fn Curve.highest(self) -> Int {
  @corners.max_by(corner => corner.airtime_ms)?.airtime_ms else panic("a curve has a corner")
}

// The index of the last corner that isn't after `at`.
fn Curve.corner_for(self, at: Int) -> Int {
  @corners.partition_point(corner => corner.start <= at) - 1
}

// The change for each millisecond after this corner. It's whole, since it's a count of bursts.
fn Curve.rate(self, index: Int) -> Int {
  corner = @corners[index]
  next = @corners.get(index + 1) else return 0
  (next.airtime_ms - corner.airtime_ms) / (next.start - corner.start)
}

fn Curve.airtime_at(self, index: Int, at: Int) -> Int {
  corner = @corners[index]
  if at == corner.start {
    corner.airtime_ms
  } else {
    corner.airtime_ms + @rate(index) * (at - corner.start)
  }
}

// Returns the first window after `at` that has at most `level_ms`. The one at `at` has more. Here
// and below, each corner that's visited is taken from `effort`.
pub fn Curve.next_at_most(self, at: Int, level_ms: Size, edit effort: Effort) -> Int {
  var index = @corner_for(at)
  while @corners[index + 1].airtime_ms > level_ms {
    index += 1
    effort.spend(1)
  }

  corner = @corners[index]
  corner.start + (corner.airtime_ms - level_ms).ceil_div(-@rate(index))
}

// Returns the last window before `at` that has at most `level_ms`. The one at `at` has more. A
// window from before the curve begins is taken to be empty.
pub fn Curve.last_at_most(self, at: Int, level_ms: Size, edit effort: Effort) -> Int {
  var index = @corner_for(at)
  while @corners[index].airtime_ms > level_ms {
    if index == 0 { return @start() - 1 }
    index -= 1
    effort.spend(1)
  }

  corner = @corners[index]
  corner.start + (level_ms - corner.airtime_ms) / @rate(index)
}

// A window, and what the approved tests and the new one each put in it.
pub data Peak { start: Int, approved_ms: Int, test_ms: Int }

fn Peak.total_ms(self) -> Int { @approved_ms + @test_ms }

// A busier window rules out more starts, so this many corners past a clash are searched for one.
const look_ahead = 32

// Moves the test's curve `delay_ms` later, and returns a window in which the two curves add up to
// more than `limit_ms`, if there's one from the test's window `part` on. The approved curve mustn't
// begin after the test's.
pub fn clash(
  approved: Curve,
  test: Curve,
  delay_ms: Int,
  limit_ms: Size,
  part: Int,
  edit effort: Effort,
) -> Peak? {
  var at = part + delay_ms
  var approved_index = approved.corner_for(at), test_index = test.corner_for(part)
  var best = Peak { start: at, approved_ms: 0, test_ms: 0 }, since_best = 0
  while best.total_ms() <= limit_ms or since_best < look_ahead {
    here = Peak {
      start: at,
      approved_ms: approved.airtime_at(approved_index, at),
      test_ms: test.airtime_at(test_index, at - delay_ms),
    }

    effort.spend(1)
    since_best += 1
    if here.total_ms() > best.total_ms() {
      best = here
      since_best = 0
    }

    // Go on to whichever curve's corner comes first.
    test_corner = (test.corners.get(test_index + 1) else break).start + delay_ms
    at = test_corner
    if approved.corners.get(approved_index + 1) is some(corner) and corner.start <= at {
      at = corner.start
      approved_index += 1
    }

    if at == test_corner { test_index += 1 }
  }

  if best.total_ms() > limit_ms { best } else { none }
}
