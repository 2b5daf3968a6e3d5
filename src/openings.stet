// Finds where the calendar has room for a test. Only the search for proposals uses this.
import zone { Zone }
import ./calendar { Calendar, in_hours_until, local_ms, steady_until }
import ./effort { Effort }
import ./pattern { TimeMs, last_ms }
import ./week

// The effort of one look at the hours, and how many closures can be looked at for each unit of it.
const effort_for_hours = 100
const closures_per_effort = 8

pub type Openings {
  calendar: Calendar,
  clock: Zone,

  // The longest that the hours stay open with no change of the clocks. It's none if they never
  // close, or the test is free of them.
  usual_longest_ms: Int?,
}

pub fn Openings.new(calendar: Calendar, unattended: Bool) -> Openings {
  usual_longest_ms = if unattended { none } else { week.longest_open_ms(calendar.hours) }
  Openings { calendar, clock: calendar.clock(), usual_longest_ms }
}

pub fn Openings.never_close(self) -> Bool {
  @usual_longest_ms is none and @calendar.closures.is_empty()
}

// Returns the earliest start from `from` on that has room for `length_ms` before the year 10000.
pub fn Openings.next_start(self, from: Int, length_ms: Int, edit effort: Effort) -> TimeMs? {
  var earliest = from
  loop {
    start = try @next_in_hours(earliest, length_ms, edit effort)
    effort.spend(@calendar.closures.size / closures_per_effort)
    closure = @calendar.closure_in(start, start + length_ms) else return start
    earliest = closure.until.ms
  }
}

fn Openings.next_in_hours(self, from: Int, length_ms: Int, edit effort: Effort) -> TimeMs? {
  var start = from
  while start + length_ms <= last_ms {
    usual_ms = @usual_longest_ms else return start
    effort.spend(effort_for_hours)
    closes = in_hours_until(@calendar.hours, @clock, start, start + length_ms)
    if closes == start + length_ms { return start }

    wait_ms = try week.wait_to_open_ms(@calendar.hours, local_ms(@clock, closes))
    change = steady_until(@clock, closes, last_ms)
    start = min(closes + wait_ms, change)

    // A test that's too long for a usual week may still fit where the clocks repeat an open hour or
    // skip a closed one. Going straight there leaves two weeks of each year to look at.
    if length_ms > usual_ms { start = max(start, change - usual_ms) }
  }

  none
}

// How long a test that starts at `start` may run for.
pub fn Openings.room_at(self, start: TimeMs) -> Int {
  var end: TimeMs = last_ms
  for closure in @calendar.closures {
    if closure.until.ms > start { end = min(end, max(closure.from.ms, start)) }
  }

  if @usual_longest_ms is not none { end = in_hours_until(@calendar.hours, @clock, start, end) }
  end - start
}

// Returns the first time after `after` at which the site goes from closed to open.
pub fn Openings.next_opening(self, after: TimeMs) -> TimeMs? {
  var effort = Effort.unlimited()
  @next_start(after + @room_at(after), 1, edit effort)
}

// The most room that any start from `from` on has.
pub fn Openings.most_room_from(self, from: TimeMs) -> Int {
  var most_ms = 0, reached = Int(from), effort = Effort.unlimited()
  while @next_start(reached, most_ms + 1, edit effort) is some(start) {
    most_ms = @room_at(start)
    reached = start + most_ms
  }

  most_ms
}
