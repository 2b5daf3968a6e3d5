// When the site may be used. A calendar is saved and shown just as the officer wrote it.
import json { Json }
import time { Timestamp }
import tzdata
import zone { Zone }
import ./pattern { TimeMs }
import ./week { Day, Hours }

pub type ZoneName = Text where tzdata.load(it) is not none, "must be an IANA time zone"

// A time that's written like a test's start.
pub type WrittenTime { written: Text, pub readonly ms: TimeMs }

pub WrittenTime is Shown {
  fn text(self) -> Text { @written }
}

pub WrittenTime is FromText {
  misfit = "must be an RFC 3339 time in 1970 or later, and a whole millisecond"

  fn read(text: Str) -> WrittenTime? {
    exact = Timestamp.parse(text) catch _ { return none }
    ms = try TimeMs.of(exact.moment().ms())
    if Timestamp.of(Moment.from_ms(ms)) != exact { return none }
    WrittenTime { written: text, ms }
  }
}

pub data Closure { from: WrittenTime, until: WrittenTime }
  where from.ms < until.ms, "must have an until that's later than its from"

pub type WeeklyHours = List<Hours> where it.size <= 50
pub type Closures = List<Closure> where it.size <= 1000

pub data Calendar is Json { time_zone: ZoneName, hours: WeeklyHours, closures: Closures }

pub fn Calendar.always_open() -> Calendar {
  claim every at: TimeMs { result.allows_at(at, false) }

  Calendar { time_zone: "UTC", hours: Day.all.map(day => Hours.whole(day)), closures: [] }
}

spec fn is_in_hours(hours: [Hours], clock: Zone, at: TimeMs) -> Bool {
  week.is_open(hours, at + 1000 * clock.offset_at(Moment.from_ms(at)).seconds)
}

// Whether a test may be running in the millisecond that begins at `at`.
pub spec fn Calendar.allows_at(self, at: TimeMs, unattended: Bool) -> Bool {
  (every closure in @closures { not closure.from.ms <= at < closure.until.ms })
    and (unattended or (tzdata.load(@time_zone) is some(clock) and is_in_hours(@hours, clock, at)))
}

pub spec fn Calendar.allows(self, from: TimeMs, until: TimeMs, unattended: Bool) -> Bool {
  every at in from..until { @allows_at(at, unattended) }
}

pub fn Calendar.clock(self) -> Zone {
  tzdata.load(@time_zone) else panic("a zone's name is checked")
}

// What the local clock shows at `at`.
pub fn local_ms(clock: Zone, at: TimeMs) -> Int {
  at + 1000 * clock.offset_at(Moment.from_ms(at)).seconds
}

// Returns when the clocks next change after `at`, or `until` if that's sooner.
pub fn steady_until(clock: Zone, at: TimeMs, until: TimeMs) -> TimeMs {
  change = clock.next_change(Moment.from_ms(at)) else return until
  min(change.micros().ceil_div(1000), until)
}

// Returns the first time from `from` on that's outside the hours, or `until` if that's sooner.
pub fn in_hours_until(hours: [Hours], clock: Zone, from: TimeMs, until: TimeMs) -> TimeMs {
  claim (result == until) == every at in from..until { is_in_hours(hours, clock, at) }

  var reached = from
  while reached < until {
    invariant reached >= from and every at in from..reached { is_in_hours(hours, clock, at) }

    local = local_ms(clock, reached)
    closes = reached + ((week.next_closed(hours, local) else return until) - local)
    change = steady_until(clock, reached, until)
    if closes < change { return closes }
    reached = change
  }

  until
}

// Returns a closure that has some of the time from `from` up to `until`, if there is one.
pub fn Calendar.closure_in(self, from: TimeMs, until: TimeMs) -> read Closure? {
  @closures.first_where(closure => max(closure.from.ms, from) < min(closure.until.ms, until))
}

// Whether a test may run for all of the time from `from` up to `until`.
pub fn Calendar.permits(self, from: TimeMs, until: TimeMs, unattended: Bool) -> Bool {
  claim result == @allows(from, until, unattended)

  @closure_in(from, until) is none
    and (unattended or in_hours_until(@hours, @clock(), from, until) == until)
}
