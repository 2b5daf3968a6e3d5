// Opening hours, which repeat every week. Times here are what the local clock shows, in
// milliseconds since it showed the start of 1970, so this knows nothing of time zones.

const minute_ms = 60_000
const day_ms = 24 * 60 * minute_ms
const week_ms = 7 * day_ms

pub type Day = mon | tue | wed | thu | fri | sat | sun
pub type MinuteOfDay = Int where 0 <= it <= 24 * 60

// From 00:00 to 24:00.
pub data ClockTime { minute: MinuteOfDay }

pub ClockTime is Shown {
  fn text(self) -> Text { "{(@minute / 60).zero_pad(2)}:{(@minute % 60).zero_pad(2)}" }
}

pub ClockTime is FromText {
  misfit = "must be a time from 00:00 to 24:00"

  fn read(text: Str) -> ClockTime? {
    if text.size != 5 or text[2] != ':' { return none }
    hour = try text.bytes[..2].parse_digits(10)
    minute = try text.bytes[3..].parse_digits(10)
    if minute >= 60 { return none }
    ClockTime { minute: try MinuteOfDay.of(hour * 60 + minute) }
  }
}

pub data Hours { day: Day, from: ClockTime, until: ClockTime }
  where from.minute < until.minute, "must have an until that's later than its from"

pub fn Hours.whole(day: Day) -> Hours {
  Hours { day, from: ClockTime { minute: 0 }, until: ClockTime { minute: 24 * 60 } }
}

// Whether the clock shows a day and time that's in the entry. 1970 began on a Thursday.
spec fn is_in(entry: Hours, local: Int) -> Bool {
  (local.floor_div(86_400_000) + 3).floor_mod(7) == Int(entry.day)
    and entry.from.minute * 60_000 <= local.floor_mod(86_400_000) < entry.until.minute * 60_000
}

pub spec fn is_open(hours: [Hours], local: Int) -> Bool {
  any entry in hours { is_in(entry, local) }
}

// The time since the start of Monday.
fn time_of_week(local: Int) -> Int { (local + 3 * day_ms).floor_mod(week_ms) }

fn Hours.opens(self) -> Int { Int(@day) * day_ms + @from.minute * minute_ms }
fn Hours.closes(self) -> Int { Int(@day) * day_ms + @until.minute * minute_ms }

// Returns the first time from `from` on that's outside the hours, or none if they fill the week.
pub fn next_closed(hours: [Hours], from: Int) -> Int? {
  claim if result is some(closed) {
    closed >= from
      and not is_open(hours, closed)
      and every local in from..closed { is_open(hours, local) }
  } else {
    every local: Int { is_open(hours, local) }
  }

  var reached = from
  while reached < from + week_ms {
    invariant reached >= from and every local in from..reached { is_open(hours, local) }

    shown = time_of_week(reached)
    entry = hours.first_where(entry => entry.opens() <= shown < entry.closes()) else return reached
    reached += entry.closes() - shown
  }

  prove every local: Int { is_open(hours, local) } by {
    prove is_open(hours, from + (local - from).floor_mod(week_ms))
  }

  none
}

// Returns how long it is from `local` until an entry begins, or none if there are no entries.
pub fn wait_to_open_ms(hours: [Hours], local: Int) -> Int? {
  hours.map(entry => (entry.opens() - time_of_week(local)).floor_mod(week_ms)).min()
}

// Returns the longest that the hours stay open, or none if they fill the week.
pub fn longest_open_ms(hours: [Hours]) -> Int? {
  var longest_ms = 0
  for entry in hours {
    opens = entry.opens() - time_of_week(0)
    longest_ms = max(longest_ms, (try next_closed(hours, opens)) - opens)
  }

  longest_ms
}
