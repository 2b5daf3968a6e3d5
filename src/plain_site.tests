// A calendar as a client sends it, and a plain model of what it allows. The model is written from
// the API's rules, reads the local clock minute by minute, and calls none of the server's code.
import json
import random
import time
import tzdata
import ./calendar { Calendar }
import ./pattern { TimeMs }

pub const minute_ms = 60_000
pub const days = ["mon", "tue", "wed", "thu", "fri", "sat", "sun"]

pub data PlainHours { day: Text, from: Text, until: Text }
pub data PlainClosure { from: Text, until: Text }

pub data PlainSite is json.Json {
  time_zone: Text = "Europe/Berlin",
  hours: List<PlainHours>,
  closures: List<PlainClosure> = [],
}

pub fn open_on(open_days: [Str], from: Str, until: Str) -> List<PlainHours> {
  open_days.map(day => PlainHours { day, from, until })
}

pub fn closed(from: Int, until: Int) -> PlainClosure {
  PlainClosure { from: "{Moment.from_ms(from)}", until: "{Moment.from_ms(until)}" }
}

pub fn ms_of(written: Str) -> TimeMs { time.parse(written)?.ms() else panic("that's no time") }

// What the server makes of it.
pub fn PlainSite.calendar(self) -> Calendar {
  json.try_decode<Calendar>(json.encode(self)) else panic("that's no calendar")
}

// Whether each of the minutes that have some of this time is in the hours.
pub fn PlainSite.minutes_in_hours(self, from: Int, until: Int) -> List<Bool> {
  clock = tzdata.load(@time_zone) else panic("that's no zone")
  List.filled_by(until.ceil_div(minute_ms) - from / minute_ms, i => {
    shown = clock.to_local(Moment.from_ms((from / minute_ms + i) * minute_ms))
    day = days[shown.date.weekday() - 1]
    time_of_day = "{shown.time.hour.zero_pad(2)}:{shown.time.minute.zero_pad(2)}"
    @hours.any(entry => entry.day == day and entry.from <= time_of_day < entry.until)
  })
}

pub fn PlainSite.allows(self, from: Int, until: Int, unattended: Bool) -> Bool {
  @closures.all(closure => ms_of(closure.until) <= from or until <= ms_of(closure.from))
    and (unattended or not @minutes_in_hours(from, until).has(false))
}

// Between them, the clocks change by half an hour, one hour and two, and at midnight.
pub const zones = [
  "Europe/Berlin",
  "America/Santiago",
  "America/Nuuk",
  "Africa/Cairo",
  "Australia/Lord_Howe",
  "Antarctica/Troll",
  "Pacific/Chatham",
]

fn half_hour(number: Int) -> Text { "{(number / 2).zero_pad(2)}:{(number % 2 * 30).zero_pad(2)}" }

// Many entries begin or end around midnight, which is when clocks change.
pub fn random_hours(edit rng: random.Rng) -> List<PlainHours> {
  List.filled_by(rng.below(25), _ => {
    from = [0, rng.below(8), rng.below(48)][rng.below(3)]
    until = min(48, from + 1 + [48, rng.below(8), rng.below(48)][rng.below(3)])
    PlainHours { day: days[rng.below(7)], from: half_hour(from), until: half_hour(until) }
  })
}

// One of the zone's two changes in a year from 2040 to 2139.
pub fn PlainSite.random_change(self, edit rng: random.Rng) -> Int {
  after = Moment.from_ms(ms_of("2040-01-01T00:00:00Z")) + 24h * rng.below(36_500)
  tzdata.load(@time_zone)?.next_change(after)?.ms() else panic("its clocks change every year")
}
