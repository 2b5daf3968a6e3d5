import random
import ./plain_site { PlainSite, closed, days, minute_ms, ms_of, open_on, random_hours, zones }

const hour_ms = 60 * minute_ms
const day_ms = 24 * hour_ms

fn first_start(site: PlainSite, from: Int, length_ms: Int, unattended: Bool = false) -> TimeMs? {
  var effort = Effort.unlimited()
  Openings(site.calendar(), unattended).next_start(from, length_ms, edit effort)
}

fn new_year() -> TimeMs { ms_of("2040-01-01T00:00:00Z") }

test "a test may fit only on the night when the clocks go back" {
  site = PlainSite { hours: open_on(days, "00:00", "06:00") }
  expect first_start(site, new_year(), 6 * hour_ms) == ms_of("2040-01-01T23:00:00Z")
  expect first_start(site, new_year(), each(6 * hour_ms + 1, 7 * hour_ms))
    == ms_of("2040-10-27T22:00:00Z")
  expect first_start(site, new_year(), 7 * hour_ms + 1) is none
  expect Openings(site.calendar(), false).most_room_from(new_year()) == 7 * hour_ms
}

test "two weeks join up when the clocks skip the only closed hour" {
  sunday = open_on(["sun"], "00:00", "02:00") + open_on(["sun"], "03:00", "24:00")
  site = PlainSite { hours: open_on(days[..6], "00:00", "24:00") + sunday }
  expect first_start(site, new_year(), 334 * hour_ms) == ms_of("2040-03-18T02:00:00Z")
  expect first_start(site, new_year(), 334 * hour_ms + 1) is none
}

test "with no hours, only an unattended test has room, and not past the year 9999" {
  site = PlainSite { hours: [], closures: [closed(20, last_ms - 20), closed(10, 20)] }
  expect first_start(site, 0, 1) is none
  expect first_start(site, 0, 10, unattended: true) == 0
  expect first_start(site, 0, each(11, 20), unattended: true) == last_ms - 20
  expect first_start(site, 0, 21, unattended: true) is none
}

test "around a change of the clocks, it finds the first room that the plain model has" (seed: u32) {
  var rng = random.new(seed)
  var site = PlainSite { time_zone: zones[rng.below(zones.size)], hours: random_hours(edit rng) }
  from = site.random_change(edit rng) - rng.below(16 * 48) * 30 * minute_ms
  until = from + 20 * day_ms
  var is_open = site.minutes_in_hours(from, until)

  site.closures.push(closed(until, last_ms))
  for _ in 0..rng.below(4) {
    first = rng.below(is_open.size - 2000)
    end = first + 1 + rng.below(2000)
    site.closures.push(closed(from + first * minute_ms, from + end * minute_ms))
    for minute in first..end { is_open[minute] = false }
  }

  var rooms = List.filled(is_open.size + 1, 0)
  for minute in reverse 0..is_open.size {
    if is_open[minute] { rooms[minute] = rooms[minute + 1] + minute_ms }
  }

  most_ms = rooms.max() else panic("there are some minutes")
  openings = Openings(site.calendar(), false)
  expect openings.room_at(from) == rooms[0] and openings.most_room_from(from) == most_ms
  for length_ms in [1, 1 + rng.below(most_ms + 1), max(most_ms, 1), most_ms + 1] {
    expected = rooms.find_where(room => room >= length_ms).map(minute => from + minute * minute_ms)
    expect first_start(site, from, length_ms) == expected
  }

  var reached = from
  for minute in 1..is_open.size {
    if is_open[minute - 1] or not is_open[minute] { continue }
    expect openings.next_opening(reached) == from + minute * minute_ms
    reached = from + minute * minute_ms
  }

  expect openings.next_opening(reached) is none
}
