import random
import ./pattern { last_ms }
import ./plain_site { PlainSite, closed, days, minute_ms, ms_of, open_on, random_hours, zones }

fn is_permitted(site: PlainSite, from: Str, until: Str) -> Bool {
  site.calendar().permits(ms_of("2040-{from}Z"), ms_of("2040-{until}Z"), false)
}

test "a closure includes its from and excludes its until, even for an unattended test" {
  unattended = each(false, true)
  site = PlainSite { hours: open_on(days, "00:00", "24:00"), closures: [closed(10, 20)] }.calendar()
  expect site.permits(0, 10, unattended) and site.permits(20, last_ms, unattended)
  expect not site.permits(0, each(11, 30), unattended) and not site.permits(19, 30, unattended)
}

test "only an unattended test is free of the hours" {
  unattended = each(false, true)
  expect PlainSite { hours: [] }.calendar().permits(0, 1, unattended) == unattended
}

test "a gap in the hours that the clocks skip doesn't close the site" {
  site = PlainSite {
    hours: open_on(["sun"], "00:00", "02:00") + open_on(["sun"], "03:00", "04:00"),
  }

  expect is_permitted(site, "03-24T23:00:00", "03-25T02:00:00")
  expect not is_permitted(site, "03-24T23:00:00", "03-25T02:00:00.001")
  expect not is_permitted(site, "03-17T23:00:00", "03-18T02:00:00")
}

test "hours that the clocks show twice are open twice, and not in between" {
  site = PlainSite { hours: open_on(["sun"], "02:00", "02:30") }
  expect is_permitted(site, "10-28T00:00:00", "10-28T00:30:00")
  expect is_permitted(site, "10-28T01:00:00", "10-28T01:30:00")
  expect not is_permitted(site, "10-28T00:00:00", "10-28T01:30:00")
}

test "around a change of the clocks, it permits what the plain model does" (seed: u32) {
  var rng = random.new(seed)
  site = PlainSite { time_zone: zones[rng.below(zones.size)], hours: random_hours(edit rng) }
  change = site.random_change(edit rng)
  for _ in 0..30 {
    from = change + (rng.below(40) - 30) * 15 * minute_ms - rng.below(2)
    until = from + (1 + rng.below(40)) * 15 * minute_ms + rng.below(2)
    expect site.calendar().permits(from, until, false) == site.allows(from, until, false)
  }
}
