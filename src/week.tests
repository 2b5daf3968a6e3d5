const monday = 4 * day_ms  // 1970-01-05

fn entry(day: Day, from: MinuteOfDay, until: MinuteOfDay) -> Hours {
  Hours { day, from: ClockTime { minute: from }, until: ClockTime { minute: until } }
}

test "each time of day reads back as it's written" {
  for minute in 0..=1440 {
    expect ClockTime.read("{ClockTime { minute }}")?.minute == minute
  }

  expect "{ClockTime { minute: 485 }}" == "08:05"
}

test "nothing else is a time of day" {
  text = each("24:01", "25:00", "08:60", "8:00", "08:00:00", "+8:00", "08:-0", "08.00", "é:00", "")
  expect ClockTime.read(text) is none
}

test "hours include their from, and exclude their until" {
  hours = [entry(:mon, 480, 1080)]
  midnight = monday + each(-1, 0, 400_000) * week_ms
  (opens, closes) = (midnight + 480 * minute_ms, midnight + 1080 * minute_ms)
  expect next_closed(hours, opens - 1) == opens - 1
  expect next_closed(hours, each(opens, closes - 1, closes)) == closes
}

test "entries that touch or overlap act as one, in any order and into the next week" {
  hours = [entry(:mon, 30, 90), entry(:mon, 10, 20), entry(:mon, 0, 60), entry(:sun, 1380, 1440)]
  expect next_closed(hours, monday - 60 * minute_ms) == monday + 90 * minute_ms
}

test "only hours that fill the week never close" {
  var hours = Day.all.map(day => Hours.whole(day))
  expect next_closed(hours, monday + minute_ms) is none

  hours[0] = entry(:mon, 1, 1440)
  expect next_closed(hours, monday + minute_ms) == monday + week_ms
  expect next_closed([], monday) == monday
}
