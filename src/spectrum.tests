fn band(low_hz: Hz, high_hz: Hz) -> Band { Band { name: "b", low_hz, high_hz, limit_ms: 1 } }

test "a channel that only touches a band's edge isn't in it, but half a hertz is enough" {
  expect not Channel { center_hz: 95, width_hz: 10 }.overlaps(band(100, 200))
  expect not Channel { center_hz: 205, width_hz: 10 }.overlaps(band(100, 200))
  expect Channel { center_hz: 95, width_hz: 11 }.overlaps(band(100, 200))
  expect Channel { center_hz: 205, width_hz: 11 }.overlaps(band(100, 200))
}

test "a channel overlaps a band that's narrower than itself" {
  expect Channel { center_hz: 150, width_hz: 200 }.overlaps(band(100, 200))
}

test "a channel may span neighboring bands, but not a gap" {
  channel = Channel { center_hz: 200, width_hz: 200 }
  expect channel.is_inside([band(200, 300), band(100, 200)])
  expect not channel.is_inside([band(201, 300), band(100, 200)])
  expect not channel.is_inside([band(100, 299)])
  expect not channel.is_inside([])
}
