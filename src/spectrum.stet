// Frequency bands and their limits.

pub const hour_ms = 3_600_000

// Radio ends at 3 THz.
pub type Hz = Int where 0 <= it <= 3_000_000_000_000
pub type LimitMs = Int where 0 <= it <= hour_ms

// The frequencies from `low_hz` up to `high_hz`, in which the laboratory may send for `limit_ms` in
// any hour. Bands may overlap each other.
pub data Band { name: Text, low_hz: Hz, high_hz: Hz, limit_ms: LimitMs } where low_hz < high_hz

pub type WidthHz = Int where 1 <= it <= 3_000_000_000_000

// The frequencies that a burst takes up, which reach half of its width to each side of its center.
pub data Channel { center_hz: Hz, width_hz: WidthHz }

// A band's edges are whole hertz, so rounding an odd width outward doesn't change any answer.
fn Channel.low_hz(self) -> Int { @center_hz - (@width_hz + 1) / 2 }
fn Channel.high_hz(self) -> Int { @center_hz + (@width_hz + 1) / 2 }

// Whether the two share more than an edge. This counts in half hertz, so that nothing is rounded.
pub spec fn shares_spectrum(channel: Channel, band: Band) -> Bool {
  max(2 * channel.center_hz - channel.width_hz, 2 * band.low_hz)
    < min(2 * channel.center_hz + channel.width_hz, 2 * band.high_hz)
}

pub fn Channel.overlaps(self, band: Band) -> Bool {
  claim result == shares_spectrum(self, band)

  @low_hz() < band.high_hz and band.low_hz < @high_hz()
}

// Whether the channel uses any of the hertz that begins at `hz`.
spec fn takes_up(channel: Channel, hz: Int) -> Bool {
  2 * channel.center_hz - channel.width_hz < 2 * (hz + 1)
    and 2 * hz < 2 * channel.center_hz + channel.width_hz
}

spec fn is_in_a_band(hz: Int, bands: [Band]) -> Bool {
  any band in bands { band.low_hz <= hz < band.high_hz }
}

pub spec fn lies_in(channel: Channel, bands: [Band]) -> Bool {
  every hz: Int {
    if takes_up(channel, hz) { is_in_a_band(hz, bands) }
  }
}

// Whether the bands together have all of the channel's width.
pub fn Channel.is_inside(self, bands: [Band]) -> Bool {
  claim result == lies_in(self, bands)

  var reached = @low_hz()
  while reached < @high_hz() {
    invariant every hz in @low_hz()..reached { is_in_a_band(hz, bands) }

    prove takes_up(self, reached)
    band = bands.first_where(band => band.low_hz <= reached < band.high_hz) else return false
    reached = band.high_hz
  }

  true
}
