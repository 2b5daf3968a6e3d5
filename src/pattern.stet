// A test's repeating pattern, and the bursts that it expands to. Times are in milliseconds since
// the start of 1970.
part proofs/pattern

import ./spectrum { Band, Channel, Hz, WidthHz, lies_in, shares_spectrum }

pub const last_ms = 253_402_300_799_999  // RFC 3339 ends with the year 9999.
pub const max_period_ms = 366 * 24 * spectrum.hour_ms

pub type TimeMs = Int where 0 <= it <= last_ms
pub type LengthMs = Int where 1 <= it <= max_period_ms
pub type BurstCount = Int where 1 <= it <= 1_000_000
pub type Hops = List<Hz> where 1 <= it.size <= 1000

// `count` bursts, of which one begins every `period_ms`. Each is centered on the next of the hops,
// and after the last hop comes the first again.
pub data Pattern {
  start: TimeMs,
  burst_ms: LengthMs,
  period_ms: LengthMs,
  count: BurstCount,
  width_hz: WidthHz,
  hops_hz: Hops,
  unattended: Bool = false,  // It may run outside the site's hours.
} where burst_ms <= period_ms, start + (count - 1) * period_ms + burst_ms <= last_ms

// When the last burst ends.
pub fn Pattern.end(self) -> TimeMs {
  claim result == @burst(@count - 1).end
  claim every number in 0..@count { @burst(number).end <= result }

  @start + (@count - 1) * @period_ms + @burst_ms
}

// The milliseconds from `start` up to `end`.
pub data Burst { start: TimeMs, end: TimeMs } where start < end

// Bursts are numbered from 0.
pub fn Pattern.burst(self, number: Int) -> Burst {
  require 0 <= number < @count
  claim result.start == @start + number * @period_ms and result.end == result.start + @burst_ms

  start = @start + number * @period_ms
  Burst { start, end: start + @burst_ms }
}

pub fn Pattern.channel(self, number: Int) -> Channel {
  require 0 <= number
  claim result.center_hz == @hops_hz[number % @hops_hz.size] and result.width_hz == @width_hz

  Channel { center_hz: @hops_hz[number % @hops_hz.size], width_hz: @width_hz }
}

// The same bursts on the same channels, no sooner and no faster.
pub spec fn is_retiming(changed: Pattern, original: Pattern) -> Bool {
  changed.start >= original.start
    and changed.period_ms >= original.period_ms
    and changed.burst_ms == original.burst_ms
    and changed.count == original.count
    and changed.width_hz == original.width_hz
    and changed.hops_hz == original.hops_hz
    and changed.unattended == original.unattended
}

// Returns none if the period is too long, or the pattern would run into the year 10000.
pub fn Pattern.retimed(self, start: Int, period_ms: Int) -> Pattern? {
  require start >= @start, period_ms >= @period_ms
  claim (result is not none)
    == (period_ms <= max_period_ms and start + (@count - 1) * period_ms + @burst_ms <= last_ms)
  claim if result is some(changed) {
    is_retiming(changed, self) and changed.start == start and changed.period_ms == period_ms
  }

  if period_ms > max_period_ms or start > last_ms - (@count - 1) * period_ms - @burst_ms {
    return none
  }

  Pattern { ..self, start, period_ms }
}

// Returns the pattern without the bursts that begin after `time`, or none if they all do.
pub fn Pattern.begun_by(self, time: Int) -> Pattern? {
  claim if result is some(kept) {
    kept.count <= @count and kept == Pattern { ..self, count: kept.count }
  }

  claim every number in 0..@count {
    (result is some(kept) and number < kept.count) == (@burst(number).start <= time)
  }

  if time < @start { return none }
  Pattern { ..self, count: min(@count, (time - @start) / @period_ms + 1) }
}

// Those of the pattern's first `n` bursts that count in the band.
pub spec fn first_in_band(pattern: Pattern, band: Band, n: Int) -> [Burst] {
  if not 0 < n <= pattern.count { return [] }
  earlier = first_in_band(pattern, band, n - 1)
  if shares_spectrum(pattern.channel(n - 1), band) {
    earlier + [pattern.burst(n - 1)]
  } else {
    earlier
  }
}

pub spec fn all_in_band(patterns: [Pattern], band: Band) -> [Burst] {
  patterns.flat_map(pattern => first_in_band(pattern, band, pattern.count))
}

fn Pattern.add_bursts_in(self, band: Band, edit bursts: List<Burst>) {
  claim bursts == old bursts + first_in_band(self, band, @count)

  // A pattern may hop over many bands, so each hop is compared with this one only once.
  is_in_band = @hops_hz.map(center_hz => Channel { center_hz, width_hz: @width_hz }.overlaps(band))
  if not is_in_band.has(true) { return }

  var hop = 0
  for number in 0..@count {
    invariant hop == number % is_in_band.size

    if is_in_band[hop] { bursts.push(@burst(number)) }
    hop = if hop + 1 == is_in_band.size { 0 } else { hop + 1 }
  }
}

// Returns each burst whose channel overlaps the band, whole.
pub fn bursts_in(patterns: [Pattern], band: Band) -> List<Burst> {
  claim result == all_in_band(patterns, band)

  var bursts = List<Burst>()
  for pattern in patterns { pattern.add_bursts_in(band, edit bursts) }
  bursts
}

// How many of the hops are reached before the bursts run out.
fn Pattern.hops_used(self) -> Int { min(@hops_hz.size, @count) }

// Returns a channel of the pattern's that isn't wholly inside the bands, if it has one.
pub fn Pattern.channel_outside(self, bands: [Band]) -> Channel? {
  claim (result is none) == every number in 0..@count { lies_in(@channel(number), bands) }

  for hop in 0..@hops_used() {
    if not @channel(hop).is_inside(bands) { return @channel(hop) }
  }

  prove every number in 0..@count { lies_in(@channel(number), bands) } by {
    spec hop = number % @hops_hz.size
    prove hop < @hops_used() and @channel(number) == @channel(hop)
  }

  none
}

// A burst counts toward the quota once for each band that it's in, and once if it's in none.
spec fn times_counted(channel: Channel, bands: [Band]) -> Int {
  claim result >= 1

  max(1, bands.count(band => shares_spectrum(channel, band)))
}

pub spec fn quota_used(pattern: Pattern, bands: [Band]) -> Int {
  claim result >= 0

  range_list(0, pattern.count).sum(number => times_counted(pattern.channel(number), bands))
}

// The number of bursts, with each counted again for every further band that it's in.
pub fn Pattern.counted_bursts(self, bands: [Band]) -> Int {
  claim result == quota_used(self, bands)

  var total = 0
  for hop in 0..@hops_used() {
    invariant total == range_list(0, hop).sum(done => quota_of_hop(self, bands, @count, done))

    channel = @channel(hop)
    total += (@count - hop).ceil_div(@hops_hz.size)
      * max(1, bands.count(band => channel.overlaps(band)))
  }

  proof quota_by_hops(self, bands, @count)
  total
}
