// A plain model of the whole service, to compare the server with. It's written from SPEC.md and
// NOTES.md, keeps every burst for good, and calls none of the server's code.
import ./plain_site { PlainSite }

const hour_ms = 3_600_000

pub data PlainBand { name: Text, low_hz: Int, high_hz: Int, limit_ms: Int }
pub data PlainBurst { start: Int, end: Int, low_hz: Int, high_hz: Int }

pub data PlainTest {
  id: Text,
  engineer: Text,
  end: Int,
  bursts: List<PlainBurst>,
  unattended: Bool,
  is_canceled: Bool = false,
  is_deleted: Bool = false,
}

pub data PlainLab {
  bands: List<PlainBand> = [],
  tests: List<PlainTest> = [],
  site: PlainSite? = none,
  now: Int,
}

// The most airtime in any hour in which something is still to be sent, or 0 if there's none.
pub fn PlainLab.peak(self, band: PlainBand) -> Int {
  bursts = @tests
    .flat_map(test => copy test.bursts)
    .filter(burst => burst.low_hz < band.high_hz and band.low_hz < burst.high_hz)

  var peak = 0
  for to_come in bursts.filter(burst => burst.end > @now) {
    // Of the hours that have some of what's left of it, the busiest is the first, the last, or one
    // that begins or ends with a burst.
    first = max(to_come.start, @now) + 1 - hour_ms
    last = to_come.end - 1
    var starts: List<Int> = [first, last]
    for burst in bursts { starts.extend([burst.start, burst.end - hour_ms]) }
    for from in starts.filter(from => first <= from <= last) {
      peak = max(
        peak,
        bursts.sum(burst => max(0, min(burst.end, from + hour_ms) - max(burst.start, from))),
      )
    }
  }

  peak
}

fn PlainLab.covers(self, burst: PlainBurst) -> Bool {
  every hz in burst.low_hz..burst.high_hz { @bands.any(band => band.low_hz <= hz < band.high_hz) }
}

pub fn PlainLab.in_the_way_of(self, site: PlainSite) -> List<Text> {
  @tests
    .filter(test => not test.is_canceled and test.end > @now)
    .filter(test => not site.allows(max(test.bursts[0].start, @now), test.end, test.unattended))
    .map(test => test.id)
}

// Returns "ok", or the error that refuses a change to this.
pub fn PlainLab.verdict(self) -> Text {
  for test in @tests {
    has_more = test.bursts.any(burst => burst.end > @now)
    if has_more and not test.bursts.all(burst => @covers(burst)) { return "outside_bands" }
  }

  if @bands.any(band => @peak(band) > band.limit_ms) { return "over_limit" }
  if @site is some(site) and not @in_the_way_of(site).is_empty() { "site_closed" } else { "ok" }
}

// Each of these returns "ok" if it made the change, and otherwise the error.
fn PlainLab.become(edit self, take changed: PlainLab) -> Text {
  verdict = changed.verdict()
  if verdict == "ok" { self = changed }
  verdict
}

pub fn PlainLab.submit(edit self, test: PlainTest) -> Text {
  if test.bursts[0].start < @now { return "start_passed" }
  @become(PlainLab { ..self, tests: @tests + [test] })
}

pub fn PlainLab.put_band(edit self, band: PlainBand) -> Text {
  @become(PlainLab { ..self, bands: @bands.filter(other => other.name != band.name) + [band] })
}

pub fn PlainLab.remove_band(edit self, name: Str) -> Text {
  if not @bands.any(band => band.name == name) { return "not_found" }
  @become(PlainLab { ..self, bands: @bands.filter(band => band.name != name) })
}

pub fn PlainLab.put_site(edit self, site: PlainSite) -> Text {
  if not @in_the_way_of(site).is_empty() { return "tests_in_the_way" }
  @site = site
  "ok"
}

// Olga is the only officer.
pub fn PlainLab.cancel(edit self, index: Int, by: Str) -> Text {
  now = @now
  edit test = @tests[index]
  if test.is_deleted { return "not_found" }
  if by != "olga" and by != test.engineer { return "forbidden" }
  if test.is_canceled { return "already_canceled" }
  if test.end <= now { return "ended" }

  test.is_canceled = true
  test.bursts.retain(burst => burst.start <= now)
  "ok"
}

// The test is only hidden, so its bursts count as they did.
pub fn PlainLab.delete(edit self, index: Int, by: Str) -> Text {
  now = @now
  edit test = @tests[index]
  if by != "olga" { return "forbidden" }
  if test.is_deleted { return "not_found" }
  if test.bursts.any(burst => burst.end > now) { return "still_to_run" }

  test.is_deleted = true
  "ok"
}
