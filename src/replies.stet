// How a verdict is written as JSON.
import json { Json }
import server/http { Response }
import ./advice { Advice }
import ./pattern { Pattern, is_retiming }
import ./proposals
import ./schedule { Load, Quota, Refusal, Schedule, max_bands, max_bursts, max_tests }
import ./spectrum { hour_ms }
import ./state { TestName }
import ./test_body { TestBody }

pub data HourView is Json { start: Moment, end: Moment, airtime_ms: Int }

pub data BandView {
  name: Text,
  low_hz: Int,
  high_hz: Int,
  limit_ms: Int,
  busiest_hour: HourView?,
  over_limit: Bool,
}

pub BandView is Json { writes_null = true }

pub fn band_view(load: Load) -> BandView {
  claim result.name == load.band.name and result.limit_ms == load.band.limit_ms
  claim if load.busiest is some(window) {
    result.busiest_hour is some(hour)
      and hour.start.ms() == window.start
      and hour.end.ms() == window.start + hour_ms
      and hour.airtime_ms == window.airtime_ms
  } else {
    result.busiest_hour is none
  }

  BandView {
    name: load.band.name,
    low_hz: load.band.low_hz,
    high_hz: load.band.high_hz,
    limit_ms: load.band.limit_ms,
    busiest_hour: load.busiest.map(window => HourView {
      start: Moment.from_ms(window.start),
      end: Moment.from_ms(window.start + hour_ms),
      airtime_ms: window.airtime_ms,
    }),
    over_limit: load.is_over(),
  }
}

pub data BandList is Json { bands: List<BandView> }

pub fn band_list(loads: [Load]) -> BandList { BandList { bands: loads.map(band_view) } }

// `test` can be submitted just as it is.
data ProposalView is Json { kind: proposals.Kind, test: TestBody }

fn proposal_view(name: TestName, asked: Pattern, proposal: Pattern) -> ProposalView {
  claim result.test.name == name and sent_back(result) == proposal

  ProposalView { kind: proposals.kind_of(proposal, asked), test: TestBody.of(name, proposal) }
}

// It begins as the library's errors do.
data RefusalView is Json {
  error: Text,
  message: Text,
  bands: List<BandView>? = none,
  proposals: List<ProposalView>? = none,
  quota: Quota? = none,
  test_ids: List<Text>? = none,
}

fn names_over_limit(loads: [Load]) -> Text {
  loads.filter(load => load.is_over()).map(load => load.band.name).join(", ")
}

fn refusal_view(refusal: Refusal) -> RefusalView {
  match refusal {
    :over_limit(loads) => RefusalView {
      error: "over_limit",
      message: "An hour would be over the limit in {names_over_limit(loads)}.",
      bands: loads.map(band_view),
    }
    :site_closed(loads) => RefusalView {
      error: "site_closed",
      message: "The test would run while the site is closed.",
      bands: loads.map(band_view),
    }
    :outside_bands(channel) => RefusalView {
      error: "outside_bands",
      message: "Part of the {channel.width_hz} Hz channel at {channel.center_hz} Hz would be in no band.",
    }
    :over_quota(quota, test_ids) => RefusalView {
      error: "over_quota",
      message: "The schedule holds {max_bands} bands, {max_tests} tests and {max_bursts} bursts at most.",
      quota,
      test_ids,
    }
    :start_passed => RefusalView { error: "start_passed", message: "The start is in the past." }
  }
}

pub fn refused(refusal: Refusal) -> Response { http.json(409, json.encode(refusal_view(refusal))) }

// Refuses a calendar that these tests would break.
pub fn blocked(take test_ids: List<Text>) -> Response {
  view = RefusalView {
    error: "tests_in_the_way",
    message: "Approved tests would run while the site is closed.",
    test_ids,
  }

  http.json(409, json.encode(view))
}

// The test that the server gets if a client copies this proposal's JSON into a request.
fn sent_back(proposal: ProposalView) -> Pattern {
  json.decode_strict<TestBody>(json.encode(proposal.test)).pattern()
}

// Returns the JSON that refuses a test, with the proposals that can still be submitted a minute
// after `now`.
fn proposing_body(found: Advice, refusal: Refusal, name: TestName, now: Moment) -> Text {
  claim json.try_decode<RefusalView>(result) is some(view)
    and view.proposals is some(offered)
    and offered.size == found.proposals.count(proposal => proposal.start >= now.ms() + 60_000)
    and every proposal in offered {
      proposal.test.name == name
        and is_retiming(sent_back(proposal), found.asked)
        and found.schedule.check_test(sent_back(proposal)) is :fits(_)
        and sent_back(proposal).start >= found.schedule.now + 120_000
        and sent_back(proposal).start >= now.ms() + 60_000
    }

  var view = refusal_view(refusal)
  view.proposals = found.open_at(now).map(proposal => proposal_view(name, found.asked, proposal))
  json.encode(view)
}

// Advice that has lapsed would read as if nothing could help the test.
pub fn advised(found: Advice, name: TestName, now: Moment) -> Response {
  proved require not found.has_lapsed(now)
  claim result.status == if found.schedule.check_test(found.asked) is :fits(_) { 200 } else { 409 }
  claim if found.verdict is :refused(refusal) and refusal is :over_limit(_) | :site_closed(_) {
    last http.json(_, body) returned sent
      and identical(sent, result)
      and body == proposing_body(found, refusal, name, now)
  }

  match found.verdict {
    :fits(loads) => http.json_of(200, band_list(loads))
    :refused(refusal) if refusal.gets_proposals() =>
      http.json(409, proposing_body(found, refusal, name, now))
    :refused(refusal) => refused(refusal)
  }
}
