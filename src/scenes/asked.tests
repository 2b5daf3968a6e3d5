// A test as a client sends it. It's written from README.md, and shares nothing with `TestBody`.
import json { Json }
import time
import server/scenarios { Reply, TestClient }
import ../plain_site { ms_of }

// `start` is text, so that a scene says just how it's written.
pub data Asked {
  name: Text,
  start: Text,
  burst_ms: Int,
  period_ms: Int,
  count: Int,
  width_hz: Int,
  hops_hz: List<Int>,
  unattended: Bool = false,
}

pub Asked is Json { omits_defaults = true }

pub fn Asked.json(self) -> Text { json.encode(self) }

// Its JSON with one field set to `value`, which is JSON too. This is for what the type can't hold.
pub fn Asked.json_with(self, field: Str, value: Str) -> Text {
  var body = json.decode<json.Tree>(@json())
  expect body.put(field, json.decode<json.Tree>(value))
  body.json()
}

// By default, its bursts last a second, and are in g1 alone.
pub fn bursts(
  start: Str,
  count: Int,
  period_ms: Int = 10_000,
  hops_hz: List<Int> = [868_300_000],
  burst_ms: Int = 1000,
  unattended: Bool = false,
) -> Asked {
  name = "range walk"
  Asked { name, start, burst_ms, period_ms, count, width_hz: 125_000, hops_hz, unattended }
}

pub fn ten_bursts(start: Str = "2040-03-01T10:00:00Z") -> Asked {
  bursts(start, 10, hops_hz: [868_100_000])
}

// A time such as "10:00:00" on the day that a scene begins.
pub fn today(at: Str) -> Text { "2027-03-01T{at}Z" }

// A time in March 2040, such as "01T07:00:00". The 1st is a Thursday, when the usual site is open
// from 07:00 until 17:00 UTC. Its clocks go forward on the 25th.
pub fn march(at: Str) -> Text { "2040-03-{at}Z" }

// A time as the server writes a test's start.
pub fn written(ms: Int) -> Text { "{time.Timestamp.of(Moment.from_ms(ms))}" }

pub fn submit(client: TestClient, asked: Asked) -> Reply { client.post("/tests", asked.json()) }

pub fn check_only(client: TestClient, asked: Asked) -> Reply {
  client.post("/checks", asked.json())
}

// Approves ten bursts on each of `count` days in a row, from 2040-03-01.
pub fn approve_daily(client: TestClient, count: Int) -> List<Reply> {
  List.filled_by(count, day => {
    approved = submit(client, ten_bursts(written(ms_of(march("01T10:00:00")) + day * 86_400_000)))
    expect approved.status() == 201
    approved
  })
}

pub data Offer is Json { kind: Text, test: Asked }

pub fn offers(refused: Reply) -> List<Offer> {
  json.decode<List<Offer>>(refused.json_at("proposals"))
}

// Submits one of the proposals, byte for byte.
pub fn send_back(client: TestClient, refused: Reply, index: Int) -> Reply {
  client.post("/tests", refused.json_at("proposals.{index}.test"))
}

pub fn expect_only_proposal(refused: Reply, kind: Str, proposed: Asked, error: Str = "over_limit") {
  expect refused.text_at("error") == error and refused.int_at("proposals.size") == 1
  expect refused.text_at("proposals.0.kind") == kind
  expect refused.json_at("proposals.0.test") == proposed.json()
}

pub fn expect_closed_until(refused: Reply, proposed: Asked) {
  expect refused.status() == 409
  expect_only_proposal(refused, "later_start", proposed, error: "site_closed")
}
