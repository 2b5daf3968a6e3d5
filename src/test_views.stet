// How a saved test is written as JSON.
import format
import json { Json }
import ./replies { BandView }
import ./schedule { Load }
import ./state { RadioTest }
import ./test_body { TestBody }

pub data TestView is Json {
  id: Text,
  test: TestBody,
  end: Moment,
  engineer_id: Text,
  approved_at: Moment,
  canceled: CancellationView?,
}

pub data CancellationView is Json { by: Text, at: Moment, bursts_begun: Int }

pub fn test_view(id: Str, test: RadioTest) -> TestView {
  TestView {
    id,
    test: TestBody.of(test.name, test.pattern),
    end: Moment.from_ms(test.pattern.end()),
    engineer_id: test.engineer_id,
    approved_at: test.approved_at,
    canceled: test.canceled.map(canceled => CancellationView {
      by: canceled.by,
      at: canceled.at,
      bursts_begun: test.counted()?.count else 0,
    }),
  }
}

pub data Approval is Json { approved: format.Flat<TestView>, bands: List<BandView> }

pub fn approval(id: Str, test: RadioTest, loads: [Load]) -> Approval {
  Approval { approved: format.Flat(test_view(id, test)), bands: loads.map(replies.band_view) }
}

pub data TestPage { tests: List<TestView>, next: Text? }
pub TestPage is Json { writes_null = true }
