// Which tests to cancel when a schedule has too many bursts.
import ./pattern { Pattern, quota_used }
import ./spectrum { Band }

// The ids are those of the ten tests that count the most bursts, largest first. Ids sort in the
// order that their tests were approved, which settles ties.
pub spec fn are_ten_largest(ids: [Text], tests: Map<Text, Pattern>, bands: [Band]) -> Bool {
  ids.size == min(10, tests.size)
    and (every id in ids { tests.has(id) })
    and ids.all_distinct(id => id)
    and every i, id in ids {
      every other_id, other in tests {
        if tests.get(id) is some(test) and not ids[..i].has(other_id) {
          lead = quota_used(test, bands) - quota_used(other, bands)
          lead > 0 or (lead == 0 and id <= other_id)
        }
      }
    }
}

pub fn ten_largest(tests: Map<Text, Pattern>, bands: [Band]) -> List<Text> {
  claim are_ten_largest(result, tests, bands)

  sizes = tests.map((id, test) => (-test.counted_bursts(bands), id))
  sizes.sorted().first_items(10).map(size => size.1)
}
