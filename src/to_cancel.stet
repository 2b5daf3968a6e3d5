// Which tests to cancel when a schedule has too many bursts.
import ./pattern { quota_used }
import ./schedule { Schedule }

// Of the tests that can be canceled, these are the ten that count the most bursts, largest first.
// Ids sort in the order that their tests were approved, which settles ties.
pub spec fn are_ten_largest(ids: [Text], full: Schedule) -> Bool {
  ids.size == min(10, full.cancelable.size)
    and (every id in ids { full.cancelable.has(id) })
    and ids.all_distinct(id => id)
    and every i, id in ids {
      every other_id, other_at in full.cancelable {
        if full.cancelable.get(id) is some(at) and not ids[..i].has(other_id) {
          lead = quota_used(full.patterns[at], full.bands)
            - quota_used(full.patterns[other_at], full.bands)
          lead > 0 or (lead == 0 and id <= other_id)
        }
      }
    }
}

pub fn ten_largest(full: Schedule) -> List<Text> {
  claim are_ten_largest(result, full)

  sizes = full.cancelable.map((id, at) => (-full.patterns[at].counted_bursts(full.bands), id))
  sizes.sorted().first_items(10).map(size => size.1)
}
