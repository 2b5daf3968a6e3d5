// What's found out about a test that isn't being saved. A search can take seconds, so this is kept
// apart from the reply, which depends on the time when it's written.
import ./pattern { Pattern, is_retiming }
import ./proposals { can_be_helped, propose }
import ./schedule { Schedule, Verdict }

// An engineer has at least this long after the reply to send a proposal back.
const answer_ms = 60_000

// No proposal starts sooner than this after the check, which leaves a minute for the search too.
const notice_ms = answer_ms + 60_000

// The verdict and the proposals are about the same schedule.
pub type Advice {
  pub readonly schedule: Schedule,
  pub readonly asked: Pattern,
  pub readonly verdict: Verdict,
  pub readonly proposals: List<Pattern>,
}
  claim @verdict == @schedule.check_test(@asked)
  claim every proposal in @proposals {
    is_retiming(proposal, @asked) and @schedule.check_test(proposal) is :fits(_)
  }
  claim every proposal in @proposals { proposal.start >= @schedule.now + 120_000 }
  claim if @verdict is :refused(:over_limit(_) | :site_closed(_))
      and with_notice(@asked, @schedule) is some(moved) {
        if @schedule.check_test(moved) is :fits(_) {
          @proposals == [moved]
        } else if can_be_helped(@schedule, moved) {
          not @proposals.is_empty()
        }
      }

// The test as it would be with two minutes' notice, or none if it would run into the year 10000.
spec fn with_notice(asked: Pattern, schedule: Schedule) -> Pattern? {
  asked.retimed(max(asked.start, schedule.now + 120_000), asked.period_ms)
}

pub fn Advice.new(take schedule: Schedule, asked: Pattern) -> Advice {
  claim result.schedule == old schedule and result.asked == asked

  verdict = schedule.check_test(asked)
  proposals = if verdict is :refused(refusal) and refusal.gets_proposals() {
    propose_with_notice(schedule, asked)
  } else {
    []
  }

  Advice { schedule, asked, verdict, proposals }
}

// A test that starts too soon gets the proposals of one that had asked for just enough notice.
fn propose_with_notice(schedule: Schedule, asked: Pattern) -> List<Pattern> {
  earliest = schedule.now + notice_ms
  if asked.start >= earliest { return propose(schedule, asked) }

  moved = asked.retimed(earliest, asked.period_ms) else return []
  if schedule.check_test(moved) is :fits(_) { [moved] } else { propose(schedule, moved) }
}

// The proposals that there's still time to answer, if the reply is sent at `now`.
pub fn Advice.open_at(self, now: Moment) -> List<Pattern> {
  @proposals.filter(proposal => proposal.start >= now.ms() + answer_ms)
}

// Whether there were proposals, and it's too late for all of them.
pub fn Advice.has_lapsed(self, now: Moment) -> Bool {
  claim result
    == (not @proposals.is_empty()
      and every proposal in @proposals { proposal.start < now.ms() + 60_000 })
  claim if result { now.ms() > @schedule.now + 60_000 }

  not @proposals.is_empty() and @open_at(now).is_empty()
}
