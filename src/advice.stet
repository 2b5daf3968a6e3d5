// What's found out about a test that isn't being saved. A search can take seconds, so this is kept
// apart from the reply, which depends on the time when it's written.
import ./pattern { Pattern, is_retiming }
import ./proposals { can_be_helped, propose }
import ./schedule { Schedule, Verdict }

// The verdict and the proposals are about the same schedule.
pub type Advice {
  pub readonly schedule: Schedule,
  pub readonly asked: Pattern,
  pub readonly verdict: Verdict,
  pub readonly proposals: List<Pattern>,
}
  claim @verdict == @schedule.check_test(@asked)
  claim every proposal in @proposals {
    is_retiming(proposal, @asked) and @schedule.check_test(proposal) is :fits(_)
  }
  claim every proposal in @proposals { proposal.start >= @schedule.now + 120_000 }
  claim if @verdict is :refused(:over_limit(_)) and can_be_helped(@schedule, @asked) {
    not @proposals.is_empty()
  }

pub fn Advice.new(take schedule: Schedule, asked: Pattern) -> Advice {
  claim result.schedule == old schedule and result.asked == asked

  verdict = schedule.check_test(asked)
  proposals = if verdict is :refused(:over_limit(_)) { propose(schedule, asked) } else { [] }
  Advice { schedule, asked, verdict, proposals }
}

// The proposals that can still be submitted.
pub fn Advice.open_at(self, now: Moment) -> List<Pattern> {
  @proposals.filter(proposal => proposal.start >= now.ms())
}

// Whether there were proposals, and it's too late for all of them.
pub fn Advice.has_lapsed(self, now: Moment) -> Bool {
  claim if result {
    @asked.start < now.ms() and every proposal in @proposals { proposal.start < now.ms() }
  } else {
    @proposals.is_empty() or any proposal in @proposals { proposal.start >= now.ms() }
  }

  not @proposals.is_empty() and @open_at(now).is_empty()
}
