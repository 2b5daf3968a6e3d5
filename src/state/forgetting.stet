// The background job that forgets what deleted tests had sent.
part of state

// Frees each leftover's memory once it stops counting. It runs until the server stops.
pub fn forget_leftovers() {
  jobs.when_due(
    database,
    state => state.leftovers.times(it => it.expires),
    (state, tx, id) => { state.forget(id, tx.now) },
  )
}

fn State.forget(edit self, id: Str, now: Moment) {
  claim ledger.counts_the_same(old @saved_tests(), @saved_tests(), now.ms())
  claim if (old self).is_permitted(now.ms()) { @is_permitted(now.ms()) }

  sent = @leftovers.get(id) else panic("a leftover that's due is there")
  if still_counts(sent, now) { return }

  @leftovers.remove(id)
  proof forgetting_keeps_recent(old self, self, id, sent, now)
  proof ledger.only_recent_tests_count(@saved_bands(), old @saved_tests(), @saved_tests(), now.ms())
}
