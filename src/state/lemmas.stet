// How the promises are proved. Nothing here is a promise itself.
part of state

// Keeps the promises, and removes no batch or follow-up. Unlike `follows` alone, that carries over
// from one edit to the next, so a change can be proved an edit at a time.
pub spec fn State.builds_on(self, before: State) -> Bool { @builds_within(before, Leeway {}) }

// What an edit may do that most don't.
pub spec data Leeway { may_register: Bool = false }

pub spec fn State.builds_within(self, before: State, leeway: Leeway) -> Bool {
  opaque
  if not before.is_valid() { return true }
  @is_valid()
    and @follows(before)
    and @removes_only_work(before)
    and (leeway.may_register or @registers_nothing(before))
}

spec fn State.removes_only_work(self, before: State) -> Bool {
  keeps_batches = every name: BatchName {
    if before.batches.row(name) is not none { @batches.row(name) is not none }
  }

  keeps_batches and every id: JobId {
    if before.jobs.row(id) is some(job) and job.kind is :follow_up(_) { @has_job(id) }
  }
}

proof fn builds_on_itself(state: State, leeway: Leeway) {
  about state.builds_within(state, leeway)
  claim state.builds_within(state, leeway)
}

proof fn edits_chain(first: State, second: State, third: State, one: Leeway, other: Leeway) {
  about second.builds_within(first, one), third.builds_within(second, other)

  require second.builds_within(first, one), third.builds_within(second, other)

  claim third.builds_within(first, Leeway { may_register: one.may_register or other.may_register })
}
