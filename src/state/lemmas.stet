// How the promises are proved. Nothing here is a promise itself.
part of state

// Keeps the promises, and removes no batch or follow-up. Unlike `follows` alone, that carries over
// from one edit to the next, so a change can be proved an edit at a time.
pub spec fn State.builds_on(self, before: State) -> Bool {
  opaque
  if not before.is_valid() { return true }
  @is_valid() and @follows(before) and @removes_only_work(before)
}

spec fn State.removes_only_work(self, before: State) -> Bool {
  keeps_batches = every name: BatchName {
    if before.batches.row(name) is not none { @batches.row(name) is not none }
  }

  keeps_batches and every id: JobId {
    if before.jobs.row(id) is some(job) and job.kind is :follow_up(_) { @has_job(id) }
  }
}

proof fn builds_on_itself(state: State) {
  about state.builds_on(state)
  claim state.builds_on(state)
}

pub proof fn edits_chain(first: State, second: State, third: State) {
  about second.builds_on(first), third.builds_on(second)

  require second.builds_on(first), third.builds_on(second)

  claim third.builds_on(first)
}
