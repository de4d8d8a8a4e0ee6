// How the promises are proved. Nothing here is a promise itself.
part of state

// Keeps the promises, and forgets no batch. That carries over from one edit to the next, so a
// change can be proved an edit at a time.
pub spec fn State.builds_on(self, before: State, leeway: Leeway) -> Bool {
  opaque
  if not before.is_valid() { return true }
  @keeps_promises(before, leeway) and every name: BatchName {
    if before.batches.row(name) is not none { @batches.row(name) is not none }
  }
}

proof fn builds_on_itself(state: State, leeway: Leeway) {
  about state.builds_on(state, leeway)
  claim state.builds_on(state, leeway)
}

spec fn Leeway.is_within(self, wider: Leeway) -> Bool {
  (wider.registers or not @registers)
    and (wider.adds or not @adds)
    and (wider.drops or not @drops)
    and (@answer is none or @answer == wider.answer)
}

// No job is both added and ended by the two edits, and none is answered twice.
spec fn Leeway.can_precede(self, next: Leeway) -> Bool {
  not (@adds and next.drops) and (@answer is none or (next.answer is none and not next.drops))
}

proof fn edits_chain(
  first: State,
  second: State,
  third: State,
  one: Leeway,
  other: Leeway,
  both: Leeway,
) {
  about second.builds_on(first, one), third.builds_on(second, other), third.builds_on(first, both)

  require second.builds_on(first, one), third.builds_on(second, other)
  require one.can_precede(other), one.is_within(both), other.is_within(both)
  require if other.answer is some(answer) {
    first.jobs.row(answer.job) == second.jobs.row(answer.job)
  }

  claim third.builds_on(first, both)
}

spec fn State.only_forgets(self, before: State) -> Bool {
  identical(self, State { ..before, batches: @batches, sweeps: @sweeps })
    and every name: BatchName {
      @batches.row(name) == before.batches.row(name)
        or (before.has_finished(name) and @batches.row(name) is none)
    }
}

proof fn forgetting_is_harmless(before: State, after: State) {
  require after.only_forgets(before)
  claim after.keeps_promises(before, Leeway {})
}
