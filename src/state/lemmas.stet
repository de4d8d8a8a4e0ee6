// How the promises are proved. Nothing here is a promise itself.
part of state

// Keeps the promises, and forgets no batch. That carries over from one edit to the next, so a
// change can be proved an edit at a time.
pub spec fn State.builds_on(self, before: State, leeway: Leeway) -> Bool {
  @is_edit_of(before, leeway) and if before.is_valid() { @finishes_on_time(before) }
}

// The same, for partway through a change, when a batch may still be due to finish.
pub spec fn State.is_edit_of(self, before: State, leeway: Leeway) -> Bool {
  opaque
  if not before.is_valid() { return true }
  @is_valid()
    and @follows(before)
    and @stays_within(before, leeway)
    and @adds_its_copies(before, leeway)
    and @counts_once(before, leeway)
    and every name: BatchName { not @has_just_forgotten(name, before) }
}

proof fn no_edit(state: State, leeway: Leeway) {
  about state.is_edit_of(state, leeway)
  claim state.is_edit_of(state, leeway)
}

spec fn Leeway.is_within(self, wider: Leeway) -> Bool {
  (wider.registers or not @registers)
    and (wider.adds or not @adds)
    and (wider.copies or not @copies)
    and (wider.seals or not @seals)
    and (wider.cancels or not @cancels)
    and (wider.delivers or not @delivers)
    and (wider.drops or not @drops)
    and (@answer is none or @answer == wider.answer)
    and (@time is none or @time == wider.time)
}

// Two edits make one, unless a job could be both added and ended by them, or changed by each.
spec fn can_chain(first: State, second: State, one: Leeway, other: Leeway, both: Leeway) -> Bool {
  one.is_within(both)
    and other.is_within(both)
    and not (other.drops and (one.adds or one.copies or one.answer is not none))
    and not (other.delivers and (one.answer is not none or one.time is not none))
    and not (other.time is not none and one.answer is not none)
    and if other.answer is some(answer) {
      one.answer is none and first.jobs.row(answer.job) == second.jobs.row(answer.job)
    }
}

proof fn edits_chain(
  first: State,
  second: State,
  third: State,
  one: Leeway,
  other: Leeway,
  both: Leeway,
) {
  about second.is_edit_of(first, one),
    third.is_edit_of(second, other),
    third.is_edit_of(first, both)

  require second.is_edit_of(first, one), third.is_edit_of(second, other)
  require can_chain(first, second, one, other, both)

  claim third.is_edit_of(first, both)

  if not first.is_valid() { return }
  cancellation_lasts(first, second, one)
  prove every earlier: Ledger {
    every later: Ledger {
      if second.is_explained_by(earlier.entries, first, one)
          and third.is_explained_by(later.entries, second, other) {
        third.counts_once(first, both)
      }
    }
  } by {
    ledgers_join(first, second, third, one, other, both, earlier.entries, later.entries)
    counted_by(first, third, both, Ledger { entries: earlier.entries + later.entries })
  }

  prove third.counts_once(first, both)
}

pub proof fn cancellation_lasts(before: State, after: State, leeway: Leeway) {
  require before.is_valid(), after.is_edit_of(before, leeway)

  claim every name: BatchName {
    if before.is_canceled_at(name) { after.is_canceled_at(name) }
  } by {
    cancellation_carries(before, after, name)
  }

  claim every name: BatchName {
    if after.is_canceled_at(name) and not leeway.cancels { before.is_canceled_at(name) }
  }
}

proof fn cancellation_carries(one: State, other: State, name: BatchName) {
  require every marked: BatchName {
    if one.is_marked(marked) { other.is_canceled_at(marked) }
  }

  decreases name.size

  claim if one.is_canceled_at(name) { other.is_canceled_at(name) }

  if name_above(name) is some(parent) { cancellation_carries(one, other, parent) }
}

spec fn State.marks_only(self, before: State, top: BatchName) -> Bool {
  @is_canceled_at(top) and every name: BatchName {
    @is_marked(name) == before.is_marked(name) or (name == top and @is_marked(name))
  }
}

proof fn mark_spreads(before: State, after: State, top: BatchName) {
  require after.marks_only(before, top)

  claim after.adds_cancellation(before, top)

  prove every name: BatchName {
    after.is_canceled_at(name) == (before.is_canceled_at(name) or is_within(name, top))
  } by {
    mark_spreads_to(before, after, top, name)
  }
}

proof fn mark_spreads_to(before: State, after: State, top: BatchName, name: BatchName) {
  require after.marks_only(before, top)
  decreases name.size

  claim after.is_canceled_at(name) == (before.is_canceled_at(name) or is_within(name, top))

  if name_above(name) is some(parent) { mark_spreads_to(before, after, top, parent) }
}

spec fn State.adds_no_work(self, before: State) -> Bool {
  @last_id == before.last_id and every id: JobId {
    if @has_work(id) { before.has_work(id) }
  }
}

spec fn State.only_forgets(self, before: State) -> Bool {
  identical(@jobs, before.jobs)
    and @last_id == before.last_id
    and @only_purges(before)
    and every name: BatchName {
      @batches.row(name) == before.batches.row(name)
        or (before.has_finished(name) and @batches.row(name) is none)
    }
}

spec fn State.only_purges(self, before: State) -> Bool {
  if not before.is_valid() { return true }
  payloads_stay = every key: (JobId, Text) {
    if key.1 != "work" or before.has_work(key.0) { @payloads.row(key) == before.payloads.row(key) }
  }

  payloads_stay and every key: RecordKey {
    if @record_row(key) is none {
      before.record_row(key) is none or not @is_current(key)
    } else {
      @uncopied.row(key) == before.uncopied.row(key)
        and @copied.row(key) == before.copied.row(key)
        and @work_payload(key.1) == before.work_payload(key.1)
    }
  }
}

proof fn forgetting_chains(first: State, second: State, third: State) {
  about second.only_forgets(first), third.only_forgets(second)

  require second.only_forgets(first), third.only_forgets(second)

  claim third.only_forgets(first)

  forgetting_is_harmless(first, second)
}

proof fn forgetting_is_harmless(before: State, after: State) {
  require after.only_forgets(before)
  claim after.keeps_promises(before, Leeway {})

  nothing_to_count(before, after, Leeway {})
}

// ## Counting

proof fn counted_by(before: State, after: State, leeway: Leeway, ledger: Ledger) {
  require after.is_explained_by(ledger.entries, before, leeway)
  claim after.counts_once(before, leeway)
}

spec fn State.settles_nothing(self, before: State) -> Bool {
  jobs_stay = every id: JobId {
    if before.has_work(id) { @has_job(id) }
  }

  jobs_stay and every name: BatchName {
    if @batches.row(name) is some(batch) {
      not @has_just_finished(name, before)
        and batch.tally == (before.batches.row(name)?.tally else Tally {})
    }
  }
}

proof fn nothing_to_count(before: State, after: State, leeway: Leeway) {
  about after.counts_once(before, leeway)

  require after.settles_nothing(before)

  claim after.counts_once(before, leeway)

  counted_by(before, after, leeway, Ledger { entries: [] })
}

proof fn ledgers_join(
  first: State,
  second: State,
  third: State,
  one: Leeway,
  other: Leeway,
  both: Leeway,
  earlier: [Entry],
  later: [Entry],
) {
  require first.is_valid(), second.is_edit_of(first, one), third.is_edit_of(second, other)
  require can_chain(first, second, one, other, both)
  require second.is_explained_by(earlier, first, one), third.is_explained_by(later, second, other)

  claim third.is_explained_by(earlier + later, first, both)

  cancellation_lasts(first, second, one)
  prove every entry in earlier { third.agrees_with(entry, first, both) }
  prove every entry in later { third.agrees_with(entry, first, both) }
  prove third.lists_jobs(earlier + later, first)
  prove third.lists_batches(earlier + later, first)
  prove third.adds_up(earlier + later, first)  // Each tally has grown by its share of both lists.
}

proof fn ledger_shows_failures(
  before: State,
  after: State,
  leeway: Leeway,
  name: BatchName,
  entries: [Entry],
) {
  require after.is_explained_by(entries, before, leeway), not after.has_just_forgotten(name, before)

  claim after.shows_failures(before, leeway, name)

  prove every counter: Counter {
    after.counted(name, counter) >= before.counted(name, counter)
  }

  prove every entry in entries {
    every counter: Counter {
      entry.share(name, counter) <= after.counted(name, counter) - before.counted(name, counter)
    }
  }
}
