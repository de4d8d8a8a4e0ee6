// The promise that the tallies are right, which is one of those in promises.stet.
part of state

// Something that has settled in a change.
spec type Entry =
  | job(id: JobId, batch: BatchName, ending: Ending)
  | batch(name: BatchName, row: Batch)

spec data Ledger { entries: List<Entry> }

spec type Counter = succeeded | failed | canceled | canceled_batches

// What has settled can be listed, each once, and each tally has grown by just its share of that
// list.
spec fn State.counts_once(self, before: State, leeway: Leeway) -> Bool {
  opaque
  any ledger: Ledger { @is_explained_by(ledger.entries, before, leeway) }
}

spec fn State.is_explained_by(self, entries: [Entry], before: State, leeway: Leeway) -> Bool {
  @lists_jobs(entries, before)
    and @lists_batches(entries, before)
    and @adds_up(entries, before)
    and every entry in entries { @agrees_with(entry, before, leeway) }
}

spec fn State.lists_jobs(self, entries: [Entry], before: State) -> Bool {
  every id: JobId {
    entries.count(entry => entry.is_about_job(id))
      == if before.has_work(id) and not @has_job(id) { 1 } else { 0 }
  }
}

spec fn State.lists_batches(self, entries: [Entry], before: State) -> Bool {
  every name: BatchName {
    entries.count(entry => entry.is_about_batch(name))
      == if @has_just_finished(name, before) { 1 } else { 0 }
  }
}

spec fn State.adds_up(self, entries: [Entry], before: State) -> Bool {
  every name: BatchName {
    every counter: Counter {
      if not @has_just_forgotten(name, before) {
        @counted(name, counter)
          == before.counted(name, counter) + entries.sum(entry => entry.share(name, counter))
      }
    }
  }
}

// A job is listed in its own batch, under the way that it ended, and has a record exactly if that
// was by failing.
spec fn State.agrees_with(self, entry: Entry, before: State, leeway: Leeway) -> Bool {
  match entry {
    :job(id, batch, ending) => before.jobs.row(id) is some(job)
      and job.batch == batch
      and leeway.lets_end(id, job, ending)
      and (ending is :failed) == (@record_of((batch, id)) is not none)
      and if ending is :canceled { @is_marked(batch) } else { not before.is_canceled_at(batch) }
    :batch(name, row) => @has_finished(name) and @batches.row(name) == row
  }
}

spec fn Entry.is_about_job(self, id: JobId) -> Bool { self is :job(listed, _, _) and listed == id }

spec fn Entry.is_about_batch(self, name: BatchName) -> Bool {
  self is :batch(listed, _) and listed == name
}

// A job adds one to its batch. A batch adds its tally to its parent, and itself if it was canceled.
spec fn Entry.share(self, name: BatchName, counter: Counter) -> Int {
  match self {
    :job(_, batch, ending) => if batch == name and counter == Counter.of(ending) { 1 } else { 0 }
    :batch(nested, row) => {
      if name_above(nested) != name { return 0 }
      counter.read(row.tally)
        + if counter is :canceled_batches and row.stage is :canceled { 1 } else { 0 }
    }
  }
}

spec fn Counter.of(ending: Ending) -> Counter {
  match ending {
    :succeeded => :succeeded
    :failed => :failed
    :canceled => :canceled
  }
}

spec fn Counter.read(self, tally: Tally) -> Int {
  match self {
    :succeeded => tally.succeeded
    :failed => tally.failed
    :canceled => tally.canceled
    :canceled_batches => tally.canceled_batches
  }
}

spec fn State.counted(self, name: BatchName, counter: Counter) -> Int {
  if @batches.row(name) is some(batch) { counter.read(batch.tally) } else { 0 }
}

// ## The harm that this rules out

// No failure is hidden from the allowance, so a failed export can't be announced as a success.
pub proof fn no_failure_is_hidden(before: State, after: State, leeway: Leeway, name: BatchName) {
  require before.is_valid(), after.keeps_promises(before, leeway)
  require not after.has_just_forgotten(name, before)

  claim after.shows_failures(before, leeway, name)

  prove every ledger: Ledger {
    if after.is_explained_by(ledger.entries, before, leeway) {
      after.shows_failures(before, leeway, name)
    }
  } by {
    ledger_shows_failures(before, after, leeway, name, ledger.entries)
  }
}

// A batch's failures never go down. They go up for each job that leaves without its ACK, and by all
// the failures of each nested batch that finishes.
spec fn State.shows_failures(self, before: State, leeway: Leeway, name: BatchName) -> Bool {
  added = @failures_of(name) - before.failures_of(name)
  jobs_show = every id: JobId {
    if before.batch_of(id) == name and not @has_job(id) {
      added >= 1 or leeway.answer == Answer { job: id, word: :success }
    }
  }

  added >= 0 and jobs_show and every nested: BatchName {
    if name_above(nested) == name and @has_just_finished(nested, before) {
      added >= @failures_of(nested) + if @is_marked(nested) { 1 } else { 0 }
    }
  }
}

spec fn State.failures_of(self, name: BatchName) -> Int {
  @counted(name, :failed) + @counted(name, :canceled) + @counted(name, :canceled_batches)
}
