// What clients can see of a batch.
part of state

// Counts every job beneath a batch, at any depth.
pub data Report { waiting: Int, running: Int, tally: Tally }

pub fn State.report(self, name: BatchName) -> Report {
  // A nested batch that has finished is already in its parent's tally.
  var tally = @batch(name).tally
  for child in @batches.all_with_key(it => it.unfinished_in, name) {
    tally = tally.plus(child.read(batch => batch.tally))
  }

  for deeper in @batches.all_by(it => it.unfinished_in).with_prefix(path_of(name)) {
    tally = tally.plus(deeper.read(batch => batch.tally))
  }

  Report {
    waiting: @jobs.all_by(it => it.waiting_path).with_prefix(path_of(name)).count(),
    running: @jobs.all_by(it => it.running_path).with_prefix(path_of(name)).count(),
    tally,
  }
}

// Returns the batches directly in `parent`, in the order of their names.
pub fn State.children(self, parent: BatchName?, after: BatchName?, limit: Int) -> List<BatchName> {
  @batches.all_with_key(it => it.child_of, parent else "").after(after).limit(limit).keys()
}
