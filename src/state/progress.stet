// What clients can see of a batch.
part of state

// Counts every job beneath a batch, at any depth.
pub data Report { waiting: Int, running: Int, tally: Tally }

pub fn State.report(self, name: BatchName) -> Report {
  // A nested batch that has finished is already in its parent's tally.
  var tally = @batch(name).tally
  @batches.with_prefix("{name}/", (_, nested) => {
    if not nested.stage.is_finished { tally = tally.plus(nested.tally) }
  })

  running = @count_jobs_beneath(name, it => it.running_in)
  Report { waiting: @count_jobs_beneath(name, it => it.member_of) - running, running, tally }
}

fn State.count_jobs_beneath(
  self,
  name: BatchName,
  index: pure fn(JobIndexes) -> store.Index<Text>,
) -> Int {
  @jobs.count_by(index, name) + @jobs.all_by(index).with_prefix("{name}/").count()
}

// Returns the batches directly in `parent`, in the order of their names.
pub fn State.children(
  self,
  parent: BatchName?,
  after: BatchName?,
  limit: Int,
) -> List<(BatchName, Batch)> {
  @batches.all_with_key(it => it.child_of, parent else "").after(after).limit(limit).to_list()
}
