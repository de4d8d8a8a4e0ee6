// Canceling a batch and everything beneath it.
part of state

// Cancels a batch and every unfinished batch beneath it. Their waiting jobs are dropped at once,
// but their running ones are waited for, so that a follow-up doesn't clean up under a worker.
pub fn State.cancel(edit self, top: BatchName) {
  stage = @batch(top).stage
  if stage.is_canceled { return }
  if stage.is_finished { fail Rejection.finished }

  // From the top down, so that a sealed batch is canceled before its last member's end can finish
  // it.
  for name in @subtree(top) {
    var batch = @batches.get(name) else panic("a listed batch exists")
    if batch.stage.is_finished { continue }
    batch.cancel()
    for id in @jobs.all_with_key(it => it.member_of, name).keys() {
      job = @jobs.get(id) else panic("an indexed job exists")
      if job.progress is :running(_) { continue }
      @remove_job(id, job)
      batch.count_job(:canceled)
    }

    @batches.put(name, batch)
    @finish_if_settled(name)
  }
}

// Returns the names of a batch and of all those beneath it, in order.
fn State.subtree(self, top: BatchName) -> List<BatchName> {
  [top] + @batches.all().with_prefix("{top}/").keys()
}

pub fn State.is_canceled(self, job: Job) -> Bool {
  name = job.member_of() else return false
  (@batches.get(name) else panic("an unsettled job's batch exists")).stage.is_canceled
}
