// The rules that every change has to follow. Nothing is saved if one is broken. They read only the
// rows that changed, and don't use the methods that decide what a change does.
part of state

pub State is saved_state.Stored {
  fn rules(before: State, after: State, edit tx: saved_state.Tx) {
    tx.guard_rule("a finished batch has no unsettled member", none_finishes_early(before, after))
    tx.guard_rule("a settled batch isn't left unfinished", none_is_left_behind(before, after))
    tx.guard_rule("a finished batch never changes", finishing_is_final(before, after))
    tx.guard_rule(
      "a batch that finishes queues its follow-up",
      follow_ups_are_queued(before, after),
    )
    tx.guard_rule("only finishing queues a follow-up", follow_ups_are_earned(before, after))
    tx.guard_rule("a job that has settled never comes back", ids_are_new(before, after))
    tx.guard_rule("nothing starts in a canceled batch", canceled_work_stops(before, after))
    tx.guard_rule("no delay is cut short", delays_last(before, after, tx.now))

    // Every change is proved to keep the promises in promises.stet.
    if not tx.skips_proof {
      proved require any leeway: Leeway { after.keeps_promises(before, leeway) }
      proved require if before.is_valid() { after.keeps_delays(before, tx.now) }
    }
  }
}

fn none_finishes_early(before: State, after: State) -> Bool {
  batches_are_sound = after.batches.all_changes(before.batches, (name, _, _) => {
    if not after.is_unfinished(name) { return not after.has_members(name) }
    parent = parent_of(name) else return true
    after.is_unfinished(parent)
  })

  batches_are_sound and after.jobs.all_changes(before.jobs, (_, _, changed) => {
    changed is none
      or (changed is some(job) and (job.kind is :follow_up(_) or after.is_unfinished(job.batch)))
  })
}

fn none_is_left_behind(before: State, after: State) -> Bool {
  batches_are_sound = after.batches.all_changes(before.batches, (name, _, _) => {
    if after.is_overdue(name) { return false }
    parent = parent_of(name) else return true
    not after.is_overdue(parent)
  })

  batches_are_sound and after.jobs.all_old_rows(before.jobs, job => {
    job.kind is :follow_up(_) or not after.is_overdue(job.batch)
  })
}

// A batch may be forgotten, but only once it has finished.
fn finishing_is_final(before: State, after: State) -> Bool {
  after.batches.all_changes(before.batches, (_, earlier, later) => {
    batch = earlier else return true
    batch.stage.is_finished == (later is none)
  })
}

fn follow_ups_are_queued(before: State, after: State) -> Bool {
  after.batches.all_changes(before.batches, (name, _, later) => {
    batch = later else return true
    if not batch.stage.is_finished { return true }

    job = after.jobs.get(batch.follow_up_id) else return false
    is_success = batch.stage is :succeeded
    job.batch == name and job.kind == :follow_up(if is_success { :success } else { :failure })
  })
}

fn follow_ups_are_earned(before: State, after: State) -> Bool {
  after.jobs.all_changes(before.jobs, (id, earlier, later) => {
    job = later else return true
    if earlier is not none or job.kind is :work(_) { return true }

    batch = after.batches.get(job.batch) else return false
    was_finished = before.batches.get(job.batch)?.stage.is_finished == true
    batch.follow_up_id == id and batch.stage.is_finished and not was_finished
  })
}

fn ids_are_new(before: State, after: State) -> Bool {
  jobs_are_new = after.jobs.all_changes(before.jobs, (id, earlier, later) => {
    job = later else return true
    earlier is not none or job.kind is :follow_up(_) or before.last_id < Int(id) <= after.last_id
  })

  follow_ups_are_new = after.batches.all_changes(before.batches, (_, earlier, later) => {
    batch = later else return true
    match earlier {
      some(earlier_batch) => batch.follow_up_id == earlier_batch.follow_up_id
      none => before.last_id < Int(batch.follow_up_id) <= after.last_id
    }
  })

  jobs_are_new and follow_ups_are_new and before.last_id <= after.last_id
}

// In a canceled batch, a job can only have its lease extended or settle.
fn canceled_work_stops(before: State, after: State) -> Bool {
  jobs_stop = after.jobs.all_changes(before.jobs, (_, earlier, later) => {
    job = later else return true
    is_extension = job.progress is :running(_) and earlier?.attempt == job.attempt
    is_extension or job.kind is :follow_up(_) or not before.is_under_cancellation(job.batch)
  })

  jobs_stop and after.batches.all_changes(before.batches, (name, earlier, _) => {
    earlier is not none or not before.is_under_cancellation(name)
  })
}

fn delays_last(before: State, after: State, now: Moment) -> Bool {
  after.jobs.all_changes(before.jobs, (_, earlier, later) => {
    some(:delayed(until)) = earlier?.progress else return true
    later is none or until <= now
  })
}

fn State.is_unfinished(self, name: BatchName) -> Bool {
  @batches.get(name) is some(batch) and not batch.stage.is_finished
}

fn State.has_members(self, name: BatchName) -> Bool {
  @jobs.count_by(it => it.waiting_path, path_of(name)) > 0
    or @jobs.count_by(it => it.running_path, path_of(name)) > 0
    or @batches.count_by(it => it.unfinished_in, name) > 0
}

fn State.is_overdue(self, name: BatchName) -> Bool {
  @batches.get(name) is some(batch)
    and batch.stage is :sealed | :canceling
    and not @has_members(name)
}

fn State.is_under_cancellation(self, lowest: BatchName) -> Bool {
  var name = lowest
  while @batches.get(name)?.stage.is_canceled != true { name = parent_of(name) else return false }
  true
}
