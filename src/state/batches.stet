// Opening, sealing and finishing batches.
part of state

// `own_batch`, here and in add_job, is the batch of the job that's being acknowledged, if any.
pub fn State.open_batch(
  edit self,
  name: BatchName,
  allowance: Allowance,
  queue: QueueName,
  own_batch: BatchName?,
) {
  claim @builds_on(old self, Leeway {})
  claim every verdict: Verdict {
    if succeeds {
      @follow_up_for(name, verdict) == Message { queue, payload: "" }
    }
  }

  if @batches.has(name) { fail Rejection.exists }
  if parent_of(name) is some(parent) { @batch(parent).check_takes_members(own_batch == parent) }
  id = @new_id()
  @batches.insert(name, Batch(allowance, queue, id))
  for verdict in Verdict.all { @payloads.insert((id, verdict.name), "") }
}

pub fn State.set_follow_up(
  edit self,
  name: BatchName,
  verdict: Verdict,
  queue: QueueName,
  payload: Payload,
) {
  claim @builds_on(old self, Leeway { registers: true })

  // It replaces that one follow-up, and no other.
  claim if succeeds { @follow_up_for(name, verdict) == Message { queue, payload } }
  claim every other: BatchName {
    every earned: Verdict {
      if (old self).is_valid() and @has_unfinished(other) and (other, earned) != (name, verdict) {
        @follow_up_for(other, earned) == (old self).follow_up_for(other, earned)
      }
    }
  }

  var batch = @batch(name)
  batch.set_queue(verdict, queue)
  @payloads.put((batch.follow_up_id, verdict.name), payload)
  @batches.put(name, batch)
}

pub fn State.seal(edit self, name: BatchName) {
  claim @builds_on(old self, Leeway { seals: true })
  claim @adds_no_work(old self)
  claim every other: BatchName {
    if (old self).is_valid() and other != name { @leaves_open(old self, other) }
  }

  claim if succeeds and (old self).is_valid() {
    @batches.row(name) is some(batch) and batch.stage is not :open
  }

  var batch = @batch(name)
  batch.seal()
  @batches.put(name, batch)
  prove @settles_nothing(old self)
  prove @is_edit_of(old self, Leeway { seals: true })
  @finish_if_settled(name)
}

// Finishes the batch if its time has come, and then each batch above it that was only waiting for
// that.
fn State.finish_if_settled(edit self, lowest: BatchName) {
  claim @is_edit_of(old self, Leeway {})
  claim @adds_no_work(old self)
  claim every due: BatchName {
    if (old self).is_valid() and @is_due(due) { (old self).is_due(due) and due != lowest }
  }

  var name = lowest
  loop {
    invariant @is_edit_of(old self, Leeway {})
    invariant every due: BatchName {
      if (old self).is_valid() and @is_due(due) {
        due == name or ((old self).is_due(due) and due != lowest)
      }
    }

    name = @finish_one(name) else return
  }
}

// Finishes the batch if its time has come, and then returns its parent, which has counted it.
fn State.finish_one(edit self, name: BatchName) -> BatchName? {
  claim @is_edit_of(old self, Leeway {}) by {
    if (old self).is_valid()
        and @has_just_finished(name, old self)
        and @batches.row(name) is some(row) {
      counted_by(old self, self, Leeway {}, Ledger { entries: [:batch(name, row)] })
    }
  }

  claim @adds_no_work(old self)
  claim every due: BatchName {
    if (old self).is_valid() and @is_due(due) {
      result == due or ((old self).is_due(due) and due != name)
    }
  }

  var batch = @existing_batch(name)
  verdict = try batch.try_finish(@unsettled_members(name))
  @batches.put(name, batch)
  @queue_follow_up(name, batch, verdict)
  prove if (old self).is_valid() { @has_sound_records() }
  prove if (old self).is_valid() { @records_follow(old self) }
  prove if (old self).is_valid() { @stays_within(old self, Leeway {}) }

  parent_name = try parent_of(name)
  proof cancellation_carries(self, old self, parent_name)
  var parent = @existing_batch(parent_name)
  parent.count_nested(batch)
  @batches.put(parent_name, parent)

  // The search is much shorter with the parts of `is_valid` taken one at a time.
  prove if (old self).is_valid() { @awaits_all_members() }
  prove if (old self).is_valid() { @has_distinct_ids() }
  prove if (old self).is_valid() { @has_payloads() }
  prove if (old self).is_valid() { @has_sound_records() }
  parent_name
}

fn State.unsettled_members(self, name: BatchName) -> Size {
  claim (result > 0) == @is_waiting_for_member(name)

  @count_jobs_in(name) + @count_unfinished_in(name)
}

fn State.count_jobs_in(self, name: BatchName) -> Size {
  claim every id: JobId {
    if @batch_of(id) == name { result > 0 }
  }

  claim if result > 0 {
    any id: JobId { @batch_of(id) == name }
  }

  path = path_of(name)
  spec waiting = @jobs.rows_with(it => it.waiting_path, path)
  spec running = @jobs.rows_with(it => it.running_path, path)
  prove if waiting.size() > 0 {
    waiting.has(waiting.keys()[0]) and @batch_of(waiting.keys()[0]) == name
  }

  prove if running.size() > 0 {
    running.has(running.keys()[0]) and @batch_of(running.keys()[0]) == name
  }

  @jobs.count_by(it => it.waiting_path, path) + @jobs.count_by(it => it.running_path, path)
}

fn State.count_unfinished_in(self, name: BatchName) -> Size {
  claim every nested: BatchName {
    if @has_unfinished(nested) and name_above(nested) == name { result > 0 }
  }

  claim if result > 0 {
    any nested: BatchName { @has_unfinished(nested) and name_above(nested) == name }
  }

  spec rows = @batches.rows_with(it => it.unfinished_in, name)
  prove name != ""
  prove if rows.size() > 0 {
    rows.has(rows.keys()[0])
      and @has_unfinished(rows.keys()[0])
      and name_above(rows.keys()[0]) == name
  }

  @batches.count_by(it => it.unfinished_in, name)
}

fn State.queue_follow_up(edit self, name: BatchName, batch: Batch, verdict: Verdict) {
  claim identical(@batches, old @batches) and @last_id == old @last_id
  claim @jobs.differs_only_at(old @jobs, batch.follow_up_id)
  claim @jobs.row(batch.follow_up_id) is some(job)
    and job.kind == :follow_up(verdict)
    and job.batch == name
    and job.queue == batch.queue_for(verdict)
    and job.progress is :waiting(_)
  claim every key: (JobId, Text) {
    if key.0 != batch.follow_up_id or key.1 == verdict.name or key.1 == "work" {
      @payloads.row(key) == (old @payloads).row(key)
    }
  }

  id = batch.follow_up_id
  @jobs.insert(id, Job(:follow_up(verdict), name, batch.queue_for(verdict), @next_turn()))
  for unused in Verdict.all {
    if unused != verdict { @payloads.remove((id, unused.name)) }
  }
}

// Returns a batch as clients see it. It's canceled as soon as any batch above it is, even if the
// sweep hasn't reached its row.
pub fn State.batch(self, name: BatchName) -> Batch {
  claim fails == (@batches.row(name) is none)
  claim if succeeds {
    @batches.row(name) is some(stored) and result.is_view_of(stored)
  }

  claim if succeeds and not result.stage.is_finished {
    result.stage.is_canceled == @is_canceled_at(name)
  }

  var batch = @batches.get(name) else fail Rejection.missing
  if batch.stage is :open | :sealed and @has_canceled_ancestor(name) { batch.cancel() }
  batch
}

fn State.existing_batch(self, name: BatchName) -> Batch {
  @batch(name) catch _ { panic("a batch outlives its members") }
}
