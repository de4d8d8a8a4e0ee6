// Canceling a batch and everything beneath it.
//
// A cancellation takes effect at once, because `State.batch` looks at a batch's ancestors.
// A *sweep* then marks the nested batches and drops the waiting jobs, in changes that are small
// enough not to hold up other clients. Running jobs are waited for, so that a follow-up doesn't
// clean up under a worker.
part of state

pub fn State.cancel(edit self, top: BatchName, chunk_size: ChunkSize) {
  claim @builds_on(old self, Leeway { cancels: true, drops: true })
  claim fails == ((old @batches).row(top)?.stage is none | some(:succeeded | :failed))
  claim if succeeds and (old self).is_valid() { @adds_cancellation(old self, top) }

  var batch = @batch(top)
  if batch.stage.is_canceled {
    proof mark_spreads(self, self, top)
    return
  }

  if batch.stage.is_finished { fail Rejection.finished }

  batch.cancel()
  @batches.put(top, batch)
  @sweeps.put(top, Chore.new())
  spec marked = self
  prove @settles_nothing(old self)
  prove @is_edit_of(old self, Leeway { cancels: true })
  @finish_if_settled(top)
  prove @builds_on(old self, Leeway { cancels: true })
  spec finished = self
  @sweep(top, chunk_size)
  proof if (old self).is_valid() {
    mark_spreads(old self, marked, top)
    cancellation_lasts(marked, finished, Leeway {})
    cancellation_lasts(finished, self, Leeway { drops: true })
  }
}

pub fn State.due_sweeps(self) -> store.Times<BatchName> { @sweeps.times(it => it.due) }

pub fn State.sweep(edit self, top: BatchName, chunk_size: ChunkSize) {
  claim @builds_on(old self, Leeway { drops: true })

  var work = 0
  while work < chunk_size {
    invariant @builds_on(old self, Leeway { drops: true })

    if @batches.all_by(it => it.active_path).with_prefix(path_of(top)).limit(1).keys() is [name] {
      work += @mark_canceled(name)
    } else if @jobs.all_by(it => it.waiting_path).with_prefix(path_of(top)).limit(1).keys()
        is [id] {
      work += @drop_canceled_job(id)
    } else {
      return @sweeps.remove(top)
    }
  }

  _ = @sweeps.update(top, chore => { chore = chore.after_chunk() })
}

// This and the next return how much work they did. That's one, and one more for each batch that
// they finished, whose follow-up took a turn.
fn State.mark_canceled(edit self, name: BatchName) -> Int {
  claim @builds_on(old self, Leeway {})

  earlier_turn = @last_turn
  batch = @existing_batch(name)
  if batch.stage is not :canceling { panic("a sweep stays beneath a canceled batch") }
  @batches.put(name, batch)
  prove @is_edit_of(old self, Leeway {})
  @finish_if_settled(name)
  1 + @last_turn - earlier_turn
}

fn State.drop_canceled_job(edit self, id: JobId) -> Int {
  proved require @jobs.row(id) is some(job)
    and job.kind is :work(_)
    and job.progress is not :running(_)
  claim @builds_on(old self, Leeway { drops: true })

  earlier_turn = @last_turn
  @settle(id, @job(id), :canceled, cause: none)
  1 + @last_turn - earlier_turn
}

fn State.has_canceled_ancestor(self, name: BatchName) -> Bool {
  claim result == @is_beneath_canceled(name)

  var lower = name
  while parent_of(lower) is some(parent) {
    invariant @is_beneath_canceled(lower) == @is_beneath_canceled(name)

    if @batches.read(parent, batch => batch.stage.is_canceled) == true { return true }
    lower = parent
  }

  false
}

spec fn State.is_beneath_canceled(self, name: BatchName) -> Bool {
  name_above(name) is some(parent) and @is_canceled_at(parent)
}

pub fn State.is_canceled(self, job: Job) -> Bool {
  job.member_of() is some(name) and @existing_batch(name).stage.is_canceled
}
