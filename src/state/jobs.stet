// Adding, delivering and settling jobs.
part of state

pub type Taken = delivery(id: JobId, job: Job, payload: Payload) | empty | more_to_drop

pub fn State.add_job(
  edit self,
  batch: BatchName,
  queue: QueueName,
  tries: Tries,
  payload: Payload,
  own_batch: BatchName?,
) {
  claim @builds_on(old self, Leeway { adds: true })
  claim if succeeds {
    @is_waiting_child(JobId(@last_id), batch, tries, Message { queue, payload })
  }

  @batch(batch).check_takes_members(own_batch == batch)
  _ = @queue_job(batch, queue, tries, payload)
}

fn State.queue_job(
  edit self,
  batch: BatchName,
  queue: QueueName,
  tries: Tries,
  payload: Payload,
) -> JobId {
  id = @new_id()
  kind = Kind.work(tries)
  @jobs.insert(id, Job(kind, batch, queue, @next_turn()))
  @payloads.insert((id, kind.label()), payload)
  id
}

pub fn State.count_jobs(self) -> Size { @jobs.size() }

// Counts the jobs that are in a queue, and so are neither running nor delayed.
pub fn State.count_queued(self) -> Size { @jobs.all_by(it => it.waiting_in).count() }

// The same for one queue. It may be too high, since it includes any queue whose name has the same
// hash.
pub fn State.estimate_queued_in(self, queue: QueueName) -> Size {
  @jobs.all_by(it => it.waiting_in).under(key_of(queue)).count()
}

// Returns the queues that jobs have joined since `before`, a copy from earlier in this change.
pub fn State.queues_fed_since(self, before: State) -> Set<QueueName> {
  var queues = Set<QueueName>()
  _ = @jobs.all_changes(before.jobs, (_, _, changed) => {
    if changed is some(job) and job.progress is :waiting(_) { queues.add(job.queue) }
    true
  })

  queues
}

// Leases the job at the front of a queue, dropping any canceled ones that a sweep hasn't reached.
pub fn State.take_job(
  edit self,
  queue: QueueName,
  lease_end: Moment,
  chunk_size: ChunkSize,
) -> Taken {
  claim @builds_on(old self, Leeway { delivers: true, drops: true })

  // A worker gets a job of the queue that it asked for, with that job's payload.
  claim if result is :delivery(id, job, payload) {
    @jobs.row(id) == job and @message_of(id) == Message { queue, payload }
  }

  // That job was waiting and is now leased, and no other is leased with it.
  claim if result is :delivery(id, job, _) and (old self).is_valid() {
    job.progress == :running(lease_end)
      and not (old self).is_leased(id)
      and (old self).delay_end_of(id) is none
  }

  claim every other: JobId {
    if (old self).is_valid() and @is_leased(other) and not (old self).is_leased(other) {
      result is :delivery(id, _, _) and id == other
    }
  }

  // A worker is only turned away from an empty queue.
  claim every id: JobId {
    if result is :empty and @jobs.row(id) is some(job) and job.queue == queue {
      job.progress is :running(_) | :delayed(_)
    }
  }

  var work = 0
  while work < chunk_size {
    // Nothing is leased until the last turn, so a TAKE that gives up costs no job a try.
    invariant @builds_on(old self, Leeway { drops: true })

    id = @front_of(queue) else return :empty
    var job = @job(id)
    if @is_canceled(job) {
      work += @drop_canceled_job(id)
      continue
    }

    job.start(lease_end)
    spec before = self
    @jobs.put(id, job)
    prove @builds_on(before, Leeway { delivers: true })
    payload = @payloads.get((id, job.kind.label())) else panic("every job has a payload")
    return :delivery(id, job, payload)
  }

  :more_to_drop
}

fn State.front_of(self, queue: QueueName) -> JobId? {
  claim if result is some(id) { @is_waiting_in(id, queue) }
  claim every id: JobId {
    if @is_waiting_in(id, queue) { result is not none }
  }

  key = key_of(queue)
  [first] = @jobs.all_by(it => it.waiting_in).under(key).limit(1).keys() else return none
  if @job(first).queue == queue { return first }

  // Another queue's name has the same hash.
  ids = @jobs.all_by(it => it.waiting_in).under(key).keys()
  for index, id in ids {
    invariant every earlier in 0..index { not @is_waiting_in(ids[earlier], queue) }

    if @job(id).queue == queue { return id }
  }

  none
}

pub fn State.extend_lease(edit self, receipt: Receipt, lease_end: Moment) {
  claim @builds_on(old self, Leeway.answering(receipt.job, :extension))

  var job = @held_job(receipt)
  job.extend(lease_end)
  @jobs.put(receipt.job, job)
}

pub fn State.acknowledge(edit self, receipt: Receipt) -> Ending {
  claim @builds_on(old self, Leeway.answering(receipt.job, :success))
  claim @adds_no_work(old self)
  claim succeeds == (old self).is_running(receipt)
  claim if succeeds { not @has_work(receipt.job) }
  claim if succeeds and (old self).is_valid() {
    not @has_job(receipt.job) and (result is :canceled) == (old self).has_canceled_job(receipt.job)
  }

  job = @held_job(receipt)
  ending: Ending = if @is_canceled(job) { :canceled } else { :succeeded }
  @settle(receipt.job, job, ending, cause: none)
  ending
}

// Returns none if the job will have another try. It then goes to the back of its queue, at
// `delay_end` if there is one.
pub fn State.fail_job(edit self, receipt: Receipt, cause: Cause, delay_end: Moment?) -> Ending? {
  claim @builds_on(old self, Leeway.answering(receipt.job, :failure))
  claim succeeds == (old self).is_running(receipt)
  claim if succeeds and (old self).is_valid() { @has_job(receipt.job) == (result is none) }
  claim if succeeds and (old self).is_valid() { @has_cause(receipt.job, cause) }
  claim if succeeds and (old self).is_valid() { @is_put_back(receipt.job, delay_end) }

  var job = @held_job(receipt)
  if job.has_tries_left() and not @is_canceled(job) {
    match delay_end {
      some(until) => job.delay(@behind_ties(until))
      none => job.requeue(@next_turn())
    }

    @jobs.put(receipt.job, job)
    return none
  }

  ending: Ending = if @is_canceled(job) { :canceled } else { :failed }
  @settle(receipt.job, job, ending, cause)
  ending
}

pub fn State.lease_ends(self) -> store.Times<JobId> { @jobs.times(it => it.lease_end) }

// A lease that runs out counts as a failed try.
pub fn State.expire_lease(edit self, id: JobId) {
  claim @builds_on(old self, Leeway.answering(id, :failure))
  claim if (old self).is_valid() { @has_cause(id, :expired) and @is_put_back(id, none) }

  receipt = Receipt { job: id, attempt: @job(id).attempt }
  _ = @fail_job(receipt, :expired, delay_end: none) catch _ {
    panic("a job whose lease is due is running")
  }
}

// `cause` is why the job's last delivery failed, if it did.
fn State.settle(edit self, id: JobId, job: Job, ending: Ending, cause: Cause?) {
  proved require @jobs.row(id) == job
  claim every leeway: Leeway {
    if leeway.lets_end(id, job, ending) {
      @builds_on(old self, leeway)
        and if (old self).is_valid() and cause is some(given) { @has_cause(id, given) }
    }
  }

  if @count_out(id, job, ending, cause) is some(name) { @finish_if_settled(name) }
}

// Removes a job, and returns the batch that has counted it.
fn State.count_out(edit self, id: JobId, job: Job, ending: Ending, cause: Cause?) -> BatchName? {
  proved require @jobs.row(id) == job
  claim every leeway: Leeway {
    if leeway.lets_end(id, job, ending) { @is_edit_of(old self, leeway) }
  } by {
    if job.kind is :work(_) {
      counted_by(old self, self, leeway, Ledger { entries: [:job(id, job.batch, ending)] })
    }
  }

  claim every due: BatchName {
    if (old self).is_valid() and @is_due(due) { result == due or (old self).is_due(due) }
  }

  claim if (old self).is_valid() and cause is some(given) { @has_cause(id, given) }
  claim not @has_job(id)

  @jobs.remove(id)
  if ending is :failed and job.kind is :work(tries) {
    record = Record(job.queue, tries, cause else panic("a job fails only when a delivery does"))
    @uncopied.insert((job.batch, id), record)
  } else {
    @payloads.remove((id, job.kind.label()))
  }

  name = try job.member_of()
  var batch = @existing_batch(name)
  batch.count_job(ending)
  @batches.put(name, batch)
  name
}

fn State.job(self, id: JobId) -> Job { @jobs.get(id) else panic("an indexed job exists") }

pub fn State.held_job(self, receipt: Receipt) -> Job {
  job = @jobs.get(receipt.job) else fail Rejection.gone
  if not job.is_held_by(receipt.attempt) { fail Rejection.stale }
  job
}

pub spec fn State.is_running(self, receipt: Receipt) -> Bool {
  @jobs.row(receipt.job) is some(job)
    and job.progress is :running(_)
    and job.attempt == receipt.attempt
}

// Unless the job has settled, it's in its queue, or else is delayed until then, to the millisecond.
pub spec fn State.is_put_back(self, id: JobId, delay_end: Moment?) -> Bool {
  job = @jobs.row(id) else return true
  match delay_end {
    some(asked) => job.progress is :delayed(until) and asked <= until <= asked + 1ms
    none => job.progress is :waiting(_)
  }
}

spec fn State.is_waiting_in(self, id: JobId, queue: QueueName) -> Bool {
  @jobs.row(id) is some(job) and job.queue == queue and job.progress is :waiting(_)
}

spec fn State.is_leased(self, id: JobId) -> Bool { @jobs.row(id)?.progress is some(:running(_)) }

pub spec fn State.has_work(self, id: JobId) -> Bool {
  @jobs.row(id) is some(job) and job.kind is :work(_)
}
