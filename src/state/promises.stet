// What's proved of every change, whatever makes it: from a valid state, it leads to a valid state
// that follows it. None of this runs, and none of it uses the methods that make the changes.
part of state

// ## What's true of every saved state

pub spec fn State.is_valid(self) -> Bool {
  @awaits_all_members()
    and @has_distinct_ids()
    and @has_payloads()
    and @has_sound_records()
    and @has_distinct_copies()
}

pub proof fn new_state_is_valid() {
  claim State {}.is_valid()
  claim every name: BatchName { not State {}.is_due(name) }
}

// Every unsettled job, and every unfinished nested batch, is in a batch that hasn't finished. So
// nothing is unsettled at any depth beneath one that has.
spec fn State.awaits_all_members(self) -> Bool {
  jobs_are_awaited = every id: JobId {
    if @jobs.row(id) is some(job) and job.kind is :work(_) { @has_unfinished(job.batch) }
  }

  jobs_are_awaited and every name: BatchName {
    if @has_unfinished(name) and name_above(name) is some(parent) { @has_unfinished(parent) }
  }
}

spec fn State.has_unfinished(self, name: BatchName) -> Bool {
  @batches.row(name) is some(batch) and not batch.stage.is_finished
}

// Each id in use has been issued, and an unfinished batch has the id of its follow-up to itself.
spec fn State.has_distinct_ids(self) -> Bool {
  jobs_are_issued = every id: JobId {
    if @has_job(id) { Int(id) <= @last_id }
  }

  reserved_are_free = every name: BatchName {
    if @reserved_id(name) is some(id) { Int(id) <= @last_id and not @has_job(id) }
  }

  jobs_are_issued and reserved_are_free and every name: BatchName {
    every other: BatchName {
      if @reserved_id(name) is some(id) and @reserved_id(other) == id { name == other }
    }
  }
}

spec fn State.has_payloads(self) -> Bool {
  jobs_have_one = every id: JobId {
    if @has_job(id) { @message_of(id)?.payload is not none }
  }

  jobs_have_one and every name: BatchName {
    every verdict: Verdict {
      if @has_unfinished(name) { @follow_up_for(name, verdict)?.payload is not none }
    }
  }
}

pub spec data Message { queue: QueueName, payload: Payload? }

// Where a job is delivered, and what it says.
pub spec fn State.message_of(self, id: JobId) -> Message? {
  job = try @jobs.row(id)
  Message { queue: job.queue, payload: @payloads.row((id, job.kind.label())) }
}

// What a batch has registered for a verdict.
pub spec fn State.follow_up_for(self, name: BatchName, verdict: Verdict) -> Message? {
  batch = try @batches.row(name)
  queue = if verdict is :success { batch.success_queue } else { batch.failure_queue }
  Message { queue, payload: @payloads.row((batch.follow_up_id, verdict.name)) }
}

pub spec fn State.has_job(self, id: JobId) -> Bool { @jobs.row(id) is not none }

// The id that a batch has set aside for its follow-up, until it finishes.
spec fn State.reserved_id(self, name: BatchName) -> JobId? {
  if @batches.row(name) is some(batch) and not batch.stage.is_finished {
    batch.follow_up_id
  } else {
    none
  }
}

// ## What's true of every change

pub spec fn State.follows(self, before: State) -> Bool {
  before.last_id <= @last_id
    and @batches_follow(before)
    and @jobs_follow(before)
    and @records_follow(before)
    and @queues_follow_ups(before)
    and @stops_canceled_work(before)
    and every name: BatchName {
      if not before.is_open(name) { @keeps_follow_ups(before, name) }
    }
}

// A new batch has a new id, and keeps it. It's never reopened or uncanceled. One that has finished
// never changes, and no other is removed.
spec fn State.batches_follow(self, before: State) -> Bool {
  every name: BatchName {
    match (before.batches.row(name), @batches.row(name)) {
      (none, none) => true
      (none, some(later)) => Int(later.follow_up_id) > before.last_id
      (some(earlier), none) => earlier.stage.is_finished
      (some(earlier), some(later)) => if earlier.stage.is_finished {
        later == earlier
      } else {
        later.follow_up_id == earlier.follow_up_id
          and later.allowance == earlier.allowance
          and (later.stage is not :open or earlier.stage is :open)
          and (later.stage.is_canceled or not earlier.stage.is_canceled)
      }
    }
  }
}

// A job stays what it was. A new one is either work with a new id, or the follow-up of a batch that
// has just finished.
spec fn State.jobs_follow(self, before: State) -> Bool {
  every id: JobId {
    if @jobs.row(id) is some(job) {
      if before.jobs.row(id) is some(earlier) {
        job.kind == earlier.kind
          and job.batch == earlier.batch
          and @message_of(id) == before.message_of(id)
      } else if job.kind is :work(_) {
        Int(id) > before.last_id
      } else {
        @has_just_finished(job.batch, before) and @batches.row(job.batch)?.follow_up_id == id
      }
    }
  }
}

// The change that finishes a batch queues the follow-up that it earned, as that was registered.
spec fn State.queues_follow_ups(self, before: State) -> Bool {
  every name: BatchName {
    if @has_just_finished(name, before) and @batches.row(name) is some(batch) {
      @jobs.row(batch.follow_up_id) is some(job)
        and job.batch == name
        and job.kind == :follow_up(verdict_of(batch))
        and @message_of(batch.follow_up_id) == @follow_up_for(name, verdict_of(batch))
    }
  }
}

spec fn verdict_of(batch: Batch) -> Verdict {
  if batch.stage is :succeeded { :success } else { :failure }
}

// What a batch had registered is still there, apart from a follow-up that it didn't earn.
pub spec fn State.keeps_follow_ups(self, before: State, name: BatchName) -> Bool {
  every verdict: Verdict {
    if before.has_unfinished(name) and @may_send(name, verdict) {
      @follow_up_for(name, verdict) == before.follow_up_for(name, verdict)
    }
  }
}

spec fn State.may_send(self, name: BatchName, verdict: Verdict) -> Bool {
  @batches.row(name) is some(batch)
    and (not batch.stage.is_finished or verdict_of(batch) == verdict)
}

pub spec fn State.is_open(self, name: BatchName) -> Bool { @batches.row(name)?.stage == :open }

// If the batch was open, and not canceled from above, then it still is.
pub spec fn State.leaves_open(self, before: State, name: BatchName) -> Bool {
  if before.takes_members(name, none) { @takes_members(name, none) }
}

// Beneath a canceled batch, nothing is added, no job is delivered or retried, and a batch can only
// finish as canceled.
spec fn State.stops_canceled_work(self, before: State) -> Bool {
  jobs_stop = every id: JobId {
    if @jobs.row(id) is some(job) and job.kind is :work(_) and before.is_canceled_at(job.batch) {
      before.jobs.row(id) is some(earlier)
        and earlier.attempt == job.attempt
        and (earlier.progress is :running(_)) == (job.progress is :running(_))
    }
  }

  jobs_stop and every name: BatchName {
    if before.is_canceled_at(name) and @batches.row(name) is not none {
      before.batches.row(name) is not none
        and if @has_just_finished(name, before) { @is_marked(name) }
    }
  }
}

spec fn State.has_finished(self, name: BatchName) -> Bool {
  @batches.row(name) is some(batch) and batch.stage.is_finished
}

pub spec fn State.has_just_forgotten(self, name: BatchName, before: State) -> Bool {
  before.batches.row(name) is not none and @batches.row(name) is none
}

spec fn State.has_just_finished(self, name: BatchName, before: State) -> Bool {
  @has_finished(name) and not before.has_finished(name)
}

// No change leaves a batch overdue. A new server has none that is, so none ever is.
spec fn State.finishes_on_time(self, before: State) -> Bool {
  every name: BatchName {
    if @is_due(name) { before.is_due(name) }
  }
}

// The batch is closed, and has nothing to wait for, but hasn't finished.
spec fn State.is_due(self, name: BatchName) -> Bool {
  @has_unfinished(name) and not @is_open(name) and not @is_waiting_for_member(name)
}

spec fn State.is_waiting_for_member(self, name: BatchName) -> Bool {
  has_job = any id: JobId { @batch_of(id) == name }
  has_job or any nested: BatchName { @has_unfinished(nested) and name_above(nested) == name }
}

// ## What depends on the request

// What a change may do that others may not.
pub spec data Leeway {
  registers: Bool = false,  // Replace the follow-ups of an open batch.
  adds: Bool = false,       // Add work.
  copies: Bool = false,     // Give a record its copy.
  seals: Bool = false,      // Close a batch without canceling it.
  cancels: Bool = false,    // Cancel a batch.
  delivers: Bool = false,   // Lease a waiting job.
  drops: Bool = false,      // Drop the waiting and delayed jobs of a canceled batch.
  answer: Answer? = none,   // End or extend one delivery.
  time: Moment? = none,     // End the delays that are over by then.
}

// A RETRY is a `failure`, and so is a lease that runs out.
pub spec type Word = success | failure | extension
pub spec data Answer { job: JobId, word: Word }

pub spec fn Leeway.answering(job: JobId, word: Word) -> Leeway {
  Leeway { answer: Answer { job, word } }
}

pub spec fn State.keeps_promises(self, before: State, leeway: Leeway) -> Bool {
  if not before.is_valid() { return true }
  @is_valid()
    and @follows(before)
    and @stays_within(before, leeway)
    and @adds_its_copies(before, leeway)
    and @counts_once(before, leeway)
    and @finishes_on_time(before)
}

spec fn State.stays_within(self, before: State, leeway: Leeway) -> Bool {
  follow_ups_are_kept = every name: BatchName {
    leeway.registers or @keeps_follow_ups(before, name)
  }

  open_stay_open = every name: BatchName {
    if @batches.row(name) is not none and not @is_open(name) and not @is_marked(name) {
      leeway.seals or (before.batches.row(name) is not none and not before.is_open(name))
    }
  }

  cancellations_are_old = every name: BatchName {
    if @is_marked(name) { leeway.cancels or before.is_canceled_at(name) }
  }

  // A running job is left alone until it's answered, and a job only leaves by being settled.
  follow_ups_are_kept and open_stay_open and cancellations_are_old and every id: JobId {
    match (before.jobs.row(id), @jobs.row(id)) {
      (none, none) => true
      (none, some(job)) => (leeway.adds or job.kind is :follow_up(_))
        and (leeway.delivers or job.progress is :waiting(_))
      (some(job), some(later)) => later == job or leeway.lets_become(id, job, later)
      (some(job), none) => if @is_marked(job.batch) and job.kind is :work(_) {
        leeway.lets_end(id, job, :canceled)
      } else {
        leeway.lets_end(id, job, :succeeded) or leeway.lets_end(id, job, :failed)
      }
    }
  }
}

// How a job may change. Each delivery has the next attempt's number, and nothing else changes that.
// So a receipt names one delivery, and a job gets no more of them than it has tries.
spec fn Leeway.lets_become(self, id: JobId, job: Job, later: Job) -> Bool {
  if job.progress is :waiting(_) {
    return @delivers and later.progress is :running(_) and later.attempt == job.attempt + 1
  }

  if job.progress is :delayed(until) {
    return @time is some(now)
      and until <= now
      and later.progress is :waiting(_)
      and later.attempt == job.attempt
  }

  later.attempt == job.attempt
    and if later.progress is :running(_) {
      @answer == Answer { job: id, word: :extension }
    } else {
      @answer == Answer { job: id, word: :failure }
        and if job.kind is :work(tries) { job.attempt < tries }
    }
}

// How a job may end. Only its ACK ends a follow-up.
spec fn Leeway.lets_end(self, id: JobId, job: Job, ending: Ending) -> Bool {
  if job.progress is not :running(_) {
    return @drops and ending is :canceled and job.kind is :work(_)
  }

  match ending {
    :succeeded => @answer == Answer { job: id, word: :success }
    :failed => @answer == Answer { job: id, word: :failure }
      and job.kind is :work(tries)
      and job.attempt >= tries
    :canceled => @answer is some(answer)
      and answer.job == id
      and answer.word is not :extension
      and job.kind is :work(_)
  }
}

// Whether the batch, or any above it, has been canceled.
pub spec fn State.is_canceled_at(self, name: BatchName) -> Bool {
  decreases name.size

  @is_marked(name) or (name_above(name) is some(parent) and @is_canceled_at(parent))
}

// That batch and all beneath it are now canceled, and no other has joined them.
pub spec fn State.adds_cancellation(self, before: State, top: BatchName) -> Bool {
  every name: BatchName {
    @is_canceled_at(name) == (before.is_canceled_at(name) or is_within(name, top))
  }
}

spec fn is_within(name: BatchName, top: BatchName) -> Bool {
  decreases name.size

  name == top or (name_above(name) is some(parent) and is_within(parent, top))
}

// Whether the batch's own row says that it's canceled.
spec fn State.is_marked(self, name: BatchName) -> Bool {
  @batches.row(name) is some(batch) and batch.stage.is_canceled
}

// ## For the claims about commands, which can't read the tables

pub spec fn State.batch_row(self, name: BatchName) -> Batch? { @batches.row(name) }

pub spec fn State.job_row(self, id: JobId) -> Job? { @jobs.row(id) }

pub spec fn State.delay_end_of(self, id: JobId) -> Moment? {
  if @jobs.row(id)?.progress is some(:delayed(until)) { until } else { none }
}

pub spec fn State.last_issued(self) -> Int { @last_id }

pub spec fn State.takes_members(self, name: BatchName, own_batch: BatchName?) -> Bool {
  @batches.row(name) is some(batch)
    and (batch.stage is :open or (batch.stage is :sealed and own_batch == name))
    and not @is_canceled_at(name)
}

// The batch that waits for a job, which a follow-up doesn't have.
pub spec fn State.batch_of(self, id: JobId) -> BatchName? {
  if @jobs.row(id) is some(job) and job.kind is :work(_) { job.batch } else { none }
}

pub spec fn State.has_canceled_job(self, id: JobId) -> Bool {
  @batch_of(id) is some(name) and @is_canceled_at(name)
}

pub spec fn State.is_waiting_child(
  self,
  id: JobId,
  batch: BatchName,
  tries: Tries,
  message: Message,
) -> Bool {
  @jobs.row(id) is some(job)
    and job.kind == :work(tries)
    and job.batch == batch
    and job.progress is :waiting(_)
    and job.attempt == 0
    and @message_of(id) == message
}

// ## The harm that those rule out

// No job has this id, and no batch is keeping it for a follow-up.
pub spec fn State.is_spent(self, id: JobId) -> Bool {
  Int(id) <= @last_id and not @has_job(id) and every name: BatchName { @reserved_id(name) != id }
}

// A job that has left never comes back, however many changes follow. So no parent is acknowledged
// twice, and no follow-up is queued twice, even if its batch's name is forgotten and used again.
pub proof fn nothing_comes_back(before: State, after: State, id: JobId) {
  require before.is_valid(), after.follows(before)

  claim if before.has_job(id) and not after.has_job(id) { after.is_spent(id) }
  claim if before.is_spent(id) { after.is_spent(id) }
}

// A job whose delay isn't over is left just as it is, unless it's dropped because it was canceled.
// So no worker gets it.
spec fn State.keeps_delays(self, before: State, now: Moment) -> Bool {
  every id: JobId {
    if before.delay_end_of(id) is some(until) and now < until {
      @jobs.row(id) == before.jobs.row(id)
        or (not @has_job(id) and before.batch_of(id) is some(name) and @is_marked(name))
    }
  }
}

// That delivery has been made, and has ended.
spec fn State.is_over(self, receipt: Receipt) -> Bool {
  job = @jobs.row(receipt.job) else return @is_spent(receipt.job)
  receipt.attempt <= job.attempt and not @is_running(receipt)
}

// A worker that has lost a job never holds it again with the same receipt, so it can't settle the
// job or add children in place of the worker that has it now.
pub proof fn no_receipt_comes_back(before: State, after: State, leeway: Leeway, receipt: Receipt) {
  require before.is_valid(), after.keeps_promises(before, leeway)

  claim if before.is_running(receipt) { after.is_running(receipt) or after.is_over(receipt) }
  claim if before.is_over(receipt) { after.is_over(receipt) }
}
