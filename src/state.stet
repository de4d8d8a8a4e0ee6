// The stored tables, and the changes that can be made to them. A change edits a draft, which is
// discarded if it fails, so a method doesn't have to undo its earlier edits.
import server/saved_state
import server/store
import ./batch { Batch, Tally }
import ./job { Ending, Job, JobId, Kind, Receipt, Verdict }
import ./rejection { Rejection }
import ./values { Allowance, BatchName, Payload, QueueName, Tries, parent_of }

// A batch is indexed by its parent's name, which is empty at the top level.
data BatchIndexes { child_of: store.Index<Text>, unfinished_in: store.Index<Text> }

BatchIndexes is store.Indexes<BatchName, Batch> {
  fn add_keys(edit self, name: BatchName, batch: Batch) {
    parent: Text = parent_of(name) else ""
    @child_of.add(parent)
    if not batch.stage.is_finished { @unfinished_in.add(parent) }
  }
}

data JobIndexes {
  member_of: store.Index<Text>,
  running_in: store.Index<Text>,
  waiting_in: store.Index<(QueueName, Int)>,
  lease_end: store.Due,
}

JobIndexes is store.Indexes<JobId, Job> {
  fn add_keys(edit self, _id: JobId, job: Job) {
    if job.kind is :work(_) {
      @member_of.add(job.batch)
      if job.progress is :running(_) { @running_in.add(job.batch) }
    }

    match job.progress {
      :waiting(turn) => @waiting_in.add((job.queue, turn))
      :running(lease_end) => @lease_end.add(lease_end)
    }
  }
}

pub type State {
  batches: store.Table<BatchName, Batch, store.InMemory, BatchIndexes> = store.Table(),
  jobs: store.Table<JobId, Job, store.InMemory, JobIndexes> = store.Table(),

  // These are kept apart, so that they aren't written again whenever a job changes. A follow-up's
  // is saved when it's registered, and the key has the label of its Kind to tell a batch's two
  // apart.
  payloads: store.Table<(JobId, Text), Payload> = store.Table(),

  last_id: Int = 0,
  last_turn: Int = 0,
}

pub State is store.Tables

pub State is saved_state.Stored {
  fn rules(_before: State, _after: State, edit _tx: saved_state.Tx) {}
}

pub const database = saved_state.Database<State>.new()

pub fn State.new() -> State { State {} }

// ## Batches

// `own_batch`, here and in add_job, is the batch of the job that's being acknowledged, if any.
pub fn State.open_batch(
  edit self,
  name: BatchName,
  allowance: Allowance,
  queue: QueueName,
  own_batch: BatchName?,
) {
  if @batches.has(name) { fail Rejection.exists }
  if parent_of(name) is some(parent) { @batch(parent).check_takes_members(own_batch == parent) }
  id = @new_id()
  @batches.insert(name, Batch(allowance, queue, id))
  for verdict in Verdict.all { @payloads.insert((id, verdict.name), "") }
}

pub fn State.set_follow_up(
  edit self,
  name: BatchName,
  verdict: Verdict,
  queue: QueueName,
  payload: Payload,
) {
  var batch = @batch(name)
  batch.set_queue(verdict, queue)
  @payloads.put((batch.follow_up_id, verdict.name), payload)
  @batches.put(name, batch)
}

pub fn State.seal(edit self, name: BatchName) {
  var batch = @batch(name)
  batch.seal()
  @batches.put(name, batch)
  @finish_if_settled(name)
}

// Cancels a batch and every unfinished batch beneath it. Their waiting jobs are dropped at once,
// but their running ones are waited for, so that a follow-up doesn't clean up under a worker.
pub fn State.cancel(edit self, top: BatchName) {
  stage = @batch(top).stage
  if stage.is_canceled { return }
  if stage.is_finished { fail Rejection.finished }

  // From the top down, so that a sealed batch is canceled before its last member's end can finish
  // it.
  for name in @subtree(top) {
    var batch = @batches.get(name) else panic("a listed batch exists")
    if batch.stage.is_finished { continue }
    batch.cancel()
    for id in @jobs.all_with_key(it => it.member_of, name).keys() {
      job = @jobs.get(id) else panic("an indexed job exists")
      if job.progress is :running(_) { continue }
      @remove_job(id, job)
      batch.count_job(:canceled)
    }

    @batches.put(name, batch)
    @finish_if_settled(name)
  }
}

// Returns the names of a batch and of all those beneath it, in order.
fn State.subtree(self, top: BatchName) -> List<BatchName> {
  [top] + @batches.all().with_prefix("{top}/").keys()
}

// Finishes the batch if its time has come, and then each batch above it that was only waiting for
// that.
fn State.finish_if_settled(edit self, lowest: BatchName) {
  var name = lowest
  loop {
    var batch = @batches.get(name) else panic("the batch exists")
    verdict = batch.try_finish(@unsettled_members(name)) else return
    @batches.put(name, batch)
    @queue_follow_up(name, batch, verdict)

    name = parent_of(name) else return
    var parent = @batches.get(name) else panic("a batch's parent exists")
    parent.count_nested(batch)
    @batches.put(name, parent)
  }
}

fn State.unsettled_members(self, name: BatchName) -> Int {
  @jobs.count_by(it => it.member_of, name) + @batches.count_by(it => it.unfinished_in, name)
}

fn State.queue_follow_up(edit self, name: BatchName, batch: Batch, verdict: Verdict) {
  id = batch.follow_up_id
  @jobs.insert(id, Job(:follow_up(verdict), name, batch.queue_for(verdict), @next_turn()))
  for unused in Verdict.all {
    if unused != verdict { @payloads.remove((id, unused.name)) }
  }
}

pub fn State.batch(self, name: BatchName) -> Batch {
  @batches.get(name) else fail Rejection.missing
}

// ## Jobs

pub data Delivery { id: JobId, job: Job, payload: Payload }

pub fn State.add_job(
  edit self,
  batch: BatchName,
  queue: QueueName,
  tries: Tries,
  payload: Payload,
  own_batch: BatchName?,
) {
  @batch(batch).check_takes_members(own_batch == batch)
  id = @new_id()
  kind = Kind.work(tries)
  @jobs.insert(id, Job(kind, batch, queue, @next_turn()))
  @payloads.insert((id, kind.label()), payload)
}

pub fn State.count_waiting(self, queue: QueueName) -> Size {
  @jobs.all_by(it => it.waiting_in).under(queue).count()
}

// Returns the queues that jobs have joined since `before`, a copy from earlier in this change.
pub fn State.queues_fed_since(self, before: State) -> Set<QueueName> {
  var queues = Set<QueueName>()
  _ = @jobs.all_changes(before.jobs, (_, _, changed) => {
    if changed is some(job) and job.progress is :waiting(_) { queues.add(job.queue) }
    true
  })

  queues
}

// Leases the job at the front of a queue.
pub fn State.take_job(edit self, queue: QueueName, lease_end: Moment) -> Delivery? {
  id = try @jobs.all_by(it => it.waiting_in).under(queue).limit(1).keys().first()
  var job = @jobs.get(id) else panic("an indexed job exists")
  job.start(lease_end)
  @jobs.put(id, job)
  payload = @payloads.get((id, job.kind.label())) else panic("every job has a payload")
  Delivery { id, job, payload }
}

pub fn State.extend_lease(edit self, receipt: Receipt, lease_end: Moment) {
  var job = @held_job(receipt)
  job.extend(lease_end)
  @jobs.put(receipt.job, job)
}

pub fn State.is_canceled(self, job: Job) -> Bool {
  name = job.member_of() else return false
  (@batches.get(name) else panic("an unsettled job's batch exists")).stage.is_canceled
}

pub fn State.acknowledge(edit self, receipt: Receipt) -> Ending {
  job = @held_job(receipt)
  ending: Ending = if @is_canceled(job) { :canceled } else { :succeeded }
  @settle(receipt.job, job, ending)
  ending
}

// Returns none if the job went to the back of its queue for another try.
pub fn State.fail_job(edit self, receipt: Receipt) -> Ending? {
  var job = @held_job(receipt)
  if job.has_tries_left() and not @is_canceled(job) {
    job.requeue(@next_turn())
    @jobs.put(receipt.job, job)
    return none
  }

  ending: Ending = if @is_canceled(job) { :canceled } else { :failed }
  @settle(receipt.job, job, ending)
  ending
}

pub fn State.lease_ends(self) -> store.Times<JobId> { @jobs.times(it => it.lease_end) }

// A lease that runs out counts as a failed try.
pub fn State.expire_lease(edit self, id: JobId) {
  job = @jobs.get(id) else panic("a job whose lease is due exists")
  _ = @fail_job(Receipt { job: id, attempt: job.attempt }) catch _ {
    panic("a job whose lease is due is running")
  }
}

fn State.settle(edit self, id: JobId, job: Job, ending: Ending) {
  @remove_job(id, job)
  if job.kind is :follow_up(_) { return }

  var batch = @batches.get(job.batch) else panic("an unsettled job's batch exists")
  batch.count_job(ending)
  @batches.put(job.batch, batch)
  @finish_if_settled(job.batch)
}

fn State.remove_job(edit self, id: JobId, job: Job) {
  @jobs.remove(id)
  @payloads.remove((id, job.kind.label()))
}

pub fn State.held_job(self, receipt: Receipt) -> Job {
  job = @jobs.get(receipt.job) else fail Rejection.gone
  if not job.is_held_by(receipt.attempt) { fail Rejection.stale }
  job
}

fn State.new_id(edit self) -> JobId {
  @last_id += 1
  JobId(@last_id)
}

fn State.next_turn(edit self) -> Int {
  @last_turn += 1
  @last_turn
}

// ## Progress

// Counts every job beneath a batch, at any depth.
pub data Report { waiting: Int, running: Int, tally: Tally }

pub fn State.report(self, name: BatchName) -> Report {
  // A nested batch that has finished is already in its parent's tally.
  var tally = @batch(name).tally
  @batches.with_prefix("{name}/", (_, nested) => {
    if not nested.stage.is_finished { tally = tally.plus(nested.tally) }
  })

  running = @count_jobs_beneath(name, it => it.running_in)
  Report { waiting: @count_jobs_beneath(name, it => it.member_of) - running, running, tally }
}

fn State.count_jobs_beneath(
  self,
  name: BatchName,
  index: pure fn(JobIndexes) -> store.Index<Text>,
) -> Int {
  @jobs.count_by(index, name) + @jobs.all_by(index).with_prefix("{name}/").count()
}

// Returns the batches directly in `parent`, in the order of their names.
pub fn State.children(
  self,
  parent: BatchName?,
  after: BatchName?,
  limit: Int,
) -> List<(BatchName, Batch)> {
  @batches.all_with_key(it => it.child_of, parent else "").after(after).limit(limit).to_list()
}
