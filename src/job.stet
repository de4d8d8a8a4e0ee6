// One job, and the rules for delivering it. Other modules can't write its fields.
import server/store
import ./values { BatchName, QueueName, Tries }

pub type JobId = distinct Int

// Names one delivery of a job. A job's attempts count from 1.
pub data Receipt { job: JobId, attempt: Size }

// Which of its two follow-ups a batch has earned.
pub type Verdict = success | failure

// A follow-up is delivered like any other job, but isn't a member of the batch that it's about, and
// never runs out of tries.
pub type Kind = work(tries: Tries) | follow_up(Verdict)

pub const work_label = "work"

// A label is saved in the key of its job's payload, so changing one would lose those payloads.
pub fn Kind.label(self) -> Str {
  match self {
    :work(_) => work_label
    :follow_up(verdict) => verdict.name
  }
}

// How a job settled.
pub type Ending = succeeded | failed | canceled

// The job with the lowest turn is at the front of its queue. A delayed job has to be no larger than
// a running one, or the fullest server would accept FAIL and refuse RETRY.
pub type Progress = waiting(turn: Int) | running(lease_end: Moment) | delayed(until: Moment)

// A job that hasn't settled. When one does, its row is removed. Unless it's a follow-up, it's then
// counted in its batch, and leaves a Record if it failed.
pub type Job {
  pub readonly kind: Kind,
  pub readonly batch: BatchName,
  pub readonly queue: QueueName,
  pub readonly attempt: Size = 0,
  pub readonly progress: Progress,
}

pub Job is store.Row

pub fn Job.new(kind: Kind, batch: BatchName, queue: QueueName, turn: Int) -> Job {
  Job { kind, batch, queue, progress: :waiting(turn) }
}

// Returns the batch that waits for this job.
pub fn Job.member_of(self) -> BatchName? {
  if @kind is :work(_) { @batch } else { none }
}

pub fn Job.is_held_by(self, attempt: Size) -> Bool {
  @progress is :running(_) and @attempt == attempt
}

pub fn Job.start(edit self, lease_end: Moment) {
  require @progress is :waiting(_)

  @attempt += 1
  @progress = :running(lease_end)
}

pub fn Job.extend(edit self, lease_end: Moment) {
  require @progress is :running(_)

  @progress = :running(lease_end)
}

pub fn Job.has_tries_left(self) -> Bool {
  match @kind {
    :work(tries) => @attempt < tries
    :follow_up(_) => true
  }
}

pub fn Job.requeue(edit self, turn: Int) {
  require @has_tries_left()

  @progress = :waiting(turn)
}

pub fn Job.delay(edit self, until: Moment) {
  require @has_tries_left()

  @progress = :delayed(until)
}

pub fn Job.end_delay(edit self, now: Moment, turn: Int) {
  require @progress is :delayed(until) and until <= now

  @progress = :waiting(turn)
}
