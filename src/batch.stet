// One batch, and the rules for changing it. Other modules can't write its fields.
import server/store
import ./job { Ending, JobId, Verdict }
import ./rejection { Rejection }
import ./values { Allowance, QueueName }

// A batch is `canceling` from when it's canceled until everything beneath it has settled.
pub table Stage | is_finished: Bool | is_canceled: Bool {
  open          | false             | false
  sealed        | false             | false
  canceling     | false             | true
  succeeded     | true              | false
  failed        | true              | false
  canceled      | true              | true
}

// Counts the jobs that have settled in a batch, and in those of its nested batches that have
// finished.
pub data Tally {
  succeeded: Size = 0,
  failed: Size = 0,
  canceled: Size = 0,
  canceled_batches: Size = 0,
}

// What counts against a batch's allowance. A canceled nested batch counts too, since it may have
// been cut short before all of its jobs were added.
pub fn Tally.failures(self) -> Int { @failed + @canceled + @canceled_batches }

pub fn Tally.plus(self, other: Tally) -> Tally {
  Tally {
    succeeded: @succeeded + other.succeeded,
    failed: @failed + other.failed,
    canceled: @canceled + other.canceled,
    canceled_batches: @canceled_batches + other.canceled_batches,
  }
}

pub type Batch {
  pub readonly stage: Stage = :open,
  pub readonly allowance: Allowance,
  pub readonly tally: Tally = Tally {},

  // The id is set aside when the batch opens, and both follow-ups share it. So the queues can never
  // hold more than one of them.
  pub readonly follow_up_id: JobId,
  pub readonly success_queue: QueueName,
  pub readonly failure_queue: QueueName,
}
  // A batch is never called a success with more failures than it tolerates, nor failed with fewer.
  claim if @stage is :succeeded { @tally.failures() <= @allowance }
  claim if @stage is :failed { @tally.failures() > @allowance }

  // There's one way to finish, and no way back.
  claim every method except [try_finish] { @stage.is_finished == (old self).stage.is_finished }

pub Batch is store.Row

pub fn Batch.new(allowance: Allowance, queue: QueueName, follow_up_id: JobId) -> Batch {
  Batch { allowance, follow_up_id, success_queue: queue, failure_queue: queue }
}

// The same batch, except that it may have been canceled.
pub spec fn Batch.is_view_of(self, stored: Batch) -> Bool {
  self == stored
    or (stored.stage is :open | :sealed and self == Batch { ..stored, stage: :canceling })
}

pub fn Batch.check_open(self) {
  match @stage {
    :open => {}
    :sealed => fail Rejection.sealed
    :canceling | :canceled => fail Rejection.canceled
    :succeeded | :failed => fail Rejection.finished
  }
}

// A sealed batch still takes children from its own running jobs, since it can't finish before they
// do.
pub fn Batch.check_takes_members(self, is_from_own_job: Bool) {
  if not (is_from_own_job and @stage is :sealed) { @check_open() }
}

pub fn Batch.queue_for(self, verdict: Verdict) -> QueueName {
  match verdict {
    :success => @success_queue
    :failure => @failure_queue
  }
}

pub fn Batch.set_queue(edit self, verdict: Verdict, queue: QueueName) {
  @check_open()
  match verdict {
    :success => @success_queue = queue
    :failure => @failure_queue = queue
  }
}

// Sealing a batch again does nothing, so that a producer can safely retry.
pub fn Batch.seal(edit self) {
  if @stage.is_canceled { fail Rejection.canceled }
  if @stage is :open { @stage = :sealed }
}

pub fn Batch.cancel(edit self) {
  require not @stage.is_finished

  @stage = :canceling
}

pub fn Batch.count_job(edit self, ending: Ending) {
  require not @stage.is_finished
  require (ending is :canceled) == @stage.is_canceled

  match ending {
    :succeeded => @tally.succeeded += 1
    :failed => @tally.failed += 1
    :canceled => @tally.canceled += 1
  }
}

// Call this once for each nested batch, when it finishes.
pub fn Batch.count_nested(edit self, nested: Batch) {
  require not @stage.is_finished

  // No job is lost from the count, or counted twice.
  claim @tally.succeeded == old @tally.succeeded + nested.tally.succeeded
  claim @tally.failed == old @tally.failed + nested.tally.failed
  claim @tally.canceled == old @tally.canceled + nested.tally.canceled

  // A nested batch can't fail or be canceled without using up some of its parent's allowance.
  claim if nested.stage is :failed | :canceled { @tally.failures() > old @tally.failures() }

  @tally = @tally.plus(nested.tally)
  if nested.stage is :canceled { @tally.canceled_batches += 1 }
}

// Finishes the batch if its time has come, and then returns which follow-up to queue. Its members
// are the jobs and batches directly in it.
pub fn Batch.try_finish(edit self, unsettled_members: Size) -> Verdict? {
  // A batch finishes exactly when it's closed and has no unsettled member, and never a second time.
  claim (result is not none) == (old @stage is :sealed | :canceling and unsettled_members == 0)
  claim if result is none { identical(self, old self) } else { @stage.is_finished }
  claim identical(self, Batch { ..old self, stage: @stage })

  // The allowance chooses the follow-up, unless the batch was canceled.
  claim if result is some(verdict) {
    lost = @tally.failed + @tally.canceled + @tally.canceled_batches
    (verdict is :success) == (old @stage is :sealed and lost <= @allowance)
      and (verdict is :success) == (@stage is :succeeded)
      and (old @stage is :canceling) == (@stage is :canceled)
  }

  if unsettled_members > 0 { return none }
  @stage = match @stage {
    :sealed => if @tally.failures() <= @allowance { :succeeded } else { :failed }
    :canceling => :canceled
    :open | :succeeded | :failed | :canceled => return none
  }

  if @stage is :succeeded { :success } else { :failure }
}
