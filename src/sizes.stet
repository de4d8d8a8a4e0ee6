// Estimates how much memory work takes, in bytes. These are generous guesses, which
// test/every_state_when_full.py and slow/many_shapes.py check.
import ./protocol { Command, Step }
import ./record { Record }
import ./values { BatchName, Payload, QueueName, Reason }

pub const follow_up_size = 2 << 10  // What finishing a batch adds, with the longest names.
pub const job_growth = 52           // How much a job with short names may grow before it settles.
const step_overhead = 256           // What a step adds besides its names and its payload.

// A job's names are short up to this many bytes between them.
const short_names_size = 16

// The store may take twice a long row's size to hold it (stet doc SERVER-DEFAULTS.memory).
const long_row_factor = 2

// How much a job may grow besides `job_growth`. Rows that are rewritten out of order leave gaps in
// proportion to their size.
//
// Careful: this feeds an index of the saved jobs, `JobIndexes.name_growth`, so saved/ has a copy of
// it. A change here, or to `short_names_size`, needs `stet accept`. It also applies to the jobs in
// every existing data folder, which may then be overfull.
pub fn name_growth(batch: BatchName, queue: QueueName) -> Size {
  2 * max(batch.size + queue.size - short_names_size, 0)
}

// What a command's steps add. That leaves out a RERUN's copies, and the reason of a FAIL or a
// RETRY.
pub fn command_size(command: Command) -> Int {
  match command {
    :step(step) => step_size(step)
    :group(steps) | :ack(_, steps) => steps.sum(step => step_size(step))
    :cancel(_) | :forget(_) | :take_job(..) | :extend(..) | :fail_job(..) => 0
  }
}

// A name is kept in a row, which may be long, and in up to three indexes.
fn step_size(step: Step) -> Int {
  match step {
    :open(batch, _, queue) => step_overhead + 5 * (batch.size + queue.size) + follow_up_size
    :on(batch, _, queue, payload) => job_size(batch, queue, payload)
    :add(batch, queue, _, payload) =>
      job_size(batch, queue, payload) + job_growth + name_growth(batch, queue)
    :seal(_) => 0
    :rerun(..) => step_overhead
  }
}

fn job_size(batch: BatchName, queue: QueueName, payload: Payload) -> Int {
  step_overhead + 5 * (batch.size + queue.size) + long_row_factor * payload.size
}

// A reason is kept in its record's row, which it may make long.
pub fn reason_size(reason: Reason) -> Int { long_row_factor * reason.size }

// A copy adds a job, and writes its record again.
pub fn copy_size(source: BatchName, record: Record, payload: Payload, target: BatchName) -> Int {
  cause_size = if record.cause is :reported(reason) { reason_size(reason) } else { 0 }
  record_size = step_overhead + long_row_factor * source.size + cause_size
  job_size(target, record.queue, payload) + record_size
}
