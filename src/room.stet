// Decides whether there's memory for more work.
//
// Draining takes memory too, since each batch that finishes queues a follow-up, and a job's size
// changes whenever it's delivered, delayed or put back. So new work is refused while there's still
// room for those, and well before the store would refuse it.
import server/config
import ./holds { Hold }
import ./protocol { Command, Step }
import ./record { Record }
import ./state { Quota, State, database }
import ./values { BatchName, Payload, QueueName, Reason }

// These are generous guesses, in bytes. test/growth.py and slow/many_shapes.py check them.
const follow_up_size = 2 << 10  // What finishing a batch adds, with the longest names.
const job_growth = 52           // How much a job with short names may grow before it settles.
const working_size = 2 << 20    // What the store takes besides its rows, while it's busy.
const step_overhead = 256       // What a step adds besides its names and its payload.

// A job's names are short up to this many bytes between them.
const short_names_size = 16

// Copies take up to this many times their `copy_size` until they've been saved, and less with their
// growth after that.
const saving_factor = 3

// The bytes in a request's quota. A server that can't spare the least is too full for a RERUN, and
// the most holds 10,000 of the largest copies. A copy saves less than half of its `copy_size`, so
// a lone RERUN stays within the 64 MiB that one change may save.
const least_quota = 256 << 10
const most_quota = 512 << 20
const lone_quota = 120 << 20

// Whether the command can only move work along or clear it away. A full server still runs those, or
// it could never drain.
pub fn adds_no_work(command: Command) -> Bool { command_size(command) == 0 }

// The room that a command has been given. Keep it until the command is saved or refused.
pub unique type Grant {
  pub readonly fits: Bool,
  pub readonly quota: Quota = Quota { bytes: 0 },
  hold: Hold? = none,
}

pub fn grant_for(command: Command) -> Grant {
  if command is :fail_job(_, delay, _) and delay > 0s { return Grant { fits: may_delay() } }
  if adds_no_work(command) { return Grant { fits: true } }

  // What a RERUN adds isn't known until it runs, so it's told how much there's room for.
  (least, most) = quota_range(command)
  size = command_size(command)
  hold = holds.hold(size + saving_factor * least, size + saving_factor * most, has_room)
  bytes = if hold is some(held) { (held.bytes - size) / saving_factor } else { least }
  Grant { fits: hold is not none, quota: Quota { bytes }, hold }
}

fn quota_range(command: Command) -> (Int, Int) {
  if not command.has_rerun() { return (0, 0) }
  (least_quota, if command is :step(_) { lone_quota } else { most_quota })
}

// Apart from its reason, a record takes no more memory than its job did. So a job can always fail.
pub fn grant_for_reason(reason: Reason) -> Grant {
  if reason.is_empty() { return Grant { fits: true } }
  hold = holds.hold(2 * reason.size, 2 * reason.size, has_room)
  Grant { fits: hold is not none, hold }
}

fn has_room(bytes: Int) -> Bool {
  config.has_memory_for_growth(bytes + reserve(database.state()) + working_size)
}

// The memory that's kept for finishing the work that has been accepted.
fn reserve(state: State) -> Int {
  state.count_unfinished() * follow_up_size
    + state.count_jobs() * job_growth
    + state.total_name_growth()
}

// How much a job may grow besides `job_growth`. Rows that are rewritten out of order leave gaps in
// proportion to their size.
pub fn name_growth(batch: BatchName, queue: QueueName) -> Size {
  2 * max(batch.size + queue.size - short_names_size, 0)
}

// ## An overfull folder
// That's one that holds more than the server would accept, as when an older build filled it. No
// room was kept for delaying its jobs, and what's left is needed for handing them out.

pub shared port Opened = Folder { is_overfull }

// A folder that's overfull when it's opened stays so until new work is accepted, which takes an id.
pub type Folder { overfull_at_id: Int? }

// Call this at startup, when the folder is all that takes memory.
pub fn Folder.measure(state: State) -> Folder {
  // A job that's running or delayed has had part of its growth.
  grown = (state.count_jobs() - state.count_queued()) * job_growth / 2
  if config.has_memory_for_growth(reserve(state) - grown) { return Folder { overfull_at_id: none } }

  Log.line("the data holds more than this server would accept, so RETRY may be refused")
  Folder { overfull_at_id: state.count_ids() }
}

fn Folder.is_overfull(self, ids: Int) -> Bool { @overfull_at_id == ids }

fn may_delay() -> Bool {
  not Opened.is_overfull(database.state().count_ids()) or config.has_memory_for_growth()
}

// ## The sizes of requests

fn command_size(command: Command) -> Int {
  match command {
    :step(step) => step_size(step)
    :group(steps) | :ack(_, steps) => steps.sum(step => step_size(step))
    :cancel(_) | :forget(_) | :take_job(..) | :extend(..) | :fail_job(..) => 0
  }
}

// A name is kept in a row and in up to three indexes, and a long row may take twice its size.
fn step_size(step: Step) -> Int {
  match step {
    :open(batch, _, queue) => step_overhead + 5 * (batch.size + queue.size) + follow_up_size
    :on(batch, _, queue, payload) => job_size(batch, queue, payload)
    :add(batch, queue, _, payload) =>
      job_size(batch, queue, payload) + job_growth + name_growth(batch, queue)
    :seal(_) => 0
    :rerun(..) => step_overhead
  }
}

fn job_size(batch: BatchName, queue: QueueName, payload: Payload) -> Int {
  step_overhead + 5 * (batch.size + queue.size) + 2 * payload.size
}

// A copy adds a job, and writes its record again.
pub fn copy_size(source: BatchName, record: Record, payload: Payload, target: BatchName) -> Int {
  reason_size = if record.cause is :reported(reason) { reason.size } else { 0 }
  job_size(target, record.queue, payload) + step_overhead + 2 * (source.size + reason_size)
}
