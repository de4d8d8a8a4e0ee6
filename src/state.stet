// The stored tables, and the changes that can be made to them. A change edits a draft, which is
// discarded if it fails, so a method doesn't have to undo its earlier edits.
part state/batches, state/jobs, state/delays, state/canceling, state/records, state/rerunning
part state/forgetting, state/chores, state/progress, state/rules
part state/promises, state/counting, state/recording, state/lemmas

import xxh
import server/saved_state
import server/store
import ./batch { Batch, Tally }
import ./job { Ending, Job, JobId, Kind, Receipt, Verdict, work_label }
import ./record { Cause, Record, RecordKey }
import ./rejection { Rejection }
import ./sizes
import ./values { Allowance, BatchName, Payload, QueueName, Tries, name_above, parent_of, path_of }

// About how many jobs or batches one change clears away. Other writes wait for it, and it has to
// fit in what a full server has to spare.
pub type ChunkSize = Int where 1 <= it
pub const usual_chunk_size: ChunkSize = 100

data BatchIndexes {
  child_of: store.Index<Text>,       // by its parent's name, which is empty at the top level
  unfinished_in: store.Index<Text>,  // the same, until it finishes
  active_path: store.Index<Text>,    // by its path, while it's open or sealed
}

BatchIndexes is store.Indexes<BatchName, Batch> {
  fn add_keys(edit self, name: BatchName, batch: Batch) {
    parent: Text = parent_of(name) else ""
    @child_of.add(parent)
    if not batch.stage.is_finished { @unfinished_in.add(parent) }
    if batch.stage is :open | :sealed { @active_path.add(path_of(name)) }
  }
}

// The first two leave out follow-ups.
data JobIndexes {
  waiting_path: store.Index<Text>,       // by its batch's path, while it waits or is delayed
  running_path: store.Index<Text>,       // by its batch's path, while it runs
  waiting_in: store.Index<(Text, Int)>,  // by its queue's key and its turn
  delay_end: store.Index<Moment>,
  lease_end: store.Due,
  name_growth: store.Index<Int>,  // all under 0, for their total
}

JobIndexes is store.Indexes<JobId, Job> {
  fn add_keys(edit self, _id: JobId, job: Job) {
    if job.member_of() is some(batch) {
      match job.progress {
        :waiting(_) | :delayed(_) => @waiting_path.add(path_of(batch))
        :running(_) => @running_path.add(path_of(batch))
      }
    }

    match job.progress {
      :waiting(turn) => @waiting_in.add((key_of(job.queue), turn))
      :running(lease_end) => @lease_end.add(lease_end)
      :delayed(until) => @delay_end.add(until)
    }

    growth = sizes.name_growth(job.batch, job.queue)
    if growth > 0 { @name_growth.add_amount(0, growth) }
  }
}

// A long name is hashed, so that a job takes about as much memory in its queue as out of it.
fn key_of(queue: QueueName) -> Text {
  if queue.size <= 16 { queue } else { "#{xxh.xxh64(queue).hex(16)}" }
}

type Records = store.Table<RecordKey, Record>

pub type State {
  batches: store.Table<BatchName, Batch, store.InMemory, BatchIndexes> = store.Table(),
  jobs: store.Table<JobId, Job, store.InMemory, JobIndexes> = store.Table(),
  pub readonly sweeps: Chores = store.Table(),

  // A record moves from one of these to the other when its job is copied. With an index instead, a
  // record could take more memory than its job did, and a full server couldn't save it.
  uncopied: Records = store.Table(),
  copied: Records = store.Table(),
  purges: Chores = store.Table(),

  // These are kept apart, so that they aren't written again whenever a job changes. A follow-up's
  // is saved when it's registered, and the key has the label of its Kind to tell a batch's two
  // apart. A failed job's stays for as long as its record does.
  payloads: store.Table<(JobId, Text), Payload> = store.Table(),

  pub readonly last_id: Int = 0,
  last_turn: Int = 0,
}

pub State is store.Tables

pub const database = saved_state.Database<State>.new()

pub fn State.new() -> State { State {} }

// The bytes that are kept for finishing the work that has been accepted.
pub fn State.reserved_memory(self) -> Int {
  @batches.all_by(it => it.unfinished_in).count() * sizes.follow_up_size
    + @count_jobs() * sizes.job_growth
    + @jobs.sum_by(it => it.name_growth, 0)
}

fn State.new_id(edit self) -> JobId {
  @last_id += 1
  JobId(@last_id)
}

fn State.next_turn(edit self) -> Int {
  @last_turn += 1
  @last_turn
}
