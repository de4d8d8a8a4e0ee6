// The stored tables, and the changes that can be made to them. A change edits a draft, which is
// discarded if it fails, so a method doesn't have to undo its earlier edits.
import server/saved_state
import server/store
import ./batch { Batch }
import ./rejection { Rejection }
import ./values { Allowance, BatchName, QueueName }

pub type State { batches: store.Table<BatchName, Batch> = store.Table() }

pub State is store.Tables

pub State is saved_state.Stored {
  fn rules(_before: State, _after: State, edit _tx: saved_state.Tx) {}
}

pub const database = saved_state.Database<State>.new()

pub fn State.new() -> State { State {} }

// ## Batches

pub fn State.open_batch(edit self, name: BatchName, allowance: Allowance, queue: QueueName) {
  if @batches.has(name) { fail Rejection.exists }
  @batches.insert(name, Batch(allowance, queue))
}
