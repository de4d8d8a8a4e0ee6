// Background work that's done a chunk at a time, which is a canceled batch's sweep or a forgotten
// one's purge.
part of state

// A batch has one of these for as long as there may be more to do. Its time is long past, so that
// it's due whatever the clock is set to.
pub data Chore { due: Moment }

pub data ChoreIndexes { due: store.Due }

pub ChoreIndexes is store.Indexes<BatchName, Chore> {
  fn add_keys(edit self, _name: BatchName, chore: Chore) { @due.add(chore.due) }
}

pub type Chores = store.Table<BatchName, Chore, store.InMemory, ChoreIndexes>

fn Chore.new() -> Chore { Chore { due: Moment.epoch() } }

// The rest is due at once, but the store only counts a step as done if its time has changed.
fn Chore.after_chunk(self) -> Chore { Chore { due: @due + 1ms } }
