// Tracks whether the data folder holds more than the server would accept, as when an older build
// filled it. No room was kept for delaying its jobs, and what's left is needed for handing them
// out.
import server/config
import ./sizes
import ./state { State, database }

pub shared port Opened = Folder { is_overfull }

// A folder that's overfull when it's opened stays so until new work is accepted, which takes an id.
pub type Folder { overfull_at_id: Int? }

// Call this at startup, when the folder is all that takes memory.
pub fn Folder.measure(state: State) -> Folder {
  // A job that's running or delayed has already had part of the growth that's reserved for it, and
  // counting that twice would make a folder that this server filled seem overfull. Half is a
  // generous guess at that part: at startup a small job measures about 7 bytes more if it's
  // running, and 18 if it's delayed. The other half stays reserved, since it may be rewritten
  // again.
  grown = (state.count_jobs() - state.count_queued()) * sizes.job_growth / 2
  if config.has_memory_for_growth(state.reserved_memory() - grown) {
    return Folder { overfull_at_id: none }
  }

  Log.line("the data holds more than this server would accept, so RETRY may be refused")
  Folder { overfull_at_id: state.last_id }
}

fn Folder.is_overfull(self, last_id: Int) -> Bool { @overfull_at_id == last_id }

pub fn may_delay() -> Bool {
  not Opened.is_overfull(database.state().last_id) or config.has_memory_for_growth()
}
