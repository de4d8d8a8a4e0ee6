// Holds memory for each request that adds data, until it's saved or refused. Requests that arrive
// together would otherwise all count on the same free memory.
import semaphore
import tasks

pub shared port Holds = Ledger { total, add, release }

// Requests get their holds one at a time, so that small ones can't keep a large one waiting.
pub shared port Gate = semaphore.Semaphore

const released = tasks.Notify.new()

pub unique type Hold { id: Int, pub readonly bytes: Int } cleanup Holds.release(id)

pub type Ledger { bytes_by_id: Map<Int, Int> = Map(), total_bytes: Int = 0, last_id: Int = 0 }

pub fn Ledger.new() -> Ledger { Ledger {} }

fn Ledger.total(self) -> Int { @total_bytes }

fn Ledger.add(edit self, bytes: Int) -> Hold {
  @last_id += 1
  @bytes_by_id[@last_id] = bytes
  @total_bytes += bytes
  Hold { id: @last_id, bytes }
}

fn Ledger.release(edit self, id: Int) {
  @total_bytes -= @bytes_by_id.swap_remove(id) else return
  released.wake_all()
}

// Holds `most` bytes, or else about as many as there's room for. Returns none if that's under
// `least`. A hold is a generous guess, so this waits for the others to end before it takes less.
pub fn hold(least: Int, most: Int, fits: nonblocking fn(Int) -> Bool) -> Hold? {
  semaphore.with_permit(Gate, () => {
    _ = released.wait_until(() => Holds.total() == 0 or fits(Holds.total() + most))
    var bytes = most
    while not fits(Holds.total() + bytes) {
      if bytes == least { return none }
      bytes = max(least, bytes - bytes.ceil_div(8))
    }

    Holds.add(bytes)
  }) catch _ {
    none
  }
}
