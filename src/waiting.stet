// Keeps the workers that are waiting for a job in line, so that a new job wakes only one of them.
import server/listener
import server/waiters
import ./reply { Reply }
import ./state { database }
import ./values { QueueName }

pub shared port Workers = Lines { answer, wake }

pub type Lines { waiters: waiters.Waiters = waiters.Waiters.new() }

pub fn Lines.new() -> Lines { Lines {} }

fn Lines.answer(edit self, query: waiters.Query, job_count: Size) -> waiters.Reply {
  @waiters.answer(query, _ => job_count)
}

fn Lines.wake(edit self, queue: Str, job_count: Size) { @waiters.wake(queue, job_count) }

// Call this once a change that queued jobs is saved. Without it, as when a lease runs out, a worker
// finds the job within a second.
pub fn announce(queue: QueueName) {
  Workers.wake(queue, database.state().estimate_queued_in(queue))
}

// Calls `try_take` when the queue has a job for this worker, until it returns a reply or the time
// is up.
pub fn take_in_turn(
  edit connection: listener.Connection,
  queue: QueueName,
  patience: Duration,
  try_take: concurrent fn() -> Reply?,
) -> Reply? {
  waiters.wait_in_queue(
    edit connection,
    [queue.bytes],
    patience,
    waiters.WaitOptions {},
    query => Workers.answer(query, database.state().estimate_queued_in(queue)),
    _ => try_take(),
  )
}
