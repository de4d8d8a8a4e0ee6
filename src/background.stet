// The work that no request asks for: ending leases and delays, and carrying sweeps and purges
// through.
import tasks
import server/jobs
import server/rules
import server/saved_state
import ./state { State, database, usual_chunk_size }
import ./values { BatchName }
import ./waiting

const delay_check_period = 500ms  // A job has two seconds to join its queue.

pub fn run() {
  _ = tasks.all(expire_leases, end_delays, sweep_canceled_batches, purge_forgotten_records)
}

fn expire_leases() {
  jobs.when_due(
    database,
    state => state.lease_ends(),
    (state, tx, id) => {
      tx.allow_when_full()
      state.expire_lease(id)
    },
  )
}

// This doesn't use `jobs.when_due`, whose steps may run out of order.
fn end_delays() {
  while tasks.sleep(delay_check_period) is :woke {
    tasks.isolated(end_due_delays) catch failure {
      if not tasks.is_canceled() { Log.line("can't end delays: {failure}") }
    }
  }
}

fn end_due_delays() {
  // A change's time is rounded down, so it may be up to a millisecond behind the clock.
  while database.state().has_ended_delay(Clock.now() - 1ms) {
    fed_queues = database.change(rules.no_caller(), (state, tx) => {
      tx.allow_when_full()
      before = copy state
      state.end_delays(tx.now, usual_chunk_size)
      state.queues_fed_since(before)
    })

    for queue in fed_queues { waiting.announce(queue) }
  }
}

fn sweep_canceled_batches() {
  jobs.when_due(
    database,
    state => state.due_sweeps(),
    (state, tx, top) => {
      tx.allow_when_full()
      state.sweep(top, usual_chunk_size)
    },
  )
}

fn purge_forgotten_records() {
  jobs.when_due(database, state => state.due_purges(), purge_chunk)
}

// FORGET calls this before it replies, so that the client's next request can use the memory of the
// batch's records. If it fails, they're still forgotten, and the rest are purged in the background.
pub fn finish_purges(top: BatchName) {
  while database.state().next_purge(top) is some(name) {
    database.change(
      rules.no_caller(),
      (state, tx) => purge_chunk(edit state, edit tx, name),
    ) catch failure {
      return Log.line("can't purge forgotten records: {failure}")
    }
  }
}

fn purge_chunk(edit state: State, edit tx: saved_state.Tx, name: BatchName) {
  tx.allow_when_full()
  _ = state.purge(name, usual_chunk_size)
}
