// batches --listen HOST:PORT [--data DIR]
//
// A job server with nested batches and follow-up messages. README.md describes its protocol.
import cli
import net
import semaphore
import system
import tasks
import server/jobs
import server/listener
import server/rules
import server/saved_state
import ./holds
import ./overfull
import ./state { database, usual_chunk_size }
import ./talk
import ./waiting

const delay_check_period = 500ms  // A job has two seconds to join its queue.

data Options is cli.Cli {
  listen: net.Address,  // where clients connect
  data: cli.File?,      // the folder that holds the jobs and batches (data by default)
}

fn expire_leases() {
  jobs.when_due(
    database,
    state => state.lease_ends(),
    (state, tx, id) => {
      tx.allow_when_full()
      state.expire_lease(id)
    },
  )
}

// This doesn't use `jobs.when_due`, whose steps may run out of order.
fn end_delays() {
  while tasks.sleep(delay_check_period) is :woke {
    tasks.isolated(end_due_delays) catch failure {
      if not tasks.is_canceled() { Log.line("can't end delays: {failure}") }
    }
  }
}

fn end_due_delays() {
  // A change's time is rounded down, so it may be up to a millisecond behind the clock.
  while database.state().has_ended_delay(Clock.now() - 1ms) {
    fed_queues = database.change(rules.no_caller(), (state, tx) => {
      tx.allow_when_full()
      before = copy state
      state.end_delays(tx.now, usual_chunk_size)
      state.queues_fed_since(before)
    })

    for queue in fed_queues { waiting.announce(queue) }
  }
}

fn sweep_canceled_batches() {
  jobs.when_due(
    database,
    state => state.due_sweeps(),
    (state, tx, top) => {
      tx.allow_when_full()
      state.sweep(top, usual_chunk_size)
    },
  )
}

fn purge_forgotten_records() {
  jobs.when_due(
    database,
    state => state.due_purges(),
    (state, tx, name) => {
      tx.allow_when_full()
      _ = state.purge(name, usual_chunk_size)
    },
  )
}

fn run_listener(address: net.Address) {
  has_listened = listener.serve(
    address.host,
    address.port,
    talk.options,
    port => Console.line("listening on {address.line_with_port(port)}"),
    connection => talk.handle_connection(edit connection),
    talk.send_goodbye,
    background: () => {
      _ = tasks.all(expire_leases, end_delays, sweep_canceled_batches, purge_forgotten_records)
    },
  )
  if not has_listened { tasks.quit(1) }
}

// The exit code is 2 for a bad option, 3 if the data is in use, 4 if it's damaged, and 1 for any
// other failure.
fn main() {
  system.private_file_modes()  // so that this machine's other users can't read what it saves
  options = cli.read<Options>("batches")
  folder: Path = options.data?.path() else "data"
  with saved_state.Store = database.open_in(folder),
      waiting.Workers = waiting.Lines.new(),
      talk.Droppers = semaphore.Semaphore.new(1),
      holds.Holds = holds.Ledger.new(),
      holds.Gate = semaphore.Semaphore.new(1) {
    with overfull.Opened = overfull.Folder.measure(database.state()) {
      database.upkeep().run(() => run_listener(options.listen))
    }
  }
}
