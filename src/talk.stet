// Handles one connection. A write gets its reply only once it's on disk, and a read sees only
// what's on disk.
import error
import net
import semaphore
import server/listener
import server/rules
import ./background
import ./commands { Outcome }
import ./protocol { Command, Query }
import ./rejection { NoRoom, Rejection, StepRejection }
import ./reply { FatalError, Reply }
import ./room
import ./state { ChunkSize, database, usual_chunk_size }
import ./values { QueueName }
import ./waiting

pub const options: listener.Options = listener.Options {
  idle_timeout: 1h,  // A worker is silent while it works on a job.
  request_read_timeout: 60s,
  shutdown_timeout: 4s,
  queues_new_callers: false,  // A sweep keeps the core busy, and a new worker's TAKE would be late.
}

// A TAKE drops the canceled jobs at the front of its queue. After the first few it takes turns with
// other TAKEs, or a crowd of them would hold up every writer.
pub shared port Droppers = semaphore.Semaphore
const first_drops: ChunkSize = 5
const dropping_time = 1s

pub fn handle_connection(edit connection: listener.Connection) {
  loop {
    connection.mark_idle()  // A shutdown doesn't wait for a connection that is between requests.

    // The lines after a malformed one may be steps that mustn't run alone, or another protocol's.
    // So it ends the connection.
    request = protocol.read_request(
      () => connection.read_line(protocol.max_line_size)
    ) catch protocol.Malformed(reason) {
      return send(edit connection, Reply.malformed(reason))
    }

    match request {
      :query(query) => answer(edit connection, query)
      :command(command) => {
        reply = carry_out(edit connection, command)
        send(edit connection, reply)
        if reply is :fatal(_) { return }
      }
    }
  }
}

fn send(edit connection: listener.Connection, reply: Reply) {
  send_line(edit connection, reply.text())
}

fn send_line(edit connection: listener.Connection, line: Str) {
  connection.send("{line}\n")
  connection.flush()  // The next request may wait for the disk, while a job's lease runs.
}

fn answer(edit connection: listener.Connection, query: Query) {
  rest = commands.answer(
    database.state(),
    query,
    part => connection.send(part),
  ) catch Rejection(rejection) {
    return send(edit connection, :refused(rejection))
  }

  send_line(edit connection, rest)
}

fn carry_out(edit connection: listener.Connection, command: Command) -> Reply {
  match command {
    :take_job(queue, _, patience) => take_job(edit connection, command, queue, patience)
    :forget(top) => {
      reply = save(command)
      if reply is :ok { background.finish_purges(top) }
      reply
    }
    :fail_job(receipt, delay, reason) => {
      grant = room.grant_for_reason(reason)
      save(:fail_job(receipt, delay, if grant.fits { reason } else { "" }))
    }
    :step(_) | :group(_) | :cancel(_) | :extend(..) | :ack(..) => save(command)
  }
}

// Waits in line until the queue seems to have a job for this worker, and then tries to lease it. If
// that gets no job, the worker goes back to waiting, for as long as its patience lasts.
fn take_job(
  edit connection: listener.Connection,
  command: Command,
  queue: QueueName,
  patience: Duration,
) -> Reply {
  wait_end = Clock.monotonic() + patience
  waiting.take_in_turn(edit connection, queue, patience, () => {
    match try_take(command) {
      :done(:no_job) => none  // Another worker got there first.
      :done(reply) => reply

      // Going back to waiting notices a worker that has hung up, or a shutdown.
      :more_to_do => if Clock.monotonic() < wait_end { none } else { Reply.no_job }
    }
  }) else :no_job
}

// Returns `:more_to_do` if there are still canceled jobs to drop after `dropping_time`.
fn try_take(command: Command) -> Outcome {
  var outcome = save_one_change(command, first_drops)
  deadline = Clock.monotonic() + dropping_time
  while outcome is :more_to_do and Clock.monotonic() < deadline {
    outcome = semaphore.with_permit(Droppers, deadline - Clock.monotonic(), () => {
      save_one_change(command, usual_chunk_size)
    }) catch _ {
      break
    }
  }

  outcome
}

// Runs a command on the store, in as many changes as it takes.
fn save(command: Command) -> Reply {
  loop {
    if save_one_change(command, usual_chunk_size) is :done(reply) { return reply }
  }
}

fn save_one_change(command: Command, chunk_size: ChunkSize) -> Outcome {
  grant = room.grant_for(command)
  (saved, fed_queues) = database.change(rules.no_caller(), (state, tx) => {
    if room.only_drains(command) { tx.allow_when_full() }
    before = copy state
    outcome = commands.run(edit state, command, tx.now, chunk_size, grant.quota)

    // A request that's refused anyway, or whose steps or delay are dropped, needs no room.
    needs_room = outcome is not :done(:job_canceled | :job_failed)
    if needs_room and not grant.fits { fail NoRoom {} }
    (outcome, state.queues_fed_since(before))
  }) catch e {
    return :done(match e {
      Rejection(rejection) => :refused(rejection)
      StepRejection(rejection) => :step_refused(rejection)
      NoRoom(_) => {
        Log.line("memory is too full for more work")
        :fatal(:unavailable)
      }
      error.Error(failure) => {
        Log.line("can't save a change: {failure}")
        :fatal(error_for(failure))
      }
    })
  }

  for queue in fed_queues { waiting.announce(queue) }
  saved
}

fn error_for(failure: error.Error) -> FatalError {
  if failure.was_rejected() { return :too_long }
  if failure.had_no_effect() { :unavailable } else { :unsure }
}

// The listener calls this whenever a connection ends, unless handle_connection returned normally.
pub fn send_goodbye(socket: net.Conn, reason: listener.EndReason) {
  reply: Reply = match reason {
    :full => :fatal(:unavailable)
    :too_long => :fatal(:too_long)
    :draining | :idle | :stopped(_) | :closed | :aborted => return
  }

  _ = Net.write(socket, "{reply.text()}\n")
}
