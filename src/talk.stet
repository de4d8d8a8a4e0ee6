// Handles one connection. A write gets its reply only once it's on disk, and a read sees only
// what's on disk.
import error
import net
import semaphore
import server/listener
import server/rules
import ./commands
import ./protocol { Command, Request }
import ./rejection { NoRoom, Rejection, StepRejection }
import ./room
import ./state { ChunkSize, database, usual_chunk_size }
import ./values { BatchName }
import ./waiting

// The replies to a write that the store can never save, can't save now, or may have saved. They end
// the connection, since the requests behind that write may depend on it, as a SEAL does on an ADD.
const too_long = "ERR too_long"
const unavailable = "ERR unavailable"
const unsure = "ERR unsure"

pub const options: listener.Options = listener.Options {
  idle_timeout: 1h,  // A worker is silent while it works on a job.
  request_read_timeout: 60s,
  shutdown_timeout: 4s,
  queues_new_callers: false,  // A sweep keeps the core busy, and a new worker's TAKE would be late.
}

// A TAKE drops the canceled jobs at the front of its queue. After the first few it takes turns with
// other TAKEs, or a crowd of them would hold up every writer.
pub shared port Droppers = semaphore.Semaphore
const first_drops: ChunkSize = 5
const dropping_time = 1s

pub fn handle_connection(edit connection: listener.Connection) {
  loop {
    connection.mark_idle()  // A shutdown doesn't wait for a connection that is between requests.

    // The lines after a malformed one may be steps that mustn't run alone, or another protocol's.
    // So it ends the connection.
    request = protocol.read_request(
      () => connection.read_line(protocol.max_line_size)
    ) catch protocol.Malformed(reason) {
      return connection.send("ERR {reason.name}\n")
    }

    reply = respond(edit connection, request)
    connection.send("{reply}\n")
    connection.flush()  // The next request may wait for the disk, while a job's lease runs.
    if [too_long, unavailable, unsure].has(reply) { return }
  }
}

fn respond(edit connection: listener.Connection, request: Request) -> Text {
  match request {
    :query(query) => {
      commands.answer(
        database.state(),
        query,
        part => connection.send(part),
      ) catch Rejection(rejection) {
        rejection.reply()
      }
    }
    :command(:forget(top)) => {
      reply = save(:forget(top))
      if reply == "OK" { finish_purges(top) }
      reply
    }
    :command(:fail_job(receipt, delay, reason)) => {
      grant = room.grant_for_reason(reason)
      save(:fail_job(receipt, delay, if grant.fits { reason } else { "" }))
    }
    :command(command) => {
      :take_job(queue, _, patience) = command else return save(command)
      wait_end = Clock.monotonic() + patience
      waiting.take_in_turn(edit connection, queue, patience, () => {
        reply = try_take(command)
        if reply == commands.no_job { return none }  // Another worker got there first.
        if reply != commands.run_again { return reply }

        // Going back to waiting notices a worker that has hung up, or a shutdown.
        if Clock.monotonic() < wait_end { none } else { commands.no_job }
      }) else commands.no_job
    }
  }
}

// Returns `run_again` if there are still canceled jobs to drop after `dropping_time`.
fn try_take(command: Command) -> Text {
  var reply = save_one_change(command, first_drops)
  deadline = Clock.monotonic() + dropping_time
  while reply == commands.run_again and Clock.monotonic() < deadline {
    reply = semaphore.with_permit(Droppers, deadline - Clock.monotonic(), () => {
      save_one_change(command, usual_chunk_size)
    }) catch _ {
      break
    }
  }

  reply
}

// Frees the memory of a forgotten batch's records, so that the client's next request can use it. If
// that fails, they're still forgotten, and the rest are purged in the background.
fn finish_purges(top: BatchName) {
  while database.state().next_purge(top) is some(name) {
    database.change(rules.no_caller(), (state, tx) => {
      tx.allow_when_full()
      _ = state.purge(name, usual_chunk_size)
    }) catch failure {
      return Log.line("can't purge forgotten records: {failure}")
    }
  }
}

// Runs a command on the store, and returns its reply.
fn save(command: Command) -> Text {
  loop {
    reply = save_one_change(command, usual_chunk_size)
    if reply != commands.run_again { return reply }
  }
}

fn save_one_change(command: Command, chunk_size: ChunkSize) -> Text {
  grant = room.grant_for(command)
  (reply, fed_queues) = database.change(rules.no_caller(), (state, tx) => {
    if room.adds_no_work(command) { tx.allow_when_full() }
    before = copy state
    outcome = commands.run(edit state, command, tx.now, chunk_size, grant.quota)

    // A request that's refused anyway, or whose steps or delay are dropped, needs no room.
    needs_room = outcome != commands.job_canceled and outcome != commands.job_failed
    if needs_room and not grant.fits { fail NoRoom {} }
    (outcome, state.queues_fed_since(before))
  }) catch e {
    match e {
      Rejection(rejection) => return rejection.reply()
      StepRejection(rejection) => return rejection.reply()
      NoRoom(_) => {
        Log.line("memory is too full for more work")
        return unavailable
      }
      error.Error(failure) => {
        Log.line("can't save a change: {failure}")
        if failure.was_rejected() { return too_long }
        return if failure.had_no_effect() { unavailable } else { unsure }
      }
    }
  }

  for queue in fed_queues { waiting.announce(queue) }
  reply
}

// The listener calls this whenever a connection ends, unless handle_connection returned normally.
pub fn send_goodbye(socket: net.Conn, reason: listener.EndReason) {
  match reason {
    :full => _ = Net.write(socket, "ERR unavailable\n")
    :too_long => _ = Net.write(socket, "ERR too_long\n")
    :draining | :idle | :stopped(_) | :closed | :aborted => {}
  }
}
