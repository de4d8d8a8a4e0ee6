// Decides whether there's memory for more work.
//
// Draining takes memory too, since each batch that finishes queues a follow-up. So new work is
// refused while there's still room for those, and well before the store would refuse it.
import server/config
import ./protocol { Command, Step }
import ./state { State }

// These are generous guesses, in bytes.
const follow_up_size = 2 << 10  // What finishing a batch adds, with the longest names.
const step_overhead = 256       // What a step adds besides its names and its payload.

// Whether the command can only move work along or clear it away. A full server still runs those, or
// it could never drain.
pub fn adds_no_work(command: Command) -> Bool { command_size(command) == 0 }

pub fn fits(command: Command, state: State) -> Bool {
  adds_no_work(command)
    or config.has_memory_for_growth(
      command_size(command) + state.count_unfinished() * follow_up_size
    )
}

fn command_size(command: Command) -> Int {
  match command {
    :step(step) => step_size(step)
    :group(steps) | :ack(_, steps) => steps.sum(step => step_size(step))
    :cancel(_) | :forget(_) | :take_job(..) | :extend(..) | :fail_job(..) => 0
  }
}

// A name is kept in a row and in up to three indexes, and a long row may take twice its size.
fn step_size(step: Step) -> Int {
  match step {
    :open(batch, _, queue) => step_overhead + 5 * (batch.size + queue.size) + follow_up_size
    :on(batch, _, queue, payload) | :add(batch, queue, _, payload) =>
      step_overhead + 5 * (batch.size + queue.size) + 2 * payload.size
    :seal(_) => 0
    :rerun(..) => step_overhead
  }
}
