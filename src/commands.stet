// Carries out requests on the State, and words their replies. Nothing here waits.
import ./job { Ending, Receipt, Verdict }
import ./protocol { Command, Query, Step }
import ./rejection { StepRejection }
import ./state { ChunkSize, Leeway, Message, Report, State, Taken }
import ./values { BatchName }

pub const no_job = "NONE"
const page_size = 100

// Takes the place of a reply when a command has more to do than fits in one change. Save what it
// has done, and run it again.
pub const run_again = ""

pub fn run(edit state: State, command: Command, now: Moment, chunk_size: ChunkSize) -> Text {
  claim state.keeps_promises(old state, leeway_of(command))

  match command {
    :step(step) => run_step(edit state, step, own_batch: none)
    :group(steps) => run_steps(edit state, steps, own_batch: none)
    :cancel(batch) => state.cancel(batch, now, chunk_size)
    :forget(batch) => if not state.forget(batch, chunk_size) { return run_again }
    :take_job(queue, lease, _) => return describe(state.take_job(queue, now + lease, chunk_size))
    :extend(receipt, lease) => {
      state.extend_lease(receipt, now + lease)
      if state.is_canceled(state.held_job(receipt)) { return "OK canceled" }
    }
    :ack(receipt, steps) => {
      if acknowledge(edit state, receipt, steps) is :canceled { return "OK canceled" }
    }
    :fail_job(receipt) => return "OK {state.fail_job(receipt)?.name else "retry"}"
  }

  "OK"
}

// What each command may do. So only ON replaces a follow-up, and only an ACK counts a success.
spec fn leeway_of(command: Command) -> Leeway {
  match command {
    :step(step) => leeway_of_step(step)
    :group(_) => Leeway { registers: true, adds: true }
    :cancel(_) => Leeway { cancels: true, drops: true }
    :take_job(..) => Leeway { delivers: true, drops: true }
    :forget(_) => Leeway {}
    :extend(receipt, _) => Leeway.answering(receipt.job, :extension)
    :ack(receipt, _) => leeway_of_ack(receipt)
    :fail_job(receipt) => Leeway.answering(receipt.job, :failure)
  }
}

spec fn leeway_of_step(step: Step) -> Leeway {
  Leeway { registers: step is :on(..), adds: step is :add(..) }
}

spec fn leeway_of_ack(receipt: Receipt) -> Leeway {
  Leeway { ..Leeway.answering(receipt.job, :success), registers: true, adds: true }
}

// The change that adds a job's children also removes the job, so no later delivery can add them
// again.
fn acknowledge(edit state: State, receipt: Receipt, steps: [Step]) -> Ending {
  claim state.builds_on(old state, leeway_of_ack(receipt))

  // Only the latest delivery of a running job can add children, and adding them ends that job.
  claim if not (old state).is_running(receipt) { fails and identical(state, old state) }
  claim if succeeds { not state.has_work(receipt.job) }

  job = state.held_job(receipt)
  if not state.is_canceled(job) { run_steps(edit state, steps, job.member_of()) }
  state.acknowledge(receipt)
}

fn run_steps(edit state: State, steps: [Step], own_batch: BatchName?) {
  claim state.builds_on(old state, Leeway { registers: true, adds: true })

  for index, step in steps {
    invariant state.builds_on(old state, Leeway { registers: true, adds: true })

    run_step(edit state, step, own_batch) catch reason {
      fail StepRejection { step: index + 1, reason }
    }
  }
}

fn run_step(edit state: State, step: Step, own_batch: BatchName?) {
  claim state.builds_on(old state, leeway_of_step(step))

  // OPEN and ON register what they were sent.
  claim if succeeds and step is :on(batch, verdict, queue, payload) {
    state.follow_up_for(batch, verdict) == Message { queue, payload }
  }

  claim if succeeds and step is :open(batch, _, queue) {
    every verdict: Verdict {
      state.follow_up_for(batch, verdict) == Message { queue, payload: "" }
    }
  }

  match step {
    :open(batch, allowance, queue) => state.open_batch(batch, allowance, queue, own_batch)
    :on(batch, verdict, queue, payload) => state.set_follow_up(batch, verdict, queue, payload)
    :add(batch, queue, tries, payload) => state.add_job(batch, queue, tries, payload, own_batch)
    :seal(batch) => state.seal(batch)
  }
}

fn describe(taken: Taken) -> Text {
  match taken {
    :delivery(id, job, payload) =>
      "JOB {Int(id)} {job.attempt} {job.kind.label()} {job.batch} {payload}"
    :empty => no_job
    :more_to_drop => run_again
  }
}

pub fn answer(state: State, query: Query) -> Text {
  match query {
    :status(name) => {
      batch = state.batch(name)
      Report { waiting, running, tally } = state.report(name)
      "OK {batch.stage.name} waiting={waiting} running={running} succeeded={tally.succeeded}"
        + " failed={tally.failed} canceled={tally.canceled}"
        + " failures={tally.failures()} allowance={batch.allowance}"
    }
    :list(parent, after) => {
      if parent is some(name) { _ = state.batch(name) }
      children = state.children(parent, after, page_size)
      var reply: Text = "OK {children.size}"
      for name in children { reply.add("\n{name} {state.batch(name).stage.name}") }
      reply
    }
  }
}
