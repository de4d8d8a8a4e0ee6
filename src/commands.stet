// Carries out commands on the State, and answers queries from it. Nothing here waits.
part commands/promises, commands/lemmas

import ./job { Ending, JobId, Receipt, Verdict }
import ./protocol { Command, Query, Step }
import ./record { RecordKey }
import ./rejection { NoRoom, Rejection, StepRejection }
import ./reply { Reply }
import ./state { ChunkSize, Leeway, Message, Quota, Report, State, Taken, cancellation_lasts }
import ./values { BatchName, name_above }

const page_size = 100
const part_size = 32 << 10

pub type Outcome =
  | done(Reply)
  | more_to_do  // It didn't all fit in one change. Save what has been done, and run it again.

pub fn run(
  edit state: State,
  command: Command,
  now: Moment,
  chunk_size: ChunkSize,
  quota: Quota,
) -> Outcome {
  claim state.keeps_promises(old state, leeway_of(command))

  // An ACK is accepted only for the latest delivery of a running job, and always if its steps just
  // add jobs to that job's batch. It then ends the job and adds all of its children.
  claim if command is :ack(receipt, steps) and (old state).is_valid() {
    if succeeds {
      (old state).is_running(receipt)
        and is_acknowledged(receipt, steps, old state, state)
        and result
          == :done(if (old state).has_canceled_job(receipt.job) { :job_canceled } else { :ok })
    } else {
      not (old state).is_running(receipt)
        or not adds_only_to((old state).batch_of(receipt.job), steps)
    }
  }

  // Nor is a producer's step dropped.
  claim if command is :group(steps) and (old state).is_valid() and succeeds {
    are_done(steps, old state, state)
  }

  claim if command is :step(step) and (old state).is_valid() {
    if is_allowed(step, old state, none) {
      if succeeds {
        is_done_alone(step, old state, state)
      } else {
        step is :rerun(..) and fails NoRoom
      }
    } else {
      fails
    }
  }

  // A batch can be canceled until it has succeeded or failed. That spreads downward, and only so.
  claim if command is :cancel(batch) and (old state).is_valid() {
    if (old state).batch_row(batch) is some(row) and row.stage is not (:succeeded | :failed) {
      succeeds and state.adds_cancellation(old state, batch)
    } else {
      fails
    }
  }

  // Only the worker that holds a job can fail it or extend its lease, and that worker always can.
  claim if command is :fail_job(receipt, _, _) and (old state).is_valid() {
    succeeds == (old state).is_running(receipt) and if succeeds { not state.is_running(receipt) }
  }

  claim if command is :fail_job(receipt, _, reason) and (old state).is_valid() and succeeds {
    state.has_cause(receipt.job, :reported(reason))
  }

  // A job that gets another try waits for as long as its RETRY asked, and after FAIL not at all.
  claim if command is :fail_job(receipt, delay, _) and (old state).is_valid() and succeeds {
    state.is_put_back(receipt.job, if delay > 0s { now + delay } else { none })
  }

  claim if command is :extend(receipt, lease) {
    succeeds == (old state).is_running(receipt)
      and if succeeds {
        state.job_row(receipt.job)?.progress == :running(now + lease)
      }
  }

  // Only FORGET removes a batch, and only the one that it names and those beneath it.
  claim every name: BatchName {
    if (old state).is_valid() and state.has_just_forgotten(name, old state) {
      command is :forget(top) and (name == top or name.starts_with("{top}/"))
    }
  }

  // A TAKE is run once, with the queue and the lease that the worker asked for.
  claim if command is :take_job(..) { State.take_job.calls.size == 1 }
  claim before State.take_job(_, queue, lease_end, _) {
    command is :take_job(asked, lease, _) and queue == asked and lease_end == now + lease
  }

  match command {
    :step(:rerun(source, target)) => return :done(rerun_some(edit state, source, target, quota))
    :step(step) => _ = run_step(edit state, step, own_batch: none, quota)
    :group(steps) => run_steps(edit state, steps, own_batch: none, quota)
    :cancel(batch) => state.cancel(batch, chunk_size)
    :forget(batch) => if not state.forget(batch, chunk_size) { return :more_to_do }
    :take_job(queue, lease, _) => return outcome_of(state.take_job(queue, now + lease, chunk_size))
    :extend(receipt, lease) => {
      state.extend_lease(receipt, now + lease)
      if state.is_canceled(state.held_job(receipt)) { return :done(:job_canceled) }
    }
    :ack(receipt, steps) => {
      if acknowledge(edit state, receipt, steps, quota) is :canceled { return :done(:job_canceled) }
    }
    :fail_job(receipt, delay, reason) => {
      delay_end: Moment? = if delay > 0s { now + delay } else { none }
      return :done(reply_to_fail(state.fail_job(receipt, :reported(reason), delay_end)))
    }
  }

  :done(:ok)
}

// The change that adds a job's children also removes the job, so no later delivery can add them
// again.
fn acknowledge(edit state: State, receipt: Receipt, steps: [Step], quota: Quota) -> Ending {
  claim state.builds_on(old state, leeway_of_ack(receipt))

  // Only the latest delivery of a running job can add children, and adding them ends that job.
  claim if not (old state).is_running(receipt) { fails and identical(state, old state) }
  claim if succeeds { not state.has_work(receipt.job) }

  claim if succeeds and (old state).is_valid() {
    is_acknowledged(receipt, steps, old state, state)
      and (result is :canceled) == (old state).has_canceled_job(receipt.job)
  }

  // That delivery's ACK is only refused for one of its steps.
  claim if (old state).is_valid() and (old state).is_running(receipt) and fails {
    run_step failed _ and not adds_only_to((old state).batch_of(receipt.job), steps)
  }

  job = state.held_job(receipt)
  if not state.is_canceled(job) { run_steps(edit state, steps, job.member_of(), quota) }
  spec stepped = state
  spec done = if (old state).has_canceled_job(receipt.job) { [] } else { steps }
  proof if (old state).is_valid() { steps_leave_job(old state, stepped, receipt.job) }
  proof if (old state).is_valid() and (old state).has_canceled_job(receipt.job) {
    numbered_by(Numbering { last_ids: [state.last_issued()] }, [], old state, stepped)
  }

  ending = state.acknowledge(receipt)
  proof if (old state).is_valid() {
    children_outlive_parent(done, old state, stepped, state, receipt)
  }

  ending
}

fn run_steps(edit state: State, steps: [Step], own_batch: BatchName?, quota: Quota) {
  claim state.builds_on(old state, leeway_of_steps())
  claim if succeeds and (old state).is_valid() { are_done(steps, old state, state) }

  // Each step is run, in order, and the steps are only refused if one of them is.
  claim before run_step(_, step, batch, _) {
    steps.get(run_step.calls.size) == step and batch == own_batch
  }

  claim if succeeds { run_step.calls.size == steps.size }
  claim fails == (run_step failed _)
  claim if (old state).is_valid()
      and adds_only_to(own_batch, steps)
      and takes_children(old state, own_batch) {
    succeeds
  }

  var unused = quota
  spec var last_ids: List<Int> = [state.last_issued()]
  for index, step in steps {
    invariant if (old state).is_valid() {
      are_done_with(last_ids, steps[..index], old state, state)
    }

    invariant if (old state).is_valid()
        and adds_only_to(own_batch, steps)
        and takes_children(old state, own_batch) {
      takes_children(state, own_batch)
    }

    spec earlier = state
    unused = run_step(edit state, step, own_batch, unused) catch Rejection(reason) {
      fail StepRejection { step: index + 1, reason }
    }

    proof if (old state).is_valid() {
      one_more_step(steps, index, last_ids, old state, earlier, state)
    }

    spec last_ids = last_ids + [state.last_issued()]
  }

  proof if (old state).is_valid() { numbered_by(Numbering { last_ids }, steps, old state, state) }
}

// Returns what's left of the quota.
fn run_step(edit state: State, step: Step, own_batch: BatchName?, quota: Quota) -> Quota {
  claim state.builds_on(old state, leeway_of_step(step))

  // A step that's allowed is accepted, unless it's a RERUN that can't copy all of its records.
  claim succeeds
    == (is_allowed(step, old state, own_batch)
      and if step is :rerun(source, _) { state.count_uncopied(source) <= 0 })
  claim if succeeds and (old state).is_valid() { is_done_alone(step, old state, state) }

  var unused = quota
  match step {
    :open(batch, allowance, queue) => state.open_batch(batch, allowance, queue, own_batch)
    :on(batch, verdict, queue, payload) => state.set_follow_up(batch, verdict, queue, payload)
    :add(batch, queue, tries, payload) => state.add_job(batch, queue, tries, payload, own_batch)
    :seal(batch) => state.seal(batch)
    :rerun(source, target) => {
      state.rerun(source, target, own_batch, edit unused)
      left = state.count_uncopied(source)
      if left > unused.copies { fail Rejection.too_many }
      if left > 0 { fail NoRoom {} }
    }
  }

  unused
}

// Only a RERUN that's sent alone may leave some records uncopied.
fn rerun_some(edit state: State, source: BatchName, target: BatchName, quota: Quota) -> Reply {
  var unused = quota
  state.rerun(source, target, own_batch: none, edit unused)
  (added, left) = (quota.copies - unused.copies, state.count_uncopied(source))
  if added == 0 and left > 0 { fail NoRoom {} }
  :copied(added, left)
}

fn reply_to_fail(ending: Ending?) -> Reply {
  match ending {
    none => :job_put_back
    some(:failed) => :job_failed
    some(:canceled) => :job_canceled
    some(:succeeded) => panic("only an ACK makes a job a success")
  }
}

fn outcome_of(take taken: Taken) -> Outcome {
  match take taken {
    :delivery(id, job, payload) =>
      :done(:delivery(Receipt { job: id, attempt: job.attempt }, job.kind, job.batch, payload))
    :empty => :done(:no_job)
    :more_to_drop => :more_to_do
  }
}

// A page of records may be more than a full server can hold. So the start of a long reply goes to
// `send_part`, a little at a time, and only the rest is returned.
pub fn answer<E>(state: State, query: Query, send_part: fn(Str) fails E) -> Text {
  match query {
    :status(name) => {
      batch = state.batch(name)
      Report { waiting, running, tally } = state.report(name)
      "OK {batch.stage.name} waiting={waiting} running={running} succeeded={tally.succeeded}"
        + " failed={tally.failed} canceled={tally.canceled}"
        + " failures={tally.failures()} allowance={batch.allowance}"
    }
    :list(parent, after) => {
      if parent is some(name) { _ = state.batch(name) }
      children = state.children(parent, after, page_size)
      var reply: Text = "OK {children.size}"
      for name in children { reply.add("\n{name} {state.batch(name).stage.name}") }
      reply
    }
    :failed(top, after) => {
      _ = state.batch(top)
      keys = state.list_records(top, after, page_size)
      var reply: Text = "OK {keys.size}"
      for key in keys {
        if reply.size >= part_size { send_part(replace(edit reply, "")) }
        reply.add("\n{describe_record(state, key)}")
      }

      reply
    }
  }
}

fn describe_record(state: State, key: RecordKey) -> Text {
  (batch, id) = key
  (record, payload) = (state.record(key), state.recorded_payload(id))
  copy_id: Text = if record.copy_id is some(job) { "{Int(job)}" } else { "-" }
  cause: Text = match record.cause {
    :reported(reason) => "fail {reason}"
    :expired => "expired"
  }

  "{batch} {Int(id)} {record.queue} {record.tries} {copy_id} {payload}\n{cause}"
}
