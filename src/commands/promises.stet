// The terms that the claims about commands use. None of this runs.
part of commands

// What each command may do. So only ON replaces a follow-up, and only an ACK counts a success.
spec fn leeway_of(command: Command) -> Leeway {
  match command {
    :step(step) => leeway_of_step(step)
    :group(_) => leeway_of_steps()
    :cancel(_) => Leeway { cancels: true, drops: true }
    :take_job(..) => Leeway { delivers: true, drops: true }
    :forget(_) => Leeway {}
    :extend(receipt, _) => Leeway.answering(receipt.job, :extension)
    :ack(receipt, _) => leeway_of_ack(receipt)
    :fail_job(receipt, _, _) => Leeway.answering(receipt.job, :failure)
  }
}

spec fn leeway_of_step(step: Step) -> Leeway {
  Leeway {
    registers: step is :on(..),
    adds: step is :add(..) | :rerun(..),
    copies: step is :rerun(..),
    seals: step is :seal(_),
  }
}

spec fn leeway_of_steps() -> Leeway {
  Leeway { registers: true, adds: true, copies: true, seals: true }
}

spec fn leeway_of_ack(receipt: Receipt) -> Leeway {
  Leeway {
    ..Leeway.answering(receipt.job, :success),
    registers: true,
    adds: true,
    copies: true,
    seals: true,
  }
}

// ## Steps

spec fn is_allowed(step: Step, state: State, own_batch: BatchName?) -> Bool {
  match step {
    :open(batch, _, _) => state.batch_row(batch) is none
      and if name_above(batch) is some(parent) { state.takes_members(parent, own_batch) }
    :on(batch, _, _, _) => state.takes_members(batch, none)
    :add(batch, _, _, _) => state.takes_members(batch, own_batch)
    :seal(batch) => state.batch_row(batch) is some(row)
      and if row.stage.is_finished {
        not row.stage.is_canceled
      } else {
        not state.is_canceled_at(batch)
      }
    :rerun(source, target) => state.batch_row(source) is some(row)
      and row.stage.is_finished
      and state.takes_members(target, own_batch)
  }
}

// The job has left, and has all of its children, or none if it was canceled.
spec fn is_acknowledged(receipt: Receipt, steps: [Step], before: State, after: State) -> Bool {
  not after.has_job(receipt.job)
    and are_done(if before.has_canceled_job(receipt.job) { [] } else { steps }, before, after)
}

// The steps have all taken effect, no other work has been added, and no other batch has been
// closed.
spec fn are_done(steps: [Step], before: State, after: State) -> Bool {
  any numbering: Numbering { are_done_with(numbering.last_ids, steps, before, after) }
}

// The last id that had been issued before each step, and at the end. Each step has the ids between
// two of these to itself, so no two steps can be met by the same job.
spec data Numbering { last_ids: List<Int> }

spec fn are_done_with(last_ids: [Int], steps: [Step], before: State, after: State) -> Bool {
  if last_ids.size != steps.size + 1 { return false }
  each_is_done = every at in 0..steps.size {
    before.last_issued() <= last_ids[at]
      and is_done(steps[at], last_ids[at], last_ids[at + 1], after)
  }

  each_is_done
    and closes_only(steps, before, after)
    and last_ids[0] == before.last_issued()
    and last_ids[steps.size] == after.last_issued()
    and every id: JobId {
      if after.has_work(id) and not before.has_work(id) {
        any at in 0..steps.size {
          steps[at] is :add(..) | :rerun(..) and last_ids[at] < Int(id) <= last_ids[at + 1]
        }
      }
    }
}

// What `are_done` says, for one step, along with what it registers.
spec fn is_done_alone(step: Step, before: State, after: State) -> Bool {
  is_done(step, before.last_issued(), after.last_issued(), after)
    and is_registered(step, after)
    and closes_only([step], before, after)
    and every id: JobId {
      if after.has_work(id) and not before.has_work(id) {
        step is :add(..) | :rerun(..) and before.last_issued() < Int(id) <= after.last_issued()
      }
    }
}

spec fn closes_only(steps: [Step], before: State, after: State) -> Bool {
  every name: BatchName { steps.has(:seal(name)) or after.leaves_open(before, name) }
}

// The step took the ids after `start`, up to `end`. A later ON may replace an earlier one, so what
// ON does is only claimed of one step at a time.
spec fn is_done(step: Step, start: Int, end: Int, state: State) -> Bool {
  match step {
    :open(batch, allowance, _) => end == start + 1
      and state.batch_row(batch) is some(row)
      and Int(row.follow_up_id) == end
      and row.allowance == allowance
    :on(..) => end == start
    :add(batch, queue, tries, payload) => end == start + 1 and any id: JobId {
      Int(id) == end and state.is_waiting_child(id, batch, tries, Message { queue, payload })
    }
    :seal(batch) => end == start and state.batch_row(batch) is some(row) and row.stage is not :open
    :rerun(_, target) => state.are_copies(start, end, target)
  }
}

spec fn is_registered(step: Step, state: State) -> Bool {
  match step {
    :open(batch, _, queue) => every verdict: Verdict {
      state.follow_up_for(batch, verdict) == Message { queue, payload: "" }
    }
    :on(batch, verdict, queue, payload) => state.follow_up_for(batch, verdict)
      == Message { queue, payload }
    :add(..) | :seal(_) | :rerun(..) => true
  }
}

spec fn adds_only_to(own_batch: BatchName?, steps: [Step]) -> Bool {
  every step in steps { step is :add(batch, _, _, _) and own_batch == batch }
}

// If the job that's being acknowledged is in a batch, that batch would take its children.
spec fn takes_children(state: State, own_batch: BatchName?) -> Bool {
  if own_batch is some(batch) { state.takes_members(batch, own_batch) }
}
