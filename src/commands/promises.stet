// The terms that the claims about commands use. None of this runs.
part of commands

// What each command may do. So only ON replaces a follow-up, and only an ACK counts a success.
spec fn leeway_of(command: Command) -> Leeway {
  match command {
    :step(step) => leeway_of_step(step)
    :group(_) => leeway_of_steps()
    :cancel(_) => Leeway { cancels: true, drops: true }
    :take_job(..) => Leeway { delivers: true, drops: true }
    :forget(_) => Leeway {}
    :extend(receipt, _) => Leeway.answering(receipt.job, :extension)
    :ack(receipt, _) => leeway_of_ack(receipt)
    :fail_job(receipt, _) => Leeway.answering(receipt.job, :failure)
  }
}

spec fn leeway_of_step(step: Step) -> Leeway {
  Leeway {
    registers: step is :on(..),
    adds: step is :add(..) | :rerun(..),
    seals: step is :seal(_),
  }
}

spec fn leeway_of_steps() -> Leeway { Leeway { registers: true, adds: true, seals: true } }

spec fn leeway_of_ack(receipt: Receipt) -> Leeway {
  Leeway { ..Leeway.answering(receipt.job, :success), registers: true, adds: true, seals: true }
}

// ## Steps

spec fn is_allowed(step: Step, state: State, own_batch: BatchName?) -> Bool {
  match step {
    :open(batch, _, _) => state.batch_row(batch) is none
      and if name_above(batch) is some(parent) { state.takes_members(parent, own_batch) }
    :on(batch, _, _, _) => state.takes_members(batch, none)
    :add(batch, _, _, _) => state.takes_members(batch, own_batch)
    :seal(batch) => state.batch_row(batch) is some(row)
      and if row.stage.is_finished {
        not row.stage.is_canceled
      } else {
        not state.is_canceled_at(batch)
      }
    :rerun(source, target) => state.batch_row(source) is some(row)
      and row.stage.is_finished
      and state.takes_members(target, own_batch)
  }
}

// The job has left, and has all of its children, or none if it was canceled.
spec fn is_acknowledged(receipt: Receipt, steps: [Step], before: State, after: State) -> Bool {
  not after.has_job(receipt.job)
    and are_done(if before.has_canceled_job(receipt.job) { [] } else { steps }, before, after)
}

// The steps have all taken effect, no other work has been added, and no other batch has been
// closed.
spec fn are_done(steps: [Step], before: State, after: State) -> Bool {
  each_is_done = every at in 0..steps.size { is_done(steps[at], id_of(steps, at, before), after) }

  each_is_done
    and closes_only(steps, before, after)
    and after.last_issued() == before.last_issued() + steps.count(step => takes_id(step))
    and every id: JobId {
      if after.has_work(id) and not before.has_work(id) {
        any at in 0..steps.size {
          steps[at] is :add(..) and id_of(steps, at, before) == Int(id)
        }
      }
    }
}

// What `are_done` says, for one step, along with what it registers.
spec fn is_done_alone(step: Step, before: State, after: State) -> Bool {
  number = before.last_issued() + 1
  is_done(step, number, after)
    and is_registered(step, after)
    and closes_only([step], before, after)
    and after.last_issued() == before.last_issued() + if takes_id(step) { 1 } else { 0 }
    and every id: JobId {
      if after.has_work(id) and not before.has_work(id) { step is :add(..) and Int(id) == number }
    }
}

spec fn closes_only(steps: [Step], before: State, after: State) -> Bool {
  every name: BatchName { steps.has(:seal(name)) or after.leaves_open(before, name) }
}

// Each OPEN and each ADD takes the next id, so no two steps can be met by the same job.
spec fn takes_id(step: Step) -> Bool { step is :open(..) | :add(..) }

spec fn id_of(steps: [Step], at: Int, before: State) -> Int {
  require 0 <= at <= steps.size

  before.last_issued() + 1 + steps[..at].count(step => takes_id(step))
}

// A later ON may replace an earlier one, so what ON does is only claimed of one step at a time.
spec fn is_done(step: Step, number: Int, state: State) -> Bool {
  match step {
    :open(batch, allowance, _) => state.batch_row(batch) is some(row)
      and Int(row.follow_up_id) == number
      and row.allowance == allowance
    :on(..) => true
    :add(batch, queue, tries, payload) => any id: JobId {
      Int(id) == number and state.is_waiting_child(id, batch, tries, Message { queue, payload })
    }
    :seal(batch) => state.batch_row(batch) is some(row) and row.stage is not :open
    :rerun(..) => true
  }
}

spec fn is_registered(step: Step, state: State) -> Bool {
  match step {
    :open(batch, _, queue) => every verdict: Verdict {
      state.follow_up_for(batch, verdict) == Message { queue, payload: "" }
    }
    :on(batch, verdict, queue, payload) => state.follow_up_for(batch, verdict)
      == Message { queue, payload }
    :add(..) | :seal(_) | :rerun(..) => true
  }
}

spec fn adds_only_to(own_batch: BatchName?, steps: [Step]) -> Bool {
  every step in steps { step is :add(batch, _, _, _) and own_batch == batch }
}

spec fn has_room(state: State, own_batch: BatchName?) -> Bool {
  if own_batch is some(batch) { state.takes_members(batch, own_batch) }
}
