// How the claims about commands are proved.
part of commands

proof fn stays_done(step: Step, start: Int, end: Int, before: State, after: State, leeway: Leeway) {
  require before.is_valid(), after.builds_on(before, leeway), is_done(step, start, end, before)
  require not leeway.delivers, not leeway.drops
  require if leeway.answer is some(answer) { Int(answer.job) <= start }

  claim is_done(step, start, end, after)
}

proof fn numbered_by(numbering: Numbering, steps: [Step], before: State, after: State) {
  require are_done_with(numbering.last_ids, steps, before, after)
  claim are_done(steps, before, after)
}

proof fn one_more_step(
  steps: [Step],
  index: Int,
  last_ids: [Int],
  first: State,
  second: State,
  third: State,
) {
  require 0 <= index < steps.size, first.is_valid(), second.builds_on(first, leeway_of_steps())
  require are_done_with(last_ids, steps[..index], first, second)
  require third.builds_on(second, leeway_of_step(steps[index])),
    is_done_alone(steps[index], second, third)

  claim are_done_with(last_ids + [third.last_issued()], steps[..index + 1], first, third)
  claim every name: BatchName { third.is_canceled_at(name) == second.is_canceled_at(name) }

  cancellation_lasts(second, third, leeway_of_step(steps[index]))

  prove every at in 0..index { is_done(steps[at], last_ids[at], last_ids[at + 1], third) } by {
    stays_done(
      steps[at],
      last_ids[at],
      last_ids[at + 1],
      second,
      third,
      leeway_of_step(steps[index]),
    )
  }
}

proof fn steps_leave_job(before: State, after: State, id: JobId) {
  require before.is_valid(), after.builds_on(before, leeway_of_steps()), before.has_job(id)

  claim after.is_valid() and after.job_row(id) == before.job_row(id)
  claim after.has_canceled_job(id) == before.has_canceled_job(id)

  cancellation_lasts(before, after, leeway_of_steps())
}

proof fn children_outlive_parent(
  steps: [Step],
  first: State,
  second: State,
  third: State,
  receipt: Receipt,
) {
  spec leeway = Leeway.answering(receipt.job, :success)

  require first.is_valid(), first.has_job(receipt.job), are_done(steps, first, second)
  require second.is_valid(),
    third.builds_on(second, leeway),
    third.last_issued() == second.last_issued()

  claim are_done(steps, first, third)

  prove every numbering: Numbering {
    if are_done_with(numbering.last_ids, steps, first, second) { are_done(steps, first, third) }
  } by {
    spec last_ids = numbering.last_ids
    prove every at in 0..steps.size {
      is_done(steps[at], last_ids[at], last_ids[at + 1], third)
    } by {
      stays_done(steps[at], last_ids[at], last_ids[at + 1], second, third, leeway)
    }

    numbered_by(numbering, steps, first, third)
  }
}
