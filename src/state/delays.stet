// Ending the delays that RETRY starts.
part of state

// A change's time is in whole milliseconds. So delays that would end together are kept a
// microsecond apart, in the order of their RETRYs.
fn State.behind_ties(self, until: Moment) -> Moment {
  claim until <= result <= until + 1ms

  ties = @jobs.all_by(it => it.delay_end).from(until).before(until + 1ms)
  [last] = ties.reversed().limit(1).values() else return until
  :delayed(last_end) = last.progress else panic("a job with a delay's end is delayed")
  last_end + 1us
}

pub fn State.has_ended_delay(self, now: Moment) -> Bool { @first_ended_delay(now) is not none }

fn State.first_ended_delay(self, now: Moment) -> JobId? {
  claim if result is some(id) { @delay_end_of(id) is some(until) and until <= now }

  // No delay that's over is missed, and none ends before the one that's found.
  claim every other: JobId {
    if @delay_end_of(other) is some(until) and until <= now {
      result is some(id) and @delay_end_of(id) is some(first) and first <= until
    }
  }

  [id] = @jobs.all_by(it => it.delay_end).limit(1).keys() else return none
  if @job(id).progress is :delayed(until) and until <= now { id } else { none }
}

// Sends a chunk of the jobs whose delays are over to the backs of their queues, in the order that
// those ended. It drops any canceled ones that a sweep hasn't reached.
pub fn State.end_delays(edit self, now: Moment, chunk_size: ChunkSize) {
  claim @builds_on(old self, Leeway { drops: true, time: now })

  var work = 0
  while work < chunk_size and @first_ended_delay(now) is some(id) {
    invariant @builds_on(old self, Leeway { drops: true, time: now })

    var job = @job(id)
    if @is_canceled(job) {
      work += @drop_canceled_job(id)
      continue
    }

    spec before = self
    job.end_delay(now, @next_turn())
    @jobs.put(id, job)
    prove @builds_on(before, Leeway { time: now })
    work += 1
  }
}
