// The promises about records, which are among those in promises.stet. The one that a job has a
// record exactly when it counts as failed is in counting.stet.
part of state

// A record as clients see it, which leaves out a row that's still to be purged.
pub spec fn State.record_of(self, key: RecordKey) -> Record? {
  if @is_current(key) { @record_row(key) } else { none }
}

spec fn State.record_row(self, key: RecordKey) -> Record? {
  @uncopied.row(key) else @copied.row(key)
}

// The id was issued after the batch that now has this name was opened.
spec fn State.is_current(self, key: RecordKey) -> Bool {
  @batches.row(key.0) is some(batch) and Int(batch.follow_up_id) < Int(key.1)
}

spec fn State.work_payload(self, id: JobId) -> Payload? { @payloads.row((id, "work")) }

spec fn State.copy_of(self, key: RecordKey) -> JobId? { (try @record_of(key)).copy_id }

// ## What's true of every saved state

// No job has two records, and no unsettled job has one.
spec fn State.has_sound_records(self) -> Bool {
  jobs_are_current = every id: JobId {
    if @batch_of(id) is some(name) { @is_current((name, id)) }
  }

  rows_are_sound = every key: RecordKey {
    if @record_row(key) is some(record) {
      @is_spent(key.1)
        and @work_payload(key.1) is not none
        and (record.copy_id is none) == (@copied.row(key) is none)
        and (@uncopied.row(key) is none or @copied.row(key) is none)
    }
  }

  jobs_are_current and rows_are_sound and every key: RecordKey {
    every other: RecordKey {
      if @record_row(key) is not none and @record_row(other) is not none and key.1 == other.1 {
        key == other
      }
    }
  }
}

// No two records show the same job as their copy.
spec fn State.has_distinct_copies(self) -> Bool {
  every key: RecordKey {
    if @copy_of(key) is some(id) {
      Int(id) <= @last_id and every other: RecordKey {
        if @copy_of(other) == id { other == key }
      }
    }
  }
}

// ## What's true of every change

// A record is made from a job as it settles, and lasts until its batch is forgotten. All that it
// can gain is a copy, which it then keeps. So no job is copied twice.
spec fn State.records_follow(self, before: State) -> Bool {
  every key: RecordKey {
    match (before.record_of(key), @record_of(key)) {
      (none, none) => true
      (none, some(record)) => before.jobs.row(key.1) is some(job)
        and job.batch == key.0
        and job.kind == :work(record.tries)
        and job.queue == record.queue
        and @work_payload(key.1) == before.work_payload(key.1)
      (some(_), none) => @has_just_forgotten(key.0, before)
      (some(earlier), some(later)) => later.queue == earlier.queue
        and later.tries == earlier.tries
        and later.cause == earlier.cause
        and (earlier.copy_id is none or later.copy_id == earlier.copy_id)
        and @work_payload(key.1) == before.work_payload(key.1)
    }
  }
}

// A record only gains a copy in the change that adds that job.
spec fn State.adds_its_copies(self, before: State, leeway: Leeway) -> Bool {
  every key: RecordKey {
    if @copy_of(key) is some(id) and before.copy_of(key) is none {
      leeway.copies and Int(id) > before.last_id and @repeats(id, key)
    }
  }
}

// The job has the record's queue, tries and payload.
spec fn State.repeats(self, id: JobId, key: RecordKey) -> Bool {
  @record_of(key) is some(record)
    and @jobs.row(id) is some(job)
    and job.kind == :work(record.tries)
    and job.queue == record.queue
    and @work_payload(id) == @work_payload(key.1)
}

// ## For the claims about commands

// If the job has a record, it gives this cause.
pub spec fn State.has_cause(self, id: JobId, cause: Cause) -> Bool {
  every key: RecordKey {
    if key.1 == id and @record_of(key) is some(record) { record.cause == cause }
  }
}

// The ids after `start`, up to `end`, are those of a RERUN's copies.
pub spec fn State.are_copies(self, start: Int, end: Int, target: BatchName) -> Bool {
  start <= end and every id: JobId {
    if start < Int(id) <= end { @is_waiting_copy(id, target) }
  }
}

// The job is waiting in `target` with its full tries, and a record shows it as its copy.
spec fn State.is_waiting_copy(self, id: JobId, target: BatchName) -> Bool {
  @jobs.row(id) is some(job)
    and job.batch == target
    and job.progress is :waiting(_)
    and job.attempt == 0
    and any key: RecordKey { @copy_of(key) == id and @repeats(id, key) }
}
