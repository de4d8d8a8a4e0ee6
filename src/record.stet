// What a failed job leaves behind. Other modules can't write its fields.
import server/store
import ./job { JobId }
import ./values { BatchName, QueueName, Reason, Tries }

// The job's batch and its id, which is the order that records are listed in.
pub type RecordKey = (BatchName, JobId)

// Why a delivery failed: its worker sent FAIL or RETRY, or its lease ran out.
pub type Cause = reported(Reason) | expired

pub type Record {
  pub readonly queue: QueueName,
  pub readonly tries: Tries,
  pub readonly cause: Cause,
  pub readonly copy_id: JobId? = none,  // The job that RERUN made from this one.
}

pub Record is store.Row

pub fn Record.new(queue: QueueName, tries: Tries, cause: Cause) -> Record {
  Record { queue, tries, cause }
}

pub fn Record.set_copy(edit self, id: JobId) {
  require @copy_id is none

  @copy_id = id
}
