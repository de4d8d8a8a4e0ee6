// The replies to commands. The code goes by their cases, so their wording matters only to clients.
import ./job { Kind, Receipt }
import ./protocol { Malformed }
import ./rejection { Rejection, StepRejection }
import ./values { BatchName, Payload }

pub type Reply =
  | ok
  | copied(added: Int, left: Int)
  | delivery(receipt: Receipt, kind: Kind, batch: BatchName, payload: Payload)
  | no_job
  | job_put_back  // It will have another try.
  | job_failed    // It's out of tries.
  | job_canceled  // Its batch has been canceled.
  | refused(Rejection)
  | step_refused(StepRejection)
  | fatal(FatalError)

// These end the connection, since the requests behind one may depend on it, as a SEAL does on an
// ADD.
pub type FatalError =
  | syntax       // The request is malformed.
  | too_long     // It's too large to read, or for the store ever to save.
  | unavailable  // The server has no room for it now.
  | unsure       // The store may or may not have saved it.

pub fn Reply.malformed(reason: Malformed) -> Reply {
  match reason {
    :syntax => :fatal(:syntax)
    :too_long => :fatal(:too_long)
  }
}

pub fn Reply.text(self) -> Text {
  // The claims about ACK go by these cases, and this carries them through to its worker.
  claim if self is :ok { result == "OK" }
  claim if self is :job_canceled { result == "OK canceled" }

  match self {
    :ok => "OK"
    :copied(added, left) => "OK {added} {left}"
    :delivery(receipt, kind, batch, payload) =>
      "JOB {Int(receipt.job)} {receipt.attempt} {word_for(kind)} {batch} {payload}"
    :no_job => "NONE"
    :job_put_back => "OK retry"
    :job_failed => "OK failed"
    :job_canceled => "OK canceled"
    :refused(rejection) => "ERR {rejection.name}"
    :step_refused(rejection) => "ERR {rejection.reason.name} {rejection.step}"
    :fatal(error) => "ERR {error.name}"
  }
}

// This doesn't use `Kind.label`, which is saved and so can't be reworded.
fn word_for(kind: Kind) -> Str {
  match kind {
    :work(_) => "work"
    :follow_up(:success) => "success"
    :follow_up(:failure) => "failure"
  }
}
