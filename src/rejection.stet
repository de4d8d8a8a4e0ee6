// Why a request was refused. The reply is `ERR` and the case's name, and nothing has changed.
pub type Rejection =
  | exists      // A batch already has that name.
  | missing     // No batch has that name.
  | sealed      // The batch is no longer open.
  | canceled    // The batch has been canceled.
  | finished    // The batch has finished.
  | unfinished  // The batch hasn't finished.
  | gone        // The job has settled, or never existed.
  | stale       // That delivery of the job is over, and the job hasn't settled.
  | too_many    // The request's RERUNs would copy more jobs than one request may.

// One of a request's steps was refused, so none took effect. They count from 1.
pub data StepRejection { step: Int, reason: Rejection }

// The server's memory can't hold what a request would add.
pub data NoRoom {}
