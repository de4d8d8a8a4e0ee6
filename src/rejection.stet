// Why a request was refused. The reply is `ERR` and the case's name, and nothing has changed.
pub type Rejection =
  | exists    // A batch already has that name.
  | missing   // No batch has that name.
  | sealed    // The batch is no longer open.
  | finished  // The batch has finished.
  | gone      // The job has settled, or never existed.
  | stale     // That delivery of the job is over, and the job hasn't settled.
