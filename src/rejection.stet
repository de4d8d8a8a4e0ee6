// Why a request was refused. The reply is `ERR` and the case's name, and nothing has changed.
pub type Rejection =
  | exists  // A batch already has that name.
