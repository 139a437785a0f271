// Why a request was rejected. The client gets "ERR" and the case's name.
pub type Rejection =
  | missing   // There's no such recording, or it was deleted during the request.
  | exists    // A recording already has that name.
  | offset    // The server has a different number of bytes than the client thinks.
  | checksum  // The bytes don't match their CRC-32.
  | format    // A run header makes no sense, or is cut and can't be completed so that it does.
  | partial   // The recording can't be finished in the middle of a run.
  | finished  // The recording takes no more pieces.
  | open      // The recording can't be renamed until it's finished.
