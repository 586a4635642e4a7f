// Why a request was rejected. The client gets "ERR" and the case's name.
pub type Rejection =
  | bad       // The line isn't a valid request.
  | mismatch  // That attempt at that step was begun with another matrix or layout.
  | stale     // A later attempt or step has been begun.
  | busy      // An earlier step of this attempt is still being saved.
  | down      // The disk or the store failed. The request may or may not have taken effect.
