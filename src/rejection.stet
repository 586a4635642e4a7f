// Why a request was rejected. The client gets "ERR" and the case's name.
pub table Rejection | closes_connection: Bool {
  // The line isn't a valid request, so there's no telling where the next one begins.
  bad               | true
  // That attempt at that step was begun with another matrix or layout.
  mismatch          | false
  // A later attempt or step has been begun.
  stale             | false
  // An earlier step of this attempt is still being saved.
  busy              | false
  // The disk or the store failed. The request may or may not have taken effect.
  down              | false
}
