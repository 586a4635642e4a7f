// Why a request was rejected. The client gets "ERR" and the case's name.
pub type Rejection =
  | bad       // The line isn't a valid request.
  | mismatch  // That attempt at that step was begun with other matrices or layouts.
  | stale     // It's no later than the sealed step, or was given up, or a later one has been begun.
  | busy      // An earlier step of this attempt is still being saved.
  | unknown   // There's no such step_matrix or label. It may have been replaced or discarded.
  | unsealed  // The step_matrix isn't complete, so it can't be read.
  | sealed    // The step is complete, so it can't be given up.
  | outside   // The layout has no such worker or piece.
  | checksum  // The request or its bytes changed on the way.
  | size      // That isn't the piece's size.
  | conflict  // The piece has been saved already, with other bytes.
  | damaged   // A file no longer holds what was saved.
  | full      // The owner's quota, the disk or the store is full.
  | down      // The disk or the store failed. The request may or may not have taken effect.
