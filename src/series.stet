// The checkpoints that are saved under one name, and the rules for replacing one with the next.
must not panic

import server/store
import ./matrix { Matrix }
import ./rejection { Rejection }

// Each start of a job is an attempt, and has a higher number than the one before.
pub data Version { attempt: Int, step: Int }

// The server's own number for a checkpoint, which is never used again.
pub type CheckpointId = distinct Int

pub data Checkpoint { id: CheckpointId, version: Version, matrix: Matrix }

pub type Series {
  pub readonly draft: Checkpoint? = none,  // The checkpoint that's being saved.
}

pub Series is store.Row

pub fn Series.new() -> Series { Series {} }

// Makes `next` the draft. Every worker may ask for this, so a repeat changes nothing.
pub fn Series.begin(edit self, next: Checkpoint) {
  if @draft is some(draft) {
    if draft.version == next.version {
      if draft.matrix != next.matrix { fail Rejection.mismatch }
      return
    }

    if next.version.attempt < draft.version.attempt { fail Rejection.stale }
    if next.version.attempt == draft.version.attempt {
      fail if next.version.step < draft.version.step { Rejection.stale } else { Rejection.busy }
    }
  }

  @draft = next
}
