// The checkpoints that are saved under one name, and the rules for replacing one with the next.
must not panic

import server/store
import ./matrix { Matrix }
import ./rejection { Rejection }

pub type Name = Text where is_name(it)

fn is_name(text: Str) -> Bool {
  1 <= text.size <= 128
    and text.bytes.all(c => c is 'a'..='z' | 'A'..='Z' | '0'..='9' | '-' | '_' | '.')
}

// Each start of a job is an attempt, and has a higher number than the one before.
pub data Version { attempt: Int, step: Int }

// The server's own number for a checkpoint, which is never used again.
pub type CheckpointId = distinct Int

pub data Checkpoint { id: CheckpointId, version: Version, matrix: Matrix }

// A checkpoint that's being saved.
pub data Draft { checkpoint: Checkpoint, saved_elements: Size = 0 }

pub fn Draft.missing_elements(self) -> Int { @checkpoint.matrix.stored_count() - @saved_elements }

pub type Series { pub readonly sealed: Checkpoint? = none, pub readonly draft: Draft? = none }
  // A draft is never complete, and never behind what it would replace.
  claim if @draft is some(draft) { draft.missing_elements() > 0 }
  claim if @draft is some(draft) and @sealed is some(sealed) {
    draft.checkpoint.version.step > sealed.version.step
      and draft.checkpoint.version.attempt >= sealed.version.attempt
  }

  // **A sealed checkpoint stays until a later step is sealed in its place.**
  claim every method {
    if old @sealed is some(before) {
      @sealed is some(after) and (after == before or after.version.step > before.version.step)
    }
  }

pub Series is store.Row

pub fn Series.new() -> Series { Series {} }

pub fn Series.checkpoints(self) -> List<Checkpoint> {
  claim every checkpoint: Checkpoint {
    result.has(checkpoint) == (checkpoint == @sealed or checkpoint == @draft?.checkpoint)
  }

  var all = List<Checkpoint>()
  if @sealed is some(sealed) { all.push(sealed) }
  if @draft is some(draft) { all.push(draft.checkpoint) }
  all
}

pub spec fn Series.uses_id(self, id: CheckpointId) -> Bool {
  @sealed?.id == id or @draft?.checkpoint.id == id
}

pub spec fn Series.has_matrix(self, matrix: Matrix) -> Bool {
  @sealed?.matrix == matrix or @draft?.checkpoint.matrix == matrix
}

// Returns the sealed checkpoint or the draft, if it has this version.
pub fn Series.find(self, version: Version) -> Checkpoint? {
  claim if result is some(found) {
    found.version == version and (found == @sealed or found == @draft?.checkpoint)
  }

  claim (result is not none)
    == (@sealed?.version == version or @draft?.checkpoint.version == version)

  if @sealed?.version == version { return @sealed }
  if @draft?.checkpoint.version == version { @draft?.checkpoint } else { none }
}

// Returns why a version that's new to this series can't be begun.
fn Series.obstacle(self, next: Version) -> Rejection? {
  if @sealed is some(sealed) {
    if next.step <= sealed.version.step or next.attempt < sealed.version.attempt { return :stale }
  }

  unfinished = (try @draft).checkpoint.version
  if next.attempt > unfinished.attempt { return none }
  if next.attempt == unfinished.attempt and next.step > unfinished.step { :busy } else { :stale }
}

// Makes `next` the draft. Every worker may ask for this, so a repeat changes nothing.
pub fn Series.begin(edit self, next: Checkpoint) {
  spec is_repeat = old @find(next.version) is not none

  claim @sealed == old @sealed
  claim if fails or is_repeat { @draft == old @draft }
  claim if is_repeat { succeeds == (old @find(next.version)?.matrix == next.matrix) }

  // **A new step or attempt starts with nothing,** and only a later attempt discards saved work.
  claim if succeeds and not is_repeat { @draft == Draft { checkpoint: next, saved_elements: 0 } }
  claim if old @draft is some(before) and @draft != before {
    next.version.attempt > before.checkpoint.version.attempt
  }

  // A restarted job is never locked out by what the last one left unfinished.
  spec follows_sealed = old @sealed is not some(sealed)
    or (next.version.step > sealed.version.step and next.version.attempt >= sealed.version.attempt)
  spec displaces_draft =
    old @draft is not some(draft) or next.version.attempt > draft.checkpoint.version.attempt
  claim if not is_repeat { succeeds == (follows_sealed and displaces_draft) }

  if @find(next.version) is some(known) {
    if known.matrix != next.matrix { fail Rejection.mismatch }
    return
  }

  if @obstacle(next.version) is some(reason) { fail reason }
  @draft = Draft { checkpoint: next }
}

// Counts the elements of a new piece of the draft, and seals it if they were the last.
pub fn Series.add_elements(edit self, count: Size) {
  require @draft is some(draft) and count <= draft.missing_elements()

  // **It's sealed when no element is missing, and not before.**
  claim if old @draft is some(before) {
    if count == before.missing_elements() {
      @sealed == before.checkpoint and @draft is none
    } else {
      @sealed == old @sealed
        and @draft == Draft { ..before, saved_elements: before.saved_elements + count }
    }
  }

  before = @draft else panic("there's a draft")
  if count == before.missing_elements() {
    self = Series { sealed: before.checkpoint }
  } else {
    @draft = Draft { ..before, saved_elements: before.saved_elements + count }
  }
}
