// The steps that are saved under one name, and the rules for replacing one with the next.
must not panic

import server/store
import ./matrix { Matrix }
import ./rejection { Rejection }
import ./step { Draft, MatrixId, Step, StepMatrix, Version }

pub type Series {
  pub readonly sealed: Step? = none,
  pub readonly draft: Draft? = none,

  // The steps that were given up, apart from those that the sealed one keeps out anyway. If one
  // could be begun again, a slow worker would bring it back, or mix its pieces into a second try.
  pub readonly abandoned: List<Version> = [],
}
  // A draft is never complete, and never behind what it would replace.
  claim if @draft is some(draft) { not draft.is_complete() }
  claim if @draft is some(draft) and @sealed is some(sealed) {
    draft.step.version.step > sealed.version.step
      and draft.step.version.attempt >= sealed.version.attempt
  }

  // **A sealed step stays, with all of its matrices, until a later one is sealed in its place.**
  claim every method {
    if old @sealed is some(before) {
      @sealed is some(after) and (after == before or after.version.step > before.version.step)
    }
  }

  // **A step that's gone for good never comes back,** whatever is begun, sealed or given up later.
  claim every method {
    every version: Version {
      if (old self).is_gone(version) { @is_gone(version) }
    }
  }

pub Series is store.Row {
  version = 2

  fn upgrade(take old: SeriesV1) -> Series {
    Series {
      sealed: old.sealed.map(sealed => step_of(sealed)),
      draft: old.draft.map(draft => Draft {
        step: step_of(draft.checkpoint),
        saved_elements: [draft.saved_elements],
      }),
    }
  }
}

pub fn Series.new() -> Series { Series {} }

pub fn Series.add_matrices(self, edit matrices: List<Matrix>) {
  claim every matrix in matrices { (old matrices).has(matrix) or @has_matrix(matrix) }

  if @sealed is some(sealed) {
    for member in sealed.members { matrices.push(member.matrix) }
  }

  if @draft is some(draft) {
    for member in draft.step.members { matrices.push(member.matrix) }
  }
}

pub spec fn Series.uses_id(self, id: MatrixId) -> Bool {
  (@sealed is some(sealed) and sealed.uses_id(id))
    or (@draft is some(draft) and draft.step.uses_id(id))
}

pub spec fn Series.has_matrix(self, matrix: Matrix) -> Bool {
  (@sealed is some(sealed) and sealed.has_matrix(matrix))
    or (@draft is some(draft) and draft.step.has_matrix(matrix))
}

// Whether this version isn't there, and can't be begun.
pub spec fn Series.is_gone(self, version: Version) -> Bool {
  is_behind = @sealed is some(sealed)
    and (version.step <= sealed.version.step or version.attempt < sealed.version.attempt)
  @sealed?.version != version
    and @draft?.step.version != version
    and (is_behind or @abandoned.has(version))
}

// Returns the sealed step or the draft, if it has this version.
pub fn Series.find(self, version: Version) -> Step? {
  claim if result is some(found) {
    found.version == version and (found == @sealed or found == @draft?.step)
  }

  claim (result is not none) == (@sealed?.version == version or @draft?.step.version == version)

  if @sealed?.version == version { return @sealed }
  if @draft?.step.version == version { @draft?.step } else { none }
}

fn can_replace(next: Version, sealed: Step) -> Bool {
  next.step > sealed.version.step and next.attempt >= sealed.version.attempt
}

// Whether beginning this version would discard the draft, if nothing else keeps it out.
pub fn Series.is_displaced_by(self, next: Version) -> Bool {
  @draft is some(draft) and next.attempt > draft.step.version.attempt
}

// Returns why a version that's new to this series can't be begun.
fn Series.obstacle(self, next: Version) -> Rejection? {
  if @sealed is some(sealed) and not can_replace(next, sealed) { return :stale }
  if @abandoned.has(next) { return :stale }

  unfinished = (try @draft).step.version
  if @is_displaced_by(next) { return none }
  if next.attempt == unfinished.attempt and next.step > unfinished.step { :busy } else { :stale }
}

// Makes `next` the draft. Every worker may ask for this, so a repeat changes nothing.
pub fn Series.begin(edit self, next: Step) {
  spec is_repeat = old @find(next.version) is not none

  claim @sealed == old @sealed and @abandoned == old @abandoned
  claim if fails or is_repeat { @draft == old @draft }
  claim if is_repeat {
    succeeds == (old @find(next.version)?.members == next.members)
  }

  // **A new step or attempt starts with nothing,** and only a later attempt discards saved work.
  claim if succeeds and not is_repeat {
    @draft is some(draft) and draft.step == next and draft.saved_elements.all(count => count == 0)
  }

  claim if old @draft is some(before) and @draft != before {
    next.version.attempt > before.step.version.attempt
  }

  // A restarted job is never locked out by what the last one left unfinished.
  spec follows_sealed = old @sealed is not some(sealed)
    or (next.version.step > sealed.version.step and next.version.attempt >= sealed.version.attempt)
  spec displaces_draft =
    old @draft is not some(draft) or next.version.attempt > draft.step.version.attempt
  spec was_given_up = (old @abandoned).has(next.version)
  claim if not is_repeat {
    succeeds == (follows_sealed and displaces_draft and not was_given_up)
  }

  claim if (old self).is_gone(next.version) { fails Rejection.stale }

  if @find(next.version) is some(known) {
    if known.members != next.members { fail Rejection.mismatch }
    return
  }

  if @obstacle(next.version) is some(reason) { fail reason }
  @draft = Draft.new(next)
}

// Discards the draft, if it has this version.
pub fn Series.abandon(edit self, version: Version) {
  claim succeeds == (old @draft?.step.version == version)
  claim if old @sealed?.version == version { fails Rejection.sealed }
  claim if old @find(version) is none { fails Rejection.unknown }
  claim if fails { self == old self }

  // **The sealed step stays,** and only the named one is kept out from now on.
  claim @sealed == old @sealed
  claim if succeeds { @draft is none and @is_gone(version) }
  claim if succeeds { @abandoned == old @abandoned + [version] }

  if @sealed?.version == version { fail Rejection.sealed }
  if @draft?.step.version != version { fail Rejection.unknown }
  @draft = none
  @abandoned.push(version)
}

// **A step is sealed when no element of any of its matrices is missing, and not before.** Until
// then, new elements count only toward their own matrix.
pub spec fn Series.adds_to(self, was: Series, at: Int, count: Int) -> Bool {
  before = was.draft else return false
  is_last = every other in 0..before.step.members.size {
    before.missing_elements(other) == if other == at { count } else { 0 }
  }

  if is_last { return @sealed == before.step and @draft is none }
  after = @draft else return false
  @sealed == was.sealed
    and after.step == before.step
    and every other, saved in after.saved_elements {
      saved == before.saved_elements[other] + if other == at { count } else { 0 }
    }
}

// Counts the elements of a new piece of one of the draft's members, and seals the whole step if
// they were the last.
pub fn Series.add_elements(edit self, at: Size, count: Size) {
  require @draft is some(draft)
    and at < draft.step.members.size
    and count <= draft.missing_elements(at)

  claim @adds_to(old self, at, count)
  claim every version in @abandoned { (old @abandoned).has(version) }

  var draft = copy @draft else panic("there's a draft")
  draft.saved_elements[at] += count
  if draft.is_complete() {
    abandoned = @abandoned.filter(version => can_replace(version, draft.step))
    self = Series { sealed: draft.step, draft: none, abandoned }
  } else {
    @draft = draft
  }
}

// ## Rows that were saved when a step was always a single matrix

data DraftV1 { checkpoint: StepMatrix, saved_elements: Size = 0 }

fn DraftV1.missing_elements(self) -> Int { @checkpoint.matrix.stored_count() - @saved_elements }

type SeriesV1 { sealed: StepMatrix? = none, draft: DraftV1? = none }
  claim if @draft is some(draft) { draft.missing_elements() > 0 }
  claim if @draft is some(draft) and @sealed is some(sealed) {
    draft.checkpoint.version.step > sealed.version.step
      and draft.checkpoint.version.attempt >= sealed.version.attempt
  }

pub SeriesV1 is store.Row

// It keeps its id, and so its pieces and their files.
fn step_of(step_matrix: StepMatrix) -> Step {
  StepMatrix { id, version, matrix } = step_matrix
  Step { version, members: step.single(matrix), first_id: id }
}
