// One step of a calculation: a single matrix, or a set of them that's sealed together.
must not panic

import ./matrix { Matrix }

const max_members = 64

pub type Name = Text where is_name(it)
pub type Label = Text where is_name(it) and it.size <= 32

fn is_name(text: Str) -> Bool {
  1 <= text.size <= 128
    and text.bytes.all(c => c is 'a'..='z' | 'A'..='Z' | '0'..='9' | '-' | '_' | '.')
}

// Each start of a job is an attempt, and has a higher number than the one before.
pub data Version { attempt: Int, step: Int }

// The server's own number for one matrix of one step, which is never used again.
pub type MatrixId = distinct Int

// One matrix of one step. Its pieces and their files are kept under its id.
pub data StepMatrix { id: MatrixId, version: Version, matrix: Matrix }

// Each matrix of a set has a label, and a single matrix has none.
pub data Member { label: Label?, matrix: Matrix }

// They're in order of label, so two lists of the same matrices are equal.
pub type Members = List<Member> where 1 <= it.size <= max_members and has_rising_labels(it)

fn has_rising_labels(members: [Member]) -> Bool {
  every at in 1..members.size {
    members[at - 1].label is some(earlier) and members[at].label is some(later) and earlier < later
  }
}

pub fn single(matrix: Matrix) -> Members { [Member { label: none, matrix }] }

// What README.md calls a checkpoint. Its members' ids count up from `first_id`.
pub data Step { version: Version, members: Members, first_id: MatrixId }
  where Int(first_id) <= Int.max_value() - (members.size - 1)

pub fn Step.matrix_at(self, at: Size) -> StepMatrix {
  require at < @members.size

  id = MatrixId(Int(@first_id) + at)
  StepMatrix { id, version: @version, matrix: @members[at].matrix }
}

pub fn Step.last_id(self) -> MatrixId { MatrixId(Int(@first_id) + (@members.size - 1)) }

pub fn Step.uses_id(self, id: MatrixId) -> Bool { Int(@first_id) <= Int(id) <= Int(@last_id()) }

pub spec fn Step.has_matrix(self, matrix: Matrix) -> Bool {
  @members.any(member => member.matrix == matrix)
}

pub fn Step.position_of_id(self, id: MatrixId) -> Size? {
  if @uses_id(id) { Int(id) - Int(@first_id) } else { none }
}

// Finds the member with this label, or the single matrix if there's no label.
pub fn Step.position_of(self, label: Label?) -> Size? {
  claim if result is some(at) { at < @members.size and @members[at].label == label }
  claim (result is none) == every member in @members { member.label != label }

  @members.find_where(member => member.label == label)
}

pub fn Step.find(self, label: Label?) -> StepMatrix? {
  claim if result is some(found) {
    found.version == @version
      and @uses_id(found.id)
      and @members[Int(found.id) - Int(@first_id)] == Member { label, matrix: found.matrix }
  }

  @matrix_at(try @position_of(label))
}

// **Every matrix of a step is found by its own label,** so none is hidden behind another.
pub proof fn finds_each_member(step: Step, at: Size) {
  require at < step.members.size

  claim step.find(step.members[at].label) == step.matrix_at(at)

  prove every before in 0..at { step.members[before].label != step.members[at].label }
}

// A step that's being saved, with a count for each of its members.
pub data Draft { step: Step, saved_elements: List<Size> }
  where saved_elements.size == step.members.size

pub fn Draft.new(take step: Step) -> Draft {
  Draft { saved_elements: List.filled(step.members.size, 0), step }
}

pub fn Draft.missing_elements(self, at: Size) -> Int {
  require at < @step.members.size

  @step.members[at].matrix.stored_count() - @saved_elements[at]
}

pub fn Draft.is_complete(self) -> Bool {
  every at in 0..@step.members.size { @missing_elements(at) == 0 }
}
