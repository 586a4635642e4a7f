import ./layout { Deal }
import ./step { Member, Members }

// It has four elements.
fn square() -> Matrix {
  layout = Deal { grid: (1, 1), block: (1, 1) }.layout(2, 2)
  Matrix { layout, element_size: 8, symmetry: :general }
}

fn step_at(attempt: Int, number: Int, members: Members = step.single(square())) -> Step {
  first_id = MatrixId(attempt * 1_000 + number * 10)
  Step { version: Version { attempt, step: number }, members, first_id }
}

fn sealed_at(attempt: Int, step: Int) -> Series {
  var series = Series.new()
  series.begin(step_at(attempt, step))
  series.add_elements(0, 4)
  series
}

test "the last element replaces the sealed checkpoint" {
  var series = sealed_at(1, 6)
  series.begin(step_at(1, 7))
  series.add_elements(0, 3)
  expect series.sealed == step_at(1, 6)
  series.add_elements(0, 1)
  expect series.sealed == step_at(1, 7) and series.draft is none
}

test "a set is sealed by the last element of all of its matrices" {
  members: Members = [
    Member { label: "a", matrix: square() },
    Member { label: "b", matrix: square() },
  ]
  (first, second) = each((0, 1), (1, 0))
  var series = sealed_at(1, 6)
  series.begin(step_at(1, 7, members))
  series.add_elements(first, 4)
  series.add_elements(second, 3)
  expect series.sealed == step_at(1, 6)
  expect series.draft?.missing_elements(first) == 0 and series.draft?.missing_elements(second) == 1
  series.add_elements(second, 1)
  expect series.sealed == step_at(1, 7, members) and series.draft is none
}

test "a sealed step can't be saved again, and nor can an earlier step or attempt" {
  var series = sealed_at(2, 6)
  series.begin(step_at(2, 6))  // A slow worker's repeat.
  expect series.begin(each(step_at(3, 6), step_at(3, 1), step_at(1, 7))) fails :stale
  expect series == sealed_at(2, 6)
}

test "a restarted job can save a step that's earlier than the unfinished one" {
  var series = sealed_at(1, 6)
  series.begin(step_at(1, 9))
  series.add_elements(0, 3)
  series.begin(step_at(2, 7))
  expect series.draft == Draft { step: step_at(2, 7), saved_elements: [0] }
  expect series.find(Version { attempt: 1, step: 9 }) is none
}

fn give_up(edit series: Series, step: Step) {
  series.begin(step)
  series.abandon(step.version)
}

test "a step that was given up is remembered until the sealed one keeps it out" {
  var series = sealed_at(1, 6)
  given_up = [step_at(1, 7), step_at(1, 9), step_at(2, 7), step_at(2, 9), step_at(900, 8)]
  for step in given_up { give_up(edit series, step) }

  // A mistaken step or attempt doesn't keep out the lower ones.
  series.begin(step_at(2, 8))
  series.add_elements(0, 4)
  expect series.sealed == step_at(2, 8) and series.abandoned == [Version { attempt: 2, step: 9 }]
  for step in given_up { expect series.begin(step) fails :stale }
}
