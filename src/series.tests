import ./layout { Deal }

// It has four elements.
fn checkpoint(attempt: Int, step: Int) -> Checkpoint {
  layout = Deal { grid: (1, 1), block: (1, 1) }.layout(2, 2)
  Checkpoint {
    id: CheckpointId(attempt * 100 + step),
    version: Version { attempt, step },
    matrix: Matrix { layout, element_size: 8, symmetry: :general },
  }
}

fn sealed_at(attempt: Int, step: Int) -> Series {
  var series = Series.new()
  series.begin(checkpoint(attempt, step))
  series.add_elements(4)
  series
}

test "the last element replaces the sealed checkpoint" {
  var series = sealed_at(1, 6)
  series.begin(checkpoint(1, 7))
  series.add_elements(3)
  expect series.sealed == checkpoint(1, 6)
  series.add_elements(1)
  expect series.sealed == checkpoint(1, 7) and series.draft is none
}

test "a sealed step can't be saved again, and nor can an earlier step or attempt" {
  var series = sealed_at(2, 6)
  series.begin(checkpoint(2, 6))  // A slow worker's repeat.
  expect series.begin(each(checkpoint(3, 6), checkpoint(3, 1), checkpoint(1, 7))) fails :stale
  expect series == sealed_at(2, 6)
}

test "a restarted job can save a step that's earlier than the unfinished one" {
  var series = sealed_at(1, 6)
  series.begin(checkpoint(1, 9))
  series.add_elements(3)
  series.begin(checkpoint(2, 7))
  expect series.draft == Draft { checkpoint: checkpoint(2, 7), saved_elements: 0 }
  expect series.find(Version { attempt: 1, step: 9 }) is none
}
