// These tests break `State.rules` on purpose, which the commands never do.
import ./layout { Deal, Strip }

const key: SeriesKey = ("ann", "m")
const first_id = MatrixId(1)

fn only_piece() -> Piece {
  strip = Strip { worker: 0, number: 0 }
  Piece { rows: strip, columns: strip }
}

fn seal(edit state: State, number: Int) {
  id = MatrixId(state.next_id)
  layout = Deal { grid: (1, 1), block: (1, 1) }.layout(1, 1)
  matrix = Matrix { layout, element_size: 8, symmetry: :general }
  state.begin(key, Version { attempt: 1, step: number }, step.single(matrix), 1)
  state.add_piece(key, FileId { matrix_id: id, piece: only_piece(), fingerprint: 5 })
}

// Returns whether the rules allow this edit, to a State that has sealed step 1.
fn is_allowed(make_edit: fn(edit State) fails Rejection) -> Bool {
  var before = State {}
  seal(edit before, 1)

  var after = copy before, tx = saved_state.fake_tx("", Moment.epoch())
  make_edit(edit after)
  saved_state.run_rules(before, after, edit tx)
  tx.broken_rule is none
}

test "a piece can't be changed or removed while its checkpoint is in use" {
  row = (first_id, only_piece())
  expect not is_allowed(state => state.pieces.put(row, SavedPiece { fingerprint: 6 }))
  expect not is_allowed(state => state.pieces.remove(row))
  expect is_allowed(state => {
    state.drop(key)
    state.forget_pieces(first_id, 1)
  })
}

test "a sealed checkpoint can only give way to a later step, or be dropped" {
  expect not is_allowed(state => state.series.put(key, Series.new()))
  for step in [0, 1, 2] {
    is_replaced = is_allowed(state => {
      state.drop(key)
      seal(edit state, step)
    })

    expect is_replaced == (step == 2)
  }

  expect is_allowed(state => state.drop(key))
}

test "the ids can't start again" { expect not is_allowed(state => state.next_id = 1) }

test "an id that hasn't been given out isn't retired" { expect not State {}.is_retired(first_id) }
