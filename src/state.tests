// These tests break `State.rules` on purpose, which the commands never do.
import ./layout { Deal, Strip }

const key: SeriesKey = ("ann", "m")
const first_id = CheckpointId(1)

fn only_piece() -> Piece {
  strip = Strip { worker: 0, number: 0 }
  Piece { rows: strip, columns: strip }
}

// Returns whether the rules allow this edit, to a State that has one sealed checkpoint.
fn is_allowed(make_edit: fn(edit State)) -> Bool {
  var before = State {}
  layout = Deal { grid: (1, 1), block: (1, 1) }.layout(1, 1)
  matrix = Matrix { layout, element_size: 8, symmetry: :general }
  before.begin(key, Version { attempt: 1, step: 1 }, matrix, 1)
  before.add_piece(key, FileId { checkpoint: first_id, piece: only_piece(), fingerprint: 5 })

  var after = copy before, tx = saved_state.fake_tx("", Moment.epoch())
  make_edit(edit after)
  saved_state.run_rules(before, after, edit tx)
  tx.broken_rule is none
}

test "a piece can't be changed or removed while its checkpoint is in use" {
  row = (first_id, only_piece())
  expect not is_allowed(state => state.pieces.put(row, SavedPiece { fingerprint: 6 }))
  expect not is_allowed(state => state.pieces.remove(row))
  expect is_allowed(state => {
    state.drop(key)
    state.forget_pieces(first_id, 1)
  })
}

test "an id that hasn't been given out isn't retired" { expect not State {}.is_retired(first_id) }
