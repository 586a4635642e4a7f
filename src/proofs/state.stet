// Why each change keeps `State.is_valid` true.
part of state

spec fn differ_only_under(before: Pieces, after: Pieces, id: MatrixId) -> Bool {
  every key: (MatrixId, Piece) { key.0 == id or after.row(key) == before.row(key) }
}

proof fn others_are_unaffected(before: Pieces, after: Pieces, id: MatrixId, step: Step) {
  require differ_only_under(before, after, id)

  claim every at in 0..step.members.size {
    other = step.matrix_at(at)
    if other.id != id {
      missing_count(after, other) == missing_count(before, other)
        and has_every_piece(after, other) == has_every_piece(before, other)
    }
  }
}

proof fn is_complete_when_whole(pieces: Pieces, draft: Draft) {
  require has_true_counts(pieces, draft)

  claim draft.is_complete() == is_whole(pieces, draft.step)

  prove every at in 0..draft.step.members.size {
    (draft.missing_elements(at) == 0) == has_every_piece(pieces, draft.step.matrix_at(at))
  } by {
    is_zero_when_complete(pieces, draft.step.matrix_at(at))
  }
}

proof fn others_stay_sound(before: Pieces, after: Pieces, id: MatrixId, next_id: Int) {
  require differ_only_under(before, after, id)

  claim every series: Series {
    if is_sound(series, before, next_id) and not series.uses_id(id) {
      is_sound(series, after, next_id)
    }
  }
}

spec fn State.replaces_series(self, before: State, key: SeriesKey, series: Series) -> Bool {
  @series.row(key) == series and every other: SeriesKey {
    other == key or @series.row(other) == before.series.row(other)
  }
}

proof fn new_draft_is_valid(
  before: State,
  after: State,
  key: SeriesKey,
  series: Series,
  next: Step,
) {
  require before.is_valid(), after.replaces_series(before, key, series)
  require identical(after.pieces, before.pieces)
  require Int(next.first_id) == before.next_id, after.next_id == before.next_id + next.members.size
  require series.sealed == before.series.row(key)?.sealed, series.draft == Draft.new(next)

  claim after.is_valid()

  prove every at in 0..next.members.size {
    missing_count(after.pieces, next.matrix_at(at)) == next.members[at].matrix.stored_count()
  } by {
    all_start_missing(after.pieces, next.matrix_at(at))
  }
}

proof fn new_piece_is_valid(
  before: State,
  after: State,
  key: SeriesKey,
  series: Series,
  at: Size,
  piece: Piece,
) {
  require before.is_valid(), after.replaces_series(before, key, series)
  require after.next_id == before.next_id
  require before.series.row(key) is some(was)
    and was.draft is some(draft)
    and at < draft.step.members.size
    and adds_piece(before.pieces, after.pieces, draft.step.matrix_at(at), piece)
    and differ_only_under(before.pieces, after.pieces, draft.step.matrix_at(at).id)
    and series.adds_to(was, at, draft.step.members[at].matrix.stored_in(piece))

  claim after.is_valid()

  if before.series.row(key) is some(was) and was.draft is some(draft) {
    step_matrix = draft.step.matrix_at(at)
    count_gains_piece(before.pieces, after.pieces, step_matrix, piece)
    others_are_unaffected(before.pieces, after.pieces, step_matrix.id, draft.step)
    if was.sealed is some(sealed) {
      others_are_unaffected(before.pieces, after.pieces, step_matrix.id, sealed)
    }

    prove every other in 0..draft.step.members.size {
      (missing_count(after.pieces, draft.step.matrix_at(other)) == 0)
        == has_every_piece(after.pieces, draft.step.matrix_at(other))
    } by {
      is_zero_when_complete(after.pieces, draft.step.matrix_at(other))
    }

    prove is_sound(series, after.pieces, after.next_id)

    // No other name has this id, so the new piece isn't one of theirs.
    prove every other: SeriesKey {
      if other != key and before.series.row(other) is some(two) {
        are_apart(series, two) and are_apart(two, series) and not two.uses_id(step_matrix.id)
      }
    }

    others_stay_sound(before.pieces, after.pieces, step_matrix.id, after.next_id)
  }
}
