// Why each change keeps `State.is_valid` true.
part of state

spec fn differ_only_under(before: Pieces, after: Pieces, id: CheckpointId) -> Bool {
  every key: (CheckpointId, Piece) { key.0 == id or after.row(key) == before.row(key) }
}

proof fn checkpoint_is_unaffected(
  before: Pieces,
  after: Pieces,
  id: CheckpointId,
  other: Checkpoint,
) {
  require differ_only_under(before, after, id), other.id != id

  claim missing_count(after, other) == missing_count(before, other)
  claim has_every_piece(after, other) == has_every_piece(before, other)
}

proof fn others_stay_sound(before: Pieces, after: Pieces, id: CheckpointId, next_id: Int) {
  require differ_only_under(before, after, id)

  claim every series: Series {
    if is_sound(series, before, next_id) and not series.uses_id(id) {
      is_sound(series, after, next_id)
    }
  }
}

spec fn State.replaces_series(self, before: State, key: SeriesKey, series: Series) -> Bool {
  @series.row(key) == series and every other: SeriesKey {
    other == key or @series.row(other) == before.series.row(other)
  }
}

proof fn new_draft_is_valid(
  before: State,
  after: State,
  key: SeriesKey,
  series: Series,
  next: Checkpoint,
) {
  require before.is_valid(), after.replaces_series(before, key, series)
  require identical(after.pieces, before.pieces)
  require Int(next.id) == before.next_id, after.next_id == before.next_id + 1
  require series.sealed == before.series.row(key)?.sealed,
    series.draft == Draft { checkpoint: next }

  claim after.is_valid()

  all_start_missing(after.pieces, next)
}

proof fn new_piece_is_valid(
  before: State,
  after: State,
  key: SeriesKey,
  series: Series,
  checkpoint: Checkpoint,
  piece: Piece,
) {
  require before.is_valid(), after.replaces_series(before, key, series)
  require after.next_id == before.next_id
  require adds_piece(before.pieces, after.pieces, checkpoint, piece)
  require differ_only_under(before.pieces, after.pieces, checkpoint.id)
  require before.series.row(key) is some(was)
    and was.draft is some(draft)
    and draft.checkpoint == checkpoint
    and if checkpoint.matrix.stored_in(piece) == draft.missing_elements() {
      series.sealed == checkpoint and series.draft is none
    } else {
      series.sealed == was.sealed
        and series.draft is some(now)
        and now.checkpoint == checkpoint
        and now.saved_elements == draft.saved_elements + checkpoint.matrix.stored_in(piece)
    }

  claim after.is_valid()

  count_gains_piece(before.pieces, after.pieces, checkpoint, piece)
  is_zero_when_complete(after.pieces, checkpoint)
  if before.series.row(key) is some(was) {
    if was.sealed is some(sealed) {
      checkpoint_is_unaffected(before.pieces, after.pieces, checkpoint.id, sealed)
    }
  }

  // No other name has this id, so the new piece isn't one of theirs.
  prove every other: SeriesKey {
    if other != key and before.series.row(other) is some(two) {
      are_apart(series, two) and are_apart(two, series) and not two.uses_id(checkpoint.id)
    }
  }

  others_stay_sound(before.pieces, after.pieces, checkpoint.id, after.next_id)
}
