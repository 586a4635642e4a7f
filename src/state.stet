// The stored tables, which say what has been saved. The elements themselves are in files.
part proofs/state, proofs/tally

import server/saved_state
import server/store
import ./layout { Index, Layout, Piece }
import ./matrix { Matrix }
import ./piece_files { FileId }
import ./quota { Gibibytes }
import ./rejection { Rejection }
import ./series { Series }
import ./step { Draft, MatrixId, Members, Name, Step, StepMatrix, Version }

// Each owner of a token has their own names.
pub type SeriesKey = (Text, Name)

data SavedPiece { fingerprint: u64 }

type Pieces = store.Table<(MatrixId, Piece), SavedPiece>

data SeriesIndexes { matrix_id: store.Index<MatrixId> }

SeriesIndexes is store.Indexes<SeriesKey, Series> {
  fn add_keys(edit self, _key: SeriesKey, series: Series) {
    claim every id: MatrixId {
      @matrix_id.has(id) == ((old @matrix_id).has(id) or series.uses_id(id))
    }

    if series.sealed is some(sealed) { @add_ids(sealed) }
    if series.draft is some(draft) { @add_ids(draft.step) }
  }
}

fn SeriesIndexes.add_ids(edit self, step: Step) {
  claim every id: MatrixId {
    @matrix_id.has(id) == ((old @matrix_id).has(id) or step.uses_id(id))
  }

  for at in 0..step.members.size {
    invariant every id: MatrixId {
      @matrix_id.has(id) == ((old @matrix_id).has(id) or 0 <= Int(id) - Int(step.first_id) < at)
    }

    @matrix_id.add_unique(step.matrix_at(at).id)
  }
}

pub type State {
  next_id: Int = 1,
  series: store.Table<SeriesKey, Series, store.InMemory, SeriesIndexes> = store.Table(),
  pieces: store.Table<(MatrixId, Piece), SavedPiece> = store.Table(),
}

pub State is store.Tables

pub const database = saved_state.Database<State>.new()

pub State is saved_state.Stored {
  // This runs after every change, and nothing is saved if a rule is broken.
  fn rules(before: State, after: State, edit tx: saved_state.Tx) {
    pieces_are_kept = after.pieces.all_changes(
      before.pieces,
      (key, was, _) => was is none or after.is_retired(key.0),
    )
    kept_pieces =
      tx.keeps_rule("a piece stays as it is while its checkpoint is in use", pieces_are_kept)
    proved require kept_pieces

    // A rule can't tell who removed a row. That only `drop` does is claimed in main.stet.
    sealed_stays = after.series.all_changes(before.series, (_, was, now) => {
      was is not some(earlier) or now is not some(later) or keeps_sealed(earlier, later)
    })

    kept_sealed =
      tx.keeps_rule("a sealed checkpoint stays until a later step is sealed", sealed_stays)
    proved require kept_sealed

    kept_ids = tx.keeps_rule("an id is never given out again", after.next_id >= before.next_id)
    proved require kept_ids

    if not tx.skips_proof {
      proved require if before.is_valid() { after.is_valid() }
    }
  }
}

fn keeps_sealed(was: Series, now: Series) -> Bool {
  earlier = was.sealed else return true
  now.sealed is some(later) and (later == earlier or later.version.step > earlier.version.step)
}

// What's true of the tables after any number of changes. Nothing tests it as the server runs.
pub spec fn State.is_valid(self) -> Bool {
  @has_sound_series() and @has_unique_ids() and @has_no_early_pieces()
}

pub proof fn starts_valid() { claim State {}.is_valid() }

spec fn State.has_sound_series(self) -> Bool {
  every key: SeriesKey {
    if @series.row(key) is some(series) { is_sound(series, @pieces, @next_id) }
  }
}

// **Each matrix of a sealed step has every one of its pieces.** Each of a draft's counts is of that
// matrix's own pieces, each taken once.
spec fn is_sound(series: Series, pieces: Pieces, next_id: Int) -> Bool {
  (series.sealed is not some(sealed)
      or (Int(sealed.last_id()) < next_id and is_whole(pieces, sealed)))
    and (series.draft is not some(draft)
      or (Int(draft.step.last_id()) < next_id
        and (series.sealed is not some(earlier) or share_no_id(earlier, draft.step))
        and has_true_counts(pieces, draft)))
}

spec fn is_whole(pieces: Pieces, step: Step) -> Bool {
  every at in 0..step.members.size { has_every_piece(pieces, step.matrix_at(at)) }
}

spec fn has_true_counts(pieces: Pieces, draft: Draft) -> Bool {
  every at in 0..draft.step.members.size {
    draft.missing_elements(at) == missing_count(pieces, draft.step.matrix_at(at))
  }
}

spec fn share_no_id(one: Step, two: Step) -> Bool {
  Int(one.last_id()) < Int(two.first_id) or Int(two.last_id()) < Int(one.first_id)
}

// **No two names share a matrix's id,** so none can be given another's pieces.
spec fn State.has_unique_ids(self) -> Bool {
  every key: SeriesKey {
    every other: SeriesKey {
      if key != other and @series.row(key) is some(one) and @series.row(other) is some(two) {
        are_apart(one, two)
      }
    }
  }
}

spec fn are_apart(one: Series, two: Series) -> Bool {
  (one.sealed is not some(sealed) or is_apart_from(sealed, two))
    and (one.draft is not some(draft) or is_apart_from(draft.step, two))
}

spec fn is_apart_from(step: Step, series: Series) -> Bool {
  (series.sealed is not some(sealed) or share_no_id(step, sealed))
    and (series.draft is not some(draft) or share_no_id(step, draft.step))
}

// No piece is waiting under an id that's yet to be given out.
spec fn State.has_no_early_pieces(self) -> Bool {
  every key: (MatrixId, Piece) {
    if @pieces.row(key) is not none { Int(key.0) < @next_id }
  }
}

spec fn State.uses_id(self, key: SeriesKey, id: MatrixId) -> Bool {
  @series.row(key) is some(series) and series.uses_id(id)
}

// **A step is sealed when the last piece of all of its matrices is in, and not before.**
pub proof fn is_sealed_when_complete(state: State, key: SeriesKey) {
  require state.is_valid()

  claim if state.series_of(key).sealed is some(sealed) { is_whole(state.pieces, sealed) }
  claim if state.series_of(key).draft is some(draft) { not is_whole(state.pieces, draft.step) }

  if state.series_of(key).draft is some(draft) { is_complete_when_whole(state.pieces, draft) }
}

pub spec fn State.has_all_of(self, step: Step) -> Bool { is_whole(@pieces, step) }

// Whether each piece that workers have to send has been recorded for this matrix.
spec fn has_every_piece(pieces: Pieces, step_matrix: StepMatrix) -> Bool {
  every piece: Piece {
    if step_matrix.matrix.layout.has(piece) and not step_matrix.matrix.skips(piece) {
      pieces.row((step_matrix.id, piece)) is not none
    }
  }
}

// Whether this name has the same checkpoints and pieces that it had in `before`.
pub spec fn State.leaves_alone(self, before: State, key: SeriesKey) -> Bool {
  @series.row(key) == before.series.row(key) and every row: (MatrixId, Piece) {
    if before.uses_id(key, row.0) { @pieces.row(row) == before.pieces.row(row) }
  }
}

pub fn State.series_of(self, key: SeriesKey) -> Series { @series.get(key) else Series.new() }

pub fn State.begin(
  edit self,
  key: SeriesKey,
  version: Version,
  members: Members,
  limit: Gibibytes,
) {
  claim every other: SeriesKey { other == key or @leaves_alone(old self, other) }
  claim if succeeds and (old self).is_valid() { @is_valid() }

  // **A confirmed BEGIN has taken effect, and only a later attempt discards saved work.**
  claim if succeeds { @series_of(key).find(version)?.members == members }
  claim if succeeds and (old self).series_of(key).draft is some(draft) {
    @series_of(key).draft == draft or version.attempt > draft.step.version.attempt
  }

  claim before quota.allows(allowed, matrices) {
    allowed == limit
      and any State.matrices_of(_, owner) returned owned { owner == key.0 and owned == matrices }
  }

  var series = @series_of(key)
  next = Step { version, members, first_id: MatrixId(@next_id) }
  series.begin(next)
  if series.draft?.step.first_id != next.first_id { return }  // Another worker began it already.

  spec before = self
  @next_id += members.size
  spec changed = series
  @series.put(key, series)
  proof if before.is_valid() { new_draft_is_valid(before, self, key, changed, next) }

  // Failing here discards the edits above.
  if not quota.allows(limit, @matrices_of(key.0)) { fail Rejection.full }
}

spec fn State.has_matrix(self, owner: Text, matrix: Matrix) -> Bool {
  any key: SeriesKey {
    key.0 == owner and @series.row(key) is some(series) and series.has_matrix(matrix)
  }
}

fn State.matrices_of(self, owner: Text) -> List<Matrix> {
  // Nobody else's checkpoints count toward the quota, or a refusal could give them away.
  claim every matrix in result { @has_matrix(owner, matrix) }

  // The rows are read in place, since copying each would slow BEGIN down.
  var matrices = List<Matrix>()
  for row in @series.all().under(owner) {
    invariant every matrix in matrices { @has_matrix(owner, matrix) }

    row.read(series => series.add_matrices(edit matrices))
  }

  matrices
}

// Returns a piece's file, if it has been saved.
pub fn State.file_of(self, matrix_id: MatrixId, piece: Piece) -> FileId? {
  FileId { matrix_id, piece, fingerprint: (try @pieces.get((matrix_id, piece))).fingerprint }
}

// Returns whether the piece has been saved, and fails if that was with other bytes.
pub fn State.has_saved(self, file: FileId) -> Bool {
  claim if succeeds { result == (@file_of(file.matrix_id, file.piece) == file) }

  saved = @file_of(file.matrix_id, file.piece) else return false
  if saved != file { fail Rejection.conflict }
  true
}

// Records a piece whose file is on disk. While that was being written, another upload may have
// saved the same piece, or its step may have been displaced or given up.
pub fn State.add_piece(edit self, key: SeriesKey, file: FileId) {
  claim if (old self).is_valid() {
    every other: SeriesKey { other == key or @leaves_alone(old self, other) }
  }

  claim if succeeds and (old self).is_valid() { @is_valid() }
  claim if succeeds { @file_of(file.matrix_id, file.piece) == file }

  // **No other matrix gains a piece,** even in the same set.
  claim differ_only_under((old self).pieces, @pieces, file.matrix_id)

  // A new piece always fits in what's missing, so counting it can't panic.
  claim before Series.add_elements(series, at, count) {
    if (old self).is_valid() {
      series.draft is some(draft)
        and at < draft.step.members.size
        and count <= draft.missing_elements(at)
    }
  }

  if @has_saved(file) { return }

  var series = @series_of(key)
  step = series.draft?.step else fail Rejection.unknown
  at = step.position_of_id(file.matrix_id) else fail Rejection.unknown
  step_matrix = step.matrix_at(at)
  matrix = step_matrix.matrix

  spec before = self
  @pieces.insert((file.matrix_id, file.piece), SavedPiece { fingerprint: file.fingerprint })
  proof if before.is_valid() and matrix.layout.has(file.piece) {
    count_gains_piece(before.pieces, @pieces, step_matrix, file.piece)
  }

  series.add_elements(at, matrix.column_sizes(file.piece).sum() / matrix.element_size)
  spec changed = series
  @series.put(key, series)
  proof if before.is_valid() {
    new_piece_is_valid(before, self, key, changed, at, file.piece)
  }
}

// The step's ids are retired by this, so the sweeper frees its pieces.
pub fn State.abandon(edit self, key: SeriesKey, version: Version) {
  spec was = (old self).series_of(key)

  // **Only the named, unfinished step is discarded.**
  claim every other: SeriesKey { other == key or @leaves_alone(old self, other) }
  claim @series_of(key).sealed == was.sealed and identical(@pieces, (old self).pieces)
  claim succeeds == (was.draft?.step.version == version)
  claim if was.sealed?.version == version { fails Rejection.sealed }
  claim if was.find(version) is none { fails Rejection.unknown }
  claim if fails { identical(self, old self) }
  claim if succeeds { @series_of(key).abandoned == was.abandoned + [version] }
  claim if succeeds and (old self).is_valid() { @is_valid() }

  // **It's out of the job's way, and may be swept.**
  claim if succeeds {
    @series_of(key).draft is none and @series_of(key).is_gone(version)
  }

  claim if succeeds and (old self).is_valid() and was.draft is some(draft) {
    every id: MatrixId {
      if draft.step.uses_id(id) {
        every any_key: SeriesKey { not @uses_id(any_key, id) }
      }
    }
  }

  var series = @series_of(key)
  series.abandon(version)
  @series.put(key, series)
}

pub fn State.drop(edit self, key: SeriesKey) {
  claim every other: SeriesKey { other == key or @leaves_alone(old self, other) }
  claim @series.row(key) is none
  claim if (old self).is_valid() { @is_valid() }

  @series.remove(key)
}

pub fn State.unused_id(self) -> MatrixId { MatrixId(@next_id) }

pub fn State.has_given_out(self, id: MatrixId) -> Bool { Int(id) < @next_id }

// Returns whether a matrix's step has been replaced, displaced, given up or dropped.
// That's final.
pub fn State.is_retired(self, id: MatrixId) -> Bool {
  claim result == (Int(id) < @next_id and every key: SeriesKey { not @uses_id(key, id) })

  @has_given_out(id) and @series.count_by(it => it.matrix_id, id) == 0
}

// A step may be replaced and swept while a request is using its files. The failure that follows
// isn't the disk's fault.
pub fn State.check_not_retired(self, id: MatrixId) {
  if @is_retired(id) { fail Rejection.unknown }
}

pub fn State.has_pieces(self, id: MatrixId) -> Bool { @pieces.count_under(id) > 0 }

// Returns the ids that have any pieces, without visiting more than one of each.
pub fn State.ids_with_pieces(self) -> List<MatrixId> {
  var ids = List<MatrixId>()
  while @pieces.all().after(ids.last()).limit(1).keys() is [(id, _)] { ids.push(id) }
  ids
}

pub fn State.forget_pieces(edit self, id: MatrixId, limit: Int) {
  require @is_retired(id)

  claim every key: SeriesKey { @leaves_alone(old self, key) }
  claim if (old self).is_valid() { @is_valid() }

  spec before = self
  _ = @pieces.remove_range(:under(id), limit)
  proof if before.is_valid() { others_stay_sound(before.pieces, @pieces, id, @next_id) }
}
