// The stored tables, which say what has been saved. The elements themselves are in files.
import server/saved_state
import server/store
import ./layout { Piece }
import ./matrix { Matrix }
import ./piece_files { FileId }
import ./quota { Gibibytes }
import ./rejection { Rejection }
import ./series { Checkpoint, CheckpointId, Name, Series, Version }

// Each owner of a token has their own names.
pub type SeriesKey = (Text, Name)

data SavedPiece { fingerprint: u64 }

data SeriesIndexes { checkpoint: store.Index<CheckpointId> }

SeriesIndexes is store.Indexes<SeriesKey, Series> {
  fn add_keys(edit self, _key: SeriesKey, series: Series) {
    for checkpoint in series.checkpoints() { @checkpoint.add_unique(checkpoint.id) }
  }
}

pub type State {
  next_id: Int = 1,
  series: store.Table<SeriesKey, Series, store.InMemory, SeriesIndexes> = store.Table(),
  pieces: store.Table<(CheckpointId, Piece), SavedPiece> = store.Table(),
}

pub State is store.Tables

pub const database = saved_state.Database<State>.new()

pub State is saved_state.Stored {
  // This runs after every change, and nothing is saved if a rule is broken.
  fn rules(before: State, after: State, edit tx: saved_state.Tx) {
    pieces_are_kept = after.pieces.all_changes(
      before.pieces,
      (key, was, _) => was is none or after.is_retired(key.0),
    )
    tx.guard_rule("a piece stays as it is while its checkpoint is in use", pieces_are_kept)
  }
}

pub fn State.series_of(self, key: SeriesKey) -> Series { @series.get(key) else Series.new() }

pub fn State.begin(edit self, key: SeriesKey, version: Version, matrix: Matrix, limit: Gibibytes) {
  var series = @series_of(key)
  id = CheckpointId(@next_id)
  series.begin(Checkpoint { id, version, matrix })
  if series.draft?.checkpoint.id != id { return }  // Another worker has begun it already.

  @next_id += 1
  @series.put(key, series)

  // Failing here discards the edits above.
  owned = @series.all().under(key.0).values().flat_map(each => each.checkpoints())
  if not quota.allows(limit, owned.map(checkpoint => checkpoint.matrix)) { fail Rejection.full }
}

// Returns a piece's file, if it has been saved.
pub fn State.file_of(self, checkpoint: CheckpointId, piece: Piece) -> FileId? {
  FileId { checkpoint, piece, fingerprint: (try @pieces.get((checkpoint, piece))).fingerprint }
}

// Returns whether the piece has been saved, and fails if that was with other bytes.
pub fn State.has_saved(self, file: FileId) -> Bool {
  saved = @file_of(file.checkpoint, file.piece) else return false
  if saved != file { fail Rejection.conflict }
  true
}

// Records a piece whose file is on disk. While that was being written, another upload may have
// saved the same piece, or a new attempt may have displaced its checkpoint.
pub fn State.add_piece(edit self, key: SeriesKey, file: FileId) {
  if @has_saved(file) { return }

  var series = @series_of(key)
  draft = series.draft?.checkpoint else fail Rejection.unknown
  if draft.id != file.checkpoint { fail Rejection.unknown }

  @pieces.insert((file.checkpoint, file.piece), SavedPiece { fingerprint: file.fingerprint })
  series.add_elements(draft.matrix.column_sizes(file.piece).sum() / draft.matrix.element_size)
  @series.put(key, series)
}

pub fn State.drop(edit self, key: SeriesKey) { @series.remove(key) }

// Returns whether a checkpoint has been replaced or dropped, which is final.
pub fn State.is_retired(self, id: CheckpointId) -> Bool {
  Int(id) < @next_id and @series.count_by(it => it.checkpoint, id) == 0
}

pub fn State.has_pieces(self, id: CheckpointId) -> Bool { @pieces.count_under(id) > 0 }

pub fn State.forget_pieces(edit self, id: CheckpointId, limit: Int) {
  _ = @pieces.remove_range(:under(id), limit)
}
