// The stored tables, which say what has been saved. The elements themselves are in files.
import server/saved_state
import server/store
import ./layout { Piece }
import ./matrix { Matrix }
import ./piece_files { FileId }
import ./rejection { Rejection }
import ./series { Checkpoint, CheckpointId, Series, Version }

pub type Name = Text where is_name(it)

fn is_name(text: Str) -> Bool {
  1 <= text.size <= 128
    and text.bytes.all(c => c is 'a'..='z' | 'A'..='Z' | '0'..='9' | '-' | '_' | '.')
}

// Each owner of a token has their own names.
pub type SeriesKey = (Text, Name)

data SavedPiece { fingerprint: u64 }

pub type State {
  next_id: Int = 1,
  series: store.Table<SeriesKey, Series> = store.Table(),
  pieces: store.Table<(CheckpointId, Piece), SavedPiece> = store.Table(),
}

pub State is store.Tables

pub const database = saved_state.Database<State>.new()

pub State is saved_state.Stored {
  fn rules(_before: State, _after: State, edit _tx: saved_state.Tx) {}
}

pub fn State.series_of(self, key: SeriesKey) -> Series { @series.get(key) else Series.new() }

pub fn State.begin(edit self, key: SeriesKey, version: Version, matrix: Matrix) {
  var series = @series_of(key)
  id = CheckpointId(@next_id)
  series.begin(Checkpoint { id, version, matrix })
  if series.draft?.checkpoint.id != id { return }  // Another worker has begun it already.

  @next_id += 1
  @series.put(key, series)
}

// Returns a piece's file, if it has been saved.
pub fn State.file_of(self, checkpoint: CheckpointId, piece: Piece) -> FileId? {
  FileId { checkpoint, piece, fingerprint: (try @pieces.get((checkpoint, piece))).fingerprint }
}

// Returns whether the piece has been saved, and fails if that was with other bytes.
pub fn State.has_saved(self, file: FileId) -> Bool {
  saved = @file_of(file.checkpoint, file.piece) else return false
  if saved != file { fail Rejection.conflict }
  true
}

// Records a piece whose file is on disk. While that was being written, another upload may have
// saved the same piece, or a new attempt may have displaced its checkpoint.
pub fn State.add_piece(edit self, key: SeriesKey, file: FileId) {
  if @has_saved(file) { return }

  var series = @series_of(key)
  draft = series.draft?.checkpoint else fail Rejection.unknown
  if draft.id != file.checkpoint { fail Rejection.unknown }

  @pieces.insert((file.checkpoint, file.piece), SavedPiece { fingerprint: file.fingerprint })
  series.add_elements(draft.matrix.column_sizes(file.piece).sum() / draft.matrix.element_size)
  @series.put(key, series)
}
