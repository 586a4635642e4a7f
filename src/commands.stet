// Carries out the requests. One that writes returns only once that's safely on disk.
import server/rules
import ./layout { Layout, Piece }
import ./piece_files { FileId }
import ./protocol { PieceAddress, Request, Target }
import ./rejection { Rejection }
import ./series { Checkpoint }
import ./state { database, Name, State }

const max_listed_pieces = 1_000

// A client that has signed in. `folder` holds the pieces' files.
pub data Session { owner: Text, folder: Path }

// Returns the reply. `body` is what followed the request's line.
pub fn Session.run(self, request: Request, body: [u8]) -> List<u8> {
  match request {
    :begin(Target { name, version }, matrix) => {
      database.change(rules.no_caller(), (state, _) => state.begin((@owner, name), version, matrix))
      "OK\n"
    }
    :put(target, address, _) => {
      @put(target, address, body)
      "OK\n"
    }
    :status(target) => @status(target).bytes
    :missing(target, from) => @missing(target, from).bytes
    :latest(name) => @latest(name).bytes
  }
}

fn Session.find(self, state: State, target: Target) -> Checkpoint {
  state.series_of((@owner, target.name)).find(target.version) else fail Rejection.unknown
}

fn find_piece(layout: Layout, address: PieceAddress) -> Piece {
  layout.piece(address.worker, address.number) else fail Rejection.outside
}

fn Session.put(self, target: Target, address: PieceAddress, bytes: [u8]) {
  before = database.state()
  checkpoint = @find(before, target)
  piece = find_piece(checkpoint.matrix.layout, address)
  column_sizes = checkpoint.matrix.column_sizes(piece)
  if bytes.size != column_sizes.sum() { fail Rejection.size }

  file = FileId { checkpoint: checkpoint.id, piece, fingerprint: piece_files.fingerprint(bytes) }
  if bytes.is_empty() or before.has_saved(file) { return }

  // The file comes first, so that a crash can't leave a piece that's counted but isn't there.
  piece_files.save(@folder, file, column_sizes, bytes)
  database.change(rules.no_caller(), (state, _) => state.add_piece((@owner, target.name), file))
}

fn Session.status(self, target: Target) -> Text {
  series = database.state().series_of((@owner, target.name))
  checkpoint = series.find(target.version) else fail Rejection.unknown
  match series.draft {
    some(draft) if draft.checkpoint == checkpoint =>
      "OK saving {draft.saved_elements} {checkpoint.matrix.stored_count()}\n"
    else => "OK sealed\n"
  }
}

// Lists the pieces that a worker still has to send, starting at `from`.
fn Session.missing(self, target: Target, from: PieceAddress) -> Text {
  state = database.state()
  Checkpoint { id, matrix, .. } = @find(state, target)
  if not matrix.layout.has_worker(from.worker) { fail Rejection.outside }

  var words: List<Text> = ["OK"]
  for number in from.number..matrix.layout.piece_count(from.worker) {
    piece = find_piece(matrix.layout, PieceAddress { ..from, number })
    if matrix.skips(piece) or state.file_of(id, piece) is not none { continue }
    words.push("{number}")
    if words.size > max_listed_pieces { break }
  }

  "{words.join(" ")}\n"
}

fn Session.latest(self, name: Name) -> Text {
  sealed = database.state().series_of((@owner, name)).sealed else fail Rejection.unknown
  Checkpoint { version, matrix, .. } = sealed
  size = "{matrix.layout.rows.size}x{matrix.layout.columns.size}"
  "OK {version.attempt} {version.step} {size} {matrix.element_size} {matrix.symmetry.name}\n"
}
