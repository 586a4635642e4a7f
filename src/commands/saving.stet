// The requests of a job that's saving: BEGIN, BEGINSET, PUT, STATUS and MISSING.
part of commands

const max_listed_pieces = 1_000

fn Session.begin(self, name: Name, version: Version, members: Members) {
  key = (@owner, name)
  is_displacing = database.state().series_of(key).is_displaced_by(version)
  effect: Effect = if is_displacing { :frees_space } else { :takes_space }
  commit(effect, state => state.begin(key, version, members, @storage.quota))
}

fn Session.put(self, target: Target, address: PieceAddress, bytes: [u8]) {
  // **A piece is counted only once its file is on disk,** so a crash can't leave a hole.
  claim before saved_state.Database.change(_, _, _) { piece_files.save returned _ }

  // The file that's recorded is the one that was saved, and it's these bytes for this address.
  claim before State.add_piece(_, key, file) {
    key == (@owner, target.name)
      and piece_files.save(pieces_folder: @storage.pieces_folder, id: file, bytes: bytes) returned _
      and file.fingerprint == piece_files.fingerprint(bytes)
      and any Session.find(_, _, asked) returned found {
        asked == target
          and found.id == file.matrix_id
          and found.matrix.layout.piece(address.worker, address.number) == file.piece
      }
  }

  // It neither outruns the sweeper nor takes any of the reserve.
  claim before piece_files.save(_, file, _, _) {
    pace.wait_for_space(id: file.matrix_id) returned _ and Reserve.begin_save returned _
  }

  // Its columns are cut where GET will look for them.
  claim before piece_files.save(_, file, column_sizes, _) {
    any Session.find(_, _, _) returned found {
      found.id == file.matrix_id
        and found.matrix.layout.has(file.piece)
        and column_sizes == found.matrix.column_sizes(file.piece)
    }
  }

  // **It's confirmed only once it's recorded,** by this request or by an earlier one.
  claim if succeeds and not bytes.is_empty() {
    saved_state.Database.change returned _ or State.has_saved returned true
  }

  // **A record isn't enough.** The request has to have written these bytes, or read them back.
  claim if succeeds and not bytes.is_empty() {
    piece_files.save(bytes: bytes) returned _ or piece_files.holds(bytes: bytes) returned true
  }

  upload = @plan_upload(database.state(), target, address, bytes) else return
  if upload.is_repeat and upload.is_on_disk(@storage.pieces_folder, bytes) { return }
  upload.write(@storage.pieces_folder, bytes)
  upload.record(@storage.pieces_folder, (@owner, target.name))
}

// Returns none if the piece is empty.
fn Session.plan_upload(
  self,
  state: State,
  target: Target,
  address: PieceAddress,
  bytes: [u8],
) -> Upload? {
  step_matrix = @find(state, target)
  piece = find_piece(step_matrix.matrix.layout, address)
  column_sizes = step_matrix.matrix.column_sizes(piece)
  if bytes.size != column_sizes.sum() { fail Rejection.size }

  file = FileId { matrix_id: step_matrix.id, piece, fingerprint: piece_files.fingerprint(bytes) }
  if bytes.is_empty() { return none }
  Upload { file, column_sizes, is_repeat: state.has_saved(file) }
}

fn Session.status(self, state: State, target: Target) -> Text {
  series = state.series_of((@owner, target.name))
  step = series.find(target.version) else fail Rejection.unknown

  // With no label, it's about the whole step.
  var start = 0, end = step.members.size
  if target.label is not none {
    start = step.position_of(target.label) else fail Rejection.unknown
    end = start + 1
  }

  match series.draft {
    some(draft) if draft.step.version == step.version => {
      total = step.members[start..end].sum(member => member.matrix.stored_count())
      "saving {draft.saved_elements[start..end].sum()} {total}"
    }
    else => "sealed"
  }
}

// Lists the pieces that a worker still has to send, starting at `from`.
fn Session.missing(self, state: State, target: Target, from: PieceAddress) -> Reply {
  step_matrix = @find(state, target)
  if not step_matrix.matrix.layout.has_worker(from.worker) { fail Rejection.outside }

  numbers = unsent_pieces(state, step_matrix, from)
  if numbers.is_empty() { :done } else { :words(list_words(numbers)) }
}

fn list_words(numbers: [Int]) -> Text { numbers.map(number => "{number}").join(" ") }

spec fn is_unsent(state: State, step_matrix: StepMatrix, worker: Worker, number: Int) -> Bool {
  0 <= number <= Int.max_value()
    and step_matrix.matrix.layout.piece(worker, number) is some(piece)
    and not step_matrix.matrix.skips(piece)
    and state.file_of(step_matrix.id, piece) is none
}

// The unsent pieces that are numbered from `from` up to `end`, or the first 1,000 of them.
spec fn first_unsent(state: State, step_matrix: StepMatrix, from: PieceAddress, end: Int) -> [Int] {
  decreases max(end - from.number, 0)

  if end <= from.number { return [] }
  earlier = first_unsent(state, step_matrix, from, end - 1)
  is_listed = earlier.size < 1_000 and is_unsent(state, step_matrix, from.worker, end - 1)
  if is_listed { earlier + [end - 1] } else { earlier }
}

fn unsent_pieces(state: State, step_matrix: StepMatrix, from: PieceAddress) -> List<Int> {
  require step_matrix.matrix.layout.has_worker(from.worker)

  // **A worker is told to send just what's missing.**
  claim succeeds
  claim if succeeds {
    result
      == first_unsent(state, step_matrix, from, step_matrix.matrix.layout.piece_count(from.worker))
  }

  StepMatrix { id, matrix, .. } = step_matrix
  count = matrix.layout.piece_count(from.worker)
  var numbers = List<Int>()
  for number in from.number..count {
    invariant numbers == first_unsent(state, step_matrix, from, number)
    invariant numbers.size < max_listed_pieces

    piece = find_piece(matrix.layout, PieceAddress { ..from, number })
    if matrix.skips(piece) or state.file_of(id, piece) is not none { continue }
    numbers.push(number)
    if numbers.size == max_listed_pieces {
      prove every end in number + 1..count + 1 {
        first_unsent(state, step_matrix, from, end) == numbers
      }

      break
    }
  }

  numbers
}
