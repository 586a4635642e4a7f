// Carries out the requests. One that writes returns only once that's safely on disk.
part proofs/lookups, proofs/privacy

import server/saved_state
import ./commit { commit, Effect }
import ./gather
import ./layout { Axis, Deal, Layout, Piece, Worker }
import ./matrix { Matrix }
import ./pace
import ./piece_files { FileId, PiecesFolder }
import ./proofs/change { Change }
import ./protocol { PieceAddress, Reply, Request, Target }
import ./quota { Gibibytes }
import ./rejection { Rejection }
import ./reserve { Reserve }
import ./series { Series }
import ./state { database, SeriesKey, State }
import ./step { MatrixId, Member, Members, Name, Step, StepMatrix, Version }
import ./upload { Upload }

const max_listed_pieces = 1_000

// `quota` is for each owner.
pub data Storage { pieces_folder: read PiecesFolder, quota: Gibibytes }

// A client that has signed in.
pub data Session { owner: Text, storage: Storage }

// `body` is what followed the request's line.
pub fn Session.run(self, request: Request, body: [u8]) -> Reply {
  // **A request reads and changes only its own owner's names.** proofs/privacy.stet has the rest.
  claim before State.series_of(_, key) { key.0 == @owner }
  claim before State.begin(_, key, _, _, limit) { key.0 == @owner and limit == @storage.quota }
  claim before State.add_piece(_, key, _) { key.0 == @owner }

  // What's begun, saved or read is what the request named.
  claim before State.begin(_, key, version, members, _) {
    request == :begin(key.1, version, members)
  }

  claim before Session.put(_, target, address, bytes) {
    request is :put(named, at, _) and named == target and at == address and bytes == body
  }

  claim before Session.get(_, _, target, deal, address) { request == :get(target, deal, address) }

  // **A name is dropped only when its owner asks for that.**
  claim before State.drop(_, key) { request is :drop(name) and key == (@owner, name) }

  // **A step is given up only when its owner names it,** and that's saved before it's confirmed.
  claim before State.abandon(_, key, version) {
    key.0 == @owner and request == :abandon(key.1, version)
  }

  claim if succeeds and request is :abandon(_, _) {
    State.abandon returned _ and saved_state.Database.change returned _
  }

  // These are how an owner frees space, so they mustn't be refused for the lack of it.
  claim before State.abandon(_, _, _) { saved_state.Tx.allow_when_full called }
  claim before State.drop(_, _) { saved_state.Tx.allow_when_full called }

  match request {
    :begin(name, version, members) => {
      @begin(name, version, members)
      :done
    }
    :put(target, address, _) => {
      @put(target, address, body)
      :done
    }
    :status(target) => :words(@status(database.state(), target))
    :missing(target, from) => @missing(database.state(), target, from)
    :latest(name) => :words(@latest(database.state(), name))
    :share(target, deal, worker) => :words(@share(database.state(), target, deal, worker))
    :get(target, deal, address) => :piece(@get(database.state(), target, deal, address))
    :abandon(name, version) => {
      commit(:frees_space, state => state.abandon((@owner, name), version))
      :done
    }
    :drop(name) => {
      commit(:frees_space, state => state.drop((@owner, name)))
      :done
    }
  }
}

fn Session.find(self, state: State, target: Target) -> StepMatrix {
  // **Steps and matrices are never mixed.** A piece can only go to the name, attempt, step and
  // label that it's for.
  spec series = state.series_of((@owner, target.name))
  claim if succeeds {
    result.version == target.version
      and (result == series.sealed?.find(target.label)
        or result == series.draft?.step.find(target.label))
  }

  step = state.series_of((@owner, target.name)).find(target.version) else fail Rejection.unknown
  step.find(target.label) else fail Rejection.unknown
}

fn find_piece(layout: Layout, address: PieceAddress) -> Piece {
  layout.piece(address.worker, address.number) else fail Rejection.outside
}

// ## Saving

fn Session.begin(self, name: Name, version: Version, members: Members) {
  key = (@owner, name)
  is_displacing = database.state().series_of(key).is_displaced_by(version)
  effect: Effect = if is_displacing { :frees_space } else { :takes_space }
  commit(effect, state => state.begin(key, version, members, @storage.quota))
}

fn Session.put(self, target: Target, address: PieceAddress, bytes: [u8]) {
  // **A piece is counted only once its file is on disk,** so a crash can't leave a hole.
  claim before saved_state.Database.change(_, _, _) { piece_files.save returned _ }

  // The file that's recorded is the one that was saved, and it's these bytes for this address.
  claim before State.add_piece(_, key, file) {
    key == (@owner, target.name)
      and piece_files.save(pieces_folder: @storage.pieces_folder, id: file, bytes: bytes) returned _
      and file.fingerprint == piece_files.fingerprint(bytes)
      and any Session.find(_, _, asked) returned found {
        asked == target
          and found.id == file.matrix_id
          and found.matrix.layout.piece(address.worker, address.number) == file.piece
      }
  }

  // It neither outruns the sweeper nor takes any of the reserve.
  claim before piece_files.save(_, file, _, _) {
    pace.wait_for_space(id: file.matrix_id) returned _ and Reserve.begin_save returned _
  }

  // Its columns are cut where GET will look for them.
  claim before piece_files.save(_, file, column_sizes, _) {
    any Session.find(_, _, _) returned found {
      found.id == file.matrix_id
        and found.matrix.layout.has(file.piece)
        and column_sizes == found.matrix.column_sizes(file.piece)
    }
  }

  // **It's confirmed only once it's recorded,** by this request or by an earlier one.
  claim if succeeds and not bytes.is_empty() {
    saved_state.Database.change returned _ or State.has_saved returned true
  }

  // **A record isn't enough.** The request has to have written these bytes, or read them back.
  claim if succeeds and not bytes.is_empty() {
    piece_files.save(bytes: bytes) returned _ or piece_files.holds(bytes: bytes) returned true
  }

  upload = @plan_upload(database.state(), target, address, bytes) else return
  if upload.is_repeat and upload.is_on_disk(@storage.pieces_folder, bytes) { return }
  upload.write(@storage.pieces_folder, bytes)
  upload.record(@storage.pieces_folder, (@owner, target.name))
}

// Returns none if the piece is empty.
fn Session.plan_upload(
  self,
  state: State,
  target: Target,
  address: PieceAddress,
  bytes: [u8],
) -> Upload? {
  step_matrix = @find(state, target)
  piece = find_piece(step_matrix.matrix.layout, address)
  column_sizes = step_matrix.matrix.column_sizes(piece)
  if bytes.size != column_sizes.sum() { fail Rejection.size }

  file = FileId { matrix_id: step_matrix.id, piece, fingerprint: piece_files.fingerprint(bytes) }
  if bytes.is_empty() { return none }
  Upload { file, column_sizes, is_repeat: state.has_saved(file) }
}

fn Session.status(self, state: State, target: Target) -> Text {
  series = state.series_of((@owner, target.name))
  step = series.find(target.version) else fail Rejection.unknown

  // With no label, it's about the whole step.
  var start = 0, end = step.members.size
  if target.label is not none {
    start = step.position_of(target.label) else fail Rejection.unknown
    end = start + 1
  }

  match series.draft {
    some(draft) if draft.step.version == step.version => {
      total = step.members[start..end].sum(member => member.matrix.stored_count())
      "saving {draft.saved_elements[start..end].sum()} {total}"
    }
    else => "sealed"
  }
}

// Lists the pieces that a worker still has to send, starting at `from`.
fn Session.missing(self, state: State, target: Target, from: PieceAddress) -> Reply {
  step_matrix = @find(state, target)
  if not step_matrix.matrix.layout.has_worker(from.worker) { fail Rejection.outside }

  numbers = unsent_pieces(state, step_matrix, from)
  if numbers.is_empty() { :done } else { :words(list_words(numbers)) }
}

fn list_words(numbers: [Int]) -> Text { numbers.map(number => "{number}").join(" ") }

spec fn is_unsent(state: State, step_matrix: StepMatrix, worker: Worker, number: Int) -> Bool {
  0 <= number <= Int.max_value()
    and step_matrix.matrix.layout.piece(worker, number) is some(piece)
    and not step_matrix.matrix.skips(piece)
    and state.file_of(step_matrix.id, piece) is none
}

// The unsent pieces that are numbered from `from` up to `end`, or the first 1,000 of them.
spec fn first_unsent(state: State, step_matrix: StepMatrix, from: PieceAddress, end: Int) -> [Int] {
  decreases max(end - from.number, 0)

  if end <= from.number { return [] }
  earlier = first_unsent(state, step_matrix, from, end - 1)
  is_listed = earlier.size < 1_000 and is_unsent(state, step_matrix, from.worker, end - 1)
  if is_listed { earlier + [end - 1] } else { earlier }
}

fn unsent_pieces(state: State, step_matrix: StepMatrix, from: PieceAddress) -> List<Int> {
  require step_matrix.matrix.layout.has_worker(from.worker)

  // **A worker is told to send just what's missing.**
  claim succeeds
  claim if succeeds {
    result
      == first_unsent(state, step_matrix, from, step_matrix.matrix.layout.piece_count(from.worker))
  }

  StepMatrix { id, matrix, .. } = step_matrix
  count = matrix.layout.piece_count(from.worker)
  var numbers = List<Int>()
  for number in from.number..count {
    invariant numbers == first_unsent(state, step_matrix, from, number)
    invariant numbers.size < max_listed_pieces

    piece = find_piece(matrix.layout, PieceAddress { ..from, number })
    if matrix.skips(piece) or state.file_of(id, piece) is not none { continue }
    numbers.push(number)
    if numbers.size == max_listed_pieces {
      prove every end in number + 1..count + 1 {
        first_unsent(state, step_matrix, from, end) == numbers
      }

      break
    }
  }

  numbers
}

// ## Restarting

fn Session.latest(self, state: State, name: Name) -> Text {
  sealed = state.series_of((@owner, name)).sealed else fail Rejection.unknown
  shapes = sealed.members.map(member => describe(member)).join(" ")
  "{sealed.version.attempt} {sealed.version.step} {shapes}"
}

fn describe(member: Member) -> Text {
  Matrix { layout, element_size, symmetry } = member.matrix
  shape = "{layout.rows.size}x{layout.columns.size} {element_size} {symmetry.name}"
  if member.label is some(label) { "{label} {shape}" } else { shape }
}

fn Session.find_sealed(self, state: State, target: Target) -> StepMatrix {
  // **No matrix can be read until all those of its step are complete.**
  claim if succeeds and state.is_valid() {
    state.series_of((@owner, target.name)).find(target.version) is some(step)
      and step.find(target.label) == result
      and state.has_all_of(step)
  }

  step_matrix = @find(state, target)
  if state.series_of((@owner, target.name)).sealed?.version != target.version {
    fail Rejection.unsealed
  }

  step_matrix
}

fn Session.share(self, state: State, target: Target, deal: Deal, worker: Worker) -> Text {
  layout = @find_sealed(state, target).matrix.dealt_by(deal)
  if not layout.has_worker(worker) { fail Rejection.outside }
  size = "{layout.rows.local_size(worker.row)}x{layout.columns.local_size(worker.column)}"
  "{size} {layout.piece_count(worker)}"
}

fn Session.get(self, state: State, target: Target, deal: Deal, address: PieceAddress) -> List<u8> {
  // **The reply is gathered from the sealed checkpoint that was named, and from no other step.**
  claim if succeeds {
    any gather.gather(_, _, _, _, _, _) returned bytes { bytes == result }
  }

  claim before gather.gather(pieces_folder, step_matrix, layout, piece, _, _) {
    Layout { rows, columns } = step_matrix.matrix.layout
    identical(pieces_folder, @storage.pieces_folder)
      and step_matrix == state.series_of((@owner, target.name)).sealed?.find(target.label)
      and step_matrix.version == target.version
      and layout.rows == Axis { size: rows.size, block: deal.block.0, workers: deal.grid.0 }
      and layout.columns == Axis { size: columns.size, block: deal.block.1, workers: deal.grid.1 }
      and layout.piece(address.worker, address.number) == piece
  }

  // Each file that it opens is the one that was recorded, and there always is one.
  claim before piece_files.open(_, file, _) { state.file_of(file.matrix_id, file.piece) == file }
  claim before piece_is_lost() { not state.is_valid() }

  step_matrix = @find_sealed(state, target)
  layout = step_matrix.matrix.dealt_by(deal)
  gather.gather(@storage.pieces_folder, step_matrix, layout, find_piece(layout, address), piece => {
    (state.file_of(step_matrix.id, piece) else piece_is_lost()).fingerprint
  }) catch e {
    database.state().check_not_retired(step_matrix.id)
    fail e
  }
}

fn piece_is_lost() -> never { panic("a sealed step_matrix has all of its pieces") }
