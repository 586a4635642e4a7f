// The requests of a job that's restarting: LATEST, SHARE and GET.
part of commands

fn Session.latest(self, state: State, name: Name) -> Text {
  sealed = state.series_of((@owner, name)).sealed else fail Rejection.unknown
  shapes = sealed.members.map(member => describe(member)).join(" ")
  "{sealed.version.attempt} {sealed.version.step} {shapes}"
}

fn describe(member: Member) -> Text {
  Matrix { layout, element_size, symmetry } = member.matrix
  shape = "{layout.rows.size}x{layout.columns.size} {element_size} {symmetry.name}"
  if member.label is some(label) { "{label} {shape}" } else { shape }
}

fn Session.find_sealed(self, state: State, target: Target) -> StepMatrix {
  // **No matrix can be read until all those of its step are complete.**
  claim if succeeds and state.is_valid() {
    state.series_of((@owner, target.name)).find(target.version) is some(step)
      and step.find(target.label) == result
      and state.has_all_of(step)
  }

  step_matrix = @find(state, target)
  if state.series_of((@owner, target.name)).sealed?.version != target.version {
    fail Rejection.unsealed
  }

  step_matrix
}

fn Session.share(self, state: State, target: Target, deal: Deal, worker: Worker) -> Text {
  layout = @find_sealed(state, target).matrix.dealt_by(deal)
  if not layout.has_worker(worker) { fail Rejection.outside }
  size = "{layout.rows.local_size(worker.row)}x{layout.columns.local_size(worker.column)}"
  "{size} {layout.piece_count(worker)}"
}

fn Session.get(self, state: State, target: Target, deal: Deal, address: PieceAddress) -> List<u8> {
  // **The reply is gathered from the sealed checkpoint that was named, and from no other step.**
  claim if succeeds {
    any gather.gather(_, _, _, _, _, _) returned bytes { bytes == result }
  }

  claim before gather.gather(pieces_folder, step_matrix, layout, piece, _, _) {
    Layout { rows, columns } = step_matrix.matrix.layout
    identical(pieces_folder, @storage.pieces_folder)
      and step_matrix == state.series_of((@owner, target.name)).sealed?.find(target.label)
      and step_matrix.version == target.version
      and layout.rows == Axis { size: rows.size, block: deal.block.0, workers: deal.grid.0 }
      and layout.columns == Axis { size: columns.size, block: deal.block.1, workers: deal.grid.1 }
      and layout.piece(address.worker, address.number) == piece
  }

  // Each file that it opens is the one that was recorded, and there always is one.
  claim before piece_files.open(_, file, _) { state.file_of(file.matrix_id, file.piece) == file }
  claim before piece_is_lost() { not state.is_valid() }

  step_matrix = @find_sealed(state, target)
  layout = step_matrix.matrix.dealt_by(deal)
  gather.gather(@storage.pieces_folder, step_matrix, layout, find_piece(layout, address), piece => {
    (state.file_of(step_matrix.id, piece) else piece_is_lost()).fingerprint
  }) catch e {
    database.state().check_not_retired(step_matrix.id)
    fail e
  }
}

fn piece_is_lost() -> never { panic("a sealed checkpoint has all of its pieces") }
