// Every way in which the state is changed, for the proofs that are about any change at all. The
// server itself doesn't use this.
import ../piece_files { FileId }
import ../quota { Gibibytes }
import ../rejection { Rejection }
import ../state { SeriesKey, State }
import ../step { MatrixId, Members, Version }

pub type Change =
  | begin(SeriesKey, Version, Members, Gibibytes)
  | add_piece(SeriesKey, FileId)
  | abandon(SeriesKey, Version)
  | drop(SeriesKey)
  | sweep(MatrixId, limit: Int)

pub fn Change.apply_to(self, edit state: State) {
  match self {
    :begin(key, version, members, quota) => state.begin(key, version, members, quota)
    :add_piece(key, file) => state.add_piece(key, file)
    :abandon(key, version) => state.abandon(key, version)
    :drop(key) => state.drop(key)
    :sweep(id, limit) => state.forget_pieces(id, limit)
  }
}

pub fn Change.refusal(self, edit state: State) -> Rejection? {
  @apply_to(edit state) catch reason { return reason }
  none
}
