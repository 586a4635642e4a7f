// Removes one retired matrix's folder, a turn at a time.
import io
import tasks
import ./pace { Pace }
import ./piece_files { PiecesFolder }
import ./step { MatrixId }

const retry_delay = 2s

// How far a removal has got. It makes a pass over the folder, which may take many turns. A pass
// that leaves anything behind has failed, and another begins later.
pub type Removal {
  stuck_count: Size = 0,            // the files that this pass couldn't remove
  last_failure: io.Error? = none,   // why it couldn't remove the last of them
  retry_at: MonotonicTime? = none,  // This is set from the first failed pass until one succeeds.
}

pub fn Removal.new() -> Removal { Removal {} }

pub fn Removal.has_failed(self) -> Bool { @retry_at is not none }

pub fn Removal.is_due(self, now: MonotonicTime) -> Bool { (@retry_at else now) <= now }

// Tries at least one more file, and then goes on for up to `time`.
pub fn Removal.take_turn(edit self, pieces_folder: PiecesFolder, id: MatrixId, time: Duration) {
  @continue_pass(pieces_folder, id, Clock.monotonic() + time) catch e {
    Log.line("can't remove an old checkpoint: {e}")
    self = Removal { retry_at: Clock.monotonic() + retry_delay }
  }
}

fn Removal.continue_pass(
  edit self,
  pieces_folder: PiecesFolder,
  id: MatrixId,
  deadline: MonotonicTime,
) {
  matrix_folder = piece_files.open_matrix_folder(pieces_folder, id)
  var to_skip = @stuck_count  // They come first, and mustn't take up every turn.
  loop {
    names = matrix_folder.next_names()
    if names.is_empty() { break }
    for name in names {
      if not tasks.yield_now() { return }
      if to_skip > 0 {
        to_skip -= 1
        continue
      }

      Pace.add_freed(matrix_folder.remove_entry(name)) catch e {
        @stuck_count += 1
        @last_failure = e
      }

      if Clock.monotonic() >= deadline { return }
    }
  }

  if @last_failure is some(e) { fail e }
  piece_files.remove_empty_folder(pieces_folder, id)
  self = Removal {}  // A late upload may make the folder again.
}
