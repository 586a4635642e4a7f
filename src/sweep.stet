// Frees the space of checkpoints that have been replaced or dropped.
import tasks
import server/rules
import server/saved_state
import ./piece_files
import ./series { CheckpointId }
import ./state { database, State }

const interval = 2s
const rows_per_change = 5_000  // Other writers wait for a change.

pub fn run(folder: Path) {
  while tasks.sleep(interval) is :woke { sweep(folder) }
}

// The folders and the rows are each a list of what's left to do. A folder may have been lost, or a
// late upload may have written a file after its checkpoint was swept.
fn sweep(folder: Path) {
  // **Only a retired checkpoint's files are removed.**
  claim before piece_files.remove_checkpoint(_, removed) {
    State.is_retired(id: removed) returned true
  }

  // **Freeing the disk never waits for a write to the store,** which a full disk may refuse.
  claim before piece_files.remove_checkpoint(_, _) { saved_state.Database.change never called }

  remove_files(folder) catch e { Log.line("can't list the checkpoints: {e}") }
  remove_rows() catch e { Log.line("can't forget an old checkpoint: {e}") }
}

fn remove_files(folder: Path) {
  for id in piece_files.list_checkpoints(folder) {
    if not database.state().is_retired(id) { continue }

    // One that can't be removed is tried again next time, and mustn't hold up the rest.
    piece_files.remove_checkpoint(folder, id) catch e {
      Log.line("can't remove an old checkpoint: {e}")
    }
  }
}

fn remove_rows() {
  claim before State.forget_pieces(_, _, _) { saved_state.Tx.allow_when_full called }

  for id in database.state().ids_with_pieces() {
    while database.state().is_retired(id) and database.state().has_pieces(id) {
      database.change(rules.no_caller(), (state, tx) => {
        tx.allow_when_full()

        // allow(slow-guard): it's one lookup in an index, for thousands of rows
        state.forget_pieces(id, rows_per_change)
      })
    }
  }
}
