// Frees the space of checkpoints that have been replaced, given up or dropped.
import tasks
import server/rules
import server/saved_state
import ./piece_files { Root }
import ./state { database, State }
import ./step { CheckpointId }

const interval = 2s
const rows_per_change = 5_000  // Other writers wait for a change.
const checkpoints_per_change = 1_000
const folders_at_once = 16  // A single task would get too few turns on a busy core.

pub fn run(folder: Root) {
  while tasks.sleep(interval) is :woke { sweep(folder) }
}

// The folders and the rows are each a list of what's left to do. A folder may have been lost, or a
// late upload may have written a file after its checkpoint was swept.
fn sweep(folder: Root) {
  // **Only a retired checkpoint's files are removed.**
  claim before piece_files.remove_checkpoint(_, removed) {
    State.is_retired(id: removed) returned true
  }

  // **Freeing the disk never waits for a write to the store,** which a full disk may refuse.
  claim before piece_files.remove_checkpoint(_, _) { saved_state.Database.change never called }

  remove_files(folder) catch e { Log.line("can't list the checkpoints: {e}") }
  remove_rows() catch e { Log.line("can't forget an old checkpoint: {e}") }
}

fn remove_files(folder: Root) {
  _ = tasks.map(piece_files.list_checkpoints(folder), max_tasks: folders_at_once, id => {
    if not database.state().is_retired(id) { return }

    // One that can't be removed is tried again next time, and mustn't hold up the rest.
    piece_files.remove_checkpoint(folder, id) catch e {
      Log.line("can't remove an old checkpoint: {e}")
    }
  })
}

// Checkpoints share a change, or a sync for each would let requests outrun the sweeper.
fn remove_rows() {
  retired = database.state().ids_with_pieces().filter(id => database.state().is_retired(id))
  for batch in retired.chunks(checkpoints_per_change) {
    var left = copy batch
    while not left.is_empty() {
      forget_some(left, rows_per_change / left.size)
      left.retain(id => database.state().has_pieces(id))
    }
  }
}

fn forget_some(ids: [CheckpointId], rows_of_each: Int) {
  claim before State.forget_pieces(_, _, _) { saved_state.Tx.allow_when_full called }

  database.change(rules.no_caller(), (state, tx) => {
    tx.allow_when_full()

    // allow(slow-guard): it's one lookup in an index for each checkpoint
    for id in ids { state.forget_pieces(id, rows_of_each) }
  })
}
