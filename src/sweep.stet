// Frees the space of steps that have been replaced, displaced, given up or dropped.
import tasks
import server/rules
import server/saved_state
import ./pace { Pace }
import ./piece_files { Leftovers, PiecesFolder }
import ./state { database, State }
import ./step { MatrixId }

const interval = 2s
const round_time = 1s             // After this long, the folders are listed again.
const records_per_change = 5_000  // Other writers wait for a change.
const matrices_per_change = 1_000
const folders_at_once = 16  // A single task would get too few turns on a busy core.

// The folders and the records are each a list of what's left to do. A folder may have been lost, or
// a late upload may have written a file after its matrix was swept.
pub fn run(pieces_folder: PiecesFolder) {
  _ = tasks.all(() => keep_removing_files(pieces_folder), keep_removing_records)
}

// ## Files

// How far a folder's removal has got. It has `retry_at` once it has failed.
data Removal { left: Leftovers = Leftovers {}, retry_at: MonotonicTime? = none }

type Removals = Map<MatrixId, Removal>

fn keep_removing_files(pieces_folder: PiecesFolder) {
  // **Only a retired matrix's files are removed.**
  claim before piece_files.remove_matrix(_, removed, _, _, _) {
    State.is_retired(id: removed) returned true
  }

  // **Freeing the disk never waits for a write to the store,** which a full disk may refuse.
  claim never uses saved_state.Database.change

  var removals = Removals()
  while not tasks.is_canceled() {
    if not take_turns(pieces_folder, edit removals, round_time) { pace.rest(interval) }
  }

  Pace.stop()  // Other cores may still be finishing their saves.
}

// Gives each retired matrix's folder a share of `time`, so that none waits for another to be
// finished. Returns whether there was anything to do.
fn take_turns(pieces_folder: PiecesFolder, edit removals: Removals, time: Duration) -> Bool {
  next_id = database.state().unused_id()
  removals = Map.of(list_retired(pieces_folder), id => (id, removals.get(id) else Removal {}))

  // No save waits for what has failed to be removed.
  if removals.all((_, removal) => removal.retry_at is not none) { Pace.catch_up(next_id) }

  now = Clock.monotonic()
  due = removals.keys().filter(id => (removals[id].retry_at else now) <= now)
  share = time * folders_at_once / max(due.size, folders_at_once)
  turns = tasks.map(
    due,
    max_tasks: folders_at_once,
    id => take_turn(pieces_folder, id, removals[id], share),
  )
  for at, removal in turns { removals[due[at]] = removal }
  not due.is_empty()
}

fn list_retired(pieces_folder: PiecesFolder) -> List<MatrixId> {
  piece_files.list_ids(pieces_folder).filter(id => database.state().is_retired(id)) catch e {
    Log.line("can't list the checkpoints: {e}")
    []
  }
}

fn take_turn(
  pieces_folder: PiecesFolder,
  id: MatrixId,
  take removal: Removal,
  time: Duration,
) -> Removal {
  // The listing has checked this, but the claim needs it beside the removal.
  if not database.state().is_retired(id) { return removal }

  deadline = Clock.monotonic() + time
  is_done = piece_files.remove_matrix(pieces_folder, id, edit removal.left, deadline, size => {
    Pace.add_freed(size)
  }) catch e {
    Log.line("can't remove an old checkpoint: {e}")
    return Removal { retry_at: Clock.monotonic() + interval }
  }

  if is_done { Removal {} } else { removal }
}

// ## Records

fn keep_removing_records() {
  while tasks.sleep(interval) is :woke {
    remove_records() catch e { Log.line("can't forget an old checkpoint: {e}") }
  }
}

// Matrices share a change, or a sync for each would let requests outrun the sweeper.
fn remove_records() {
  retired = database.state().ids_with_pieces().filter(id => database.state().is_retired(id))
  for batch in retired.chunks(matrices_per_change) {
    var left = copy batch
    while not left.is_empty() {
      forget_some(left, records_per_change / left.size)
      left.retain(id => database.state().has_pieces(id))
    }
  }
}

fn forget_some(ids: [MatrixId], records_of_each: Int) {
  claim before State.forget_pieces(_, _, _) { saved_state.Tx.allow_when_full called }

  database.change(rules.no_caller(), (state, tx) => {
    tx.allow_when_full()

    // allow(slow-guard): it's one lookup in an index for each matrix
    for id in ids { state.forget_pieces(id, records_of_each) }
  })
}
