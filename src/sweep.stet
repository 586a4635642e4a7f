// Frees the space of steps that have been replaced, displaced, given up or dropped.
import tasks
import server/rules
import server/saved_state
import ./pace { Pace }
import ./piece_files { MatrixFolder, PiecesFolder }
import ./removal { Removal }
import ./state { database, State }
import ./step { MatrixId }

const interval = 2s
const round_time = 1s             // After this long, the folders are listed again.
const records_per_change = 5_000  // Other writers wait for a change.
const matrices_per_change = 1_000
const folders_at_once = 16  // A single task would get too few turns on a busy core.

// The folders and the records are each a list of what's left to do. A folder may have been lost, or
// a late upload may have written a file after its matrix was swept.
pub fn run(pieces_folder: PiecesFolder) {
  _ = tasks.all(() => keep_removing_files(pieces_folder), keep_removing_records)
}

// ## Files

type Removals = Map<MatrixId, Removal>

fn keep_removing_files(pieces_folder: PiecesFolder) {
  // **Only a retired matrix's files are removed.**
  claim before MatrixFolder.remove_entry(matrix_folder, _) {
    State.is_retired(id: matrix_folder.id) returned true
  }

  claim before piece_files.remove_empty_folder(_, removed) {
    State.is_retired(id: removed) returned true
  }

  // **Freeing the disk never waits for a write to the store,** which a full disk may refuse.
  claim never uses saved_state.Database.change

  var removals = Removals()
  while not tasks.is_canceled() {
    // This is read first, so the listing has all that was discarded before any lower id was begun.
    next_id = database.state().unused_id()
    removals = list_removals(pieces_folder, removals)
    if is_caught_up(removals) { Pace.catch_up(next_id) }

    due = due_ids(removals)
    if due.is_empty() {
      pace.rest(interval)
    } else {
      take_turns(pieces_folder, edit removals, due, round_time)
    }
  }

  Pace.stop()  // Other cores may still be finishing their saves.
}

// Returns a removal for each retired matrix that has a folder. Those in `earlier` are carried on.
fn list_removals(pieces_folder: PiecesFolder, earlier: Removals) -> Removals {
  ids = piece_files.list_ids(pieces_folder) catch e {
    Log.line("can't list the checkpoints: {e}")
    return Removals()
  }

  retired = ids.filter(id => database.state().is_retired(id))
  Map.of(retired, id => (id, earlier.get(id) else Removal()))
}

// No save waits for what has failed to be removed.
fn is_caught_up(removals: Removals) -> Bool { removals.all((_, removal) => removal.has_failed()) }

fn due_ids(removals: Removals) -> List<MatrixId> {
  now = Clock.monotonic()
  removals.keys().filter(id => removals[id].is_due(now))
}

// Gives each removal that's due a share of `time`, so that none waits for another to be finished.
fn take_turns(
  pieces_folder: PiecesFolder,
  edit removals: Removals,
  due: [MatrixId],
  time: Duration,
) {
  share = time * folders_at_once / max(due.size, folders_at_once)
  turns = tasks.map(due, max_tasks: folders_at_once, id => {
    var removal = copy removals[id]
    removal.take_turn(pieces_folder, id, share)
    removal
  })

  for at, removal in turns { removals[due[at]] = removal }
}

// ## Records

fn keep_removing_records() {
  while tasks.sleep(interval) is :woke {
    remove_records() catch e { Log.line("can't forget an old checkpoint: {e}") }
  }
}

// Matrices share a change, or a sync for each would let requests outrun the sweeper.
fn remove_records() {
  retired = database.state().ids_with_pieces().filter(id => database.state().is_retired(id))
  for batch in retired.chunks(matrices_per_change) {
    var left = copy batch
    while not left.is_empty() {
      forget_some(left, records_per_change / left.size)
      left.retain(id => database.state().has_pieces(id))
    }
  }
}

fn forget_some(ids: [MatrixId], records_of_each: Int) {
  claim before State.forget_pieces(_, _, _) { saved_state.Tx.allow_when_full called }

  database.change(rules.no_caller(), (state, tx) => {
    tx.allow_when_full()

    // allow(slow-guard): it's one lookup in an index for each matrix
    for id in ids { state.forget_pieces(id, records_of_each) }
  })
}
