import io
import system { FakeDisk, FakeEnv }
import server/saved_state
import ./disk
import ./layout { Deal, Piece, Strip }
import ./matrix { Matrix }
import ./piece_files { FileId }
import ./step { Version }

with Fs, Disk, FileInfo, FileControl = FakeDisk.new(), Env = FakeEnv {}, Pace = pace.Ledger()
with saved_state.Store = database.open_in("data")

// Returns whether any removal was due.
fn run_round(pieces_folder: PiecesFolder, edit removals: Removals, time: Duration) -> Bool {
  removals = list_removals(pieces_folder, removals)
  due = due_ids(removals)
  take_turns(pieces_folder, edit removals, due, time)
  not due.is_empty()
}

// Does all that there is to do, as the sweeper would.
fn sweep(pieces_folder: PiecesFolder) {
  var removals = Removals()
  while run_round(pieces_folder, edit removals, round_time) {}
  remove_records()
}

// Records a checkpoint that has one element for each worker. Its folder is left empty.
fn seal(name: step.Name, id: MatrixId, workers: layout.WorkerCount) {
  layout = Deal { grid: (workers, 1), block: (1, 1) }.layout(workers, 1)
  matrix = Matrix { layout, element_size: 1, symmetry: :general }
  io.make_folders("pieces/{Int(id)}")
  database.change(rules.no_caller(), (state, _) => {
    state.begin(("ann", name), Version { attempt: 1, step: 1 }, step.single(matrix), 1)
    for worker in 0..workers {
      piece = Piece { rows: Strip { worker, number: 0 }, columns: Strip { worker: 0, number: 0 } }
      state.add_piece(("ann", name), FileId { matrix_id: id, piece, fingerprint: 0 })
    }
  })
}

fn drop(name: step.Name) {
  database.change(rules.no_caller(), (state, _) => state.drop(("ann", name)))
}

test "a checkpoint with more records than one change removes leaves none behind" {
  database.upkeep().run(() => {
    seal("large", MatrixId(1), 2 * records_per_change + 1)
    seal("kept", MatrixId(2), 1)
    drop("large")
    sweep(disk.pieces_folder())
    expect not database.state().has_pieces(MatrixId(1))
    expect database.state().has_pieces(MatrixId(2))
    expect piece_files.list_ids(disk.pieces_folder()) == [MatrixId(2)]
  })
}

test "a folder that can't be removed doesn't keep the others from being swept" {
  database.upkeep().run(() => {
    for id in 1..=3 {
      seal("m", MatrixId(id), 1)
      drop("m")
    }

    Fs.denied.push("pieces/2")
    sweep(disk.pieces_folder())
    expect piece_files.list_ids(disk.pieces_folder()) == [MatrixId(2)]

    Fs.denied.clear()
    sweep(disk.pieces_folder())
    expect piece_files.list_ids(disk.pieces_folder()).is_empty()
  })
}

// Forgetting 160,000 pieces takes more of the log than the store's own spare room holds.
test "dropping a large checkpoint frees a full disk" {
  set_time_limit(120s)
  database.upkeep().run(() => {
    id = MatrixId(1)
    layout = Deal { grid: (400, 400), block: (1, 1) }.layout(400, 400)
    matrix = Matrix { layout, element_size: 1, symmetry: :general }
    for column in 0..400 {
      database.change(rules.no_caller(), (state, _) => {
        state.begin(("ann", "m"), Version { attempt: 1, step: 1 }, step.single(matrix), 1)
        columns = Strip { worker: column, number: 0 }
        for row in 0..400 {
          piece = Piece { rows: Strip { worker: row, number: 0 }, columns }
          state.add_piece(("ann", "m"), FileId { matrix_id: id, piece, fingerprint: 0 })
        }
      })
    }

    io.make_folders("pieces/1")
    io.save("pieces/1/all-of-its-pieces", List.filled(20_000_000, u8(1)))
    Fs.free_bytes = 0
    database.change(rules.no_caller(), (state, tx) => {
      tx.allow_when_full()
      state.drop(("ann", "m"))
    })

    sweep(disk.pieces_folder())
    expect piece_files.list_ids(disk.pieces_folder()).is_empty()
    expect not database.state().has_pieces(id)
  })
}

type FileCount = Int where 0 <= it <= 6

// Some of its files can't be removed.
data Folder { stuck: FileCount, others: FileCount }
type Folders = List<Folder> where it.size <= 20

// With no time, a turn is just long enough for one file.
test "a folder takes only as many rounds as it has files, whatever the others have" (
  folders: Folders,
) {
  database.upkeep().run(() => {
    for at, folder in folders {
      id = at + 1
      seal("m", MatrixId(id), 1)
      drop("m")
      for number in 0..folder.others { Fs.files["pieces/{id}/{number}"] = [1] }
      for number in 0..folder.stuck {
        Fs.files["pieces/{id}/stuck-{number}"] = [1]
        Fs.denied.push("pieces/{id}/stuck-{number}")
      }
    }

    pieces_folder = disk.pieces_folder()
    var removals = Removals()
    for round in 1..=13 {
      _ = run_round(pieces_folder, edit removals, 0s)
      for at, folder in folders {
        if round > folder.stuck + folder.others {
          expect Fs.files.count((path, _) => path.starts_with("pieces/{at + 1}/")) == folder.stuck
          expect Fs.is_folder("pieces/{at + 1}") == (folder.stuck > 0)
        }
      }
    }
  })
}

data Remains { is_dropped: Bool, has_folder: Bool, has_records: Bool }
type Several = List<Remains> where it.size <= 6

fn leave(remains: Remains, id: MatrixId) {
  name: step.Name = "m{Int(id)}"
  seal(name, id, 2)
  if not remains.has_folder { io.remove_tree("pieces/{Int(id)}") }
  if not remains.is_dropped { return }
  database.change(rules.no_caller(), (state, _) => {
    state.drop(("ann", name))
    if not remains.has_records { state.forget_pieces(id, 2) }
  })
}

test "a sweep leaves nothing of a retired checkpoint, and all of any other" (several: Several) {
  database.upkeep().run(() => {
    for at, remains in several { leave(remains, MatrixId(at + 1)) }
    sweep(disk.pieces_folder())
    for at, remains in several {
      id = MatrixId(at + 1)
      expect database.state().has_pieces(id) == not remains.is_dropped
      expect piece_files.list_ids(disk.pieces_folder()).has(id)
        == (remains.has_folder and not remains.is_dropped)
    }
  })
}

fn sync_count() -> Int {
  Disk.sync.calls.size + Disk.sync_yielding.calls.size + Disk.sync_parent.calls.size
}

test "a sweep of small checkpoints takes one sync, however many there are" (several: Several) {
  database.upkeep().run(() => {
    for at, remains in several { leave(remains, MatrixId(at + 1)) }
    pieces_folder = disk.pieces_folder()
    earlier = sync_count()
    sweep(pieces_folder)
    expect sync_count() - earlier
      == Int(several.any(remains => remains.is_dropped and remains.has_records))
  })
}

test "once the sweeper has been stopped, no piece waits for it" {
  database.upkeep().run(() => {
    pieces_folder = disk.pieces_folder()
    later = MatrixId(9)
    _ = tasks.all(
      () => tasks.within(1s, () => keep_removing_files(pieces_folder)),
      () => { expect not Pace.try_to_spend(later, 1) },
    )
    expect Pace.try_to_spend(later, 1)
  })
}
