// TOKENS=OWNER:TOKEN,… checkpoint --listen HOST:PORT --data DIR [--quota-gib N]
//
// Collects a matrix from parallel workers, and hands it back divided for any number of them.
import cli
import cores
import net
import system
import tasks
import server/config
import server/listener
import server/saved_state
import server/store
import ./commands { Storage }
import ./data_folder
import ./pace { Pace }
import ./piece_files
import ./quota { Gibibytes }
import ./reserve { Reserve }
import ./series
import ./state { database }
import ./sweep
import ./talk
import ./upload

// **Only PUT records a piece, and only once that piece's file has been saved.**
claim before state.State.add_piece(_, _, file) inside commands.Session.put {
  piece_files.save(id: file) returned _
}

// Only a request can drop a name or give up a step, and `Session.run` claims which.
claim never uses series.Series.abandon except [state.State.abandon]
claim never uses state.State.abandon except [commands.Session.run]
claim never uses state.State.drop except [commands.Session.run]

// **Nothing else removes a name's row,** since `forget_pieces` claims that it leaves those alone.
// The other exceptions are for the store's own tables, and don't let off the changes that it runs.
claim never uses store.Table.remove except [
  state.State.drop,
  saved_state.Store,
  saved_state.Database.attend,
]

claim never uses store.Table.remove_range except [
  state.State.forget_pieces,
  saved_state.Store,
  saved_state.Database.attend,
]

claim never uses store.Table.remove_range_by except [saved_state.Store, saved_state.Database.attend]
claim never uses store.Table.clear

// Nothing else writes or removes a piece's file.
claim never uses piece_files.save except [commands.Session.put]
claim never uses piece_files.remove except [upload.discard_if_beaten]
claim never uses piece_files.MatrixFolder.remove_entry except [sweep.keep_removing_files]
claim never uses piece_files.remove_empty_folder except [sweep.keep_removing_files]

data Options is cli.Cli {
  listen: net.Address,           // where workers connect
  data: cli.File,                // the folder that holds the checkpoints
  quota_gib: Gibibytes = 1_024,  // how much each owner may keep
}

fn serve(address: net.Address, tokens: config.Tokens, storage: Storage) {
  // Nor can a request or the sweeper get around those functions, and change a file directly.
  claim never uses files except [
    files.read,
    piece_files.save,
    piece_files.remove,
    piece_files.MatrixFolder.remove_entry,
    piece_files.remove_empty_folder,
    reserve.shrink,
    reserve.grow,
    saved_state.Store,
  ]

  has_listened = listener.serve(
    address.host,
    address.port,
    talk.options,
    port => Console.line("listening on {address.line_with_port(port)}"),
    connection => talk.handle_connection(edit connection, tokens, storage),
    talk.send_goodbye,
    background: () => _ = tasks.all(reserve.keep_topped_up, () => sweep.run(storage.pieces_folder)),
  )
  if not has_listened { tasks.quit(1) }
}

// The exit code is 2 for a bad setting, 3 if the data is in use, 4 if the store is damaged or
// has lost the records of some pieces, and 1 for any other failure.
fn main() {
  system.private_file_modes()  // so that this machine's other users can't read what it saves
  options = cli.read<Options>("checkpoint")
  tokens = config.tokens_from_env("TOKENS")
  opened = data_folder.open(options.data.path())
  storage = Storage { pieces_folder: opened.pieces_folder, quota: options.quota_gib }
  with saved_state.Store = take opened.store {
    with Reserve = reserve.Room(take opened.data_folder), Pace = pace.Ledger() {
      database.upkeep()
        .run(() => cores.each(cores.count(), _ => serve(options.listen, tokens, storage)))
    }
  }
}
