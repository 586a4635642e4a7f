// Keeps some of the disk in a file that workers can't fill, so that space can always be freed.
//
// Freeing space begins with a write to the store, and after a crash the store writes nothing until
// it has copied its records. So it's given all of the reserve as the server starts, and a little
// whenever it has no room for such a write.
import io
import system { Disk }
import tasks
import ./store_files

const name = "reserve"
const mebibyte = 1 << 20
const margin = 4 * mebibyte  // for the store's own spare room, a loan, and records on their way
const loan_size = mebibyte
const interval = 2s
const save_ended = tasks.Notify.new()

pub locked port Reserve = Room { top_up, begin_save, end_save, begin_loan, lend, end_loan }

// `saves` and `loans` count those that are under way.
pub type Room { data_folder: io.Folder, saves: Int = 0, loans: Int = 0, is_lent: Bool = false }

pub fn Room.new(take data_folder: io.Folder) -> Room { Room { data_folder } }

// Gives up all of the reserve. Call this before the store is opened.
pub fn release(data_folder: io.Folder) {
  // Another server may be running here. It keeps its reserve, and the store refuses this one.
  if not store_files.are_locked(data_folder) { shrink(data_folder, 0) }
}

fn size_in(data_folder: io.Folder) -> Int { data_folder.stat(name)?.size else 0 }

fn open_own_file(data_folder: io.Folder) -> io.File {
  claim never uses files except [io.Folder.open_to_write]
  claim before io.Folder.open_to_write(_, path, _, _, _) { path == "reserve" }

  data_folder.open_to_write(name, durable: false)
}

spec fn is_own_file(handle: system.OpenFile) -> Bool {
  any open_own_file(_) returned opened { identical(opened.handle, handle) }
}

// Only `shrink` and `grow` change any file here, as `serve` claims. So their claims show that
// **keeping the reserve changes only its own file.**
fn shrink(data_folder: io.Folder, size: Int) {
  claim never uses files except [files.read, open_own_file, io.File.resize, system.OpenFile.sync]
  claim before io.File.resize(file, _) { is_own_file(file.handle) }

  if size_in(data_folder) <= size { return }
  file = open_own_file(data_folder)
  file.resize(size)

  // Until it's synced, the file system may not give the space to anything else.
  file.handle.sync() catch reason { fail file.error(reason) }
}

// It grows in steps, so that a full disk leaves it with nearly all that there was.
fn grow(data_folder: io.Folder, size: Int) {
  claim never uses files except [files.read, open_own_file, Disk.reserve, io.File.write_at]
  claim before Disk.reserve(handle, _, _) { is_own_file(handle) }
  claim before io.File.write_at(file, _, _) { is_own_file(file.handle) }

  if size_in(data_folder) >= size { return }
  file = open_own_file(data_folder)
  for at in file.size() / mebibyte * mebibyte..size by mebibyte {
    match Disk.reserve(file.handle, at, mebibyte) {
      :done => {}
      :failed(:unsupported) => file.write_at(at, List.filled(mebibyte, u8(1)))
      :failed(reason) => fail file.error(reason)
    }
  }
}

// Fails unless the reserve is whole afterwards.
fn Room.top_up(edit self) fails io.Error {
  if @loans > 0 { fail @data_folder.error(name, :full) }

  size = store_files.size_of_records(@data_folder).round_up(mebibyte) + margin
  shrink(@data_folder, size)
  grow(@data_folder, size)
}

pub fn keep_topped_up() {
  loop {
    Reserve.top_up() catch _ {}  // The next save tries again, and reports it.
    if tasks.sleep(interval) is not :woke { return }
  }
}

// ## Saving a piece

// Hold this while a piece's file is written.
pub unique type Permit {} cleanup Reserve.end_save()

// A piece only gets the space that's left once the reserve is whole.
fn Room.begin_save(edit self) -> Permit fails io.Error {
  @top_up()
  @saves += 1
  Permit {}
}

fn Room.end_save(edit self) {
  @saves -= 1
  if @saves == 0 { save_ended.wake_all() }
}

// ## Lending to the store

// While any of these is held, no piece is saved, so what's lent goes to the store.
pub unique type Loan {} cleanup Reserve.end_loan()

pub fn borrow() -> Loan {
  loan = Reserve.begin_loan()
  _ = save_ended.wait_until(forever, () => Reserve.lend())
  loan
}

fn Room.begin_loan(edit self) -> Loan {
  @loans += 1
  Loan {}
}

// Returns false while a piece is being written. Loans that overlap share the same space.
fn Room.lend(edit self) -> Bool fails io.Error {
  if @saves > 0 { return false }
  if @is_lent { return true }
  shrink(@data_folder, max(size_in(@data_folder) - loan_size, 0))
  @is_lent = true
  true
}

fn Room.end_loan(edit self) {
  @loans -= 1
  if @loans == 0 { @is_lent = false }
}
