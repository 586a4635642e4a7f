// Keeps the workers from filling the disk faster than the sweeper frees it.
//
// A step's pieces only take space that the sweeper has just freed, until it has caught up with all
// that was discarded before that step was begun. So the disk's use only rises with pieces that the
// quota counts, and no piece has to wait for the whole of a large removal.
import tasks
import ./step { MatrixId }

const block_size = 4_096  // Even the smallest file takes this much.
const space_freed = tasks.Notify.new()
const sweep_wanted = tasks.Notify.new()

pub locked port Pace = Ledger { try_to_spend, add_freed, catch_up, stop, is_sweep_wanted }

// Which ids' pieces have to wait for space to be freed.
type Pacing = from(MatrixId) | stopped

pub type Ledger {
  pacing: Pacing = :from(MatrixId(0)),
  newest_paced: MatrixId? = none,  // the highest id of any piece that has been paced
  unspent: Int = 0,                // A piece may overdraw this, or a large one could starve.
}

pub fn Ledger.new() -> Ledger { Ledger {} }

fn Ledger.is_paced(self, id: MatrixId) -> Bool { @pacing is :from(first) and id >= first }

// ## For a save

pub fn wait_for_space(id: MatrixId, file_size: Size) {
  _ = space_freed.wait_until(forever, () => Pace.try_to_spend(id, file_size))
}

fn Ledger.try_to_spend(edit self, id: MatrixId, file_size: Size) -> Bool {
  if not @is_paced(id) { return true }
  if @newest_paced is not some(newest) or id > newest {
    @newest_paced = id
    sweep_wanted.wake_all()
  }

  if @unspent <= 0 { return false }
  @unspent -= file_size.round_up(block_size)
  if @unspent > 0 { space_freed.wake_one() }
  true
}

// ## For the sweeper

fn Ledger.add_freed(edit self, file_size: Size) {
  @unspent += file_size.round_up(block_size)

  // Thousands may be waiting, so each wakes the next if there's more.
  if @unspent > 0 { space_freed.wake_one() }
}

// Nothing that can be removed is left of what was discarded before `next_id` was given out.
fn Ledger.catch_up(edit self, next_id: MatrixId) {
  @pacing = :from(next_id)
  @unspent = 0
  space_freed.wake_all()
}

// The sweeper has ended, so there's nothing to wait for.
fn Ledger.stop(edit self) {
  @pacing = :stopped
  space_freed.wake_all()
}

// Sleeps for this long, or until a piece is waiting for the sweeper.
pub fn rest(time: Duration) {
  _ = sweep_wanted.wait_until(time, () => Pace.is_sweep_wanted())
}

fn Ledger.is_sweep_wanted(self) -> Bool { @newest_paced is some(id) and @is_paced(id) }
