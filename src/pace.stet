// Keeps the workers from filling the disk faster than the sweeper frees it.
//
// A step's pieces only take space that the sweeper has just freed, until it has caught up
// with all that was discarded before that step was begun. So the disk's use only rises with
// pieces that the quota counts, and no piece has to wait for the whole of a large removal.
import tasks
import ./step { MatrixId }

const block_size = 4_096  // Even the smallest file takes this much.
const space_freed = tasks.Notify.new()
const sweep_wanted = tasks.Notify.new()

pub locked port Pace = Ledger { try_to_spend, add_freed, catch_up, is_sweep_wanted }

pub type Ledger {
  caught_up_to: Int = 0,  // The pieces of lower ids needn't wait.
  asked_up_to: Int = 0,   // No piece has come for this id or a higher one.
  unspent: Int = 0,       // A piece may overdraw this, or small ones could starve a large one.
}

pub fn Ledger.new() -> Ledger { Ledger {} }

// ## For a save

pub fn wait_for_space(id: MatrixId, file_size: Size) {
  _ = space_freed.wait_until(forever, () => Pace.try_to_spend(id, file_size))
}

fn Ledger.try_to_spend(edit self, id: MatrixId, file_size: Size) -> Bool {
  if Int(id) < @caught_up_to { return true }
  if Int(id) >= @asked_up_to {
    @asked_up_to = Int(id) + 1
    sweep_wanted.wake_all()
  }

  if @unspent <= 0 { return false }
  @unspent -= file_size.round_up(block_size)
  if @unspent > 0 { space_freed.wake_one() }
  true
}

// ## For the sweeper

fn Ledger.add_freed(edit self, file_size: Size) {
  @unspent += file_size.round_up(block_size)

  // Thousands may be waiting, so each wakes the next if there's more.
  if @unspent > 0 { space_freed.wake_one() }
}

// Nothing that can be removed is left of what was discarded before `next_id` was given out.
fn Ledger.catch_up(edit self, next_id: MatrixId) {
  @caught_up_to = Int(next_id)
  @unspent = 0
  space_freed.wake_all()
}

// Sleeps for this long, or until a piece is waiting for the sweeper.
pub fn rest(time: Duration) {
  _ = sweep_wanted.wait_until(time, () => Pace.is_sweep_wanted())
}

fn Ledger.is_sweep_wanted(self) -> Bool { @asked_up_to > @caught_up_to }
