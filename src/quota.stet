// Limits what one owner may keep. A checkpoint counts in full from the moment that it's begun, so
// that a job hears of it at once, and not when its matrix is nearly sent.
import ./layout { Axis, WorkerIndex }
import ./matrix { Matrix }

const max_matrices = 2_000
const max_pieces = 4_000_000  // Each takes a file, and a record in memory.

pub type Gibibytes = Int where 1 <= it <= 1 << 30

// The strips of the workers that come before `end`.
spec fn strips_before(axis: Axis, end: Int) -> Int {
  if not (0 < end <= axis.workers) { return 0 }
  strips_before(axis, end - 1) + axis.strip_count(end - 1)
}

// The worker whose turn it is when the whole blocks have run out.
fn next_worker(axis: Axis) -> WorkerIndex { axis.size % (axis.block * axis.workers) / axis.block }

// Those before the next worker all have one size, and those after it have another.
fn total_strips(axis: Axis) -> Size {
  // An owner is charged for just the strips that there are.
  claim result == strips_before(axis, axis.workers)

  proof counts_in_runs(axis, axis.workers)
  next = next_worker(axis)
  last = axis.workers - 1
  next * axis.strip_count(0) + axis.strip_count(next) + (last - next) * axis.strip_count(last)
}

proof fn counts_in_runs(axis: Axis, end: Int) {
  require 0 <= end <= axis.workers

  spec next = next_worker(axis)
  claim strips_before(axis, end)
    == if end <= next {
      end * axis.strip_count(0)
    } else {
      next * axis.strip_count(0)
        + axis.strip_count(next)
        + (end - 1 - next) * axis.strip_count(axis.workers - 1)
    }

  if end > 0 { counts_in_runs(axis, end - 1) }
}

// This includes the empty pieces of a symmetric matrix, which MISSING has to look through.
fn total_pieces(matrix: Matrix) -> Size {
  total_strips(matrix.layout.rows) * total_strips(matrix.layout.columns)
}

// `matrices` has all those of the owner's drafts and sealed steps.
pub fn allows(quota: Gibibytes, matrices: [Matrix]) -> Bool {
  matrices.size <= max_matrices
    and matrices.sum(matrix => total_pieces(matrix)) <= max_pieces
    and matrices.sum(matrix => i128(matrix.stored_count()) * matrix.element_size) <= quota << 30
}
