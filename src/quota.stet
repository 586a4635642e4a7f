// Limits what one owner may keep. A checkpoint counts in full from the moment that it's begun, so
// that a job hears of it at once, and not when its matrix is nearly sent.
import ./layout { Axis }
import ./matrix { Matrix }

const max_checkpoints = 2_000
const max_pieces = 4_000_000  // Each takes a file, and a row in memory.

pub type Gibibytes = Int where 1 <= it <= 1 << 30

// The strips of the workers that come before `end`.
spec fn strips_before(axis: Axis, end: Int) -> Int {
  if not (0 < end <= axis.workers) { return 0 }
  strips_before(axis, end - 1) + axis.strip_count(end - 1)
}

// Each worker may have one strip that isn't full.
fn most_strips(axis: Axis) -> Size {
  // An owner is charged for just the strips that there are.
  claim result == strips_before(axis, axis.workers)

  min(axis.size / layout.max_strip_size + axis.workers, axis.size)
}

fn most_pieces(matrix: Matrix) -> Size {
  most_strips(matrix.layout.rows) * most_strips(matrix.layout.columns)
}

// `matrices` has one for each of the owner's drafts and sealed checkpoints.
pub fn allows(quota: Gibibytes, matrices: [Matrix]) -> Bool {
  matrices.size <= max_checkpoints
    and matrices.sum(matrix => most_pieces(matrix)) <= max_pieces
    and matrices.sum(matrix => i128(matrix.stored_count()) * matrix.element_size) <= quota << 30
}
