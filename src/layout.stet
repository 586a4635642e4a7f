// The block-cyclic layout: a matrix is cut into blocks, which are dealt out like cards to a grid of
// workers. Rows and columns are dealt separately, and in the same way. Everything counts from 0.

const max_extent = 1 << 24
const max_workers_per_axis = 1 << 16

pub type Extent = Int where 1 <= it <= max_extent
pub type WorkerCount = Int where 1 <= it <= max_workers_per_axis

// The rows or the columns. `size` of them are dealt to `workers` workers, `block` at a time.
pub data Axis { size: Extent, block: Extent, workers: WorkerCount }

pub data Layout { rows: Axis, columns: Axis }

// How to deal out a matrix of any size. Each pair is (rows, columns).
pub data Deal { grid: (WorkerCount, WorkerCount), block: (Extent, Extent) }

pub fn Deal.layout(self, rows: Extent, columns: Extent) -> Layout {
  Layout {
    rows: Axis { size: rows, block: @block.0, workers: @grid.0 },
    columns: Axis { size: columns, block: @block.1, workers: @grid.1 },
  }
}
