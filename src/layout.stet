// The block-cyclic layout: a matrix is cut into blocks, which are dealt out like cards to a grid of
// workers. Rows and columns are dealt separately, and in the same way. Everything counts from 0.
//
// An *index* is a row or a column of the whole matrix. A worker keeps those that it's dealt side by
// side, in its *local* array. That's cut into *strips* along each axis, and a strip of rows crosses
// a strip of columns in a *piece*, which is what one request carries.
must not panic

const max_extent = 1 << 24
const max_workers_per_axis = 1 << 16

pub const max_strip_size = 512

pub type Extent = Int where 1 <= it <= max_extent
pub type Index = Int where 0 <= it <= max_extent
pub type WorkerCount = Int where 1 <= it <= max_workers_per_axis
pub type WorkerIndex = Int where 0 <= it < max_workers_per_axis

// A row or a column of a piece.
pub type Offset = Int where 0 <= it <= max_strip_size

// ## One axis

// The rows or the columns. `size` of them are dealt to `workers` workers, `block` at a time.
pub data Axis { size: Extent, block: Extent, workers: WorkerCount }

pub data Strip { worker: WorkerIndex, number: Index }
pub Strip is Ordered

// The layout's definition, which is ScaLAPACK's: the index at a position of a local array.
pub spec fn Axis.dealt(self, worker: Int, local: Int) -> Int {
  (local / @block * @workers + worker) * @block + local % @block
}

pub spec fn Axis.index_of(self, strip: Strip, offset: Int) -> Int {
  @dealt(strip.worker, strip.number * max_strip_size + offset)
}

// Returns how many of the indexes below `limit` the worker holds.
fn Axis.count_below(self, worker: WorkerIndex, limit: Index) -> Index {
  require worker < @workers

  round = @block * @workers
  limit / round * @block + (limit % round - worker * @block).clamp(0, @block)
}

proof fn counts_exactly(axis: Axis, worker: WorkerIndex, limit: Index, local: Int) {
  require worker < axis.workers, local >= 0

  claim (local < axis.count_below(worker, limit)) == (axis.dealt(worker, local) < limit)
}

// The length of a worker's local array along this axis. It may be 0.
pub fn Axis.local_size(self, worker: WorkerIndex) -> Index {
  require worker < @workers

  @count_below(worker, @size)
}

pub fn Axis.strip_count(self, worker: WorkerIndex) -> Index {
  require worker < @workers

  @local_size(worker).ceil_div(max_strip_size)
}

pub fn Axis.has(self, strip: Strip) -> Bool {
  strip.worker < @workers and strip.number < @strip_count(strip.worker)
}

// Returns how many of the strip's indexes are below `limit`. Those come first in it.
pub fn Axis.count_in_strip(self, strip: Strip, limit: Index) -> Offset {
  require @has(strip)

  claim every offset in 0..max_strip_size {
    (offset < result) == (@index_of(strip, offset) < limit)
  }

  before_strip = strip.number * max_strip_size
  (@count_below(strip.worker, limit) - before_strip).clamp(0, max_strip_size)
}

pub fn Axis.strip_size(self, strip: Strip) -> Offset {
  require @has(strip)

  @count_in_strip(strip, @size)
}

pub fn Axis.index_at(self, strip: Strip, offset: Offset) -> Index {
  require @has(strip), offset < @strip_size(strip)

  claim result == @index_of(strip, offset)
  claim result < @size

  local = strip.number * max_strip_size + offset
  (local / @block * @workers + strip.worker) * @block + local % @block
}

// Returns the strip that holds an index, and the index's offset in it.
pub fn Axis.locate(self, index: Index) -> (Strip, Offset) {
  require index < @size

  claim @has(result.0) and result.1 < @strip_size(result.0)
  claim @index_of(result.0, result.1) == index

  block_number = index / @block
  worker = block_number % @workers
  local = block_number / @workers * @block + index % @block
  proof counts_exactly(self, worker, @size, local)
  (Strip { worker, number: local / max_strip_size }, local % max_strip_size)
}

proof fn is_dealt_once(axis: Axis, worker: Int, local: Int) {
  require 0 <= worker < axis.workers, local >= 0

  spec index = axis.dealt(worker, local)
  claim index / axis.block % axis.workers == worker
  claim index / axis.block / axis.workers * axis.block + index % axis.block == local
}

// **No index is in two places.** With `locate`'s claims, each is in exactly one.
pub proof fn has_one_place(axis: Axis, strip: Strip, offset: Offset) {
  require axis.has(strip), offset < axis.strip_size(strip)

  claim axis.locate(axis.index_at(strip, offset)) == (strip, offset)

  is_dealt_once(axis, strip.worker, strip.number * max_strip_size + offset)
}

// Passing an index adds 1 to the count of the strip that holds it, and to no other's.
pub proof fn counts_one_more(axis: Axis, strip: Strip, index: Index) {
  require axis.has(strip), index < axis.size

  spec count = axis.count_in_strip(strip, index)
  claim if axis.locate(index).0 == strip {
    axis.locate(index).1 == count and axis.count_in_strip(strip, index + 1) == count + 1
  } else {
    axis.count_in_strip(strip, index + 1) == count
  }

  if count < max_strip_size {
    prove axis.index_of(strip, count + 1) > axis.index_of(strip, count)
    if axis.index_of(strip, count) == index { has_one_place(axis, strip, count) }
  }
}

// ## Both axes

pub data Layout { rows: Axis, columns: Axis }

// A worker's place in the grid.
pub data Worker { row: WorkerIndex, column: WorkerIndex }

pub data Piece { rows: Strip, columns: Strip }
pub Piece is Ordered

// How to deal out a matrix of any size. Each pair is (rows, columns).
pub data Deal { grid: (WorkerCount, WorkerCount), block: (Extent, Extent) }

pub fn Deal.layout(self, rows: Extent, columns: Extent) -> Layout {
  Layout {
    rows: Axis { size: rows, block: @block.0, workers: @grid.0 },
    columns: Axis { size: columns, block: @block.1, workers: @grid.1 },
  }
}

pub fn Layout.has_worker(self, worker: Worker) -> Bool {
  worker.row < @rows.workers and worker.column < @columns.workers
}

pub fn Layout.has(self, piece: Piece) -> Bool {
  @rows.has(piece.rows) and @columns.has(piece.columns)
}

pub fn Layout.piece_count(self, worker: Worker) -> Size {
  require @has_worker(worker)

  @rows.strip_count(worker.row) * @columns.strip_count(worker.column)
}

// A worker's pieces are numbered down its local array, and then across.
pub spec fn Layout.number_of(self, piece: Piece) -> Int {
  require @has(piece)

  piece.columns.number * @rows.strip_count(piece.rows.worker) + piece.rows.number
}

pub spec fn Piece.worker(self) -> Worker { Worker { row: @rows.worker, column: @columns.worker } }

pub fn Layout.piece(self, worker: Worker, number: Int) -> Piece? {
  claim (result is not none) == (@has_worker(worker) and 0 <= number < @piece_count(worker))
  claim if result is some(piece) {
    @has(piece) and piece.worker() == worker and @number_of(piece) == number
  }

  if not @has_worker(worker) or not (0 <= number < @piece_count(worker)) { return none }
  strips_down = @rows.strip_count(worker.row)
  Piece {
    rows: Strip { worker: worker.row, number: number % strips_down },
    columns: Strip { worker: worker.column, number: number / strips_down },
  }
}

// **Every piece can be asked for.** By `piece`'s claims, only one worker and number lead to it.
pub proof fn has_a_number(layout: Layout, piece: Piece) {
  require layout.has(piece)

  claim layout.piece(piece.worker(), layout.number_of(piece)) == piece
}
