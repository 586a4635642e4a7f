import system { FakeDisk }
import ./disk
import ./layout { Deal, Extent, Worker }
import ./matrix { ElementSize, Symmetry }
import ./model { Tile }
import ./piece_files { FileId }
import ./step { MatrixId }

with Fs, Disk, FileInfo, FileControl = FakeDisk.new()

fn piece_of(layout: Layout, tile: Tile) -> Piece {
  worker = Worker { row: tile.worker.0, column: tile.worker.1 }
  layout.piece(worker, tile.number) else panic("the model has a piece that the layout doesn't")
}

fn file_of(piece: Piece) -> FileId { FileId { matrix_id: MatrixId(1), piece, fingerprint: 0 } }

fn expect_restart(saved: Matrix, deal: Deal) {
  pieces_folder = disk.pieces_folder()
  for tile in model.tiles(saved.layout.rows, saved.layout.columns) {
    piece = piece_of(saved.layout, tile)
    bytes = tile.saved_bytes(saved)
    if bytes.is_empty() { continue }
    piece_files.save(pieces_folder, file_of(piece), saved.column_sizes(piece), bytes)
  }

  version = step.Version { attempt: 1, step: 1 }
  step_matrix = StepMatrix { id: MatrixId(1), version, matrix: saved }
  layout = saved.dealt_by(deal)
  for tile in model.tiles(layout.rows, layout.columns) {
    bytes = gather(pieces_folder, step_matrix, layout, piece_of(layout, tile), _ => 0)
    expect bytes == tile.whole_bytes(saved)
  }
}

type Small = Int where 1 <= it <= 24
type Few = Int where 1 <= it <= 5
data SmallDeal { grid: (Few, Few), block: (Few, Few) }

fn SmallDeal.deal(self) -> Deal {
  Deal { grid: (@grid.0, @grid.1), block: (@block.0, @block.1) }
}

test "any layout gets back what any other saved" (
  rows: Small,
  columns: Small,
  element_size: ElementSize,
  symmetry: Symmetry,
  before: SmallDeal,
  after: SmallDeal,
) {
  layout = before.deal().layout(rows, if symmetry is :general { columns } else { rows })
  expect_restart(Matrix { layout, element_size, symmetry }, after.deal())
}

test "a layout gets back what was saved where workers have several pieces that blocks straddle" {
  (before, after) = each(
    (Deal { grid: (2, 1), block: (100, 7) }, Deal { grid: (1, 2), block: (1, 600) }),
    (Deal { grid: (1, 2), block: (1, 600) }, Deal { grid: (3, 1), block: (64, 64) }),
  )
  layout = before.layout(1130, 1130)
  expect_restart(Matrix { layout, element_size: 2, symmetry: each(Symmetry.all) }, after)
}
