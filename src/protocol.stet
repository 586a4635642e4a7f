// Parses a line into a request. README.md describes the protocol.
import ./layout { Deal, Extent, WorkerCount }
import ./matrix { ElementSize, Matrix, Symmetry }
import ./rejection { Rejection }
import ./series { Version }
import ./state { Name }

pub type Request = begin(name: Name, version: Version, matrix: Matrix)

// Reads the first line of a connection.
pub fn parse_token(line: [u8]) -> Text? { try (try line.utf8()).strip_prefix("AUTH ") }

pub fn parse(line: [u8]) -> Request { try_parse(line) else fail Rejection.bad }

fn try_parse(line: [u8]) -> Request? {
  match (try line.utf8()).split(' ').list()[..] {
    ["BEGIN", name, attempt, step, size, element_size, symmetry, grid, block] => :begin(
      try Name.of(name),
      try parse_version(attempt, step),
      try parse_matrix(size, element_size, symmetry, try parse_deal(grid, block)),
    )
    else => none
  }
}

fn parse_version(attempt: Str, step: Str) -> Version? {
  Version { attempt: try attempt.parse_digits(10), step: try step.parse_digits(10) }
}

fn parse_matrix(size: Str, element_size: Str, symmetry_name: Str, deal: Deal) -> Matrix? {
  (rows, columns) = try parse_extents(size)
  symmetry = try Symmetry.from_name(symmetry_name)
  if symmetry is not :general and rows != columns { return none }
  Matrix {
    layout: deal.layout(rows, columns),
    element_size: try ElementSize.of(try element_size.parse_digits(10)),
    symmetry,
  }
}

fn parse_deal(grid: Str, block: Str) -> Deal? {
  (rows, columns) = try parse_pair(grid, 'x')
  Deal {
    grid: (try WorkerCount.of(rows), try WorkerCount.of(columns)),
    block: try parse_extents(block),
  }
}

fn parse_extents(word: Str) -> (Extent, Extent)? {
  (rows, columns) = try parse_pair(word, 'x')
  (try Extent.of(rows), try Extent.of(columns))
}

fn parse_pair(word: Str, separator: u8) -> (Int, Int)? {
  (first, second) = word.bytes.cut(separator)
  (try first.parse_digits(10), try (try second).parse_digits(10))
}
