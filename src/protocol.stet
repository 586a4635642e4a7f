// Parses a line into a request. README.md describes the protocol.
must not panic

import crc
import ./layout { Deal, Extent, Worker, WorkerCount, WorkerIndex }
import ./matrix { ElementSize, Matrix, Symmetry }
import ./rejection { Rejection }
import ./step { Label, Member, Members, Name, Version }

const words_per_member = 6

// What a request is about. A label picks one matrix of a set.
pub data Target { name: Name, label: Label?, version: Version }

pub data PieceAddress { worker: Worker, number: Int } where number >= 0

type BodySize = Int where 0 <= it <= matrix.max_piece_size

// Describes the bytes that follow a line.
pub data Body { size: BodySize, checksum: u32 }

pub type Request =
  | begin(Name, Version, Members)
  | put(Target, PieceAddress, Body)
  | status(Target)
  | missing(Target, from: PieceAddress)
  | latest(Name)
  | share(Target, Deal, Worker)
  | get(Target, Deal, PieceAddress)
  | abandon(Name, Version)
  | drop(Name)

// What follows the "OK".
pub type Reply = done | words(Text) | piece(List<u8>)

// A piece's checksum also covers the words that say which piece it is.
pub fn checksum(words: [u8], bytes: [u8]) -> u32 { crc.crc32(crc.crc32(0, words), bytes) }

// The checksum is the last word of `line`.
pub fn Body.matches(self, line: [u8], bytes: [u8]) -> Bool {
  checksum(line.cut_last(' ').0, bytes) == @checksum
}

// Reads the first line of a connection.
pub fn parse_token(line: [u8]) -> Text? { try (try line.utf8()).strip_prefix("AUTH ") }

pub fn parse(line: [u8]) -> Request { try_parse(line) else fail Rejection.bad }

fn try_parse(line: [u8]) -> Request? {
  words = (try line.utf8()).split(' ').list()
  match words[..] {
    ["BEGIN", name, attempt, step, ..] => :begin(
      try Name.of(name),
      try parse_version(attempt, step),
      [Member { label: none, matrix: try parse_matrix(words[4..]) }],
    )
    ["BEGINSET", name, attempt, step, ..] =>
      :begin(try Name.of(name), try parse_version(attempt, step), try parse_set(words[4..]))
    ["PUT", name, attempt, step, worker, piece, size, sum] => :put(
      try parse_target(name, attempt, step),
      try parse_address(worker, piece),
      try parse_body(size, sum),
    )
    ["STATUS", name, attempt, step] => :status(try parse_target(name, attempt, step))
    ["MISSING", name, attempt, step, worker, from] =>
      :missing(try parse_target(name, attempt, step), try parse_address(worker, from))
    ["LATEST", name] => :latest(try Name.of(name))
    ["SHARE", name, attempt, step, grid, block, worker] => :share(
      try parse_target(name, attempt, step),
      try parse_deal(grid, block),
      try parse_worker(worker),
    )
    ["GET", name, attempt, step, grid, block, worker, piece] => :get(
      try parse_target(name, attempt, step),
      try parse_deal(grid, block),
      try parse_address(worker, piece),
    )
    ["ABANDON", name, attempt, step] =>
      :abandon(try Name.of(name), try parse_version(attempt, step))
    ["DROP", name] => :drop(try Name.of(name))
    else => none
  }
}

fn parse_target(word: Str, attempt: Str, step: Str) -> Target? {
  (name, suffix) = word.cut('/')
  label: Label? = if suffix is some(text) { try Label.of(text) } else { none }
  Target { name: try Name.of(name), label, version: try parse_version(attempt, step) }
}

fn parse_version(attempt: Str, step: Str) -> Version? {
  Version { attempt: try attempt.parse_digits(10), step: try step.parse_digits(10) }
}

fn parse_worker(word: Str) -> Worker? {
  (row, column) = try parse_pair(word, ',')
  Worker { row: try WorkerIndex.of(row), column: try WorkerIndex.of(column) }
}

fn parse_address(worker: Str, piece: Str) -> PieceAddress? {
  PieceAddress { worker: try parse_worker(worker), number: try piece.parse_digits(10) }
}

fn parse_body(size: Str, sum: Str) -> Body? {
  Body {
    size: try BodySize.of(try size.parse_digits(10)),
    checksum: try u32.of(try sum.parse_digits(10)),
  }
}

fn parse_set(words: [Str]) -> Members? {
  var labeled = List<(Label, Matrix)>()
  for group in words.chunks(words_per_member) {
    labeled.push((try Label.of(group[0]), try parse_matrix(group[1..])))
  }

  labeled.sort_by(((label, _)) => label)
  members = labeled.map(((label, matrix)) => Member { label, matrix })
  Members.of(members)  // This is none if there are too few or too many, or a label is repeated.
}

fn parse_matrix(words: [Str]) -> Matrix? {
  [size, element_size, symmetry_name, grid, block] = words else return none
  deal = try parse_deal(grid, block)
  (rows, columns) = try parse_extents(size)
  symmetry = try Symmetry.from_name(symmetry_name)
  if symmetry is not :general and rows != columns { return none }
  Matrix {
    layout: deal.layout(rows, columns),
    element_size: try ElementSize.of(try element_size.parse_digits(10)),
    symmetry,
  }
}

fn parse_deal(grid: Str, block: Str) -> Deal? {
  (rows, columns) = try parse_pair(grid, 'x')
  Deal {
    grid: (try WorkerCount.of(rows), try WorkerCount.of(columns)),
    block: try parse_extents(block),
  }
}

fn parse_extents(word: Str) -> (Extent, Extent)? {
  (rows, columns) = try parse_pair(word, 'x')
  (try Extent.of(rows), try Extent.of(columns))
}

fn parse_pair(word: Str, separator: u8) -> (Int, Int)? {
  (first, second) = word.bytes.cut(separator)
  (try first.parse_digits(10), try (try second).parse_digits(10))
}
