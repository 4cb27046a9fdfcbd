// What a table's refusals cover, and where in a table the positions with a slip are.
part of slips

// No legal position is refused.
pub proof fn Refusals.spare_legal(self, source: Table, index: Int) {
  require @are_for(source), 0 <= index < source.layout.position_count
  claim source.entry(index) == illegal or not @cover(source.layout, index)
}

// A position is refused if it has a slip that no legal one has. With more than five pieces, that's
// only said of a table that allows no slips at all.
pub proof fn Refusals.catch_slip(self, source: Table, slip: Slip, index: Int) {
  require @are_for(source), slip.occurs(source.layout, index), not slip.is_legal_in(source)
  require source.layout.pieces.size <= 5 or every other: Slip { not other.is_legal_in(source) }
  claim @cover(source.layout, index)
}

spec fn run_of(shape: Layout, piece: Int) -> Int {
  opaque

  claim result > 0

  shape.board.size().power(max(shape.pieces.size - piece - 1, 0))
}

spec fn head_of(shape: Layout, piece: Int, index: Int) -> Int {
  opaque

  index / run_of(shape, piece) / shape.board.size()
}

// No legal position with an earlier head has the slip.
spec fn is_illegal_before(source: Table, slip: Slip, piece: Int, head: Int) -> Bool {
  every index in 0..source.layout.position_count {
    if 0 <= head_of(source.layout, piece, index) < head and slip.occurs(source.layout, index) {
      source.entry(index) == illegal
    }
  }
}

proof fn power_fits(shape: Layout, pieces: Int) {
  require 0 <= pieces <= shape.pieces.size
  claim shape.board.size().power(pieces) <= shape.position_count
}

proof fn divides_twice(n: Int, a: Int, b: Int) {
  require n >= 0, a > 0, b > 0
  claim n / a / b == n / (a * b)
}

proof fn square_is_digit(index: Int, size: Int, pieces: Int, piece: Int) {
  require index >= 0, size > 0, 0 <= piece < pieces
  decreases pieces
  claim layout.squares_in(index, size, pieces)[piece]
    == index / size.power(pieces - piece - 1) % size

  if piece < pieces - 1 {
    square_is_digit(index / size, size, pieces - 1, piece)
    divides_twice(index, size, size.power(pieces - piece - 2))
  }
}

proof fn heads_are_in_range(shape: Layout, piece: Int) {
  require 0 <= piece < shape.pieces.size
  claim every index in 0..shape.position_count {
    0
      <= head_of(shape, piece, index)
      < shape.position_count / run_of(shape, piece) / shape.board.size()
  }

  (size, run) = (shape.board.size(), run_of(shape, piece))
  heads = shape.turns.size * size.power(piece)
  power_of_sum(size, piece + 1, shape.pieces.size - piece - 1)
  prove shape.position_count == heads * size * run
  prove shape.position_count / run / size == heads
}

proof fn run_is_range(shape: Layout, piece: Int, head: Int, square: Int, start: Int) {
  require 0 <= piece < shape.pieces.size, 0 <= square < shape.board.size()
  require 0 <= head < shape.position_count / run_of(shape, piece) / shape.board.size()
  require start == (head * shape.board.size() + square) * run_of(shape, piece)
  claim start >= 0 and start + run_of(shape, piece) <= shape.position_count
  claim every index in 0..shape.position_count {
    (start <= index < start + run_of(shape, piece))
      == (head_of(shape, piece, index) == head and shape.squares_at(index)[piece] == square)
  } by {
    square_is_digit(index, shape.board.size(), shape.pieces.size, piece)
    has_digits(index, run_of(shape, piece), shape.board.size(), head, square)
  }
}

proof fn has_digits(index: Int, run: Int, size: Int, head: Int, square: Int) {
  require index >= 0, run > 0, head >= 0, 0 <= square < size

  spec start = (head * size + square) * run
  claim (start <= index < start + run)
    == (index / run / size == head and index / run % size == square)
}

proof fn head_has_square(shape: Layout, earlier: Int, piece: Int, head: Int, square: Int) {
  require 0 <= earlier < piece < shape.pieces.size
  require square == head / shape.board.size().power(piece - earlier - 1) % shape.board.size()
  claim every index in 0..shape.position_count {
    head_of(shape, piece, index) != head or shape.squares_at(index)[earlier] == square
  } by {
    (size, run) = (shape.board.size(), run_of(shape, piece))
    between = size.power(piece - earlier - 1)
    square_is_digit(index, size, shape.pieces.size, earlier)
    power_of_sum(size, shape.pieces.size - piece, piece - earlier - 1)
    prove size.power(shape.pieces.size - earlier - 1) == run * size * between
    divides_twice(index, run, size)
    divides_twice(index, run * size, between)
  }
}

proof fn last_square_is_bit(shape: Layout) {
  require shape.board.size() == word_bits
  claim shape.position_count % word_bits == 0
  claim every index in 0..shape.position_count {
    shape.squares_at(index)[shape.pieces.size - 1] == index % word_bits
  }
}
