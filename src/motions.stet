// The ways to mirror or turn a board.
import ./board { Board }

// A motion may exchange a square's column and row, and then may count either from the other end.
// Those that aren't named go without saying: `still` is always a symmetry, and `three_quarter_turn`
// is one whenever `quarter_turn` is.
pub table Motion     | exchanges: Bool | flips_column: Bool | flips_row: Bool | is_named: Bool {
  still              | false           | false              | false           | false
  left_right         | false           | true               | false           | true
  top_bottom         | false           | false              | true            | true
  half_turn          | false           | true               | true            | true
  quarter_turn       | true            | true               | false           | true
  three_quarter_turn | true            | false              | true            | false
  diagonal           | true            | false              | false           | true
  antidiagonal       | true            | true               | true            | true
}

// Returns the one motion that does the same as this one followed by the next.
pub fn Motion.followed_by(self, next: Motion) -> Motion {
  claim never panics
  claim result.exchanges == (@exchanges != next.exchanges)
  claim result.flips_column
    == (next.flips_column != if next.exchanges { @flips_row } else { @flips_column })
  claim result.flips_row
    == (next.flips_row != if next.exchanges { @flips_column } else { @flips_row })

  (column, row) = if next.exchanges {
    (@flips_row, @flips_column)
  } else {
    (@flips_column, @flips_row)
  }

  both = (@exchanges != next.exchanges, column != next.flips_column, row != next.flips_row)
  Motion.all.first_where(
    motion => (motion.exchanges, motion.flips_column, motion.flips_row) == both
  ) else panic("every combination is a motion")
}

// The board has the shape for this motion.
pub fn Motion.suits(self, board: Board) -> Bool {
  (not @exchanges or board.width == board.height())
    and (not @flips_column or board.width > 1)
    and (not @flips_row or board.height() > 1)
}

// Where each motion takes a square, by README.md's words and not by the columns above.
pub spec fn Motion.moved(self, board: Board, square: Int) -> Int {
  opaque

  claim if @suits(board) and 0 <= square < board.size() { 0 <= result < board.size() }
  claim if self == :still { result == square }

  (x, y) = (square % board.width, square / board.width)
  (right, top) = (board.width - 1, board.height() - 1)
  (column, row) = match self {
    :still => (x, y)
    :left_right => (right - x, y)
    :top_bottom => (x, top - y)
    :half_turn => (right - x, top - y)
    :quarter_turn => (right - y, x)
    :three_quarter_turn => (y, top - x)
    :diagonal => (y, x)
    :antidiagonal => (right - y, top - x)
  }

  row * board.width + column
}

// Returns the square that this one is taken to.
pub inline fn Motion.image(self, board: Board, square: Size) -> Size {
  proved require @suits(board), square < board.size()
  claim never panics
  claim result == @moved(board, square)

  var column = board.column(square), row = board.row(square)
  if @exchanges { (column, row) = (row, column) }
  if @flips_column { column = board.width - 1 - column }
  if @flips_row { row = board.height() - 1 - row }
  row * board.width + column
}

// It suits the board, and takes walls to walls and goals to goals.
pub fn Motion.is_allowed(self, board: Board) -> Bool {
  @suits(board)
    and every square, ground in board.ground { board.ground[@image(board, square)] == ground }
}

pub proof fn combine(first: Motion, next: Motion, board: Board, square: Int) {
  require first.suits(board), next.suits(board), 0 <= square < board.size()
  claim next.moved(board, first.moved(board, square))
    == first.followed_by(next).moved(board, square)

  coordinates(first, board, square)
}

proof fn coordinates(motion: Motion, board: Board, square: Int) {
  require motion.suits(board), 0 <= square < board.size()

  spec x = if motion.exchanges { square / board.width } else { square % board.width }
  spec y = if motion.exchanges { square % board.width } else { square / board.width }
  spec column = if motion.flips_column { board.width - 1 - x } else { x }
  spec row = if motion.flips_row { board.height() - 1 - y } else { y }
  claim motion.moved(board, square) % board.width == column
  claim motion.moved(board, square) / board.width == row
}
