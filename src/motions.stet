// The ways to mirror or turn a board.
import ./board { Board }

// A motion may exchange a square's column and row, and then may count either from the other end.
// Those that aren't named go without saying: `still` is always a symmetry, and `three_quarter_turn`
// is one whenever `quarter_turn` is.
pub table Motion     | exchanges: Bool | flips_column: Bool | flips_row: Bool | is_named: Bool {
  still              | false           | false              | false           | false
  left_right         | false           | true               | false           | true
  top_bottom         | false           | false              | true            | true
  half_turn          | false           | true               | true            | true
  quarter_turn       | true            | true               | false           | true
  three_quarter_turn | true            | false              | true            | false
  diagonal           | true            | false              | false           | true
  antidiagonal       | true            | true               | true            | true
}

// Returns the one motion that does the same as this one followed by the next.
pub fn Motion.followed_by(self, next: Motion) -> Motion {
  (column, row) = if next.exchanges {
    (@flips_row, @flips_column)
  } else {
    (@flips_column, @flips_row)
  }

  both = (@exchanges != next.exchanges, column != next.flips_column, row != next.flips_row)
  Motion.all.first_where(
    motion => (motion.exchanges, motion.flips_column, motion.flips_row) == both
  ) else panic("every combination is a motion")
}

// The board has the shape for this motion.
pub fn Motion.suits(self, board: Board) -> Bool {
  (not @exchanges or board.width == board.height())
    and (not @flips_column or board.width > 1)
    and (not @flips_row or board.height() > 1)
}

// Returns the square that this one is taken to.
pub inline fn Motion.image(self, board: Board, square: Size) -> Size {
  var column = board.column(square), row = board.row(square)
  if @exchanges { (column, row) = (row, column) }
  if @flips_column { column = board.width - 1 - column }
  if @flips_row { row = board.height() - 1 - row }
  row * board.width + column
}

// It suits the board, and takes walls to walls and goals to goals.
pub fn Motion.is_allowed(self, board: Board) -> Bool {
  @suits(board)
    and every square, ground in board.ground { board.ground[@image(board, square)] == ground }
}
