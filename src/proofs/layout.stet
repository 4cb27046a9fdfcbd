// Why a layout's text reads back, and why an index has one position.
part of layout

proof fn line_reads_back(keyword: [u8], words: [[u8]]) {
  require is_word(keyword), words.size > 0, every word in words { is_word(word) }
  claim is_line(line_of(keyword, words))
    and line_of(keyword, words).word_list() == [keyword] + words
}

proof fn lines_read_back(layout: Layout) {
  claim every line in layout.lines() { is_line(line) }
  claim is_utf8(layout.text())
  claim layout.lines()[0].word_list() == ["turns"] + layout.turns
  claim layout.lines()[1].word_list() == ["pieces"] + layout.pieces
  claim layout.lines()[2].word_list()
    == ["outcomes"] + layout.outcomes.map(outcome => outcome.word())
  claim layout.lines()[3].word_list() == ["board"]

  line_reads_back("turns", layout.turns)
  line_reads_back("pieces", layout.pieces)
  prove every at, outcome in layout.outcomes {
    is_name(layout.outcomes.map(each => each.name)[at]) and is_word(outcome.word())
  }

  line_reads_back("outcomes", layout.outcomes.map(outcome => outcome.word()))
  printable.words_read_back(["board"])
  printable.lines_read_back(layout.lines())
}

proof fn turn_is_in_range(index: Int, board_size: Int, pieces: Int, turns: Int) {
  require board_size > 0, pieces >= 0, 0 <= index < turns * board_size.power(pieces)
  decreases pieces
  claim 0 <= turn_in(index, board_size, pieces) < turns

  if pieces > 0 {
    turn_is_in_range(index / board_size, board_size, pieces - 1, turns)
  }
}

proof fn same_digits(a: Int, b: Int, board_size: Int, pieces: Int) {
  require a >= 0, b >= 0, board_size > 0
  require turn_in(a, board_size, pieces) == turn_in(b, board_size, pieces)
  require squares_in(a, board_size, pieces) == squares_in(b, board_size, pieces)
  decreases max(pieces, 0)
  claim a == b

  if pieces > 0 {
    same_digits(a / board_size, b / board_size, board_size, pieces - 1)
  }
}

// Each piece at least doubles the number of positions.
pub proof fn Layout.has_few_pieces(self) {
  claim @pieces.size <= 48

  if @pieces.size > 48 {
    at_least_doubles(@board.size(), 49)
    prove @board.size().power(49) <= @board.size().power(@pieces.size)
  }
}

proof fn at_least_doubles(base: Int, count: Int) {
  require base >= 2, count >= 0
  decreases count
  claim base.power(count) >= 1 << count

  if count > 0 { at_least_doubles(base, count - 1) }
}

// Every position has an index.
pub proof fn Layout.has_index(self, turn: Int, squares: [Int]) {
  require turn >= 0, @places(squares)

  spec index = index_in(turn, squares, @board.size())
  claim index >= 0 and @turn_at(index) == turn and @squares_at(index) == squares
  claim (index < @position_count) == (turn < @turns.size)

  digits_read_back(turn, squares, @board.size(), max(turn + 1, @turns.size))
  if index < @position_count {
    turn_is_in_range(index, @board.size(), @pieces.size, @turns.size)
  }
}

proof fn digits_read_back(turn: Int, squares: [Int], board_size: Int, turns: Int) {
  require board_size > 0, 0 <= turn < turns, every square in squares { 0 <= square < board_size }
  decreases squares.size

  spec index = index_in(turn, squares, board_size)
  claim 0 <= index < turns * board_size.power(squares.size)
  claim turn_in(index, board_size, squares.size) == turn
  claim squares_in(index, board_size, squares.size) == squares

  if squares.last() is some(last) {
    digits_read_back(turn, squares[..squares.size - 1], board_size, turns)
  }
}

// Every index has a position.
pub proof fn Layout.has_position(self, index: Int) {
  require 0 <= index < @position_count
  claim 0 <= @turn_at(index) < @turns.size and @places(@squares_at(index))
  claim index_in(@turn_at(index), @squares_at(index), @board.size()) == index

  turn_is_in_range(index, @board.size(), @pieces.size, @turns.size)
  @has_index(@turn_at(index), @squares_at(index))
  same_digits(
    index,
    index_in(@turn_at(index), @squares_at(index), @board.size()),
    @board.size(),
    @pieces.size,
  )
}

// The first piece whose square differs decides which position is earlier.
pub proof fn is_earlier(turn: Int, a: [Int], b: [Int], piece: Int, board_size: Int) {
  require a.size == b.size, 0 <= piece < a.size, a[..piece] == b[..piece], a[piece] < b[piece]
  require every k in 0..a.size { 0 <= a[k] < board_size and 0 <= b[k] }
  decreases a.size
  claim index_in(turn, a, board_size) < index_in(turn, b, board_size)

  if piece < a.size - 1 {
    is_earlier(turn, a[..a.size - 1], b[..b.size - 1], piece, board_size)
  }
}

// Adding one to an index takes the pieces from `first` on from the last square to the first.
proof fn carries(
  turn: Int,
  squares: [Int],
  next_turn: Int,
  next: [Int],
  first: Int,
  board_size: Int,
) {
  require squares.size == next.size, 0 <= first <= squares.size
  require every k in first..squares.size { squares[k] == board_size - 1 and next[k] == 0 }
  require index_in(next_turn, next[..first], board_size)
    == index_in(turn, squares[..first], board_size) + 1
  decreases squares.size - first
  claim index_in(next_turn, next, board_size) == index_in(turn, squares, board_size) + 1

  if first < squares.size {
    carries(turn, squares, next_turn, next, first + 1, board_size)
  }
}
