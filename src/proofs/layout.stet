// Why a layout's text reads back, and why an index has one position.
part of layout

proof fn line_reads_back(keyword: [u8], words: [[u8]]) {
  require is_word(keyword), words.size > 0, every word in words { is_word(word) }
  claim is_line(line_of(keyword, words))
    and line_of(keyword, words).word_list() == [keyword] + words
}

proof fn lines_read_back(layout: Layout) {
  claim every line in layout.lines() { is_line(line) }
  claim is_utf8(layout.text())
  claim layout.lines()[0].word_list() == ["turns"] + layout.turns
  claim layout.lines()[1].word_list() == ["pieces"] + layout.pieces
  claim layout.lines()[2].word_list()
    == ["outcomes"] + layout.outcomes.map(outcome => outcome.word())
  claim layout.lines()[3].word_list() == ["board"]

  line_reads_back("turns", layout.turns)
  line_reads_back("pieces", layout.pieces)
  prove every at, outcome in layout.outcomes {
    is_name(layout.outcomes.map(each => each.name)[at]) and is_word(outcome.word())
  }

  line_reads_back("outcomes", layout.outcomes.map(outcome => outcome.word()))
  plain_text.words_read_back(["board"])
  plain_text.lines_read_back(layout.lines())
}

proof fn turn_is_in_range(index: Int, board_size: Int, pieces: Int, turns: Int) {
  require board_size > 0, pieces >= 0, 0 <= index < turns * board_size.power(pieces)
  decreases pieces
  claim 0 <= turn_in(index, board_size, pieces) < turns

  if pieces > 0 {
    turn_is_in_range(index / board_size, board_size, pieces - 1, turns)
  }
}

proof fn same_digits(a: Int, b: Int, board_size: Int, pieces: Int) {
  require a >= 0, b >= 0, board_size > 0
  require turn_in(a, board_size, pieces) == turn_in(b, board_size, pieces)
  require squares_in(a, board_size, pieces) == squares_in(b, board_size, pieces)
  decreases max(pieces, 0)
  claim a == b

  if pieces > 0 {
    same_digits(a / board_size, b / board_size, board_size, pieces - 1)
  }
}

// Each piece at least doubles the number of positions.
pub proof fn Layout.has_few_pieces(self) {
  claim @pieces.size <= 48

  if @pieces.size > 48 {
    at_least_doubles(@board.size(), 49)
    prove @board.size().power(49) <= @board.size().power(@pieces.size)
  }
}

proof fn at_least_doubles(base: Int, count: Int) {
  require base >= 2, count >= 0
  decreases count
  claim base.power(count) >= 1 << count

  if count > 0 { at_least_doubles(base, count - 1) }
}
