// What a table is about: its board, sides, pieces and outcomes, and how its positions are numbered.
// Table files and rules files both begin with a layout as text, which README.md describes.
part proofs/layout

import ./board { Board }
import ./printable { is_line, is_word, text_of }

// No list can be longer, so no table with more positions could be held in memory.
pub const max_positions = 1 << 48

// The symbol for an illegal position in a table file.
pub const illegal_symbol: u8 = '-'

// Each outcome has its own symbol, and that's how many other printable ones ASCII has.
const max_outcomes = 93

// An index into a layout's outcomes.
pub type Outcome = u8

pub data OutcomeName { symbol: u8, name: Text }

// Whose turn it is, and each piece's square.
pub data Position { turn: Size, squares: List<Size> }

pub type Layout {
  pub readonly board: Board,
  pub readonly turns: List<Text>,
  pub readonly pieces: List<Text>,
  pub readonly outcomes: List<OutcomeName>,
  pub readonly position_count: Size,
} where 0 < outcomes.size <= max_outcomes and position_count <= max_positions
  claim are_good_names(@turns, @pieces, @outcomes)
  claim @position_count == @turns.size * @board.size().power(@pieces.size)

Layout is Equal

pub spec fn are_good_names(turns: [Text], pieces: [Text], outcomes: [OutcomeName]) -> Bool {
  are_names(turns)
    and are_names(pieces)
    and are_names(outcomes.map(outcome => outcome.name))
    and not pieces.has("goal")
    and outcomes.map(outcome => outcome.symbol).all_distinct(symbol => symbol)
    and outcomes.all(outcome => is_outcome_symbol(outcome.symbol))
}

pub spec fn are_names(names: [Text]) -> Bool {
  names.size > 0 and names.all_distinct(name => name) and names.all(name => is_name(name))
}

fn is_name(name: Str) -> Bool {
  claim if result { is_word(name) }

  not name.is_empty() and name.bytes.all(c => c.is_letter() or c.is_digit() or c == '_')
}

// Says what's wrong with a layout, in words for the user.
pub data Invalid { message: Text }

pub fn Layout.new(
  take board: Board,
  take turns: List<Text>,
  take pieces: List<Text>,
  take outcomes: List<OutcomeName>,
) -> Layout {
  claim succeeds
    == (are_good_names(turns, pieces, outcomes)
      and outcomes.size <= max_outcomes
      and turns.size * board.size().power(pieces.size) <= max_positions)
  claim if succeeds {
    result.board == board
      and result.turns == turns
      and result.pieces == pieces
      and result.outcomes == outcomes
  }

  claim every layout: Layout {
    if (board, turns, pieces, outcomes)
        == (layout.board, layout.turns, layout.pieces, layout.outcomes) {
      succeeds and result == layout
    }
  }

  check_names("turns", turns)
  check_names("pieces", pieces)
  check_names("outcomes", outcomes.map(outcome => outcome.name))
  if pieces.has("goal") { fail Invalid { message: "a piece can't be named goal" } }

  if outcomes.size > max_outcomes {
    fail Invalid { message: "there are symbols for only {max_outcomes} outcomes" }
  }

  symbols = Set.of(outcomes.map(outcome => outcome.symbol))
  if symbols.size < outcomes.size or not symbols.all(symbol => is_outcome_symbol(symbol)) {
    fail Invalid { message: "each outcome needs its own symbol, which is printable and isn't -" }
  }

  var position_count = turns.size
  for done, _ in pieces {
    invariant position_count == turns.size * board.size().power(done)

    prove board.size().power(done + 1) <= board.size().power(pieces.size)
    if position_count > max_positions / board.size() {
      fail Invalid { message: "there would be more than 2^48 positions" }
    }

    position_count *= board.size()
  }

  Layout { board, turns, pieces, outcomes, position_count }
}

fn is_outcome_symbol(symbol: u8) -> Bool { symbol is '!'..='~' and symbol != illegal_symbol }

fn check_names(what: Str, names: [Text]) {
  claim succeeds == are_names(names)

  if names.is_empty() { fail Invalid { message: "there are no {what}" } }
  if Set.of(names).size < names.size { fail Invalid { message: "two {what} have the same name" } }
  if not names.all(name => is_name(name)) {
    fail Invalid { message: "names of {what} are made of ASCII letters, digits and _" }
  }
}

pub spec fn OutcomeName.word(self) -> [u8] { [@symbol, '='] + @name }

pub spec fn Layout.lines(self) -> [[u8]] {
  [
    line_of("turns", @turns),
    line_of("pieces", @pieces),
    line_of("outcomes", @outcomes.map(outcome => outcome.word())),
    "board",
  ] + @board.rows()
}

pub spec fn line_of(keyword: [u8], words: [[u8]]) -> [u8] { keyword + " " + words.join(" ") }

// What `header` returns.
pub spec fn Layout.text(self) -> [u8] {
  opaque

  text_of(@lines())
}

pub fn Layout.parse(text: [u8]) -> Layout {
  claim every layout: Layout {
    if text == layout.text() { succeeds and result == layout }
  }

  prove every layout: Layout { is_utf8(layout.text()) } by { lines_read_back(layout) }
  header = text.utf8() else fail Invalid { message: "the header isn't UTF-8" }
  lines = filled_lines(header)
  prove every layout: Layout {
    if text == layout.text() { lines == layout.lines() }
  } by {
    lines_read_back(layout)
    printable.lines_read_back(layout.lines())
  }

  Layout.from_lines(lines)
}

fn Layout.from_lines(lines: [Str]) -> Layout {
  claim every layout: Layout {
    if lines == layout.lines() { succeeds and result == layout }
  }

  prove every layout: Layout {
    if lines == layout.lines() {
      lines.size > 4
        and lines[0].word_list() == ["turns"] + layout.turns
        and lines[1].word_list() == ["pieces"] + layout.pieces
        and lines[2].word_list() == ["outcomes"] + layout.outcomes.map(outcome => outcome.word())
        and lines[3].word_list() == ["board"]
        and lines[4..] == layout.board.rows()
    }
  } by {
    lines_read_back(layout)
  }

  turns = words_after("turns", lines.get(0))
  pieces = words_after("pieces", lines.get(1))
  outcomes = parse_outcomes(words_after("outcomes", lines.get(2)))
  if not words_after("board", lines.get(3)).is_empty() {
    fail Invalid { message: "the board's rows go on the lines after the word board" }
  }

  board = board_from(lines[4..])

  Layout.new(board, turns, pieces, outcomes)
}

pub fn parse_board(drawing: Str) -> Board { board_from(filled_lines(drawing)) }

fn board_from(rows: [Str]) -> Board {
  claim every board: Board {
    if rows == board.rows() { succeeds and result == board }
  }

  Board.parse(rows) catch problem { fail Invalid { message: problem.message } }
}

fn filled_lines(text: Str) -> List<Str> {
  claim if (every c in text { c < 128 }) and (every line in text.line_list() { is_line(line) }) {
    result == text.line_list()
  }

  prove every line in text.line_list() { not is_line(line) or line.trim() == line }

  text.lines().map(line => line.trim()).filter(line => not line.is_empty())
}

fn words_after(keyword: Str, line: Str?) -> List<Text> {
  claim if line is some(text) and text.word_list().first() == keyword {
    succeeds and result == text.word_list()[1..]
  }

  claim if succeeds { line is not none }

  words = (line else "").words().list()
  if words.first() != keyword {
    fail Invalid { message: "expected a line that begins with the word {keyword}" }
  }

  words[1..].map(word => "{word}")
}

fn parse_outcomes(words: [Text]) -> List<OutcomeName> {
  claim every outcomes: List<OutcomeName> {
    if words == outcomes.map(outcome => outcome.word()) { succeeds and result == outcomes }
  }

  words.map(word => parse_outcome(word))
}

fn parse_outcome(word: Str) -> OutcomeName {
  claim succeeds == (word.size >= 2 and word[1] == '=')
  claim if succeeds { result.symbol == word[0] and result.name == word.bytes[2..] }

  if word.size < 2 or word[1] != '=' {
    fail Invalid { message: "an outcome is written as a symbol, = and a name, as in w=win" }
  }

  OutcomeName { symbol: word[0], name: word[2..] }
}

pub fn Layout.header(self) -> Text {
  claim result == @text()

  outcomes = @outcomes.map(outcome => "{Char(outcome.symbol)}={outcome.name}")
  prove outcomes == @outcomes.map(outcome => outcome.word())
  "turns {@turns.join(" ")}\npieces {@pieces.join(" ")}\noutcomes {outcomes.join(" ")}\n"
    + "board\n{@board.drawing()}"
}

pub fn Layout.outcome_name(self, outcome: Outcome) -> Str { @outcomes[outcome].name }

// The position has one of this layout's sides, and one of its squares for each piece.
pub fn Layout.has(self, position: Position) -> Bool {
  position.turn < @turns.size
    and position.squares.size == @pieces.size
    and position.squares.all(square => square < @board.size())
}

// A position's index has the turn as its first digit, and then a digit for each piece's square.
pub spec fn turn_in(index: Int, board_size: Int, pieces: Int) -> Int {
  require board_size > 0

  if pieces <= 0 { index } else { turn_in(index / board_size, board_size, pieces - 1) }
}

pub spec fn squares_in(index: Int, board_size: Int, pieces: Int) -> [Int] {
  require board_size > 0
  claim result.size == max(pieces, 0)
  claim if index >= 0 {
    every square in result { 0 <= square < board_size }
  }

  if pieces <= 0 { return [] }
  squares_in(index / board_size, board_size, pieces - 1) + [index % board_size]
}

pub spec fn index_in(turn: Int, squares: [Int], board_size: Int) -> Int {
  last = squares.last() else return turn
  index_in(turn, squares[..squares.size - 1], board_size) * board_size + last
}

pub spec fn Layout.turn_at(self, index: Int) -> Int { turn_in(index, @board.size(), @pieces.size) }

pub spec fn Layout.squares_at(self, index: Int) -> [Int] {
  squares_in(index, @board.size(), @pieces.size)
}

// There's one of the board's squares for each piece.
pub spec fn Layout.places(self, squares: [Int]) -> Bool {
  squares.size == @pieces.size and every square in squares { 0 <= square < @board.size() }
}

pub fn Layout.index_of(self, position: Position) -> Size {
  require @has(position)
  claim never panics
  claim result < @position_count
  claim turn_in(result, @board.size(), @pieces.size) == position.turn
  claim squares_in(result, @board.size(), @pieces.size) == position.squares
  claim result == index_in(position.turn, position.squares, @board.size())

  var index = position.turn
  for done, square in position.squares {
    invariant index < @turns.size * @board.size().power(done)
    invariant squares_in(index, @board.size(), done) == position.squares[..done]

    prove @board.size().power(done + 1) <= @board.size().power(@pieces.size)
    index = index * @board.size() + square
  }

  index
}

pub fn Layout.position_at(self, index: Size) -> Position {
  claim never panics
  claim terminates
  claim result.turn == turn_in(index, @board.size(), @pieces.size)
  claim result.squares == squares_in(index, @board.size(), @pieces.size)
  claim if index < @position_count { @has(result) }

  var squares = List.filled(@pieces.size, Size(0)), rest = index
  for left in reverse 0..@pieces.size {
    invariant turn_in(rest, @board.size(), left) == turn_in(index, @board.size(), @pieces.size)
    invariant squares_in(rest, @board.size(), left) + squares[left..]
      == squares_in(index, @board.size(), @pieces.size)

    squares[left] = rest % @board.size()
    rest /= @board.size()
  }

  proof if index < @position_count {
    turn_is_in_range(index, @board.size(), @pieces.size, @turns.size)
  }

  Position { turn: rest, squares }
}

// Changes a position into the one with the next index, which is quicker than `position_at`.
pub inline fn Layout.advance(self, edit position: Position) {
  proved require @places(position.squares)
  claim @places(position.squares)
  claim index_in(position.turn, position.squares, @board.size())
    == index_in(old position.turn, old position.squares, @board.size()) + 1

  spec before = position
  for piece in reverse 0..position.squares.size {
    // The pieces that are done have gone from the last square to the first.
    invariant every k in piece..before.squares.size {
      position.squares[k] == 0 and before.squares[k] == @board.size() - 1
    }

    position.squares[piece] += 1
    if position.squares[piece] < @board.size() {
      proof carries(
        before.turn,
        before.squares,
        position.turn,
        position.squares,
        piece + 1,
        @board.size(),
      )
      return
    }

    position.squares[piece] = 0
  }

  position.turn += 1
  proof carries(before.turn, before.squares, position.turn, position.squares, 0, @board.size())
}

// Returns the side to move and then the squares, as in "hare a1 c3".
pub fn Layout.position_name(self, position: Position) -> Text {
  "{@turns[position.turn]} {position.squares.map(square => @board.square_name(square)).join(" ")}"
}

// These are the names of the side to move and of the pieces' squares, in the position with this
// index.
pub spec fn Layout.names(self, index: Int, turn: Str, squares: [Text]) -> Bool {
  at = squares_in(index, @board.size(), @pieces.size)
  @turns.get(turn_in(index, @board.size(), @pieces.size)) == turn
    and squares.size == at.size
    and every piece in 0..at.size { @board.label(at[piece]) == squares[piece] }
}

// Returns the index of the position that has these names.
pub fn Layout.find_position(self, turn_name: Str, square_names: [Text]) -> Size {
  claim never panics
  claim if succeeds {
    result < @position_count and @names(result, turn_name, square_names)
  }

  claim every index in 0..@position_count {
    if @names(index, turn_name, square_names) { succeeds and result == index }
  }

  turn = @turns.find_where(name => name == turn_name)
    else fail Invalid { message: "the side to move is one of: {@turns.join(" ")}" }
  if square_names.size != @pieces.size {
    fail Invalid { message: "expected a square for each of: {@pieces.join(" ")}" }
  }

  var squares = List<Size>()
  for piece, name in square_names {
    invariant squares.size == piece
    invariant every done in 0..piece {
      squares[done] < @board.size() and @board.label(squares[done]) == square_names[done]
    }

    invariant every index in 0..@position_count {
      if @names(index, turn_name, square_names) {
        squares == squares_in(index, @board.size(), @pieces.size)[..piece]
      }
    }

    square = @board.find_square(name)
      else fail Invalid { message: "the board has no square {name}" }
    squares.push(square)
  }

  found = @index_of(Position { turn, squares })
  prove every index in 0..@position_count {
    if @names(index, turn_name, square_names) { index == found }
  } by {
    same_digits(index, found, @board.size(), @pieces.size)
  }

  found
}
