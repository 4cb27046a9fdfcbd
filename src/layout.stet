// What a table is about: its board, sides, pieces and outcomes, and how its positions are numbered.
// Table files and rules files both begin with a layout as text, which README.md describes.
import ./board { Board }

// No list can be longer, so no table with more positions could be held in memory.
pub const max_positions = 1 << 48

// The symbol for an illegal position in a table file.
pub const illegal_symbol: u8 = '-'

// Each outcome has its own symbol, and that's how many other printable ones ASCII has.
const max_outcomes = 93

// An index into a layout's outcomes.
pub type Outcome = u8

pub data OutcomeName { symbol: u8, name: Text }

// Whose turn it is, and each piece's square.
pub data Position { turn: Size, squares: List<Size> }

pub type Layout {
  pub readonly board: Board,
  pub readonly turns: List<Text>,
  pub readonly pieces: List<Text>,
  pub readonly outcomes: List<OutcomeName>,
  pub readonly position_count: Size,
} where 0 < outcomes.size <= max_outcomes and position_count <= max_positions

Layout is Equal

// Says what's wrong with a layout, in words for the user.
pub data Invalid { message: Text }

pub fn Layout.new(
  take board: Board,
  take turns: List<Text>,
  take pieces: List<Text>,
  take outcomes: List<OutcomeName>,
) -> Layout {
  check_names("turns", turns)
  check_names("pieces", pieces)
  check_names("outcomes", outcomes.map(outcome => outcome.name))
  if pieces.has("goal") { fail Invalid { message: "a piece can't be named goal" } }

  if outcomes.size > max_outcomes {
    fail Invalid { message: "there are symbols for only {max_outcomes} outcomes" }
  }

  symbols = Set.of(outcomes.map(outcome => outcome.symbol))
  if symbols.size < outcomes.size or not symbols.all(symbol => is_outcome_symbol(symbol)) {
    fail Invalid { message: "each outcome needs its own symbol, which is printable and isn't -" }
  }

  var position_count = turns.size
  for _ in pieces {
    if position_count > max_positions / board.size() {
      fail Invalid { message: "there would be more than 2^48 positions" }
    }

    position_count *= board.size()
  }

  Layout { board, turns, pieces, outcomes, position_count }
}

fn is_outcome_symbol(symbol: u8) -> Bool { symbol is '!'..='~' and symbol != illegal_symbol }

fn check_names(what: Str, names: [Text]) {
  if names.is_empty() { fail Invalid { message: "there are no {what}" } }
  if Set.of(names).size < names.size { fail Invalid { message: "two {what} have the same name" } }
  for name in names {
    if name.is_empty() or not name.bytes.all(c => c.is_letter() or c.is_digit() or c == '_') {
      fail Invalid { message: "names of {what} are made of ASCII letters, digits and _" }
    }
  }
}

pub fn Layout.parse(text: [u8]) -> Layout {
  header = text.utf8() else fail Invalid { message: "the header isn't UTF-8" }
  lines = filled_lines(header)
  turns = words_after("turns", lines.get(0))
  pieces = words_after("pieces", lines.get(1))
  outcomes = words_after("outcomes", lines.get(2)).map(word => parse_outcome(word))
  if not words_after("board", lines.get(3)).is_empty() {
    fail Invalid { message: "the board's rows go on the lines after the word board" }
  }

  Layout.new(parse_board(lines[4..].join("\n")), turns, pieces, outcomes)
}

pub fn parse_board(drawing: Str) -> Board {
  Board.parse(filled_lines(drawing)) catch problem { fail Invalid { message: problem.message } }
}

fn filled_lines(text: Str) -> List<Str> {
  text.lines().map(line => line.trim()).filter(line => not line.is_empty())
}

fn words_after(keyword: Str, line: Str?) -> List<Text> {
  words = (line else "").words().list()
  if words.first() != keyword {
    fail Invalid { message: "expected a line that begins with the word {keyword}" }
  }

  words[1..].map(word => "{word}")
}

fn parse_outcome(word: Str) -> OutcomeName {
  if word.size < 2 or word[1] != '=' {
    fail Invalid { message: "an outcome is written as a symbol, = and a name, as in w=win" }
  }

  OutcomeName { symbol: word[0], name: word[2..] }
}

pub fn Layout.header(self) -> Text {
  outcomes = @outcomes.map(outcome => "{Char(outcome.symbol)}={outcome.name}")
  "turns {@turns.join(" ")}\npieces {@pieces.join(" ")}\noutcomes {outcomes.join(" ")}\n"
    + "board\n{@board.drawing()}"
}

pub fn Layout.outcome_name(self, outcome: Outcome) -> Str { @outcomes[outcome].name }

// A position's index has the turn as its first digit, and then a digit for each piece's square.
pub fn Layout.index_of(self, position: Position) -> Size {
  var index = position.turn
  for square in position.squares { index = index * @board.size() + square }
  index
}

pub fn Layout.position_at(self, index: Size) -> Position {
  var squares = List.filled(@pieces.size, Size(0)), rest = index
  for edit square in reverse squares {
    square = rest % @board.size()
    rest /= @board.size()
  }

  Position { turn: rest, squares }
}

// Changes a position into the one with the next index, which is quicker than `position_at`.
pub inline fn Layout.advance(self, edit position: Position) {
  for edit square in reverse position.squares {
    square += 1
    if square < @board.size() { return }
    square = 0
  }

  position.turn += 1
}

// Returns the side to move and then the squares, as in "hare a1 c3".
pub fn Layout.position_name(self, position: Position) -> Text {
  "{@turns[position.turn]} {position.squares.map(square => @board.square_name(square)).join(" ")}"
}

pub fn Layout.parse_position(self, turn_name: Str, square_names: [Text]) -> Position {
  turn = @turns.find_where(name => name == turn_name)
    else fail Invalid { message: "the side to move is one of: {@turns.join(" ")}" }
  if square_names.size != @pieces.size {
    fail Invalid { message: "expected a square for each of: {@pieces.join(" ")}" }
  }

  squares = square_names.map(name => {
    @board.find_square(name) else fail Invalid { message: "the board has no square {name}" }
  })

  Position { turn, squares }
}
