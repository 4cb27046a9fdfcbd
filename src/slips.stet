// The slips that give away a mistyped position: a piece on a wall, or two pieces on one square.
// Some games allow those, so a slip is only refused if none of a table's legal positions has it.
import masks
import parallel
import ./bits { word_bits }
import ./board { Board }
import ./layout { Layout }
import ./tables { Table }

// Of two pieces that are together, the earlier one comes first.
pub type Slip = on_wall(Size) | together(Size, Size)

// Returns the slips that a layout's pieces can make, in the order that they're reported.
fn all(shape: Layout) -> List<Slip> {
  var found = List<Slip>()
  for piece in 0..shape.pieces.size {
    found.push(:on_wall(piece))
    for earlier in 0..piece { found.push(:together(earlier, piece)) }
  }

  found
}

fn Slip.is_in(self, board: Board, squares: [Size]) -> Bool {
  match self {
    :on_wall(piece) => board.ground[squares[piece]] == :wall
    :together(earlier, piece) => squares[earlier] == squares[piece]
  }
}

pub fn Slip.message(self, shape: Layout, squares: [Size]) -> Text {
  match self {
    :on_wall(piece) =>
      "{shape.pieces[piece]} is on the wall at {shape.board.square_name(squares[piece])}"
    :together(earlier, piece) => {
      square = shape.board.square_name(squares[piece])
      "{shape.pieces[earlier]} and {shape.pieces[piece]} are both on {square}"
    }
  }
}

// A rules file has 16 bits for slips. That's one for each slip of five pieces, so any later pieces
// count as the fifth. The bit that's left over is for two of those on one square.
const pieces_told_apart = 5

// The walls' bits come first, and then each piece has one for each piece before it.
const first_pair_bit = [5, 5, 6, 8, 11]

fn Slip.bit(self) -> Size {
  match self {
    :on_wall(piece) => counted_as(piece)
    :together(earlier, piece) => first_pair_bit[counted_as(piece)] + counted_as(earlier)
  }
}

fn counted_as(piece: Size) -> Size { min(piece, pieces_told_apart - 1) }

// The slips whose bits are set are refused.
pub data Refusals { mask: u16 }

pub fn Refusals.empty() -> Refusals { Refusals { mask: 0 } }
pub fn Refusals.is_empty(self) -> Bool { @mask == 0 }
pub fn Refusals.has(self, slip: Slip) -> Bool { (@mask >> slip.bit()) & 1 == 1 }

// Returns the first slip that's refused, of those that these squares have.
pub fn Refusals.first_in(self, shape: Layout, squares: [Size]) -> Slip? {
  all(shape).first_where(slip => @has(slip) and slip.is_in(shape.board, squares))
}

pub fn find_refusals(source: Table) -> Refusals {
  allowed_bits = parallel.map(all(source.layout), slip => {
    if slip.is_allowed_by(source) { some(slip.bit()) } else { none }
  })

  Refusals { mask: masks.bitmask_x16(bit => not allowed_bits.has(bit)) }
}

// Says whether any legal position has the slip. It only looks at the positions that have it.
fn Slip.is_allowed_by(self, source: Table) -> Bool {
  match self {
    :on_wall(piece) => is_ever_on_wall(source, piece)
    :together(earlier, piece) => are_ever_together(source, earlier, piece)
  }
}

// Positions that agree up to a piece's square make a run in the table. A head is the index of what
// comes before that square: the turn and the earlier pieces' squares.
fn is_ever_on_wall(source: Table, piece: Size) -> Bool {
  (board, run) = (source.layout.board, run_size(source.layout, piece))
  if run == 1 and board.size() == word_bits { return is_last_ever_on_wall(source) }
  walls = board.walls()
  for head in 0..source.layout.position_count / run / board.size() {
    for wall in walls {
      if source.has_legal((head * board.size() + wall) * run, run) { return true }
    }
  }

  false
}

// On 64 squares, a word has a bit for each square of the last piece.
fn is_last_ever_on_wall(source: Table) -> Bool {
  walls = masks.bitmask_x64(square => source.layout.board.ground[square] == :wall)
  for word in 0..source.word_count() {
    if source.legal_in(word) & walls != 0 { return true }
  }

  false
}

fn are_ever_together(source: Table, earlier: Size, piece: Size) -> Bool {
  (size, run) = (source.layout.board.size(), run_size(source.layout, piece))
  between = size.pow(piece - earlier - 1)
  for head in 0..source.layout.position_count / run / size {
    if source.has_legal((head * size + head / between % size) * run, run) { return true }
  }

  false
}

fn run_size(shape: Layout, piece: Size) -> Size {
  shape.board.size().pow(shape.pieces.size - piece - 1)
}
