// The slips that give away a mistyped position: a piece on a wall, or two pieces on one square.
// Some games allow those, so a slip is only refused if none of a table's legal positions has it.
part proofs/slips

import masks
import parallel
import ./bits { Dense, word_bits }
import ./board { Board }
import ./layout { Layout }
import ./tables { Table, illegal }

// Of two pieces that are together, the earlier one comes first.
pub type Slip = on_wall(Size) | together(Size, Size)

// It's a slip of the first few pieces.
pub spec fn Slip.is_among(self, pieces: Int) -> Bool {
  match self {
    :on_wall(piece) => piece < pieces
    :together(earlier, piece) => earlier < piece < pieces
  }
}

// The position with this index has the slip.
pub spec fn Slip.occurs(self, shape: Layout, index: Int) -> Bool {
  squares = shape.squares_at(index)
  @is_among(shape.pieces.size) and match self {
    :on_wall(piece) => shape.board.ground.get(squares[piece]) == :wall
    :together(earlier, piece) => squares[earlier] == squares[piece]
  }
}

// One of the table's legal positions has it.
pub spec fn Slip.is_legal_in(self, source: Table) -> Bool {
  any index in 0..source.layout.position_count {
    source.entry(index) != illegal and @occurs(source.layout, index)
  }
}

// Returns the slips that a layout's pieces can make, in the order that they're reported.
fn all(shape: Layout) -> List<Slip> {
  claim never panics
  claim every slip: Slip { result.has(slip) == slip.is_among(shape.pieces.size) }

  var found = List<Slip>()
  for piece in 0..shape.pieces.size {
    pairs = List.filled_by(piece, earlier => Slip.together(earlier, piece))
    prove every slip: Slip {
      if slip is :together(earlier, later) and later == piece and earlier < piece {
        pairs[earlier] == slip
      }
    }

    found.push(:on_wall(piece))
    found.extend(pairs)
  }

  found
}

fn Slip.is_in(self, board: Board, squares: [Size]) -> Bool {
  match self {
    :on_wall(piece) => board.ground[squares[piece]] == :wall
    :together(earlier, piece) => squares[earlier] == squares[piece]
  }
}

pub fn Slip.message(self, shape: Layout, squares: [Size]) -> Text {
  match self {
    :on_wall(piece) =>
      "{shape.pieces[piece]} is on the wall at {shape.board.square_name(squares[piece])}"
    :together(earlier, piece) => {
      square = shape.board.square_name(squares[piece])
      "{shape.pieces[earlier]} and {shape.pieces[piece]} are both on {square}"
    }
  }
}

// A rules file has 16 bits for slips. That's one for each slip of five pieces, so any later pieces
// count as the fifth. The bit that's left over is for two of those on one square.
const pieces_told_apart = 5

// The walls' bits come first, and then each piece has one for each piece before it.
const first_pair_bit = [5, 5, 6, 8, 11]

fn Slip.bit(self) -> Size {
  match self {
    :on_wall(piece) => counted_as(piece)
    :together(earlier, piece) => first_pair_bit[counted_as(piece)] + counted_as(earlier)
  }
}

fn counted_as(piece: Size) -> Size { min(piece, pieces_told_apart - 1) }

// The slips whose bits are set are refused.
pub data Refusals { mask: u16 }

pub fn Refusals.empty() -> Refusals { Refusals { mask: 0 } }
pub fn Refusals.full() -> Refusals { Refusals { mask: u16.max_value() } }
pub fn Refusals.is_empty(self) -> Bool { @mask == 0 }
pub fn Refusals.has(self, slip: Slip) -> Bool { (@mask >> slip.bit()) & 1 == 1 }

// A file from before slips were refused has no refusals, and doesn't say what its game allows. That
// of a game that allows every slip is no different, so it counts as old too.
pub fn Refusals.are_old(self) -> Bool { @is_empty() }

// The position with this index has a slip that's refused.
pub spec fn Refusals.cover(self, shape: Layout, index: Int) -> Bool {
  any slip: Slip { @has(slip) and slip.occurs(shape, index) }
}

// Returns the first slip that's refused, of those that a position has.
pub fn Refusals.first_in(self, shape: Layout, index: Size) -> Slip? {
  proved require index < shape.position_count
  claim never panics
  claim (result is not none) == @cover(shape, index)
  claim if result is some(slip) { @has(slip) and slip.occurs(shape, index) }

  squares = shape.position_at(index).squares
  all(shape).first_where(slip => @has(slip) and slip.is_in(shape.board, squares))
}

// A slip is refused unless a legal position has it, or another with the same bit.
pub spec fn Refusals.are_for(self, source: Table) -> Bool {
  opaque

  every slip: Slip {
    @has(slip) == not any other: Slip { other.bit() == slip.bit() and other.is_legal_in(source) }
  }
}

pub fn find_refusals(source: Table) -> Refusals {
  claim result.are_for(source)

  allowed_bits = parallel.map(all(source.layout), slip => {
    if slip.is_allowed_by(source) { some(slip.bit()) } else { none }
  })

  Refusals { mask: masks.bitmask_x16(bit => not allowed_bits.has(bit)) }
}

// The position is legal in this table, which needn't be the file's own, and yet it's refused.
pub spec fn Refusals.wrongly_cover(self, source: Table, index: Int) -> Bool {
  index < source.layout.position_count
    and source.entry(index) != illegal
    and @cover(source.layout, index)
}

// Adds those positions to a set.
pub fn Refusals.add_wrongly_covered(self, source: Table, take set: Dense) -> Dense {
  proved require set.size == source.word_count()
  claim never panics
  claim result.size == (old set).size
  claim every word, positions in result {
    every k in 0..64 {
      has_bit(positions, k)
        == (has_bit((old set)[word], k) or @wrongly_cover(source, 64 * word + k))
    }
  }

  // There usually are none, and finding that out only takes the positions that have a slip.
  slips = all(source.layout)
  is_disputed = parallel.map(slips, slip => @has(slip) and slip.is_allowed_by(source))
  if not is_disputed.has(true) { return set }

  refused = slips.filter(slip => @has(slip))
  parallel.filled_by(set.size, word => set[word] | @wrongly_covered_in(refused, source, word))
}

// Returns the positions of a word that are wrongly covered. `refused` lists the refused slips.
fn Refusals.wrongly_covered_in(self, refused: [Slip], source: Table, word: Size) -> u64 {
  proved require word < source.word_count()
  proved require every slip: Slip {
    refused.has(slip) == (@has(slip) and slip.is_among(source.layout.pieces.size))
  }

  claim never panics
  claim every k in 0..64 { has_bit(result, k) == @wrongly_cover(source, 64 * word + k) }

  (shape, legal) = (source.layout, source.legal_in(word))
  var is_covered = [false; 64]
  for k in 0..64 {
    invariant every j in 0..64 {
      is_covered[j] == (j < k and @wrongly_cover(source, 64 * word + j))
    }

    index = word * word_bits + k
    if index >= shape.position_count or (legal >> k) & 1 == 0 { continue }
    squares = shape.position_at(index).squares
    is_covered[k] = refused.any(slip => slip.is_in(shape.board, squares))
  }

  masks.bitmask_x64(k => is_covered[k])
}

// Says whether any legal position has the slip. It only looks at the positions that have it.
fn Slip.is_allowed_by(self, source: Table) -> Bool {
  proved require @is_among(source.layout.pieces.size)
  claim never panics
  claim result == @is_legal_in(source)

  match self {
    :on_wall(piece) => is_ever_on_wall(source, piece)
    :together(earlier, piece) => are_ever_together(source, earlier, piece)
  }
}

fn is_ever_on_wall(source: Table, piece: Size) -> Bool {
  proved require piece < source.layout.pieces.size
  claim result == Slip.on_wall(piece).is_legal_in(source)

  shape = source.layout
  if piece == shape.pieces.size - 1 and shape.board.size() == word_bits {
    return is_last_ever_on_wall(source)
  }

  (run, walls) = (run_size(shape, piece), shape.board.walls())
  for head in 0..shape.position_count / run / shape.board.size() {
    invariant is_illegal_before(source, :on_wall(piece), piece, head)

    if walls.any(wall => is_run_legal(source, piece, run, head, wall)) { return true }
  }

  proof heads_are_in_range(shape, piece)
  false
}

// On 64 squares, a word has a bit for each square of the last piece.
fn is_last_ever_on_wall(source: Table) -> Bool {
  proved require source.layout.board.size() == word_bits
  claim result == Slip.on_wall(Size(source.layout.pieces.size - 1)).is_legal_in(source)

  proof last_square_is_bit(source.layout)
  walls = masks.bitmask_x64(square => source.layout.board.ground[square] == :wall)
  for word in 0..source.word_count() {
    invariant every index in 0..word * word_bits {
      source.entry(index) == illegal or not has_bit(walls, index % word_bits)
    }

    if source.legal_in(word) & walls != 0 { return true }
  }

  false
}

fn are_ever_together(source: Table, earlier: Size, piece: Size) -> Bool {
  proved require earlier < piece < source.layout.pieces.size
  claim result == Slip.together(earlier, piece).is_legal_in(source)

  (shape, size) = (source.layout, source.layout.board.size())
  proof power_fits(shape, piece - earlier - 1)
  (run, between) = (run_size(shape, piece), size.pow(piece - earlier - 1))
  for head in 0..shape.position_count / run / size {
    invariant is_illegal_before(source, :together(earlier, piece), piece, head)

    square = head / between % size
    proof head_has_square(shape, earlier, piece, head, square)
    if is_run_legal(source, piece, run, head, square) { return true }
  }

  proof heads_are_in_range(shape, piece)
  false
}

// Positions that agree as far as a piece's square make a run in the table. Its head is the index of
// what comes before that square: the turn and the earlier pieces' squares.
fn run_size(shape: Layout, piece: Size) -> Size {
  proved require piece < shape.pieces.size
  claim never panics
  claim result == run_of(shape, piece)

  proof power_fits(shape, shape.pieces.size - piece - 1)
  shape.board.size().pow(shape.pieces.size - piece - 1)
}

// Says whether any position is legal in the run that has this head, and the piece on this square.
inline fn is_run_legal(source: Table, piece: Size, run: Size, head: Size, square: Size) -> Bool {
  proved require piece < source.layout.pieces.size, run == run_of(source.layout, piece)
  proved require head < source.layout.position_count / run / source.layout.board.size()
  proved require square < source.layout.board.size()
  claim result == any index in 0..source.layout.position_count {
    source.entry(index) != illegal
      and head_of(source.layout, piece, index) == head
      and source.layout.squares_at(index)[piece] == square
  }

  start = (head * source.layout.board.size() + square) * run
  proof run_is_range(source.layout, piece, head, square, start)
  source.has_legal(start, run)
}
