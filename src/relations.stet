// Relations of up to three pieces on a board of 64 squares, as tables of bits.
//
// There, a position's index has six bits for each piece's square. A relation's table has a word for
// each placement of all of its pieces but the last, and a bit for each square of that one. It's the
// same table whichever pieces they are, so a few small ones stand in for vectors over all
// positions.
import masks
import cpu/simd512
import ./atlas { Atlas }
import ./bits { Block }
import ./board { Gait, Lane }
import ./layout { Layout, Position }
import ./measures { Measure }

// Where a square's six bits are in an index. The last piece's are at 0.
pub type Shift = Int where 0 <= it <= 54

pub fn suits(layout: Layout) -> Bool {
  layout.board.size() == bits.word_bits and layout.pieces.size > 1
}

// A number for each placement of some pieces, which are numbered from 0 in the layout's order.
pub type Quantity =
  | measured(Measure)  // the measure's value if no other piece is on the board
  | is_beside(Size)    // 1 if the other piece is one hop from this one
  | is_same_square
  | is_open(Size, Size)  // 1 if these two of three pieces have an open lane

// A relation, and the pieces that it's applied to. A position's word in the tables is at `start`
// plus two fields of its index, whose masks are 0 if the relation has no piece there.
pub data Atom {
  start: Size,
  first: Shift,
  first_mask: Size,
  second: Shift,
  second_mask: Size,
  last: Shift,
  flip: u64 = 0,
}

pub fn Atom.negated(self) -> Atom { Atom { ..self, flip: ~@flip } }

inline fn Atom.word_at(self, index: Size) -> Size {
  @start + ((index >> @first) & @first_mask) * 64 + ((index >> @second) & @second_mask)
}

// Returns a bit for each value of the six bits at `shift`, where `index` has the higher bits. The
// atom mustn't depend on lower ones.
pub inline fn Atom.along(self, tables: [u64], index: Size, shift: Shift) -> u64 {
  word = tables[@word_at(index)] ^ @flip
  if @last == shift { word } else { 0 -% ((word >> ((index >> @last) & 63)) & 1) }
}

// Says whether it depends on both of the last two pieces.
pub inline fn Atom.spans_block(self) -> Bool { @last == 0 and @second == 6 and @second_mask != 0 }

// Removes the positions where it doesn't hold from the block that begins at `index`.
pub inline fn Atom.keep(self, tables: [u64], index: Size, edit block: Block) {
  if @spans_block() {
    words = tables[@word_at(index)..][..64]
    for k in 0..64 { block[k] &= words[k] ^ @flip }
  } else if @last == 6 {
    squares = @along(tables, index, 6)
    for k in 0..64 {
      block[k] = if (squares >> k) & 1 != 0 { block[k] } else { 0 }
    }
  } else {
    word = @along(tables, index, 0)
    for k in 0..64 { block[k] &= word }
  }
}

// Makes each table when an atom first needs it.
pub type Relations {
  layout: read Layout,
  atlas: read Atlas,
  values: Map<Quantity, List<Values>> = Map(),
  starts: Map<(Quantity, Int, Int), Size> = Map(),
  pub tables: List<u64> = [],
}

// A quantity for each square of its last piece. None is beyond 64 either way.
pub type Values = [i8; 64]

pub fn Relations.new(layout: Layout, atlas: Atlas) -> Relations { Relations { layout, atlas } }

fn Relations.shift(self, piece: Size) -> Shift { 6 * (@layout.pieces.size - 1 - piece) }

// Returns the atom that holds where a quantity of these pieces is from `low` to `high`.
pub fn Relations.atom(edit self, quantity: Quantity, pieces: [Size], low: Int, high: Int) -> Atom {
  key = (quantity, max(low, -64), min(high, 64))
  start = @starts.get_or_insert(key, @tables.size)
  if start == @tables.size {
    if not @values.has(quantity) { @values[quantity] = values(@atlas, quantity, pieces.size) }
    add_table(@values[quantity], i8(key.1), i8(key.2), edit @tables)
  }

  shifts = pieces.sorted().reversed().map(piece => @shift(piece))
  Atom {
    start,
    first: shifts.get(2) else 0,
    first_mask: if pieces.size > 2 { 63 } else { 0 },
    second: shifts.get(1) else 0,
    second_mask: if pieces.size > 1 { 63 } else { 0 },
    last: shifts[0],
  }
}

// The turn is above the squares in an index, and can take more than six bits.
pub fn Relations.turn_atom(edit self, low: Int, high: Int) -> Atom {
  start = @tables.size
  for first in 0..@layout.turns.size by 64 {
    @tables.push(bits.word_where(k => low <= first + k <= high))
  }

  last = 6 * @layout.pieces.size
  Atom { start, first: 0, first_mask: 0, second: last + 6, second_mask: (1 << 48) - 1, last }
}

simd fn add_table(rows: [Values], low: i8, high: i8, edit tables: List<u64>) {
  simd512.enable()
  for row in rows {
    tables.push(masks.bitmask_x64(k => row[k] >= low) & masks.bitmask_x64(k => row[k] <= high))
  }
}

// Returns the squares whose values are at most this.
pub inline fn at_most(row: Values, value: Int) -> u64 {
  limit = i8(value)
  masks.bitmask_x64(k => row[k] <= limit)
}

// Returns a quantity for every placement of its pieces.
pub fn values(atlas: Atlas, quantity: Quantity, pieces: Size) -> List<Values> {
  if quantity is :measured(:piece_race(gait, a, b, target)) {
    return race_values(atlas, gait, a, b, target)
  }

  if quantity is :is_open(a, b) { return lane_values(atlas, a, b) }

  var position = Position { turn: 0, squares: List.filled(pieces, Size(0)) }
  var rows = List.filled(if pieces == 1 { 1 } else { 64 }, [i8(0); 64])
  for first, edit row in rows {
    position.squares[0] = first
    for last, edit value in row {
      position.squares[pieces - 1] = last
      at = position.squares[..]
      value = i8(match quantity {
        :measured(measure) => measure.value(atlas, position)
        :is_beside(piece) => Int(atlas.spots[at[piece]].neighbors.has(at[1 - piece]))
        :is_same_square => Int(first == last)
        :is_open(_, _) => panic("that has three pieces")
      })
    }
  }

  rows
}

simd fn race_values(atlas: Atlas, gait: Gait, a: Size, b: Size, target: Size) -> List<Values> {
  walks = values(atlas, :measured(:distance(gait, 0, 1)), 2)
  var rows = List.filled(64 * 64, [i8(0); 64])
  for at, edit row in rows {
    // A walk is as long in either direction.
    walk_of_a = walk_values(walks, at / 64, at % 64, min(a, target), max(a, target))
    walk_of_b = walk_values(walks, at / 64, at % 64, min(b, target), max(b, target))
    for k in 0..64 { row[k] = walk_of_a[k] - walk_of_b[k] }
  }

  rows
}

inline fn walk_values(walks: [Values], first: Size, second: Size, from: Size, to: Size) -> Values {
  if to == 1 {
    [walks[first][second]; 64]
  } else {
    walks[if from == 0 { first } else { second }]
  }
}

fn lane_values(atlas: Atlas, a: Size, b: Size) -> List<Values> {
  var rows = List.filled(64 * 64, [i8(0); 64]), at = [0; 3]
  for from in 0..64 {
    for to in 0..64 {
      if atlas.lane(from, to, []) != :open { continue }
      for other in 0..64 {
        (at[a], at[b], at[3 - a - b]) = (from, to, other)
        rows[at[0] * 64 + at[1]][at[2]] = i8(Int(atlas.lane(from, to, [Size(other)]) == :open))
      }
    }
  }

  rows
}

// Returns atoms that all hold where two pieces have an open lane.
pub fn Relations.open_lane(edit self, a: Size, b: Size) -> List<Atom> {
  open = Int(Lane.open)
  if @layout.pieces.size == 2 { return [@atom(:measured(:lane(0, 1)), [a, b], open, open)] }
  @others(a).filter(piece => piece != b).map(other => {
    @atom(:is_open(Int(other < min(a, b)), 1 + Int(other < max(a, b))), [a, b, other], 1, 1)
  })
}

pub fn Relations.others(self, piece: Size) -> List<Size> {
  List.filled_by(@layout.pieces.size, other => Size(other)).filter(other => other != piece)
}
