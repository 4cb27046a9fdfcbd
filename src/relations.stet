// Relations of up to three pieces on a board of 64 squares, as tables of bits.
//
// There, a position's index has six bits for each piece's square. A relation's table has a word for
// each placement of all of its pieces but the last, and a bit for each square of that one. It's the
// same table whichever pieces they are, so a few small ones stand in for vectors over all
// positions.
import masks
import cpu/simd512
import ./atlas { Atlas }
import ./bits { Block }
import ./board { Gait }
import ./layout { Layout, Position }
import ./measures { Measure }

// Where a square's six bits are in an index. The last piece's are at 0.
pub type Shift = Int where 0 <= it <= 54

// A relation, and the pieces that it's applied to. A position's word in the tables is at `start`
// plus two fields of its index, whose masks are 0 if the relation has no piece there.
pub data Atom {
  start: Size,
  first: Shift,
  first_mask: Size,
  second: Shift,
  second_mask: Size,
  last: Shift,
  flip: u64 = 0,
}

inline fn Atom.word_at(self, index: Size) -> Size {
  @start + ((index >> @first) & @first_mask) * 64 + ((index >> @second) & @second_mask)
}

// Returns the squares of its last piece where it holds, with the others where `index` has them.
pub inline fn Atom.word(self, tables: [u64], index: Size) -> u64 { tables[@word_at(index)] ^ @flip }

// Returns all ones if it holds for a position.
pub inline fn Atom.whole(self, tables: [u64], index: Size) -> u64 {
  bits.spread(@word(tables, index), (index >> @last) & 63)
}

// Returns a bit for each value of the six bits at `shift`, where `index` has the higher bits. The
// atom mustn't depend on lower ones.
pub inline fn Atom.along(self, tables: [u64], index: Size, shift: Shift) -> u64 {
  if @last == shift { @word(tables, index) } else { @whole(tables, index) }
}

// Says whether the piece whose square is at `shift` is one of its own, other than the last.
pub inline fn Atom.looks_at(self, shift: Shift) -> Bool {
  (@first == shift and @first_mask != 0) or (@second == shift and @second_mask != 0)
}

// Narrows a word for each value of the six bits at `shift` to its last piece's squares where it
// holds. `index` has the higher bits, and only the atom's last piece may be lower.
pub inline fn Atom.keep(self, tables: [u64], index: Size, shift: Shift, edit block: Block) {
  if @second == shift and @second_mask != 0 {
    words = tables[@word_at(index)..][..64]
    for k in 0..64 { block[k] &= words[k] ^ @flip }
  } else {
    word = @word(tables, index)
    for k in 0..64 { block[k] &= word }
  }
}

// Makes each table when an atom first needs it.
pub type Relations {
  layout: read Layout,
  atlas: read Atlas,
  values: Map<Measure, List<Values>> = Map(),
  starts: Map<(Measure, Int, Int), Size> = Map(),
  pub tables: List<u64> = [],
}

// A measure for each square of its last piece. None is beyond 64 either way.
pub type Values = [i8; 64]

pub fn Relations.new(layout: Layout, atlas: Atlas) -> Relations { Relations { layout, atlas } }

fn Relations.shift(self, piece: Size) -> Shift { 6 * (@layout.pieces.size - 1 - piece) }

// Returns the atom that holds where a measure is from `low` to `high`, if the board has only the
// pieces that it names.
pub fn Relations.atom(edit self, measure: Measure, low: Int, high: Int) -> Atom {
  (alone, pieces) = measure.isolated()
  start = @starts.get_or_insert((alone, low, high), @tables.size)
  if start == @tables.size {
    if not @values.has(alone) { @values[alone] = values(@atlas, alone) }
    add_table(@values[alone], i8(low), i8(high), edit @tables)
    @align()
  }

  shifts = pieces.reversed().map(piece => @shift(piece))
  Atom {
    start,
    first: shifts.get(2) else 0,
    first_mask: if pieces.size > 2 { 63 } else { 0 },
    second: shifts.get(1) else 0,
    second_mask: if pieces.size > 1 { 63 } else { 0 },
    last: shifts[0],
  }
}

// The turn is above the squares in an index, and can take more than six bits.
pub fn Relations.turn_atom(edit self, low: Int, high: Int) -> Atom {
  start = @tables.size
  for first in 0..@layout.turns.size by 64 {
    @tables.push(bits.word_where(k => low <= first + k <= high))
  }

  @align()
  last = 6 * @layout.pieces.size
  Atom { start, first: 0, first_mask: 0, second: last + 6, second_mask: (1 << 48) - 1, last }
}

// A table is read a whole cache line at a time, so each begins on one.
fn Relations.align(edit self) { @tables.grow_to(@tables.size.round_up(8), 0) }

simd fn add_table(rows: [Values], low: i8, high: i8, edit tables: List<u64>) {
  simd512.enable()
  for row in rows {
    tables.push(masks.bitmask_x64(k => row[k] >= low) & masks.bitmask_x64(k => row[k] <= high))
  }
}

// Returns the squares whose values are at most this.
pub inline fn at_most(row: Values, value: Int) -> u64 {
  limit = i8(value)
  masks.bitmask_x64(k => row[k] <= limit)
}

// Returns an isolated measure for every placement of its pieces.
pub fn values(atlas: Atlas, measure: Measure) -> List<Values> {
  if measure is :piece_race(gait, a, b, target) { return race_values(atlas, gait, a, b, target) }

  pieces = measure.isolated().1.size
  var position = Position { turn: 0, squares: List.filled(pieces, Size(0)) }
  var rows = List.filled(if pieces == 1 { 1 } else { 64 }, [i8(0); 64])
  for first, edit row in rows {
    position.squares[0] = first
    for last, edit value in row {
      position.squares[pieces - 1] = last
      value = i8(measure.value(atlas, position))
    }
  }

  rows
}

simd fn race_values(atlas: Atlas, gait: Gait, a: Size, b: Size, target: Size) -> List<Values> {
  walks = values(atlas, :distance(gait, 0, 1))
  var rows = List.filled(64 * 64, [i8(0); 64])
  for at, edit row in rows {
    // A walk is as long in either direction.
    walk_of_a = walk_values(walks, at / 64, at % 64, min(a, target), max(a, target))
    walk_of_b = walk_values(walks, at / 64, at % 64, min(b, target), max(b, target))
    for k in 0..64 { row[k] = walk_of_a[k] - walk_of_b[k] }
  }

  rows
}

inline fn walk_values(walks: [Values], first: Size, second: Size, from: Size, to: Size) -> Values {
  if to == 1 {
    [walks[first][second]; 64]
  } else {
    walks[if from == 0 { first } else { second }]
  }
}
