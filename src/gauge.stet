// Measures 64 positions at once, on a board of 64 squares. They differ only in one piece's square.
//
// The search has quicker ways of its own (sieves.stet). This shares no code with those, and each
// loop over k is the plain measure for one square, which is what lets it be proved.
import masks
import ./atlas { Atlas }
import ./board { Board, Gait, Lane }
import ./meaning
import ./measures { Measure }
import ./rules { Test }

pub type Square = Int where 0 <= it < 64

// The positions that come of putting one of the last two pieces on each square in turn. The other
// of those two is on `other`, and the earlier pieces are on `fixed`.
pub data Sweep { turn: Size, fixed: [Square], other: Square, moves_last: Bool }
  where fixed.size <= 62

pub spec fn Sweep.squares(self, k: Int) -> [Int] {
  claim result.size == @fixed.size + 2
  claim if 0 <= k < 64 {
    every square in result { 0 <= square < 64 }
  }

  @fixed + if @moves_last { [@other, k] } else { [k, @other] }
}

inline fn Sweep.pieces(self) -> Size { @fixed.size + 2 }
inline fn Sweep.mover(self) -> Size { @fixed.size + Int(@moves_last) }

// Returns the square of any piece but the mover.
inline fn Sweep.square(self, piece: Size) -> Square { @fixed.get(piece) else @other }

// A number for each square, or for each position of a sweep.
type Row = [i8; 64]

inline fn row_of(value: fn(Square) -> i8) -> Row {
  claim every k in 0..64 { result[k] == value(k) }

  var row = [i8(0); 64]
  for k in 0..64 { row[k] = value(k) }
  row
}

// Returns a fact about a piece's square, for each position.
inline fn Sweep.of_piece(self, facts: Row, piece: Size) -> Row {
  proved require piece < @fixed.size + 2
  claim every k in 0..64 { result[k] == facts[@squares(k)[piece]] }

  if piece == @mover() { facts } else { [facts[@square(piece)]; 64] }
}

// A fact about each two squares. `to` has it by the second and then the first, and `same` has it
// for a square and itself.
type Pairs { from: [Row; 64], to: [Row; 64], same: Row }
  claim every a in 0..64 {
    @same[a] == @from[a][a] and every b in 0..64 { @to[b][a] == @from[a][b] }
  }

inline fn Pairs.new(fact: fn(Square, Square) -> i8) -> Pairs {
  claim every a in 0..64 {
    every b in 0..64 { result.from[a][b] == fact(a, b) }
  }

  var from = [[i8(0); 64]; 64], to = [[i8(0); 64]; 64]
  for a in 0..64 { from[a] = row_of(b => fact(a, b)) }
  for b in 0..64 { to[b] = row_of(a => from[a][b]) }
  Pairs { same: row_of(a => from[a][a]), from, to }
}

// Returns a fact about two pieces' squares, for each position.
inline fn Sweep.of_pair(self, facts: Pairs, a: Size, b: Size) -> Row {
  proved require a < @fixed.size + 2, b < @fixed.size + 2
  claim every k in 0..64 { result[k] == facts.from[@squares(k)[a]][@squares(k)[b]] }

  if a != @mover() { return @of_piece(facts.from[@square(a)], b) }
  if b != @mover() { facts.to[@square(b)] } else { facts.same }
}

// The walks in one gait.
type Walks { between: Pairs, to_goal: Row }

spec fn Walks.describes(self, board: Board, gait: Gait) -> Bool {
  every a in 0..64 {
    @to_goal[a] == meaning.walk_to_goal(board, gait, a)
      and every b in 0..64 { @between.from[a][b] == meaning.walk(board, gait, a, b) }
  }
}

fn Walks.new(atlas: Atlas, gait: Gait) -> Walks {
  proved require atlas.spots.size == 64, every square in 0..64 { atlas.is_origin(square) }
  claim never panics
  claim result.describes(atlas.board, gait)

  Walks {
    between: Pairs.new((a, b) => i8(atlas.walk(gait, a, b))),
    to_goal: row_of(a => i8(atlas.spots[a].to_goal.length(gait))),
  }
}

// An atlas as rows of bytes. `beside` says how often the second square is the first's neighbor.
pub type Gauge {
  pub readonly board: ProofOnly<Board>,
  squares: Row,
  columns: Row,
  rows: Row,
  edges: Row,
  neighbors: Row,
  walks: [Walks; 2],
  lanes: Pairs,
  beside: Pairs,
}
  claim @board.size() == 64
  claim every gait: Gait { @walks[Int(gait)].describes(@board, gait) }
  claim every a in 0..64 {
    @squares[a] == a
      and @columns[a] == a % @board.width
      and @rows[a] == a / @board.width
      and @edges[a] == meaning.edge(@board, a)
      and @neighbors[a] == meaning.neighbors(@board, a).size
  }
  claim every a in 0..64 {
    every b in 0..64 {
      @lanes.from[a][b] == Int(meaning.bare_lane(@board, a, b))
        and @beside.from[a][b] == meaning.neighbors(@board, a).count_of(b)
    }
  }

pub fn Gauge.new(atlas: Atlas) -> Gauge {
  proved require atlas.spots.size == 64, every square in 0..64 { atlas.is_origin(square) }
  claim never panics
  claim result.board == atlas.board

  spots = atlas.spots[..]
  Gauge {
    board: atlas.board,
    squares: row_of(a => i8(a)),
    columns: row_of(a => i8(spots[a].column)),
    rows: row_of(a => i8(spots[a].row)),
    edges: row_of(a => i8(spots[a].edge)),
    neighbors: row_of(a => i8(spots[a].neighbors.size)),
    walks: [Walks.new(atlas, :steps), Walks.new(atlas, :hops)],
    lanes: Pairs.new((a, b) => i8(Int(spots[a].links[b].lane))),
    beside: Pairs.new((a, b) => i8(spots[a].neighbors.count(square => square == b))),
  }
}

// Returns a bit for each of a sweep's positions that passes a test.
pub inline fn Gauge.passing(self, test: Test, sweep: Sweep) -> u64 {
  proved require test.measure.fits(sweep.fixed.size + 2)
  proved require test.measure == :turn or -64 <= test.value <= 64
  claim never panics
  claim every k in 0..64 {
    has_bit(result, k) == meaning.passes(test, @board, sweep.turn, sweep.squares(k))
  }

  // There may be too many sides for a byte.
  (row, value) = if test.measure == :turn {
    ([i8(Int(sweep.turn > test.value) - Int(sweep.turn < test.value)); 64], i8(0))
  } else {
    (@readings(test.measure, sweep), i8.wrap(test.value))
  }

  match test.relation {
    :equal => masks.bitmask_x64(k => row[k] == value)
    :unequal => masks.bitmask_x64(k => row[k] != value)
    :at_most => masks.bitmask_x64(k => row[k] <= value)
    :at_least => masks.bitmask_x64(k => row[k] >= value)
  }
}

inline fn Gauge.readings(self, measure: Measure, sweep: Sweep) -> Row {
  proved require measure.fits(sweep.fixed.size + 2), measure != :turn
  claim never panics
  claim every k in 0..64 {
    result[k] == meaning.reading(measure, @board, sweep.turn, sweep.squares(k))
  }

  match measure {
    :turn => panic("the turn isn't measured in rows")
    :column(a) => sweep.of_piece(@columns, a)
    :row(a) => sweep.of_piece(@rows, a)
    :edge(a) => sweep.of_piece(@edges, a)
    :exits(a) => @exits(sweep, a)
    :open_lanes(a) => @open_lanes(sweep, a)
    :nearest(gait, a) => @nearest(sweep, gait, a)
    :to_goal(gait, a) => sweep.of_piece(@walks[Int(gait)].to_goal, a)
    :lane(a, b) => @lane(sweep, a, b)
    :color(a, b) => @color(sweep, a, b)
    :columns_apart(a, b) => unsigned(sweep.lead(@columns, a, b))
    :rows_apart(a, b) => unsigned(sweep.lead(@rows, a, b))
    :column_lead(a, b) => sweep.lead(@columns, a, b)
    :row_lead(a, b) => sweep.lead(@rows, a, b)
    :distance(gait, a, b) => @walk(sweep, gait, a, b)
    :goal_race(gait, a, b) => sweep.lead(@walks[Int(gait)].to_goal, a, b)
    :piece_race(gait, a, b, c) => minus(@walk(sweep, gait, a, c), @walk(sweep, gait, b, c))
  }
}

inline fn minus(left: Row, right: Row) -> Row {
  claim every k in 0..64 {
    if -128 <= left[k] - right[k] < 128 { result[k] == left[k] - right[k] }
  }

  row_of(k => left[k] -% right[k])
}

inline fn unsigned(row: Row) -> Row {
  claim every k in 0..64 { row[k] == -128 or result[k] == Int(row[k]).abs() }

  row_of(k => max(row[k], 0 -% row[k]))
}

// Returns a fact about one piece's square, less that about another's.
inline fn Sweep.lead(self, facts: Row, a: Size, b: Size) -> Row {
  proved require a < @fixed.size + 2, b < @fixed.size + 2
  proved require every square in 0..64 { 0 <= facts[square] <= 64 }
  claim every k in 0..64 { result[k] == facts[@squares(k)[a]] - facts[@squares(k)[b]] }

  minus(@of_piece(facts, a), @of_piece(facts, b))
}

inline fn Gauge.color(self, sweep: Sweep, a: Size, b: Size) -> Row {
  proved require a < b < sweep.fixed.size + 2
  claim every k in 0..64 {
    result[k] == meaning.reading(:color(a, b), @board, sweep.turn, sweep.squares(k))
  }

  (across, up) = (sweep.lead(@columns, a, b), sweep.lead(@rows, a, b))
  row_of(k => (across[k] +% up[k]) & 1)
}

// A piece takes away the exits that it's on, unless an earlier piece is there too.
inline fn Gauge.exits(self, sweep: Sweep, piece: Size) -> Row {
  proved require piece < sweep.fixed.size + 2
  claim every k in 0..64 {
    result[k] == meaning.reading(:exits(piece), @board, sweep.turn, sweep.squares(k))
  }

  var left = sweep.of_piece(@neighbors, piece)
  for other in 0..sweep.pieces() {
    invariant every k in 0..64 {
      left[k] == exits_left(@board, sweep.squares(k), piece, other)
    }

    square = sweep.of_piece(@squares, other)
    var taken = sweep.of_pair(@beside, piece, other)
    for earlier in 0..other {
      invariant every k in 0..64 {
        spec at = sweep.squares(k)
        taken[k]
          == if at[..earlier].has(at[other]) { 0 } else { @beside.from[at[piece]][at[other]] }
      }

      earlier_square = sweep.of_piece(@squares, earlier)
      taken = row_of(k => if earlier_square[k] == square[k] { 0 } else { taken[k] })
    }

    prove every k in 0..64 {
      left[k] - taken[k] == exits_left(@board, sweep.squares(k), piece, other + 1)
    } by {
      spec at = sweep.squares(k)
      one_more_taken(meaning.neighbors(@board, at[piece]), at, other)
    }

    left = minus(left, taken)
  }

  left
}

// How many of a piece's neighbors have none of the first `count` pieces.
spec fn exits_left(board: Board, at: [Int], piece: Int, count: Int) -> Int {
  require 0 <= piece < at.size, 0 <= count <= at.size
  claim 0 <= result <= 8

  meaning.neighbors(board, at[piece]).count(square => not at[..count].has(square))
}

proof fn one_more_taken(squares: [Int], at: [Int], count: Int) {
  require 0 <= count < at.size
  claim squares.count(square => not at[..count + 1].has(square))
    == squares.count(square => not at[..count].has(square))
      - if at[..count].has(at[count]) { 0 } else { squares.count_of(at[count]) }
}

inline fn Gauge.walk(self, sweep: Sweep, gait: Gait, a: Size, b: Size) -> Row {
  proved require a < sweep.fixed.size + 2, b < sweep.fixed.size + 2
  claim every k in 0..64 {
    result[k] == meaning.walk(@board, gait, sweep.squares(k)[a], sweep.squares(k)[b])
  }

  sweep.of_pair(@walks[Int(gait)].between, a, b)
}

inline fn Gauge.nearest(self, sweep: Sweep, gait: Gait, piece: Size) -> Row {
  proved require piece < sweep.fixed.size + 2
  claim every k in 0..64 {
    result[k] == meaning.nearest(@board, gait, sweep.squares(k), piece, sweep.fixed.size + 2)
  }

  var shortest = [i8(64); 64]
  for other in 0..sweep.pieces() {
    invariant every k in 0..64 {
      shortest[k] == meaning.nearest(@board, gait, sweep.squares(k), piece, other)
    }

    if other == piece { continue }
    walk = @walk(sweep, gait, piece, other)
    shortest = row_of(k => min(shortest[k], walk[k]))
  }

  shortest
}

const blocked_lane = i8(Int(Lane.blocked))
const open_lane = i8(Int(Lane.open))

inline fn Gauge.lane(self, sweep: Sweep, a: Size, b: Size) -> Row {
  proved require a < sweep.fixed.size + 2, b < sweep.fixed.size + 2
  claim every k in 0..64 {
    spec at = sweep.squares(k)
    result[k] == Int(meaning.lane(@board, at[a], at[b], at))
  }

  (from, to) = (sweep.of_piece(@squares, a), sweep.of_piece(@squares, b))
  (from_column, to_column) = (sweep.of_piece(@columns, a), sweep.of_piece(@columns, b))
  var lanes = sweep.of_pair(@lanes, a, b)
  for other in 0..sweep.pieces() {
    invariant every k in 0..64 {
      spec at = sweep.squares(k)
      lanes[k] == Int(meaning.lane(@board, at[a], at[b], at[..other]))
    }

    if other == a or other == b { continue }
    (square, column) = (sweep.of_piece(@squares, other), sweep.of_piece(@columns, other))
    lanes = row_of(k => {
      is_inside = min(from[k], to[k]) < square[k] < max(from[k], to[k])
      is_in_line = from_column[k] != to_column[k] or column[k] == from_column[k]
      if lanes[k] == open_lane and is_inside and is_in_line { blocked_lane } else { lanes[k] }
    })
  }

  lanes
}

inline fn Gauge.open_lanes(self, sweep: Sweep, piece: Size) -> Row {
  proved require piece < sweep.fixed.size + 2
  claim every k in 0..64 {
    result[k] == meaning.reading(:open_lanes(piece), @board, sweep.turn, sweep.squares(k))
  }

  var count = [i8(0); 64]
  for other in 0..sweep.pieces() {
    invariant every k in 0..64 {
      spec at = sweep.squares(k)
      count[k] == at[..other].count(square => meaning.lane(@board, at[piece], square, at) == :open)
    }

    lanes = @lane(sweep, piece, other)
    count = row_of(k => if lanes[k] == open_lane { count[k] +% 1 } else { count[k] })
  }

  count
}
