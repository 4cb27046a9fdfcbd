// Measures are the numbers that rules can ask about a position, such as a distance or a lane.
import ./atlas { Atlas }
import ./board { Gait, Lane }
import ./layout { Layout, Position }
import ./meaning

// An index into a layout's pieces.
type Piece = Size

// README.md says what each one means, under the name that `Measure.name` gives it.
pub type Measure =
  | turn
  | column(Piece)
  | row(Piece)
  | edge(Piece)
  | exits(Piece)
  | open_lanes(Piece)
  | nearest(Gait, Piece)
  | to_goal(Gait, Piece)
  | lane(Piece, Piece)
  | color(Piece, Piece)
  | columns_apart(Piece, Piece)
  | rows_apart(Piece, Piece)
  | column_lead(Piece, Piece)
  | row_lead(Piece, Piece)
  | distance(Gait, Piece, Piece)
  | goal_race(Gait, Piece, Piece)
  | piece_race(Gait, Piece, Piece, Piece)  // the first two race to the third

// Returns the measures that make sense for a layout. A rules file names a measure by its place in
// this list, so any change here needs a new version of that format.
pub fn all(layout: Layout) -> List<Measure> {
  claim never panics
  claim terminates
  claim result.all(measure => measure.fits(layout.pieces.size))

  proof layout.has_few_pieces()
  pieces = layout.pieces.size
  has_goal = layout.board.ground.has(:goal)
  var found: List<Measure> = [:turn]
  for a in 0..pieces {
    found.extend([:column(a), :row(a), :edge(a), :exits(a)])
    if pieces > 2 {
      found.extend([:open_lanes(a), :nearest(:steps, a), :nearest(:hops, a)])
    }

    if has_goal { found.extend([:to_goal(:steps, a), :to_goal(:hops, a)]) }
  }

  for a in 0..pieces {
    for b in a + 1..pieces {
      found.extend([:lane(a, b), :color(a, b), :columns_apart(a, b), :rows_apart(a, b)])
      found.extend([:column_lead(a, b), :row_lead(a, b)])
      for done, gait in Gait.all {
        // With at most 48 pieces, the list is far too short to run out of room.
        invariant found.size <= 506 + 6000 * a + 120 * b + 50 * done

        found.push(:distance(gait, a, b))
        if has_goal { found.push(:goal_race(gait, a, b)) }
        for target in 0..pieces {
          if target != a and target != b { found.push(:piece_race(gait, a, b, target)) }
        }
      }
    }
  }

  found
}

// It can be asked of a position with this many pieces.
pub fn Measure.fits(self, pieces: Int) -> Bool {
  match self {
    :turn => true
    :column(a) | :row(a) | :edge(a) | :exits(a) | :to_goal(_, a) => a < pieces
    :open_lanes(a) | :nearest(_, a) => a < pieces and pieces > 1
    :lane(a, b) | :color(a, b) | :columns_apart(a, b) | :rows_apart(a, b) => a < b < pieces
    :column_lead(a, b) | :row_lead(a, b) | :distance(_, a, b) | :goal_race(_, a, b) =>
      a < b < pieces
    :piece_race(_, a, b, c) => a < b < pieces and c < pieces
  }
}

pub inline fn Measure.value(self, atlas: Atlas, position: Position) -> Int {
  claim if @fits(position.squares.size) and atlas.covers(position.squares) {
    result == meaning.reading(self, atlas.board, position.turn, position.squares)
  }

  at = position.squares[..]
  spots = atlas.spots[..]
  match self {
    :turn => position.turn
    :column(a) => spots[at[a]].column
    :row(a) => spots[at[a]].row
    :edge(a) => spots[at[a]].edge
    :exits(a) => spots[at[a]].neighbors.count(square => not at.has(square))
    :open_lanes(a) => at.count(square => atlas.lane(at[a], square, at) == :open)
    :nearest(gait, a) => nearest(atlas, gait, at, a)
    :to_goal(gait, a) => spots[at[a]].to_goal.length(gait)
    :lane(a, b) => Int(atlas.lane(at[a], at[b], at))
    :color(a, b) =>
      (spots[at[a]].column + spots[at[a]].row + spots[at[b]].column + spots[at[b]].row) % 2
    :columns_apart(a, b) => (spots[at[a]].column - spots[at[b]].column).abs()
    :rows_apart(a, b) => (spots[at[a]].row - spots[at[b]].row).abs()
    :column_lead(a, b) => spots[at[a]].column - spots[at[b]].column
    :row_lead(a, b) => spots[at[a]].row - spots[at[b]].row
    :distance(gait, a, b) => atlas.walk(gait, at[a], at[b])
    :goal_race(gait, a, b) => spots[at[a]].to_goal.length(gait) - spots[at[b]].to_goal.length(gait)
    :piece_race(gait, a, b, c) => atlas.walk(gait, at[a], at[c]) - atlas.walk(gait, at[b], at[c])
  }
}

inline fn nearest(atlas: Atlas, gait: Gait, squares: [Size], piece: Piece) -> Size {
  claim if piece < squares.size {
    result == meaning.nearest(atlas.board, gait, squares, piece, squares.size)
  }

  var shortest = atlas.spots.size
  for other, square in squares {
    invariant if piece < squares.size {
      shortest == meaning.nearest(atlas.board, gait, squares, piece, other)
    }

    if other != piece {
      shortest = min(shortest, atlas.walk(gait, squares[piece], square))
    }
  }

  shortest
}

// What a measure's value depends on. The pieces are in order.
pub data Inputs { has_turn: Bool, pieces: List<Piece> }

pub fn Measure.inputs(self, layout: Layout) -> Inputs {
  pieces: List<Piece> = match self {
    :turn => []
    :column(a) | :row(a) | :edge(a) | :to_goal(_, a) => [a]
    :color(a, b) | :columns_apart(a, b) | :rows_apart(a, b) => [a, b]
    :column_lead(a, b) | :row_lead(a, b) | :distance(_, a, b) | :goal_race(_, a, b) => [a, b]
    :piece_race(_, a, b, c) => [a, b, c]
    :exits(_) | :open_lanes(_) | :nearest(_, _) | :lane(_, _) =>
      List.filled_by(layout.pieces.size, piece => Piece(piece))
  }

  Inputs { has_turn: self == :turn, pieces: pieces.sorted() }
}

// Its value is the same wherever this piece is.
pub fn Measure.ignores(self, piece: Int) -> Bool {
  match self {
    :turn => true
    :column(a) | :row(a) | :edge(a) | :to_goal(_, a) => piece != a
    :color(a, b) | :columns_apart(a, b) | :rows_apart(a, b) => piece != a and piece != b
    :column_lead(a, b) | :row_lead(a, b) => piece != a and piece != b
    :distance(_, a, b) | :goal_race(_, a, b) => piece != a and piece != b
    :piece_race(_, a, b, c) => piece != a and piece != b and piece != c
    :exits(_) | :open_lanes(_) | :nearest(_, _) | :lane(_, _) => false
  }
}

// Returns the pieces that a measure names, in order, and the same measure in a game of only those.
pub fn Measure.isolated(self) -> (Measure, List<Piece>) {
  match self {
    :turn => (self, [])
    :column(a) => (:column(0), [a])
    :row(a) => (:row(0), [a])
    :edge(a) => (:edge(0), [a])
    :exits(a) => (:exits(0), [a])
    :open_lanes(a) => (:open_lanes(0), [a])
    :nearest(gait, a) => (:nearest(gait, 0), [a])
    :to_goal(gait, a) => (:to_goal(gait, 0), [a])
    :lane(a, b) => (:lane(0, 1), [a, b])
    :color(a, b) => (:color(0, 1), [a, b])
    :columns_apart(a, b) => (:columns_apart(0, 1), [a, b])
    :rows_apart(a, b) => (:rows_apart(0, 1), [a, b])
    :column_lead(a, b) => (:column_lead(0, 1), [a, b])
    :row_lead(a, b) => (:row_lead(0, 1), [a, b])
    :distance(gait, a, b) => (:distance(gait, 0, 1), [a, b])
    :goal_race(gait, a, b) => (:goal_race(gait, 0, 1), [a, b])
    :piece_race(gait, a, b, c) if c < a => (:piece_race(gait, 1, 2, 0), [c, a, b])
    :piece_race(gait, a, b, c) if c < b => (:piece_race(gait, 0, 2, 1), [a, c, b])
    :piece_race(gait, a, b, c) => (:piece_race(gait, 0, 1, 2), [a, b, c])
  }
}

// Both ends are included.
pub data Range { low: Int, high: Int }

// Returns a range that has all of the measure's values.
pub fn Measure.range(self, layout: Layout) -> Range {
  last_column = layout.board.width - 1
  last_row = layout.board.height() - 1
  no_way = layout.board.size()
  (low, high) = match self {
    :turn => (0, layout.turns.size - 1)
    :column(_) | :columns_apart(_, _) => (0, last_column)
    :row(_) | :rows_apart(_, _) => (0, last_row)
    :edge(_) => (0, min(last_column, last_row) / 2)
    :exits(_) => (0, Gait.hops.directions)
    :open_lanes(_) => (0, layout.pieces.size - 1)
    :nearest(_, _) | :to_goal(_, _) | :distance(_, _, _) => (0, no_way)
    :lane(_, _) => (0, Lane.all.size - 1)
    :color(_, _) => (0, 1)
    :column_lead(_, _) => (-last_column, last_column)
    :row_lead(_, _) => (-last_row, last_row)
    :goal_race(_, _, _) | :piece_race(_, _, _, _) => (-no_way, no_way)
  }

  Range { low, high }
}

pub fn Measure.name(self, layout: Layout) -> Text {
  (left, right) = @terms() else return @term_name(layout)
  "{left.term_name(layout)} - {right.term_name(layout)}"
}

fn Measure.term_name(self, layout: Layout) -> Text {
  names = layout.pieces[..]
  match self {
    :turn => "turn"
    :column(a) => "column({names[a]})"
    :row(a) => "row({names[a]})"
    :edge(a) => "edge({names[a]})"
    :exits(a) => "exits({names[a]})"
    :open_lanes(a) => "open_lanes({names[a]})"
    :nearest(gait, a) => "{gait.name}({names[a]}, nearest piece)"
    :to_goal(gait, a) => "{gait.name}({names[a]}, goal)"
    :lane(a, b) => "lane({names[a]}, {names[b]})"
    :color(a, b) => "color({names[a]}, {names[b]})"
    :columns_apart(a, b) => "columns_apart({names[a]}, {names[b]})"
    :rows_apart(a, b) => "rows_apart({names[a]}, {names[b]})"
    :distance(gait, a, b) => "{gait.name}({names[a]}, {names[b]})"
    :column_lead(_, _) | :row_lead(_, _) | :goal_race(_, _, _) | :piece_race(_, _, _, _) =>
      panic("a difference has two terms")
  }
}

// If the measure is one measure minus another, returns those two.
pub fn Measure.terms(self) -> (Measure, Measure)? {
  match self {
    :column_lead(a, b) => (Measure.column(a), Measure.column(b))
    :row_lead(a, b) => (Measure.row(a), Measure.row(b))
    :goal_race(gait, a, b) => (Measure.to_goal(gait, a), Measure.to_goal(gait, b))
    :piece_race(gait, a, b, c) => (Measure.distance(gait, a, c), Measure.distance(gait, b, c))
    else => none
  }
}

// The value has to be in the measure's range.
pub fn Measure.value_name(self, layout: Layout, value: Int) -> Text {
  match self {
    :turn => layout.turns[value]
    :column(_) => board.column_name(value)
    :row(_) => "{value + 1}"
    :lane(_, _) => Lane.all[value].name
    :color(_, _) => if value == 0 { "same" } else { "different" }
    else => "{value}"
  }
}
