// What a list of rules says of a position, in terms of the board alone. Only claims use this.
//
// A lookup measures with an atlas, and a whole table is ruled on with bit vectors. Each is proved
// to agree with this module, and so with the other. `at` has a square for each piece.
import ./board { Board, Gait, Lane }
import ./layout { Layout, Outcome, squares_in, turn_in }
import ./measures { Measure }
import ./rules { Rule, RuleList, Test }

pub spec fn walk(board: Board, gait: Gait, from: Int, to: Int) -> Int {
  opaque

  claim 0 <= result <= board.size()

  if not (0 <= from < board.size() and 0 <= to < board.size()) { return board.size() }
  board.walks([Size(from)], gait)[to]
}

pub spec fn walk_to_goal(board: Board, gait: Gait, from: Int) -> Int {
  opaque

  claim 0 <= result <= board.size()

  if 0 <= from < board.size() { board.walks(board.goals(), gait)[from] } else { board.size() }
}

pub spec fn neighbors(board: Board, square: Int) -> [Int] {
  opaque

  claim result.size <= 8

  if 0 <= square < board.size() { board.neighbors(Size(square), :hops) } else { [] }
}

pub spec fn edge(board: Board, square: Int) -> Int {
  (column, row) = (square % board.width, square / board.width)
  min(min(column, board.width - 1 - column), min(row, board.height() - 1 - row))
}

// The lane between two squares, with no pieces on the board.
pub spec fn bare_lane(board: Board, from: Int, to: Int) -> Lane {
  opaque

  if not (0 <= from < board.size() and 0 <= to < board.size()) { return :absent }
  board.lane(Size(from), Size(to))
}

// A piece on `square` is in the way, if the other two are in line.
pub spec fn is_between(board: Board, from: Int, to: Int, square: Int) -> Bool {
  min(from, to) < square < max(from, to)
    and (from % board.width != to % board.width or square % board.width == from % board.width)
}

pub spec fn lane(board: Board, from: Int, to: Int, at: [Int]) -> Lane {
  bare = bare_lane(board, from, to)
  is_blocked = any square in at { is_between(board, from, to, square) }
  if bare == :open and is_blocked { :blocked } else { bare }
}

// The shortest walk from a piece to any other among the first `count`.
pub spec fn nearest(board: Board, gait: Gait, at: [Int], piece: Int, count: Int) -> Int {
  require 0 <= piece < at.size, count <= at.size
  claim 0 <= result <= board.size()

  if count <= 0 { return board.size() }
  earlier = nearest(board, gait, at, piece, count - 1)
  if count - 1 == piece {
    earlier
  } else {
    min(earlier, walk(board, gait, at[piece], at[count - 1]))
  }
}

pub spec fn reading(measure: Measure, board: Board, turn: Int, at: [Int]) -> Int {
  if not measure.fits(at.size) { return 0 }
  width = board.width
  match measure {
    :turn => turn
    :column(a) => at[a] % width
    :row(a) => at[a] / width
    :edge(a) => edge(board, at[a])
    :exits(a) => neighbors(board, at[a]).count(square => not at.has(square))
    :open_lanes(a) => at.count(square => lane(board, at[a], square, at) == :open)
    :nearest(gait, a) => nearest(board, gait, at, a, at.size)
    :to_goal(gait, a) => walk_to_goal(board, gait, at[a])
    :lane(a, b) => Int(lane(board, at[a], at[b], at))
    :color(a, b) => (at[a] % width + at[a] / width + at[b] % width + at[b] / width) % 2
    :columns_apart(a, b) => (at[a] % width - at[b] % width).abs()
    :rows_apart(a, b) => (at[a] / width - at[b] / width).abs()
    :column_lead(a, b) => at[a] % width - at[b] % width
    :row_lead(a, b) => at[a] / width - at[b] / width
    :distance(gait, a, b) => walk(board, gait, at[a], at[b])
    :goal_race(gait, a, b) => walk_to_goal(board, gait, at[a]) - walk_to_goal(board, gait, at[b])
    :piece_race(gait, a, b, c) => walk(board, gait, at[a], at[c]) - walk(board, gait, at[b], at[c])
  }
}

pub spec fn passes(test: Test, board: Board, turn: Int, at: [Int]) -> Bool {
  opaque

  measured = reading(test.measure, board, turn, at)
  match test.relation {
    :equal => measured == test.value
    :unequal => measured != test.value
    :at_most => measured <= test.value
    :at_least => measured >= test.value
  }
}

// A test that ignores a piece has the same answer wherever that piece is.
pub proof fn ignored(test: Test, board: Board, turn: Int, at: [Int], moved: [Int], piece: Int) {
  require test.measure.ignores(piece), at.size == moved.size
  require every other in 0..at.size { other == piece or at[other] == moved[other] }
  claim passes(test, board, turn, at) == passes(test, board, turn, moved)
}

pub spec fn applies(rule: Rule, board: Board, turn: Int, at: [Int]) -> Bool {
  every test in rule.tests { passes(test, board, turn, at) }
}

// No rule above number `rule` applies.
pub spec fn reaches(list: RuleList, rule: Int, board: Board, turn: Int, at: [Int]) -> Bool {
  require rule <= list.rules.size

  every k in 0..rule { not applies(list.rules[k], board, turn, at) }
}

// The outcome by the rules from number `first` on: that of the first one that applies.
pub spec fn outcome_from(
  list: RuleList,
  first: Int,
  board: Board,
  turn: Int,
  at: [Int],
) -> Outcome {
  require first >= 0
  decreases max(list.rules.size - first, 0)
  claim result == list.otherwise or any rule in list.rules { result == rule.outcome }

  if first >= list.rules.size { return list.otherwise }
  if applies(list.rules[first], board, turn, at) { return list.rules[first].outcome }
  outcome_from(list, first + 1, board, turn, at)
}

// The outcome that the rules give to the position with this index, before any exception.
pub spec fn ruled(list: RuleList, shape: Layout, index: Int) -> Outcome {
  (size, pieces) = (shape.board.size(), shape.pieces.size)
  outcome_from(list, 0, shape.board, turn_in(index, size, pieces), squares_in(index, size, pieces))
}
