import random
import ./board { Ground }

fn outcome_of(rows: [Str], turn: Size, names: [Str]) -> Text {
  solved = solve(Board.parse(rows), names.size - 1)
  squares = names.map(name => solved.layout.board.find_square(name) else panic("no such square"))
  cell = solved.cell(solved.layout.index_of(Position { turn, squares }))
  if cell == illegal { "illegal" } else { solved.layout.outcome_name(cell) }
}

test "the solver gives the outcomes that were worked out by hand" {
  expect outcome_of(["*.."], hare_side, ["b1", "c1"]) == "escape"
  expect outcome_of(["*.."], hounds_side, ["b1", "c1"]) == "caught"
  expect outcome_of(["*.."], hounds_side, ["a1", "b1"]) == "escape"
  expect outcome_of(["*.."], hare_side, ["c1", "b1"]) == "caught"
  expect outcome_of(["..#."], hounds_side, ["a1", "d1"]) == "escape"
  expect outcome_of(["..#.."], hounds_side, ["a1", "d1"]) == "draw"
  expect outcome_of(["*.."], hare_side, ["a1", "c1"]) == "illegal"
  expect outcome_of(["*.."], hare_side, ["b1", "a1"]) == "illegal"
  expect outcome_of(["*.."], hare_side, ["b1", "b1"]) == "illegal"
}

// The plain version follows the game's rules in columns and rows, and calls none of the solver.
type Spot = (Int, Int)
data State { hare_moves: Bool, spots: List<Spot> }
type Ending = escape | caught | draw

fn ground_at(rows: [Str], spot: Spot) -> u8 {
  (x, y) = spot
  if 0 <= y < rows.size and 0 <= x < rows[0].size { rows[rows.size - 1 - y][x] } else { '#' }
}

fn is_possible(rows: [Str], state: State) -> Bool {
  hare = ground_at(rows, state.spots[0])
  Set.of(state.spots).size == state.spots.size
    and state.spots[1..].all(hound => ground_at(rows, hound) == '.')
    and (hare == '.' or (hare == '*' and not state.hare_moves))
}

fn sees(rows: [Str], hound: Spot, hare: Spot) -> Bool {
  for (right, up) in [(1, 0), (-1, 0), (0, 1), (0, -1)] {
    var spot = hound
    while ground_at(rows, spot) != '#' {
      if spot == hare { return true }
      spot = (spot.0 + right, spot.1 + up)
    }
  }

  false
}

fn judge(rows: [Str], state: State, known: Map<State, Ending>) -> Ending {
  hare = state.spots[0]
  if ground_at(rows, hare) == '*' { return :escape }
  if not state.hare_moves and state.spots[1..].any(hound => sees(rows, hound, hare)) {
    return :caught
  }

  var choices = List<Ending>()
  for piece, spot in state.spots {
    if (piece == 0) != state.hare_moves { continue }
    for (right, up) in List.filled_by(9, i => (i % 3 - 1, i / 3 - 1)) {
      if (right, up) == (0, 0) or (piece > 0 and right != 0 and up != 0) { continue }
      var next = State { hare_moves: not state.hare_moves, spots: state.spots }
      next.spots[piece] = (spot.0 + right, spot.1 + up)
      if known.get(next) is some(ending) { choices.push(ending) }
    }
  }

  (win, loss) = if state.hare_moves {
    (Ending.escape, Ending.caught)
  } else {
    (Ending.caught, Ending.escape)
  }

  if choices.has(win) { win } else if choices.has(:draw) { :draw } else { loss }
}

// Judges every position again and again, until nothing changes.
fn plain_solve(rows: [Str], hounds: Int) -> List<Text> {
  width = rows[0].size
  size = width * rows.size
  var states = [true, false].map(hare_moves => State { hare_moves, spots: [] })
  for _ in 0..=hounds {
    states = states.flat_map(state => List.filled_by(size, square => {
      State { ..state, spots: state.spots + [(square % width, square / width)] }
    }))
  }

  legal = states.filter(state => is_possible(rows, state))
  var known = Map.of(legal, state => (state, Ending.draw))
  loop {
    next = Map.of(legal, state => (state, judge(rows, state, known)))
    if next == known {
      return states.map(state => "{known.get(state)?.name else "illegal"}")
    }

    known = next
  }
}

fn expect_plain_outcomes(rows: [Str], hounds: Hounds) {
  solved = solve(Board.parse(rows), hounds)
  names = solved.cells().map(cell => {
    if cell == illegal { "illegal" } else { "{solved.layout.outcome_name(cell)}" }
  })

  expect names == plain_solve(rows, hounds)
}

test "the solver agrees with the plain one on any small board" (
  ground: [Ground; 12],
  is_wide: Bool,
) {
  rows =
    ground.chunks(if is_wide { 4 } else { 2 }).map(row => row.map(kind => kind.symbol).join(""))
  expect_plain_outcomes(rows.map(row => row[..]), 1)
}

test "the solver agrees with the plain one on roomier boards, and with more hounds" {
  set_time_limit(120s)
  expect_plain_outcomes(["...*.", ".#...", "...#.", "....."], 1)
  expect_plain_outcomes(["*...", ".#..", "...#"], 2)
  expect_plain_outcomes(["*..", ".#."], 3)
}

fn expect_solvers_agree(rows: [Str], hounds: Hounds) {
  game = Game.new(Board.parse(rows), hounds)
  expect game.solve_by_words() == game.solve_one_by_one()
}

// The board's width is any power of two. A larger `shape` has fewer walls and goals.
fn random_rows(seed: u64, shape: u8) -> List<Text> {
  var rng = random.new(seed)
  ground = List.filled_by(64, _ => ["#", "#", "*", "."][min(rng.below(4 + shape / 8), 3)])
  ground.chunks(1 << (shape % 7)).map(row => row.join(""))
}

test "both solvers give the same table on any board of 64 squares" (seed: u64, shape: u8) {
  set_time_limit(120s)
  expect_solvers_agree(random_rows(seed, shape).map(row => row[..]), 1)
}

test "both solvers give the same table for two hounds on the built-in board" {
  set_time_limit(120s)
  expect_solvers_agree(meadow.lines(), 2)
}

test "both solvers give the same table for two hounds on boards of every width, crowded or not" {
  set_time_limit(120s)
  shape = u8(each(0..7) + each(7, 35, 140))
  expect_solvers_agree(random_rows(shape, shape).map(row => row[..]), 2)
}

// Only with three does a hound's move lead to another block.
test "both solvers give the same table for three hounds on boards of every width" {
  set_time_limit(120s)
  shape = u8(each(0..7) + 21)
  expect_solvers_agree(random_rows(shape, shape).map(row => row[..]), 3)
}

test "both solvers give the same table for three hounds on the built-in board" {
  set_time_limit(120s)
  expect_solvers_agree(meadow.lines(), 3)
}

// The two solvers share their lists of moves, and the plain version doesn't.
test "solving by words agrees with the plain solver on boards of every width" {
  set_time_limit(120s)
  shape = u8(each(0..7) + 35)
  expect_plain_outcomes(random_rows(shape, shape).map(row => row[..]), 1)
}
