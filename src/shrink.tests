import random
import tasks
import ./chase
import ./checking
import ./layout { Layout }
import ./plain_copies
import ./plain_slips
import ./rules { Relation, Rule, RuleList, Test }
import ./samples { plain_size }
import ./tables { illegal }
import ./measures

// Shrinks a table, and checks the promises about the result.
fn checked_shrink(source: Table, max_rules: Size, uses_symmetry: Bool = false) -> Packed {
  shrunk = shrink(source, max_rules, uses_symmetry)
  (small, atlas) = (packed.decode(shrunk.file), Atlas.new(source.layout))
  expect small.scope.refusals == slips.find_refusals(source)
  expect uses_symmetry or small.scope.symmetries.is_empty()
  expect small.list.rules.size <= max_rules

  // Each legal position gets its outcome, and only a legal standard form has an exception.
  var cells = source.cells()
  standards = if uses_symmetry {
    plain_copies.model(source).standard
  } else {
    List.filled_by(cells.size, index => Size(index))
  }

  for index, standard in standards {
    expect cells[index] == illegal or small.stored_outcome(atlas, standard) == cells[index]
    if standard != index { cells[index] = illegal }
  }

  expect small.exceptions.all(exception => cells[exception.index] != illegal)

  // Each rule pays, and the search should leave none for `worth.prune` to drop.
  kept = Table.of(source.layout, cells)
  for at in 0..small.list.rules.size {
    expect plain_size(kept, small.scope, samples.without_rule(small.list, at)) > shrunk.file.size
  }

  expect shrunk.attempts.any(attempt => attempt.list == small.list)

  for attempt in shrunk.attempts {
    expect attempt.size == plain_size(kept, small.scope, attempt.list)
  }

  expect shrunk.attempts.map(attempt => attempt.size).min() == shrunk.file.size
  small
}

// A table that follows two rules, apart from a few positions, and has some that are illegal.
fn planted(seed: Int, noise_percent: Int) -> Table {
  shape = Layout.parse(
    "turns white black\npieces x y\noutcomes w=win d=draw l=loss\nboard\n" + "....\n".repeat(4)
  )

  var rng = random.new(u64(seed))
  cells = List.filled_by(shape.position_count, index => {
    position = shape.position_at(index)
    (x, y) = (position.squares[0], position.squares[1])
    if rng.below(10) == 0 { return illegal }
    if rng.below(100) < noise_percent { return u8(rng.below(3)) }
    if position.turn == 1 and x % 4 == y % 4 { 2 } else if x / 4 > y / 4 { 0 } else { 1 }
  })

  Table.of(shape, cells)
}

test "shrink keeps its promises for any table" (bytes: List<u8>, max_rules: u8) {
  set_time_limit(120s)
  _ = checked_shrink(samples.table_from(bytes), max_rules)
}

test "shrink keeps its promises for a table of rules and noise" {
  set_time_limit(120s)
  _ = checked_shrink(planted(each(0..4), each(3, 30, 100)), 100)
}

test "planted rules are found, and the illegal positions cost nothing" {
  small = checked_shrink(planted(1, 0), 100)
  expect small.list.rules.size == 2 and small.exceptions.is_empty()
}

// Returns two rules that give a draw by a pair's color. Each side draws on one color and wins on
// the other, and they usually take turns.
fn parity_list(shape: Layout, edit rng: random.Rng) -> RuleList {
  b = 1 + rng.below(shape.pieces.size - 1)
  measure = measures.Measure.color(rng.below(b), b)
  (first, is_regular) = (rng.below(2), rng.below(4) > 0)
  draws_on = List.filled_by(shape.turns.size, turn => {
    if is_regular { (first + turn) % 2 } else { rng.below(2) }
  })

  rules = [0, 1].map(color => {
    var tests: List<Test> = [Test { measure, relation: :equal, value: color }]
    is_one_side = draws_on.count(drawn => drawn == color) == 1
    relation = if is_one_side { Relation.equal } else { Relation.unequal }
    for turn, drawn in draws_on {
      if (drawn == color) == is_one_side {
        tests.push(Test { measure: :turn, relation, value: turn })
      }
    }

    Rule { tests, outcome: 1 }
  })

  RuleList { rules: rules.list(), otherwise: 0 }
}

// Expects a table that follows such rules to take no more bytes than they do. Only one in
// `thinning` of its positions is legal.
fn expect_parity_found(shape: Layout, allows_slips: Bool, thinning: Int, edit rng: random.Rng) {
  (list, atlas) = (parity_list(shape, edit rng), Atlas.new(shape))
  cells = List.filled_by(shape.position_count, index => {
    is_legal =
      rng.below(thinning) == 0 and (allows_slips or plain_slips.slips_at(shape, index).is_empty())
    if is_legal { list.outcome(atlas, shape.position_at(index)) } else { illegal }
  })

  source = Table.of(shape, cells)
  shrunk = shrink(source, [2, 3, 100][rng.below(3)], uses_symmetry: rng.below(3) == 0)
  kept = copies.standard_forms(source, shrunk.small.scope.symmetries)
  expect shrunk.file.size <= plain_size(kept, shrunk.small.scope, list)
}

const parity_boards = [(8, 8, 2), (7, 7, 2), (13, 1, 2), (1, 6, 3), (5, 3, 3), (2, 2, 5)]

test "a game of parity takes no more than its two rules do, on each board and for any sides" {
  set_time_limit(120s)
  (board, turns) = (each(0..parity_boards.size), each(2, 3, 4))
  (width, height, pieces) = parity_boards[board]
  var rng = random.new(u64(10 * board + turns))
  expect_parity_found(samples.open_layout(width, height, pieces, turns), true, 1, edit rng)
}

test "with walls and illegal positions, a game of parity takes no more than its two rules" (
  seed: u64,
) {
  set_time_limit(120s)
  var rng = random.new(seed)
  (width, height, pieces) = parity_boards[rng.below(parity_boards.size)]
  open = samples.open_layout(width, height, pieces, turns: 1 + rng.below(5))
  shape = if rng.below(6) == 0 { samples.chess_sized(2) } else { open }
  expect_parity_found(shape, rng.below(2) == 0, [1, 1, 2, 10][rng.below(4)], edit rng)
}

test "the chase game's rules make its file smaller" {
  set_time_limit(120s)
  sizes = [0, 1, 100].map(max_rules => checked_shrink(samples.yard(), max_rules).encode().size)
  expect sizes[0] > sizes[1] > sizes[2]
}

test "shrink keeps its promises for the built-in game, on 64 squares" {
  set_time_limit(120s)
  _ = checked_shrink(chase.solve(layout.parse_board(chase.meadow), 1), 100)
}

test "shrink keeps its promises for tables of three and four pieces" {
  set_time_limit(120s)
  (drawing, hounds) = each((chase.meadow, 2), ("...*\n.#..\n....", 2), ("...*\n.#..\n....", 3))
  small = checked_shrink(chase.solve(layout.parse_board(drawing), hounds), 12)
  expect small.list.rules.size >= 3
}

test "a table with one outcome, one piece, or no legal position needs nothing" {
  body = each("ww-", "---")
  source = Table.parse("turns t\npieces x\noutcomes w=win\nboard\n.*.\npositions\n{body}")
  small = checked_shrink(source, 100)
  expect small.list.rules.is_empty() and small.exceptions.is_empty()
}

// Shrinks a table of about five million positions, of which a few hundred are legal.
fn expect_little_memory(shape: Layout, seed: Int) {
  var rng = random.new(u64(seed))
  source = samples.sparse_table(shape, rng.below(400), edit rng)
  file = tasks.isolated(limits: tasks.Limits { memory: 6 << 20 }, () => shrink(source, 1).file)
  expect checking.compare(packed.decode(file), source) is none
}

test "illegal positions take little memory, whatever a table's shape and wherever they are" {
  set_time_limit(120s)
  (width, height, pieces, turns) =
    each((3, 3, 7, 1), (2, 2, 8, 80), (5, 4, 5, 2), (7, 7, 4, 1), (8, 8, 3, 20), (12, 12, 2, 250))
  expect_little_memory(samples.open_layout(width, height, pieces, turns), each(0..3))
}

test "with symmetry, shrink keeps its promises, and copies share an exception" (seed: u64) {
  set_time_limit(120s)
  var rng = random.new(seed)
  source = plain_copies.random_table(plain_copies.random_layout(edit rng), edit rng)
  _ = checked_shrink(source, 100, uses_symmetry: true)
}

test "with symmetry, shrink keeps its promises for two hounds on a board that can be mirrored" {
  set_time_limit(120s)
  source = chase.solve(layout.parse_board("..*..\n.#.#.\n....."), 2)
  small = checked_shrink(source, 100, uses_symmetry: true)
  expect small.scope.symmetries.line(small.layout) == "symmetries left_right hound1=hound2"
  expect small.list.rules.size >= 3
}
