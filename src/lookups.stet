// Asks the rules about one position after another, on any board. It remembers which rules are out
// of the question until some piece other than the last one moves.
import ./atlas { Atlas }
import ./board { Board }
import ./layout { Layout, Outcome, Position, squares_in, turn_in }
import ./meaning
import ./rules { Rule, RuleList }
import ./tables { Table, illegal }

pub type Lookups {
  pub readonly layout: read Layout,
  pub readonly list: read RuleList,
  atlas: read Atlas,
  run: Int? = none,
  is_barred: List<Bool> = [],
}
  claim @atlas.is_for(@layout) and @list.fits(@layout)
  claim if @run is some(run) { bars_run(@is_barred, @layout, @list, run) }

pub fn Lookups.new(layout: Layout, atlas: Atlas, list: RuleList) -> Lookups {
  proved require atlas.is_for(layout), list.fits(layout)
  claim result.layout == layout and result.list == list

  Lookups { layout, list, atlas }
}

// Does what `RuleList.deciding_rule` does, for the position with this index.
pub fn Lookups.deciding_rule(edit self, index: Size, first: Size = 0) -> Int? {
  proved require index < @layout.position_count, first <= @list.rules.size
  spec board = (old @layout).board
  spec turn = turn_in(index, board.size(), (old @layout).pieces.size)
  spec squares = squares_in(index, board.size(), (old @layout).pieces.size)
  claim never panics
  claim @layout == old @layout and @list == old @list
  claim if result is some(at) { 0 <= at < @list.rules.size }
  claim @list.is_decided_by(result, first, board, turn, squares)

  position = @layout.position_at(index)
  size = @layout.board.size()
  if @run != index / size {
    (@run, @is_barred) = (index / size, barred_rules(@layout, @atlas, @list, index))
  }

  @list.deciding_rule(@atlas, position, first, @is_barred)
}

// Returns the outcome that the rules give to each legal position in one of a table's words.
pub fn word_outcomes(source: Table, atlas: Atlas, list: RuleList, word: Size) -> [Outcome; 64] {
  proved require atlas.is_for(source.layout), list.fits(source.layout)
  proved require word * 64 < source.layout.position_count
  claim never panics
  claim every k in 0..64 { is_ruled_so(source, list, word * 64 + k, result[k]) }

  cells = source.cells_in(word)
  var lookups = Lookups.new(source.layout, atlas, list), outcomes = [list.otherwise; 64]
  for k in 0..min(64, source.layout.position_count - word * 64) {
    if cells[k] != illegal {
      outcomes[k] = list.outcome_by(lookups.deciding_rule(word * 64 + k))
    }
  }

  outcomes
}

// If the table has this position and it's legal, the rules give it this outcome.
pub spec fn is_ruled_so(source: Table, list: RuleList, index: Int, outcome: Int) -> Bool {
  index >= source.layout.position_count
    or source.entry(index) == illegal
    or outcome == meaning.ruled(list, source.layout, index)
}

// A run is the positions that differ only in the last piece's square. No marked rule applies to
// any.
spec fn bars_run(is_barred: [Bool], shape: Layout, list: RuleList, run: Int) -> Bool {
  (size, pieces) = (shape.board.size(), shape.pieces.size)
  (turn, fixed) = (turn_in(run, size, pieces - 1), squares_in(run, size, pieces - 1))
  every k, rule in list.rules {
    is_barred.get(k) != true or never_applies(rule, shape.board, turn, fixed)
  }
}

spec fn never_applies(rule: Rule, board: Board, turn: Int, fixed: [Int]) -> Bool {
  every at: List<Size> {
    if at.size == fixed.size + 1 and at[..fixed.size] == fixed {
      not meaning.applies(rule, board, turn, at)
    }
  }
}

// Marks the rules that a position's whole run fails, by a test that ignores the last piece.
fn barred_rules(shape: Layout, atlas: Atlas, list: RuleList, index: Size) -> List<Bool> {
  proved require atlas.is_for(shape), list.fits(shape), index < shape.position_count
  claim bars_run(result, shape, list, index / shape.board.size())

  position = shape.position_at(index)
  list.rules.map(rule => fails_run(rule, atlas, position))
}

fn fails_run(rule: Rule, atlas: Atlas, position: Position) -> Bool {
  spec pieces = position.squares.size
  proved require pieces > 0, atlas.covers(position.squares)
  proved require rule.tests.all(test => test.measure.fits(pieces))
  claim if result {
    never_applies(rule, atlas.board, position.turn, position.squares[..pieces - 1])
  }

  for test in rule.tests {
    if not test.measure.ignores(position.squares.size - 1) or test.passes(atlas, position) {
      continue
    }

    prove every at: List<Size> {
      if at.size == pieces and at[..pieces - 1] == position.squares[..pieces - 1] {
        not meaning.passes(test, atlas.board, position.turn, at)
      }
    } by {
      meaning.ignored(test, atlas.board, position.turn, position.squares, at, pieces - 1)
    }

    return true
  }

  false
}
