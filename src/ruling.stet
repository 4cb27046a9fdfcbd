// Applies a list of rules to a table, a block at a time, on a board of 64 squares. In a block, the
// last piece, or rover, has a square for each bit, and the one before it, or runner, has one for
// each word. The earlier pieces are fixed.
import masks
import cpu/simd512
import ./atlas { Atlas }
import ./bits { Block, block_words, word_bits }
import ./board { Board }
import ./gauge { Gauge, Square, Sweep }
import ./layout { Layout, Outcome, squares_in, turn_in }
import ./meaning
import ./rules { Rule, RuleList, Test }
import ./tables { Table, illegal }

pub const block_size = block_words * word_bits

pub fn suits(layout: Layout) -> Bool { layout.board.size() == 64 and layout.pieces.size >= 2 }

// Such a table is whole blocks, and has at most 2^48 positions.
pub proof fn size_of_table(layout: Layout) {
  require suits(layout)
  claim layout.position_count % block_size == 0 and layout.pieces.size <= 8

  prove if layout.pieces.size > 8 { 64.power(layout.pieces.size) >= 64.power(9) }
}

// What a block's positions have in common.
pub data Setting { turn: Size, fixed: List<Square> } where fixed.size <= 6

pub spec fn Setting.describes(self, layout: Layout, block: Int) -> Bool {
  @fixed.size + 2 == layout.pieces.size and every j in 0..64 {
    every k in 0..64 {
      spec index = block * block_size + 64 * j + k
      turn_in(index, 64, layout.pieces.size) == @turn
        and squares_in(index, 64, layout.pieces.size) == @fixed + [j, k]
    }
  }
}

pub fn Setting.of(layout: Layout, block: Size) -> Setting {
  proved require suits(layout), block * block_size < layout.position_count
  claim never panics
  claim result.describes(layout, block)

  proof size_of_table(layout)

  first = layout.position_at(block * block_size)
  fixed = first.squares[..layout.pieces.size - 2].map(square => Square(square))
  Setting { turn: first.turn, fixed }
}

// A rule's tests, by which of the last two pieces they may depend on.
data Sorted { without_runner: List<Test>, without_rover: List<Test>, with_both: List<Test> }

spec fn Sorted.describes(self, rule: Rule, pieces: Int) -> Bool {
  @without_runner.all(test => test.measure.ignores(pieces - 2))
    and @without_rover.all(test => test.measure.ignores(pieces - 1))
    and every test: Test {
      rule.tests.has(test)
        == (@without_runner.has(test) or @without_rover.has(test) or @with_both.has(test))
    }
}

fn Sorted.new(rule: Rule, pieces: Size) -> Sorted {
  claim result.describes(rule, pieces)

  others = rule.tests.filter(test => not test.measure.ignores(pieces - 2))
  Sorted {
    without_runner: rule.tests.filter(test => test.measure.ignores(pieces - 2)),
    without_rover: others.filter(test => test.measure.ignores(pieces - 1)),
    with_both: others.filter(test => not test.measure.ignores(pieces - 1)),
  }
}

pub type Ruling {
  pub readonly layout: read Layout,
  pub readonly list: read RuleList,
  gauge: Gauge,
  sorted: List<Sorted>,
}
  claim suits(@layout) and @list.fits(@layout) and @gauge.board == @layout.board
  claim @sorted.size == @list.rules.size
  claim every at, sorted in @sorted { sorted.describes(@list.rules[at], @layout.pieces.size) }

pub fn Ruling.new(layout: Layout, atlas: Atlas, list: RuleList) -> Ruling {
  proved require suits(layout), atlas.is_for(layout), list.fits(layout)
  claim never panics
  claim result.layout == layout and result.list == list

  sorted = list.rules.map(rule => Sorted.new(rule, layout.pieces.size))
  Ruling { layout, list, gauge: Gauge.new(atlas), sorted }
}

spec fn pass_all(tests: [Test], board: Board, turn: Int, at: [Int]) -> Bool {
  every test in tests { meaning.passes(test, board, turn, at) }
}

// Returns those of a sweep's positions that are in `among`, and pass all of the tests.
simd fn Ruling.sift(self, tests: [Test], sweep: Sweep, among: u64) -> u64 {
  proved require sweep.fixed.size + 2 == @layout.pieces.size
  proved require tests.all(test => test.fits(@layout))
  claim never panics
  claim every k in 0..64 {
    has_bit(result, k)
      == (has_bit(among, k) and pass_all(tests, @layout.board, sweep.turn, sweep.squares(k)))
  }

  simd512.enable()
  var passing = among
  for done, test in tests {
    invariant every k in 0..64 {
      has_bit(passing, k)
        == (has_bit(among, k)
          and pass_all(tests[..done], @layout.board, sweep.turn, sweep.squares(k)))
    }

    if passing == 0 { break }
    passing &= @gauge.passing(test, sweep)
  }

  passing
}

// Returns the positions of `among` to which rule number `at` applies.
pub inline fn Ruling.covered(self, at: Size, setting: Setting, among: Block) -> Block {
  proved require at < @list.rules.size, setting.fixed.size + 2 == @layout.pieces.size
  claim never panics
  claim every j in 0..64 {
    every k in 0..64 {
      has_bit(result[j], k) == (has_bit(among[j], k) and @applies(at, setting, j, k))
    }
  }

  sorted = @sorted[at]
  sweep = Sweep { turn: setting.turn, fixed: setting.fixed, other: 0, moves_last: true }
  proof splits_rule(self, at, setting)

  var covered = [u64(0); 64]
  rovers = @sift(sorted.without_runner, sweep, u64.max_value())
  if rovers == 0 { return covered }
  occupied = masks.bitmask_x64(j => among[j] & rovers != 0)
  var runners = @sift(sorted.without_rover, Sweep { ..sweep, moves_last: false }, occupied)
  spec all_runners = runners
  while runners != 0 {
    invariant every j in 0..64 {
      if has_bit(runners, j) { has_bit(all_runners, j) }
    }

    invariant every j in 0..64 {
      every k in 0..64 {
        has_bit(covered[j], k)
          == (not has_bit(runners, j) and has_bit(among[j], k) and @applies(at, setting, j, k))
      }
    }

    runner = masks.first_set_bit(runners)
    runners = masks.clear_first_set_bit(runners)
    covered[runner] =
      @sift(sorted.with_both, Sweep { ..sweep, other: runner }, among[runner] & rovers)
  }

  covered
}

pub spec fn Ruling.applies(self, at: Int, setting: Setting, runner: Int, rover: Int) -> Bool {
  opaque

  require 0 <= at < @list.rules.size

  meaning.applies(@list.rules[at], @layout.board, setting.turn, setting.fixed + [runner, rover])
}

// A test that ignores a piece needs asking for only one of its squares.
proof fn splits_rule(ruling: Ruling, at: Size, setting: Setting) {
  require at < ruling.list.rules.size, setting.fixed.size + 2 == ruling.layout.pieces.size

  spec sorted = ruling.sorted[at]
  spec board = ruling.layout.board
  claim (sorted.without_runner + sorted.without_rover + sorted.with_both).all(
    test => test.fits(ruling.layout)
  )
  claim every j in 0..64 {
    every k in 0..64 {
      ruling.applies(at, setting, j, k)
        == (pass_all(sorted.without_runner, board, setting.turn, setting.fixed + [0, k])
          and pass_all(sorted.without_rover, board, setting.turn, setting.fixed + [j, 0])
          and pass_all(sorted.with_both, board, setting.turn, setting.fixed + [j, k]))
    }
  } by {
    spec (turn, squares) = (setting.turn, setting.fixed + [j, k])
    keeps_tests(sorted, ruling.list.rules[at], board, turn, squares)
    ignored(sorted.without_runner, board, turn, squares, setting.fixed + [0, k], squares.size - 2)
    ignored(sorted.without_rover, board, turn, squares, setting.fixed + [j, 0], squares.size - 1)
  }
}

proof fn keeps_tests(sorted: Sorted, rule: Rule, board: Board, turn: Int, at: [Int]) {
  require sorted.describes(rule, at.size)
  claim meaning.applies(rule, board, turn, at)
    == (pass_all(sorted.without_runner, board, turn, at)
      and pass_all(sorted.without_rover, board, turn, at)
      and pass_all(sorted.with_both, board, turn, at))
}

proof fn ignored(tests: [Test], board: Board, turn: Int, at: [Int], moved: [Int], piece: Int) {
  require tests.all(test => test.measure.ignores(piece)), at.size == moved.size
  require every other in 0..at.size { other == piece or at[other] == moved[other] }
  claim pass_all(tests, board, turn, at) == pass_all(tests, board, turn, moved)

  prove every test in tests {
    meaning.passes(test, board, turn, at) == meaning.passes(test, board, turn, moved)
  } by {
    meaning.ignored(test, board, turn, at, moved, piece)
  }
}

// An outcome for each position of a block.
pub type Outcomes = [[Outcome; 64]; 64]

// Returns the outcome that the rules give to each of a block's legal positions.
pub simd fn Ruling.outcomes(self, source: Table, block: Size) -> Outcomes {
  proved require source.layout == @layout, (block + 1) * block_size <= @layout.position_count
  claim never panics
  claim every j in 0..64 {
    every k in 0..64 {
      spec index = block * block_size + 64 * j + k
      source.entry(index) == illegal or result[j][k] == meaning.ruled(@list, @layout, index)
    }
  }

  simd512.enable()
  var outcomes = [[@list.otherwise; 64]; 64]
  legal = source.legal_block(block)
  if masks.bitmask_x64(j => legal[j] != 0) == 0 { return outcomes }

  // Each rule paints over those below it.
  setting = Setting.of(@layout, block)
  for at in reverse 0..@list.rules.size {
    invariant every j in 0..64 {
      every k in 0..64 {
        if has_bit(legal[j], k) { outcomes[j][k] == @outcome_from(at, setting, j, k) }
      }
    }

    paint(edit outcomes, @covered(at, setting, legal), @list.rules[at].outcome)
  }

  outcomes
}

pub spec fn Ruling.outcome_from(
  self,
  first: Int,
  setting: Setting,
  runner: Int,
  rover: Int,
) -> Int {
  require first >= 0
  claim if first < @list.rules.size {
    result
      == if @applies(first, setting, runner, rover) {
        @list.rules[first].outcome
      } else {
        meaning.outcome_from(
          @list,
          first + 1,
          @layout.board,
          setting.turn,
          setting.fixed + [runner, rover],
        )
      }
  } by {
    unfold @applies(first, setting, runner, rover)
  }

  meaning.outcome_from(@list, first, @layout.board, setting.turn, setting.fixed + [runner, rover])
}

inline fn paint(edit outcomes: Outcomes, positions: Block, outcome: Outcome) {
  claim every j in 0..64 {
    every k in 0..64 {
      outcomes[j][k] == if has_bit(positions[j], k) { outcome } else { (old outcomes)[j][k] }
    }
  }

  var left = masks.bitmask_x64(j => positions[j] != 0)
  while left != 0 {
    invariant every j in 0..64 {
      every k in 0..64 {
        spec is_done = not has_bit(left, j) and has_bit(positions[j], k)
        outcomes[j][k] == if is_done { outcome } else { (old outcomes)[j][k] }
      }
    }

    word = masks.first_set_bit(left)
    left = masks.clear_first_set_bit(left)
    paint_word(edit outcomes[word], positions[word], outcome)
  }
}

inline fn paint_word(edit row: [Outcome; 64], positions: u64, outcome: Outcome) {
  claim every k in 0..64 {
    row[k] == if has_bit(positions, k) { outcome } else { (old row)[k] }
  }

  for k in 0..64 {
    row[k] = if (positions >> k) & 1 == 1 { outcome } else { row[k] }
  }
}
