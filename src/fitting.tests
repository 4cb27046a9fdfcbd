import ./atlas { Atlas }
import ./layout { Layout, Position }

const sample_words = 2048

fn shape(side: Int) -> Layout {
  row = ".".repeat(side) + "\n"
  Layout.parse("turns white black\npieces x y\noutcomes w=win\nboard\n{row.repeat(side)}")
}

// Fits a rule to the positions that `is_fix` picks, from some tests or else from nothing.
fn fitted(shape: Layout, start: [Str], test_cost: F64, is_fix: fn(Position) -> Bool) -> List<Text> {
  cells = List.filled_by(shape.position_count, index => u8(Int(is_fix(shape.position_at(index)))))
  features = Features.new(shape, Atlas.new(shape), bits.select(cells, _ => true))
  fixes = bits.select(cells, cell => cell == 1)
  harms = bits.select(cells, cell => cell == 0)
  stakes = Stakes {
    fixes: bits.sparse(fixes.size, word => fixes[word]),
    harms: bits.sparse(harms.size, word => harms[word]),
  }

  fitter = Fitter { features, test_cost, sample_words }
  names = features.all.map(feature => feature.test.text(shape))
  given = start.map(name => Size(names.find(name) else panic("no such test")))
  tests = if given.is_empty() { fitter.grow(stakes, 1) } else { fitter.tune(stakes, given) }
  tests.map(test => names[test]).sorted()
}

fn is_planted(position: Position) -> Bool {
  position.turn == 1 and position.squares[0] % 4 >= 2 and position.squares[1] / 4 != 1
}

const planted: List<Text> = ["column(x) >= c", "row(y) != 2", "turn = black"]

test "growing finds a planted rule" { expect fitted(shape(4), [], 2.0, is_planted) == planted }

test "growing gives up if no rule would pay for its tests" {
  expect fitted(shape(4), [], 100.0, is_planted).is_empty()
  expect fitted(shape(4), [], 2.0, _ => false).is_empty()
}

test "tuning replaces a poor test, drops a useless one and adds a missing one" {
  start = ["turn = black", "column(x) >= b", "exits(x) >= 1"]
  expect fitted(shape(4), start, 2.0, is_planted) == planted
}

test "tuning never leaves a rule without tests" {
  expect fitted(shape(4), ["turn = black"], 1000.0, _ => true).size == 1
}

test "a sample of a large set scores about as the whole set does" {
  small = shape(4)
  features = Features.new(small, Atlas.new(small), List.filled(8, u64.max_value()))

  // Every eighth chunk is from the same word, so a sample at a fixed stride would see only that
  // one.
  set = List.filled_by(8 * sample_words, i => Chunk { word: i % 8, bits: u64.max_value() })
  estimate = Fitter { features, test_cost: 1.0, sample_words }.estimate(set)
  for test, feature in features.all {
    count = bits.count(features.narrow(set, test))
    expect (estimate.of(feature) - F64(count)).abs() < 0.01 * F64(bits.count(set))
  }
}
