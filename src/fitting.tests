import ./atlas { Atlas }
import ./layout { Layout, Position }
import ./growing { Trail }
import ./samples

fn shape(side: Int) -> Layout {
  row = ".".repeat(side) + "\n"
  Layout.parse("turns white black\npieces x y\noutcomes w=win\nboard\n{row.repeat(side)}")
}

// Fits a rule to the positions that `is_fix` picks, from some tests or else from nothing.
fn fitted(shape: Layout, start: [Str], test_cost: F64, is_fix: fn(Position) -> Bool) -> List<Text> {
  cells = List.filled_by(shape.position_count, index => u8(Int(is_fix(shape.position_at(index)))))
  features = Features.new(samples.uniform_table(shape), Atlas.new(shape), :stored, 2048)
  wrong = Indexed.new(bits.select(cells, cell => cell == 1))
  others = Indexed.new(bits.select(cells, cell => cell == 0))
  fitter = Fitter { features, scene: Scene { wrong, others }, test_cost }
  names = features.all.map(feature => feature.test.text(shape))
  given = start.map(name => Size(names.find(name) else panic("no such test")))
  var fit = Fit { tests: given, covered: none }, trail = Trail.new()
  if given.is_empty() {
    fit = trail.grow(fitter, [], 1) else fit
  } else {
    _ = fitter.tune(edit fit, Verdicts.new())
  }

  fit.tests.map(test => names[test]).sorted()
}

fn is_planted(position: Position) -> Bool {
  position.turn == 1 and position.squares[0] % 4 >= 2 and position.squares[1] / 4 != 1
}

const planted: List<Text> = ["column(x) >= c", "row(y) != 2", "turn = black"]

test "growing finds a planted rule" { expect fitted(shape(4), [], 2.0, is_planted) == planted }

test "growing gives up if no rule would pay for its tests" {
  expect fitted(shape(4), [], 100.0, is_planted).is_empty()
  expect fitted(shape(4), [], 2.0, _ => false).is_empty()
}

test "tuning replaces a poor test, drops a useless one and adds a missing one" {
  start = ["turn = black", "column(x) >= b", "exits(x) >= 1"]
  expect fitted(shape(4), start, 2.0, is_planted) == planted
}

test "tuning never leaves a rule without tests" {
  expect fitted(shape(4), ["turn = black"], 1000.0, _ => true).size == 1
}
