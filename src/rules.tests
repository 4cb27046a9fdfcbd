fn shape() -> Layout {
  Layout.parse("turns white black\npieces king pawn\noutcomes w=win d=draw l=loss\nboard\n...\n...")
}

fn sample() -> RuleList {
  is_black = Test { measure: :turn, relation: :equal, value: 1 }
  is_near = Test { measure: :distance(:hops, 0, 1), relation: :at_most, value: 1 }
  is_right = Test { measure: :column(0), relation: :at_least, value: 1 }
  is_hidden = Test { measure: :lane(0, 1), relation: :unequal, value: 2 }
  RuleList {
    rules: [
      Rule { tests: [is_black, is_near], outcome: 2 },
      Rule { tests: [is_right, is_hidden], outcome: 0 },
    ],
    otherwise: 1,
  }
}

fn read(bytes: [u8]) -> RuleList {
  var input = cursor.new(bytes)
  Codec.new(shape()).read(edit input)
}

fn written(list: RuleList) -> List<u8> {
  var out = List<u8>()
  Codec.new(shape()).write(list, edit out)
  out
}

test "a list reads as it's meant" {
  expect sample().text(shape()) == """
    1. loss if turn = black and hops(king, pawn) <= 1
    2. win if column(king) >= b and lane(king, pawn) != open
       draw otherwise

    """
}

test "a difference reads as a comparison" {
  tests = [-2, 0, 1].map(value => Test { measure: :row_lead(0, 1), relation: :at_most, value })
  expect tests.map(test => test.text(shape()))
    == ["row(king) <= row(pawn) - 2", "row(king) <= row(pawn)", "row(king) <= row(pawn) + 1"]
}

test "the first rule that applies decides" {
  atlas = Atlas.new(shape())
  expect sample().outcome(atlas, Position { turn: 1, squares: [1, 3] }) == 2
  expect sample().outcome(atlas, Position { turn: 0, squares: [1, 3] }) == 0
  expect sample().outcome(atlas, Position { turn: 1, squares: [2, 3] }) == 0
  expect sample().outcome(atlas, Position { turn: 0, squares: [1, 4] }) == 1
  expect sample().outcome(atlas, Position { turn: 0, squares: [0, 4] }) == 1
}

// Files that were written earlier depend on these numbers. This layout has 17 measures.
test "a list of rules has the bytes that were worked out by hand" {
  // The first test is (2 * 17 + 0) * 4 + 0 = 136, and the second is (2 * 17 + 16) * 4 + 2 = 202.
  expect written(sample()) == [8, 136, 1, 202, 1, 6, 143, 1, 181, 2, 1]
  expect Codec.new(shape()).rule_size(sample().rules[0]) == 5
}

test "every test that a rule can have reads back" {
  var rules = List<Rule>()
  for measure in measures.all(shape()) {
    for value in measure.range(shape()).low..=measure.range(shape()).high {
      tests = Relation.all.map(relation => Test { measure, relation, value })
      rules.push(Rule { tests, outcome: Outcome(rules.size % 3) })
    }
  }

  list = RuleList { rules, otherwise: 2 }
  expect read(written(list)) == list
}

test "a list that's cut short, or tests for a third side's turn, is refused" {
  bytes = written(sample())
  for size in 0..bytes.size { expect read(bytes[..size]) fails cursor.Error { .. } }
  expect read([3, 144, 2, 0]) fails Invalid { .. }
}

test "any bytes are refused, or give rules that can be printed and used" (bytes: List<u8>) {
  list = read(bytes + [0; 8]) catch _ { return }
  expect list.text(shape()).ends_with("otherwise\n")
  expect list.outcome(Atlas.new(shape()), Position { turn: 0, squares: [0, 5] }) < 3
}
