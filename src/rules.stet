// An ordered list of rules: what it says of a position, how it reads, and its bytes.
//
// A rule is a varint for its outcome and number of tests, and then a varint for each test. The list
// ends with a rule that has no tests. Rules are whole bytes, so each has a size of its own.
import cursor { Cursor }
import leb128
import ./atlas { Atlas }
import ./board { Board }
import ./layout { Invalid, Layout, Outcome, Position }
import ./meaning
import ./measures { Measure }

pub table Relation | sign: Str {
  equal            | "="
  unequal          | "!="
  at_most          | "<="
  at_least         | ">="
}

pub data Test { measure: Measure, relation: Relation, value: Int }

// A rule applies to a position that passes all of its tests.
pub data Rule { tests: List<Test>, outcome: Outcome }

// The first rule that applies gives the outcome.
pub data RuleList { rules: List<Rule>, otherwise: Outcome }

// Its measure can be asked of the layout's positions, and can have its value.
pub fn Test.fits(self, layout: Layout) -> Bool {
  range = @measure.range(layout)
  @measure.fits(layout.pieces.size) and range.low <= @value <= range.high
}

pub fn Rule.fits(self, layout: Layout) -> Bool {
  @outcome < layout.outcomes.size and @tests.all(test => test.fits(layout))
}

pub fn RuleList.fits(self, layout: Layout) -> Bool {
  @otherwise < layout.outcomes.size and @rules.all(rule => rule.fits(layout))
}

// The atlas and the position have all that the rules may ask about.
pub spec fn RuleList.can_judge(self, atlas: Atlas, position: Position) -> Bool {
  atlas.covers(position.squares) and every rule in @rules {
    every test in rule.tests { test.measure.fits(position.squares.size) }
  }
}

pub inline fn Test.passes(self, atlas: Atlas, position: Position) -> Bool {
  proved require @measure.fits(position.squares.size), atlas.covers(position.squares)
  claim never panics
  claim result == meaning.passes(self, atlas.board, position.turn, position.squares)

  measured = @measure.value(atlas, position)
  match @relation {
    :equal => measured == @value
    :unequal => measured != @value
    :at_most => measured <= @value
    :at_least => measured >= @value
  }
}

// From number `first` on, this is the first rule that applies, and so it gives the outcome.
pub spec fn RuleList.is_decided_by(
  self,
  rule: Int?,
  first: Int,
  board: Board,
  turn: Int,
  at: [Int],
) -> Bool {
  end = rule else @rules.size
  0 <= first <= end
    and (rule is none or (end < @rules.size and meaning.applies(@rules[end], board, turn, at)))
    and (every k in first..end { not meaning.applies(@rules[k], board, turn, at) })
    and every k in first..=end {
      meaning.outcome_from(self, k, board, turn, at) == (@rules.get(end)?.outcome else @otherwise)
    }
}

// Returns the index of the first rule that applies, from number `first` on. `is_barred` may mark
// rules that are already known not to.
pub fn RuleList.deciding_rule(
  self,
  atlas: Atlas,
  position: Position,
  first: Size = 0,
  is_barred: [Bool] = [],
) -> Int? {
  require first <= @rules.size
  proved require @can_judge(atlas, position)
  proved require every k, rule in @rules {
    is_barred.get(k) != true
      or not meaning.applies(rule, atlas.board, position.turn, position.squares)
  }

  claim never panics
  claim @is_decided_by(result, first, atlas.board, position.turn, position.squares)

  var index = first
  while index < @rules.size {
    invariant every k in first..index {
      not meaning.applies(@rules[k], atlas.board, position.turn, position.squares)
        and meaning.outcome_from(self, k, atlas.board, position.turn, position.squares)
          == meaning.outcome_from(self, index, atlas.board, position.turn, position.squares)
    }

    if is_barred.get(index) != true
        and @rules[index].tests.all(test => test.passes(atlas, position)) {
      return index
    }

    index += 1
  }

  none
}

pub fn RuleList.outcome_by(self, rule: Int?) -> Outcome {
  if rule is some(index) { @rules[index].outcome } else { @otherwise }
}

pub fn RuleList.outcome(self, atlas: Atlas, position: Position) -> Outcome {
  proved require @can_judge(atlas, position)
  claim never panics
  claim result == meaning.outcome_from(self, 0, atlas.board, position.turn, position.squares)

  @outcome_by(@deciding_rule(atlas, position))
}

// A difference reads better as a comparison, so a - b <= -1 is written as a <= b - 1.
pub fn Test.text(self, layout: Layout) -> Text {
  proved require @fits(layout)
  claim never panics

  if @measure.terms() is some((left, right)) {
    margin = if @value == 0 { "" } else if @value > 0 { " + {@value}" } else { " - {-@value}" }
    return "{left.name(layout)} {@relation.sign} {right.name(layout)}{margin}"
  }

  "{@measure.name(layout)} {@relation.sign} {@measure.value_name(layout, @value)}"
}

pub fn Rule.text(self, layout: Layout) -> Text {
  proved require @fits(layout)
  claim never panics

  tests = @tests.map(test => test.text(layout))
  "{layout.outcome_name(@outcome)} if {tests.join(" and ")}"
}

// Returns a numbered line for each rule, and one for the positions that no rule decides.
pub fn RuleList.text(self, layout: Layout) -> Text {
  proved require @fits(layout)
  claim never panics

  width = "{@rules.size}".size
  var text = ""
  for index, rule in @rules {
    text.add("{"{index + 1}".pad_start(width)}. {rule.text(layout)}\n")
  }

  text + "{" ".repeat(width)}  {layout.outcome_name(@otherwise)} otherwise\n"
}

// A test names its measure by its place in this list.
pub spec fn numbering(layout: Layout) -> [Measure] {
  opaque

  measures.all(layout)
}

// A test's value is the highest digit of its number. Values are mostly small, so it takes two
// bytes.
pub spec fn Test.number(self, layout: Layout) -> Int {
  opaque

  claim result >= 0

  known = numbering(layout)
  measure = known.find(@measure) else 0
  (Int(leb128.zigzag(@value)) * known.size + measure) * Relation.all.size + Int(@relation)
}

pub spec fn Test.bytes(self, layout: Layout) -> [u8] { leb128.encoding(@number(layout)) }

pub spec fn Rule.bytes(self, layout: Layout) -> [u8] {
  leb128.encoding(@tests.size * layout.outcomes.size + @outcome)
    + @tests.flat_map(test => test.bytes(layout))
}

pub spec fn RuleList.bytes(self, layout: Layout) -> [u8] {
  @rules.flat_map(rule => rule.bytes(layout)) + leb128.encoding(@otherwise)
}

// The format has a number for it.
pub spec fn Test.is_writable(self, layout: Layout) -> Bool {
  numbering(layout).has(@measure) and @number(layout) <= Size.largest()
}

pub spec fn RuleList.is_writable(self, layout: Layout) -> Bool {
  every rule in @rules {
    rule.tests.size > 0 and every test in rule.tests { test.is_writable(layout) }
  }
}

// Writes and reads the rules of one layout.
pub type Codec { pub readonly layout: Layout, measures: List<Measure> } where measures.size > 0
  claim @measures == numbering(@layout)
  claim @measures.all(measure => measure.fits(@layout.pieces.size))

pub fn Codec.new(take layout: Layout) -> Codec {
  claim result.layout == layout

  Codec { measures: measures.all(layout), layout }
}

pub fn Codec.write(self, list: RuleList, edit out: List<u8>) {
  claim list.is_writable(@layout)
  claim out == old out + list.bytes(@layout)

  for rule in list.rules {
    if rule.tests.is_empty() { panic("a rule with no tests would end the list") }
    @write_rule(rule, edit out)
  }

  leb128.put(edit out, u64(list.otherwise))
}

pub fn Codec.rule_size(self, rule: Rule) -> Size {
  claim result == rule.bytes(@layout).size

  var out = List<u8>()
  @write_rule(rule, edit out)
  out.size
}

fn Codec.write_rule(self, rule: Rule, edit out: List<u8>) {
  claim every test in rule.tests { test.is_writable(@layout) }
  claim out == old out + rule.bytes(@layout)

  head = rule.tests.size * @layout.outcomes.size + rule.outcome
  leb128.put(edit out, u64(head))
  for done, test in rule.tests {
    invariant out
      == old out + leb128.encoding(head) + rule.tests[..done].flat_map(each => each.bytes(@layout))

    leb128.put(edit out, u64(@number_of(test)))
  }
}

fn Codec.number_of(self, test: Test) -> Size {
  claim test.is_writable(@layout) and result == test.number(@layout)

  measure = @measures.find(test.measure) else panic("the measure isn't one of this layout's")
  (Int(leb128.zigzag(test.value)) * @measures.size + measure) * Relation.all.size
    + Int(test.relation)
}

// A list that `write` can write comes next.
pub spec fn RuleList.begins(self, input: [u8], layout: Layout) -> Bool {
  @fits(layout) and @is_writable(layout) and input.starts_with(@bytes(layout))
}

pub fn Codec.read(self, edit input: Cursor) -> RuleList {
  claim if succeeds { result.fits(@layout) }
  claim every list: RuleList {
    if list.begins(old input.rest, @layout) {
      succeeds and result == list and old input.rest == list.bytes(@layout) + input.rest
    }
  }

  var rules = List<Rule>()
  loop {
    invariant every list: RuleList {
      if list.begins(old input.rest, @layout) {
        rules.is_prefix_of(list.rules)
          and old input.rest == rules.flat_map(rule => rule.bytes(@layout)) + input.rest
      }
    }

    prove every list: RuleList {
      if list.begins(old input.rest, @layout) { list.line(rules.size).begins(input.rest, @layout) }
    } by {
      line_comes_next(list, rules.size, @layout, old input.rest, input.rest)
    }

    rule = @read_rule(edit input)
    if rule.tests.is_empty() { return RuleList { rules, otherwise: rule.outcome } }
    rules.push(rule)
  }
}

// Rule number `at`, or the one with no tests that ends the list.
spec fn RuleList.line(self, at: Int) -> Rule {
  @rules.get(at) else Rule { tests: [], outcome: @otherwise }
}

spec fn Rule.begins(self, input: [u8], layout: Layout) -> Bool {
  @fits(layout)
    and (every test in @tests { test.is_writable(layout) })
    and input.starts_with(@bytes(layout))
}

proof fn line_comes_next(list: RuleList, at: Int, layout: Layout, whole: [u8], rest: [u8]) {
  require list.begins(whole, layout), 0 <= at <= list.rules.size
  require whole == list.rules[..at].flat_map(rule => rule.bytes(layout)) + rest
  claim list.line(at).begins(rest, layout)

  if at < list.rules.size {
    prove list.rules == list.rules[..at] + [list.rules[at]] + list.rules[at + 1..]
  }
}

fn Codec.read_rule(self, edit input: Cursor) -> Rule {
  claim if succeeds { result.fits(@layout) }
  claim every rule: Rule {
    if rule.begins(old input.rest, @layout) {
      succeeds and result == rule and old input.rest == rule.bytes(@layout) + input.rest
    }
  }

  head = read_number(edit input)
  (count, outcome) = (head / @layout.outcomes.size, Outcome(head % @layout.outcomes.size))

  Rule { tests: @read_tests(count, edit input), outcome }
}

spec fn tests_begin(tests: [Test], input: [u8], layout: Layout) -> Bool {
  (every test in tests { test.fits(layout) and test.is_writable(layout) })
    and input.starts_with(tests.flat_map(test => test.bytes(layout)))
}

fn Codec.read_tests(self, count: Size, edit input: Cursor) -> List<Test> {
  claim if succeeds { result.all(test => test.fits(@layout)) }
  claim every tests: List<Test> {
    if tests.size == count and tests_begin(tests, old input.rest, @layout) {
      succeeds
        and result == tests
        and old input.rest == tests.flat_map(test => test.bytes(@layout)) + input.rest
    }
  }

  var found = List<Test>()
  for done in 0..count {
    invariant found.all(test => test.fits(@layout))
    invariant every tests: List<Test> {
      if tests.size == count and tests_begin(tests, old input.rest, @layout) {
        found == tests[..done]
          and old input.rest == tests[..done].flat_map(test => test.bytes(@layout)) + input.rest
      }
    }

    found.push(@read_test(edit input))
  }

  found
}

fn Codec.read_test(self, edit input: Cursor) -> Test {
  claim if succeeds { result.fits(@layout) }
  claim every test: Test {
    if test.fits(@layout)
        and test.is_writable(@layout)
        and (old input.rest).starts_with(test.bytes(@layout)) {
      succeeds and result == test and old input.rest == test.bytes(@layout) + input.rest
    }
  }

  @test_of(read_number(edit input))
}

pub fn read_number(edit input: Cursor) -> Size {
  claim every number: Size {
    if (old input.rest).starts_with(leb128.encoding(number)) {
      succeeds and result == number and old input.rest == leb128.encoding(number) + input.rest
    }
  }

  input.varint_size()
}

fn Codec.test_of(self, number: Size) -> Test {
  claim if succeeds { result.fits(@layout) }
  claim every test: Test {
    if test.fits(@layout) and test.is_writable(@layout) and number == test.number(@layout) {
      succeeds and result == test
    }
  }

  rest = number / Relation.all.size
  measure = @measures[rest % @measures.size]
  value = leb128.from_zigzag(u64(rest / @measures.size))
  range = measure.range(@layout)
  if not (range.low <= value <= range.high) {
    fail Invalid { message: "a rule tests for a value that its measure can't have" }
  }

  Test { measure, relation: Relation.all[number % Relation.all.size], value }
}
