// An ordered list of rules: what it says of a position, how it reads, and its bytes.
//
// A rule is a varint for its outcome and number of tests, and then a varint for each test. The list
// ends with a rule that has no tests. Rules are whole bytes, so each has a size of its own.
import cursor { Cursor }
import leb128
import ./atlas { Atlas }
import ./layout { Invalid, Layout, Outcome, Position }
import ./meaning
import ./measures { Measure }

pub table Relation | sign: Str {
  equal            | "="
  unequal          | "!="
  at_most          | "<="
  at_least         | ">="
}

pub data Test { measure: Measure, relation: Relation, value: Int }

// A rule applies to a position that passes all of its tests.
pub data Rule { tests: List<Test>, outcome: Outcome }

// The first rule that applies gives the outcome.
pub data RuleList { rules: List<Rule>, otherwise: Outcome }

// Its measure can be asked of the layout's positions, and can have its value.
pub fn Test.fits(self, layout: Layout) -> Bool {
  range = @measure.range(layout)
  @measure.fits(layout.pieces.size) and range.low <= @value <= range.high
}

pub fn Rule.fits(self, layout: Layout) -> Bool {
  @outcome < layout.outcomes.size and @tests.all(test => test.fits(layout))
}

pub fn RuleList.fits(self, layout: Layout) -> Bool {
  @otherwise < layout.outcomes.size and @rules.all(rule => rule.fits(layout))
}

// The atlas and the position have all that the rules may ask about.
pub spec fn RuleList.can_judge(self, atlas: Atlas, position: Position) -> Bool {
  atlas.covers(position.squares) and every rule in @rules {
    every test in rule.tests { test.measure.fits(position.squares.size) }
  }
}

pub inline fn Test.passes(self, atlas: Atlas, position: Position) -> Bool {
  proved require @measure.fits(position.squares.size), atlas.covers(position.squares)
  claim never panics
  claim result == meaning.passes(self, atlas.board, position.turn, position.squares)

  measured = @measure.value(atlas, position)
  match @relation {
    :equal => measured == @value
    :unequal => measured != @value
    :at_most => measured <= @value
    :at_least => measured >= @value
  }
}

// Returns the index of the first rule that applies.
pub fn RuleList.deciding_rule(self, atlas: Atlas, position: Position) -> Int? {
  proved require @can_judge(atlas, position)
  claim never panics
  claim if result is some(index) {
    0 <= index < @rules.size
      and meaning.applies(@rules[index], atlas.board, position.turn, position.squares)
  }

  claim every k in 0..(result else @rules.size) {
    not meaning.applies(@rules[k], atlas.board, position.turn, position.squares)
  }

  @rules.find_where(rule => rule.tests.all(test => test.passes(atlas, position)))
}

pub fn RuleList.outcome(self, atlas: Atlas, position: Position) -> Outcome {
  proved require @can_judge(atlas, position)
  claim never panics
  claim result == meaning.outcome_from(self, 0, atlas.board, position.turn, position.squares)

  deciding = @deciding_rule(atlas, position)
  prove every k in 0..=(deciding else @rules.size) {
    meaning.outcome_from(self, k, atlas.board, position.turn, position.squares)
      == meaning.outcome_from(self, 0, atlas.board, position.turn, position.squares)
  }

  if deciding is some(index) { @rules[index].outcome } else { @otherwise }
}

// A difference reads better as a comparison, so a - b <= -1 is written as a <= b - 1.
pub fn Test.text(self, layout: Layout) -> Text {
  proved require @fits(layout)
  claim never panics

  if @measure.terms() is some((left, right)) {
    margin = if @value == 0 { "" } else if @value > 0 { " + {@value}" } else { " - {-@value}" }
    return "{left.name(layout)} {@relation.sign} {right.name(layout)}{margin}"
  }

  "{@measure.name(layout)} {@relation.sign} {@measure.value_name(layout, @value)}"
}

pub fn Rule.text(self, layout: Layout) -> Text {
  proved require @fits(layout)
  claim never panics

  tests = @tests.map(test => test.text(layout))
  "{layout.outcome_name(@outcome)} if {tests.join(" and ")}"
}

// Returns a numbered line for each rule, and one for the positions that no rule decides.
pub fn RuleList.text(self, layout: Layout) -> Text {
  proved require @fits(layout)
  claim never panics

  width = "{@rules.size}".size
  var text = ""
  for index, rule in @rules {
    text.add("{"{index + 1}".pad_start(width)}. {rule.text(layout)}\n")
  }

  text + "{" ".repeat(width)}  {layout.outcome_name(@otherwise)} otherwise\n"
}

// Writes and reads the rules of one layout.
pub type Codec { pub readonly layout: Layout, measures: List<Measure> } where measures.size > 0
  claim @measures.all(measure => measure.fits(@layout.pieces.size))

pub fn Codec.new(take layout: Layout) -> Codec { Codec { measures: measures.all(layout), layout } }

pub fn Codec.write(self, list: RuleList, edit out: List<u8>) {
  for rule in list.rules {
    if rule.tests.is_empty() { panic("a rule with no tests would end the list") }
    @write_rule(rule, edit out)
  }

  @write_rule(Rule { tests: [], outcome: list.otherwise }, edit out)
}

pub fn Codec.rule_size(self, rule: Rule) -> Size {
  var out = List<u8>()
  @write_rule(rule, edit out)
  out.size
}

// A test's value is the highest digit of its number. Values are mostly small, so it takes two
// bytes.
fn Codec.write_rule(self, rule: Rule, edit out: List<u8>) {
  leb128.put(edit out, u64(rule.tests.size * @layout.outcomes.size + rule.outcome))
  for test in rule.tests {
    measure = @measures.find(test.measure) else panic("the measure isn't one of this layout's")
    number = Int(leb128.zigzag(test.value)) * @measures.size + measure
    leb128.put(edit out, u64(number * Relation.all.size + Int(test.relation)))
  }
}

pub fn Codec.read(self, edit input: Cursor) -> RuleList {
  claim if succeeds { result.fits(@layout) }

  var rules = List<Rule>()
  loop {
    head = input.varint_size()
    outcome = Outcome(head % @layout.outcomes.size)
    var tests = List<Test>()
    for _ in 0..head / @layout.outcomes.size { tests.push(@test_of(input.varint_size())) }
    if tests.is_empty() { return RuleList { rules, otherwise: outcome } }
    rules.push(Rule { tests, outcome })
  }
}

fn Codec.test_of(self, number: Size) -> Test {
  claim if succeeds { result.fits(@layout) }

  rest = number / Relation.all.size
  measure = @measures[rest % @measures.size]
  value = leb128.from_zigzag(u64(rest / @measures.size))
  range = measure.range(@layout)
  if not (range.low <= value <= range.high) {
    fail Invalid { message: "a rule tests for a value that its measure can't have" }
  }

  Test { measure, relation: Relation.all[number % Relation.all.size], value }
}
