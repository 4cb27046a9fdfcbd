// The words that the commands print about a rules file.
import unicode
import ./atlas { Atlas }
import ./checking { Disagreement }
import ./layout { Layout }
import ./packed { Packed }
import ./shrink { Shrunk }
import ./tables { Table }

// Returns a line for each list that was tried, and one about the file that was chosen. If
// symmetries were looked for, a line about them comes first.
pub fn summary(source: Table, shrunk: Shrunk, uses_symmetry: Bool) -> Text {
  var rows: List<List<Text>> = [["otherwise", "breadth", "rules", "exceptions", "bytes"]]
  for attempt in shrunk.attempts {
    rows.push([
      source.layout.outcome_name(attempt.plan.otherwise),
      "{attempt.plan.breadth}",
      attempt.list.rules.size.with_commas(),
      attempt.exception_count.with_commas(),
      attempt.size.with_commas(),
    ])
  }

  tried = unicode.format_table(rows, [:left, :right, :right, :right, :right])
  positions = source.legal_count().with_noun("legal position", "legal positions")
  size = shrunk.file.size.with_commas()
  symmetries = shrunk.small.scope.symmetries
  found = if uses_symmetry { "{symmetries.line(source.layout)}\n" } else { "" }
  standard = if symmetries.is_empty() {
    ""
  } else {
    " ({shrunk.standard_count.with_commas()} standard)"
  }

  "{found}{tried}\nwrote {counts(shrunk.small)} in {size} bytes, for {positions}{standard}\n"
}

// Returns the line that follows the summary, if a higher limit on rules might have done better.
pub fn limit_notice(shrunk: Shrunk, max_rules: Size) -> Text? {
  claim (result is not none)
    == (shrunk.small.exceptions.size > 0
      and any attempt in shrunk.attempts { attempt.list.rules.size == max_rules })

  reached = shrunk.attempts.count(attempt => attempt.list.rules.size == max_rules)
  if reached == 0 or shrunk.small.exceptions.is_empty() { return none }

  limit = max_rules.with_noun("rule", "rules")
  advice = "a higher --max-rules may give a smaller file"
  "{reached} of {shrunk.attempts.size} lists reached the limit of {limit}, so {advice}"
}

pub fn overview(small: Packed) -> Text {
  claim never panics

  symmetries = if small.scope.symmetries.is_empty() {
    ""
  } else {
    "{small.scope.symmetries.line(small.layout)}\n\n"
  }

  "{small.layout.header()}\n{symmetries}{small.list.text(small.layout)}\n{counts(small)}\n"
}

fn counts(small: Packed) -> Text {
  rules = small.list.rules.size.with_noun("rule", "rules")
  "{rules} and {small.exceptions.size.with_noun("exception", "exceptions")}"
}

// Returns a line for each exception, with its position and its true outcome.
pub fn exception_lines(small: Packed) -> Text {
  claim never panics

  atlas = Atlas.for_positions(small.layout, small.exceptions.map(exception => exception.index))
  var text = ""
  for exception in small.exceptions {
    position = small.layout.position_name(small.layout.position_at(exception.index))
    text.add(
      "{position}: {small.layout.outcome_name(small.stored_outcome(atlas, exception.index))}\n"
    )
  }

  text
}

// Returns a position's outcome on one line, and the reason for it on the next. A third names its
// standard form, if that's another position.
pub fn explanation(small: Packed, index: Size) -> Text {
  proved require index < small.layout.position_count
  claim never panics
  claim states_outcome(result, small.layout, small.answer(index))

  shape = small.layout
  standard = small.scope.symmetries.standard(shape, index)
  position = shape.position_at(standard)
  atlas = Atlas.for_positions(shape, [standard])
  outcome = small.stored_outcome(atlas, standard)
  reason = match small.list.deciding_rule(atlas, position) {
    some(at) => "rule {at + 1}: {small.list.rules[at].text(shape)}"
    none => "the last line: {shape.outcome_name(small.list.otherwise)} otherwise"
  }

  is_exception = outcome != small.list.outcome(atlas, position)
  how = if is_exception { "an exception to" } else { "by" }
  form = if standard == index { "" } else { "as {shape.position_name(position)}\n" }
  "{shape.outcome_name(outcome)}\n{how} {reason}\n{form}"
}

// The text's first line is this outcome's name.
pub spec fn states_outcome(text: [u8], shape: Layout, outcome: Int) -> Bool {
  shape.outcomes.get(outcome) is some(named) and text.starts_with(named.name + "\n")
}

// Returns the line that says how a rules file differs from a table with this layout.
pub fn difference_line(found: Disagreement, shape: Layout) -> Text {
  proved require if found is :positions(_, first) { first < shape.position_count }
  claim never panics

  match found {
    :other_layout => "the rules are for another board, pieces or outcomes"
    :positions(count, first) => {
      differ = count.with_noun("position differs", "positions differ")
      "{differ}, and the first is {shape.position_name(shape.position_at(first))}"
    }
  }
}
