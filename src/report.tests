import random
import ./samples

// Asks for every few positions by name, as `probe` does.
fn expect_true_answers(source: Table, step: Int) {
  (shape, atlas) = (source.layout, Atlas.new(source.layout))
  var rng = random.new(1)
  file = packed.pack(source, atlas, samples.random_list(shape, atlas, edit rng)).encode()
  small = packed.decode(file)
  for index in 0..shape.position_count by step {
    if source.cell(index) == illegal { continue }
    words = shape.position_name(shape.position_at(index)).words().map(word => "{word}")
    answer = explanation(small, words[0], words[1..])
    expect answer.lines()[0] == shape.outcome_name(source.cell(index))
  }
}

test "probe gives the table's outcome on 64 squares" {
  expect_true_answers(samples.striped_table(samples.chess_sized(2), [0, 1, 3, 2, 0]), 97)
}

test "probe gives it for a piece that's alone, on a board with long names" {
  rows = "{".".repeat(27)}*\n".repeat(11)
  shape = layout.Layout.parse("turns a b\npieces x\noutcomes w=win d=draw l=loss\nboard\n{rows}")
  expect_true_answers(samples.random_table(shape, 1), 7)
}
