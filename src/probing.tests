import random
import ./atlas { Atlas }
import ./plain_copies
import ./plain_slips
import ./samples

fn text_for(small: Packed, index: Size) -> Text {
  words = small.layout.position_name(small.layout.position_at(index)).words().map(word => "{word}")
  probe(small, words[0], words[1..]).text
}

fn refusal(small: Packed, index: Size) -> Text? {
  _ = text_for(small, index) catch e { return e.message }
  none
}

// Asks for every few positions by name, as `probe` does.
fn expect_true_answers(source: Table, step: Int) {
  (shape, atlas) = (source.layout, Atlas.new(source.layout))
  var rng = random.new(1)
  file = samples.pack_whole(source, samples.random_list(shape, atlas, edit rng)).encode()
  small = packed.decode(file)
  for index in 0..shape.position_count by step {
    if source.cell(index) == illegal { continue }
    expect text_for(small, index).lines()[0] == shape.outcome_name(source.cell(index))
  }
}

test "probe gives the table's outcome on 64 squares" {
  expect_true_answers(samples.striped_table(samples.chess_sized(2), [0, 1, 3, 2, 0]), 97)
}

test "probe gives the table's outcome for a piece that's alone, on a board with long names" {
  rows = "{".".repeat(27)}*\n".repeat(11)
  shape = layout.Layout.parse("turns a b\npieces x\noutcomes w=win d=draw l=loss\nboard\n{rows}")
  expect_true_answers(samples.random_table(shape, 1), 7)
}

test "with symmetry, probe answers as it does for the standard form, and names that" (seed: u64) {
  set_time_limit(120s)
  var rng = random.new(seed)
  shape = plain_copies.random_layout(edit rng)
  source = plain_copies.random_table(shape, edit rng)
  small = packed.decode(shrink.shrink(source, 3, uses_symmetry: true).file)
  allowed = plain_slips.allowed_by(source)
  for index, standard in plain_copies.model(source).standard {
    if plain_slips.complaint(shape, allowed, index) is some(message) {
      expect refusal(small, index) == message
      continue
    }

    (answer, usual) = (text_for(small, index), text_for(small, standard))
    form = if standard == index {
      ""
    } else {
      "as {shape.position_name(shape.position_at(standard))}\n"
    }

    expect usual.lines().size == 2 and answer == usual + form
    expect source.cell(index) == illegal
      or answer.lines()[0] == shape.outcome_name(source.cell(index))
  }
}

test "probe refuses just the slips that no legal position has, and names the first" (seed: u64) {
  set_time_limit(120s)
  var rng = random.new(seed)
  shape = plain_copies.random_layout(edit rng)
  source = plain_slips.random_table(shape, edit rng)
  small = packed.decode(shrink.shrink(source, 0).file)
  allowed = plain_slips.allowed_by(source)
  for index, cell in source.cells() {
    expect refusal(small, index) == plain_slips.complaint(shape, allowed, index)
    expect cell == illegal or text_for(small, index).lines()[0] == shape.outcome_name(cell)
  }
}

// Expects `check` to report the legal positions for which `probe` doesn't print the table's
// outcome.
fn expect_check_to_match_probe(small: Packed, source: Table) {
  shape = source.layout
  failing = List.filled_by(shape.position_count, index => Size(index)).filter(index => {
    source.cell(index) != illegal
      and (refusal(small, index) is not none
        or text_for(small, index).lines()[0] != shape.outcome_name(source.cell(index)))
  })

  count = failing.size.with_noun("position differs", "positions differ")
  first = failing.first().map(index => shape.position_name(shape.position_at(index)))
  line = checking.compare(small, source).map(found => report.difference_line(found, shape))
  expect line == first.map(name => "{count}, and the first is {name}")
}

// Changes a few entries, half of them to what the file has stored, which `probe` may still refuse.
fn corrected(source: Table, small: Packed, edit rng: random.Rng) -> Table {
  (shape, atlas) = (source.layout, Atlas.new(source.layout))
  var cells = source.cells()
  for _ in 0..rng.below(12) {
    index = rng.below(shape.position_count)
    stored = small.stored_outcome(atlas, small.scope.symmetries.standard(shape, index))
    cells[index] = [stored, stored, u8(rng.below(3)), illegal][rng.below(4)]
  }

  Table.of(shape, cells)
}

test "check reports just what probe gets wrong or refuses, in a table that has changed" (
  seed: u64,
  uses_symmetry: Bool,
) {
  set_time_limit(120s)
  var rng = random.new(seed)
  source = plain_slips.random_table(plain_copies.random_layout(edit rng), edit rng)
  small = shrink.shrink(source, 0, uses_symmetry).small
  expect_check_to_match_probe(small, corrected(source, small, edit rng))
}
