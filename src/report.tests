import crc
import cursor
import random
import tasks
import ./exceptions { Exception }
import ./measures { Range }
import ./plain_copies
import ./plain_slips
import ./rules { Codec, Relation, Rule, RuleList, Test }
import ./samples
import ./search { Attempt, Plan }

fn probe(small: Packed, index: Size) -> Text {
  words = small.layout.position_name(small.layout.position_at(index)).words().map(word => "{word}")
  explanation(small, words[0], words[1..])
}

fn refusal(small: Packed, index: Size) -> Text? {
  _ = probe(small, index) catch e { return e.message }
  none
}

// Asks for every few positions by name, as `probe` does.
fn expect_true_answers(source: Table, step: Int) {
  (shape, atlas) = (source.layout, Atlas.new(source.layout))
  var rng = random.new(1)
  file = samples.pack_whole(source, samples.random_list(shape, atlas, edit rng)).encode()
  small = packed.decode(file)
  for index in 0..shape.position_count by step {
    if source.cell(index) == illegal { continue }
    expect probe(small, index).lines()[0] == shape.outcome_name(source.cell(index))
  }
}

test "probe gives the table's outcome on 64 squares" {
  expect_true_answers(samples.striped_table(samples.chess_sized(2), [0, 1, 3, 2, 0]), 97)
}

test "probe gives it for a piece that's alone, on a board with long names" {
  rows = "{".".repeat(27)}*\n".repeat(11)
  shape = layout.Layout.parse("turns a b\npieces x\noutcomes w=win d=draw l=loss\nboard\n{rows}")
  expect_true_answers(samples.random_table(shape, 1), 7)
}

test "with symmetry, probe answers as it does for the standard form, and names that" (seed: u64) {
  set_time_limit(120s)
  var rng = random.new(seed)
  shape = plain_copies.random_layout(edit rng)
  source = plain_copies.random_table(shape, edit rng)
  small = packed.decode(shrink.shrink(source, 3, uses_symmetry: true).file)
  allowed = plain_slips.allowed_by(source)
  for index, standard in plain_copies.model(source).standard {
    if plain_slips.complaint(shape, allowed, index) is some(message) {
      expect refusal(small, index) == message
      continue
    }

    (answer, usual) = (probe(small, index), probe(small, standard))
    form = if standard == index {
      ""
    } else {
      "as {shape.position_name(shape.position_at(standard))}\n"
    }

    expect usual.lines().size == 2 and answer == usual + form
    expect source.cell(index) == illegal
      or answer.lines()[0] == shape.outcome_name(source.cell(index))
  }
}

test "probe refuses just the slips that no legal position has, and names the first" (seed: u64) {
  set_time_limit(120s)
  var rng = random.new(seed)
  shape = plain_copies.random_layout(edit rng)
  source = plain_slips.random_table(shape, edit rng)
  small = packed.decode(shrink.shrink(source, 0).file)
  allowed = plain_slips.allowed_by(source)
  for index, cell in source.cells() {
    expect refusal(small, index) == plain_slips.complaint(shape, allowed, index)
    expect cell == illegal or probe(small, index).lines()[0] == shape.outcome_name(cell)
  }
}

// Expects `check` to report the legal positions for which `probe` doesn't print the table's
// outcome.
fn expect_check_to_match_probe(small: Packed, source: Table) {
  shape = source.layout
  failing = List.filled_by(shape.position_count, index => Size(index)).filter(index => {
    source.cell(index) != illegal
      and (refusal(small, index) is not none
        or probe(small, index).lines()[0] != shape.outcome_name(source.cell(index)))
  })

  count = failing.size.with_noun("position differs", "positions differ")
  first = failing.first().map(index => shape.position_name(shape.position_at(index)))
  line = checking.compare(small, source).map(found => difference_line(found, shape))
  expect line == first.map(name => "{count}, and the first is {name}")
}

// Changes a few entries, half of them to what the file has stored, which `probe` may still refuse.
fn corrected(source: Table, small: Packed, edit rng: random.Rng) -> Table {
  (shape, atlas) = (source.layout, Atlas.new(source.layout))
  var cells = source.cells()
  for _ in 0..rng.below(12) {
    index = rng.below(shape.position_count)
    stored = small.stored_outcome(atlas, small.scope.symmetries.standard(shape, index))
    cells[index] = [stored, stored, u8(rng.below(3)), illegal][rng.below(4)]
  }

  Table.of(shape, cells)
}

test "check reports just what probe gets wrong or refuses, in a table that has changed" (
  seed: u64,
  uses_symmetry: Bool,
) {
  set_time_limit(120s)
  var rng = random.new(seed)
  source = plain_slips.random_table(plain_copies.random_layout(edit rng), edit rng)
  small = shrink.shrink(source, 0, uses_symmetry).small
  expect_check_to_match_probe(small, corrected(source, small, edit rng))
}

// Reads a rules file that was made with no table, as one for a huge board can be.
fn crafted(shape: Layout, list: RuleList, indexes: [Size]) -> Packed {
  var file = concat(["ENDR", [u8(1)]])
  cursor.put_length_prefixed(edit file, shape.header())
  Codec.new(shape).write(list, edit file)
  file.extend(exceptions.encode(indexes.map(index => Exception { index, rank: 0 }), shape))
  file.put_le32(crc.crc32(0, file))
  packed.decode(file)
}

fn open_board(width: Int, height: Int, pieces: Int) -> Layout {
  names = List.filled_by(pieces, piece => "p{piece}").join(" ")
  rows = "{".".repeat(width)}\n".repeat(height)
  Layout.parse("turns t\npieces {names}\noutcomes w=win d=draw l=loss\nboard\n{rows}")
}

// Allows memory in proportion to a file's size.
fn limits_for(small: Packed) -> tasks.Limits {
  tasks.Limits { memory: (1 << 20) + 512 * small.encode().size }
}

test "one exception on a board of 100 by 100 is listed in little memory" {
  small = crafted(open_board(100, 100, 2), RuleList { rules: [], otherwise: 0 }, [1])
  expect tasks.isolated(limits: limits_for(small), () => exception_lines(small))
    == "t a1 b1: draw\n"
}

// Returns rules that ask about any of a layout's measures, and exceptions all over its board.
fn random_file(shape: Layout, edit rng: random.Rng) -> Packed {
  known = measures.all(shape)
  rules = List.filled_by(rng.below(8), _ => {
    measure = known[rng.below(known.size)]
    Range { low, high } = measure.range(shape)
    value = low + rng.below(high - low + 1)
    test = Test { measure, relation: Relation.all[rng.below(4)], value }
    Rule { tests: [test], outcome: u8(rng.below(3)) }
  })

  var indexes = List.filled_by(rng.below(150), _ => Size(rng.below(shape.position_count)))
  indexes.sort()
  indexes.dedup()
  crafted(shape, RuleList { rules, otherwise: 0 }, indexes)
}

test "show and probe agree, in memory that's in proportion to the file, on any board" (seed: u64) {
  set_time_limit(120s)
  var rng = random.new(seed)
  width = [1, 2, 1 + rng.below(60), 900][rng.below(4)]
  shape = open_board(width, 900 / width, 1 + rng.below(4))
  small = random_file(shape, edit rng)
  tasks.isolated(limits: limits_for(small), () => {
    expect overview(small).starts_with(shape.header())
    listing = exception_lines(small)
    expect listing.lines().size == small.exceptions.size
    for line in listing.lines().last_items(3) {
      words = line.replace(":", "").words().map(word => "{word}")
      answer = explanation(small, words[0], words[1..words.size - 1])
      expect answer.starts_with("{words[words.size - 1]}\nan exception to ")
    }
  })
}

test "the line about the limit keeps its words for one list, and has commas in a large limit" {
  shape = open_board(2, 1, 1)
  test = Test { measure: measures.all(shape)[0], relation: Relation.all[0], value: 0 }
  attempts = [999, 1000].map(count => Attempt {
    plan: Plan { otherwise: 0, breadth: 1 },
    list: RuleList { rules: List.filled(count, Rule { tests: [test], outcome: 1 }), otherwise: 0 },
    exception_count: 1,
    size: 0,
  })

  small = crafted(shape, RuleList { rules: [], otherwise: 0 }, [1])
  expect limit_notice(Shrunk { attempts, small, file: small.encode(), standard_count: 2 }, 1000)
    == "1 of 2 lists reached the limit of 1,000 rules, so a higher --max-rules may give a smaller file"
}
