import random
import ./measures
import ./rules { Relation, Rule, Test }
import ./samples

data Choice { measure: u8, relation: Relation, value: u8 }

fn list_from(shape: Layout, choices: [(Choice, Choice, u8)]) -> RuleList {
  known = measures.all(shape)
  rules = choices.map(((first, second, outcome)) => {
    tests = [first, second].map(choice => {
      measure = known[choice.measure % known.size]
      range = measure.range(shape)
      value = range.low + choice.value % (range.high - range.low + 1)
      Test { measure, relation: choice.relation, value }
    })

    Rule { tests, outcome: outcome % 3 }
  })

  RuleList { rules, otherwise: 1 }
}

fn sample_file() -> List<u8> {
  source = samples.yard()
  choice = Choice { measure: 5, relation: :at_most, value: 1 }
  list = list_from(source.layout, [(choice, Choice { ..choice, measure: 13 }, 0)])
  pack(source, Atlas.new(source.layout), list).encode()
}

test "any rules, once packed, saved and read, give every legal position's outcome" (
  bytes: List<u8>,
  choices: List<(Choice, Choice, u8)>,
) {
  source = samples.table_from(bytes)
  atlas = Atlas.new(source.layout)
  restored = decode(pack(source, atlas, list_from(source.layout, choices)).encode())
  for index, cell in source.cells() {
    expect cell == illegal or restored.outcome(atlas, index) == cell
  }

  expect restored.exceptions.all(exception => source.cell(exception.index) != illegal)
}

test "only legal positions count as differences" {
  source = samples.table_from([0, 1])
  small = pack(source, Atlas.new(source.layout), RuleList { rules: [], otherwise: 0 })
  var cells = source.cells()
  cells[3] = illegal
  cells[7] = 2
  expect small.differences(Table.of(source.layout, cells)) == [1 << 7, 0, 0]
}

test "a file that's cut short, or has any byte changed, is refused" {
  file = sample_file()
  for at in 0..file.size {
    var damaged = copy file
    damaged[at] ^= 1 << (at % 8)
    expect decode(damaged) fails Invalid { .. }
    expect decode(file[..at]) fails Invalid { .. }
  }
}

fn with_checksum(contents: [u8]) -> List<u8> { contents + crc.crc32(0, contents).le_bytes() }

test "another version is refused" {
  expect decode(with_checksum(concat([magic, [2]]))) fails Invalid {
    message: "the file is in version 2 of the format",
  }
}

test "damage behind a good checksum is refused, or gives a file that can be used" {
  file = sample_file()
  for at in 0..file.size - checksum_size {
    for byte in [u8(0), 1, '#', 127, 255] {
      var damaged = copy file[..file.size - checksum_size]
      damaged[at] = byte
      small = decode(with_checksum(damaged)) catch _ { continue }
      atlas = Atlas.for_positions(small.layout, [0])
      expect small.outcome(atlas, 0) < small.layout.outcomes.size
      expect small.list.text(small.layout).ends_with("otherwise\n")
    }
  }
}

fn expect_plain_answers(shape: Layout, list: RuleList, bytes: [u8; 7]) {
  atlas = Atlas.new(shape)
  tables = [5, 7].map(period => samples.striped_table(shape, bytes[..period]))
  small = pack(tables[0], atlas, list)
  expect small == plain_pack(tables[0], atlas, list)
  expect small.differences(tables[0]).all(word => word == 0)
  expect small.differences(tables[1]) == small.plain_differences(tables[1], atlas)
}

test "on 64 squares, packing and checking agree with the plain versions" (
  choices: [(Choice, Choice, u8); 4],
  bytes: [u8; 7],
) {
  set_time_limit(120s)
  shape = samples.chess_sized(2)
  expect_plain_answers(shape, list_from(shape, choices), bytes)
}

test "they agree with three pieces too" {
  set_time_limit(120s)
  shape = samples.chess_sized(3)
  var rng = random.new(1)
  list = samples.random_list(shape, Atlas.new(shape), edit rng)
  expect_plain_answers(shape, list, [0, 1, 3, 2, 0, 3, 1])
}
