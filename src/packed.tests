import random
import ./copies
import ./packing { pack }
import ./plain_copies
import ./rules { Relation, Rule, Test }
import ./samples { Choice, list_from }

fn sample_file() -> List<u8> {
  source = samples.yard()
  choice = Choice { measure: 5, relation: :at_most, value: 1 }
  list = list_from(source.layout, [(choice, Choice { ..choice, measure: 13 }, 0)])
  pack(source, Atlas.new(source.layout), list).encode()
}

test "only legal positions count as differences" {
  source = samples.table_from([0, 1])
  small = pack(source, Atlas.new(source.layout), RuleList { rules: [], otherwise: 0 })
  var cells = source.cells()
  cells[3] = illegal
  cells[7] = 2
  expect small.differences(Table.of(source.layout, cells)) == [1 << 7, 0, 0]
}

test "a file that's cut short, or has any byte changed, is refused" {
  file = each(sample_file(), mirrored_file([mirror, 0, 0]), refusing_file())
  for at in 0..file.size {
    var damaged = copy file
    damaged[at] ^= 1 << (at % 8)
    expect decode(damaged) fails Invalid { .. }
    expect decode(file[..at]) fails Invalid { .. }
  }
}

fn with_checksum(contents: [u8]) -> List<u8> { contents + crc.crc32(0, contents).le_bytes() }

test "another version is refused" {
  expect decode(with_checksum(concat([magic, [5]]))) fails Invalid {
    message: "the file is in version 5 of the format",
  }
}

test "damage behind a good checksum is refused, or gives a file that can be used" {
  file = each(sample_file(), mirrored_file([mirror, 0, 0]), refusing_file())
  for at in 0..file.size - checksum_size {
    for byte in [u8(0), 1, '#', 127, 255] {
      var damaged = copy file[..file.size - checksum_size]
      damaged[at] = byte
      small = decode(with_checksum(damaged)) catch _ { continue }
      atlas = Atlas.for_positions(small.layout, [0])
      expect small.stored_outcome(atlas, 0) < small.layout.outcomes.size
      expect small.symmetries.standard(small.layout, 1) <= 1
      expect small.list.text(small.layout).ends_with("otherwise\n")
    }
  }
}

fn expect_plain_answers(shape: Layout, list: RuleList, bytes: [u8; 7]) {
  atlas = Atlas.new(shape)
  tables = [5, 7].map(period => samples.striped_table(shape, bytes[..period]))
  small = pack(tables[0], atlas, list)
  expect small.differences(tables[0]).all(word => word == 0)
  expect small.differences(tables[1]) == small.plain_differences(tables[1], atlas)
}

test "on 64 squares, checking by blocks agrees with checking one by one" (
  choices: [(Choice, Choice, u8); 4],
  bytes: [u8; 7],
) {
  set_time_limit(120s)
  shape = samples.chess_sized(2)
  expect_plain_answers(shape, list_from(shape, choices), bytes)
}

test "with three pieces, checking by blocks agrees with checking one by one" {
  set_time_limit(120s)
  shape = samples.chess_sized(3)
  var rng = random.new(1)
  list = samples.random_list(shape, Atlas.new(shape), edit rng)
  expect_plain_answers(shape, list, [0, 1, 3, 2, 0, 3, 1])
}

// The bits of `still` and `left_right`.
const mirror: u8 = 0b11

// Returns a file for two pieces that has these symmetries, no rules, and one exception.
fn mirrored_file(record: [u8], rows: Str = "...\n...", exception: Size = 1) -> List<u8> {
  shape = Layout.parse("turns t\npieces p q\noutcomes w=win d=draw\nboard\n{rows}")
  var file = concat([magic, [2]])
  cursor.put_length_prefixed(edit file, shape.header())
  cursor.put_length_prefixed(edit file, record)
  file.push(0)
  with_checksum(file + exceptions.encode([Exception { index: exception, rank: 0 }], shape))
}

fn damage(file: [u8]) -> Text {
  _ = decode(file) catch e {
    return e.message.strip_prefix("the file is damaged, since ") else ""
  }

  "none"
}

test "a file with symmetries reads back, and is written the same" {
  file = mirrored_file([mirror, 0, 0])
  small = decode(file)
  expect small.symmetries.line(small.layout) == "symmetries left_right p=q"
  expect small.encode() == file
}

fn refusing_file() -> List<u8> {
  decode(mirrored_file([mirror, 0, 0])).with_refusals(Refusals { mask: 0xff22 }).encode()
}

test "refusals take two bytes and read back, and an old file has none" (mask: u16) {
  file = each(sample_file(), mirrored_file([mirror, 0, 0]))
  expect file[magic.size] <= 2 and decode(file).refusals.is_empty()

  small = decode(file).with_refusals(Refusals { mask })
  expect decode(small.encode()) == small
  expect small.encode().size == file.size + if mask == 0 { 0 } else { 2 }
}

test "a motion that the board doesn't allow is damage" {
  (motions, rows) = each(
    (mirror, ".\n."),
    (0b101, ".."),
    (0b1001, ".."),
    (0b100_0001, "...\n..."),
    (mirror, "#.."),
    (mirror, "#.*"),
  )
  expect damage(mirrored_file([motions, 0, 1], rows))
    == "it records a motion that its board doesn't allow"
}

test "so is a piece that the file lacks" {
  record: List<u8> = each([], [mirror, 0], [mirror, 0, 1, 1])
  expect damage(mirrored_file(record)) == "it records pieces that aren't its own"
  expect damage(mirrored_file([mirror, 0, 2])) == "it records groups that its pieces can't make"
}

test "so are two mirrors without a half turn, and an exception for a copy" {
  expect damage(mirrored_file([0b111, 0, 1]))
    == "it records motions without all that they combine into"
  expect damage(mirrored_file([mirror, 0, 0], exception: 6))
    == "an exception isn't for a standard form"
}

test "a file with symmetries is compared with every legal position of any table" (seed: u64) {
  set_time_limit(120s)
  var rng = random.new(seed)
  expect_true_differences(plain_copies.random_layout(edit rng), edit rng)
}

test "it is on 64 squares too" {
  set_time_limit(120s)
  var rng = random.new(u64(each(0..6)))
  header = "turns t u\npieces p q\noutcomes w=win d=draw l=loss\nboard\n"
  expect_true_differences(Layout.parse(header + "........\n".repeat(8)), edit rng)
}

fn expect_true_differences(shape: Layout, edit rng: random.Rng) {
  (source, atlas) = (plain_copies.random_table(shape, edit rng), Atlas.new(shape))
  found = copies.find_symmetries(source)
  list = samples.random_list(shape, atlas, edit rng)
  small =
    decode(pack(copies.standard_forms(source, found), atlas, list).with_symmetries(found).encode())
  expect small.differences(source).all(word => word == 0)

  other = plain_copies.random_table(shape, edit rng)
  differing = small.differences(other)
  for index, standard in plain_copies.model(source).standard {
    cell = other.cell(index)
    expect bits.has(differing, index)
      == (cell != illegal and cell != small.stored_outcome(atlas, standard))
  }
}
