import random
import ./copies
import ./layout { Layout }
import ./packed { Scope }
import ./packing { pack }
import ./plain_copies
import ./rules { RuleList }
import ./samples { Choice, list_from }

test "only legal positions count as differences" {
  source = samples.table_from([0, 1])
  small = samples.pack_whole(source, RuleList { rules: [], otherwise: 0 })
  var cells = source.cells()
  cells[3] = illegal
  cells[7] = 2
  expect differences(small, Table.of(source.layout, cells)) == [1 << 7, 0, 0]
}

fn expect_blocks_to_agree(shape: Layout, list: RuleList, bytes: [u8; 7]) {
  atlas = Atlas.new(shape)
  tables = [5, 7].map(period => samples.striped_table(shape, bytes[..period]))
  small = samples.pack_whole(tables[0], list)
  expect differences(small, tables[0]).all(word => word == 0)
  expect differences(small, tables[1]) == differences_one_by_one(small, tables[1], atlas)
}

test "on 64 squares, checking by blocks agrees with checking one by one" (
  choices: [(Choice, Choice, u8); 4],
  bytes: [u8; 7],
) {
  set_time_limit(120s)
  shape = samples.chess_sized(2)
  expect_blocks_to_agree(shape, list_from(shape, choices), bytes)
}

test "with three pieces, checking by blocks agrees with checking one by one" {
  set_time_limit(120s)
  shape = samples.chess_sized(3)
  var rng = random.new(1)
  list = samples.random_list(shape, Atlas.new(shape), edit rng)
  expect_blocks_to_agree(shape, list, [0, 1, 3, 2, 0, 3, 1])
}

test "a file with symmetries is compared with every legal position of any table" (seed: u64) {
  set_time_limit(120s)
  var rng = random.new(seed)
  expect_true_differences(plain_copies.random_layout(edit rng), edit rng)
}

test "on 64 squares, a file with symmetries is compared with every legal position" {
  set_time_limit(120s)
  var rng = random.new(u64(each(0..6)))
  header = "turns t u\npieces p q\noutcomes w=win d=draw l=loss\nboard\n"
  expect_true_differences(Layout.parse(header + "........\n".repeat(8)), edit rng)
}

fn expect_true_differences(shape: Layout, edit rng: random.Rng) {
  (source, atlas) = (plain_copies.random_table(shape, edit rng), Atlas.new(shape))
  found = copies.find_symmetries(source)
  list = samples.random_list(shape, atlas, edit rng)
  scope = Scope { ..samples.whole_scope(shape), symmetries: found }
  small = packed.decode(pack(copies.standard_forms(source, found), atlas, scope, list).encode())
  expect differences(small, source).all(word => word == 0)

  other = plain_copies.random_table(shape, edit rng)
  differing = differences(small, other)
  for index, standard in plain_copies.model(source).standard {
    cell = other.cell(index)
    expect bits.has(differing, index)
      == (cell != illegal and cell != small.stored_outcome(atlas, standard))
  }
}
