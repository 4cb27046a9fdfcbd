import random
import ./layout { Layout }
import ./rules { Rule, Test }
import ./samples { Choice, list_from }

test "any rules, once packed, saved and read, give every legal position's outcome" (
  bytes: List<u8>,
  choices: List<(Choice, Choice, u8)>,
) {
  source = samples.table_from(bytes)
  atlas = Atlas.new(source.layout)
  restored = packed.decode(samples.pack_whole(source, list_from(source.layout, choices)).encode())
  for index, cell in source.cells() {
    expect cell == illegal or restored.stored_outcome(atlas, index) == cell
  }

  expect restored.exceptions.all(exception => source.cell(exception.index) != illegal)
}

test "only legal positions that the rules get wrong are exceptions" {
  source = Table.of(samples.open_layout(5, 1, 1, turns: 1), [0, illegal, 2, 0, 1])
  rule = Rule { tests: [Test { measure: :column(0), relation: :at_least, value: 2 }], outcome: 1 }
  small = samples.pack_whole(source, RuleList { rules: [rule], otherwise: 0 })
  expect small.exceptions == [Exception { index: 2, rank: 1 }, Exception { index: 3, rank: 0 }]
}

fn expect_blocks_to_agree(shape: Layout, list: RuleList, stripe: [u8; 5]) {
  (source, atlas) = (samples.striped_table(shape, stripe), Atlas.new(shape))
  blocks = List.filled_by(shape.position_count / block_size, block => Size(block))
  needed = blocks.flat_map(block => exceptions_one_by_one(source, atlas, list, block))
  expect samples.pack_whole(source, list)
    == Packed.new(shape, samples.whole_scope(shape), list, needed)
}

test "on 64 squares, packing by blocks agrees with packing one by one" (
  choices: [(Choice, Choice, u8); 4],
  stripe: [u8; 5],
) {
  set_time_limit(120s)
  shape = samples.chess_sized(2)
  expect_blocks_to_agree(shape, list_from(shape, choices), stripe)
}

test "with three pieces, packing by blocks agrees with packing one by one" {
  set_time_limit(120s)
  shape = samples.chess_sized(3)
  var rng = random.new(1)
  list = samples.random_list(shape, Atlas.new(shape), edit rng)
  expect_blocks_to_agree(shape, list, [0, 1, 3, 2, 0])
}
