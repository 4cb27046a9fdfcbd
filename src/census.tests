import ./samples

fn expect_plain_counts(shape: Layout, set: [Chunk]) {
  atlas = Atlas.new(shape)
  known = Columns.new(shape, atlas)
  var totals = List.filled(known.size + spare_totals, i32(0)), expected = copy totals
  counter = Census.new(shape, atlas, known)
  counter.add_turns(set, edit totals)
  counter.add_counts(Crowding.new(atlas).value, set, edit totals)

  positions = samples.indexes(set).map(index => shape.position_at(index))
  for window in known.groups.flat_map(group => group.windows) {
    values = positions.map(position => window.measure.value(atlas, position))
    for k in 0..window.size {
      expected[window.first + k] = i32(values.count(v => v <= window.low + k))
    }
  }

  expect totals == expected
}

test "the census's counts are those of measuring each position, with any number of pieces" {
  set_time_limit(120s)
  shape = samples.chess_sized(each(2, 3, 4, 5))
  expect_plain_counts(shape, samples.crowded_set(shape, each(0, 1, 150), 1))
}

test "the census counts rightly on a maze, a single row and a single column, and in full batches" {
  set_time_limit(120s)
  rows = each(
    "*...............\n###############.\n................\n.###############",
    ".".repeat(64),
    ".\n".repeat(64),
  )

  shape = Layout.parse("turns t\npieces a b c\noutcomes w=win\nboard\n{rows}")
  expect_plain_counts(shape, samples.crowded_set(shape, 100, 2))
  expect_plain_counts(shape, bits.sparse(batch_words + 30, _ => u64.max_value()))
}
