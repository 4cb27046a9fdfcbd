import ./board { Board }
import ./chase
import ./samples
import ./tables { illegal }

// Compares every vector and count with the plain version, which tests one position at a time.
fn expect_plain_answers(source: Table, is_in_set: fn(Int) -> Bool, store: Store = :stored) {
  atlas = Atlas.new(source.layout)
  features = Features.new(source, atlas, store, 2048)

  size = if features.roster is :listed(indexes) {
    indexes.size
  } else {
    source.layout.position_count
  }

  members = List.filled_by(size, bit => {
    u8(Int(source.cell(features.roster.index(bit)) != illegal and is_in_set(bit)))
  })

  dense = bits.select(members, member => member == 1)
  set = bits.sparse(dense.size, word => dense[word])
  positions = List
    .filled_by(
      members.size,
      index => (index, source.layout.position_at(features.roster.index(index))),
    )
    .filter(((index, _)) => members[index] == 1)
  totals = features.totals(set)
  for at, feature in features.all {
    expected = positions.filter(((_, position)) => feature.test.passes(atlas, position))
    narrowed = features.narrow(set, at)
    var found = List<Int>()
    for chunk in narrowed { chunk.each_index(index => found.push(index)) }
    expect found == expected.map(((index, _)) => index)
    expect feature.count(totals) == expected.size and bits.count(narrowed) == expected.size
    expect bits.count(features.narrow(set, at, true)) == positions.size - expected.size

    range = feature.test.measure.range(source.layout)
    expect range.low <= feature.test.value <= range.high
  }
}

test "stored columns and their counts agree with the tests, on all of a table or a part" {
  set_time_limit(120s)
  step = each(1, 97)
  expect_plain_answers(samples.yard(), index => index % step == 0)
}

test "stored columns agree with the tests for three pieces, a walled-off corner or pieces on walls" {
  set_time_limit(120s)
  expect_plain_answers(chase.solve(Board.parse(["*..#.", "...##"]), 2), index => index % 3 == 0)
  expect_plain_answers(samples.table_from([0]), _ => true)
}

test "stored columns agree with the tests on the smallest board, and across jobs" {
  set_time_limit(120s)
  expect_plain_answers(chase.solve(Board.parse([".."]), 1), _ => true)
  wide = chase.solve(Board.parse(List.filled(8, "*...........")), 1)
  expect wide.layout.position_count > stored.rows_per_job * bits.word_bits
  expect_plain_answers(wide, index => index % 101 == 0)
}

test "stored columns agree with the tests when words line up with the board, and share rows" {
  set_time_limit(120s)
  source = chase.solve(Board.parse(["*...", ".#.."]), 3)
  expect_plain_answers(source, index => index % 5 == 0)
}

test "listed columns agree with the tests, with several pages of profiles or several jobs for one" {
  set_time_limit(120s)
  (shape, step) =
    each((samples.open_layout(3, 2, 5, turns: 2), 70), (samples.open_layout(9, 8, 2, turns: 16), 9))
  cells = List.filled_by(shape.position_count, index => if index % step == 0 { 0 } else { illegal })
  source = Table.of(shape, cells)
  expect stores.choose(source) == :listed
  expect_plain_answers(source, bit => bit % 7 < 2, :listed)
}
