type OutcomeCount = Int where 1 <= it <= 6

// It has 2^48 positions, which is the most that a layout can.
fn shape(outcomes: OutcomeCount) -> Layout {
  names = ["a=a", "b=b", "c=c", "d=d", "e=e", "f=f"][..outcomes].join(" ")
  Layout.parse(
    "turns t\npieces a b c d e f g h\noutcomes {names}\nboard\n" + "........\n".repeat(8)
  )
}

fn written(list: [Exception], outcomes: OutcomeCount) -> List<u8> { encode(list, shape(outcomes)) }

fn read_all(bytes: [u8], outcomes: OutcomeCount) -> List<Exception> {
  decode(bytes, shape(outcomes))
}

fn expect_round_trip(list: [Exception], outcomes: OutcomeCount) {
  gaps = Gaps.of(list)
  bytes = written(list, outcomes)
  expect read_all(bytes, outcomes) == list
  expect gaps.table_size(shape(outcomes)) == bytes.size
}

test "an exception changes the outcome of its own position, and no other" {
  list = [Exception.of(2, right: 2, ruled: 1), Exception.of(3, right: 0, ruled: 1)]
  expect list == [Exception { index: 2, rank: 1 }, Exception { index: 3, rank: 0 }]
  expect [correct(list, 0, 0), correct(list, 2, 1), correct(list, 3, 1), correct(list, 4, 1)]
    == [0, 2, 0, 1]
}

test "an exception table has the bytes that were worked out by hand" {
  // With a shift of 1, a gap of 5 is 001 and then 1 and 0, and a gap of 1 is 1 and then 1.
  list = [Exception { index: 5, rank: 1 }, Exception { index: 7, rank: 0 }]
  expect written(list, 3) == [2, 1, 0b11_1_01_100, 0]
  expect written([], 1) == [0, 0]
}

test "a table reads back, and is the size that its gaps say" (
  steps: List<(u32, u8)>,
  outcomes: OutcomeCount,
) {
  var list = List<Exception>(), next_index = 0
  for (bits, choice) in if outcomes > 1 { steps[..] } else { [] } {
    index = next_index + (Int(bits) >> (choice % 33))
    list.push(Exception { index, rank: u8(choice % (outcomes - 1)) })
    next_index = index + 1
  }

  expect_round_trip(list, outcomes)
}

test "gaps of every width read back, and so do counts that take a second byte" {
  for width in 1..=max_width {
    last = Exception { index: (1 << width) - 1, rank: 1 }
    expect_round_trip([last], 3)
    expect_round_trip([Exception { index: 0, rank: 0 }, last], 3)
  }

  expect_round_trip(List.filled_by(each(127, 128), index => Exception { index, rank: 0 }), 2)
}

test "a table that's cut short, too long or out of range is refused" {
  bytes = written([Exception { index: 500, rank: 2 }, Exception { index: 9000, rank: 0 }], 4)
  for size in 0..bytes.size { expect read_all(bytes[..size], 4) fails cursor.Error { .. } }
  expect read_all(bytes + [0], 4) fails Invalid { .. }
  expect read_all([0, 49], 4) fails Invalid { .. }
  expect read_all([1, 0, 0b11_1], 4) fails Invalid { .. }
  expect read_all([1, 0, 0b1], 1) fails Invalid { .. }
  beyond = [Exception { index: 7, rank: 0 }, Exception { index: 1 << 48, rank: 0 }]
  expect read_all(written(beyond, 2), 2) fails Invalid { .. }
}
