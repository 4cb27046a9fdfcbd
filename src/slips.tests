import random
import ./chase
import ./plain_copies
import ./plain_slips
import ./samples
import ./tables { illegal }

fn expect_plain_refusals(source: Table) {
  (refusals, allowed) = (find_refusals(source), plain_slips.allowed_by(source))
  for piece in 0..source.layout.pieces.size {
    expect refusals.has(:on_wall(piece)) != allowed.has(plain_slips.kind_of((none, piece)))
    for earlier in 0..piece {
      expect refusals.has(:together(earlier, piece))
        != allowed.has(plain_slips.kind_of((earlier, piece)))
    }
  }
}

test "the chase game refuses every slip" {
  source = chase.solve(layout.parse_board(chase.meadow), each(1, 2))
  expect all(source.layout).all(slip => find_refusals(source).has(slip))
}

test "a slip is refused unless a legal position has it" (seed: u64) {
  var rng = random.new(seed)
  expect_plain_refusals(plain_slips.random_table(plain_copies.random_layout(edit rng), edit rng))
}

test "on 64 squares, a slip is refused unless a legal position has it" {
  var rng = random.new(u64(each(0..12)))
  expect_plain_refusals(plain_slips.random_table(samples.chess_sized(2), edit rng))
}

test "one legal position anywhere allows its slips, even with more pieces than are told apart" {
  set_time_limit(120s)
  (pieces, rows) = each(
    ("a", "#.*"),
    ("a", ".#*.....\n".repeat(7) + "#......#"),
    ("a b c d e f g", ".#"),
    ("a b c", "#...\n.*..\n...#"),
  )
  shape = Layout.parse("turns t\npieces {pieces}\noutcomes w=win\nboard\n{rows}")
  for legal in 0..shape.position_count {
    cells = List.filled_by(shape.position_count, index => if index == legal { 0 } else { illegal })
    expect_plain_refusals(Table.of(shape, cells))
  }
}
