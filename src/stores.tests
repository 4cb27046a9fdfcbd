import ./samples
import ./tables { illegal }

// Its first `legal` positions are the legal ones.
fn table_with(shape: Layout, legal: Int) -> Table {
  cells = List.filled_by(shape.position_count, index => if index < legal { 0 } else { illegal })
  Table.of(shape, cells)
}

test "legal positions are listed up to one in 8, or one in 80 if columns can be computed" {
  (shape, most, otherwise) = each(
    (samples.open_layout(4, 4, 2, turns: 1), 256 / 8, Store.stored),
    (samples.open_layout(8, 8, 1, turns: 1), 64 / 8, Store.stored),
    (samples.open_layout(8, 8, 2, turns: 1), 4096 / 80, Store.computed(false)),
  )

  expect choose(table_with(shape, most)) == :listed
  expect choose(table_with(shape, most + 1)) == otherwise
}

test "computed columns have profiles only with three pieces and over four outcomes" {
  (pieces, last, has_profiles) =
    each(("p q r", "e=e", true), ("p q r", "", false), ("p q", "e=e", false))
  rows = "........\n".repeat(8)
  shape = Layout.parse("turns t\npieces {pieces}\noutcomes a=a b=b c=c d=d {last}\nboard\n{rows}")
  expect choose(table_with(shape, shape.position_count)) == :computed(has_profiles)
}
