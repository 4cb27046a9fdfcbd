import random
import ./layout { Layout }
import ./plain_copies
import ./tables { illegal }

test "symmetries and standard forms are those that are found the slow way" (seed: u64) {
  set_time_limit(120s)
  var rng = random.new(seed)
  shape = plain_copies.random_layout(edit rng)
  source = plain_copies.random_table(shape, edit rng)
  (found, model) = (find_symmetries(source), plain_copies.model(source))
  expect found.line(shape) == model.line

  kept = standard_forms(source, found)
  for index, standard in model.standard {
    expect found.standard(shape, index) == standard
    expect kept.cell(index) == if standard == index { source.cell(index) } else { illegal }
  }
}

test "one illegal position spoils a symmetry, in whichever part of the table it is" {
  shape = Layout.parse("turns t u v\npieces p q\noutcomes w=win\nboard\n" + "........\n".repeat(7))
  var cells = List.filled(shape.position_count, u8(0))
  expect find_symmetries(Table.of(shape, cells)).line(shape)
    == "symmetries left_right top_bottom half_turn p=q"

  cells[each(1, part_size - 1, part_size, cells.size - 2)] = illegal
  expect find_symmetries(Table.of(shape, cells)).is_empty()
}

test "one illegal position past the first batch spoils a symmetry" {
  set_time_limit(120s)
  shape = Layout.parse(
    "turns t u v\npieces p q r\noutcomes w=win\nboard\n.#......\n" + "........\n".repeat(7)
  )
  var cells = List.filled(shape.position_count, u8(0))
  cells[batch_parts * part_size + 1] = illegal
  expect find_symmetries(Table.of(shape, cells)).line(shape) == "symmetries p=q"
}
