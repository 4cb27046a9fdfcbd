fn yard() -> Board { Board.parse(["*#..", ".#.#", "..#."]) }

fn square(name: Str) -> Size { yard().find_square(name) else panic("no such square") }

test "a drawing reads back, with a1 at the bottom left" {
  expect yard().drawing() == "*#..\n.#.#\n..#.\n"
  expect square("a1") == 0 and square("d3") == 11
  expect yard().goals() == [square("a3")]
  expect yard().find_square("e1") is none and yard().find_square("a4") is none
}

test "a bad drawing is refused" {
  expect Board.parse([]) fails :too_small
  expect Board.parse(["."]) fails :too_small
  expect Board.parse(["..", "..."]) fails :ragged
  expect Board.parse([".x"]) fails :unknown_ground
}

test "a wide board's columns have longer names" {
  expect [0, 25, 26, 701, 702].map(column => column_name(column)) == ["a", "z", "aa", "zz", "aaa"]
}

test "walks go around walls, and only hops go diagonally" {
  expect yard().walks([square("a3")], :steps) == [2, 3, 12, 12, 1, 12, 12, 12, 0, 12, 12, 12]
  expect yard().walks([square("a3")], :hops) == [2, 2, 12, 4, 1, 12, 3, 12, 0, 12, 4, 4]
  expect yard().walks([square("b2")], :hops).all(length => length == 12)
  expect yard().walks([], :hops).all(length => length == 12)
}

test "a wall blocks a lane" {
  expect yard().lane(square("a1"), square("a3")) == :open
  expect yard().lane(square("d3"), square("c3")) == :open
  expect yard().lane(square("a3"), square("d3")) == :blocked
  expect yard().lane(square("d3"), square("d1")) == :blocked
  expect yard().lane(square("d1"), square("a2")) == :absent
  expect yard().lane(square("a1"), square("a1")) == :absent
}
