const sample = """
  turns white black
  pieces x y z
  outcomes w=win
  board
  ...*
  .##.
  ....
  """

fn readings(turn: Size, names: [Str]) -> List<Text> {
  shape = Layout.parse(sample)
  squares = names.map(name => shape.board.find_square(name) else panic("no such square"))
  atlas = Atlas.for_positions(shape, [shape.index_of(Position { turn, squares })])
  all(shape).map(measure => {
    value = measure.value(atlas, Position { turn, squares })
    "{measure.name(shape)} = {measure.value_name(shape, value)}"
  })
}

test "each kind of measure has the value that was worked out by hand" {
  found = readings(1, ["b1", "b3", "a1"])
  expected = """
    turn = black
    column(x) = b
    row(y) = 3
    edge(x) = 0
    exits(x) = 2
    open_lanes(x) = 1
    open_lanes(y) = 0
    steps(x, nearest piece) = 1
    steps(y, nearest piece) = 3
    hops(y, nearest piece) = 2
    steps(x, goal) = 4
    hops(x, goal) = 3
    lane(x, y) = blocked
    lane(x, z) = open
    lane(y, z) = absent
    color(x, y) = same
    color(x, z) = different
    columns_apart(y, z) = 1
    rows_apart(x, y) = 2
    column(x) - column(z) = 1
    row(x) - row(y) = -2
    steps(x, y) = 4
    hops(x, y) = 2
    steps(x, goal) - steps(y, goal) = 2
    hops(y, goal) - hops(z, goal) = -2
    steps(x, z) - steps(y, z) = -2
    """

  for line in expected.lines() { expect found.has(line) }
}

test "a piece blocks a lane only if it's between the ends" {
  expect readings(0, ["a1", "d1", "c1"]).has("lane(x, y) = blocked")
  expect readings(0, ["a3", "a1", "a2"]).has("lane(x, y) = blocked")
  expect readings(0, ["a3", "a1", "d2"]).has("lane(x, y) = open")
  expect readings(0, ["a1", "c1", "d1"]).has("lane(x, y) = open")
}

test "the edge is counted in squares" {
  atlas = Atlas.new(Layout.parse("turns t\npieces x\noutcomes w=win\nboard\n" + "....\n".repeat(4)))
  expect atlas.spots.map(spot => spot.edge) == [0, 0, 0, 0, 0, 1, 1, 0, 0, 1, 1, 0, 0, 0, 0, 0]
}

test "a measure is in its range, and the same with either atlas, even if the position is illegal" {
  shape = Layout.parse(sample)
  whole = Atlas.new(shape)
  for index in 0..shape.position_count by 7 {
    position = shape.position_at(index)
    partial = Atlas.for_positions(shape, [index])
    for measure in all(shape) {
      value = measure.value(whole, position)
      expect measure.range(shape).low <= value <= measure.range(shape).high
      expect measure.value(partial, position) == value
    }
  }
}

test "no two measures have the same name" {
  shape = Layout.parse(sample)
  expect Set.of(all(shape).map(measure => measure.name(shape))).size == all(shape).size
}
