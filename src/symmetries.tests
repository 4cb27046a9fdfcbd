fn square_of_three(pieces: Str) -> Layout {
  Layout.parse("turns t u\npieces {pieces}\noutcomes w=win\nboard\n...\n...\n...")
}

fn of(motions: [Motion], leaders: [Size]) -> Symmetries {
  Symmetries { motions: Motion.all.map(motion => motion == :still or motions.has(motion)), leaders }
}

fn Symmetries.standard_name(self, shape: Layout, name: Str) -> Text {
  words = name.words().map(word => "{word}")
  shape.position_name(
    shape.position_at(@standard(shape, shape.find_position(words[0], words[1..])))
  )
}

test "the line names the motions, and then the groups by their first pieces" {
  shape = square_of_three("z y x w v")
  expect Symmetries.empty(shape).line(shape) == "symmetries none"
  expect of([], [0, 1, 1, 3, 0]).line(shape) == "symmetries z=v y=x"
  expect of([:quarter_turn, :half_turn, :three_quarter_turn], [0, 1, 1, 1, 4]).line(shape)
    == "symmetries half_turn quarter_turn y=x=w"
}

test "each group is put in order by itself, and the side to move stays" {
  shape = square_of_three("z y x w v")
  expect of([], [0, 1, 1, 3, 0]).standard_name(shape, "u c3 b2 a1 b1 a2") == "u a2 a1 b2 b1 c3"
}

test "a standard form can take a motion and a swap together" {
  expect of(Motion.all, [0, 0]).standard_name(square_of_three("p q"), "t b3 c1") == "t a1 c2"
}

test "a quarter turn can be repeated" {
  turns = of([:quarter_turn, :half_turn, :three_quarter_turn], [0, 1])
  name = each("t a1 b1", "t c1 c2", "t c3 b3", "t a3 a2")
  expect turns.standard_name(square_of_three("p q"), name) == "t a1 b1"
}
