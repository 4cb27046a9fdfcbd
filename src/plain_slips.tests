// Slips the slow way, by NOTES.md's words. It shares none of the program's code for them.
import random
import ./layout { Layout }
import ./tables { Table, illegal }

// Returns a position's slips, in order. Each is a pair of pieces, and a piece that's on a wall is
// paired with none.
pub fn slips_at(shape: Layout, index: Size) -> List<(Size?, Size)> {
  squares = shape.position_at(index).squares
  var found = List<(Size?, Size)>()
  for piece, square in squares {
    if shape.board.ground[square] == :wall { found.push((none, piece)) }
    for earlier, other in squares[..piece] {
      if other == square { found.push((earlier, piece)) }
    }
  }

  found
}

// The fifth piece and any later ones count as one.
pub fn kind_of(slip: (Size?, Size)) -> Text {
  match slip.0 {
    some(earlier) => "{min(earlier, 4)} and {min(slip.1, 4)}"
    none => "{min(slip.1, 4)} on a wall"
  }
}

// Those five can each be on a wall, and make ten pairs. Two that count as the fifth make one more.
pub const kind_count = 16

// Returns the kinds of slip that a table's legal positions have.
pub fn allowed_by(source: Table) -> Set<Text> {
  var allowed = Set<Text>()
  for index, cell in source.cells() {
    if cell != illegal {
      allowed.extend(slips_at(source.layout, index).map(slip => kind_of(slip)))
    }
  }

  allowed
}

// Returns why `probe` refuses a position, if it does.
pub fn complaint(shape: Layout, allowed: Set<Text>, index: Size) -> Text? {
  slips = slips_at(shape, index)
  (earlier, piece) = try slips.first_where(slip => not allowed.has(kind_of(slip)))
  square = shape.board.square_name(shape.position_at(index).squares[piece])
  match earlier {
    some(other) => "{shape.pieces[other]} and {shape.pieces[piece]} are both on {square}"
    none => "{shape.pieces[piece]} is on the wall at {square}"
  }
}

// Returns a table of three outcomes in which slips are illegal, but for a few positions.
pub fn random_table(shape: Layout, edit rng: random.Rng) -> Table {
  var cells = List.filled_by(shape.position_count, index => {
    if slips_at(shape, index).is_empty() { [0, 1, 2, illegal][rng.below(4)] } else { illegal }
  })

  for _ in 0..rng.below(5) { cells[rng.below(shape.position_count)] = u8(rng.below(3)) }
  Table.of(shape, cells)
}
