// Symmetries the slow way, by the words of README.md and NOTES.md. It shares none of the program's
// code for them.
import random
import ./layout { Layout }
import ./tables { Table, illegal }

// A motion or a swap, as the square that each square goes to, and the piece that each piece's does.
data Change { name: Text, squares: List<Size>, pieces: List<Size> }

fn motions_of(shape: Layout) -> List<Change> {
  (width, height) = (shape.board.width, shape.board.height())
  names = if height == 1 {
    "left_right"
  } else if width == 1 {
    "top_bottom"
  } else if width != height {
    "left_right top_bottom half_turn"
  } else {
    "left_right top_bottom half_turn quarter_turn diagonal antidiagonal"
  }

  names.words().map(name => {
    squares = List.filled_by(width * height, square => {
      (x, y) = (square % width, square / width)
      (column, row) = match name {
        "left_right" => (width - 1 - x, y)
        "top_bottom" => (x, height - 1 - y)
        "half_turn" => (width - 1 - x, height - 1 - y)
        "quarter_turn" => (y, width - 1 - x)
        "diagonal" => (y, x)
        else => (height - 1 - y, width - 1 - x)
      }

      Size(row * width + column)
    })

    Change { name, squares, pieces: in_order(shape.pieces.size) }
  })
}

fn in_order(count: Size) -> List<Size> { List.filled_by(count, at => Size(at)) }

fn swap_of(shape: Layout, a: Size, b: Size) -> Change {
  var pieces = in_order(shape.pieces.size)
  pieces.swap(a, b)
  Change { name: "", squares: in_order(shape.board.size()), pieces }
}

fn Change.of(self, shape: Layout, index: Size) -> Size {
  before = shape.position_at(index)
  var after = copy before
  for piece, square in before.squares { after.squares[@pieces[piece]] = @squares[square] }
  shape.index_of(after)
}

fn Change.is_symmetry_of(self, source: Table) -> Bool {
  (shape, ground) = (source.layout, source.layout.board.ground)
  @squares.map(square => ground[square]) == ground
    and in_order(shape.position_count)
      .all(index => source.cell(@of(shape, index)) == source.cell(index))
}

// Returns, for each position, the earliest that it can become by any number of these changes.
fn earliest(shape: Layout, changes: [Change]) -> List<Size> {
  var found = in_order(shape.position_count)
  loop {
    before = copy found
    for index in 0..found.size {
      for change in changes {
        found[index] = min(found[index], found[change.of(shape, index)])
      }
    }

    if found == before { return found }
  }
}

// The line that names a table's symmetries, and each position's standard form.
pub data Model { line: Text, standard: List<Size> }

pub fn model(source: Table) -> Model {
  shape = source.layout
  var changes = motions_of(shape).filter(motion => motion.is_symmetry_of(source))
  var words = changes.map(motion => motion.name)
  for a in 0..shape.pieces.size {
    group = in_order(shape.pieces.size).filter(b => swap_of(shape, a, b).is_symmetry_of(source))
    changes.extend(group.map(b => swap_of(shape, a, b)))
    if group.size > 1 and group[0] == a { words.push(group.map(b => shape.pieces[b]).join("=")) }
  }

  if words.is_empty() { words.push("none") }
  Model { line: "symmetries {words.join(" ")}", standard: earliest(shape, changes) }
}

// Returns a small layout of any shape, which may have a wall or a goal.
pub fn random_layout(edit rng: random.Rng) -> Layout {
  shapes = [(2, 1, 6), (3, 1, 4), (1, 4, 3), (2, 2, 4), (3, 2, 3), (2, 4, 2), (3, 3, 2), (4, 4, 2)]
  (width, height, most_pieces) = shapes[rng.below(shapes.size)]
  names = List.filled_by(most_pieces - rng.below(2), piece => "p{9 - piece}").join(" ")
  var ground = List.filled(width * height, ".")
  for _ in 0..rng.below(3) {
    ground[rng.below(width * height)] = [".", "#", "*"][rng.below(3)]
  }

  rows = ground.chunks(width).map(row => row.join("")).join("\n")
  Layout.parse("turns t u\npieces {names}\noutcomes w=win d=draw l=loss\nboard\n{rows}")
}

// Returns a table of three outcomes that some random changes leave as it is. It may have a motion
// that only works along with a swap, or one entry that spoils the rest.
pub fn random_table(shape: Layout, edit rng: random.Rng) -> Table {
  var changes = List<Change>()
  motions = motions_of(shape)
  for _ in 0..rng.below(5) {
    motion = motions[rng.below(motions.size)]
    swap = swap_of(shape, rng.below(shape.pieces.size), rng.below(shape.pieces.size))
    changes.push(
      [motion, motion, swap, swap, Change { ..motion, pieces: swap.pieces }][rng.below(5)]
    )
  }

  entries = List.filled_by(shape.position_count, _ => [0, 0, 1, 2, illegal][rng.below(5)])
  var cells = earliest(shape, changes).map(index => entries[index])
  if rng.below(6) == 0 {
    cells[rng.below(shape.position_count)] = [0, illegal][rng.below(2)]
  }

  Table.of(shape, cells)
}
