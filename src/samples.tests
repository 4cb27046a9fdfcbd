// Tables for other modules' tests.
import ./board { Board }
import ./chase
import ./layout { Layout }
import ./tables { Table, illegal }

// 800 positions, which don't fill their last word.
pub fn yard() -> Table {
  chase.solve(Board.parse(["...*.", ".#...", "...#.", "....."]), 1)
}

pub fn small_layout() -> Layout {
  Layout.parse("turns white black\npieces x y\noutcomes w=win d=draw l=loss\nboard\n.*.\n.#.\n...")
}

// Any bytes stand for a table of 162 positions, by repeating.
pub fn table_from(bytes: [u8]) -> Table {
  shape = small_layout()
  cells = List.filled_by(shape.position_count, index => {
    if bytes.is_empty() { illegal } else { [0, 1, 2, illegal][bytes[index % bytes.size] % 4] }
  })

  Table.of(shape, cells)
}
