// An outcome table, and its file: a layout, the line "positions", and a symbol for each position.
import ./layout { Invalid, Layout, illegal_symbol }

// The cell of an illegal position. Any other cell is an Outcome.
pub const illegal: u8 = 255

pub data Table { layout: Layout, cells: List<u8> } where cells.size == layout.position_count

pub fn Table.legal_count(self) -> Size { @cells.count(cell => cell != illegal) }

pub fn Table.parse(text: [u8]) -> Table {
  claim never panics

  (header, body) = split_file(text)
  layout = Layout.parse(header)

  var cell_of: [u8?; 256] = [none; 256]
  cell_of[illegal_symbol] = illegal
  for outcome, named in layout.outcomes { cell_of[named.symbol] = u8(outcome) }

  var cells = List<u8>()
  cells.reserve(body.size)
  for symbol in body {
    if cell_of[symbol] is some(cell) {
      cells.push(cell)
    } else if not symbol.is_space() {
      fail Invalid { message: "position {cells.size} has a symbol that isn't an outcome's or -" }
    }
  }

  if cells.size != layout.position_count {
    fail Invalid { message: "expected {layout.position_count} positions, but found {cells.size}" }
  }

  Table { layout, cells }
}

// Returns what comes before the line "positions", and what comes after it.
fn split_file(text: [u8]) -> ([u8], [u8]) {
  var start = 0
  while start < text.size {
    end = start + text[start..].find_or_end('\n')
    if text[start..end].trim() == "positions".bytes { return (text[..start], text[end..]) }
    start = end + 1
  }

  fail Invalid { message: "this isn't a table, since it has no line that says positions" }
}

// Each line of the body takes the last piece over the whole board.
pub fn Table.encode(self) -> List<u8> {
  var text = concat([@layout.header(), "positions\n"])
  for line in @cells.chunks(@layout.board.size()) {
    for cell in line {
      text.push(if cell == illegal { illegal_symbol } else { @layout.outcomes[cell].symbol })
    }

    text.push('\n')
  }

  text
}
