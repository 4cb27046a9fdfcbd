import random

fn Table.encode(self) -> List<u8> {
  var text = List<u8>()
  @write(piece => text.extend(piece))
  text
}

const sample = "turns a b\npieces king\noutcomes w=win l=loss\nboard\n.#.\npositions\nw-l\nl-l\n"

test "a table reads back, however its lines are broken" {
  parsed = Table.parse(sample)
  expect parsed.cells() == [0, illegal, 1, 1, illegal, 1] and parsed.legal_count() == 4
  expect parsed.encode() == sample.bytes
  expect Table.parse(sample.replace("\n", "\r\n")) == parsed
  expect Table.parse(sample.replace("w-l\nl-l\n", "w - ll\n\n-l")) == parsed
}

test "a table that's cut short, too long or misspelled is refused" {
  for size in 0..sample.size - 1 { expect Table.parse(sample[..size]) fails Invalid { .. } }
  expect Table.parse(sample + "w") fails Invalid { message: "expected 6 positions, but found 7" }
  expect Table.parse(sample.replace("l-l", "l?l")) fails Invalid {
    message: "position 4 has a symbol that isn't an outcome's or -",
  }
}

// The plain version, which takes the whole text, one byte at a time.
fn plain_parse(text: [u8]) -> (Layout, List<u8>) {
  var start = 0
  while text[start..].cut('\n').0.trim() != "positions".bytes {
    start += text[start..].find_or_end('\n') + 1
    if start >= text.size {
      fail Invalid { message: "this isn't a table, since it has no line that says positions" }
    }
  }

  layout = Layout.parse(text[..start])
  var cells = List<u8>()
  for symbol in text[start..].cut('\n').1 else [] {
    if layout.outcomes.find_where(named => named.symbol == symbol) is some(outcome) {
      cells.push(u8(outcome))
    } else if symbol == '-' {
      cells.push(illegal)
    } else if not symbol.is_space() {
      fail Invalid { message: "position {cells.size} has a symbol that isn't an outcome's or -" }
    }
  }

  if cells.size != layout.position_count {
    fail Invalid { message: "expected {layout.position_count} positions, but found {cells.size}" }
  }

  (layout, cells)
}

// Returns the text of a table with two pieces on one row, and random outcomes.
fn random_text(outcomes: Int, width: Int, seed: Int) -> List<u8> {
  var rng = random.new(u64(seed))
  var symbols = List.filled_by(94, i => u8('!' + i)).filter(symbol => symbol != '-')
  rng.shuffle(edit symbols)
  names = List.filled_by(outcomes, i => "{Char(symbols[i])}=o{i}").join(" ")
  header = "turns t\npieces x y\noutcomes {names}\nboard\n{".".repeat(width)}\npositions\n"
  var text = copy header.bytes
  for at in 1..=width * width {
    text.push(if rng.below(4) == 0 { '-' } else { symbols[rng.below(outcomes)] })
    if at % width == 0 { text.push('\n') }
  }

  text
}

test "any table is read and written as the plain version has it" {
  text = random_text(each(1, 3, 4, 18, 93), each(2, 63, 64, 65), 1)
  (layout, cells) = plain_parse(text)
  parsed = Table.parse(text)
  expect parsed == Table.of(layout, cells) and parsed.cells() == cells and parsed.encode() == text
  expect parsed.legal() == bits.select(cells, cell => cell != illegal)
  last = Outcome(layout.outcomes.size - 1)
  expect parsed.without_outcome(last)
    == bits.select(cells, cell => cell != last and cell != illegal)
}

test "a table of several pieces of text reads back" {
  text = random_text(3, 300, 1)
  expect text.size > piece_size and Table.parse(text).encode() == text
}

test "a changed text gets the plain version's answer, however it's cut" (
  outcomes: u8,
  changes: [(u16, u8, Bool); 2],
  cut: u8,
) {
  var text = random_text(1 + outcomes % 93, 20, cut)
  for (at, byte, is_space) in changes {
    text.insert(at % text.size, if is_space { " \t\r\n".bytes[byte % 4] } else { byte })
  }

  var parser = Parser.new()
  parsed = {
    for piece in text.chunks(1 + Int(cut)) { parser.add(piece) }
    parser.finish()
  } catch e {
    expect plain_parse(text) fails Invalid { message } and message == e.message
    return
  }

  expect (parsed.layout, parsed.cells()) == plain_parse(text)
}
