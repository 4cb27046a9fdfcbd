const sample = "turns a b\npieces king\noutcomes w=win l=loss\nboard\n.#.\npositions\nw-l\nl-l\n"

test "a table reads back, however its lines are broken" {
  parsed = Table.parse(sample)
  expect parsed.cells == [0, illegal, 1, 1, illegal, 1] and parsed.legal_count() == 4
  expect parsed.encode() == sample.bytes
  expect Table.parse(sample.replace("\n", "\r\n")) == parsed
  expect Table.parse(sample.replace("w-l\nl-l\n", "w - ll\n\n-l")) == parsed
}

test "a table that's cut short, too long or misspelled is refused" {
  for size in 0..sample.size - 1 { expect Table.parse(sample[..size]) fails Invalid { .. } }
  expect Table.parse(sample + "w") fails Invalid { message: "expected 6 positions, but found 7" }
  expect Table.parse(sample.replace("l-l", "l?l")) fails Invalid {
    message: "position 4 has a symbol that isn't an outcome's or -",
  }
}
