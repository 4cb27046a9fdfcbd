const sample = "turns white black\npieces king rook\noutcomes w=win ==draw\nboard\n.*.\n#..\n"

fn refusal(text: Str) -> Text {
  _ = Layout.parse(text) catch invalid { return invalid.message }
  "accepted"
}

test "a header reads back" {
  layout = Layout.parse(sample)
  expect layout.header() == sample and layout.position_count == 2 * 6 * 6
  expect Layout.parse(sample.replace("\n", " \r\n\r\n")) == layout
}

test "the last piece's square changes fastest, and the turn slowest" {
  layout = Layout.parse(sample)
  expect [0, 1, 6, 71].map(index => layout.position_name(layout.position_at(index)))
    == ["white a1 a1", "white a1 b1", "white b1 a1", "black c2 c2"]

  var position = layout.position_at(0)
  for index in 0..layout.position_count {
    expect position == layout.position_at(index) and layout.index_of(position) == index
    layout.advance(edit position)
  }
}

test "a bad header is refused, with the reason" {
  expect refusal("") == "expected a line that begins with the word turns"
  expect refusal(sample.replace(" white black", "")) == "there are no turns"
  expect refusal(sample.replace("rook", "king")) == "two pieces have the same name"
  expect refusal(sample.replace("rook", "goal")) == "a piece can't be named goal"
  expect refusal(sample.replace("rook", "r(k")).starts_with("names of pieces")
  expect refusal(sample.replace("win", "")).starts_with("names of outcomes")
  expect refusal(sample.replace("w=", "")).starts_with("an outcome is written")
  expect refusal(sample.replace("w=", each("-=", "=="))).starts_with("each outcome needs")
  expect refusal(sample.replace("board\n", "board ")).starts_with("the board's rows go")
  expect refusal(sample + ".\n") == "the board's rows aren't all the same length"
  expect refusal(sample.replace("rook", "a b c d e f g h i j k l m n o p q r"))
    == "there would be more than 2^48 positions"
}

test "every printable symbol but - can be an outcome's" {
  symbols = List.filled_by(94, i => u8('!' + i))
  words = symbols.map(symbol => "{Char(symbol)}=n{symbol}")
  expect refusal(sample.replace("w=win ==draw", words.join(" ")))
    == "there are symbols for only 93 outcomes"
  expect refusal(sample.replace("w=win ==draw", words.filter(word => word[0] != '-').join(" ")))
    == "accepted"
}

test "a header with names that are its own keywords reads back" {
  text = "turns board turns\npieces positions pieces\noutcomes #=outcomes .=board\nboard\n#\n*\n"
  expect Layout.parse(text).header() == text
}
