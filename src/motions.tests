fn allowed(rows: [Str]) -> Text {
  board = Board.parse(rows)
  Motion.all
    .filter(motion => motion.is_named and motion.is_allowed(board))
    .map(motion => "{motion.name}")
    .join(" ")
}

test "a board's shape decides which motions it has" {
  expect allowed(["..", ".."])
    == "left_right top_bottom half_turn quarter_turn diagonal antidiagonal"
  expect allowed(["...", "..."]) == "left_right top_bottom half_turn"
  expect allowed(["..."]) == "left_right"
  expect allowed([".", ".", "."]) == "top_bottom"
}

test "a motion has to take walls to walls, and goals to goals" {
  expect allowed(["..", "*."]) == "diagonal"
  expect allowed(["#.", ".."]) == "antidiagonal"
  expect allowed(["#.#", "*.*"]) == "left_right"
  expect allowed([".#..", "...#", "#...", "..#."]) == "half_turn quarter_turn"
  expect allowed(["*.#"]) == ""
}

test "two motions combine into one" {
  (first, next) = (each(Motion.all), each(Motion.all))
  board = Board.parse(["...", "...", "..."])
  for square in 0..board.size() {
    expect first.followed_by(next).image(board, square)
      == next.image(board, first.image(board, square))
  }
}
