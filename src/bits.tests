test "a set below a number has just the positions before it" (end: u8) {
  expect below(end) == select(List.filled(end, u8(0)), _ => true)
}
