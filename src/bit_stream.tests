import cursor

test "the lowest bit comes first, and zeros fill the last byte" {
  var output = Output.new()
  output.put_unary(2)
  output.put(0b1101, 3)
  output.put(5 << 32 | 1, 35)
  bytes = output.finish()
  expect bytes == [0b01_101_100, 0, 0, 0, 0b01_000000, 1]

  var input = Input.new(bytes)
  expect input.zeros() == 2 and input.number(3) == 0b101 and input.number(35) == 5 << 32 | 1
  expect input.zeros() fails cursor.Error { .. }
}
