// A rectangular board with walls and goals. Squares are numbered from 0 at a1, the bottom left
// corner, along each row and then upward.
import ./printable

pub table Ground | symbol: Str {
  open           | "."
  wall           | "#"
  goal           | "*"
}

// The ways to walk: a step goes along a row or a column, and a hop may also go diagonally.
pub table Gait | directions: Int {
  steps        | 4
  hops         | 8
}

// Changes of column and row. A gait uses the first few.
pub const directions = [(1, 0), (0, 1), (-1, 0), (0, -1), (1, 1), (-1, 1), (-1, -1), (1, -1)]

// What's between two squares. It's `absent` unless they're different squares of one row or column.
pub type Lane = absent | blocked | open

pub type Board { pub readonly width: Size, pub readonly ground: List<Ground> }
  where width > 0 and ground.size >= 2
  claim @ground.size % @width == 0

Board is Equal

pub table Problem | message: Str {
  too_small       | "a board needs at least two squares"
  ragged          | "the board's rows aren't all the same length"
  unknown_ground  | "a board is drawn with . for an open square, # for a wall and * for a goal"
}

// The symbols of one row, counting from the bottom.
pub spec fn Board.row_text(self, row: Int) -> [u8] {
  require 0 <= row < @height()
  claim result.size == @width

  @ground[row * @width..(row + 1) * @width].map(ground => ground.symbol[0])
}

// The rows of a drawing, whose first is the top one.
pub spec fn Board.rows(self) -> [[u8]] {
  claim result.size == @height() and result.size > 0
  claim every row in result { printable.is_line(row) }

  range_list(0, @height()).map(at => @row_text(@height() - 1 - at))
}

pub fn Board.parse(rows: [Str]) -> Board {
  claim every board: Board {
    if rows == board.rows() { succeeds and result == board }
  }

  width = (rows.first() else fail Problem.too_small).size
  var ground = List<Ground>()
  for at, row in reverse rows {
    invariant ground.size == width * (rows.size - at)
    invariant every board: Board {
      if rows == board.rows() { width == board.width and ground.is_prefix_of(board.ground) }
    }

    ground.extend(parse_row(row))
    if row.size != width { fail Problem.ragged }
  }

  if width == 0 or ground.size < 2 { fail Problem.too_small }
  Board { width, ground }
}

fn parse_row(row: Str) -> List<Ground> {
  claim if succeeds { result.size == row.size }
  claim every ground: List<Ground> {
    if row == ground.map(kind => kind.symbol[0]) { succeeds and result == ground }
  }

  row.bytes.map(symbol => ground_of(symbol) else fail Problem.unknown_ground)
}

fn ground_of(symbol: u8) -> Ground? {
  claim every kind: Ground { (result == kind) == (kind.symbol[0] == symbol) }

  Ground.all.first_where(kind => kind.symbol[0] == symbol)
}

pub fn Board.drawing(self) -> Text {
  claim never panics
  claim result == printable.text_of(@rows())

  var text = ""
  for at in 0..@height() {
    invariant text == printable.text_of(@rows()[..at])

    text.add(@draw_row(@height() - 1 - at))
    text.add("\n")
  }

  text
}

fn Board.draw_row(self, row: Size) -> Text {
  require row < @height()
  claim never panics
  claim result == @row_text(row)

  var text = ""
  for ground in @ground[row * @width..(row + 1) * @width] { text.add(ground.symbol) }

  text
}

pub fn Board.size(self) -> Size { @ground.size }
pub fn Board.height(self) -> Size { @size() / @width }
pub fn Board.column(self, square: Size) -> Size { square % @width }
pub fn Board.row(self, square: Size) -> Size { square / @width }

pub fn Board.goals(self) -> List<Size> {
  claim never panics
  claim terminates
  claim result.all(square => square < @size())

  List.filled_by(@size(), square => Size(square)).filter(square => @ground[square] == :goal)
}

pub fn Board.walls(self) -> List<Size> {
  claim every square in result { square < @size() and @ground[square] == :wall }
  claim every square in 0..@size() { @ground[square] != :wall or result.has(square) }

  List.filled_by(@size(), square => Size(square)).filter(square => @ground[square] == :wall)
}

// Columns are named a to z, and then aa, ab and so on. This is the name of the nth, from 1.
spec fn letters(n: Int) -> [u8] {
  decreases max(n, 0)
  claim result.is_empty() == (n <= 0)
  claim every letter in result { 'a' <= letter <= 'z' }

  if n <= 0 { [] } else { letters((n - 1) / 26) + [u8('a' + (n - 1) % 26)] }
}

pub fn column_name(column: Size) -> Text {
  claim never panics
  claim result == letters(column + 1)

  var name = "", rest = column + 1
  while rest > 0 {
    invariant letters(rest) + name == letters(column + 1)

    name = "{Char(u8('a' + (rest - 1) % 26))}{name}"
    rest = (rest - 1) / 26
  }

  name
}

// A square's name is its column's, and then its row's number, from 1.
pub spec fn Board.label(self, square: Int) -> [u8] {
  opaque

  letters(square % @width + 1) + signed_decimal(square / @width + 1)
}

pub fn Board.square_name(self, square: Size) -> Text {
  claim result == @label(square)

  "{column_name(@column(square))}{@row(square) + 1}"
}

pub fn Board.find_square(self, name: Str) -> Size? {
  claim if result is some(square) { square < @size() and @label(square) == name }
  claim every square in 0..@size() {
    if @label(square) == name { result == square }
  }

  for square in 0..@size() {
    if @square_name(square) == name {
      prove every other in 0..@size() { @label(other) != name or other == square } by {
        labels_differ(self, square, other)
      }

      return square
    }
  }

  none
}

proof fn labels_differ(board: Board, a: Int, b: Int) {
  require a >= 0, b >= 0
  claim if board.label(a) == board.label(b) { a == b }

  (column_a, row_a) = (a % board.width + 1, a / board.width + 1)
  (column_b, row_b) = (b % board.width + 1, b / board.width + 1)
  if board.label(a) == board.label(b) { letters_differ(column_a, column_b) }
}

proof fn letters_differ(a: Int, b: Int) {
  require a >= 0, b >= 0, letters(a) == letters(b)
  decreases a
  claim a == b

  if a > 0 { letters_differ((a - 1) / 26, (b - 1) / 26) }
}

// Returns the squares that are one move away and aren't walls.
pub fn Board.neighbors(self, square: Size, gait: Gait) -> List<Size> {
  claim never panics
  claim terminates
  claim result.size <= gait.directions and result.all(next => next < @size())

  var found = List<Size>()
  for (right, up) in directions[..gait.directions] {
    column = @column(square) + right
    row = @row(square) + up
    if not (0 <= column < @width and 0 <= row < @height()) { continue }
    if @ground[row * @width + column] != :wall { found.push(row * @width + column) }
  }

  found
}

// Returns, for each square, the length of the shortest walk around the walls from any of `starts`.
// Where there's no way, as to or from a wall, it's the board's size, which is more than any walk.
pub fn Board.walks(self, starts: [Size], gait: Gait) -> List<Size> {
  require starts.all(start => start < @size())
  claim never panics
  claim terminates
  claim result.size == @size() and result.all(length => length <= @size())

  var lengths = List.filled(@size(), @size()), queue = List<Size>(), done = 0
  for start in starts {
    if @ground[start] == :wall or lengths[start] < @size() { continue }
    lengths[start] = 0
    queue.push(start)
  }

  while done < queue.size {
    invariant is_midway(lengths, queue, @size())
    decreases @size() - done

    square = queue[done]
    done += 1
    for next in @neighbors(square, gait) {
      if lengths[next] < @size() { continue }
      lengths[next] = lengths[square] + 1
      queue.push(next)
    }
  }

  lengths
}

// Each square is queued once, as it gets a length, and that's no more than its place in the queue.
spec fn is_midway(lengths: [Size], queue: [Size], size: Int) -> Bool {
  lengths.size == size
    and lengths.all(length => length <= size)
    and queue.size + lengths.count(length => length == size) == size
    and every at, square in queue { square < size and lengths[square] <= at }
}

// Looks only at walls, and not at pieces.
pub fn Board.lane(self, from: Size, to: Size) -> Lane {
  require from < @size(), to < @size()
  claim never panics
  claim terminates

  is_row = @row(from) == @row(to)
  if from == to or not (is_row or @column(from) == @column(to)) { return :absent }

  stride = if is_row { 1 } else { @width }
  var between = min(from, to) + stride
  while between < max(from, to) {
    if @ground[between] == :wall { return :blocked }
    between += stride
  }

  :open
}
