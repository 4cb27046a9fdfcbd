// Facts about a board's squares, worked out once so that measuring a position only looks them up.
import ./board { Board, Gait, Lane }
import ./layout { Layout, squares_in }
import ./meaning

// The length of a walk in each gait.
pub data Walk { steps: Size, hops: Size }

pub inline fn Walk.length(self, gait: Gait) -> Size {
  if gait == :steps { @steps } else { @hops }
}

// How one square is related to another.
pub data Link { walk: Walk, lane: Lane }

pub data Spot {
  column: Size,
  row: Size,
  edge: Size,             // how many squares are between this one and the nearest edge
  neighbors: List<Size>,  // the squares that are one hop away
  to_goal: Walk,
  links: List<Link>,  // one for each square, or none if this square isn't an origin
}

// An atlas for only some positions has no origins, and has their pieces' links in `picked`.
pub type Atlas {
  pub readonly spots: List<Spot>,
  picked: Map<(Size, Size), Link> = Map(),
  pub readonly board: ProofOnly<Board>,
}
  claim @spots.size == @board.size()
  claim every square, spot in @spots { spot.describes(@board, square) }
  claim every ends, link in @picked { link.describes(@board, ends.0, ends.1) }

pub spec fn Spot.describes(self, board: Board, square: Int) -> Bool {
  @column == square % board.width
    and @row == square / board.width
    and @edge == meaning.edge(board, square)
    and @neighbors == meaning.neighbors(board, square)
    and @to_goal.steps == meaning.walk_to_goal(board, :steps, square)
    and @to_goal.hops == meaning.walk_to_goal(board, :hops, square)
    and every to, link in @links { link.describes(board, square, to) }
}

pub spec fn Link.describes(self, board: Board, from: Int, to: Int) -> Bool {
  @walk.steps == meaning.walk(board, :steps, from, to)
    and @walk.hops == meaning.walk(board, :hops, from, to)
    and @lane == meaning.bare_lane(board, from, to)
}

pub spec fn Atlas.is_origin(self, square: Int) -> Bool {
  0 <= square < @spots.size and @spots[square].links.size == @spots.size
}

pub spec fn Atlas.has_link(self, from: Int, to: Int) -> Bool {
  @is_origin(from)
    or (0 <= from < @spots.size and 0 <= to < @spots.size and @picked.has((Size(from), Size(to))))
}

// It has all that's needed to measure a position with pieces on these squares.
pub spec fn Atlas.covers(self, squares: [Int]) -> Bool {
  every from in squares {
    0 <= from < @spots.size and (squares.size < 2 or every to in squares { @has_link(from, to) })
  }
}

// It covers all of a layout's positions.
pub spec fn Atlas.is_for(self, layout: Layout) -> Bool {
  @board == layout.board
    and (layout.pieces.size < 2 or every square in 0..@spots.size { @is_origin(square) })
}

// Returns an atlas for all of a layout's positions.
pub fn Atlas.new(layout: Layout) -> Atlas {
  claim never panics
  claim result.is_for(layout)

  board = layout.board
  var spots = bare_spots(board)

  // Links grow with the square of the board's size, and a piece that's alone needs none.
  if layout.pieces.size > 1 {
    for from in 0..board.size() { spots[from].links = links_from(board, from) }
  }

  Atlas { spots, board: proof_only(board) }
}

// Returns an atlas for just the positions with these indexes. It's for use without a table, since a
// small rules file can have a board whose links wouldn't all fit in memory.
pub fn Atlas.for_positions(layout: Layout, indexes: [Size]) -> Atlas {
  claim never panics
  claim result.board == layout.board
  claim every index in indexes {
    result.covers(squares_in(index, layout.board.size(), layout.pieces.size))
  }

  board = layout.board
  picked = if layout.pieces.size > 1 {
    links_for(board, companions(layout, indexes))
  } else {
    Map()
  }

  Atlas { spots: bare_spots(board), picked, board: proof_only(board) }
}

// Returns, for each square, the squares of all the pieces in the positions that have one there.
fn companions(layout: Layout, indexes: [Size]) -> List<Set<Size>> {
  claim never panics
  claim are_squares(result, layout.board)
  claim every index in indexes {
    has_pairs(result, squares_in(index, layout.board.size(), layout.pieces.size))
  }

  var found = List.filled(layout.board.size(), Set<Size>())
  for done, index in indexes {
    invariant are_squares(found, layout.board)
    invariant every earlier in indexes[..done] {
      has_pairs(found, squares_in(earlier, layout.board.size(), layout.pieces.size))
    }

    add_pairs(edit found, layout.position_at(index).squares)
  }

  found
}

fn add_pairs(edit ends: [Set<Size>], squares: [Size]) {
  proved require squares.all(square => square < ends.size)
  claim never panics
  claim every from in 0..ends.size {
    every to: Size {
      ends[from].has(to) == ((old ends)[from].has(to) or (squares.has(from) and squares.has(to)))
    }
  }

  for done, square in squares {
    invariant every from in 0..ends.size {
      every to: Size {
        ends[from].has(to)
          == ((old ends)[from].has(to) or (squares[..done].has(from) and squares.has(to)))
      }
    }

    ends[square].extend(squares)
  }
}

// There's a set of the board's squares for each of them.
spec fn are_squares(ends: [Set<Size>], board: Board) -> Bool {
  ends.size == board.size() and every set in ends {
    every to: Size { not set.has(to) or to < board.size() }
  }
}

spec fn has_pairs(ends: [Set<Size>], squares: [Int]) -> Bool {
  every from in squares {
    every to in squares {
      0 <= from < ends.size and 0 <= to < ends.size and ends[from].has(Size(to))
    }
  }
}

// Returns the links from each square to its `ends`. It walks from a square once, and keeps no more.
fn links_for(board: Board, ends: [Set<Size>]) -> Map<(Size, Size), Link> {
  proved require are_squares(ends, board)
  claim never panics
  claim every pair, link in result { link.describes(board, pair.0, pair.1) }
  claim every from in 0..ends.size {
    every to: Size { not ends[from].has(to) or result.has((Size(from), to)) }
  }

  var links = Map<(Size, Size), Link>()
  for from, others in ends {
    if others.is_empty() { continue }
    walks = walks_from(board, [from])
    for to in others {
      links[(from, to)] = Link { walk: walks[to], lane: board.lane(from, to) }
    }
  }

  links
}

// Returns a spot for each square, with no links.
fn bare_spots(board: Board) -> List<Spot> {
  claim never panics
  claim result.size == board.size()
  claim every square, spot in result { spot.describes(board, square) }

  to_goal = walks_from(board, board.goals())
  List.filled_by(board.size(), square => Spot.new(board, square, to_goal[square]))
}

fn Spot.new(board: Board, square: Size, to_goal: Walk) -> Spot {
  require square < board.size()
  claim never panics

  column = board.column(square)
  row = board.row(square)
  edge = min(min(column, board.width - 1 - column), min(row, board.height() - 1 - row))
  Spot { column, row, edge, neighbors: board.neighbors(square, :hops), to_goal, links: [] }
}

fn links_from(board: Board, from: Size) -> List<Link> {
  require from < board.size()
  claim never panics
  claim result.size == board.size()
  claim every to, link in result { link.describes(board, from, to) }

  walks = walks_from(board, [from])
  List.filled_by(board.size(), to => Link { walk: walks[to], lane: board.lane(from, to) })
}

fn walks_from(board: Board, starts: [Size]) -> List<Walk> {
  steps = board.walks(starts, :steps)
  hops = board.walks(starts, :hops)
  List.filled_by(board.size(), square => Walk { steps: steps[square], hops: hops[square] })
}

inline fn Atlas.link(self, from: Size, to: Size) -> Link {
  claim result.describes(@board, from, to)

  @spots[from].links.get(to) else @picked_link(from, to)
}

fn Atlas.picked_link(self, from: Size, to: Size) -> Link { @picked[(from, to)] }

pub inline fn Atlas.walk(self, gait: Gait, from: Size, to: Size) -> Size {
  claim result == meaning.walk(@board, gait, from, to)

  @link(from, to).walk.length(gait)
}

// Says what's between two squares, where pieces on any of `squares` block the way as walls do.
pub inline fn Atlas.lane(self, from: Size, to: Size, squares: [Size]) -> Lane {
  claim result == meaning.lane(@board, from, to, squares)

  lane = @link(from, to).lane
  if lane != :open { return lane }

  // Squares that are numbered between two of one row are in that row, but that's not so of a
  // column.
  column = @spots[from].column
  is_row = column != @spots[to].column
  is_blocked = squares.any(square => {
    min(from, to) < square < max(from, to) and (is_row or @spots[square].column == column)
  })

  if is_blocked { :blocked } else { :open }
}

// Returns the length of the longest walk between two squares that has a way.
pub fn Atlas.longest_walk(self, gait: Gait) -> Size {
  var longest = 0
  for spot in @spots {
    for link in spot.links {
      if link.walk.length(gait) < @spots.size { longest = max(longest, link.walk.length(gait)) }
    }
  }

  longest
}

pub fn Atlas.longest_to_goal(self, gait: Gait) -> Size {
  @spots.map(spot => spot.to_goal.length(gait)).filter(length => length < @spots.size).max() else 0
}
