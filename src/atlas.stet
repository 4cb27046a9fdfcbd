// Facts about a board's squares, worked out once so that measuring a position only looks them up.
import ./board { Board, Gait, Lane }
import ./layout { Layout }
import ./meaning

// The length of a walk in each gait.
pub data Walk { steps: Size, hops: Size }

pub inline fn Walk.length(self, gait: Gait) -> Size {
  if gait == :steps { @steps } else { @hops }
}

// How one square is related to another.
pub data Link { walk: Walk, lane: Lane }

pub data Spot {
  column: Size,
  row: Size,
  edge: Size,             // how many squares are between this one and the nearest edge
  neighbors: List<Size>,  // the squares that are one hop away
  to_goal: Walk,
  links: List<Link>,  // one for each square, or none if this square isn't an origin
}

pub type Atlas { pub readonly spots: List<Spot>, pub readonly board: ProofOnly<Board> }
  claim @spots.size == @board.size()
  claim every square, spot in @spots { spot.describes(@board, square) }

pub spec fn Spot.describes(self, board: Board, square: Int) -> Bool {
  @column == square % board.width
    and @row == square / board.width
    and @edge == meaning.edge(board, square)
    and @neighbors == meaning.neighbors(board, square)
    and @to_goal.steps == meaning.walk_to_goal(board, :steps, square)
    and @to_goal.hops == meaning.walk_to_goal(board, :hops, square)
    and every to, link in @links { link.describes(board, square, to) }
}

pub spec fn Link.describes(self, board: Board, from: Int, to: Int) -> Bool {
  @walk.steps == meaning.walk(board, :steps, from, to)
    and @walk.hops == meaning.walk(board, :hops, from, to)
    and @lane == meaning.bare_lane(board, from, to)
}

pub spec fn Atlas.is_origin(self, square: Int) -> Bool {
  0 <= square < @spots.size and @spots[square].links.size == @spots.size
}

// It has all that's needed to measure a position with pieces on these squares.
pub spec fn Atlas.covers(self, squares: [Int]) -> Bool {
  every square in squares {
    0 <= square < @spots.size and (squares.size < 2 or @is_origin(square))
  }
}

// It covers all of a layout's positions.
pub spec fn Atlas.is_for(self, layout: Layout) -> Bool {
  @board == layout.board
    and (layout.pieces.size < 2 or every square in 0..@spots.size { @is_origin(square) })
}

// Returns an atlas for all of a layout's positions.
pub fn Atlas.new(layout: Layout) -> Atlas {
  claim never panics
  claim result.is_for(layout)

  // Links grow with the square of the board's size, and a piece that's alone needs none.
  origin_count = if layout.pieces.size > 1 { layout.board.size() } else { 0 }
  origins = List.filled_by(origin_count, square => Size(square))
  Atlas.from_origins(layout.board, origins)
}

// Returns an atlas for positions whose pieces all stand on `origins`.
pub fn Atlas.from_origins(board: Board, origins: [Size]) -> Atlas {
  require origins.all(square => square < board.size())
  claim never panics
  claim result.board == board
  claim every square in origins { result.is_origin(square) }

  to_goal = walks_from(board, board.goals())
  var spots = List.filled_by(board.size(), square => Spot.new(board, square, to_goal[square]))
  for from in origins {
    invariant every square, spot in spots { spot.describes(board, square) }

    spots[from].links = links_from(board, from)
  }

  Atlas { spots, board: proof_only(board) }
}

fn Spot.new(board: Board, square: Size, to_goal: Walk) -> Spot {
  require square < board.size()
  claim never panics

  column = board.column(square)
  row = board.row(square)
  edge = min(min(column, board.width - 1 - column), min(row, board.height() - 1 - row))
  Spot { column, row, edge, neighbors: board.neighbors(square, :hops), to_goal, links: [] }
}

fn links_from(board: Board, from: Size) -> List<Link> {
  require from < board.size()
  claim never panics
  claim result.size == board.size()
  claim every to, link in result { link.describes(board, from, to) }

  walks = walks_from(board, [from])
  List.filled_by(board.size(), to => Link { walk: walks[to], lane: board.lane(from, to) })
}

fn walks_from(board: Board, starts: [Size]) -> List<Walk> {
  steps = board.walks(starts, :steps)
  hops = board.walks(starts, :hops)
  List.filled_by(board.size(), square => Walk { steps: steps[square], hops: hops[square] })
}

pub inline fn Atlas.walk(self, gait: Gait, from: Size, to: Size) -> Size {
  claim result == meaning.walk(@board, gait, from, to)

  @spots[from].links[to].walk.length(gait)
}

// Says what's between two squares, where pieces on any of `squares` block the way as walls do.
pub inline fn Atlas.lane(self, from: Size, to: Size, squares: [Size]) -> Lane {
  claim result == meaning.lane(@board, from, to, squares)

  lane = @spots[from].links[to].lane
  if lane != :open { return lane }

  // Squares that are numbered between two of one row are in that row, but that's not so of a
  // column.
  column = @spots[from].column
  is_row = column != @spots[to].column
  is_blocked = squares.any(square => {
    min(from, to) < square < max(from, to) and (is_row or @spots[square].column == column)
  })

  if is_blocked { :blocked } else { :open }
}

// Returns the length of the longest walk between two squares that has a way.
pub fn Atlas.longest_walk(self, gait: Gait) -> Size {
  var longest = 0
  for spot in @spots {
    for link in spot.links {
      if link.walk.length(gait) < @spots.size { longest = max(longest, link.walk.length(gait)) }
    }
  }

  longest
}

pub fn Atlas.longest_to_goal(self, gait: Gait) -> Size {
  @spots.map(spot => spot.to_goal.length(gait)).filter(length => length < @spots.size).max() else 0
}
