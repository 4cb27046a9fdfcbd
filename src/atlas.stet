// Facts about a board's squares, worked out once so that measuring a position only looks them up.
import ./board { Board, Gait, Lane }
import ./layout { Layout }

// The length of a walk in each gait.
pub data Walk { steps: Size, hops: Size }

pub inline fn Walk.length(self, gait: Gait) -> Size {
  if gait == :steps { @steps } else { @hops }
}

// How one square is related to another.
pub data Link { walk: Walk, lane: Lane }

pub data Spot {
  column: Size,
  row: Size,
  edge: Size,             // how many squares are between this one and the nearest edge
  neighbors: List<Size>,  // the squares that are one hop away
  to_goal: Walk,
  links: List<Link>,  // one for each square, or none if this square isn't an origin
}

pub type Atlas { pub readonly spots: List<Spot> }

// Returns an atlas for all of a layout's positions.
pub fn Atlas.new(layout: Layout) -> Atlas {
  // Links grow with the square of the board's size, and a piece that's alone needs none.
  origin_count = if layout.pieces.size > 1 { layout.board.size() } else { 0 }
  Atlas.from_origins(layout.board, List.filled_by(origin_count, square => Size(square)))
}

// Returns an atlas for positions whose pieces all stand on `origins`.
pub fn Atlas.from_origins(board: Board, origins: [Size]) -> Atlas {
  to_goal = walks_from(board, board.goals())
  var spots = List.filled_by(board.size(), square => {
    column = board.column(square)
    row = board.row(square)
    edge = min(min(column, board.width - 1 - column), min(row, board.height() - 1 - row))
    neighbors = board.neighbors(square, :hops)
    Spot { column, row, edge, neighbors, to_goal: to_goal[square], links: [] }
  })

  for from in origins {
    walks = walks_from(board, [from])
    spots[from].links =
      List.filled_by(board.size(), to => Link { walk: walks[to], lane: board.lane(from, to) })
  }

  Atlas { spots }
}

fn walks_from(board: Board, starts: [Size]) -> List<Walk> {
  steps = board.walks(starts, :steps)
  hops = board.walks(starts, :hops)
  List.filled_by(board.size(), square => Walk { steps: steps[square], hops: hops[square] })
}

pub inline fn Atlas.walk(self, gait: Gait, from: Size, to: Size) -> Size {
  @spots[from].links[to].walk.length(gait)
}

// Says what's between two squares, where pieces on any of `squares` block the way as walls do.
pub inline fn Atlas.lane(self, from: Size, to: Size, squares: [Size]) -> Lane {
  lane = @spots[from].links[to].lane
  if lane != :open { return lane }

  // Squares that are numbered between two of one row are in that row, but that's not so of a
  // column.
  column = @spots[from].column
  is_row = column != @spots[to].column
  is_blocked = squares.any(square => {
    min(from, to) < square < max(from, to) and (is_row or @spots[square].column == column)
  })

  if is_blocked { :blocked } else { :open }
}

// Returns the length of the longest walk between two squares that has a way.
pub fn Atlas.longest_walk(self, gait: Gait) -> Size {
  var longest = 0
  for spot in @spots {
    for link in spot.links {
      if link.walk.length(gait) < @spots.size { longest = max(longest, link.walk.length(gait)) }
    }
  }

  longest
}

pub fn Atlas.longest_to_goal(self, gait: Gait) -> Size {
  @spots.map(spot => spot.to_goal.length(gait)).filter(length => length < @spots.size).max() else 0
}
