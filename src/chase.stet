// Solves a small chase game, between a hare and some hounds.
//
// The hare hops one square in any of eight directions, and escapes when it lands on a goal. On the
// hounds' turn, they catch it if one of them sees it along a row or a column, with no wall between.
// Otherwise one hound has to step one square along a row or a column. Nobody enters a wall or a
// taken square, and no hound enters a goal. A side that can't move loses, and endless play is a
// draw.
part bitboard_chase

import parallel
import cpu/simd512
import ./bits { Block, block_words, word_bits }
import ./board { Board, Gait }
import ./layout { Layout, Outcome, OutcomeName, Position }
import ./tables { Table, illegal }

// A side's number is both its turn and the outcome in which it wins.
const hare_side = 0
const hounds_side = 1
const draw: Outcome = 2

// A table with any more would have over 2^48 positions, even on a board of two squares.
pub type Hounds = Int where 1 <= it <= 46

pub const meadow = """
  ......*.
  ........
  ..##....
  ........
  ........
  .....#..
  .....#..
  ........
  """

// The hare is piece 0, and the rest are hounds. The lists have an item for each square.
type Game { layout: Layout, hops: List<List<Size>>, steps: List<List<Size>> }

fn Game.new(take board: Board, hounds: Hounds) -> Game {
  names = List.filled_by(hounds + 1, piece => {
    if piece == 0 { "hare" } else if hounds == 1 { "hound" } else { "hound{piece}" }
  })

  hops = neighbor_lists(board, :hops)
  steps = neighbor_lists(board, :steps).map(list => list.filter(to => board.ground[to] != :goal))
  outcomes: List<OutcomeName> = [
    OutcomeName { symbol: 'e', name: "escape" },
    OutcomeName { symbol: 'c', name: "caught" },
    OutcomeName { symbol: 'd', name: "draw" },
  ]

  Game { layout: Layout.new(board, ["hare", "hounds"], names, outcomes), hops, steps }
}

fn neighbor_lists(board: Board, gait: Gait) -> List<List<Size>> {
  List.filled_by(board.size(), square => board.neighbors(square, gait))
}

fn Game.is_legal(self, position: Position) -> Bool {
  for piece, square in position.squares {
    ground = @layout.board.ground[square]
    if ground == :wall or position.squares[..piece].has(square) { return false }

    // The game ends as the hare lands on a goal, so it's never there on its own turn.
    if ground == :goal and (piece > 0 or position.turn == hare_side) { return false }
  }

  true
}

// Returns the winner, if the game ends in this position whatever moves there are.
fn Game.winner(self, position: Position) -> Outcome? {
  hare = position.squares[0]
  if @layout.board.ground[hare] == :goal { return hare_side }
  is_seen = position.squares[1..].any(hound => @layout.board.lane(hound, hare) == :open)
  if position.turn == hounds_side and is_seen { hounds_side } else { none }
}

// Calls visit with how much each of a side's moves would add to the position's index, apart from
// the change of turn. Moves can be made backward too, so this also finds where a position came
// from.
inline fn Game.each_move(self, squares: [Size], side: Int, visit: fn(Int)) {
  var stride = 1
  for piece, from in reverse squares {
    if (piece == 0) == (side == hare_side) {
      for to in if piece == 0 { @hops[from] } else { @steps[from] } {
        if not squares.has(to) { visit((to - from) * stride) }
      }
    }

    stride *= @layout.board.size()
  }
}

pub fn solve(take board: Board, hounds: Hounds) -> Table {
  game = Game.new(board, hounds)
  if game.layout.board.size() == word_bits {
    game.solve_by_words()
  } else {
    game.solve_one_by_one()
  }
}

// Works backward from the positions where the game is over. A position is won as soon as one of
// its moves is known to win, and lost once they're all known to lose. What's left is a draw.
fn Game.solve_one_by_one(self) -> Table {
  count = @layout.position_count
  var cells = List.filled(count, illegal), hopes = List.filled(count, u8(0))
  var settled = List<Size>(), position = @layout.position_at(0)
  for index in 0..count {
    if @is_legal(position) {
      @each_move(position.squares, position.turn, _ => { hopes[index] += 1 })
      by_moves = if hopes[index] == 0 { u8(1 - position.turn) } else { draw }
      cells[index] = @winner(position) else by_moves
      if cells[index] != draw { settled.push(index) }
    }

    @layout.advance(edit position)
  }

  while settled.pop() is some(index) {
    winner = cells[index]
    later = @layout.position_at(index)
    mover = 1 - later.turn
    @each_move(later.squares, mover, change => {
      earlier = index + change + (mover - later.turn) * (count / 2)
      if cells[earlier] != draw { return }
      hopes[earlier] -= 1
      if winner == mover or hopes[earlier] == 0 {
        cells[earlier] = winner
        settled.push(earlier)
      }
    })
  }

  Table.of(@layout, cells)
}
