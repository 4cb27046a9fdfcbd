// Solves the chase game on a board of 64 squares, where a word has every square of the last hound.
//
// It works in the table's own two digits. The first has the legal positions that the hounds haven't
// won, and the second has those that the hare hasn't won, so a draw is in both.
part of chase

const blocks_per_job = 64

// A direction: how it changes a square's number, and all ones for each square that it can leave.
data Move { change: Int, is_from: Block }

// `block_moves` are those of the piece before the last, which moves within a block.
data Moves { game: read Game, block_moves: List<Move>, not_leftmost: u64, not_rightmost: u64 }

fn Game.solve_by_words(self) -> Table {
  half = @layout.position_count / word_bits / 2
  var uncaught = List.filled(2 * half, u64(0)), unescaped = List.filled(2 * half, u64(0))
  @set_up(edit uncaught, edit unescaped)

  moves = Moves.new(self)
  var hare_open = List.filled(half / block_words, true), hounds_open = copy hare_open
  loop {
    hare_changed = moves.play(
      hare_side,
      edit unescaped[..half],
      edit uncaught[..half],
      unescaped[half..],
      uncaught[half..],
      edit hare_open,
    )

    hounds_changed = moves.play(
      hounds_side,
      edit uncaught[half..],
      edit unescaped[half..],
      uncaught[..half],
      unescaped[..half],
      edit hounds_open,
    )

    if not hare_changed and not hounds_changed { break }
  }

  // allow(slow-guard): it only looks at the size of each of the two digits.
  Table { layout: @layout, digits: [uncaught, unescaped] }
}

// Marks each legal position as a draw, unless the game ends there whatever moves there are.
fn Game.set_up(self, edit uncaught: [u64], edit unescaped: [u64]) {
  ground = @layout.board.ground[..]
  open = bits.word_where(square => ground[square] == :open)
  sights = List.filled_by(word_bits, from => {
    bits.word_where(to => @layout.board.lane(from, to) == :open)
  })

  hounds = @layout.pieces.size - 1
  job_words = blocks_per_job * block_words
  parallel.each_index(uncaught.size.ceil_div(job_words), job => {
    edit free = uncaught.chunk_up_to(job, job_words)
    edit held = unescaped.chunk_up_to(job, job_words)
    for at in 0..free.size {
      var rest = job * job_words + at, taken = u64(0)
      for _ in 1..hounds { (taken, rest) = (taken | u64(1) << (rest % 64), rest / 64) }
      (turn, hare) = (rest / 64, rest % 64)
      room = open & ~(u64(1) << hare)
      if taken.count_ones() < hounds - 1 or taken & ~room != 0 { continue }

      legal = room & ~taken
      if ground[hare] == :open {
        seen = sights[hare] | bits.all_if(sights[hare] & taken != 0)
        (free[at], held[at]) = (if turn == hounds_side { legal & ~seen } else { legal }, legal)
      } else if ground[hare] == :goal and turn == hounds_side {
        free[at] = legal
      }
    }
  })
}

fn Moves.new(game: Game) -> Moves {
  shape = game.layout.board
  gait = if game.layout.pieces.size == 2 { Gait.hops } else { Gait.steps }
  var block_moves = List<Move>()
  for (right, up) in board.directions[..gait.directions] {
    var is_from = [u64(0); 64]
    for square, edit can_leave in is_from {
      (column, row) = (shape.column(square) + right, shape.row(square) + up)
      can_leave = bits.all_if(0 <= column < shape.width and 0 <= row < shape.height())
    }

    if is_from.any(word => word != 0) {
      block_moves.push(Move { change: up * shape.width + right, is_from })
    }
  }

  Moves {
    game,
    block_moves,
    not_leftmost: bits.word_where(square => shape.column(square) > 0),
    not_rightmost: bits.word_where(square => shape.column(square) < shape.width - 1),
  }
}

// Settles the draws on one side's turn that it wins or loses by the other turn's outcomes so far.
// `is_open` says which blocks may still have a draw. Returns whether it settled any.
fn Moves.play(
  self,
  side: Int,
  edit unwon: [u64],
  edit unlost: [u64],
  next_unwon: [u64],
  next_unlost: [u64],
  edit is_open: [Bool],
) -> Bool {
  job_words = blocks_per_job * block_words
  var changed = List.filled(is_open.size.ceil_div(blocks_per_job), false)
  parallel.each_index(changed.size, job => {
    edit own_unwon = unwon.chunk_up_to(job, job_words)
    edit own_unlost = unlost.chunk_up_to(job, job_words)
    for at, edit open in is_open.chunk_up_to(job, blocks_per_job) {
      if not open { continue }
      (settled, left) = @settle(
        side,
        job * blocks_per_job + at,
        edit own_unwon.chunk(at, block_words),
        edit own_unlost.chunk(at, block_words),
        next_unwon,
        next_unlost,
      )

      open = left != 0
      if settled != 0 { changed[job] = true }
    }
  })

  changed.has(true)
}

// Does that for one block. Returns the union of the words that it settled, and of the draws left.
// A move to an illegal position finds nothing there, so only the board's edges have to be avoided.
simd fn Moves.settle(
  self,
  side: Int,
  block: Size,
  edit unwon: [u64],
  edit unlost: [u64],
  next_unwon: [u64],
  next_unlost: [u64],
) -> (u64, u64) {
  require unwon.size == block_words, unlost.size == block_words

  simd512.enable()
  last_hound = @game.layout.pieces.size - 1
  var can_win = [u64(0); 64], can_hold = [u64(0); 64]
  for piece in 0..last_hound - 1 {
    if (piece == 0) != (side == hare_side) { continue }
    shift = 6 * (last_hound - 2 - piece)
    from = (block >> shift) % 64
    for to in if piece == 0 { @game.hops[from] } else { @game.steps[from] } {
      undecided = next_unwon.chunk(block + (to - from) * (1 << shift), block_words)
      held = next_unlost.chunk(block + (to - from) * (1 << shift), block_words)
      for k in 0..64 { can_win[k] |= held[k] & ~undecided[k] }
      for k in 0..64 { can_hold[k] |= held[k] }
    }
  }

  // These have the block in the middle, so that a move can't lead outside them.
  var wins = [u64(0); 192], holds = [u64(0); 192]
  undecided = next_unwon.chunk(block, block_words)
  held = next_unlost.chunk(block, block_words)
  for k in 0..64 {
    (wins[64 + k], holds[64 + k]) = (held[k] & ~undecided[k], held[k])
  }

  if (side == hare_side) == (last_hound == 1) {
    for move in @block_moves {
      (moved_wins, moved_holds) = (wins[64 + move.change..][..64], holds[64 + move.change..][..64])
      for k in 0..64 { can_win[k] |= moved_wins[k] & move.is_from[k] }
      for k in 0..64 { can_hold[k] |= moved_holds[k] & move.is_from[k] }
    }
  }

  if side == hounds_side {
    for k in 0..64 { can_win[k] |= @beside(wins[64 + k]) }
    for k in 0..64 { can_hold[k] |= @beside(holds[64 + k]) }
  }

  var settled = u64(0), left = u64(0)
  for k in 0..64 {
    draws = unwon[k] & unlost[k]
    unwon[k] &= ~(draws & can_win[k])
    unlost[k] &= ~(draws & ~can_hold[k])
    settled |= draws & (can_win[k] | ~can_hold[k])
    left |= unwon[k] & unlost[k]
  }

  (settled, left)
}

// Returns the squares that are one step from any of these.
inline fn Moves.beside(self, squares: u64) -> u64 {
  // A shift by the width is made in two parts, since the board may be a single row of 64.
  most = (@game.layout.board.width - 1) % 64
  ((squares & @not_rightmost) <<% 1)
    | ((squares & @not_leftmost) >> 1)
    | ((squares <<% most) <<% 1)
    | ((squares >> most) >> 1)
}
