// Why sorting each group gives the earliest copy, and why copies have the same standard form.
part of symmetries

pub proof fn Symmetries.one_more_swap(self, first: [Int], squares: [Int], a: Int, b: Int) {
  require @rearranges(first, squares), 0 <= a < squares.size, 0 <= b < squares.size
  require @leaders[a] == @leaders[b]
  claim @rearranges(first, squares.swapped(a, b))

  prove @grouped(squares.swapped(a, b)) == @grouped(squares).swapped(a, b)
}

// If two arrangements agree before some piece, its square in one is a later alike piece's in the
// other.
pub proof fn Symmetries.has_partner(self, a: [Int], b: [Int], piece: Int) {
  require @rearranges(a, b), 0 <= piece < a.size, a[..piece] == b[..piece]
  claim any other in piece..b.size { @leaders[other] == @leaders[piece] and b[other] == a[piece] }

  (left, right) = (@grouped(a), @grouped(b))
  comes_later(left, right, piece)
}

proof fn comes_later<T: Exact>(a: [T], b: [T], at: Int) {
  require is_permutation(a, b), a.size == b.size, 0 <= at < a.size, identical(a[..at], b[..at])
  claim any other in at..b.size { identical(b[other], a[at]) }

  permutation_count_of(a, b, a[at])
}

proof fn Symmetries.sorted_is_earliest(
  self,
  shape: Layout,
  turn: Int,
  sorted: [Int],
  other: [Int],
  piece: Int,
) {
  require shape.places(sorted),
    shape.places(other),
    @rearranges(other, sorted),
    @are_sorted(sorted, sorted.size)
  require 0 <= piece <= sorted.size, sorted[..piece] == other[..piece]
  decreases sorted.size - piece
  claim index_in(turn, sorted, shape.board.size()) <= index_in(turn, other, shape.board.size())

  if piece == sorted.size { return }
  @has_partner(other, sorted, piece)
  if sorted[piece] == other[piece] {
    @sorted_is_earliest(shape, turn, sorted, other, piece + 1)
  } else {
    layout.is_earlier(turn, sorted, other, piece, shape.board.size())
  }
}

proof fn Symmetries.both_rearranged(self, a: [Int], b: [Int], c: [Int]) {
  require @rearranges(a, b), @rearranges(a, c)
  claim @rearranges(b, c)
}

proof fn Symmetries.stays_on_board(self, shape: Layout, a: [Int], b: [Int]) {
  require @rearranges(a, b), shape.places(a)
  claim shape.places(b)
}

// Of the copies that one motion leads to, the one whose groups are in order is the earliest.
proof fn Symmetries.sorted_copy(self, shape: Layout, index: Int, motion: Motion, sorted: [Int]) {
  require @fits(shape), 0 <= index < shape.position_count, @has(motion)

  spec moved = all_moved(shape.squares_at(index), motion, shape.board)
  spec turn = shape.turn_at(index)

  require @rearranges(moved, sorted), @are_sorted(sorted, sorted.size)

  claim shape.places(sorted) and @is_copy(shape, index, index_in(turn, sorted, shape.board.size()))
  claim every other in 0..shape.position_count {
    if shape.turn_at(other) == turn and @leads(motion, shape, index, other) {
      index_in(turn, sorted, shape.board.size()) <= other
    }
  } by {
    shape.has_position(other)
    @sorted_is_earliest(shape, turn, sorted, shape.squares_at(other), 0)
  }

  shape.has_position(index)
  @stays_on_board(shape, moved, sorted)
  shape.has_index(turn, sorted)
}

// Swaps can be done before a motion or after it.
proof fn Symmetries.moved_together(self, a: [Int], b: [Int], motion: Motion, board: Board) {
  require @rearranges(a, b)
  claim @rearranges(all_moved(a, motion, board), all_moved(b, motion, board))

  prove @grouped(all_moved(a, motion, board))
    == @grouped(a).map(pair => (pair.0, motion.moved(board, pair.1)))
  prove @grouped(all_moved(b, motion, board))
    == @grouped(b).map(pair => (pair.0, motion.moved(board, pair.1)))
}

// Moving a copy again gives, but for swaps, what the two motions combined give.
proof fn Symmetries.moved_again(
  self,
  shape: Layout,
  from: Int,
  to: Int,
  first: Motion,
  next: Motion,
) {
  require @fits(shape), from >= 0, @has(first), @has(next), @leads(first, shape, from, to)

  spec start = shape.squares_at(from)
  spec at_once = all_moved(start, first.followed_by(next), shape.board)
  spec in_turn = all_moved(shape.squares_at(to), next, shape.board)
  claim @has(first.followed_by(next)) and @rearranges(in_turn, at_once)

  @moved_together(all_moved(start, first, shape.board), shape.squares_at(to), next, shape.board)
  prove every square in start {
    next.moved(shape.board, first.moved(shape.board, square))
      == first.followed_by(next).moved(shape.board, square)
  } by {
    motions.combine(first, next, shape.board, square)
  }

  @both_rearranged(at_once, in_turn, at_once)
}

pub proof fn Symmetries.copy_of_copy(self, shape: Layout, a: Int, b: Int, c: Int) {
  require @fits(shape), @is_copy(shape, a, b), @is_copy(shape, b, c)
  claim @is_copy(shape, a, c)

  (first, next) = (@motion_between(shape, a, b), @motion_between(shape, b, c))
  @moved_again(shape, a, b, first, next)
  @both_rearranged(
    all_moved(shape.squares_at(b), next, shape.board),
    all_moved(shape.squares_at(a), first.followed_by(next), shape.board),
    shape.squares_at(c),
  )
}

pub spec fn Symmetries.motion_between(self, shape: Layout, from: Int, to: Int) -> Motion {
  opaque

  claim if @is_copy(shape, from, to) { @has(result) and @leads(result, shape, from, to) }

  Motion.all.first_where(motion => @has(motion) and @leads(motion, shape, from, to)) else :still
}

// Three more of any motion undo it.
proof fn Symmetries.copy_in_reverse(self, shape: Layout, a: Int, b: Int) {
  require @fits(shape), @is_copy(shape, a, b)
  claim @is_copy(shape, b, a)

  motion = @motion_between(shape, a, b)
  back = motion.followed_by(motion.followed_by(motion))
  @moved_again(shape, a, b, motion, back)
  prove all_moved(shape.squares_at(a), :still, shape.board) == shape.squares_at(a)
}

pub proof fn Symmetries.form_is_earliest(self, shape: Layout, index: Int) {
  require @fits(shape), 0 <= index < shape.position_count
  claim @is_earliest_copy(shape, index, @form(shape, index))
}

// So of positions that are copies of one another, just one is standard.
pub proof fn Symmetries.copies_share_form(self, shape: Layout, a: Int, b: Int) {
  require @fits(shape), @is_copy(shape, a, b)
  claim @form(shape, a) == @form(shape, b)

  @copy_in_reverse(shape, a, b)
  @copy_of_copy(shape, a, b, @form(shape, b))
  @copy_of_copy(shape, b, a, @form(shape, a))
}

pub proof fn Symmetries.all_standard_if_empty(self, shape: Layout) {
  require @fits(shape), @is_empty()
  claim every index in 0..shape.position_count { @form(shape, index) == index } by {
    @only_copy(shape, index, @form(shape, index))
  }
}

proof fn Symmetries.only_copy(self, shape: Layout, from: Int, to: Int) {
  require @fits(shape), @is_empty(), @is_copy(shape, from, to)
  claim from == to

  (a, b) = (shape.squares_at(from), shape.squares_at(to))
  prove @motion_between(shape, from, to) == :still and all_moved(a, :still, shape.board) == a
  shape.has_position(from)
  shape.has_position(to)
  @sorted_is_earliest(shape, shape.turn_at(from), a, b, 0)
  @sorted_is_earliest(shape, shape.turn_at(from), b, a, 0)
}
