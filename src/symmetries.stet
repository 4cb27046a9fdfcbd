// The motions and swaps that leave a table as it is, and the standard form that they give a
// position.
part proofs/symmetries

import masks
import ./board { Board }
import ./layout { Invalid, Layout, index_in }
import ./motions { Motion }

// `motions` says whether each of `Motion.all` is a symmetry. A piece's leader is the first piece
// that it's alike with, which may be itself.
pub data Symmetries { motions: List<Bool>, leaders: List<Size> }
  where are_closed(motions), are_leaders(leaders)

// Combining or repeating these motions gives no others.
fn are_closed(motions: [Bool]) -> Bool {
  motions.size == Motion.all.size and motions[Int(Motion.still)] and Motion.all.all(first => {
    Motion.all.all(next => {
      not (motions[Int(first)] and motions[Int(next)]) or motions[Int(first.followed_by(next))]
    })
  })
}

fn are_leaders(leaders: [Size]) -> Bool {
  every piece, leader in leaders { leader <= piece and leaders[leader] == leader }
}

// With these, every position is its own standard form.
pub fn Symmetries.empty(shape: Layout) -> Symmetries {
  claim never panics
  claim result.is_empty() and result.fits(shape)

  Symmetries {
    motions: Motion.all.map(motion => motion == :still),
    leaders: List.filled_by(shape.pieces.size, piece => Size(piece)),
  }
}

pub fn Symmetries.has(self, motion: Motion) -> Bool { @motions[Int(motion)] }

pub fn Symmetries.is_empty(self) -> Bool {
  Motion.all.all(motion => @has(motion) == (motion == :still))
    and every piece, leader in @leaders { leader == piece }
}

// They're for this layout's pieces, and its board allows their motions.
pub spec fn Symmetries.fits(self, shape: Layout) -> Bool {
  @leaders.size == shape.pieces.size
    and every motion: Motion { not @has(motion) or motion.is_allowed(shape.board) }
}

fn are_allowed(motions: [Bool], shape: Layout) -> Bool {
  Motion.all.all(motion => not motions[Int(motion)] or motion.is_allowed(shape.board))
}

pub spec fn all_moved(squares: [Int], motion: Motion, board: Board) -> [Int] {
  squares.map(square => motion.moved(board, square))
}

// Each piece's group, and its square.
pub spec fn Symmetries.grouped(self, squares: [Int]) -> [(Int, Int)] {
  range_list(0, squares.size).map(piece => (Int(@leaders.get(piece) else 0), squares[piece]))
}

// Each group has the same squares in both, in some order.
pub spec fn Symmetries.rearranges(self, a: [Int], b: [Int]) -> Bool {
  opaque

  claim if result { a.size == @leaders.size and b.size == @leaders.size }
  claim if a == b and a.size == @leaders.size { result }

  a.size == @leaders.size and b.size == @leaders.size and is_permutation(@grouped(a), @grouped(b))
}

// One position can become the other by a motion and some swaps. `copy_of_copy` shows that more
// motions and swaps reach nothing else.
pub spec fn Symmetries.is_copy(self, shape: Layout, from: Int, to: Int) -> Bool {
  0 <= from < shape.position_count
    and 0 <= to < shape.position_count
    and shape.turn_at(from) == shape.turn_at(to)
    and any motion: Motion { @has(motion) and @leads(motion, shape, from, to) }
}

pub spec fn Symmetries.leads(self, motion: Motion, shape: Layout, from: Int, to: Int) -> Bool {
  @rearranges(all_moved(shape.squares_at(from), motion, shape.board), shape.squares_at(to))
}

pub spec fn Symmetries.is_earliest_copy(self, shape: Layout, index: Int, earliest: Int) -> Bool {
  @is_copy(shape, index, earliest)
    and every other in 0..earliest { not @is_copy(shape, index, other) }
}

// The index of a position's standard form.
pub spec fn Symmetries.form(self, shape: Layout, index: Int) -> Int {
  opaque

  claim if index >= 0 { 0 <= result <= index }

  if @fits(shape) and 0 <= index < shape.position_count {
    @standard(shape, Size(index))
  } else {
    index
  }
}

// Returns the index of a position's standard form. Motions and swaps can be done in any order, and
// any number of motions make one, so it's enough to try each motion and then swap for the best.
pub fn Symmetries.standard(self, shape: Layout, index: Size) -> Size {
  proved require @fits(shape), index < shape.position_count
  claim never panics
  claim terminates
  claim result <= index and @is_earliest_copy(shape, index, result)

  position = shape.position_at(index)
  var earliest = index, image = copy position
  for done, motion in Motion.all {
    invariant earliest <= index and @is_copy(shape, index, earliest)
    invariant every tried: Motion {
      every other in 0..earliest {
        not (Int(tried) < done
          and @has(tried)
          and shape.turn_at(other) == position.turn
          and @leads(tried, shape, index, other))
      }
    }

    if not @has(motion) { continue }
    move_all(position.squares, motion, shape.board, edit image.squares)
    @sort_alike(edit image.squares)
    proof @sorted_copy(shape, index, motion, image.squares)
    earliest = min(earliest, shape.index_of(image))
  }

  earliest
}

// Overwrites `images`, so that a loop needn't allocate.
pub inline fn move_all(squares: [Size], motion: Motion, board: Board, edit images: [Size]) {
  proved require motion.suits(board),
    images.size == squares.size,
    squares.all(square => square < board.size())
  claim images == all_moved(squares, motion, board)

  for piece, square in squares { images[piece] = motion.image(board, square) }
}

// None of the first few pieces is on a later square than an alike piece that comes after it.
spec fn Symmetries.are_sorted(self, squares: [Int], count: Int) -> Bool {
  squares.size == @leaders.size and every a in 0..count {
    every b in a + 1..squares.size { @leaders[a] != @leaders[b] or squares[a] <= squares[b] }
  }
}

// Swaps alike pieces until each group's squares are in order.
fn Symmetries.sort_alike(self, edit squares: [Size]) {
  proved require squares.size == @leaders.size
  claim @rearranges(old squares, squares) and @are_sorted(squares, squares.size)

  for a in 0..squares.size {
    for b in a + 1..squares.size {
      invariant @rearranges(old squares, squares) and @are_sorted(squares, a)
      invariant every k in a + 1..b { @leaders[a] != @leaders[k] or squares[a] <= squares[k] }

      if @leaders[a] == @leaders[b] and squares[a] > squares[b] {
        proof @one_more_swap(old squares, squares, a, b)
        squares.swap(a, b)
      }
    }
  }
}

// Returns the line that names them, as in "symmetries left_right hound1=hound2".
pub fn Symmetries.line(self, shape: Layout) -> Text {
  var words =
    Motion.all.filter(motion => motion.is_named and @has(motion)).map(motion => "{motion.name}")
  for leader in 0..@leaders.size {
    var group = List<Str>()
    for piece, name in shape.pieces {
      if @leaders[piece] == leader { group.push(name) }
    }

    if group.size > 1 { words.push(group.join("=")) }
  }

  if words.is_empty() { "symmetries none" } else { "symmetries {words.join(" ")}" }
}

// A rules file has a byte with a bit for each of `Motion.all`, from the lowest, and then a byte for
// each piece, with its leader.
pub spec fn Symmetries.bytes(self) -> [u8] { [@mask()] + @leaders.map(leader => u8(leader % 256)) }

pub fn Symmetries.mask(self) -> u8 {
  claim never panics
  claim every k in 0..8 { ((result >> k) & 1 == 1) == @motions[k] }

  u8(masks.bitmask_x16(k => @motions.get(k) == true))
}

pub fn Symmetries.encode(self) -> List<u8> {
  claim result == @bytes()

  [@mask()] + @leaders.map(leader => u8(leader))
}

pub fn Symmetries.decode(record: [u8], shape: Layout) -> Symmetries {
  claim never panics
  claim if succeeds { result.fits(shape) }
  claim every found: Symmetries {
    if found.fits(shape) and record == found.bytes() { succeeds and result == found }
  }

  proof shape.has_few_pieces()
  if record.size != 1 + shape.pieces.size { fail damaged("pieces that aren't its own") }
  leaders = record[1..].map(leader => Size(leader))
  if not are_leaders(leaders) { fail damaged("groups that its pieces can't make") }

  motions = List.filled_by(Motion.all.size, k => (record[0] >> k) & 1 == 1)
  if not are_allowed(motions, shape) { fail damaged("a motion that its board doesn't allow") }
  if not are_closed(motions) { fail damaged("motions without all that they combine into") }
  Symmetries { motions, leaders }
}

fn damaged(what: Str) -> Invalid {
  Invalid { message: "the file is damaged, since it records {what}" }
}
