// Finds a table's symmetries, and leaves out the positions that they make copies of others.
part proofs/copies

import masks
import parallel
import ./bits { word_bits }
import ./board { Board }
import ./layout { Layout, Position, index_in }
import ./motions { Motion }
import ./symmetries { Symmetries, all_moved }
import ./tables { Table, illegal }

// One thread compares this many positions at a time. A step that isn't a symmetry usually fails in
// the first batch of parts.
const part_size = 4096
const batch_parts = 128

// Something that may be a symmetry: a motion, or a swap of two pieces' squares.
pub type Step = motion(Motion) | swap(Size, Size)

pub spec fn Step.fits(self, shape: Layout) -> Bool {
  match self {
    :motion(motion) => motion.is_allowed(shape.board)
    :swap(a, b) => a < shape.pieces.size and b < shape.pieces.size
  }
}

pub spec fn Step.applied(self, board: Board, squares: [Int]) -> [Int] {
  match self {
    :motion(motion) => all_moved(squares, motion, board)
    :swap(a, b) => if a < squares.size and b < squares.size {
      squares.swapped(a, b)
    } else {
      squares
    }
  }
}

pub spec fn entry_at(source: Table, turn: Int, squares: [Int]) -> Int {
  opaque

  source.entry(index_in(turn, squares, source.layout.board.size()))
}

// The step takes this position to one with the same entry.
pub spec fn Step.keeps(self, source: Table, index: Int) -> Bool {
  shape = source.layout
  entry_at(source, shape.turn_at(index), @applied(shape.board, shape.squares_at(index)))
    == source.entry(index)
}

pub spec fn Step.is_symmetry_of(self, source: Table) -> Bool {
  @fits(source.layout) and every index in 0..source.layout.position_count { @keeps(source, index) }
}

// These are all of the table's symmetries, and nothing else.
pub spec fn are_symmetries_of(found: Symmetries, source: Table) -> Bool {
  found.fits(source.layout)
    and (every motion: Motion {
      found.has(motion) == Step.motion(motion).is_symmetry_of(source)
    })
    and are_groups_of(found.leaders, source)
}

pub spec fn are_groups_of(leaders: [Size], source: Table) -> Bool {
  every a: Size {
    every b: Size {
      if a < leaders.size and b < leaders.size {
        (leaders[a] == leaders[b]) == are_alike(source, a, b)
      }
    }
  }
}

pub spec fn are_alike(source: Table, a: Size, b: Size) -> Bool {
  opaque

  Step.swap(a, b).is_symmetry_of(source)
}

pub fn find_symmetries(source: Table) -> Symmetries {
  claim are_symmetries_of(result, source)

  Symmetries {
    motions: Motion.all.map(motion => is_symmetry(source, motion)),
    leaders: find_leaders(source),
  }
}

fn is_symmetry(source: Table, motion: Motion) -> Bool {
  claim result == Step.motion(motion).is_symmetry_of(source)

  proof still_is_symmetry(source)
  motion == :still
    or (motion.is_allowed(source.layout.board) and is_kept_by(source, :motion(motion)))
}

fn find_leaders(source: Table) -> List<Size> {
  claim result.size == source.layout.pieces.size and are_groups_of(result, source)

  var leaders = List<Size>()
  for piece in 0..source.layout.pieces.size {
    leader = leader_for(source, leaders, piece)
    proof joins_group(source, leaders, piece, leader)
    leaders.push(leader)
  }

  leaders
}

// A piece that's alike with one of a group is alike with all of it, so only leaders are asked.
fn leader_for(source: Table, leaders: [Size], piece: Size) -> Size {
  proved require leaders.size == piece, piece < source.layout.pieces.size
  claim is_leader_for(result, source, leaders, piece)

  for other, leader in leaders {
    if leader == other and is_kept_by(source, :swap(leader, piece)) { return leader }
  }

  piece
}

spec fn is_leader_for(leader: Size, source: Table, leaders: [Size], piece: Size) -> Bool {
  if leader != piece {
    return leaders.get(leader) == leader and are_alike(source, leader, piece)
  }

  every other in 0..leaders.size {
    leaders[other] != other or not are_alike(source, leaders[other], piece)
  }
}

fn is_kept_by(source: Table, step: Step) -> Bool {
  proved require step.fits(source.layout)
  claim result == step.is_symmetry_of(source)

  parts = source.layout.position_count.ceil_div(part_size)
  var first: Size = 0
  while first < parts {
    invariant every index in 0..min(first * part_size, source.layout.position_count) {
      step.keeps(source, index)
    }

    batch = parallel.filled_by(
      min(batch_parts, parts - first),
      k => is_part_kept_by(source, step, (first + k) * part_size),
    )
    if batch.has(false) { return false }
    prove every index in first * part_size
        ..min((first + batch.size) * part_size, source.layout.position_count) {
      batch[index / part_size - first] and step.keeps(source, index)
    }

    first += batch.size
  }

  true
}

fn is_part_kept_by(source: Table, step: Step, start: Size) -> Bool {
  proved require step.fits(source.layout), start < source.layout.position_count
  claim result == every index in start..min(start + part_size, source.layout.position_count) {
    step.keeps(source, index)
  }

  shape = source.layout
  proof shape.has_position(start)
  var position = shape.position_at(start), image = copy position
  for index in start..min(start + part_size, shape.position_count) {
    invariant index_in(position.turn, position.squares, shape.board.size()) == index
    invariant every done in start..index { step.keeps(source, done) }

    proof shape.has_index(position.turn, position.squares)
    step.apply(shape, position, edit image)
    if source.cell(shape.index_of(image)) != source.cell(index) { return false }
    shape.advance(edit position)
  }

  true
}

// Overwrites `image`, so that a loop over a table needn't allocate.
inline fn Step.apply(self, shape: Layout, position: Position, edit image: Position) {
  proved require @fits(shape),
    shape.places(position.squares),
    image.squares.size == position.squares.size
  claim image.turn == position.turn and image.squares == @applied(shape.board, position.squares)

  image.turn = position.turn
  match self {
    :motion(motion) =>
      symmetries.move_all(position.squares, motion, shape.board, edit image.squares)
    :swap(a, b) => for piece in 0..image.squares.size {
      image.squares[piece] =
        position.squares[if piece == a { b } else if piece == b { a } else { piece }]
    }
  }
}

// `kept` is the table with every position but the standard forms made illegal.
pub spec fn are_standard_forms(kept: Table, source: Table, found: Symmetries) -> Bool {
  kept.layout == source.layout and every index in 0..source.layout.position_count {
    kept.entry(index)
      == if found.form(source.layout, index) == index { source.entry(index) } else { illegal }
  }
}

pub fn standard_forms(source: Table, found: Symmetries) -> Table {
  proved require found.fits(source.layout)
  claim are_standard_forms(result, source, found)

  source.only(parallel.filled_by(source.word_count(), word => standard_in(source, found, word)))
}

// Returns the positions of a word that are legal and standard.
fn standard_in(source: Table, found: Symmetries, word: Size) -> u64 {
  proved require found.fits(source.layout)
  claim every k in 0..64 {
    spec index = 64 * word + k
    has_bit(result, k)
      == (index < source.layout.position_count
        and source.entry(index) != illegal
        and found.form(source.layout, index) == index)
  }

  legal = source.legal_in(word)
  masks.bitmask_x64(k => {
    index = word * word_bits + k
    index < source.layout.position_count
      and (legal >> k) & 1 == 1
      and found.standard(source.layout, index) == index
  })
}
