// Finds a table's symmetries, and leaves out the positions that they make copies of others.
import masks
import parallel
import ./bits { word_bits }
import ./board { Board }
import ./layout { Position }
import ./motions { Motion }
import ./symmetries { Symmetries }
import ./tables { Table }

// One thread compares this many positions at a time. Most steps fail in the first few parts.
const part_size = 4096

// Something that may be a symmetry: a motion, or a swap of two pieces' squares.
pub type Step = motion(Motion) | swap(Size, Size)

pub fn find_symmetries(source: Table) -> Symmetries {
  shape = source.layout
  motions = Motion.all.map(
    motion => motion == :still
      or (motion.is_allowed(shape.board) and is_kept_by(source, :motion(motion)))
  )

  // A piece that's alike with one of a group is alike with all of it, so only leaders are asked.
  var leaders = List<Size>()
  for piece in 0..shape.pieces.size { leaders.push(leader_for(source, leaders, piece)) }
  Symmetries { motions, leaders }
}

fn leader_for(source: Table, leaders: [Size], piece: Size) -> Size {
  for other, leader in leaders {
    if leader == other and is_kept_by(source, :swap(leader, piece)) { return leader }
  }

  piece
}

// The step takes every position to one with the same entry.
fn is_kept_by(source: Table, step: Step) -> Bool {
  starts =
    List.filled_by(source.layout.position_count.ceil_div(part_size), part => Size(part * part_size))
  parallel.find_where(starts, start => not is_part_kept_by(source, step, start)) is none
}

fn is_part_kept_by(source: Table, step: Step, start: Size) -> Bool {
  shape = source.layout
  var position = shape.position_at(start), image = copy position
  for index in start..min(start + part_size, shape.position_count) {
    step.apply(shape.board, position, edit image)
    if source.cell(shape.index_of(image)) != source.cell(index) { return false }
    shape.advance(edit position)
  }

  true
}

// Overwrites `image`, so that a loop over a table needn't allocate.
inline fn Step.apply(self, board: Board, position: Position, edit image: Position) {
  image.turn = position.turn
  match self {
    :motion(motion) => for piece, square in position.squares {
      image.squares[piece] = motion.image(board, square)
    }
    :swap(a, b) => for piece in 0..image.squares.size {
      image.squares[piece] =
        position.squares[if piece == a { b } else if piece == b { a } else { piece }]
    }
  }
}

// Returns the table with every position but the standard forms made illegal.
pub fn standard_forms(source: Table, found: Symmetries) -> Table {
  source.only(parallel.filled_by(source.word_count(), word => standard_in(source, found, word)))
}

// Returns the positions of a word that are legal and standard.
fn standard_in(source: Table, found: Symmetries, word: Size) -> u64 {
  legal = source.legal_in(word)
  masks.bitmask_x64(k => {
    index = word * word_bits + k
    (legal >> k) & 1 == 1 and found.standard(source.layout, index) == index
  })
}
