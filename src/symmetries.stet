// The motions and swaps that leave a table as it is, and the standard form that they give a
// position.
import masks
import ./layout { Invalid, Layout }
import ./motions { Motion }

// `motions` says whether each of `Motion.all` is a symmetry. A piece's leader is the first piece
// that it's alike with, which may be itself.
pub data Symmetries { motions: List<Bool>, leaders: List<Size> }
  where are_closed(motions), are_leaders(leaders)

// Combining or repeating these motions gives no others.
pub fn are_closed(motions: [Bool]) -> Bool {
  motions.size == Motion.all.size and motions[Int(Motion.still)] and Motion.all.all(first => {
    Motion.all.all(next => {
      not (motions[Int(first)] and motions[Int(next)]) or motions[Int(first.followed_by(next))]
    })
  })
}

pub fn are_leaders(leaders: [Size]) -> Bool {
  every piece, leader in leaders { leader <= piece and leaders[leader] == leader }
}

// With these, every position is its own standard form.
pub fn Symmetries.empty(shape: Layout) -> Symmetries {
  Symmetries {
    motions: Motion.all.map(motion => motion == :still),
    leaders: List.filled_by(shape.pieces.size, piece => Size(piece)),
  }
}

pub fn Symmetries.has(self, motion: Motion) -> Bool { @motions[Int(motion)] }

pub fn Symmetries.is_empty(self) -> Bool {
  (Motion.all.all(motion => @has(motion) == (motion == :still)))
    and every piece, leader in @leaders { leader == piece }
}

// They're for this layout's pieces, and its board allows their motions.
pub fn Symmetries.fits(self, shape: Layout) -> Bool {
  @leaders.size == shape.pieces.size and are_allowed(@motions, shape)
}

fn are_allowed(motions: [Bool], shape: Layout) -> Bool {
  Motion.all.all(motion => not motions[Int(motion)] or motion.is_allowed(shape.board))
}

// Returns the index of a position's standard form. Motions and swaps can be done in any order, and
// any number of motions make one, so it's enough to try each motion and then swap for the best.
pub fn Symmetries.standard(self, shape: Layout, index: Size) -> Size {
  position = shape.position_at(index)
  var earliest = index, image = copy position
  for motion in Motion.all {
    if not @has(motion) { continue }
    for piece, square in position.squares {
      image.squares[piece] = motion.image(shape.board, square)
    }

    @sort_alike(edit image.squares)
    earliest = min(earliest, shape.index_of(image))
  }

  earliest
}

// Swaps alike pieces until each group's squares are in order.
fn Symmetries.sort_alike(self, edit squares: [Size]) {
  for a in 0..squares.size {
    for b in a + 1..squares.size {
      if @leaders[a] == @leaders[b] and squares[a] > squares[b] { squares.swap(a, b) }
    }
  }
}

// Returns the line that names them, as in "symmetries left_right hound1=hound2".
pub fn Symmetries.line(self, shape: Layout) -> Text {
  var words =
    Motion.all.filter(motion => motion.is_named and @has(motion)).map(motion => "{motion.name}")
  for leader in 0..@leaders.size {
    var group = List<Str>()
    for piece, name in shape.pieces {
      if @leaders[piece] == leader { group.push(name) }
    }

    if group.size > 1 { words.push(group.join("=")) }
  }

  if words.is_empty() { "symmetries none" } else { "symmetries {words.join(" ")}" }
}

// Returns them as a rules file has them: a byte with a bit for each of `Motion.all`, from the
// lowest, and then a byte for each piece, with its leader.
pub fn Symmetries.encode(self) -> List<u8> {
  mask = masks.bitmask_x16(k => @motions.get(k) == true)
  [u8(mask)] + @leaders.map(leader => u8(leader))
}

pub fn Symmetries.decode(record: [u8], shape: Layout) -> Symmetries {
  if record.size != 1 + shape.pieces.size { fail damaged("pieces that aren't its own") }
  leaders = record[1..].map(leader => Size(leader))
  if not are_leaders(leaders) { fail damaged("groups that its pieces can't make") }

  motions = List.filled_by(Motion.all.size, k => (record[0] >> k) & 1 == 1)
  if not are_allowed(motions, shape) { fail damaged("a motion that its board doesn't allow") }
  if not are_closed(motions) { fail damaged("motions without all that they combine into") }
  Symmetries { motions, leaders }
}

fn damaged(what: Str) -> Invalid {
  Invalid { message: "the file is damaged, since it records {what}" }
}
