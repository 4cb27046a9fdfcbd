// Why alike pieces make groups, and why a position has the same entry as its standard form.
part of copies

proof fn Step.keeps_entry(self, source: Table, turn: Int, squares: [Int]) {
  require @is_symmetry_of(source),
    0 <= turn < source.layout.turns.size,
    source.layout.places(squares)
  claim entry_at(source, turn, @applied(source.layout.board, squares))
    == entry_at(source, turn, squares)

  source.layout.has_index(turn, squares)
}

proof fn swap_keeps_entry(source: Table, a: Size, b: Size, turn: Int, squares: [Int]) {
  require are_alike(source, a, b), a < squares.size, b < squares.size
  require 0 <= turn < source.layout.turns.size, source.layout.places(squares)
  claim source.layout.places(squares.swapped(a, b))
  claim entry_at(source, turn, squares.swapped(a, b)) == entry_at(source, turn, squares)

  Step.swap(a, b).keeps_entry(source, turn, squares)
}

proof fn still_is_symmetry(source: Table) {
  claim Step.motion(:still).is_symmetry_of(source)

  shape = source.layout
  prove every index in 0..shape.position_count { Step.motion(:still).keeps(source, index) } by {
    shape.has_position(index)
  }
}

proof fn alike_with_itself(source: Table, piece: Size) {
  require piece < source.layout.pieces.size
  claim are_alike(source, piece, piece)

  shape = source.layout
  prove every index in 0..shape.position_count { Step.swap(piece, piece).keeps(source, index) } by {
    shape.has_position(index)
  }
}

// Two pieces can be swapped by three swaps with a third.
proof fn alike_through(source: Table, third: Size, a: Size, b: Size) {
  require max(third, max(a, b)) < source.layout.pieces.size
  claim if are_alike(source, third, a) and are_alike(source, third, b) { are_alike(source, a, b) }

  alike_with_itself(source, a)
  if a == b or a == third or not (are_alike(source, third, a) and are_alike(source, third, b)) {
    return
  }

  shape = source.layout
  prove every index in 0..shape.position_count { Step.swap(a, b).keeps(source, index) } by {
    spec (turn, start) = (shape.turn_at(index), shape.squares_at(index))
    spec once = start.swapped(third, a)
    spec twice = once.swapped(third, b)
    shape.has_position(index)
    swap_keeps_entry(source, third, a, turn, start)
    swap_keeps_entry(source, third, b, turn, once)
    swap_keeps_entry(source, third, a, turn, twice)
  }
}

proof fn joins_group(source: Table, leaders: [Size], piece: Size, leader: Size) {
  require leaders.size == piece, piece < source.layout.pieces.size, are_groups_of(leaders, source)
  require every other, first in leaders { first <= other and leaders[first] == first }
  require is_leader_for(leader, source, leaders, piece)
  claim are_groups_of(leaders + [leader], source)

  alike_with_itself(source, piece)
  prove every other: Size {
    if other < piece {
      are_alike(source, other, piece) == (leaders[other] == leader)
        and are_alike(source, piece, other) == (leaders[other] == leader)
    }
  } by {
    alike_through(source, piece, other, piece)
    alike_through(source, leader, piece, leader)
  }
}

// Swaps can put one piece after another on its square.
proof fn rearranging_keeps_entry(
  source: Table,
  found: Symmetries,
  turn: Int,
  goal: [Int],
  squares: [Int],
  piece: Size,
) {
  require are_groups_of(found.leaders, source), found.rearranges(goal, squares)
  require 0 <= turn < source.layout.turns.size, source.layout.places(squares)
  require piece <= squares.size, goal[..piece] == squares[..piece]
  decreases squares.size - piece
  claim entry_at(source, turn, goal) == entry_at(source, turn, squares)

  if piece == squares.size { return }
  found.has_partner(goal, squares, piece)
  prove every other in piece..squares.size {
    if found.leaders[other] == found.leaders[piece] and squares[other] == goal[piece] {
      entry_at(source, turn, goal) == entry_at(source, turn, squares)
    }
  } by {
    swap_keeps_entry(source, piece, Size(other), turn, squares)
    found.one_more_swap(goal, squares, piece, other)
    rearranging_keeps_entry(source, found, turn, goal, squares.swapped(piece, other), piece + 1)
  }
}

pub proof fn form_has_same_entry(source: Table, found: Symmetries, index: Int) {
  require are_symmetries_of(found, source), 0 <= index < source.layout.position_count

  spec form = found.form(source.layout, index)
  claim source.entry(form) == source.entry(index)
  claim found.form(source.layout, form) == form

  shape = source.layout
  found.copies_share_form(shape, index, form)
  shape.has_position(index)

  (turn, squares) = (shape.turn_at(index), shape.squares_at(index))
  motion = found.motion_between(shape, index, form)
  Step.motion(motion).keeps_entry(source, turn, squares)
  rearranging_keeps_entry(
    source,
    found,
    turn,
    all_moved(squares, motion, shape.board),
    shape.squares_at(form),
    0,
  )
}
