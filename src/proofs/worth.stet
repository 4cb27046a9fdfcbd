// What dropping a rule does to a position's outcome, and to a file's size.
part of worth

proof fn outcome_without(
  list: RuleList,
  at: Int,
  first: Int,
  board: Board,
  turn: Int,
  squares: [Int],
) {
  require 0 <= at < list.rules.size, first >= 0
  decreases max(list.rules.size - first, 0)

  spec reaches = every k in first..at { not meaning.applies(list.rules[k], board, turn, squares) }
  claim meaning.outcome_from(without(list, at), first, board, turn, squares)
    == meaning.outcome_from(
      list,
      if reaches { max(first, at) + 1 } else { first },
      board,
      turn,
      squares,
    )

  if first < list.rules.size { outcome_without(list, at, first + 1, board, turn, squares) }
}

// A position that reaches the rule goes on to those below it, and any other is left as it was.
proof fn ruled_without(list: RuleList, at: Int, shape: Layout, index: Int) {
  require 0 <= at < list.rules.size

  spec turn = turn_in(index, shape.board.size(), shape.pieces.size)
  spec squares = squares_in(index, shape.board.size(), shape.pieces.size)
  spec first = if meaning.reaches(list, at, shape.board, turn, squares) { at + 1 } else { 0 }
  claim meaning.ruled(without(list, at), shape, index)
    == meaning.outcome_from(list, first, shape.board, turn, squares)

  outcome_without(list, at, 0, shape.board, turn, squares)
}

proof fn chosen_are_mistakes(
  chosen: Block,
  reaching: Block,
  legal: Block,
  below: Block,
  wrong: Block,
  source: Table,
  ruled: Ruling,
  setting: Setting,
  block: Size,
  at: Size,
) {
  require ruled.layout == source.layout, (block + 1) * block_size <= source.layout.position_count
  require at < ruled.list.rules.size, setting.describes(source.layout, block)
  require has_reaching(reaching, legal, ruled, setting, at)
  require has_wrong(below, source, ruled, setting, block, at + 1)
  require has_wrong(wrong, source, ruled, setting, block, 0)
  require every j in 0..64 {
    every k in 0..64 {
      has_bit(legal[j], k) == (source.entry(block * block_size + 64 * j + k) != illegal)
        and has_bit(chosen[j], k)
          == has_bit(if has_bit(reaching[j], k) { below[j] } else { wrong[j] }, k)
    }
  }

  claim every j in 0..64 {
    every k in 0..64 {
      has_bit(chosen[j], k)
        == is_misruled(source, without(ruled.list, at), block * block_size + 64 * j + k)
    }
  } by {
    ruled_without(ruled.list, at, source.layout, block * block_size + 64 * j + k)
  }
}

proof fn by_index(set: Block, source: Table, list: RuleList, block: Int) {
  require has_mistakes(set, source, list, block)

  spec start = block * block_size
  claim every index in start..start + block_size {
    is_in(set, start, index) == is_misruled(source, list, index)
  }
}

// Only the rule's own bytes and the exception table's size change.
proof fn saving(source: Table, scope: Scope, list: RuleList, at: Int, indexes: [Int]) {
  require 0 <= at < list.rules.size
  require packing.lists_misruled(indexes, source, without(list, at), source.layout.position_count)

  spec shape = source.layout
  claim file_size(source, scope, without(list, at)) - file_size(source, scope, list)
    == exceptions.size_for(exceptions.widths(indexes), shape)
      - exceptions.size_for(exceptions.widths(packing.misruled(source, list)), shape)
      - list.rules[at].bytes(shape).size

  packing.only_listing(indexes, source, without(list, at))
  prove list.rules == list.rules[..at] + [list.rules[at]] + list.rules[at + 1..]
  prove list.bytes(shape).size
    == without(list, at).bytes(shape).size + list.rules[at].bytes(shape).size
}
