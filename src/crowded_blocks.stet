// The same measures, for a block at a time. The last anchor, or the runner, has a different square
// in each of the block's words, and the other anchors are fixed.
part of crowding

// Removes the positions that fail a test from the block that begins at word `first`.
pub inline fn Crowding.keep(self, anchors: Size, test: Compound, first: Size, edit block: Block) {
  match test.measure {
    :exits(piece) => @keep_exits(anchors, piece, test, first, edit block)
    :nearest(gait, piece) =>
      keep_nearest(@walks[Int(gait)], anchors, piece, test, first, edit block)
    else => {
      var words = copy block
      @keep_by_words(anchors, test, first, edit words)
      block = copy words
    }
  }
}

// Rules seldom test lanes, so those have no vector code.
simd fn Crowding.keep_by_words(
  self,
  anchors: Size,
  test: Compound,
  first: Size,
  edit block: Block,
) {
  var chunks = [Chunk { word: 0, bits: 0 }; 64], size = 0
  bits.each_occupied(block, k => {
    chunks[size] = Chunk { word: first + k, bits: block[k] }
    size += 1
  })

  block.fill(0)
  size = @retain(anchors, test, edit chunks[..size])
  for chunk in chunks[..size] { block[chunk.word - first] = chunk.bits }
}

// Word k has only square k.
const diagonal: Block = diagonal_block()

fn diagonal_block() -> Block {
  var block = [u64(0); 64]
  for k in 0..64 { block[k] = u64(1) << k }
  block
}

inline fn Crowding.keep_exits(
  self,
  anchors: Size,
  piece: Size,
  test: Compound,
  first: Size,
  edit block: Block,
) {
  var taken = u64(0), blocked = Count {}
  for fixed in 1..anchors {
    square = square_at(first, 6 * fixed)
    blocked.add(@neighbor_of[square] & ~bits.spread(taken, square))
    taken |= u64(1) << square
  }

  // Bit n + 2 says whether n exits pass.
  accepted = ((u64(8) << test.high) - (u64(4) << test.low)) ^ test.flip
  if piece == anchors {
    answers = @by_blocked_exits(test)
    if_clear = blocked.choose(3, answers)
    if_blocked = blocked.choose(3, [answers[1], answers[2], answers[3], answers[4], 0])
    for k in 0..64 {
      beside = if (taken >> k) & 1 != 0 { 0 } else { @neighbor_of[k] }
      block[k] &= choose(beside, if_blocked, if_clear)
    }
  } else if piece == anchors - 1 {
    for k in 0..64 {
      free = @neighbors[k] & ~taken
      answers = accepted >> (free.count_ones() & 63)
      block[k] &= choose(free, bits.spread(answers, 1), bits.spread(answers, 2))
    }
  } else {
    free = @neighbors[square_at(first, 6 * (anchors - 1 - piece))] & ~taken
    answers = accepted >> (free.count_ones() & 63)
    (two_less, one_less) = (bits.spread(answers, 0), bits.spread(answers, 1))
    if_away = choose(free, one_less, bits.spread(answers, 2))
    for k in 0..64 {
      if_beside = choose(free & ~diagonal[k], two_less, one_less)
      block[k] &= if (free >> k) & 1 != 0 { if_beside } else { if_away }
    }
  }
}

inline fn keep_nearest(
  walks: WalkSets,
  anchors: Size,
  piece: Size,
  test: Compound,
  first: Size,
  edit block: Block,
) {
  (near, far) = (walks.at_least[test.low], walks.at_least[test.high + 1])

  // These are the squares that are far enough, and too far, from all the other fixed anchors.
  var enough = u64.max_value(), too_far = u64.max_value()
  for fixed in 1..anchors {
    if fixed == anchors - 1 - piece { continue }
    enough &= near[square_at(first, 6 * fixed)]
    too_far &= far[square_at(first, 6 * fixed)]
  }

  if piece == anchors {
    for k in 0..64 {
      block[k] &= (enough & near[k] & ~(too_far & far[k])) ^ test.flip
    }
  } else if piece == anchors - 1 {
    for k in 0..64 {
      over_low = if (enough >> k) & 1 != 0 { near[k] } else { 0 }
      over_high = if (too_far >> k) & 1 != 0 { far[k] } else { 0 }
      block[k] &= (over_low & ~over_high) ^ test.flip
    }
  } else {
    own = square_at(first, 6 * (anchors - 1 - piece))
    (enough, too_far) = (near[own] & bits.spread(enough, own), far[own] & bits.spread(too_far, own))
    for k in 0..64 {
      over_low = if (enough >> k) & 1 != 0 { enough } else { 0 }
      over_high = if (too_far >> k) & 1 != 0 { too_far } else { 0 }
      block[k] &= (over_low & ~over_high) ^ test.flip
    }
  }
}
