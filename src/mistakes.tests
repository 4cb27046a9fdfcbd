fn plain_gaps(roster: Roster, wrong: Dense) -> Gaps {
  var gaps = Gaps.new(), start = 0
  for word, positions in wrong {
    Chunk { word, bits: positions }.each_index(bit => {
      index = roster.index(bit)
      gaps.count_gap(index - start, 1)
      start = index + 1
    })
  }

  gaps
}

test "the gaps are those of the whole set, after any changes" (rounds: [List<(u8, u64, u8)>; 4]) {
  expect_plain_gaps(:whole, rounds)
}

test "listed positions' gaps are those of the whole set, after any changes" (
  rounds: [List<(u8, u64, u8)>; 4],
) {
  expect_plain_gaps(:listed(List.filled_by(256 * 64, bit => Size(bit + bit * bit / 999))), rounds)
}

fn expect_plain_gaps(roster: Roster, rounds: [List<(u8, u64, u8)>; 4]) {
  var wrong = List.filled(256, u64(0)), mistakes = Mistakes.new(roster, wrong)
  for changes in rounds {
    before = copy wrong
    for (word, positions, kind) in changes {
      wrong[word] = [0, positions, wrong[word] ^ u64(1) << (positions % 64)][kind % 3]
      if kind > 200 { wrong[word..].first_items(kind - 200).fill(0) }
    }

    flips = bits.sparse(wrong.size, word => wrong[word] ^ before[word])
    mistakes.flip(flips, mistakes.gaps_after(roster, flips))
    expect mistakes.gaps == plain_gaps(roster, wrong) and mistakes == Mistakes.new(roster, wrong)
  }
}
