fn plain_gaps(wrong: Dense) -> Gaps {
  var gaps = Gaps.new(), start = 0
  for word, positions in wrong {
    Chunk { word, bits: positions }.each_index(index => {
      gaps.count_gap(index - start, 1)
      start = index + 1
    })
  }

  gaps
}

test "the gaps are those of the whole set, after any changes" (rounds: [List<(u8, u64, u8)>; 4]) {
  var wrong = List.filled(256, u64(0)), mistakes = Mistakes.new(wrong)
  for changes in rounds {
    before = copy wrong
    for (word, positions, kind) in changes {
      wrong[word] = [0, positions, wrong[word] ^ u64(1) << (positions % 64)][kind % 3]
      if kind > 200 { wrong[word..].first_items(kind - 200).fill(0) }
    }

    flips = bits.sparse(wrong.size, word => wrong[word] ^ before[word])
    mistakes.flip(flips, mistakes.gaps_after(flips))
    expect mistakes.gaps == plain_gaps(wrong) and mistakes == Mistakes.new(wrong)
  }
}
