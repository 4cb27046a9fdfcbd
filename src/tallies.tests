import ./atlas { Atlas }
import ./layout { Layout }
import ./samples

test "a sample of a large set scores about as the whole set does" {
  small = Layout.parse("turns w b\npieces x y\noutcomes w=win\nboard\n" + "....\n".repeat(4))
  features = Features.new(samples.uniform_table(small), Atlas.new(small), :stored, 2048)

  // Every eighth chunk is from the same word, so a sample at a fixed stride would see only that
  // one.
  set = List.filled_by(8 * 2048, i => Chunk { word: i % 8, bits: u64.max_value() })
  var tally = Tallied.new(set)
  estimate = tally.estimate(features)
  for test, feature in features.all {
    count = bits.count(features.narrow(set, test))
    expect (estimate.of(feature) - F64(count)).abs() < 0.01 * F64(bits.count(set))
  }
}

test "a tally that's flipped or narrowed is the same as a new one" (
  rounds: [List<(u8, u8)>; 5],
  sample_words: u8,
) {
  shape = samples.chess_sized(2)
  var words = List.filled(24, u64(0)), tally = Tallied.new([])
  features = Features.new(
    samples.uniform_table(shape),
    Atlas.new(shape),
    :computed(false),
    1 + sample_words % 24,
  )
  for round, changes in rounds {
    before = copy words
    for (word, positions) in changes { words[word % 24] ^= u64(positions % 8) << 20 }
    tally.flip(features, bits.sparse(24, word => words[word] ^ before[word]))
    var fresh = Tallied.new(bits.sparse(24, word => words[word]))
    expect tally.estimate(features) == fresh.estimate(features) and tally == fresh

    test = (97 * round + sample_words) % features.all.size
    var narrowed = tally.narrowed(features, test)
    var recounted = Tallied.new(features.narrow(tally.set, test))
    expect narrowed.estimate(features) == recounted.estimate(features)
  }
}
