import ./rules { Relation }
import ./samples

// Every test for a value near the ends of its measure's range, or near 0.
fn tests_of(shape: Layout) -> List<Test> {
  measures.all(shape).flat_map(measure => {
    range = measure.range(shape)
    values = [range.low, -1, 0, 1, 2, 5, range.high].filter(v => range.low <= v <= range.high)
    Set.of(values).keys().flat_map(value => {
      Relation.all.map(relation => Test { measure, relation, value })
    })
  })
}

test "each sieve agrees with its test, with any number of pieces" {
  set_time_limit(120s)
  shape = samples.chess_sized(each(2, 3, 4, 5))
  atlas = Atlas.new(shape)
  tests = tests_of(shape)
  sieves = Sieves.new(shape, atlas, tests)
  set = samples.crowded_set(shape, 6, 1)
  positions = samples.indexes(set).map(index => (index, shape.position_at(index)))
  for at, test in tests {
    is_negated = at % 3 == 0
    expected = positions.filter(((_, position)) => test.passes(atlas, position) != is_negated)
    expect samples.indexes(sieves.narrow(set, at, is_negated)) == expected.map(pair => pair.0)
  }
}

test "a stack of sieves passes what they do one after another" {
  set_time_limit(120s)
  shape = samples.chess_sized(each(2, 3, 4))
  tests = tests_of(shape)
  sieves = Sieves.new(shape, Atlas.new(shape), tests)
  parts = [samples.crowded_set(shape, 3000, 1), samples.crowded_set(shape, 100, 2)]
  sets = parts.map(part => {
    var set = Indexed.new(List.filled(shape.position_count / word_bits, u64(0)))
    set.flip(part)
    set
  })

  both = bits.sparse(sets[0].words.size, word => sets[0].words[word] | sets[1].words[word])
  for seed in 1..200 {
    chosen = [17, 101, 211].map(step => Size(seed * step % tests.size))
    var expected = sieves.narrow(both, chosen[0], true)
    var found = Sparse()
    for test in chosen[1..] { expected = sieves.narrow(expected, test, false) }
    sieves.each_block(sieves.stack(chosen[1..], chosen[0]), sets[0], sets[1], (first, block) => {
      bits.push_block(edit found, first, block)
    })

    expect found == expected
  }
}

test "each crowding test gives the same for a block as for its words" {
  set_time_limit(120s)
  shape = samples.chess_sized(each(2, 3, 4, 5))
  sieves = Sieves.new(shape, Atlas.new(shape), tests_of(shape))
  for at, sieve in sieves.sieves {
    :compound(compound) = sieve else continue
    for chunk in samples.crowded_set(shape, 8, u64(at)) {
      first = chunk.word - chunk.word % block_words
      var block = [u64.max_value(); 64], found = Sparse(), all = Sparse()
      bits.push_block(edit all, first, block)
      sieves.crowding.keep(sieves.anchors, compound, first, edit block)
      bits.push_block(edit found, first, block)
      expect found == sieves.narrow(all, at, false)
    }
  }
}
