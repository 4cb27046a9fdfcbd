import ./rules { Relation }
import ./samples

// Every test for a value near the ends of its measure's range, or near 0.
fn tests_of(shape: Layout) -> List<Test> {
  measures.all(shape).flat_map(measure => {
    range = measure.range(shape)
    values = [range.low, -1, 0, 1, 2, 5, range.high].filter(v => range.low <= v <= range.high)
    Set.of(values).keys().flat_map(value => {
      Relation.all.map(relation => Test { measure, relation, value })
    })
  })
}

test "each sieve agrees with its test, with any number of pieces" {
  set_time_limit(120s)
  shape = samples.chess_sized(each(2, 3, 4, 5))
  atlas = Atlas.new(shape)
  tests = tests_of(shape)
  sieves = Sieves.new(shape, atlas, tests)
  set = samples.crowded_set(shape, 6, 1)
  positions = samples.indexes(set).map(index => (index, shape.position_at(index)))
  for at, test in tests {
    is_negated = at % 3 == 0
    expected = positions.filter(((_, position)) => test.passes(atlas, position) != is_negated)
    expect samples.indexes(sieves.narrow(set, at, is_negated)) == expected.map(pair => pair.0)
  }
}

test "a stack of sieves passes what they do one after another" {
  set_time_limit(120s)
  shape = samples.chess_sized(each(2, 3))
  tests = tests_of(shape)
  sieves = Sieves.new(shape, Atlas.new(shape), tests)
  everything = bits.sparse(shape.position_count / word_bits, _ => u64.max_value())
  for seed in 1..40 {
    chosen = [17, 101, 211].map(step => Size(seed * step % tests.size))
    var expected = sieves.narrow(everything, chosen[0], true), found = Sparse()
    for test in chosen[1..] { expected = sieves.narrow(expected, test, false) }
    sieves.each_block(sieves.stack(chosen[1..], chosen[0]), (first, block) => {
      for k, word in block {
        if word != 0 { found.push(Chunk { word: first + k, bits: word }) }
      }
    })

    expect found == expected
  }
}
