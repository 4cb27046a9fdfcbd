// The columns of a table with few legal positions, each as one vector over those alone.
import parallel
import ./atlas { Atlas }
import ./bits { Block, Chunk, Dense, Indexed, Sparse, block_words, word_bits }
import ./columns { Bounds, Columns, Feature, Group, everything }
import ./layout { Layout }

// Each vector is padded to whole blocks. Those up to `everything` have no position, or all of them.
pub type Vectors { pub readonly by_column: List<Dense> }

// Bit i is for the position with the index `indexes[i]`.
pub fn Vectors.new(layout: Layout, atlas: Atlas, indexes: [Size], known: Columns) -> Vectors {
  size = indexes.size.ceil_div(word_bits).round_up(block_words)
  var by_column = List.filled_by(everything + 1, column => {
    List.filled(size, bits.all_if(column == everything))
  })

  groups = parallel.map(known.groups, group => group_vectors(layout, atlas, indexes, group, size))
  for vectors in take groups { by_column.append(vectors) }
  Vectors { by_column }
}

fn group_vectors(
  layout: Layout,
  atlas: Atlas,
  indexes: [Size],
  group: Group,
  size: Size,
) -> List<Dense> {
  var vectors = List.filled(group.size(), List.filled(size, u64(0)))

  // Filling a window needs one spare column after it.
  var row = List.filled(vectors.size + 1, u64(0))
  for word, part in indexes.chunks(word_bits).list() {
    positions = part.map(index => layout.position_at(index))
    for window in group.windows {
      window.fill(atlas, positions, edit row[window.first - group.first()..])
    }

    for column, edit vector in vectors { vector[word] = row[column] }
  }

  vectors
}

// A test's bounds, with their two vectors.
data TestVectors { bounds: Bounds, upper: [u64], lower: [u64] }

fn Vectors.for_test(self, feature: Feature) -> TestVectors {
  bounds = feature.bounds()
  TestVectors { bounds, upper: @by_column[bounds.upper], lower: @by_column[bounds.lower] }
}

// Returns the positions of a set that pass a test.
pub fn Vectors.narrow(self, set: [Chunk], feature: Feature) -> Sparse {
  TestVectors { bounds, upper, lower } = @for_test(feature)
  bits.narrow(set, word => bounds.passing(upper[word], lower[word]))
}

// Calls visit with the positions in either set that pass some tests, a block at a time, and with
// the number of the block's first word.
pub inline fn Vectors.each_block(
  self,
  a: Indexed,
  b: Indexed,
  features: [Feature],
  visit: fn(Size, Block),
) {
  tests = features.map(feature => @for_test(feature))
  for first in 0..a.words.size by block_words {
    if a.occupied[first / block_words] | b.occupied[first / block_words] == 0 { continue }
    var block = [u64(0); 64]
    (in_a, in_b) = (a.words[first..][..64], b.words[first..][..64])
    for k in 0..64 { block[k] = in_a[k] | in_b[k] }
    for test in tests {
      (upper, lower) = (test.upper[first..][..64], test.lower[first..][..64])
      for k in 0..64 { block[k] &= test.bounds.passing(upper[k], lower[k]) }
      if bits.is_empty(block) { break }
    }

    if not bits.is_empty(block) { visit(first, block) }
  }
}
