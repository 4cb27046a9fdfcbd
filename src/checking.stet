// Compares a rules file with a table, which needn't be the one that it came from, as `check` does.
import masks
import parallel
import cpu/simd512
import ./atlas { Atlas }
import ./bits { Block, Dense, block_words, word_bits }
import ./exceptions
import ./packed { Packed }
import ./ruling { Ruling, block_size }
import ./tables { Table, illegal }

// `first` is the index of the earliest position that differs.
pub type Disagreement = other_layout | positions(count: Size, first: Size)

// The file is faithful to the table, and refuses none of its legal positions.
pub spec fn agrees_with(small: Packed, source: Table) -> Bool {
  small.is_faithful(source) and every index in 0..source.layout.position_count {
    not small.scope.refusals.wrongly_cover(source, index)
  }
}

// Returns none if the rules file gives the outcome of every legal position in the table. One that
// it refuses is a difference too.
pub fn compare(small: Packed, source: Table) -> Disagreement? {
  claim never panics
  claim (result is none) == agrees_with(small, source)
  claim if result is some(:positions(_, first)) { first < source.layout.position_count }

  if small.layout != source.layout { return :other_layout }
  differing = small.scope.refusals.add_wrongly_covered(source, differences(small, source))
  prove every index in 0..source.layout.position_count {
    has_bit(differing[index / 64], index % 64)
      == (differs(small, source, index) or small.scope.refusals.wrongly_cover(source, index))
  }

  word = try differing.find_where(positions => positions != 0)
  :positions(bits.count_dense(differing), word * word_bits + masks.first_set_bit(differing[word]))
}

// The position is legal, and its outcome isn't the table's.
spec fn differs(small: Packed, source: Table, index: Int) -> Bool {
  index < small.layout.position_count
    and source.entry(index) != illegal
    and source.entry(index) != small.answer(index)
}

// Returns the legal positions to which the file gives another outcome, whatever it refuses.
fn differences(small: Packed, source: Table) -> Dense {
  require small.layout == source.layout
  claim never panics
  claim result.size == small.layout.position_count.ceil_div(word_bits)
  claim every word, positions in result {
    every k in 0..64 {
      has_bit(positions, k) == differs(small, source, 64 * word + k)
    }
  }

  atlas = Atlas.new(small.layout)
  stored = stored_differences(small, source, atlas)
  if small.scope.symmetries.is_empty() {
    proof small.scope.symmetries.all_standard_if_empty(small.layout)
    return stored
  }

  parallel.filled_by(stored.size, word => differing_copies(small, source, atlas, stored, word))
}

// A position that has the same entry as its standard form differs if that does. So the rules are
// only asked again where the table isn't symmetric.
fn differing_copies(small: Packed, source: Table, atlas: Atlas, stored: Dense, word: Size) -> u64 {
  proved require small.layout == source.layout, atlas.is_for(small.layout)
  proved require are_stored_differences(small, stored, source), word < stored.size
  claim never panics
  claim every k in 0..64 { has_bit(result, k) == differs(small, source, 64 * word + k) }

  cells = source.cells_in(word)
  var is_wrong = [false; 64]
  for k in 0..64 {
    invariant every j in 0..64 {
      is_wrong[j] == (j < k and differs(small, source, 64 * word + j))
    }

    index = word * word_bits + k
    if index >= small.layout.position_count or cells[k] == illegal { continue }
    standard = small.scope.symmetries.standard(small.layout, index)
    prove standard == small.scope.symmetries.form(small.layout, index)
    is_wrong[k] = if source.cell(standard) == cells[k] {
      bits.has(stored, standard)
    } else {
      small.stored_outcome(atlas, standard) != cells[k]
    }
  }

  masks.bitmask_x64(k => is_wrong[k])
}

// The position would differ if it were a standard form.
spec fn stored_differs(small: Packed, source: Table, index: Int) -> Bool {
  index < small.layout.position_count
    and source.entry(index) != illegal
    and source.entry(index) != small.stored_answer(index)
}

spec fn are_stored_differences(small: Packed, set: [u64], source: Table) -> Bool {
  set.size == small.layout.position_count.ceil_div(word_bits) and every word, positions in set {
    every k in 0..64 {
      has_bit(positions, k) == stored_differs(small, source, 64 * word + k)
    }
  }
}

fn stored_differences(small: Packed, source: Table, atlas: Atlas) -> Dense {
  proved require small.layout == source.layout, atlas.is_for(small.layout)
  claim never panics
  claim are_stored_differences(small, result, source)

  if not ruling.suits(small.layout) { return differences_one_by_one(small, source, atlas) }
  proof ruling.size_of_table(small.layout)
  ruled = Ruling.new(small.layout, atlas, small.list)
  blocks = parallel.filled_by(small.layout.position_count / block_size, block => {
    differences_in(small, source, ruled, block)
  })

  List.filled_by(blocks.size * block_words, word => blocks[word / block_words][word % block_words])
}

simd fn differences_in(small: Packed, source: Table, ruled: Ruling, block: Size) -> Block {
  proved require source.layout == small.layout,
    ruled.layout == small.layout,
    ruled.list == small.list
  proved require (block + 1) * block_size <= small.layout.position_count
  claim never panics
  claim every j in 0..64 {
    every k in 0..64 {
      has_bit(result[j], k) == stored_differs(small, source, block * block_size + 64 * j + k)
    }
  }

  simd512.enable()
  outcomes = ruled.outcomes(source, block)
  var differing = [u64(0); 64]
  var next = small.exceptions.partition_point(exception => exception.index < block * block_size)
  for j in 0..block_words {
    invariant exceptions.is_first_from(small.exceptions, next, block * block_size + 64 * j)
    invariant every done in 0..j {
      every k in 0..64 {
        has_bit(differing[done], k)
          == stored_differs(small, source, block * block_size + 64 * done + k)
      }
    }

    var answers = copy outcomes[j]
    exceptions.correct_word(small.exceptions, edit next, block * block_size + 64 * j, edit answers)
    differing[j] = tables.mismatches(source.cells_in(block * block_words + j), answers)
  }

  differing
}

fn differences_one_by_one(small: Packed, source: Table, atlas: Atlas) -> Dense {
  proved require small.layout == source.layout, atlas.is_for(small.layout)
  claim never panics
  claim are_stored_differences(small, result, source)

  parallel.filled_by(source.word_count(), word => differences_in_word(small, source, atlas, word))
}

fn differences_in_word(small: Packed, source: Table, atlas: Atlas, word: Size) -> u64 {
  proved require small.layout == source.layout, atlas.is_for(small.layout)
  proved require word * word_bits < small.layout.position_count
  claim never panics
  claim every k in 0..64 {
    has_bit(result, k) == stored_differs(small, source, 64 * word + k)
  }

  cells = source.cells_in(word)
  var is_wrong = [false; 64]
  for k in 0..64 {
    index = word * word_bits + k
    is_wrong[k] = index < small.layout.position_count
      and cells[k] != illegal
      and small.stored_outcome(atlas, index) != cells[k]
  }

  masks.bitmask_x64(k => is_wrong[k])
}
