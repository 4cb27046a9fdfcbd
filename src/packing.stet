// Completes a list of rules with the exceptions that a table needs, and says for the proofs how
// large a file that makes.
part proofs/packing

import masks
import parallel
import cpu/simd512
import ./atlas { Atlas }
import ./bits { block_words, word_bits }
import ./exceptions { Exception }
import ./lookups
import ./meaning
import ./packed { Packed, Scope }
import ./rules { RuleList }
import ./ruling { Ruling, block_size }
import ./tables { Table, illegal }

// The position is legal, and the rules by themselves get it wrong.
pub spec fn is_misruled(source: Table, list: RuleList, index: Int) -> Bool {
  0 <= index < source.layout.position_count
    and source.entry(index) != illegal
    and source.entry(index) != meaning.ruled(list, source.layout, index)
}

// The indexes of all such positions, in order.
pub spec fn misruled(source: Table, list: RuleList) -> [Int] {
  opaque

  range_list(0, source.layout.position_count).filter(index => is_misruled(source, list, index))
}

// The size of the file that these rules make, with the exceptions that the table then needs.
pub spec fn file_size(source: Table, scope: Scope, list: RuleList) -> Int {
  packed.size_with(source.layout, scope, list, misruled(source, list))
}

// That's the size of the file that `pack` and `encode` really make.
pub proof fn size_is_real(source: Table, atlas: Atlas, scope: Scope, list: RuleList) {
  require atlas.is_for(source.layout), scope.holds(source), list.fits(source.layout)
  claim if pack(source, atlas, scope, list) returns small and small.encode() returns file {
    file.size == file_size(source, scope, list)
  }
}

// It's faithful to a table of standard forms, and has just the exceptions that it needs for that.
pub spec fn is_packing_of(small: Packed, source: Table) -> Bool {
  small.scope.holds(source)
    and small.is_faithful(source)
    and small.spares_illegal(source)
    and exceptions.indexes_of(small.exceptions) == misruled(source, small.list)
}

pub spec fn rises(indexes: [Int]) -> Bool {
  every j in 0..indexes.size {
    every i in 0..j { indexes[i] < indexes[j] }
  }
}

// These are the indexes of the misruled positions below `end`, in order.
pub spec fn lists_misruled(indexes: [Int], source: Table, list: RuleList, end: Int) -> Bool {
  rises(indexes)
    and (every index in indexes { index < end and is_misruled(source, list, index) })
    and every index in 0..end {
      if is_misruled(source, list, index) { indexes.has(index) }
    }
}

// These are just the exceptions that the positions from `start` up to `end` need.
pub spec fn are_needed(
  found: [Exception],
  source: Table,
  list: RuleList,
  start: Int,
  end: Int,
) -> Bool {
  exceptions.is_in_order(found)
    and (every exception in found {
      start <= exception.index < end and mends(exception, source, list)
    })
    and every index in start..end {
      if is_misruled(source, list, index) {
        any exception in found { exception.index == index }
      }
    }
}

pub spec fn mends(exception: Exception, source: Table, list: RuleList) -> Bool {
  ruled = meaning.ruled(list, source.layout, exception.index)
  is_misruled(source, list, exception.index)
    and source.entry(exception.index) == exception.rank + if exception.rank < ruled { 0 } else { 1 }
}

// Completes any list of rules with the exceptions that it needs. This applies the rules afresh, and
// shares no code with the search, so no mistake there can change an answer.
pub fn pack(source: Table, atlas: Atlas, scope: Scope, list: RuleList) -> Packed {
  require list.fits(source.layout)
  proved require atlas.is_for(source.layout), scope.holds(source)
  claim is_packing_of(result, source) and result.scope == scope and result.list == list

  shape = source.layout
  proof if ruling.suits(shape) { ruling.size_of_table(shape) }
  fast = if ruling.suits(shape) { some(Ruling.new(shape, atlas, list)) } else { none }
  parts = parallel.filled_by(shape.position_count.ceil_div(block_size), block => match fast {
    some(ruled) => exceptions_in(source, ruled, block)
    none => exceptions_one_by_one(source, atlas, list, block)
  })

  var found = List<Exception>()
  for block, part in parts {
    invariant are_needed(found, source, list, 0, block * block_size)

    found.extend(part)
  }

  small = Packed.new(shape, copy scope, list, found)
  proof is_packing(small, source)
  small
}

simd fn exceptions_in(source: Table, ruled: Ruling, block: Size) -> List<Exception> {
  proved require ruled.layout == source.layout
  proved require (block + 1) * block_size <= source.layout.position_count
  claim are_needed(result, source, ruled.list, block * block_size, (block + 1) * block_size)

  simd512.enable()
  outcomes = ruled.outcomes(source, block)
  var found = List<Exception>()
  for j in 0..block_words {
    start = block * block_size + 64 * j
    cells = source.cells_in(block * block_words + j)
    var wrong = tables.mismatches(cells, outcomes[j])
    spec var done = 0
    while wrong != 0 {
      invariant 0 <= done <= 64
      invariant are_needed(found, source, ruled.list, block * block_size, start + done)
      invariant every k in 0..64 {
        has_bit(wrong, k) == (k >= done and is_misruled(source, ruled.list, start + k))
      }

      k = masks.first_set_bit(wrong)
      wrong = masks.clear_first_set_bit(wrong)
      found.push(Exception.of(start + k, cells[k], outcomes[j][k]))
      spec done = k + 1
    }
  }

  found
}

// This asks the rules about one position at a time, as a lookup does.
fn exceptions_one_by_one(
  source: Table,
  atlas: Atlas,
  list: RuleList,
  block: Size,
) -> List<Exception> {
  proved require list.fits(source.layout), atlas.is_for(source.layout)
  claim are_needed(result, source, list, block * block_size, (block + 1) * block_size)

  var found = List<Exception>()
  for word in block * block_words..(block + 1) * block_words {
    invariant are_needed(found, source, list, block * block_size, 64 * word)

    if word >= source.word_count() or source.legal_in(word) == 0 { continue }
    (cells, outcomes) = (source.cells_in(word), lookups.word_outcomes(source, atlas, list, word))
    for k in 0..64 {
      invariant are_needed(found, source, list, block * block_size, 64 * word + k)

      index = word * word_bits + k
      if index < source.layout.position_count and cells[k] != illegal and cells[k] != outcomes[k] {
        found.push(Exception.of(index, cells[k], outcomes[k]))
      }
    }
  }

  found
}
