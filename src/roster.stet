// Which position each bit of a search's vectors stands for.
//
// Usually bit i is for the position with index i. But a search's work goes by words, and a table
// with few legal positions has only one or two in a word. Its vectors are for those alone, in
// order.
import ./bits { Chunk, Dense }
import ./exceptions { Gaps }
import ./layout { Outcome }
import ./tables { Table }

// `listed` has the index for each bit.
pub type Roster = whole | listed(List<Size>)

pub fn legal_indexes(source: Table) -> List<Size> {
  var indexes = List<Size>()
  for word in 0..source.word_count() {
    Chunk { word, bits: source.legal_in(word) }.each_index(index => indexes.push(index))
  }

  indexes
}

pub fn Roster.legal(self, source: Table) -> Dense {
  :listed(indexes) = self else return source.legal()
  bits.below(indexes.size)
}

// Returns the legal positions that don't have this outcome.
pub fn Roster.without_outcome(self, source: Table, outcome: Outcome) -> Dense {
  :listed(indexes) = self else return source.without_outcome(outcome)
  bits.select(indexes.map(index => source.cell(index)), cell => cell != outcome)
}

pub inline fn Roster.index(self, bit: Size) -> Size {
  if self is :listed(indexes) { indexes[bit] } else { bit }
}

// Returns how many bits are for positions with lower indexes.
pub fn Roster.bits_before(self, index: Size) -> Size {
  if self is :listed(indexes) { indexes.partition_point(each => each < index) } else { index }
}

// Does what `Gaps.count_word` does. Gaps are between indexes, and so are `start` and the result.
pub inline fn Roster.count_gaps(
  self,
  edit gaps: Gaps,
  start: Size,
  chunk: Chunk,
  change: Int,
) -> Size {
  :listed(indexes) = self else return gaps.count_word(start, chunk, change)
  var next = start
  chunk.each_index(bit => {
    gaps.count_gap(indexes[bit] - next, change)
    next = indexes[bit] + 1
  })

  next
}
