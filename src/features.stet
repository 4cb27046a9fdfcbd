// Every test that a search may use, as a bit vector over all of a table's positions.
//
// Only the vectors for "this measure is at most v" are stored. Any test is one of those without a
// lower one, or the opposite of that, so one population count for each vector scores them all.
//
// The vectors are interleaved: a row has the same word of each. Scoring a set of positions then
// reads memory in order, and never touches the rows where the set is empty.
import ./atlas { Atlas }
import ./bits { Chunk, Dense, Sparse, word_bits }
import ./layout { Layout, Position }
import ./measures { Measure, Range }
import ./rules { Relation, Test }

// The first two columns of each row.
const nothing = 0
const everything = 1

// A race that isn't close says little, so leads have vectors only up to this size.
const widest_lead = 4

const rows_per_job = 256
const prefetch_distance = 12

// A test, and how to find its bits in a row.
pub data Feature { test: Test, upper: Size, lower: Size, is_negated: Bool }

// A measure's vectors. The column for "at most v" is `first + v - low`, for v in low..high.
data Window { measure: Measure, low: Int, high: Int, first: Size }

pub type Features { pub readonly all: List<Feature>, row_size: Size, rows: List<u64> }

// A vector's bits are only meaningful at the positions in `legal`.
pub fn Features.new(layout: Layout, atlas: Atlas, legal: Dense) -> Features {
  var windows = List<Window>(), all = List<Feature>(), columns = everything + 1
  longest_walk = atlas.longest_walk()
  for measure in measures.all(layout) {
    range = measure.range(layout)
    (low, high) = match measure {
      :nearest(_, _) | :to_goal(_, _) | :distance(_, _, _) => (0, longest_walk + 1)
      :goal_race(_, _, _) | :piece_race(_, _, _, _) => (-widest_lead, widest_lead)
      else => (range.low, range.high)
    }

    window = Window {
      measure,
      low: max(low, range.low),
      high: min(high, range.high),
      first: columns,
    }

    all.append(window.features(range))
    windows.push(window)
    columns += window.high - window.low
  }

  row_size = columns + 1  // Filling a window needs one spare column after it.
  var rows = List.filled(legal.size * row_size, u64(0))
  rows.parallel_chunks(rows_per_job * row_size, (start, edit part) => {
    var positions = List.filled(word_bits, layout.position_at(0))
    for at in 0..part.size by row_size {
      chunk = Chunk { word: (start + at) / row_size, bits: legal[(start + at) / row_size] }
      if chunk.bits == 0 { continue }
      list_positions(layout, chunk.word, edit positions)
      part[at + everything] = chunk.bits
      for window in windows {
        window.fill(atlas, positions, chunk, edit part[at..at + row_size])
      }
    }
  })

  Features { all, row_size, rows }
}

fn list_positions(layout: Layout, word: Size, edit positions: [Position]) {
  var position = layout.position_at(word * word_bits)
  for edit listed in positions {
    listed.turn = position.turn
    listed.squares.copy_from(position.squares)
    layout.advance(edit position)
  }
}

// Puts each position in the column for its value, and then merges each column into the next.
fn Window.fill(self, atlas: Atlas, positions: [Position], legal: Chunk, edit row: [u64]) {
  edit columns = row[@first..@first + @high - @low + 1]
  columns.fill(0)
  Chunk { word: 0, bits: legal.bits }.each_index(lane => {
    // A value beyond the window is on the same side of every threshold as the window's end is.
    value = @measure.value(atlas, positions[lane]).clamp(@low, @high)
    columns[value - @low] |= u64(1) << lane
  })

  for column in 1..columns.size { columns[column] |= columns[column - 1] }
}

// Returns the column for "at most this value".
fn Window.column(self, value: Int) -> Size {
  if value < @low { nothing } else if value >= @high { everything } else { @first + value - @low }
}

// Returns the tests that the window's vectors answer exactly. Where two tests are the same, a
// search takes the earlier, so they're in order of how well they read.
fn Window.features(self, range: Range) -> List<Feature> {
  var found = List<Feature>()
  first_exact = if @low == range.low { @low } else { @low + 1 }
  last_exact = if @high == range.high { @high } else { @high - 1 }
  for relation in [Relation.equal, Relation.unequal] {
    for value in first_exact..=last_exact {
      found.push(@feature(relation, value, @column(value), @column(value - 1)))
    }
  }

  if @measure is :turn | :lane(_, _) | :color(_, _) { return found }
  for value in @low..@high {
    found.push(@feature(:at_most, value, @column(value), nothing))
    found.push(@feature(:at_least, value + 1, everything, @column(value)))
  }

  found
}

fn Window.feature(self, relation: Relation, value: Int, upper: Size, lower: Size) -> Feature {
  test = Test { measure: @measure, relation, value }
  Feature { test, upper, lower, is_negated: relation == :unequal }
}

inline fn Features.passing(self, feature: Feature, word: Size) -> u64 {
  row = word * @row_size
  inside = @rows[row + feature.upper] & ~@rows[row + feature.lower]
  if feature.is_negated { ~inside } else { inside }
}

// Returns the positions of a set that pass a test.
pub fn Features.narrow(self, set: [Chunk], feature: Feature) -> Sparse {
  var kept = List.filled(set.size, Chunk { word: 0, bits: 0 }), size = 0
  for at, chunk in set {
    if set.get(at + prefetch_distance) is some(later) {
      @rows.prefetch(later.word * @row_size + feature.upper)
      @rows.prefetch(later.word * @row_size + feature.lower)
    }

    kept[size] = Chunk { word: chunk.word, bits: chunk.bits & @passing(feature, chunk.word) }
    size += Int(kept[size].bits != 0)
  }

  kept.truncate(size)
  kept
}

// Returns how many of a set's positions pass each test, in the order of `all`.
pub fn Features.counts(self, set: [Chunk]) -> List<Size> {
  var totals = List.filled(@row_size, 0)
  add_counts(@rows, set, edit totals)
  @all.map(feature => {
    inside = totals[feature.upper] - totals[feature.lower]
    if feature.is_negated { totals[everything] - inside } else { inside }
  })
}

// A total is at most the number of positions, so it can't wrap, and a guard would slow the loop.
simd fn add_counts(rows: [u64], set: [Chunk], edit totals: [Int]) {
  for chunk in set {
    row = rows[chunk.word * totals.size..][..totals.size]
    for column in 0..totals.size {
      totals[column] = totals[column] +% (row[column] & chunk.bits).count_ones()
    }
  }
}
