// Every test that a search may use, as a bit vector over all of a table's positions.
//
// Only the vectors for "this measure is at most v" are stored. Any test is one of those without a
// lower one, or the opposite of that, so one population count for each vector scores them all.
//
// Measures with the same inputs form a group, whose vectors are interleaved: a row has the same
// word of each, so scoring reads memory in order. Words in which those inputs are the same share a
// row. Most measures ignore most pieces, so most groups are small enough to stay in the cache.
import parallel
import ./atlas { Atlas }
import ./bits { Chunk, Dense, Sparse, word_bits }
import ./layout { Layout, Position }
import ./measures { Inputs, Measure, Range }
import ./rules { Relation, Test }

// The first two columns of each row.
const nothing = 0
const everything = 1

// A race that isn't close says little, so leads have vectors only up to this size.
const widest_lead = 4

// Rows are padded to whole vector registers of this many words.
const register_words = 8
const rows_per_job = 256
const prefetch_distance = 12

// A test, and how to find its bits in a row of its group.
pub data Feature { test: Test, group: Size, upper: Size, lower: Size, is_negated: Bool }

// A measure's vectors. The column for "at most v" is `first + v - low`, for v in low..high.
data Window { measure: Measure, range: Range, low: Int, high: Int, group: Size, first: Size }

// `row_starts` says where in `rows` each word's row is.
data Group { row_size: Size, row_starts: List<Size>, rows: List<u64> }

pub type Features { pub readonly all: List<Feature>, groups: List<Group> }

// The vectors leave out the words in which `legal` has no position.
pub fn Features.new(layout: Layout, atlas: Atlas, legal: Dense) -> Features {
  var inputs = List<Inputs>(), windows = List<List<Window>>(), all = List<Feature>()
  longest_walk = atlas.longest_walk()
  for measure in measures.all(layout) {
    group = inputs.find(measure.inputs(layout)) else inputs.size
    if group == inputs.size {
      inputs.push(measure.inputs(layout))
      windows.push([])
    }

    range = measure.range(layout)
    (low, high) = match measure {
      :nearest(_, _) | :to_goal(_, _) | :distance(_, _, _) => (0, min(longest_walk + 1, range.high))
      :goal_race(_, _, _) | :piece_race(_, _, _, _) =>
        (max(-widest_lead, range.low), min(widest_lead, range.high))
      else => (range.low, range.high)
    }

    window = Window { measure, range, low, high, group, first: columns_used(windows[group]) }
    all.append(window.features())
    windows[group].push(window)
  }

  groups = parallel.filled_by(inputs.size, group => {
    Group.new(layout, atlas, legal, inputs[group], windows[group])
  })

  Features { all, groups }
}

fn columns_used(windows: [Window]) -> Size {
  if windows.last() is some(last) { last.first + last.high - last.low } else { everything + 1 }
}

fn Group.new(
  layout: Layout,
  atlas: Atlas,
  legal: Dense,
  inputs: Inputs,
  windows: [Window],
) -> Group {
  // Filling a window needs one spare column after it.
  row_size = (columns_used(windows) + 1).round_up(register_words)
  var row_starts = List.filled(legal.size, Size(0)), first_words = List<Size>()
  var known = Map<List<Size>, Size>()
  for word, positions in legal {
    if positions == 0 { continue }
    row = known.get_or_insert(row_key(layout, inputs, word), first_words.size)
    if row == first_words.size { first_words.push(word) }
    row_starts[word] = row * row_size
  }

  var rows = List.filled(first_words.size * row_size, u64(0))
  rows.parallel_chunks(rows_per_job * row_size, (start, edit part) => {
    var positions = List.filled(word_bits, layout.position_at(0))
    for at in 0..part.size by row_size {
      list_positions(layout, first_words[(start + at) / row_size], edit positions)
      part[at + everything] = u64.max_value()
      for window in windows { window.fill(atlas, positions, edit part[at..at + row_size]) }
    }
  })

  Group { row_size, row_starts, rows }
}

// Two words have the same key only if their inputs are the same, bit for bit. A word is made of
// runs in which only the last piece moves, so it's enough to list where the first run begins, and
// the inputs at the start of each.
fn row_key(layout: Layout, inputs: Inputs, word: Size) -> List<Size> {
  run_size = layout.board.size()
  var index = word * word_bits, key: List<Size> = [index % run_size]
  while index < (word + 1) * word_bits {
    position = layout.position_at(index)
    if inputs.has_turn { key.push(position.turn) }
    for piece in inputs.pieces { key.push(position.squares[piece]) }
    index += run_size - index % run_size
  }

  key
}

fn list_positions(layout: Layout, word: Size, edit positions: [Position]) {
  var position = layout.position_at(word * word_bits)
  for edit listed in positions {
    listed.turn = position.turn
    listed.squares.copy_from(position.squares)
    layout.advance(edit position)
  }
}

// Puts each position in the column for its value, and then merges each column into the next.
fn Window.fill(self, atlas: Atlas, positions: [Position], edit row: [u64]) {
  edit columns = row[@first..@first + @high - @low + 1]
  columns.fill(0)
  for lane, position in positions {
    // A value beyond the window is on the same side of every threshold as the window's end is.
    value = @measure.value(atlas, position).clamp(@low, @high)
    columns[value - @low] |= u64(1) << lane
  }

  for column in 1..columns.size { columns[column] |= columns[column - 1] }
}

// Returns the column for "at most this value".
fn Window.column(self, value: Int) -> Size {
  if value < @low { nothing } else if value >= @high { everything } else { @first + value - @low }
}

// Returns the tests that the window's vectors answer exactly. Where two tests are the same, a
// search takes the earlier, so they're in order of how well they read.
fn Window.features(self) -> List<Feature> {
  var found = List<Feature>()
  first_exact = if @low == @range.low { @low } else { @low + 1 }
  last_exact = if @high == @range.high { @high } else { @high - 1 }
  for relation in [Relation.equal, Relation.unequal] {
    for value in first_exact..=last_exact {
      found.push(@feature(relation, value, @column(value), @column(value - 1)))
    }
  }

  if @measure is :turn | :lane(_, _) | :color(_, _) { return found }
  for value in @low..@high {
    found.push(@feature(:at_most, value, @column(value), nothing))
    found.push(@feature(:at_least, value + 1, everything, @column(value)))
  }

  found
}

fn Window.feature(self, relation: Relation, value: Int, upper: Size, lower: Size) -> Feature {
  test = Test { measure: @measure, relation, value }
  Feature { test, group: @group, upper, lower, is_negated: relation == :unequal }
}

// Returns the positions of a set that pass a test.
pub fn Features.narrow(self, set: [Chunk], feature: Feature) -> Sparse {
  row_starts = @groups[feature.group].row_starts[..]
  rows = @groups[feature.group].rows[..]
  flip = if feature.is_negated { u64.max_value() } else { 0 }
  var kept = List.filled(set.size, Chunk { word: 0, bits: 0 }), size = 0
  for at, chunk in set {
    if set.get(at + prefetch_distance) is some(later) {
      rows.prefetch(row_starts[later.word] + feature.upper)
      rows.prefetch(row_starts[later.word] + feature.lower)
    }

    row = row_starts[chunk.word]
    passing = chunk.bits & ((rows[row + feature.upper] & ~rows[row + feature.lower]) ^ flip)
    kept[size] = Chunk { word: chunk.word, bits: passing }
    size += Int(passing != 0)
  }

  kept.truncate(size)
  kept
}

// Returns how many of a set's positions pass each test, in the order of `all`.
pub fn Features.counts(self, set: [Chunk]) -> List<Size> {
  by_group = @groups.map(group => group.counts(set))
  @all.map(feature => {
    totals = by_group[feature.group][..]
    inside = totals[feature.upper] - totals[feature.lower]
    if feature.is_negated { totals[everything] - inside } else { inside }
  })
}

// Returns how many of a set's positions are in each column's vector.
simd fn Group.counts(self, set: [Chunk]) -> List<Int> {
  starts = set.map(chunk => @row_starts[chunk.word])
  var totals = List.filled(@row_size, 0)
  for at, chunk in set {
    if starts.get(at + prefetch_distance) is some(later) { @rows.prefetch(later) }
    row = @rows[starts[at]..][..totals.size]
    for first in 0..totals.size by register_words {
      words = row[first..first + register_words]
      edit sums = totals[first..first + register_words]

      // A total is at most the number of positions, so it can't wrap, and a guard would be slow.
      for k in 0..register_words { sums[k] = sums[k] +% (words[k] & chunk.bits).count_ones() }
    }
  }

  totals
}
