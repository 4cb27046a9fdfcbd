// The columns of any table, stored as bit vectors over all of its positions.
//
// A group's vectors are interleaved: a row has the same word of each, so scoring reads memory in
// order. Words in which the group's inputs are the same share a row. Most measures ignore most
// pieces, so most groups are small enough to stay in the cache.
import parallel
import ./atlas { Atlas }
import ./bits { Block, Chunk, Dense, Indexed, Sparse, block_words, word_bits }
import ./columns { Bounds, Columns, Feature, Group, everything }
import ./layout { Layout, Position }
import ./measures { Inputs }

// Rows are padded to whole vector registers of this many words.
const register_words = 8
pub const rows_per_job = 256
const prefetch_distance = 12

// A group's `size` columns, from `first` on. `starts` says where in `words` each word's row is. For
// each column, `any` has a bit for each word that has any of its legal positions there, and `all`
// has one for each that has them all.
data Rows {
  first: Size,
  size: Size,
  row_size: Size,
  starts: List<Size>,
  words: List<u64>,
  any: List<Dense> = [],
  all: List<Dense> = [],
}

pub type Stored { groups: List<Rows> }

// The vectors leave out the words in which `legal` has no position.
pub fn Stored.new(layout: Layout, atlas: Atlas, legal: Dense, columns: Columns) -> Stored {
  Stored { groups: parallel.map(columns.groups, group => Rows.new(layout, atlas, legal, group)) }
}

fn Rows.new(layout: Layout, atlas: Atlas, legal: Dense, group: Group) -> Rows {
  // Filling a window needs one spare column after it.
  row_size = (group.size() + 1).round_up(register_words)
  var starts = List.filled(legal.size, Size(0)), first_words = List<Size>()
  var known = Map<List<Size>, Size>()
  for word, positions in legal {
    if positions == 0 { continue }
    row = known.get_or_insert(row_key(layout, group.inputs, word), first_words.size)
    if row == first_words.size { first_words.push(word) }
    starts[word] = row * row_size
  }

  var words = List.filled(first_words.size * row_size, u64(0))
  words.parallel_chunks(rows_per_job * row_size, (start, edit part) => {
    var positions = List.filled(word_bits, layout.position_at(0))
    for at in 0..part.size by row_size {
      list_positions(layout, first_words[(start + at) / row_size], edit positions)
      for window in group.windows {
        window.fill(atlas, positions, edit part[at + window.first - group.first()..])
      }
    }
  })

  var rows = Rows { first: group.first(), size: group.size(), row_size, starts, words }
  rows.summarize(legal)
  rows
}

simd fn Rows.summarize(edit self, legal: Dense) {
  @any = List.filled(@row_size, List.filled(legal.size.ceil_div(word_bits), u64(0)))
  @all = copy @any
  for at, part in legal.chunks(word_bits).list() {
    for first in 0..@row_size by register_words {
      var any = [u64(0); 8], all = [u64(0); 8]
      for place, positions in part {
        if positions == 0 { continue }
        (words, bit) = (@words[@starts[at * word_bits + place] + first..][..8], u64(1) << place)
        for k in 0..8 {
          any[k] |= if words[k] & positions != 0 { bit } else { 0 }
        }

        for k in 0..8 {
          all[k] |= if ~words[k] & positions == 0 { bit } else { 0 }
        }
      }

      for k in 0..8 {
        (@any[first + k][at], @all[first + k][at]) = (any[k], all[k])
      }
    }
  }
}

// Two words have the same key only if their inputs are the same, bit for bit. A word is made of
// runs in which only the last piece moves, so it's enough to list where the first run begins, and
// the inputs at the start of each.
fn row_key(layout: Layout, inputs: Inputs, word: Size) -> List<Size> {
  run_size = layout.board.size()
  var index = word * word_bits, key: List<Size> = [index % run_size]
  while index < (word + 1) * word_bits {
    position = layout.position_at(index)
    if inputs.has_turn { key.push(position.turn) }
    for piece in inputs.pieces { key.push(position.squares[piece]) }
    index += run_size - index % run_size
  }

  key
}

fn list_positions(layout: Layout, word: Size, edit positions: [Position]) {
  var position = layout.position_at(word * word_bits)
  for edit listed in positions {
    listed.turn = position.turn
    listed.squares.copy_from(position.squares)
    layout.advance(edit position)
  }
}

fn Stored.rows_of(self, feature: Feature) -> read Rows {
  @groups[@groups.partition_point(group => group.first <= feature.column) - 1]
}

// Returns the positions of a set that pass a test.
pub fn Stored.narrow(self, set: [Chunk], feature: Feature) -> Sparse {
  if feature.column == everything {
    return bits.narrow(set, _ => bits.all_if(not feature.is_negated))
  }

  rows = @rows_of(feature)
  (starts, words, test) = (rows.starts[..], rows.words[..], feature.bounds(rows.first))
  var ahead = prefetch_distance
  bits.narrow(set, word => {
    if set.get(ahead) is some(later) { words.prefetch(starts[later.word] + test.upper) }
    ahead += 1
    test.passing(words[starts[word] + test.upper], words[starts[word] + test.lower])
  })
}

// Calls visit with a number, and for 64 words from 64 times that on, a bit for each in which some
// legal position may pass a test, and a bit for each in which some may fail it.
inline fn Stored.each_summary(self, feature: Feature, visit: fn(Size, u64, u64)) {
  rows = @rows_of(feature)
  Bounds { upper, lower, lower_mask, flip } = feature.bounds(rows.first)
  (any, all, any_lower, all_lower) =
    (rows.any[upper][..], rows.all[upper][..], rows.any[lower][..], rows.all[lower][..])
  for at in 0..any.size {
    (inside, outside) =
      (any[at] & ~(all_lower[at] & lower_mask), ~all[at] | (any_lower[at] & lower_mask))
    if flip != 0 { visit(at, outside, inside) } else { visit(at, inside, outside) }
  }
}

// Calls visit with the positions in either set that pass some tests, a block at a time, and with
// the number of the block's first word.
pub inline fn Stored.each_block(
  self,
  a: Indexed,
  b: Indexed,
  features: [Feature],
  visit: fn(Size, Block),
) {
  for run in @select(a, b, features).chunks_by(chunk => chunk.word / block_words) {
    var block = [u64(0); 64]
    for chunk in run { block[chunk.word % block_words] = chunk.bits }
    visit(run[0].word - run[0].word % block_words, block)
  }
}

// Returns the positions in either set that pass some tests. Only legal ones may be in the sets.
simd fn Stored.select(self, a: Indexed, b: Indexed, features: [Feature]) -> Sparse {
  if features.any(feature => feature.column == everything and feature.is_negated) { return [] }
  telling = features.filter(feature => feature.column != everything)
  var possible = List.filled_by(a.occupied.size, at => a.occupied[at] | b.occupied[at])
  for feature in telling {
    @each_summary(feature, (at, may_pass, _) => { possible[at] &= may_pass })
  }

  var set = Sparse()
  for at, words in possible {
    Chunk { word: at, bits: words }.each_index(word => {
      set.push(Chunk { word, bits: a.words[word] | b.words[word] })
    })
  }

  // The tests that could remove something from the most words go first.
  doubts = telling.map(feature => {
    var count = 0
    @each_summary(feature, (at, _, may_fail) => { count += (possible[at] & may_fail).count_ones() })
    (count, feature)
  })

  for (count, feature) in doubts.sorted_by(doubt => -doubt.0) {
    if count > 0 { set = @narrow(set, feature) }
  }

  set
}

// Adds how many of a set's positions are in each column, apart from `everything`.
pub fn Stored.add_counts(self, set: [Chunk], edit totals: [i32]) {
  for rows in @groups {
    for k, count in rows.counts(set)[..rows.size] { totals[rows.first + k] += i32(count) }
  }
}

simd fn Rows.counts(self, set: [Chunk]) -> List<Int> {
  starts = set.map(chunk => @starts[chunk.word])
  var totals = List.filled(@row_size, 0)
  for at, chunk in set {
    if starts.get(at + prefetch_distance) is some(later) { @words.prefetch(later) }
    row = @words[starts[at]..][..totals.size]
    for first in 0..totals.size by register_words {
      words = row[first..first + register_words]
      edit sums = totals[first..first + register_words]

      // A total is at most the number of positions, so it can't wrap, and a guard would be slow.
      for k in 0..register_words { sums[k] = sums[k] +% (words[k] & chunk.bits).count_ones() }
    }
  }

  totals
}
