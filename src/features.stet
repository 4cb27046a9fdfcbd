// Applies a search's tests to sets of positions. A test is named by its index in `Features.all`.
import parallel
import ./atlas { Atlas }
import ./bits { Block, Chunk, Indexed, Sparse, word_bits }
import ./census { Census }
import ./columns { Columns, Feature, Totals, everything }
import ./profiles { Profiles }
import ./ranking { Ranking }
import ./roster { Roster }
import ./rules { Test }
import ./sieves { Sieves }
import ./stored { Stored }
import ./stores { Store }
import ./tables { Table }
import ./vectors { Vectors }

// Profiles are quicker than the census for a set with fewer positions than this in each word.
const thin_word = 16

// Counting every column is several times quicker where computed columns have profiles, so fewer
// tests are worth counting one by one there. Both are rough: swapping them costs 1 to 5% in time.
const tests_per_profiled_count = 6
const tests_per_full_count = 40

pub type Features {
  pub readonly all: List<Feature>,
  pub readonly ranking: Ranking,
  pub readonly roster: Roster,
  pub readonly sample_words: Size,
  column_count: Size,
  source: Source,
}

// Where the columns' bits come from, in each kind of `Store`.
type Source = stored(Stored) | computed(Sieves, Census, Profiles?) | listed(Vectors, Profiles)

// Sets have a bit for each of the roster's positions, and only legal ones may be asked about.
pub fn Features.new(table: Table, atlas: Atlas, store: Store, sample_words: Size) -> Features {
  layout = table.layout
  known = Columns.new(layout, atlas)
  var numbering = Roster.whole
  source = match store {
    :stored => Source.stored(Stored.new(layout, atlas, table.legal(), known))
    :computed(has_profiles) => {
      (sieves, counter) = parallel.both_complete(
        () => Sieves.new(layout, atlas, known.features.map(feature => feature.test)),
        () => Census.new(layout, atlas, known),
      )

      turned = if has_profiles { some(Profiles.new(known, sieves)) } else { none }
      Source.computed(sieves, counter, turned)
    }
    :listed => {
      indexes = roster.legal_indexes(table)
      vectors = Vectors.new(layout, atlas, indexes, known)
      turned = Profiles.of_vectors(vectors.by_column, indexes.size.ceil_div(word_bits))
      numbering = :listed(indexes)
      Source.listed(vectors, turned)
    }
  }

  Features {
    ranking: Ranking.new(known),
    roster: numbering,
    sample_words,
    column_count: known.size,
    all: known.features,
    source,
  }
}

pub fn Features.index_of(self, test: Test) -> Size {
  @all.find_where(feature => feature.test == test) else panic("the search has no such test")
}

fn Features.feature(self, test: Size, is_negated: Bool) -> Feature {
  if is_negated { @all[test].negated() } else { @all[test] }
}

fn Features.chosen(self, tests: [Size], failed: Size?) -> List<Feature> {
  var features = tests.map(test => @all[test])
  if failed is some(test) { features.push(@all[test].negated()) }
  features
}

// Returns the positions of a set that pass a test, or with `is_negated` those that fail it.
pub fn Features.narrow(self, set: [Chunk], test: Size, is_negated: Bool = false) -> Sparse {
  match @source {
    :stored(stored) => stored.narrow(set, @feature(test, is_negated))
    :listed(vectors, _) => vectors.narrow(set, @feature(test, is_negated))
    :computed(sieves, _, _) => sieves.narrow(set, test, is_negated)
  }
}

pub fn Features.count(self, set: [Chunk], test: Size) -> Size { bits.count(@narrow(set, test)) }

// Returns about how many tests can be counted one by one, in the time that it takes for all at
// once. It only decides when rivals.stet changes from one way to the other, and so only the speed.
pub fn Features.tests_per_count(self) -> Size {
  if @source is :computed(_, _, some(_)) { tests_per_profiled_count } else { tests_per_full_count }
}

// Calls visit with the positions that pass `tests`, fail `failed` and are in either set, a block at
// a time, and with the number of the block's first word. The second set should be the smaller.
pub inline fn Features.each_block(
  self,
  tests: [Size],
  failed: Size?,
  dense: Indexed,
  sparse: Indexed,
  visit: fn(Size, Block),
) {
  match @source {
    :stored(stored) => stored.each_block(dense, sparse, @chosen(tests, failed), visit)
    :listed(vectors, _) => vectors.each_block(dense, sparse, @chosen(tests, failed), visit)
    :computed(sieves, _, _) => sieves.each_block(sieves.stack(tests, failed), dense, sparse, visit)
  }
}

// Returns how many of a sample's positions are in each column.
pub fn Features.totals(self, sample: [Chunk]) -> Totals {
  var totals = List.filled(@column_count + census.spare_totals, i32(0))
  @add_totals(sample, edit totals)
  totals
}

pub fn Features.add_totals(self, sample: [Chunk], edit totals: Totals) {
  if sample.is_empty() { return }
  count = bits.count(sample)
  totals[everything] += i32(count)
  match @source {
    :stored(stored) => stored.add_counts(sample, edit totals)
    :listed(_, turned) => turned.add_counts(sample, edit totals)
    :computed(sieves, counter, turned) => {
      counter.add_turns(sample, edit totals)
      if turned is some(by_position) and count < thin_word * sample.size {
        by_position.add_counts(sample, edit totals)
      } else {
        counter.add_counts(sieves.crowding.value, sample, edit totals)
      }
    }
  }
}

pub simd fn Features.remove_totals(self, sample: [Chunk], edit totals: Totals) {
  if sample.is_empty() { return }
  for column, count in @totals(sample)[..totals.size] { totals[column] -= count }
}
